// Turns what the plain version takes into what the command's own modules take.
import ./code_map { CodeMap }
import ./emulator { Dump }
import ./image { Routine }
import ./plain/stack as plain
import ./program { Program }
import ./source { Source }
import ./stack { Stack }

pub data Inputs { map: CodeMap, stack: Stack }

pub fn Inputs.new(program: Program, dump: plain.Stack) -> Inputs {
  file = image_of(program)
  map = CodeMap.read(file)
  var stack = Stack(dump.bytes, u32(dump.sp))
  if dump.pc is some(pc) { stack.pc = map.locate(file, pc) }
  stack.fp = dump.fp
  Inputs { map, stack }
}

pub fn map_of(program: Program) -> CodeMap { CodeMap.read(image_of(program)) }

fn image_of(program: Program) -> Source {
  :memory(image.encode(program.functions.map(each => Routine { name: each.name, code: each.code })))
}

pub fn stack_of(dump: Dump) -> plain.Stack {
  var stack = plain.Stack(dump.bytes)
  (stack.pc, stack.fp) = (dump.pc, dump.fp)
  stack
}
