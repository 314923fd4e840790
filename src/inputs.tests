// Turns what the plain version takes into what the command's own modules take, and runs the
// first stages on that.
import ./chain { Frame }
import ./code_map { CodeMap }
import ./emulator { Dump }
import ./image { Routine }
import ./plain/stack as plain
import ./program { Program }
import ./recovery
import ./screen { Candidate }
import ./source { Source }
import ./stack { Stack }

pub data Inputs { map: CodeMap, stack: Stack, dump: Source }

pub fn Inputs.new(program: Program, whole: plain.Stack) -> Inputs {
  file = image_of(program)
  map = CodeMap.read(file)
  var stack = Stack(whole.bytes.size, if whole.is_sp_given { u32(whole.sp) } else { none })
  if whole.pc is some(pc) { stack.pc = map.locate(file, pc) }
  stack.fp = whole.fp
  Inputs { map, stack, dump: :memory(whole.bytes) }
}

pub fn Inputs.candidates(self) -> List<Candidate> {
  screen.screen(@map, @stack, @dump, 0, @stack.screened_words())
}

// A chain with all of its frames.
pub data Listed { frames: List<Frame>, score: Int }
pub data Recovered { candidate_count: Size, chains: List<Listed> }

pub fn Inputs.recovered(self, max_alternatives: u8 = 3) -> Recovered {
  found = recovery.recover(@map, @stack, @dump, max_alternatives)
  chains = found.chains.map(each => {
    Listed { frames: each.frames(@map, @stack, 0, each.frame_count), score: each.score }
  })

  Recovered { candidate_count: found.candidate_count, chains }
}

pub fn map_of(program: Program) -> CodeMap { CodeMap.read(image_of(program)) }

fn image_of(program: Program) -> Source {
  :memory(image.encode(program.functions.map(each => Routine { name: each.name, code: each.code })))
}

pub fn stack_of(dump: Dump) -> plain.Stack {
  var stack = plain.Stack(dump.bytes)
  (stack.pc, stack.fp) = (dump.pc, dump.fp)
  stack
}
