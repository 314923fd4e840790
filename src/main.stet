// The command line. Only this module opens files or prints.
import cli
import cores
import io
import system
import ./assembler
import ./code_map { CodeMap, Pc }
import ./emulator
import ./hiding { WrongName }
import ./image
import ./layout { Malformed }
import ./machine { address_text }
import ./program { Program }
import ./recovery { Recovery }
import ./report { Report }
import ./source { Source }
import ./stack { Stack }

// Recovers a plausible call chain from a damaged stack.
type Command =
  | trace(program: cli.File, stack: cli.File, TraceOptions)  // print the call chain for a raw stack
  | assemble(source: cli.File)  // write the program image for an assembly file
  | crash(program: cli.File, CrashOptions)  // run a program until it crashes, and write its stack

data TraceOptions {
  pc: Address?,          // where the program crashed
  fp: Address?,          // the frame pointer at the crash
  sp: Address?,          // where the dump starts, if it stops short of the top of the stack
  alternatives: u8 = 3,  // show at most this many close alternatives
  paths: u8 = 0,         // show at most this many lists of calls that could fill each gap
  hide: List<Text>,      // leave out the frames of these functions, with commas between their names
}

data CrashOptions {
  // give up after this many steps: a fill takes one for each word, or just one if it's empty or
  // crashes, and any other instruction takes one
  max_steps: Size = 100_000_000,
}

Command is cli.Cli

TraceOptions is cli.Cli {
  pc as "--pc ADDRESS", fp as "--fp ADDRESS", sp as "--sp ADDRESS", hide as "--hide NAMES"
}

CrashOptions is cli.Cli

data Address { value: u32 }

Address is Shown {
  fn text(self) -> Text { address_text(@value) }
}

Address is FromText {
  misfit = "must be a 32-bit address, such as 0x10005"
  fn read(text: Str) -> Address? { Address { value: try machine.parse_word(text) } }
}

// The command could read its input, but can't do what was asked with it.
data Refusal { message: Text }

fn print_trace(program_file: Path, stack_file: Path, options: TraceOptions) {
  (map, pc) = read_map(program_file, options.pc?.value)
  hidden = hiding.functions_named(map, options.hide)
  (crashed, found) = read_stack(stack_file, map, pc, options) catch stack.Misfit(misfit) {
    fail Refusal { message: misfit.message }
  }

  print_report(Report(map, crashed, found, options.paths, hidden))
}

// A file takes less work from the system if it's written in whole multiples of this.
const write_bytes = 1 << 16

// Each core words a page at a time, and whichever has the next one writes it.
fn print_report(report: Report) {
  io.with_stdout(add => {
    if report.is_long() {
      add(cores.fold(report.pages, :in_order, List<u8>(), page => report.text_of(page), write_page))
    } else {
      for page in report.pages { add(report.text_of(page)) }
    }
  })
}

fn write_page(edit unwritten: List<u8>, take text: List<u8>) {
  head = text.first_items(write_bytes - unwritten.size)
  unwritten.extend(head)
  if unwritten.size < write_bytes { return }

  rest = text[head.size..]
  whole = rest.size / write_bytes * write_bytes
  io.with_stdout(add => {
    add(unwritten)
    add(rest[..whole])
  })

  unwritten.clear()
  unwritten.extend(rest[whole..])
}

fn read_map(file: Path, pc: u32?) -> (CodeMap, Pc?) {
  read_in_place(file, bytes => map_of(bytes, pc)) else {
    bytes = Source.memory(io.read(file))
    return map_of(bytes, pc) catch Malformed(_) {
      _ = load(bytes.read(0, bytes.size()))
      panic("the plain loader refuses whatever the map does")
    }
  }
}

fn map_of(bytes: Source, pc: u32?) -> (CodeMap, Pc?) {
  map = CodeMap.read(bytes)
  located: Pc? = if pc is some(address) { map.locate(bytes, address) } else { none }
  (map, located)
}

// Returns none if this isn't an ordinary file, if it changes meanwhile or if anything else fails.
// The caller then reads it whole, which copes with the first two and reports the rest.
fn read_in_place<T: Owned, E>(path: Path, work: fn(Source) -> T fails E) -> T? {
  {
    before = try io.stat(path)
    if before.kind is not :file { return none }
    result = work(:file(io.open(path), try Size.of(before.size)))
    if io.stat(path) == before { result } else { none }
  } catch _ {
    none
  }
}

fn read_stack(file: Path, map: CodeMap, pc: Pc?, options: TraceOptions) -> (Stack, Recovery) {
  if read_in_place(file, dump => recover(dump, map, pc, options)) is some(result) { return result }

  max_bytes = machine.stack_words * machine.word_size
  bytes = io.read(file, max_bytes: max_bytes) catch io.Error { reason: :too_large, .. } {
    fail stack.Misfit.out_of_range
  }

  recover(:memory(bytes), map, pc, options)
}

fn recover(dump: Source, map: CodeMap, pc: Pc?, options: TraceOptions) -> (Stack, Recovery) {
  var crashed = Stack(dump.size(), options.sp?.value)
  (crashed.pc, crashed.fp) = (pc, options.fp?.value)
  (crashed, recovery.recover(map, crashed, dump, options.alternatives))
}

fn assemble(source_file: Path) {
  routines = assembler.assemble(io.read_text(source_file)) catch assembler.Mistake(e) {
    fail Refusal { message: "line {e.line_number}: {e.problem.message}" }
  }

  bytes = image.encode(routines)
  _ = load(bytes)  // Don't write an image that the other commands would refuse.
  write_binary(bytes)
}

fn crash(program_file: Path, options: CrashOptions) {
  match emulator.run(load(io.read(program_file)), options.max_steps) {
    :finished => fail Refusal { message: "the program finished without crashing" }
    :still_running => fail Refusal {
      message: "the program didn't crash in {options.max_steps} steps",
    }
    :crashed(fault, dump) => {
      write_binary(dump.bytes)
      (pc, fp, sp) = (address_text(dump.pc), address_text(dump.fp), address_text(dump.sp()))
      io.print_error("crashed on {fault.message}: --pc {pc} --fp {fp} --sp {sp}")
    }
  }
}

fn load(bytes: [u8]) -> Program {
  program.load(image.decode(bytes)) catch e {
    message: Text = match e {
      image.Damaged(damage) => damage.message
      program.Invalid(invalid) => "at {address_text(invalid.address)}: {invalid.problem.message}"
    }

    fail Refusal { message }
  }
}

fn write_binary(bytes: [u8]) {
  if Terminal.is_terminal(:output) {
    fail Refusal { message: "the output is binary, so redirect it to a file" }
  }

  io.with_stdout(add => add(bytes))
}

fn run(command: Command) {
  match command {
    :trace(program_file, stack_file, options) =>
      print_trace(program_file.path(), stack_file.path(), options)
    :assemble(source) => assemble(source.path())
    :crash(program_file, options) => crash(program_file.path(), options)
  }
}

fn main() -> u8 {
  command = cli.read<Command>("unsmash") catch e { return cli.report(e) }
  run(command) catch e {
    return match e {
      Refusal(refusal) => io.report(1, "unsmash: {system.unquoted_line(refusal.message)}")
      WrongName(:empty) => io.report(2, "unsmash: --hide has an empty name")
      WrongName(:unknown(name)) => io.report(
        2,
        "unsmash: --hide: the image has no function named {system.unquoted_line(name)}",
      )
      io.Error(error) => io.report(2, "unsmash: {error}")
    }
  }

  0
}
