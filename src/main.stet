// The command line. Only this module reads files or prints.
import cli
import io
import system
import ./assembler
import ./emulator
import ./image
import ./machine { address_text }
import ./program { Program }

// Recovers a plausible call chain from a damaged stack.
type Command =
  | assemble(source: cli.File)              // write the program image for an assembly file
  | crash(program: cli.File, CrashOptions)  // run a program until it crashes, and write its stack

data CrashOptions {
  max_steps: Size = 100_000_000,  // give up after this many instructions
}

Command is cli.Cli
CrashOptions is cli.Cli

// The command could read its input, but can't do what was asked with it.
data Refusal { message: Text }

fn assemble(source_file: Path) {
  routines = assembler.assemble(io.read_text(source_file)) catch assembler.Mistake(e) {
    fail Refusal { message: "line {e.line_number}: {e.problem.message}" }
  }

  bytes = image.encode(routines)
  _ = load(bytes)  // Don't write an image that the other commands would refuse.
  write_binary(bytes)
}

fn crash(program_file: Path, options: CrashOptions) {
  match emulator.run(load(io.read(program_file)), options.max_steps) {
    :finished => fail Refusal { message: "the program finished without crashing" }
    :still_running => fail Refusal {
      message: "the program didn't crash in {options.max_steps} steps",
    }
    :crashed(fault, dump) => {
      (some(pc), some(fp)) = (dump.pc, dump.fp) else panic("the emulator knows its registers")
      write_binary(dump.bytes)
      io.print_error("crashed on {fault.message}: --pc {address_text(pc)} --fp {address_text(fp)}")
    }
  }
}

fn load(bytes: [u8]) -> Program {
  program.load(image.decode(bytes)) catch e {
    message: Text = match e {
      image.Damaged(damage) => damage.message
      program.Invalid(invalid) => "at {address_text(invalid.address)}: {invalid.problem.message}"
    }

    fail Refusal { message }
  }
}

fn write_binary(bytes: [u8]) {
  if Terminal.is_terminal(:output) {
    fail Refusal { message: "the output is binary, so redirect it to a file" }
  }

  io.with_stdout(add => add(bytes))
}

fn run(command: Command) {
  match command {
    :assemble(source) => assemble(source.path())
    :crash(program_file, options) => crash(program_file.path(), options)
  }
}

fn main() -> u8 {
  command = cli.read<Command>("unsmash") catch e { return cli.report(e) }
  run(command) catch e {
    return match e {
      Refusal(refusal) => io.report(1, "unsmash: {system.unquoted_line(refusal.message)}")
      io.Error(error) => io.report(2, "unsmash: {error}")
    }
  }

  0
}
