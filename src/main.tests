// Runs the real main on a simulated machine. This file has the helpers for that, and the tests of
// files and options in general. Each feature's tests are in command/.
import random
import server/scenarios { CommandResult, run_command, write_file }
import /bench/workload { Workload }
import ./crashes { junk }
import ./inputs
import ./plain/trace as plain
import ./samples

pub const server_source: Str = embed "../demo/server.asm"
pub const ambiguous_source: Str = embed "../demo/ambiguous.asm"

pub fn with_tool(scene: fn()) { scenarios.run(main, autostart: false, scene) }

pub fn write_image(path: Str, source: Str) {
  write_file(path, image.encode(assembler.assemble(source)))
}

// Writes the files "image" and "stack", and returns the stack's bytes.
pub fn write_crash(source: Str) -> ignorable List<u8> {
  write_image("image", source)
  :crashed(_, dump) =
    emulator.run(program.load(assembler.assemble(source)), 1000) else panic("no crash")
  write_file("stack", dump.bytes)
  dump.bytes
}

// Runs `trace` on a stack of these words.
pub fn traced(source: Str, words: [u32], options: Str) -> CommandResult {
  var outcome = CommandResult {}
  with_tool(() => {
    write_image("image", source)
    write_file("stack", words.flat_map(word => word.le_bytes().list()))
    outcome = run_command("trace image stack {options}")
  })

  outcome
}

pub fn printed(lines: Str) -> CommandResult { CommandResult { stdout: "{lines}\n" } }

pub fn refused(message: Str) -> CommandResult {
  CommandResult { exit_code: 1, stderr: "unsmash: {message}\n" }
}

test "a file that's missing or isn't an image is reported" with scenarios {
  with_tool(() => {
    expect run_command("crash x")
      == CommandResult { exit_code: 2, stderr: "unsmash: \"x\": no such file or folder\n" }
    write_file("text", "hello")
    expect run_command("crash text") == refused("this isn't a program image")
  })
}

test "trace says where an image's call goes wrong" with scenarios {
  source = samples.assembly("fn main,enter 0,call 0x10010,ret,fn f,enter 0,trap")
  expect traced(source, [junk, 0x1000a, 0, 0], "")
    == refused("at 0x00010005: a call has to go to the start of a function")
}

// Changes one byte of a file, or cuts the file short there.
test "a damaged file gives a chain or a refusal" (in_image: Bool, position: u16, new_byte: u8?)
    with scenarios {
  with_tool(() => {
    dump = write_crash(server_source)
    var bytes = if in_image { image.encode(assembler.assemble(server_source)) } else { dump }
    index = Int(position) % bytes.size
    if new_byte is some(byte) { bytes[index] = byte } else { bytes.truncate(index) }
    write_file(if in_image { "image" } else { "stack" }, bytes)

    outcome = run_command("trace image stack --pc 0x1007c")
    expect outcome.exit_code == if outcome.stdout.contains("base of the stack") { 0 } else { 1 }
    if not in_image and new_byte is not none { expect outcome.exit_code == 0 }
    expect run_command("trace image stack --pc 0x1007c --paths 3").exit_code == outcome.exit_code
  })
}

// This has several jobs for the cores in each stage, from the image's headers to the report's
// pages.
test "a large crash gives the plain version's report" with scenarios {
  set_time_limit(120s)
  var rng = random.new(1)
  made = Workload(edit rng, 1100)
  dump = made.dump(edit rng, :varied, 100_000, junk_spacing: 20_000)
  expected = plain.report_text(program.load(made.routines), inputs.stack_of(dump))
  with_tool(() => {
    write_file("image", image.encode(made.routines))
    write_file("stack", dump.bytes)
    expect run_command("trace image stack --pc {dump.pc} --fp {dump.fp}")
      == CommandResult { stdout: expected }
  })
}

test "if an option other than --hide is repeated, the last one counts" with scenarios {
  (first, last) = each(
    ("--pc 0x10001", "--pc 0x10045"),
    ("--fp 0x7fffffc8", "--fp 0x7fffffc4"),
    ("--sp 0x7f000000", "--sp 0x7fffffc4"),
    ("--alternatives 0", "--alternatives 1"),
    ("--paths 1", "--paths 0"),
  )
  with_tool(() => {
    write_crash(ambiguous_source)
    expected = run_command("trace image stack --pc 0x10045 {last}")
    expect run_command("trace image stack --pc 0x10045 {first}") != expected
    expect run_command("trace image stack --pc 0x10045 {first} {last}") == expected
  })
}
