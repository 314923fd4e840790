// These tests run the real main on a simulated machine.
import server/scenarios { CommandResult, run_command, write_file }

const server_source: Str = embed "../demo/server.asm"

fn with_tool(scene: fn()) { scenarios.run(main, autostart: false, scene) }

fn write_image(path: Str, source: Str) {
  write_file(path, image.encode(assembler.assemble(source)))
}

fn refused(message: Str) -> CommandResult {
  CommandResult { exit_code: 1, stderr: "unsmash: {message}\n" }
}

test "assemble says where a mistake is" with scenarios {
  with_tool(() => {
    write_file("typo.asm", "fn main\nentre 0")
    expect run_command("assemble typo.asm") == refused("line 2: there's no such instruction")
    write_file("open.asm", "fn main\nenter 0")
    expect run_command("assemble open.asm")
      == refused("at 0x00010000: a function has to end with `ret`, `jump` or `trap`")
  })
}

test "binary output isn't written to a terminal" with scenarios {
  with_tool(() => {
    write_file("server.asm", server_source)
    outcome = run_command("assemble server.asm", has_terminal: true)
    expect outcome == refused("the output is binary, so redirect it to a file")
  })
}

test "crash writes no stack for a program that doesn't crash" with scenarios {
  with_tool(() => {
    write_image("ends", "fn main\nenter 0\nret")
    expect run_command("crash ends") == refused("the program finished without crashing")
    write_image("spins", "fn main\nenter 0\nx:\njump x")
    expect run_command("crash spins --max-steps 9")
      == refused("the program didn't crash in 9 steps")
  })
}

test "a file that's missing or isn't an image is reported" with scenarios {
  with_tool(() => {
    expect run_command("crash x")
      == CommandResult { exit_code: 2, stderr: "unsmash: \"x\": no such file or folder\n" }
    write_file("text", "hello")
    expect run_command("crash text") == refused("this isn't a program image")
  })
}
