// The commands that make an image and a stack for `trace`.
import server/scenarios { CommandResult, run_command, write_file }
import ../main { refused, server_source, with_tool, write_image }

test "assemble writes the image that MACHINE.md describes" with scenarios {
  source = """
    fn main  ; the machine starts here
      enter 1
      set r7 done
    again:
      jz r0 again
      call done
      ret

    fn done
      enter 0x10
      trap
    """
  main_code: List<u8> = [
    1, 1, 0, 0, 0, 8, 7, 0x17, 0, 1, 0, 7, 0, 0x0b, 0, 1, 0, 4, 0x17, 0, 1, 0, 3,
  ]
  done_code: List<u8> = [1, 0x10, 0, 0, 0, 0]
  expected = concat([
    "SSR1",
    u64(2).le_bytes(),
    u64(4).le_bytes(),
    "main",
    u64(23).le_bytes(),
    main_code,
    u64(4).le_bytes(),
    "done",
    u64(6).le_bytes(),
    done_code,
  ])
  with_tool(() => {
    write_file("source", source)
    expect run_command("assemble source") == CommandResult { stdout: expected.utf8_lossy() }
  })
}

test "assemble says where a mistake is" with scenarios {
  with_tool(() => {
    write_file("typo.asm", "fn main\nentre 0")
    expect run_command("assemble typo.asm") == refused("line 2: there's no such instruction")
    write_file("open.asm", "fn main\nenter 0")
    expect run_command("assemble open.asm")
      == refused("at 0x00010000: a function has to end with `ret`, `jump` or `trap`")
  })
}

test "binary output isn't written to a terminal" with scenarios {
  with_tool(() => {
    write_file("server.asm", server_source)
    outcome = run_command("assemble server.asm", has_terminal: true)
    expect outcome == refused("the output is binary, so redirect it to a file")
  })
}

test "crash writes no stack for a program that doesn't crash" with scenarios {
  with_tool(() => {
    write_image("ends", "fn main\nenter 0\nret")
    expect run_command("crash ends") == refused("the program finished without crashing")
    write_image("spins", "fn main\nenter 0\nx:\njump x")
    expect run_command("crash spins --max-steps 9")
      == refused("the program didn't crash in 9 steps")
  })
}

test "crash gives up on a loop of fills" with scenarios {
  with_tool(() => {
    write_image("image", "fn main\nenter 4000000\nagain:\nfill r0 4000000\njump again")
    expect run_command("crash image") == refused("the program didn't crash in 100000000 steps")
  })
}

test "a fill takes a step for each word, or one step if it has none" with scenarios {
  with_tool(() => {
    write_image("image", "fn main\nenter 4\nset r0 0x41414141\nfill r0 4\nfill r0 0\ntrap")
    expect run_command("crash image --max-steps 7")
      == refused("the program didn't crash in 7 steps")
    expect run_command("crash image --max-steps 8") == CommandResult {
      stdout: "A".repeat(16) + "\0".repeat(8),
      stderr: "crashed on a trap: --pc 0x00010017 --fp 0x7ffffff8 --sp 0x7fffffe8\n",
    }
  })
}

test "a fill that crashes takes one step" with scenarios {
  with_tool(() => {
    write_image("image", "fn main\nenter 1\nfill r0 0x7f7f7f7f\ntrap")
    expect run_command("crash image --max-steps 1")
      == refused("the program didn't crash in 1 steps")
    expect run_command("crash image --max-steps 2") == CommandResult {
      stdout: "\0".repeat(12),
      stderr: "crashed on an access above the stack: --pc 0x00010005 --fp 0x7ffffff8 --sp 0x7ffffff4\n",
    }
  })
}

test "the help says what --max-steps counts" with scenarios {
  with_tool(() => {
    help = run_command("crash --help").stdout.words().list().join(" ")
    expect help.contains("a fill takes one for each word, or just one if it's empty or crashes")
    expect help.contains("any other instruction takes one")
  })
}
