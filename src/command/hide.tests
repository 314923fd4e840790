// `trace --hide`: its names, and the stretches that take the place of frames.
import server/scenarios { CommandResult, run_command, write_file }
import ../assembler
import ../crashes { junk }
import ../image
import ../main { ambiguous_source, printed, server_source, traced, with_tool, write_crash }
import ../samples { assembly }

// Runs `trace` on a crash that has two wrappers and two helpers.
fn traced_wrappers(options: Str) -> CommandResult {
  source = assembly(
    "fn main,enter 1,call serve,ret,fn serve,enter 2,set r0 handle,call wrap,ret,"
      + "fn wrap,enter 0,call wrap_lock,ret,fn wrap_lock,enter 1,callr r0,ret,"
      + "fn handle,enter 3,call check,ret,fn check,enter 0,call abort,ret,"
      + "fn abort,enter 0,trap,fn idle,enter 0,ret"
  )
  inner: List<u32> = [junk, 0x10044, junk, 0x10039, 0, 0, 0, junk, 0x1002e, 0, junk, 0x10026]
  words = inner + [junk, 0x1001b, 0, 0, junk, 0x1000a, 0, 0, 0]
  traced(source, words, "--pc 0x0001004a {options}")
}

test "the help has --hide" with scenarios {
  with_tool(() => {
    expect run_command("trace --help").stdout.contains("--hide NAMES")
  })
}

test "a name hides only the function that has all of it" with scenarios {
  expected = """
    Screened 21 words, and found 6 addresses after a call.

    Best chain, innermost first (score 53, passing over 0 leftovers):
    #0 abort+0x5  crashed at 0x0001004a
        | the call names abort; its 2-word frame fits exactly; no frame link confirms it
    #1 check+0xa  return address 0x00010044 at 0x7fffffb0
        | the call names check; its 2-word frame fits exactly; no frame link confirms it
    #2 handle+0xa  return address 0x00010039 at 0x7fffffb8
        | a call through a pointer can reach handle; its 5-word frame fits exactly; no frame link confirms it
    #3 wrap_lock+0x7  return address 0x0001002e at 0x7fffffcc
        | the call names wrap_lock; its 3-word frame fits exactly; no frame link confirms it
    #4 hidden
    #5 serve+0x10  return address 0x0001001b at 0x7fffffe0
        | the call names serve; its 4-word frame fits exactly; no frame link confirms it
    #6 main+0xa  return address 0x0001000a at 0x7ffffff0
        | the machine starts in main; its 3-word frame fits exactly; no frame link confirms it
    base of the stack

    There are no close alternatives.
    """
  expect traced_wrappers("--hide wrap") == printed(expected)
}

test "a name stands for every function that has it" with scenarios {
  with_tool(() => {
    write_crash(server_source)
    expected = run_command("trace image stack --pc 0x1007c --hide copy_name,serve")
    var routines = assembler.assemble(server_source)
    for edit routine in routines {
      if routine.name == "copy_name" { routine.name = "serve" }
    }

    write_file("image", image.encode(routines))
    expect expected.stdout.count(" hidden\n") == 2
    expect run_command("trace image stack --pc 0x1007c --hide serve") == expected
  })
}

test "hiding a function that has no frame changes nothing" with scenarios {
  expected = """
    Screened 21 words, and found 6 addresses after a call.

    Best chain, innermost first (score 53, passing over 0 leftovers):
    #0 abort+0x5  crashed at 0x0001004a
        | the call names abort; its 2-word frame fits exactly; no frame link confirms it
    #1 check+0xa  return address 0x00010044 at 0x7fffffb0
        | the call names check; its 2-word frame fits exactly; no frame link confirms it
    #2 handle+0xa  return address 0x00010039 at 0x7fffffb8
        | a call through a pointer can reach handle; its 5-word frame fits exactly; no frame link confirms it
    #3 wrap_lock+0x7  return address 0x0001002e at 0x7fffffcc
        | the call names wrap_lock; its 3-word frame fits exactly; no frame link confirms it
    #4 wrap+0xa  return address 0x00010026 at 0x7fffffd8
        | the call names wrap; its 2-word frame fits exactly; no frame link confirms it
    #5 serve+0x10  return address 0x0001001b at 0x7fffffe0
        | the call names serve; its 4-word frame fits exactly; no frame link confirms it
    #6 main+0xa  return address 0x0001000a at 0x7ffffff0
        | the machine starts in main; its 3-word frame fits exactly; no frame link confirms it
    base of the stack

    There are no close alternatives.
    """
  expect traced_wrappers(each("", "--hide idle", "--hide idle --hide idle")) == printed(expected)
}

test "an empty or unknown name is a wrong option" with scenarios {
  (names, message) = each(
    ("wrap,Check", "--hide: the image has no function named Check"),
    ("wra,wrap,abc", "--hide: the image has no function named wra"),
    (",wrap_", "--hide: the image has no function named wrap_"),
    ("wrap,", "--hide has an empty name"),
    ("wrap,,idle", "--hide has an empty name"),
    ("", "--hide has an empty name"),
  )
  expect traced_wrappers("--hide={names}")
    == CommandResult { exit_code: 2, stderr: "unsmash: {message}\n" }
}

test "an unknown name is given whole, however long it is" with scenarios {
  name = "x".repeat(3000)
  expect traced_wrappers("--hide {name}").stderr.ends_with(" named {name}\n")
}

test "a second --hide adds to the first" with scenarios {
  source = assembly(
    "fn main,enter 0,call serve,ret,fn serve,enter 1,call wrap,ret,"
      + "fn wrap,enter 0,call check,ret,fn check,enter 2,call abort,ret,fn abort,enter 0,trap"
  )
  expected = """
    Screened 13 words, and found 4 addresses after a call.

    Best chain, innermost first (score 42, passing over 0 leftovers):
    #0 to #2 hidden
    #3 serve+0xa  return address 0x00010015 at 0x7fffffe8
        | the call names serve; its 3-word frame fits exactly; no frame link confirms it
    #4 main+0xa  return address 0x0001000a at 0x7ffffff4
        | the machine starts in main; its 2-word frame fits exactly; no frame link confirms it
    base of the stack

    There are no close alternatives.
    """
  words = [junk, 0x1002b, 0, 0, junk, 0x10020, junk, 0x10015, 0, junk, 0x1000a, 0, 0]
  expect traced(source, words, "--pc 0x00010031 --fp 0x7fffffcc --hide abort,wrap --hide check")
    == printed(expected)
}

test "each --hide means what it would after a comma, errors included" with scenarios {
  lists = ["wrap", "abort,check", "Check", "nothing", ""]
  (a, b, c) = (each(lists), each(lists), each("main", "main,"))
  expect traced_wrappers("--hide={a} --hide={b} --paths 1 --hide={c}")
    == traced_wrappers("--paths 1 --hide={a},{b},{c}")
}

test "a stretch may have several functions and the crash, and names may repeat" with scenarios {
  expected = """
    Screened 21 words, and found 6 addresses after a call.

    Best chain, innermost first (score 53, passing over 0 leftovers):
    #0 to #1 hidden
    #2 handle+0xa  return address 0x00010039 at 0x7fffffb8
        | a call through a pointer can reach handle; its 5-word frame fits exactly; no frame link confirms it
    #3 to #4 hidden
    #5 serve+0x10  return address 0x0001001b at 0x7fffffe0
        | the call names serve; its 4-word frame fits exactly; no frame link confirms it
    #6 main+0xa  return address 0x0001000a at 0x7ffffff0
        | the machine starts in main; its 3-word frame fits exactly; no frame link confirms it
    base of the stack

    There are no close alternatives.
    """
  expect traced_wrappers("--hide wrap_lock,abort,wrap,idle,check,wrap") == printed(expected)
}

test "every frame can be hidden" with scenarios {
  expected = """
    Screened 21 words, and found 6 addresses after a call.

    Best chain, innermost first (score 53, passing over 0 leftovers):
    #0 to #6 hidden
    base of the stack

    There are no close alternatives.
    """
  expect traced_wrappers("--hide main,serve,wrap,wrap_lock,handle,check,abort") == printed(expected)
}

test "a recursion through three functions is one stretch" with scenarios {
  source = assembly(
    "fn main,enter 0,call expr,ret,fn expr,enter 1,call term,ret,"
      + "fn term,enter 0,call factor,ret,fn factor,enter 2,call expr,call fail,ret,"
      + "fn fail,enter 0,trap"
  )
  expected = """
    Screened 94 words, and found 31 addresses after a call.

    Best chain, innermost first (score 256, passing over 0 leftovers):
    #0 fail+0x5  crashed at 0x00010036
        | the call names fail; its 2-word frame fits exactly; no frame link confirms it
    #1 to #30 hidden
    #31 main+0xa  return address 0x0001000a at 0x7ffffff4
        | the machine starts in main; its 2-word frame fits exactly; no frame link confirms it
    base of the stack

    There are no close alternatives.
    """
  round: List<u32> = [0, 0, junk, 0x10020, junk, 0x10015, 0, junk]
  words = [junk, 0x10030] + (round + [0x1002b]).repeat(9) + round + [0x1000a, 0, 0]
  expect traced(source, words, "--pc 0x00010036 --hide expr,term,factor") == printed(expected)
}

test "a hidden recursion is part of its stretch, and another is still folded" with scenarios {
  source = assembly(
    "fn main,enter 0,call walk,ret,fn walk,enter 1,call walk,call visit,ret,"
      + "fn visit,enter 0,call sort,ret,fn sort,enter 0,call sort,call fail,ret,fn fail,enter 0,trap"
  )
  expected = """
    Screened 73 words, and found 29 addresses after a call.

    Best chain, innermost first (score 240, passing over 0 leftovers):
    #0 fail+0x5  crashed at 0x0001003b
        | the call names fail; its 2-word frame fits exactly; no frame link confirms it
    #1 to #15 hidden
    #16 walk+0xf  return address 0x0001001a at 0x7fffff58
        | the call names walk; its 3-word frame fits exactly; no frame link confirms it
    #17 walk+0xa  return address 0x00010015 at 0x7fffff64
        | the call names walk; its 3-word frame fits exactly; no frame link confirms it
    #18 to #27 repeat #17, with the same evidence
    #28 walk+0xa  return address 0x00010015 at 0x7fffffe8
        | the call names walk; its 3-word frame fits exactly; no frame link confirms it
    #29 main+0xa  return address 0x0001000a at 0x7ffffff4
        | the machine starts in main; its 2-word frame fits exactly; no frame link confirms it
    base of the stack

    There are no close alternatives.
    """
  words = [junk, 0x10035]
    + [junk, 0x10030].repeat(13)
    + [junk, 0x10025, junk, 0x1001a]
    + [0, junk, 0x10015].repeat(12)
    + [0, junk, 0x1000a, 0, 0]
  expect traced(source, words, "--pc 0x0001003b --hide visit,sort") == printed(expected)
}

test "a lost frame is hidden by its own name, and a stretch with a guess is marked" with scenarios {
  with_tool(() => {
    write_crash(server_source)
    expect run_command("trace image stack --pc 0x1007c --hide parse_header").stdout.contains("""
      #0 copy_name+0x11  crashed at 0x0001007c
          ? parse_header can call copy_name; its 6-word frame fits exactly
      #1 hidden  [guessed]
      #2 handle_request+0xa
      """)
    expect run_command(
      "trace image stack --pc 0x1007c --hide copy_name,handle_request,serve"
    ).stdout
      .contains("""
        #0 hidden
        #1 parse_header  return address lost at 0x7fffff68  [guessed]
            ? the call names parse_header; its 6-word frame fits exactly
        #2 to #3 hidden  [guessed]
        #4 main+0xf
        """)
  })
}

test "a gap under a hidden frame is shown with its paths, in an alternative too" with scenarios {
  expected = """
    Screened 15 words, and found 3 addresses after a call.

    Best chain, innermost first (score 12, passing over 0 leftovers):
    #0 to #1 hidden
        : GAP: the code supports no link here; the next call names measure
        : missing 6 words, starting at 0x7fffffd8
        :   no path fits, so a frame beside this gap may be a leftover
    #2 hidden  [guessed]
    #3 main+0xa  return address 0x0001000a at 0x7ffffff4
        | the machine starts in main; its 2-word frame fits exactly; the frame link agrees
    base of the stack

    Alternative 1 (score 8):
    (as in the best chain, up to #0)
    #1 hidden
        : GAP: the code supports no link here; the next call names render
        : missing 8 words, starting at 0x7fffffd8
        :   render, if a frame grew  [guessed]
    (as in the best chain, from its #3)
    """
  options = "--pc 0x10045 --fp 0x7fffffc4 --paths 3 --hide abort,draw,render"
  with_tool(() => {
    write_crash(ambiguous_source)
    expect run_command("trace image stack {options}") == printed(expected)
  })
}

test "a gap under a hidden frame is shown when the frame links are lost too" with scenarios {
  expected = """
    Screened 15 words, and found 3 addresses after a call.

    Best chain, innermost first (score 10, passing over 0 leftovers):
    #0 to #1 hidden
        : GAP: the code supports no link here; the next call names measure
        : missing 6 words, starting at 0x7fffffd8
        :   no path fits, so a frame beside this gap may be a leftover
    #2 hidden  [guessed]
    #3 main+0xa  return address 0x0001000a at 0x7ffffff4
        | the machine starts in main; its 2-word frame fits exactly; no frame link confirms it
    base of the stack

    Alternative 1 (score 6):
    (as in the best chain, up to #0)
    #1 hidden
        : GAP: the code supports no link here; the next call names render
        : missing 8 words, starting at 0x7fffffd8
        :   render, if a frame grew  [guessed]
    (as in the best chain, from its #3)
    """
  words = [junk, 0x1003f] + List.filled(8, junk) + [0x10015, junk, 0x1000a, 0, 0]
  expect traced(
    ambiguous_source,
    words,
    "--pc 0x00010045 --fp 0x7fffffc4 --paths 2 --hide abort,draw,render",
  ) == printed(expected)
}
