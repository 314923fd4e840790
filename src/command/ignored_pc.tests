// What `trace` does with a --pc that can't be right.
import server/scenarios { run_command }
import ../crashes { junk }
import ../main { ambiguous_source, printed, traced, with_tool, write_crash }
import ../samples { assembly }

test "a pc that can't be right is ignored, with the reason" with scenarios {
  (pc, place, reason) = each(
    ("0x00010001", "", "no instruction starts there"),
    ("0x0001001b", " at big+0x5", "its frame doesn't fit this stack"),
  )
  expected = """
    Screened 4 words, and found 1 address after a call.
    Ignored pc {pc}{place}, since {reason}.

    Best chain, innermost first (score 10, passing over 0 leftovers):
        : GAP: the place of the crash is unknown; the next call names f
    #0 main+0xa  return address 0x0001000a at 0x7ffffff4
        | the machine starts in main; its 2-word frame fits exactly; the frame link agrees
    base of the stack

    There are no close alternatives.
    """
  with_tool(() => {
    write_crash(
      "fn main\nenter 0\ncall f\ncall big\nret\nfn f\nenter 0\ntrap\nfn big\nenter 50\nret"
    )
    expect run_command("trace image stack --pc {pc}") == printed(expected)
  })
}

test "a pc that's ignored is still named" with scenarios {
  source = assembly(
    "fn main,enter 0,call a,ret,fn a,enter 3,call b,ret,"
      + "fn b,enter 2,set r1 handler,fill r1 4,ret,fn handler,enter 1,trap"
  )
  expected = """
    Screened 9 words, and found 1 address after a call.
    Ignored pc 0x0001002d at handler+0x5, since its frame doesn't fit this stack.

    Best chain, innermost first (score 8, passing over 0 leftovers):
        : GAP: the place of the crash is unknown; the next call names a
    #0 main+0xa  return address 0x0001000a at 0x7ffffff4
        | the machine starts in main; its 2-word frame fits exactly; no frame link confirms it
    base of the stack

    There are no close alternatives.
    """
  words: List<u32> = [0x10028, 0x10028, 0, 0, 0, junk, 0x1000a, 0, 0]
  expect traced(source, words, "--pc 0x0001002d --fp 0x7fffffe0") == printed(expected)
}

test "a pc inside an instruction is ignored, and the crash's caller passes for a leftover"
    with scenarios {
  expected = """
    Screened 15 words, and found 3 addresses after a call.
    Ignored pc 0x00010044, since no instruction starts there.

    Best chain, innermost first (score 12, passing over 1 leftover):
        : GAP: the place of the crash is unknown; the next call names measure
    #0 render+0xa  return address 0x00010015 at 0x7fffffec  [guessed]
        | the call names render; its 2-word frame fits if it grew by 0 words; no frame link confirms it
    #1 main+0xa  return address 0x0001000a at 0x7ffffff4
        | the machine starts in main; its 2-word frame fits exactly; no frame link confirms it
    base of the stack

    There are more close alternatives than --alternatives allows.
    """
  words = [junk, 0x1003f] + List.filled(8, junk) + [0x10015, junk, 0x1000a, 0, 0]
  expect traced(ambiguous_source, words, "--pc 0x00010044 --alternatives 0") == printed(expected)
}

test "a pc that's ignored leaves the paths of an unknown crash" with scenarios {
  source = assembly("fn main,enter 0,call f,call big,ret,fn f,enter 0,trap,fn big,enter 50,ret")
  expect traced(source, [junk, 0x1000a, 0, 0], "--pc 0x1001b --paths 3").stdout.contains("""
        : GAP: the place of the crash is unknown; the next call names f
        : missing 2 words, starting at 0x7ffffff0
        :   f  [guessed]
    #0 main+0xa
    """)
}
