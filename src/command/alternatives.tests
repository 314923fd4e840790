// The close alternatives that `trace` prints after the best chain.
import server/scenarios { run_command }
import ../crashes { junk }
import ../main { ambiguous_source, printed, traced, with_tool, write_crash }
import ../samples { assembly }

test "a close alternative is shown where it differs" with scenarios {
  expected = """
    Screened 15 words, and found 3 addresses after a call.

    Best chain, innermost first (score 12, passing over 0 leftovers):
    #0 abort+0x5  crashed at 0x00010045
        | the call names abort; its 2-word frame fits exactly; the frame link agrees
    #1 draw+0x16  return address 0x0001003f at 0x7fffffc8
        : GAP: the code supports no link here; the next call names measure
    #2 render+0xa  return address 0x00010015 at 0x7fffffec  [guessed]
        | the call names render; its 2-word frame fits if it grew by 0 words; no frame link confirms it
    #3 main+0xa  return address 0x0001000a at 0x7ffffff4
        | the machine starts in main; its 2-word frame fits exactly; the frame link agrees
    base of the stack

    Alternative 1 (score 8):
    (as in the best chain, up to #0)
    #1 draw+0x16  return address 0x0001003f at 0x7fffffc8
        : GAP: the code supports no link here; the next call names render
    (as in the best chain, from its #3)
    """
  with_tool(() => {
    write_crash(ambiguous_source)
    expect run_command("trace image stack --pc 0x10045 --fp 0x7fffffc4") == printed(expected)
    expect run_command("trace image stack --pc 0x10045 --alternatives 0").stdout.ends_with(
      "base of the stack\n\nThere are more close alternatives than --alternatives allows.\n"
    )
  })
}

test "an alternative that differs in two places leaves out the frames between" with scenarios {
  source = assembly(
    "fn main,enter 0,set r1 render,callr r1,ret,"
      + "fn render,enter 0,call measure,set r2 6,grow r2,call draw,ret,fn measure,enter 0,ret,"
      + "fn draw,enter 1,set r2 0x41414141,fill r2 8,jz r9 on,trap,on:,call a,trap,"
      + "fn a,enter 0,call b,ret,fn b,enter 0,set r9 1,callr r1,ret"
  )
  expected = """
    Screened 28 words, and found 6 addresses after a call.

    Best chain, innermost first (score 2, passing over 0 leftovers):
    #0 draw+0x17  crashed at 0x00010043
        : GAP: the code supports no link here; the next call names measure
    #1 render+0xa  return address 0x00010018 at 0x7fffffb0  [guessed]
        | a call through a pointer can reach render; its 2-word frame fits if it grew by 0 words; no frame link confirms it
    #2 b+0xd  return address 0x00010062 at 0x7fffffb8  [guessed]
        | the call names b; its 2-word frame fits exactly; no frame link confirms it
    #3 a+0xa  return address 0x00010054 at 0x7fffffc0  [guessed]
        | the call names a; its 2-word frame fits exactly; no frame link confirms it
    #4 draw+0x1d  return address 0x00010049 at 0x7fffffc8  [guessed]
        : GAP: the code supports no link here; the next call names measure
    #5 render+0xa  return address 0x00010018 at 0x7fffffec  [guessed]
        | a call through a pointer can reach render; its 2-word frame fits if it grew by 0 words; no frame link confirms it
    #6 main+0xd  return address 0x0001000d at 0x7ffffff4
        | the machine starts in main; its 2-word frame fits exactly; no frame link confirms it
    base of the stack

    Alternative 1 (score 1):
    #0 draw+0x17  crashed at 0x00010043
        : GAP: the code supports no link here; the next call is through a pointer
    (as in the best chain, from its #2)

    Alternative 2 (score 1):
    (as in the best chain, up to #3)
    #4 draw+0x1d  return address 0x00010049 at 0x7fffffc8  [guessed]
        : GAP: the code supports no link here; the next call is through a pointer
    (as in the best chain, from its #6)

    Alternative 3 (score 0):
    #0 draw+0x17  crashed at 0x00010043
        : GAP: the code supports no link here; the next call is through a pointer
    (as in the best chain, from its #2 to #3)
    #3 draw+0x1d  return address 0x00010049 at 0x7fffffc8  [guessed]
        : GAP: the code supports no link here; the next call is through a pointer
    (as in the best chain, from its #6)
    """
  overrun = List.filled(8, junk) + [0x10018, junk]
  words = overrun + [0x10062, junk, 0x10054, junk, 0x10049] + overrun + [0x1000d, 0, 0]
  expect traced(source, words, "--pc 0x00010043 --fp 0x7fffff94") == printed(expected)
}

test "a stretch that's left out takes in the lost frame under its last" with scenarios {
  source = assembly(
    "fn main,enter 0,set r1 render,callr r1,ret,"
      + "fn render,enter 0,call measure,set r2 6,grow r2,call draw,ret,fn measure,enter 0,ret,"
      + "fn draw,enter 1,set r2 0x41414141,fill r2 8,jz r9 on,trap,on:,call a,trap,"
      + "fn a,enter 0,call b,call a,ret,fn b,enter 0,set r9 1,callr r1,ret"
  )
  overrun = List.filled(8, junk) + [0x10018, junk]
  middle = [0x10067, junk, 0x10054, junk, 0x10059, junk, 0x10059, junk, junk, junk, 0x10049]
  words = overrun + middle + overrun + [0x1000d, 0, 0]
  report = traced(source, words, "--pc 0x00010043 --alternatives 9").stdout
  expect report.contains("#6 a  return address lost at 0x7fffffc0  [guessed]\n")
  expect report.contains("""
    #0 draw+0x17  crashed at 0x00010043
        : GAP: the code supports no link here; the next call is through a pointer
    (as in the best chain, from its #2 to #6)
    #6 draw+0x1d  return address 0x00010049 at 0x7fffffc8  [guessed]
        : GAP: the code supports no link here; the next call is through a pointer
    (as in the best chain, from its #9)

    """)
}
