// The best chain that `trace` prints: its lost frames, folds, growth and gaps.
import server/scenarios { CommandResult, run_command, write_file }
import ../crashes { junk }
import ../main { printed, server_source, traced, with_tool, write_crash }
import ../samples { assembly }

test "the demo's lost frame is guessed, and its leftovers are passed over" with scenarios {
  expected = """
    Screened 43 words, and found 6 addresses after a call.

    Best chain, innermost first (score 27, passing over 3 leftovers):
    #0 copy_name+0x11  crashed at 0x0001007c
        ? parse_header can call copy_name; its 6-word frame fits exactly
    #1 parse_header  return address lost at 0x7fffff68  [guessed]
        ? the call names parse_header; its 6-word frame fits exactly
    #2 handle_request+0xa  return address 0x0001004f at 0x7fffff80  [guessed]
        | a call through a pointer can reach handle_request; its 22-word frame fits exactly; no frame link confirms it
    #3 serve+0xd  return address 0x00010044 at 0x7fffffd8
        | the call names serve; its 5-word frame fits exactly; the frame link agrees
    #4 main+0xf  return address 0x0001000f at 0x7fffffec
        | the machine starts in main; its 4-word frame fits exactly; the frame link agrees
    base of the stack

    There are no close alternatives.
    """
  with_tool(() => {
    write_crash(server_source)
    expect run_command("trace image stack --pc 0x1007c") == printed(expected)
  })
}

test "an address in the code that follows no call isn't a frame" with scenarios {
  source = assembly(
    "fn main,enter 1,call serve,ret,"
      + "fn serve,enter 2,set r4 main,real:,set r1 real,store r1 0,call parse,ret,"
      + "fn parse,enter 1,call copy,ret,fn copy,enter 1,set r2 0x41414141,fill r2 3,ret"
  )
  expected = """
    Screened 13 words, and found 2 addresses after a call.

    Best chain, innermost first (score 18, passing over 0 leftovers):
    #0 copy+0x11  crashed at 0x00010044
        ? parse can call copy; its 3-word frame fits exactly
    #1 parse  return address lost at 0x7fffffd4  [guessed]
        ? the call names parse; its 3-word frame fits exactly
    #2 serve+0x1c  return address 0x00010027 at 0x7fffffe0
        | the call names serve; its 4-word frame fits exactly; no frame link confirms it
    #3 main+0xa  return address 0x0001000a at 0x7ffffff0
        | the machine starts in main; its 3-word frame fits exactly; no frame link confirms it
    base of the stack

    There are no close alternatives.
    """
  words: List<u32> = [junk, junk, junk, 0, junk, 0x10027, 0x10016, 0, junk, 0x1000a, 0, 0, 0]
  expect traced(source, words, "--pc 0x00010044") == printed(expected)
}

test "two lost return addresses in a row leave a gap" with scenarios {
  expected = """
    Screened 43 words, and found 5 addresses after a call.

    Best chain, innermost first (score 8, passing over 3 leftovers):
    #0 copy_name+0x11  crashed at 0x0001007c
        : GAP: the code supports no link here; the next call is through a pointer
    #1 serve+0xd  return address 0x00010044 at 0x7fffffd8
        | the call names serve; its 5-word frame fits exactly; the frame link agrees
    #2 main+0xf  return address 0x0001000f at 0x7fffffec
        | the machine starts in main; its 4-word frame fits exactly; the frame link agrees
    base of the stack

    There are no close alternatives.
    """
  with_tool(() => {
    write_crash(server_source.replace("fill r2 11", "fill r2 12"))
    expect run_command("trace image stack --pc 0x1007c") == printed(expected)
  })
}

test "a function that overflows in its `enter` isn't said to have a frame" with scenarios {
  expected = """
    Screened 6 words, and found 1 address after a call.

    Best chain, innermost first (score 18, passing over 0 leftovers):
    #0 huge+0x0  crashed at 0x0001000b
        | the call names huge; it has no frame yet, so its return address belongs at sp
    #1 main+0xa  return address 0x0001000a at 0x7fffffe8
        | the machine starts in main; its 5-word frame fits exactly; the frame link agrees
    base of the stack

    There are no close alternatives.
    """
  with_tool(() => {
    write_crash("fn main\nenter 3\ncall huge\nret\nfn huge\nenter 5000000\nret")
    expect run_command("trace image stack --pc 0x1000b --fp 0x7ffffff8") == printed(expected)
  })
}

test "a function that overflows in its `enter` can be called by a lost frame" with scenarios {
  source = assembly(
    "fn main,enter 0,call load,ret,fn load,enter 2,call huge,ret,fn huge,enter 0x7f7f7f7f,ret"
  )
  expected = """
    Screened 7 words, and found 1 address after a call.

    Best chain, innermost first (score 10, passing over 0 leftovers):
    #0 huge+0x0  crashed at 0x00010016
        ? load can call huge; it has no frame yet, so its return address belongs at sp
    #1 load  return address lost at 0x7fffffe4  [guessed]
        ? the call names load; its 4-word frame fits exactly
    #2 main+0xa  return address 0x0001000a at 0x7ffffff4
        | the machine starts in main; its 2-word frame fits exactly; no frame link confirms it
    base of the stack

    There are no close alternatives.
    """
  words: List<u32> = [junk, 0, 0, junk, 0x1000a, 0, 0]
  expect traced(source, words, "--pc 0x00010016 --fp 0x7ffffff0") == printed(expected)
}

test "a recursion is folded, and keeps its mark" with scenarios {
  source = assembly(
    "fn main,enter 0,set r0 11,set r1 f,callr r1,ret,fn f,enter 0,jz r0 x,add r0 0xffffffff,call f,x:,trap"
  )
  expected = """
    Screened 26 words, and found 12 addresses after a call.

    Best chain, innermost first (score 115, passing over 0 leftovers):
        : GAP: the place of the crash is unknown; the next call names f
    #0 f+0x16  return address 0x0001002a at 0x7fffff9c  [guessed]
        | the call names f; its 2-word frame fits exactly; the frame link agrees
    #1 to #8 repeat #0, with the same evidence  [guessed]
    #9 f+0x16  return address 0x0001002a at 0x7fffffe4  [guessed]
        | the call names f; its 2-word frame fits exactly; the frame link agrees
    #10 f+0x16  return address 0x0001002a at 0x7fffffec  [guessed]
        | a call through a pointer can reach f; its 2-word frame fits exactly; the frame link agrees
    #11 main+0x13  return address 0x00010013 at 0x7ffffff4
        | the machine starts in main; its 2-word frame fits exactly; no frame link confirms it
    base of the stack

    There are no close alternatives.
    """
  with_tool(() => {
    var bytes = write_crash(source)
    bytes.store_le32(bytes.size - 16, 0)  // This is the link to main's frame.
    write_file("stack", bytes)
    expect run_command("trace image stack") == printed(expected)
  })
}

test "ten identical frames are folded, and nine aren't" with scenarios {
  source = assembly(
    "fn main,enter 0,set r1 outer,callr r1,ret,fn outer,enter 0,call outer,call inner,ret,"
      + "fn inner,enter 1,call inner,trap"
  )
  expected = """
    Screened 56 words, and found 22 addresses after a call.

    Best chain, innermost first (score 173, passing over 0 leftovers):
        : GAP: the place of the crash is unknown; the next call names inner
    #0 inner+0xa  return address 0x00010028 at 0x7fffff28  [guessed]
        | the call names inner; its 3-word frame fits exactly; no frame link confirms it
    #1 inner+0xa  return address 0x00010028 at 0x7fffff34  [guessed]
        | the call names inner; its 3-word frame fits exactly; no frame link confirms it
    #2 inner+0xa  return address 0x00010028 at 0x7fffff40  [guessed]
        | the call names inner; its 3-word frame fits exactly; no frame link confirms it
    #3 inner+0xa  return address 0x00010028 at 0x7fffff4c  [guessed]
        | the call names inner; its 3-word frame fits exactly; no frame link confirms it
    #4 inner+0xa  return address 0x00010028 at 0x7fffff58  [guessed]
        | the call names inner; its 3-word frame fits exactly; no frame link confirms it
    #5 inner+0xa  return address 0x00010028 at 0x7fffff64  [guessed]
        | the call names inner; its 3-word frame fits exactly; no frame link confirms it
    #6 inner+0xa  return address 0x00010028 at 0x7fffff70  [guessed]
        | the call names inner; its 3-word frame fits exactly; no frame link confirms it
    #7 inner+0xa  return address 0x00010028 at 0x7fffff7c  [guessed]
        | the call names inner; its 3-word frame fits exactly; no frame link confirms it
    #8 inner+0xa  return address 0x00010028 at 0x7fffff88  [guessed]
        | the call names inner; its 3-word frame fits exactly; no frame link confirms it
    #9 outer+0xf  return address 0x0001001d at 0x7fffff94  [guessed]
        | the call names outer; its 2-word frame fits exactly; no frame link confirms it
    #10 outer+0xa  return address 0x00010018 at 0x7fffff9c  [guessed]
        | the call names outer; its 2-word frame fits exactly; no frame link confirms it
    #11 to #18 repeat #10, with the same evidence  [guessed]
    #19 outer+0xa  return address 0x00010018 at 0x7fffffe4  [guessed]
        | the call names outer; its 2-word frame fits exactly; no frame link confirms it
    #20 outer+0xa  return address 0x00010018 at 0x7fffffec  [guessed]
        | a call through a pointer can reach outer; its 2-word frame fits exactly; no frame link confirms it
    #21 main+0xd  return address 0x0001000d at 0x7ffffff4
        | the machine starts in main; its 2-word frame fits exactly; no frame link confirms it
    base of the stack

    There are no close alternatives.
    """
  words = [0, junk, 0x10028].repeat(9)
    + [0, junk, 0x1001d]
    + [junk, 0x10018].repeat(11)
    + [junk, 0x1000d, 0, 0]
  expect traced(source, words, "") == printed(expected)
}

// Runs `trace` on `walk < visit < walk < main`, where the inner `walk` has grown by 2 words and
// overwritten its own return address.
fn traced_walk(options: Str) -> CommandResult {
  source = assembly(
    "fn main,enter 0,set r9 1,call walk,ret,"
      + "fn walk,enter 0,set r2 2,grow r2,jz r9 bad,set r9 0,call visit,ret,bad:,"
      + "set r2 0x41414141,fill r2 4,ret,fn visit,enter 0,call walk,ret"
  )
  words = List.filled(5, junk) + [0x1002f, 0, 0, junk, 0x10010, 0, 0]
  traced(source, words, "--pc 0x0001003c {options}")
}

test "a growth that fp contradicts is a gap" with scenarios {
  expected = """
    Screened 12 words, and found 2 addresses after a call.

    Best chain, innermost first (score 0, passing over 0 leftovers):
    #0 walk+0x2b  crashed at 0x0001003c
        : GAP: the code supports no link here; the next call names visit
    #1 walk+0x1e  return address 0x0001002f at 0x7fffffe4  [guessed]
        | the call names walk; its 2-word frame fits if it grew by 2 words; no frame link confirms it
    #2 main+0x10  return address 0x00010010 at 0x7ffffff4
        | the machine starts in main; its 2-word frame fits exactly; no frame link confirms it
    base of the stack

    Alternative 1 (score -4):
    #0 walk+0x2b  crashed at 0x0001003c
        : GAP: the code supports no link here; the next call names walk
    (as in the best chain, from its #2)
    """
  expect traced_walk("--fp 0x7fffffd8") == printed(expected)
}

test "an fp that isn't possible contradicts no growth" with scenarios {
  expected = """
    Screened 12 words, and found 2 addresses after a call.
    Warning: the dump may be cut short, since fp 0x7fffffcc is too low for it. If so, give --sp.

    Best chain, innermost first (score 12, passing over 1 leftover):
    #0 walk+0x2b  crashed at 0x0001003c
        | the call names walk; its 2-word frame fits if it grew by 8 words; no frame link confirms it
    #1 main+0x10  return address 0x00010010 at 0x7ffffff4
        | the machine starts in main; its 2-word frame fits exactly; no frame link confirms it
    base of the stack

    There are no close alternatives.
    """
  expect traced_walk("--fp 0x7fffffcc") == printed(expected)
}

test "a growth that a frame link in the dump contradicts is a gap" with scenarios {
  source = assembly(
    "fn main,enter 0x3f7f60,set r1 serve,callr r1,ret,fn serve,enter 0,call auth,ret,"
      + "fn auth,enter 0,set r1 copy,callr r1,ret,"
      + "fn copy,enter 0,set r2 2,grow r2,set r2 0x41414141,fill r2 4,call abort,ret,"
      + "fn abort,enter 0,trap"
  )
  expected = """
    Screened 13 words, and found 3 addresses after a call.

    Best chain, innermost first (score 13, passing over 0 leftovers):
    #0 abort+0x5  crashed at 0x0001004b
        | the call names abort; its 2-word frame fits exactly; the frame link agrees
    #1 copy+0x1e  return address 0x00010045 at 0x7f020254
        : GAP: the code supports no link here; the next call names auth
    #2 serve+0xa  return address 0x00010018 at 0x7f02026c  [guessed]
        | a call through a pointer can reach serve; its 2-word frame fits exactly; the frame link agrees
    #3 main+0xd  return address 0x0001000d at 0x7f020274
        | the machine starts in main; its 4161378-word frame fits exactly; no frame link confirms it
    base of the stack

    There are no close alternatives.
    """
  inner: List<u32> = [0x7f02_0260, 0x10045, junk, junk, junk, junk]
  words = inner + [0x7f02_0270, 0x10018, junk, 0x1000d, 0, 0, 0]
  expect traced(source, words, "--pc 0x0001004b --fp 0x7f020250 --sp 0x7f020250")
    == printed(expected)
}

test "a call to an address that the program computed is a gap, with the frames below it"
    with scenarios {
  source = assembly(
    "fn main,enter 0,set r0 0x10013,add r0 1,callr r0,ret,"
      + "fn f,enter 1,call g,ret,fn g,enter 0,trap"
  )
  expected = """
    Screened 7 words, and found 2 addresses after a call.

    Best chain, innermost first (score 8, passing over 0 leftovers):
    #0 g+0x5  crashed at 0x00010024
        | the call names g; its 2-word frame fits exactly; the frame link agrees
    #1 f+0xa  return address 0x0001001e at 0x7fffffe8
        : GAP: the code supports no link here; the next call is through a pointer
    #2 main+0x13  return address 0x00010013 at 0x7ffffff4
        | the machine starts in main; its 2-word frame fits exactly; the frame link agrees
    base of the stack

    There are no close alternatives.
    """
  with_tool(() => {
    write_crash(source)
    expect run_command("trace image stack --pc 0x10024 --fp 0x7fffffe4") == printed(expected)
  })
}

test "a fixed size forces the next frame across a call to a computed address" with scenarios {
  source = assembly(
    "fn main,enter 0,call eval,ret,fn eval,enter 1,set r1 op_nop,add r1 6,callr r1,ret,"
      + "fn op_nop,enter 0,ret,"
      + "fn op_add,enter 2,jz r8 one,jz r9 two,trap,two:,set r9 1,one:,set r8 1,call eval,ret"
  )
  expected = """
    Screened 23 words, and found 6 addresses after a call.

    Best chain, innermost first (score -4, passing over 0 leftovers):
    #0 op_add+0x11  crashed at 0x00010036
        : GAP: the code supports no link here; the next call is through a pointer
    #1 eval+0x13  return address 0x0001001e at 0x7fffffb0
        | the call names eval; its 3-word frame fits exactly; no frame link confirms it
    #2 op_add+0x23  return address 0x00010048 at 0x7fffffbc
        : GAP: the code supports no link here; the next call is through a pointer
    #3 eval+0x13  return address 0x0001001e at 0x7fffffcc
        | the call names eval; its 3-word frame fits exactly; no frame link confirms it
    #4 op_add+0x23  return address 0x00010048 at 0x7fffffd8
        : GAP: the code supports no link here; the next call is through a pointer
    #5 eval+0x13  return address 0x0001001e at 0x7fffffe8
        | the call names eval; its 3-word frame fits exactly; no frame link confirms it
    #6 main+0xa  return address 0x0001000a at 0x7ffffff4
        | the machine starts in main; its 2-word frame fits exactly; no frame link confirms it
    base of the stack

    There are no close alternatives.
    """
  round: List<u32> = [0, 0, junk, 0x1001e, 0, junk]
  words = (round + [0x10048]).repeat(2) + round + [0x1000a, 0, 0]
  expect traced(source, words, "--pc 0x00010036 --fp 0x7fffffac") == printed(expected)
}

test "a grown frame needs a possible frame link to force one across such a call" with scenarios {
  source = assembly(
    "fn main,enter 0,call eval,ret,fn eval,enter 1,set r1 op_nop,add r1 6,callr r1,ret,"
      + "fn op_nop,enter 0,ret,"
      + "fn op_add,enter 2,set r2 3,grow r2,jz r8 one,trap,one:,set r8 1,call eval,ret"
  )
  expected = """
    Screened 22 words, and found 4 addresses after a call.

    Best chain, innermost first (score 0, passing over 0 leftovers):
    #0 op_add+0x13  crashed at 0x00010038
        : GAP: the code supports no link here; the next call is through a pointer
    #1 eval+0x13  return address 0x0001001e at 0x7fffffc0
        | the call names eval; its 3-word frame fits exactly; no frame link confirms it
    #2 op_add+0x1f  return address 0x00010044 at 0x7fffffcc
        : GAP: the code supports no link here; the next call is through a pointer
    #3 eval+0x13  return address 0x0001001e at 0x7fffffe8
        | the call names eval; its 3-word frame fits exactly; no frame link confirms it
    #4 main+0xa  return address 0x0001000a at 0x7ffffff4
        | the machine starts in main; its 2-word frame fits exactly; no frame link confirms it
    base of the stack

    There are no close alternatives.
    """
  round = List.filled(5, u32(0)) + [junk, 0x1001e, 0, junk]
  words = round + [0x10044] + round + [0x1000a, 0, 0]
  expect traced(source, words, "--pc 0x00010038 --fp 0x7fffffbc") == printed(expected)
}
