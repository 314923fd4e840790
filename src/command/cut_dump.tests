// A dump that stops short of the top of the stack, with and without --sp.
import server/scenarios { run_command, write_file }
import ../crashes { junk }
import ../main { printed, refused, server_source, with_tool, write_crash }
import ../samples { assembly }

test "the registers that crash prints recover every frame of a dump that's cut short"
    with scenarios {
  registers = "--pc 0x0001007c --fp 0x7fffff64 --sp 0x7fffff54"
  with_tool(() => {
    bytes = write_crash(server_source)
    expect run_command("crash image").stderr
      == "crashed on a return to a bad address: {registers}\n"

    whole = run_command("trace image stack {registers}").stdout
    write_file("stack", bytes[..156])
    expect run_command("trace image stack {registers}").stdout.lines().filter(is_frame)
      == whole.lines().filter(is_frame)
  })
}

fn is_frame(line: Str) -> Bool { line.starts_with("#") }

test "a dump that stops short of the top is placed by sp" with scenarios {
  expected = """
    Screened 5 words, and found 1 address after a call.

    Best chain, innermost first (score 16, passing over 0 leftovers):
    #0 f+0xd  crashed at 0x00010018
        | the call names f; its 2-word frame fits if it grew by 3 words; the frame link agrees
    #1 main+0xa  return address 0x0001000a at 0x7ffffff4
        | the machine starts in main; its 2-word frame fits exactly; the frame link agrees
    base of the stack

    There are no close alternatives.
    """
  with_tool(() => {
    bytes = write_crash("fn main\nenter 0\ncall f\nret\nfn f\nenter 0\nset r0 3\ngrow r0\ntrap")
    write_file("stack", bytes[..20])
    expect run_command("trace image stack --pc 0x10018 --fp 0x7ffffff0 --sp 0x7fffffe4")
      == printed(expected)
    expect run_command("trace image stack --sp 0x7ffffff0")
      == refused("the stack has to lie between 0x7f000000 and 0x80000000")
    expect run_command("trace image stack --sp 0x100000000").exit_code == 2
  })
}

test "a dump that's cut short brings a warning, unless sp places it" with scenarios {
  too_low = """
    Screened 12 words, and found 2 addresses after a call.
    Warning: the dump may be cut short, since fp 0x7fffffd4 is too low for it. If so, give --sp.
    """
  not_zero = """
    Screened 8 words, and found 1 address after a call.
    Warning: the dump may be cut short, since its last word isn't 0. If so, give --sp.
    """
  with_tool(() => {
    bytes = write_overrun()
    write_file("stack", bytes[..48])
    expect run_command("trace image stack --pc 0x0001001b --fp 0x7fffffd4")
      == printed("{too_low}\n{misplaced_report("2 leftovers")}")

    write_file("stack", bytes[..32])
    expect run_command("trace image stack --pc 0x0001001b --fp 0x41414141")
      == printed("{not_zero}\n{misplaced_report("1 leftover")}")
    expect run_command("trace image stack --pc 0x0001001b --fp 0x7fffffd4 --sp 0x7fffffcc")
      == printed(placed_report(8))

    write_file("stack", bytes)
    expect run_command("trace image stack --pc 0x0001001b --fp 0x7fffffd4")
      == printed(placed_report(13))
  })
}

// Like write_crash, for three frames whose links are both overwritten.
fn write_overrun() -> List<u8> {
  source =
    assembly("fn main,enter 3,call serve,ret,fn serve,enter 2,call parse,ret,fn parse,enter 2,trap")
  var bytes = write_crash(source)
  for slot in [2, 6] { bytes.store_le32(4 * slot, junk) }
  write_file("stack", bytes)
  bytes
}

fn misplaced_report(leftovers: Str) -> Text {
  """
    Ignored pc 0x0001001b at parse+0x5, since its frame doesn't fit this stack.

    Best chain, innermost first (score 0, passing over {leftovers}):
        : GAP: the place of the crash is unknown; the next call names main
    base of the stack

    There are no close alternatives.
    """
}

fn placed_report(words: Size) -> Text {
  """
    Screened {words} words, and found 2 addresses after a call.

    Best chain, innermost first (score 26, passing over 0 leftovers):
    #0 parse+0x5  crashed at 0x0001001b
        | the call names parse; its 4-word frame fits exactly; the frame link agrees
    #1 serve+0xa  return address 0x00010015 at 0x7fffffd8
        | the call names serve; its 4-word frame fits exactly; no frame link confirms it
    #2 main+0xa  return address 0x0001000a at 0x7fffffe8
        | the machine starts in main; its 5-word frame fits exactly; no frame link confirms it
    base of the stack

    There are no close alternatives.
    """
}

test "the demo's dump brings a warning if it loses its last four words" with scenarios {
  expected = """
    Screened 39 words, and found 5 addresses after a call.
    Warning: the dump may be cut short, since fp 0x7fffff64 is too low for it. If so, give --sp.

    Best chain, innermost first (score -12, passing over 5 leftovers):
    #0 copy_name+0x11  crashed at 0x0001007c
        : GAP: the code supports no link here; the next call names main
    base of the stack

    There are no close alternatives.
    """
  with_tool(() => {
    write_file("stack", write_crash(server_source)[..156])
    expect run_command("trace image stack --pc 0x0001007c --fp 0x7fffff64") == printed(expected)
  })
}
