// `trace --paths`: the calls that could fill a gap, and the limits on its search.
import server/scenarios { CommandResult, run_command }
import ../crashes { junk }
import ../machine { address_text }
import ../main { ambiguous_source, printed, server_source, traced, with_tool, write_crash }
import ../samples { assembly }

test "--paths is from 0 to 255, and 0 changes nothing" with scenarios {
  with_tool(() => {
    write_crash(server_source)
    expect run_command("trace image stack --paths 0") == run_command("trace image stack")
    expect run_command("trace image stack --paths 255").stdout.contains(": missing ")
    (wrong, rule) = each(
      ("256", "must be from 0 to 255"),
      ("-1", "must be from 0 to 255"),
      ("many", "has to be an integer"),
    )
    expect run_command("trace image stack --paths {wrong}")
      == CommandResult { exit_code: 2, stderr: "unsmash: --paths {rule} (see --help)\n" }
  })
}

test "a path has to fit the missing words" with scenarios {
  source = assembly(
    "fn main,enter 3,call serve,ret,fn serve,enter 2,call log,call handle,ret,"
      + "fn log,enter 5,call copy,ret,fn handle,enter 4,call parse,ret,"
      + "fn parse,enter 1,set r1 1,call copy,ret,"
      + "fn copy,enter 2,jz r1 end,set r2 0x41414141,fill r2 14,end:,ret"
  )
  expected = """
    Screened 22 words, and found 1 address after a call.

    Best chain, innermost first (score -4, passing over 0 leftovers):
    #0 copy+0x17  crashed at 0x00010059
        : GAP: the code supports no link here; the next call names serve
        : missing 13 words, starting at 0x7fffffb8
        :   parse < handle < serve  [guessed]
    #1 main+0xa  return address 0x0001000a at 0x7fffffe8
        | the machine starts in main; its 5-word frame fits exactly; no frame link confirms it
    base of the stack

    There are no close alternatives.
    """
  words = List.filled(14, junk) + [0, junk, 0x1000a, 0, 0, 0, 0, 0]
  expect traced(source, words, "--pc 0x00010059 --paths 3") == printed(expected)
}

test "paths are in order of fit, pointers, length and place in the image" with scenarios {
  source = assembly(
    "fn main,enter 0,call top,ret,"
      + "fn top,enter 0,call wide,call one,call big,call flex,set r1 hook,callr r1,ret,"
      + "fn hook,enter 4,call leaf,ret,fn flex,enter 0,grow r3,call leaf,ret,"
      + "fn one,enter 1,call two,ret,fn two,enter 1,call leaf,ret,"
      + "fn big,enter 4,call leaf,ret,fn wide,enter 4,call leaf,ret,fn leaf,enter 0,trap"
  )
  expected = """
    Screened 12 words, and found 1 address after a call.

    Best chain, innermost first (score -4, passing over 0 leftovers):
    #0 leaf+0x5  crashed at 0x00010076
        : GAP: the code supports no link here; the next call names top
        : missing 8 words, starting at 0x7fffffd8
        :   big < top  [guessed]
        :   wide < top  [guessed]
        :   two < one < top  [guessed]
        :   hook < top  [guessed]
        :   flex < top, if a frame grew  [guessed]
    #1 main+0xa  return address 0x0001000a at 0x7ffffff4
        | the machine starts in main; its 2-word frame fits exactly; no frame link confirms it
    base of the stack

    There are no close alternatives.
    """
  words = List.filled(9, junk) + [0x1000a, 0, 0]
  expect traced(source, words, "--pc 0x00010076 --paths 5") == printed(expected)
}

test "no path fits beside a leftover, and an alternative has its own paths" with scenarios {
  expected = """
    Screened 15 words, and found 3 addresses after a call.

    Best chain, innermost first (score 8, passing over 0 leftovers):
    #0 abort+0x5  crashed at 0x00010045
        | the call names abort; its 2-word frame fits exactly; no frame link confirms it
    #1 draw+0x16  return address 0x0001003f at 0x7fffffc8
        : GAP: the code supports no link here; the next call names measure
        : missing 6 words, starting at 0x7fffffd8
        :   no path fits, so a frame beside this gap may be a leftover
    #2 render+0xa  return address 0x00010015 at 0x7fffffec  [guessed]
        | the call names render; its 2-word frame fits if it grew by 0 words; no frame link confirms it
    #3 main+0xa  return address 0x0001000a at 0x7ffffff4
        | the machine starts in main; its 2-word frame fits exactly; no frame link confirms it
    base of the stack

    Alternative 1 (score 4):
    (as in the best chain, up to #0)
    #1 draw+0x16  return address 0x0001003f at 0x7fffffc8
        : GAP: the code supports no link here; the next call names render
        : missing 8 words, starting at 0x7fffffd8
        :   render, if a frame grew  [guessed]
    (as in the best chain, from its #3)
    """
  words = [junk, 0x1003f] + List.filled(8, junk) + [0x10015, junk, 0x1000a, 0, 0]
  expect traced(ambiguous_source, words, "--pc 0x00010045 --paths 3") == printed(expected)
}

test "a call to a computed address leaves a gap of no words" with scenarios {
  source = assembly("fn main,enter 0,set r0 0x10013,add r0 1,callr r0,ret,fn f,enter 0,trap")
  expect traced(source, [junk, 0x10013, 0, 0], "--pc 0x10019 --paths 3").stdout.contains("""
        : GAP: the code supports no link here; the next call is through a pointer
        : missing 0 words, starting at 0x7ffffff8
        :   no path fits, so a frame beside this gap may be a leftover
    #1 main+0x13
    """)
}

test "a gap with no frame missing is still said to have no path" with scenarios {
  source = assembly(
    "fn main,enter 1,set r1 first,add r1 6,callr r1,ret,fn first,enter 0,ret,"
      + "fn second,enter 2,trap"
  )
  expected = """
    Screened 7 words, and found 1 address after a call.

    Best chain, innermost first (score -4, passing over 0 leftovers):
    #0 second+0x5  crashed at 0x0001001f
        : GAP: the code supports no link here; the next call is through a pointer
        : missing 0 words, starting at 0x7ffffff4
        :   no path fits, so a frame beside this gap may be a leftover
    #1 main+0x13  return address 0x00010013 at 0x7ffffff0
        | the machine starts in main; its 3-word frame fits exactly; no frame link confirms it
    base of the stack

    There are no close alternatives.
    """
  words: List<u32> = [0, 0, junk, 0x10013, 0, 0, 0]
  expect traced(source, words, "--pc 0x0001001f --fp 0x7fffffec --paths 3") == printed(expected)
}

test "without pc, a path starts with the function that crashed" with scenarios {
  source = assembly(
    "fn main,enter 1,set r1 list,set r2 atom,callr r1,ret,fn list,enter 0,call item,ret,"
      + "fn item,enter 2,jz r3 end,call list,call atom,ret,end:,trap,fn atom,enter 4,trap"
  )
  expected = """
    Screened 9 words, and found 1 address after a call.

    Best chain, innermost first (score 8, passing over 0 leftovers):
        : GAP: the place of the crash is unknown; the next call is through a pointer
        : missing 6 words, starting at 0x7fffffdc
        :   atom  [guessed]
        :   there are more paths than --paths allows
    #0 main+0x13  return address 0x00010013 at 0x7ffffff0
        | the machine starts in main; its 3-word frame fits exactly; no frame link confirms it
    base of the stack

    There are no close alternatives.
    """
  words = List.filled(5, junk) + [0x10013, 0, 0, 0]
  expect traced(source, words, "--paths 1") == printed(expected)
}

test "an overflow in `enter` takes one word, and a huge gap isn't searched" with scenarios {
  source = assembly("fn main,enter 0,call walk,ret,fn walk,enter 2,call walk,ret")
  expected = """
    Screened 17 words, and found 5 addresses after a call.

    Best chain, innermost first (score 20, passing over 0 leftovers):
        : GAP: the place of the crash is unknown; the next call names walk
        : missing 1 word, starting at 0x7f000008
        :   walk  [guessed]
    #0 walk+0xa  return address 0x00010015 at 0x7f000008  [guessed]
        | the call names walk; its 4-word frame fits exactly; no frame link confirms it
    #1 walk+0xa  return address 0x00010015 at 0x7f000018  [guessed]
        | the call names walk; its 4-word frame fits exactly; no frame link confirms it
    #2 walk+0xa  return address 0x00010015 at 0x7f000028  [guessed]
        | the call names walk; its 4-word frame fits exactly; no frame link confirms it
    #3 walk+0xa  return address 0x00010015 at 0x7f000038  [guessed]
        | the call names walk; its 4-word frame fits exactly; no frame link confirms it
    #4 walk+0xa  return address 0x00010015 at 0x7f000048  [guessed]
        : GAP: the code supports no link here; the next call names main
        : missing 4,194,281 words, starting at 0x7f00005c
        :   not searched: --paths covers the first 20 gaps, of up to 1,024 words
    base of the stack

    There are no close alternatives.
    """
  words = [0x10015, 0, 0, junk].repeat(4) + [0x10015]
  expect traced(source, words, "--sp 0x7f000008 --paths 3") == printed(expected)
}

const not_searched = "    :   not searched: --paths covers the first 20 gaps, of up to 1,024 words"

test "a gap of 1,024 words is searched, though the dump doesn't have them" with scenarios {
  source = assembly(
    "fn main,enter 0,call read,ret,fn read,enter 769,call scan,ret,"
      + "fn scan,enter 32,call next,ret,fn next,enter 110,call last,ret,"
      + "fn last,enter 103,call stop,ret,fn stop,enter 0,trap"
  )
  expected = """
    Screened 1 word, and found 0 addresses after a call.

    Best chain, innermost first (score -12, passing over 0 leftovers):
    #0 stop+0x5  crashed at 0x0001003c
        : GAP: the code supports no link here; the next call names main
        : missing 1,024 words, starting at 0x7ffff000
        :   last < next < scan < read < main  [guessed]
    base of the stack

    There are no close alternatives.
    """
  words = [junk]
  expect traced(source, words, "--pc 0x0001003c --sp 0x7fffeff8 --paths 3") == printed(expected)
  expect traced(source, words, "--pc 0x0001003c --sp 0x7fffeff4 --paths 3").stdout
    .contains("    : missing 1,025 words, starting at 0x7fffeffc\n{not_searched}\n")
}

test "the 21st gap isn't searched" with scenarios {
  source =
    assembly("fn main,enter 0,call walk,ret,fn walk,enter 0,jz r1 end,call walk,ret,end:,trap")
  words = ([junk, 0x1001b].repeat(4) + [junk].repeat(4)).repeat(21)
    + [junk, 0x1001b, junk, 0x1001b, junk, 0x1000a, 0, 0]
  link = "    | the call names walk; its 2-word frame fits exactly; no frame link confirms it"
  var expected = """
    Screened 260 words, and found 87 addresses after a call.

    Best chain, innermost first (score 284, passing over 0 leftovers):
    #0 walk+0x11  crashed at 0x0001001c
    {link}

    """
  for number in 1..=86 {
    place = 0x7fff_fbf4 + 8 * (number - 1) + 16 * ((number - 1) / 4)
    mark = if 5 <= number <= 84 { "  [guessed]" } else { "" }
    expected.add("#{number} walk+0x10  return address 0x0001001b at {address_text(place)}{mark}\n")
    if number % 4 == 0 {
      expected.add("    : GAP: the code supports no link here; the next call names walk\n")
      expected.add("    : missing 4 words, starting at {address_text(place + 12)}\n")
      expected.add(
        if number <= 80 { "    :   walk < walk  [guessed]\n" } else { "{not_searched}\n" }
      )
    } else {
      expected.add("{link}\n")
    }
  }

  expected.add("""
    #87 main+0xa  return address 0x0001000a at 0x7ffffff4
        | the machine starts in main; its 2-word frame fits exactly; no frame link confirms it
    base of the stack

    There are no close alternatives.
    """)
  expect traced(source, words, "--pc 0x0001001c --alternatives 0 --paths 1") == printed(expected)
}
