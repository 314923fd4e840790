# unsmash
Recovers a plausible call chain from a damaged stack, by testing every word against the program's
call instructions. The machine is an invented one, which [MACHINE.md](MACHINE.md) describes, so the
command can also assemble its programs and run them until they crash.

    stet build -o tmp/unsmash
    tmp/unsmash assemble demo/server.asm > tmp/server.img
    tmp/unsmash crash tmp/server.img > tmp/server.stack
    tmp/unsmash trace tmp/server.img tmp/server.stack --pc 0x0001007c --fp 0x7fffff64

`crash` prints the registers to pass to `trace`, which then prints:

```text
Screened 43 words, and found 6 addresses after a call.

Best chain, innermost first (score 27, passing over 3 leftovers):
#0 copy_name+0x11  crashed at 0x0001007c
    ? parse_header can call copy_name; its 6-word frame fits exactly
#1 parse_header  return address lost at 0x7fffff68  [guessed]
    ? the call names parse_header; its 6-word frame fits exactly
#2 handle_request+0xa  return address 0x0001004f at 0x7fffff80  [guessed]
    | a call through a pointer can reach handle_request; its 22-word frame fits exactly; no frame link confirms it
#3 serve+0xd  return address 0x00010044 at 0x7fffffd8
    | the call names serve; its 5-word frame fits exactly; the frame link agrees
#4 main+0xf  return address 0x0001000f at 0x7fffffec
    | the machine starts in main; its 4-word frame fits exactly; the frame link agrees
base of the stack

There are no close alternatives.
```

`|` is a link that the code supports, `?` is a link to or from a frame whose return address is lost,
and `: GAP` is one that the code can't support. A frame is `[guessed]` unless the code forces it,
starting from the crash or from the base. demo/ambiguous.asm shows a gap and a close alternative.

| Option of `trace` | Meaning |
|-|-|
| `--pc ADDRESS`, `--fp ADDRESS` | The registers at the crash, if they're known |
| `--sp ADDRESS` | Where the dump starts. It's needed if the dump stops short of the top of the stack |
| `--alternatives N` | How many close alternatives to show, from 0 to 255. The default is 3 |

The exit code is 0 for any chain, even one with gaps, 1 for input that's refused, and 2 for a wrong
option or a file that can't be read.

## How it works
`trace` reads both files a stretch at a time, on all cores, and keeps neither in memory.

1. src/layout.stet finds the functions from the image's headers. src/decoder.stet checks all their
   code, and src/code_map.stet keeps just the calls, the names and the frames' sizes.
2. src/screen.stet rules out words 64 at a time, and looks up the rest in that map.
3. src/link.stet scores a link: 4 if the call names the function or 1 if it's through a pointer, 4 for
   an exact frame size, and 2 for a frame link that agrees. A guess at one lost frame scores 2, and a
   gap costs 12. An alternative is close if it's within 4 of the best chain.
4. src/runs.stet joins frames that force each other into runs, and drops leftovers that have no link.
5. src/search.stet finds the best chains of runs by dynamic programming, in one sweep up the stack.
6. src/chain.stet attaches the evidence and marks the guesses, and src/report.stet prints them a page
   at a time.

src/image.stet and src/program.stet are the plain loader. It serves `assemble` and `crash`, and says
what's wrong with an image that `trace` refuses. With src/plain/, it makes the plain version of
`trace` that the tests compare the command with.

## Speed
These were measured on four cores, with a 10 MB image of 50,000 functions and the report in a file.

| Stack | Time | Memory |
|-|-|-|
| 64 KiB | 11 ms | 9 MB |
| 16 MiB of varied frames | 36 ms | 18 MB |
| 16 MiB of a recursion through three functions, whose report takes 112 MB | 81 ms | 25 MB |
| 16 MiB of random return addresses | 0.4 s | 78 MB |
| The same, if the program has a frame so large that no leftover can be dropped | 4.2 s | 364 MB |

The first three rows are from a batch of 25 crashes, which takes 0.45 s in all:

    stet build bench/main.stet -o tmp/bench && tmp/bench tmp/load
    time PROGRAM=tmp/unsmash bench/batch.sh tmp/load

## How far to trust it
**Proved:**
- Given a frame and the return address above it, the link is judged to be supported just when the call
  can reach the frame's function, and the frame's size fits. A lost frame is only guessed if the next
  call names it, it has a call that can reach the frame below, and it fills the space. Those are the
  calls and sizes that the code map gives. That it's right, and that each link of a chain is judged
  between the right two ends, are only tested.
- A run of frames has no mark only if the links that the search reported for it force it, without a
  break, from the crash or the base. That such a frame was really live is only tested.
- Each call that either loader lists is a real call instruction, and not part of another
  instruction, and no bytes can make the loader that `trace` uses panic. Its frame sizes are those
  of the code, a frame can grow just when it has a `grow`, and an address is only taken by a `set`.

**Checked on every run:** each printed return address ends one of the code map's calls, its place is
within the stack, and it's below the next frame's. Each printed link is judged again, and has to be of
the kind that the search reported. The command would stop before it printed a page that broke those.

**Only tested,** mostly on the crashes of random programs:
- The code map has the plain loader's calls, sizes and taken addresses, and refuses the same images.
- The report is the same, byte for byte, as the plain version's.
- Each printed return address is the word at its place on the stack, and follows a real call.
- The screen and the search agree with slow versions that try everything.
- An undamaged stack, with its registers, gives the true chain.
- After junk is written over a stack, each unmarked frame was live. In 300 such crashes the best chain
  has 97% of the surviving frames, and 16% of the leftovers, all of those marked as guesses.
- The printed text, the assembler, the emulator, and that damaged files don't crash the command.

Damage that forges a real return address in just the right slot can't be told from the truth.
