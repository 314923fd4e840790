# unsmash
Recovers a plausible call chain from a damaged stack, by testing every word against the program's
call instructions. The machine is an invented one, which [MACHINE.md](MACHINE.md) describes, so the
command can also assemble its programs and run them until they crash.

    stet build -o tmp/unsmash
    tmp/unsmash assemble demo/server.asm > tmp/server.img
    tmp/unsmash crash tmp/server.img > tmp/server.stack
    tmp/unsmash trace tmp/server.img tmp/server.stack --pc 0x0001007c --fp 0x7fffff64

`crash` prints the registers to pass to `trace`, which then prints:

```text
Screened 43 words, and found 6 addresses after a call.

Best chain, innermost first (score 27, passing over 3 leftovers):
#0 copy_name+0x11  crashed at 0x0001007c
    ? parse_header can call copy_name; its 6-word frame fits exactly
#1 parse_header  return address lost at 0x7fffff68  [guessed]
    ? the call names parse_header; its 6-word frame fits exactly
#2 handle_request+0xa  return address 0x0001004f at 0x7fffff80  [guessed]
    | a call through a pointer can reach handle_request; its 22-word frame fits exactly; no frame link confirms it
#3 serve+0xd  return address 0x00010044 at 0x7fffffd8
    | the call names serve; its 5-word frame fits exactly; the frame link agrees
#4 main+0xf  return address 0x0001000f at 0x7fffffec
    | the machine starts in main; its 4-word frame fits exactly; the frame link agrees
base of the stack

There are no close alternatives.
```

`|` is a link that the code supports, `?` is a link to or from a frame whose return address is lost,
and `: GAP` is one that the code can't support. A frame is `[guessed]` unless the code forces it,
starting from the crash or from the base. demo/ambiguous.asm shows a gap and a close alternative.

| Option of `trace` | Meaning |
|-|-|
| `--pc ADDRESS`, `--fp ADDRESS` | The registers at the crash, if they're known |
| `--sp ADDRESS` | Where the dump starts. It's needed if the dump stops short of the top of the stack |
| `--alternatives N` | How many close alternatives to show, from 0 to 255. The default is 3 |

The exit code is 0 for any chain, even one with gaps, 1 for input that's refused, and 2 for a wrong
option or a file that can't be read.

## How it works
1. src/program.stet decodes each function from its start, to find its calls and its frame's size.
2. src/screen.stet rules out words 32 at a time, and looks up the rest in a bitmap of the calls' ends.
3. src/link.stet scores a link: 4 if the call names the function or 1 if it's through a pointer, 4 for
   an exact frame size, and 2 for a frame link that agrees. A guess at one lost frame scores 2, and a
   gap costs 12. An alternative is close if it's within 4 of the best chain.
4. src/search.stet finds the best chains by dynamic programming, in one sweep up the stack.
5. src/chain.stet attaches the evidence and marks the guesses, and src/report.stet prints them.

A full 16 MiB stack takes under 0.1 s if it's noise, and 0.3 s if it's two million recursive frames.
If every word is a random return address into 11 MB of code, it takes about 8 s and 450 MB.

## How far to trust it
**Proved,** of the chains before they're put into words:
- Each call that the loader lists is a real call instruction, and not part of another instruction.
- Each link that isn't a gap agrees with what the next call goes to, and with the frame's size. A lost
  frame is only guessed if the next call names it, it has a call that can reach the frame below, and
  it fills the space. Reading frame sizes and taken addresses from the code is only tested.
- A frame has no mark only if an unbroken run of forcing links joins it to the crash or the base.
  That such a frame was really live is only tested.
- No bytes can make the decoders of images and instructions panic.

**Checked on every run:** each return address is on the stack and ends one of the loader's calls, and
the frames are in strict stack order. The command would stop before it printed a chain that wasn't.

**Only tested,** mostly on the crashes of random programs:
- The screen and the search agree with slow versions that try everything.
- An undamaged stack, with its registers, gives the true chain.
- After junk is written over a stack, each unmarked frame was live. In 300 such crashes the best chain
  has 97% of the surviving frames, and 16% of the leftovers, all of those marked as guesses.
- The printed text, the assembler, the emulator, and that damaged files don't crash the command.

Damage that forges a real return address in just the right slot can't be told from the truth.
