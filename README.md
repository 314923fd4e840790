# unsmash
Recovers a plausible call chain from a damaged stack, by testing every word against the program's
call instructions. The machine is an invented one, which [MACHINE.md](MACHINE.md) describes, so the
command can also assemble its programs and run them until they crash.

    stet build -o tmp/unsmash
    tmp/unsmash assemble demo/server.asm > tmp/server.img
    tmp/unsmash crash tmp/server.img > tmp/server.stack
    tmp/unsmash trace tmp/server.img tmp/server.stack --pc 0x0001007c --fp 0x7fffff64 --sp 0x7fffff54

`crash` prints the registers to pass to `trace`, which then prints:

```text
Screened 43 words, and found 6 addresses after a call.

Best chain, innermost first (score 27, passing over 3 leftovers):
#0 copy_name+0x11  crashed at 0x0001007c
    ? parse_header can call copy_name; its 6-word frame fits exactly
#1 parse_header  return address lost at 0x7fffff68  [guessed]
    ? the call names parse_header; its 6-word frame fits exactly
#2 handle_request+0xa  return address 0x0001004f at 0x7fffff80  [guessed]
    | a call through a pointer can reach handle_request; its 22-word frame fits exactly; no frame link confirms it
#3 serve+0xd  return address 0x00010044 at 0x7fffffd8
    | the call names serve; its 5-word frame fits exactly; the frame link agrees
#4 main+0xf  return address 0x0001000f at 0x7fffffec
    | the machine starts in main; its 4-word frame fits exactly; the frame link agrees
base of the stack

There are no close alternatives.
```

`|` is a link that the code supports, `?` is a link to or from a frame whose return address is lost,
and `: GAP` is one that the code can't support. A frame is `[guessed]` unless the code forces it,
starting from the crash or from the base. demo/ambiguous.asm shows a gap and a close alternative.

| Option of `trace` | Meaning |
|-|-|
| `--pc ADDRESS`, `--fp ADDRESS` | The registers at the crash, if they're known |
| `--sp ADDRESS` | Where the dump starts. It's needed if the dump stops short of the top of the stack |
| `--alternatives N` | How many close alternatives to show, from 0 to 255. The default is 3 |
| `--paths N` | How many paths to show for each gap, from 0 to 255. The default is 0, which adds nothing |
| `--hide NAMES` | The functions whose frames to leave out, with commas between their names |

If an option other than `--hide` is repeated, the last one counts. [OPTIONS.md](OPTIONS.md) has the details, and
[DESIGN.md](DESIGN.md) has the design and the timings.

The exit code is 0 for any chain, even one with gaps, 1 for input that's refused, and 2 for a wrong
option, a file that can't be read or standard output that can't be written.

## How far to trust it
The proofs show that a chain agrees with the code and the dump. They don't show that it's the true chain, or that
no frame is missing. They assume that neither file changes while it's read, and they stop short of the printing.

**Proved of reading an image:**
- No bytes can make `trace` panic as it decodes them, though it can run out of memory. Finding the function that
  `--pc` is in, and saying why an image is refused, are only tested.
- The code that `trace` goes by is that of all the image's functions.
- Each call that it finds is a real call instruction with that callee, and not part of another instruction.
- A frame's size is what its `enter` says, and it can grow just when its function has a `grow`.
- A pointer is only taken to reach a function if a real `set` has its address.
- The plain loader, which `assemble` and `crash` use, finds only real calls too. Its decoders of images and
  instructions can't panic.

**Proved of the best chain and of every alternative:**
- Each return address is the word at its place in the dump, and follows a real call in its frame's function.
- Each link leads to the next frame, or from the last one to the base. Unless it's a gap or leads to a lost frame,
  the call can reach the frame's function, and the frame's size fits. A function that crashed in its `enter` takes
  just its return address.
- A lost frame is only guessed if the next call names its function, that function has a real call that can reach
  the frame below, and its frame fills the space.

**Proved of the step that judges each link:** it supports no growth that a possible frame link contradicts. And a
link forces the next frame just when a fixed size, or else a possible frame link, puts that return address in its very
slot, and the call there names the function or is through a pointer. Giving that step the right frame link is only
tested.

**Checked on every run:** the searches for chains and for paths aren't proved. So `trace` checks their answers,
and stops if one breaks a rule below. The checks are proved, except as noted.
- The frames are in strict stack order.
- A frame only goes without `[guessed]` if an unbroken series of links forces it, in one of two ways:
  - From the base, each call names the function below it, whose frame has a fixed size that fits exactly.
  - From the crash, a fixed size or a frame link puts each return address in that very slot. This is proved of each
    link on its own, and some are only checked as they're printed, so a report could stop partway. Reading the
    frame link is only tested.
- A real call can make each step of a path, and its frames fit the missing words in the way that it says. Working
  out which words are missing is only tested.

**Proved of `--hide`:** a stretch has only frames of the hidden functions, and each such frame is in one. A stretch
has no gap inside it, and is marked if any of its frames is a guess. That's proved of the step that groups the
frames. Looking up the names, and giving that step the right frames, are only tested.

**Proved of `crash`:** it runs no more instructions than `--max-steps`, and none of them changes more words of the
stack than the steps that it counts as. Adding up those steps is only tested, as is the time that a loop of the
largest fills or frames takes.

**Only tested,** mostly on the crashes of random programs. Junk here is a word that isn't an address in the code or
the stack.
- The printed text. It's read back, with its folds and differences filled in, and has to give each whole
  chain with the right marks. An alternative has to print just the frames that differ. The best chain's
  evidence has to be true of the code and the dump, and a `--pc` at an instruction has to be named. The
  text is also the same, byte for byte, as the plain version's.
- `trace` misses no call or taken address, and refuses the same images as the plain loader.
- The screen and the search agree with slow versions that try every word and every pair of frames.
- An undamaged stack, with its registers, gives the true chain, unmarked, with gaps only at calls that the code
  can't support.
- The true `--pc` is never ignored, even if the program computes addresses, junk is written over the
  stack, or the dump is cut short and placed by `--sp`.
- The warning of a cut dump. A whole, undamaged stack never brings it, and it changes nothing else in
  the report. With the true `--pc` and `--fp` every cut brings it, if the crash's frame has a fixed size,
  its `enter` has run, and fp wasn't taken from a smashed frame.
- After junk is written over a stack, each unmarked frame was live. In 300 such crashes the best chain
  has 97% of the surviving frames, and 16% of the leftovers, all of those marked as guesses.
- After such junk, a live frame whose frame link survives has no supported link but the true one.
- `--paths` misses no path, lists each once and in order, and changes nothing else in the report. Its lines
  are the plain version's, and between live frames the true path is shown or there are said to be more.
- `--hide` changes no chain, number, gap or other frame, and loses no mark. Its report is what a plain version
  makes by editing the text of the whole one.
- The assembler, the emulator, and that damaged files don't crash or hang the rest of the command.

Damage that writes an address in the code can mislead `trace`. A real return address in just the right slot can't
be told from the truth. And if the program returned to a forged address before it crashed, such as a function's
start, a leftover may be shown with no mark, or the true `--pc` may be ignored. A forged frame link that's possible
can turn a true link into a gap, or force a leftover.
