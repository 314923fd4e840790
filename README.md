# unsmash
When a program overruns a buffer on its stack, it often destroys the very words that a backtrace follows. unsmash
recovers a plausible chain of calls anyway. It tests every word of the stack against the program's call instructions,
and picks the chain that agrees best with the code. It shows its evidence, and marks its guesses.

The programs are for an invented machine, which [MACHINE.md](MACHINE.md) describes. So the command can also assemble
them, and run them until they crash.

## Tracing a crash
Run these from the project's top folder. `assemble` makes an *image* of a program, `crash` runs it and writes a *dump*
of its stack, and `trace` recovers the chain from those two files.

    stet build -o tmp/unsmash
    tmp/unsmash assemble demo/server.asm > tmp/server.img
    tmp/unsmash crash tmp/server.img > tmp/server.stack
    tmp/unsmash trace tmp/server.img tmp/server.stack --pc 0x0001007c --fp 0x7fffff64 --sp 0x7fffff54

The three options are the registers at the crash, which `crash` prints. `trace` then prints this report:

```text
Screened 43 words, and found 6 addresses after a call.

Best chain, innermost first (score 27, passing over 3 leftovers):
#0 copy_name+0x11  crashed at 0x0001007c
    ? parse_header can call copy_name; its 6-word frame fits exactly
#1 parse_header  return address lost at 0x7fffff68  [guessed]
    ? the call names parse_header; its 6-word frame fits exactly
#2 handle_request+0xa  return address 0x0001004f at 0x7fffff80  [guessed]
    | a call through a pointer can reach handle_request; its 22-word frame fits exactly; no frame link confirms it
#3 serve+0xd  return address 0x00010044 at 0x7fffffd8
    | the call names serve; its 5-word frame fits exactly; the frame link agrees
#4 main+0xf  return address 0x0001000f at 0x7fffffec
    | the machine starts in main; its 4-word frame fits exactly; the frame link agrees
base of the stack

There are no close alternatives.
```

### Reading the report
Each numbered line is a *frame*, which is the part of the stack that one call of a function uses. Here `copy_name`
crashed, `parse_header` had called it, and so on out to `main`. The chain ends at the *base*, which is the word where
the machine started the stack.

`trace` finds a frame by a *return address*, which is a word that points just after one of that function's calls.
Calls that have already returned leave such words behind too. Those are *leftovers*, and the chain passes over them.
A frame is *live* if its call really was still running at the crash.

The line under a frame is its *link* to the next one, and gives the evidence for it:

- `|` means that the code supports the link: the next call can reach this function, and its frame fits the space.
- `?` means that the link leads to or from a *lost* frame. The damage destroyed that frame's return address, but the
  code says which function would fill the space.
- `: GAP` means that the code supports no link, so frames may be missing there. Without a usable `--pc`, the chain
  also starts with a gap.

The evidence may mention a *frame link*. That's the word in which each function saves its caller's `fp`, and which an
ordinary backtrace follows. Most frames have a fixed size, but some can grow, and then only a frame link says where
they end. It's *possible* if it points into the stack and leaves room for its frame.

A link *forces* a frame if the code leaves no other choice for it. A frame is marked `[guessed]` unless an unbroken
series of links forces it, starting from the crash or from the base.

Better evidence gives a chain a higher score, and any chain that scores nearly as well as the best is printed after it
as an *alternative*. demo/ambiguous.asm has a gap and an alternative. Ten or more identical frames in a row are folded
to the first, a count and the last.

### Options

| Option of `trace` | Meaning |
|-|-|
| `--pc ADDRESS`, `--fp ADDRESS` | These give the registers at the crash, if you know them. |
| `--sp ADDRESS` | This says where the dump starts. It's needed if the dump stops short of the top of the stack. |
| `--alternatives N` | This shows up to N alternatives, from 0 to 255. The default is 3. |
| `--paths N` | This shows up to N *paths* for each gap, from 0 to 255. A path is a list of calls that could fill the gap. The default is 0, which adds nothing. |
| `--hide NAMES` | This prints one line in place of each *stretch* of these functions' frames. Put commas between the names. |

Each `--hide` adds to the names before it. If any other option is repeated, the last one counts.

The exit code is 0 for any chain, even one with gaps, and 1 for input that's refused. It's 2 for a wrong option, a
file that can't be read, or standard output that can't be written.

## What's proved, and what's only tested
The proofs show that a chain agrees with the code and the dump. They don't show that it's the true chain, or that no
frame is missing. They assume that neither file changes while it's read, and they stop short of the printing.

### Proved
Of reading an image:
- No bytes can make `trace` panic as it decodes them, though it can run out of memory. Finding the function that
  `--pc` is in, and saying why an image is refused, are only tested.
- The code that `trace` goes by is that of all the image's functions.
- Each call that it finds is a real call instruction with that callee, and not part of another instruction.
- A frame's size is what its function's `enter` says, and it can grow just when that function has a `grow`.
- A call through a pointer is only taken to reach a function if a real `set` instruction has its address.
- `assemble` and `crash` have a simpler loader, which finds only real calls too. Its decoders of images and
  instructions can't panic.

Of the best chain and of every alternative:
- Each return address is the word at its place in the dump, and follows a real call in its frame's function.
- Each link leads to the next frame, or from the last one to the base. Unless it's a gap or leads to a lost frame,
  the call can reach the frame's function, and the frame's size fits. A function that crashed in its `enter` takes
  just its return address.
- A lost frame is only guessed if the next call names its function, that function has a real call that can reach
  the frame below, and its frame fills the space.

Of the step that judges each link:
- It supports no growth that a possible frame link contradicts.
- A link forces the next frame just when a fixed size, or else a possible frame link, puts that return address in its
  very word, and the call there names the function or is through a pointer.
- Giving that step the right frame link is only tested.

Of the step that groups frames for `--hide`:
- A stretch has only frames of the hidden functions, and each such frame is in one.
- A stretch has no gap inside it, and is marked if any of its frames is a guess.
- Looking up the names, and giving that step the right frames, are only tested.

Of `crash`:
- It runs no more instructions than its option `--max-steps` allows, and none of them changes more words of the stack
  than the steps that it counts as.
- Adding up those steps is only tested, as is the time that a loop of the largest fills or frames takes.

### Checked on every run
The searches for chains and for paths aren't proved. So `trace` checks their answers, and stops if one breaks a rule
below. The checks are proved, except as noted.
- The frames are in strict stack order.
- A frame only goes without `[guessed]` if an unbroken series of links forces it, in one of two ways:
  - From the base, each call names the function below it, whose frame has a fixed size that fits exactly.
  - From the crash, a fixed size or a frame link puts each return address in that very word. This is proved of each
    link on its own, and some are only checked as they're printed, so a report could stop partway. Reading the
    frame link is only tested.
- A real call can make each step of a path, and its frames fit the gap's words in the way that it says. Working out
  which words those are is only tested.

### Only tested
These are mostly tested on the crashes of random programs. *Junk* is a word that isn't an address in the code or the
stack, and the *plain version* is a slow, simple `trace` that's kept for the tests.
- The printed text is the same as the plain version's, byte for byte. When it's read back, with its folds and
  differences filled in, it gives each whole chain with the right marks. An alternative prints just the frames that
  differ. The best chain's evidence is true of the code and the dump, and a `--pc` at an instruction is named.
- `trace` misses no call, nor any function's address in a `set`, and refuses the same images as the simpler loader.
- It finds the same return addresses and chains as slow versions that try every word and every pair of frames.
- An undamaged stack, with its registers, gives the true chain with no marks. It has gaps only at calls that the code
  can't support.
- `trace` ignores a `--pc` that can't be right, but never the true one. That holds even if the program computes
  addresses, junk is written over the stack, or the dump is cut short and placed by `--sp`.
- A whole, undamaged stack never brings the warning that a dump is cut short, and that warning changes nothing else
  in the report. With the true `--pc` and `--fp` every cut brings it, if the crash's frame has a fixed size, its
  `enter` has run, and fp wasn't taken from a smashed frame.
- After junk is written over a stack, each unmarked frame was live. In 300 such crashes the best chain has 97% of the
  surviving frames, and 16% of the leftovers, all of those marked as guesses.
- After such junk, a live frame whose frame link survives has no supported link but the true one.
- `--paths` misses no path, lists each once and in order, and changes nothing else in the report. Its lines are the
  plain version's, and between live frames the true path is shown or there are said to be more.
- `--hide` changes no chain, number, gap or other frame, and loses no mark. Its report is what a plain version makes
  by editing the text of the whole one.
- The assembler and the emulator follow MACHINE.md, and damaged files don't crash or hang the rest of the command.

## Limits
- Damage that writes an address in the code can mislead `trace`. A real return address in just the right word can't
  be told from the truth. If the program returned to a forged address before it crashed, such as a function's start,
  a leftover may be shown with no mark, or the true `--pc` may be ignored.
- A forged frame link that's possible can turn a true link into a gap, or force a leftover.
- Growth that no frame link confirms may hide frames, even live ones, with no gap or mark.
- If a dump is cut short and you don't give `--sp`, the report's places and marks can't be relied on. `trace` warns
  of a cut when it sees a sign of one, but it can miss a cut, or take other damage for one.
- A gap with no path may have no frame missing. A call to a computed address can leave a gap of 0 words, which no path
  fits, and a forged frame link can put a gap between two live frames that had none between them.
- `--paths` only searches a report's first 20 gaps, and only those of up to 1,024 words.
- Otherwise `trace` has no limit on its time or memory. A 16 MiB stack usually takes well under a second, but one with
  many close chains has taken 85 s and 11 GB with `--alternatives 255`.

## More
- [OPTIONS.md](OPTIONS.md) has the details of alternatives, frames that grow, calls to computed addresses, `--hide`,
  `--paths` and dumps that are cut short.
- [DESIGN.md](DESIGN.md) says how the command works, where its checks are, and how fast it is.
- [NOTES.md](NOTES.md) has the rules that must always hold, and the few that no other page gives.
