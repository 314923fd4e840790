# unsmash
Recovers a plausible call chain from a damaged stack, by testing every word against the program's
call instructions. The machine is an invented one, which [MACHINE.md](MACHINE.md) describes, so the
command can also assemble its programs and run them until they crash.

    stet build -o tmp/unsmash
    tmp/unsmash assemble demo/server.asm > tmp/server.img
    tmp/unsmash crash tmp/server.img > tmp/server.stack
    tmp/unsmash trace tmp/server.img tmp/server.stack --pc 0x0001007c --fp 0x7fffff64 --sp 0x7fffff54

`crash` prints the registers to pass to `trace`, which then prints:

```text
Screened 43 words, and found 6 addresses after a call.

Best chain, innermost first (score 27, passing over 3 leftovers):
#0 copy_name+0x11  crashed at 0x0001007c
    ? parse_header can call copy_name; its 6-word frame fits exactly
#1 parse_header  return address lost at 0x7fffff68  [guessed]
    ? the call names parse_header; its 6-word frame fits exactly
#2 handle_request+0xa  return address 0x0001004f at 0x7fffff80  [guessed]
    | a call through a pointer can reach handle_request; its 22-word frame fits exactly; no frame link confirms it
#3 serve+0xd  return address 0x00010044 at 0x7fffffd8
    | the call names serve; its 5-word frame fits exactly; the frame link agrees
#4 main+0xf  return address 0x0001000f at 0x7fffffec
    | the machine starts in main; its 4-word frame fits exactly; the frame link agrees
base of the stack

There are no close alternatives.
```

`|` is a link that the code supports, `?` is a link to or from a frame whose return address is lost,
and `: GAP` is one that the code can't support. A frame is `[guessed]` unless the code forces it,
starting from the crash or from the base. demo/ambiguous.asm shows a gap and a close alternative.

| Option of `trace` | Meaning |
|-|-|
| `--pc ADDRESS`, `--fp ADDRESS` | The registers at the crash, if they're known |
| `--sp ADDRESS` | Where the dump starts. It's needed if the dump stops short of the top of the stack |
| `--alternatives N` | How many close alternatives to show, from 0 to 255. The default is 3 |
| `--paths N` | How many paths to show for each gap, from 0 to 255. The default is 0, which adds nothing |
| `--hide NAMES` | The functions whose frames to leave out, with commas between their names |

`--hide a --hide b` means `--hide a,b`, errors included. If any other option is repeated, the last one counts.

The exit code is 0 for any chain, even one with gaps, 1 for input that's refused, and 2 for a wrong
option, a file that can't be read or standard output that can't be written.

## Alternatives
An alternative is printed only where it differs. One line takes the place of each unbroken stretch of frames that the
best chain also has, each with the same next frame. It's one of these, for the inner end, the middle or the outer end:

    (as in the best chain, up to #1)
    (as in the best chain, from its #2 to #3)
    (as in the best chain, from its #6)

Those are the best chain's numbers, and include any lost frame under the last. One frame in the middle is `#2 to #2`.
The frames that are printed have the alternative's own numbers.

## Frames that grow
A frame link, or `--fp` for the crash, is *possible* if it points to a whole word of the stack, below the base, and
leaves room for its frame's ungrown size. A possible one puts the return address of a frame that can grow in the next
word up. A link to any other word is then a gap, even if the code allows it, and in that case the gap needs no room
for a missing callee.

Without a possible frame link, such a frame fits any distance. **So growth that no frame link confirms may hide
frames,** even live ones, with no gap or mark.

## Calls to computed addresses
Suppose that a frame's fixed size, or its possible frame link if it can grow, puts its return address at a word that
follows a call through a pointer. A chain with that frame has to go on to that word. If no `set` has the function's
address, the link is still shown and scored as a gap. But if the crash forces the frame below that gap, it forces the
one above too, which then has no mark. The base forces nothing across it. A crash in `enter` counts as a fixed size.

## Hiding frames
`--hide NAMES` leaves out each frame of those functions, with the link under it. One line takes the place of
each unbroken stretch of them, even a recursion. With `--hide copy_name,handle_request,serve`, the chain above is:

    #0 hidden
    #1 parse_header  return address lost at 0x7fffff68  [guessed]
        ? the call names parse_header; its 6-word frame fits exactly
    #2 to #3 hidden  [guessed]
    #4 main+0xf  return address 0x0001000f at 0x7fffffec
        | the machine starts in main; its 4-word frame fits exactly; the frame link agrees
    base of the stack

- A name matches whole, with its case, and stands for every function that has it. Names may be repeated.
  One that's empty, or that no function in the image has, is a wrong option.
- A `GAP` under a hidden frame is still shown, with its paths, and ends the stretch. A stretch is `[guessed]` if
  any of its frames is. That mark is all that's left of a hidden frame whose return address is lost.
- The rest of the report stays as it is, so its lines may still name a hidden function.

## The calls that a gap may hide
With `--paths N`, each `GAP` line is followed by its missing words, and the first N paths that could fill them:

    : GAP: the code supports no link here; the next call names serve
    : missing 8 words, starting at 0x7fffffd8
    :   send < serve  [guessed]
    :   parse < handle < serve  [guessed]
    :   log < serve, if a frame grew  [guessed]
    :   there are more paths than --paths allows

- The missing words start just past the frame before the gap, as if it hadn't grown, and end with the next
  return address or the base. What they hold doesn't matter, nor whether the dump has them.
- A path is a list of functions, innermost first, that the code allows between those two frames. It fits
  exactly if its frames add up to the missing words. It fits "if a frame grew" if they add up to less, and
  one of them or the frame before the gap can grow.
- If the place of the crash is unknown, the missing words start at sp, and a path starts with the function
  that crashed. That may take just one word, if its `enter` would overflow the stack.
- Exact paths come first. Ties go to the fewest steps that need a pointer, then to the fewest functions, and
  then to the path whose first differing function is earlier in the image.

If there are no paths, one of these lines takes their place:

    :   no path fits, so a frame beside this gap may be a leftover
    :   not searched: --paths covers the first 20 gaps, of up to 1,024 words

A gap with no path may have no frame missing at all. A call to a computed address can leave a gap of 0 words, which
no path fits, and a forged frame link can put a gap between two live frames that had none between them.

Only the first 20 `GAP` lines of the whole report are searched, and only those with at most 1,024 missing
words. [Speed](#speed) has the cost at those limits.

## A dump that's cut short
Without `--sp`, `trace` takes the dump to end at the top of the stack. The report's second line is then
the first of these warnings that applies, if either does. With `--sp` there's never a warning.

    Warning: the dump may be cut short, since fp 0x7fffff64 is too low for it. If so, give --sp.
    Warning: the dump may be cut short, since its last word isn't 0. If so, give --sp.

`--fp` is too low if it's from 0x7f000000 to 0x7fffffff, and is less than the dump's start plus N words.
N is the number in the `enter` of the function that `--pc` is in, even if that pc is then ignored. It's 0
if `--pc` isn't given, is at that `enter`, or isn't at an instruction.

A cut can't always be told from other damage:
- A cut dump may bring no warning, if it ends with a 0 and the registers don't give it away.
- A smashed base brings one, though the dump is whole. So can an fp or a pc that a `ret` took from a
  smashed frame, even if that frame is no longer in the dump.
- Without `--sp`, the places and marks in a cut dump's report can't be relied on, with or without a warning.

## How it works
`trace` reads both files a stretch at a time, on all cores, and keeps neither in memory. But it
reads a pipe whole, and likewise an image that it refuses, which then takes twice its size or more.

1. src/layout.stet finds the functions from the image's headers. src/decoder.stet checks all their
   code, and src/code_map.stet keeps just the calls, the names and the frames' sizes.
2. src/screen.stet rules out words 64 at a time, and looks up the rest in that map.
3. src/link.stet scores a link: 4 if the call names the function or 1 if it's through a pointer, 4 for
   an exact frame size, and 2 for a frame link that agrees. A guess at one lost frame scores 2, and a
   gap costs 12. An alternative is close if it's within 4 of the best chain.
4. src/runs.stet joins frames that force each other into runs, and drops leftovers that have no link.
5. src/search.stet finds the best chains of runs by dynamic programming, in one sweep up the stack.
6. src/chain.stet attaches the evidence and marks the guesses, and src/report.stet prints them a page
   at a time. src/cut.stet looks for a sign that the dump is cut short.
7. For `--paths`, src/call_graph.stet finds the functions that are near enough to both ends of a gap.
   src/path_costs.stet works out the best way to finish a path from each of them, for each number of words
   left, and src/paths.stet follows that straight to the first paths.
8. For `--hide`, src/hiding.stet finds the stretches of hidden frames before any page is printed.

src/image.stet and src/program.stet are the plain loader. It serves `assemble` and `crash`, and says
what's wrong with an image that `trace` refuses. With src/plain/, it makes the plain version of
`trace` that the tests compare the command with.

## Speed
These were measured on four cores, with a 10 MB image of 50,000 functions and the report in a file.

| Stack | Time | Memory |
|-|-|-|
| 64 KiB | 11 ms | 9 MB |
| 16 MiB of varied frames | 36 ms | 18 MB |
| 16 MiB of a recursion through three functions, whose report takes 112 MB | 81 ms | 25 MB |
| 16 MiB of a recursion through a computed address, whose report takes 287 MB | 0.4 s | 67 MB |
| 16 MiB of random return addresses | 0.4 s | 78 MB |
| The same, if the program has a frame so large that no leftover can be dropped | 4.2 s | 364 MB |
| 16 MiB on which 20,000 frames at a time end at one slot, with the image in test/crowded.sh | 1.5 s | 293 MB |
| The same with 1,000 frames at a time, and 900 calls in each lost function, as in test/dense.sh | 11 s | 330 MB |
| 16 MiB of a recursion whose frames can grow, with no frame links left | 1.1 s | 334 MB |
| The same, with `--alternatives 255` | 85 s | 11 GB |

In a crowd, each guess at a lost frame can take a few nanoseconds for each call in the lost function.
Where there are many close chains, time and memory grow in proportion to `--alternatives`.

The first three rows are from a batch of 25 crashes, which takes 0.45 s in all:

    stet build bench/main.stet -o tmp/bench && tmp/bench tmp/load
    time PROGRAM=tmp/unsmash bench/batch.sh tmp/load

Hiding all three functions of that recursion takes about the same time, and leaves a report of 23 KB, which is
its gaps and the stretches between them. The 700,000 stretches in test/hide.sh take 0.2 s and 52 MB.

`--paths` searches one gap at a time. A gap's time grows with its missing words times the functions and calls
that are near enough to it, and not with the number of paths. Each of those functions takes 4 bytes for each
word, or 8 if the paths that need a grown frame are searched. These are with `--paths 255`, on four cores:

| Image | Gaps | Time | Memory |
|-|-|-|-|
| 50,000 functions with 7 calls each, and half of them with a pointer | 20 of 64 words | 1.5 s | 25 MB |
| The same | 20 of 1,024 words | 25 s | 228 MB |
| 1,000 functions that all name each other | 20 of 1,024 words | 9 s | 73 MB |
| 50,000 functions of 2 words that all reach each other by pointers | 20 of 1,024 words | 12 s | 233 MB |
| The same, if one can grow and no path is exact | 20 of 1,023 words | 21 s | 422 MB |
| A million functions, half of which could be the unknown crash | 20 of 1,024 words | 6 s | 2.1 GB |
| 10,000 functions, and the 16 MiB stack in test/paths.sh | 262,144 of 8 words | 0.4 s | 35 MB |

## How far to trust it
The proofs show that a chain agrees with the code and the dump. They don't show that it's the true chain, or that
no frame is missing. They assume that neither file changes while it's read, and they stop short of the printing.
src/meaning.stet says what an image's bytes mean, and src/rules.stet states the rules in those terms.

**Proved of reading an image:**
- No bytes can make `trace` panic as it decodes them, though it can run out of memory. Finding the function that
  `--pc` is in, and saying why an image is refused, are only tested.
- The code that `trace` goes by is that of all the image's functions.
- Each call that it finds is a real call instruction with that callee, and not part of another instruction.
- A frame's size is what its `enter` says, and it can grow just when its function has a `grow`.
- A pointer is only taken to reach a function if a real `set` has its address.
- The plain loader, which `assemble` and `crash` use, finds only real calls too. Its decoders of images and
  instructions can't panic.

**Proved of the best chain and of every alternative:**
- Each return address is the word at its place in the dump, and follows a real call in its frame's function.
- Each link leads to the next frame, or from the last one to the base. Unless it's a gap or leads to a lost frame,
  the call can reach the frame's function, and the frame's size fits. A function that crashed in its `enter` takes
  just its return address.
- A lost frame is only guessed if the next call names its function, that function has a real call that can reach
  the frame below, and its frame fills the space.

**Proved of the step that judges each link:** it supports no growth that a possible frame link contradicts. And a
link forces the next frame just when a fixed size, or else a possible frame link, puts that return address in its very
slot, and the call there names the function or is through a pointer. Giving that step the right frame link is only
tested.

**Checked on every run:** the searches for chains and for paths aren't proved. So `trace` checks their answers,
and stops if one breaks a rule below. The checks are proved, except as noted.
- The frames are in strict stack order.
- A frame only goes without `[guessed]` if an unbroken series of links forces it, in one of two ways:
  - From the base, each call names the function below it, whose frame has a fixed size that fits exactly.
  - From the crash, a fixed size or a frame link puts each return address in that very slot. This is proved of each
    link on its own, and some are only checked as they're printed, so a report could stop partway. Reading the
    frame link is only tested.
- A real call can make each step of a path, and its frames fit the missing words in the way that it says. Working
  out which words are missing is only tested.

**Proved of `--hide`:** a stretch has only frames of the hidden functions, and each such frame is in one. A stretch
has no gap inside it, and is marked if any of its frames is a guess. That's proved of the step that groups the
frames. Looking up the names, and giving that step the right frames, are only tested.

**Proved of `crash`:** it runs no more instructions than `--max-steps`, and none of them changes more words of the
stack than the steps that it counts as. Adding up those steps is only tested, as is the time that a loop of the
largest fills or frames takes.

**Only tested,** mostly on the crashes of random programs. Junk here is a word that isn't an address in the code or
the stack.
- The printed text. It's read back, with its folds and differences filled in, and has to give each whole
  chain with the right marks. An alternative has to print just the frames that differ. The best chain's
  evidence has to be true of the code and the dump, and a `--pc` at an instruction has to be named. The
  text is also the same, byte for byte, as the plain version's.
- `trace` misses no call or taken address, and refuses the same images as the plain loader.
- The screen and the search agree with slow versions that try every word and every pair of frames.
- An undamaged stack, with its registers, gives the true chain, unmarked, with gaps only at calls that the code
  can't support.
- The true `--pc` is never ignored, even if the program computes addresses, junk is written over the
  stack, or the dump is cut short and placed by `--sp`.
- The warning of a cut dump. A whole, undamaged stack never brings it, and it changes nothing else in
  the report. With the true `--pc` and `--fp` every cut brings it, if the crash's frame has a fixed size,
  its `enter` has run, and fp wasn't taken from a smashed frame.
- After junk is written over a stack, each unmarked frame was live. In 300 such crashes the best chain
  has 97% of the surviving frames, and 16% of the leftovers, all of those marked as guesses.
- After such junk, a live frame whose frame link survives has no supported link but the true one.
- `--paths` misses no path, lists each once and in order, and changes nothing else in the report. Its lines
  are the plain version's, and between live frames the true path is shown or there are said to be more.
- `--hide` changes no chain, number, gap or other frame, and loses no mark. Its report is what a plain version
  makes by editing the text of the whole one.
- The assembler, the emulator, and that damaged files don't crash or hang the rest of the command.

Damage that writes an address in the code can mislead `trace`. A real return address in just the right slot can't
be told from the truth. And if the program returned to a forged address before it crashed, such as a function's
start, a leftover may be shown with no mark, or the true `--pc` may be ignored. A forged frame link that's possible
can turn a true link into a gap, or force a leftover.
