# The details of `trace`
[README.md](README.md) lists the options, and explains the report and the terms that are used here.

## Alternatives
An alternative is printed only where it differs. One line takes the place of each unbroken stretch of frames that the
best chain also has, each with the same next frame. It's one of these, for the inner end, the middle or the outer end:

    (as in the best chain, up to #1)
    (as in the best chain, from its #2 to #3)
    (as in the best chain, from its #6)

Those are the best chain's numbers, and include any lost frame under the last. One frame in the middle is `#2 to #2`.
The frames that are printed have the alternative's own numbers.

## Frames that grow
A frame link, or `--fp` for the crash, is *possible* if it points to a whole word of the stack, below the base, and
leaves room for its frame's ungrown size. A possible one puts the return address of a frame that can grow in the next
word up. A link to any other word is then a gap, even if the code allows it, and in that case the gap needs no room
for a missing callee.

Without a possible frame link, such a frame fits any distance. **So growth that no frame link confirms may hide
frames,** even live ones, with no gap or mark.

## Calls to computed addresses
Suppose that a frame's fixed size, or its possible frame link if it can grow, puts its return address at a word that
follows a call through a pointer. A chain with that frame has to go on to that word. If no `set` has the function's
address, the link is still shown and scored as a gap. But if the crash forces the frame below that gap, it forces the
one above too, which then has no mark. The base forces nothing across it. A crash in `enter` counts as a fixed size.

## Hiding frames
`--hide NAMES` leaves out each frame of those functions, with the link under it. One line takes the place of
each unbroken stretch of them, even a recursion. With `--hide copy_name,handle_request,serve`, README.md's chain is:

    #0 hidden
    #1 parse_header  return address lost at 0x7fffff68  [guessed]
        ? the call names parse_header; its 6-word frame fits exactly
    #2 to #3 hidden  [guessed]
    #4 main+0xf  return address 0x0001000f at 0x7fffffec
        | the machine starts in main; its 4-word frame fits exactly; the frame link agrees
    base of the stack

- A name matches whole, with its case, and stands for every function that has it. Names may be repeated.
  One that's empty, or that no function in the image has, is a wrong option.
- A `GAP` under a hidden frame is still shown, with its paths, and ends the stretch. A stretch is `[guessed]` if
  any of its frames is. That mark is all that's left of a hidden frame whose return address is lost.
- `--hide a --hide b` means `--hide a,b`, errors included.
- The rest of the report stays as it is, so its lines may still name a hidden function.

## The calls that a gap may hide
With `--paths N`, each `GAP` line is followed by its missing words, and the first N paths that could fill them:

    : GAP: the code supports no link here; the next call names serve
    : missing 8 words, starting at 0x7fffffd8
    :   send < serve  [guessed]
    :   parse < handle < serve  [guessed]
    :   log < serve, if a frame grew  [guessed]
    :   there are more paths than --paths allows

- The missing words start just past the frame before the gap, as if it hadn't grown, and end with the next
  return address or the base. What they hold doesn't matter, nor whether the dump has them.
- A path is a list of functions, innermost first, that the code allows between those two frames. It fits
  exactly if its frames add up to the missing words. It fits "if a frame grew" if they add up to less, and
  one of them or the frame before the gap can grow.
- If the place of the crash is unknown, the missing words start at sp, and a path starts with the function
  that crashed. That may take just one word, if its `enter` would overflow the stack.
- Exact paths come first. Ties go to the fewest steps that need a pointer, then to the fewest functions, and
  then to the path whose first differing function is earlier in the image.

If there are no paths, one of these lines takes their place:

    :   no path fits, so a frame beside this gap may be a leftover
    :   not searched: --paths covers the first 20 gaps, of up to 1,024 words

A gap with no path may have no frame missing, as [README.md](README.md#limits) explains.

Only the first 20 `GAP` lines of the whole report are searched, and only those with at most 1,024 missing
words. [DESIGN.md](DESIGN.md#speed) has the cost at those limits.

## A dump that's cut short
Without `--sp`, `trace` takes the dump to end at the top of the stack. The report's second line is then
the first of these warnings that applies, if either does. With `--sp` there's never a warning.

    Warning: the dump may be cut short, since fp 0x7fffff64 is too low for it. If so, give --sp.
    Warning: the dump may be cut short, since its last word isn't 0. If so, give --sp.

`--fp` is too low if it's from 0x7f000000 to 0x7fffffff, and is less than the dump's start plus N words.
N is the number in the `enter` of the function that `--pc` is in, even if that pc is then ignored. It's 0
if `--pc` isn't given, is at that `enter`, or isn't at an instruction.

A cut can't always be told from other damage:
- A cut dump may bring no warning, if it ends with a 0 and the registers don't give it away.
- A smashed base brings one, though the dump is whole. So can an fp or a pc that a `ret` took from a
  smashed frame, even if that frame is no longer in the dump.
- Without `--sp`, the places and marks in a cut dump's report can't be relied on, with or without a warning.
