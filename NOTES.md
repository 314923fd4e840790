# Notes

## Rules that must always hold
1. Every return address that I'm shown is on my stack, and directly follows a real call instruction.
   Bytes inside another instruction that only look like a call don't count.
2. Frames appear in strict stack order, innermost first.
3. A link that the code can't support is shown as a gap, and no link claims a growth that its possible
   frame link contradicts.
4. A guessed frame is always marked, so I can rely on a frame that has no mark, unless the damage
   forged an address that fits, or the dump is cut short and I didn't give `--sp`. A forged address
   includes any that a `ret` followed.
5. An undamaged stack, with its registers, gives the true chain, whatever earlier calls left in it.
   It has no marks, and has gaps only at calls that the code can't support.
6. No damage to either file makes the command crash or hang.
7. However large its fills are, a program can't keep `crash` working beyond the steps that I allowed.
8. The warning of a cut dump changes nothing else in my report. A whole, undamaged stack never brings
   it, with its true registers or with none.
9. Every path that I'm shown for a gap is one that the code allows and that fits the missing words, and
   is marked as a guess. If the dump is rightly placed, the frames beside a searched gap were live, and
   the code supports each call between them, the true path is shown or I'm told that there are more.
10. `--paths` only adds its own lines, and never hangs, however many paths there are.
11. `--hide` never changes which chains are found, their order or a frame's number. A frame of a function
    that I didn't name is reported just as it is without `--hide`.
12. Filling in an alternative from the best chain gives exactly that alternative.

## Other rules
These add to README.md, and to its page of details, OPTIONS.md.

### Chains
- One lost frame is guessed between frames of fixed size, unless it was called through a pointer. Two in a
  row, or one that can grow or is just above one that can, leave a gap, unless they pass for the growth of a
  frame with no possible frame link.
- Any number of live frames between two gaps may be passed over as leftovers, if nothing forces them.
- A frame link can be possible though a cut dump lacks the word that it points to.
- A function that crashes in its `enter` has no frame yet, and the report says so. Its link scores as
  an exact size if its return address is at `sp`.
- A `--pc` that isn't at an instruction, or whose frame contradicts those that the base forces, is
  ignored, and the report says so. In the second case it gives the pc's function and offset, even with `--hide`.
- If the place of the crash is unknown, the gap before the first frame can be an alternative's first difference.
  The frames just after it are then left out like any others that it shares.
- `trace` has no limit on its work, and always finds the exact answer, apart from the limits of `--paths`.

### `--paths`
- Every `GAP` line counts toward the 20 that are searched, even one that's too large to search, or that an
  alternative prints again. A gap that an alternative leaves out doesn't.
- The call after a gap is the same for all its paths, so it has no part in their order, even if it's
  through a pointer and its function names the callee elsewhere.
- If `--pc` is ignored, the paths are those of a crash whose place is unknown.

### `--hide`
- It goes by a lost frame's own function, so it can hide that frame and not the one before it, or the other
  way round.
- An alternative's stretches have only the frames that it prints.
- The names are checked after the image is read, and before the stack is. An unknown name is reported ahead
  of an empty one.

### `assemble` and `crash`
- They don't write their binary output to a terminal.
- `crash` exits with 1 if the program finishes, or outlasts `--max-steps`, which is 100 million by default.
- A `fill` of N words is N steps, and `crash` gives up before one that needs more than are left. A
  `fill` of no words, one that crashes and every other instruction are one step each.
