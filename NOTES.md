# Notes

## Open questions
- SPEC.md doesn't define the machine. MACHINE.md does, and the command can assemble and run its
  programs, since nothing else could make an input.
- SPEC.md doesn't say what makes a frame "guessed". Here it's any frame that the code doesn't force,
  starting from either the crash or the base of the stack, even if its return address survives.

## Rules that must always hold
1. Every return address that I'm shown is on my stack, and directly follows a real call instruction.
   Bytes inside another instruction that only look like a call don't count.
2. Frames appear in strict stack order, innermost first.
3. A link that the code can't support is shown as a gap.
4. A guessed frame is always marked, so I can rely on a frame that has no mark.
5. An undamaged stack, with its registers, gives the true chain, whatever earlier calls left in it.
6. No damage to either file makes the command crash or hang.
