#!/bin/sh
# Fills the stack with crowds: 20,000 frames that end at one slot, and as many lost frames that would
# start there. Trying every pair would take over 20 minutes.
set -eu
count=20000

# After the 6 bytes of main, each function takes 19 bytes, and its `call` ends at the 18th.
LC_ALL=C awk -v count=$count '
  function word(n) { printf "%c%c%c%c", n % 256, int(n / 256) % 256, int(n / 65536), 0 }
  BEGIN {
    for (k = count - 1; k >= 0; k--) word(65542 + 19 * k + 18)
    for (k = 0; k < 3; k++) word(0)
    for (k = 0; k < count; k++) word(65542 + 19 * k + 18)
  }' > crowd
for _ in $(seq 100); do cat crowd; done > stack
head -c $((4 * (2 * count + 9))) /dev/zero >> stack

# No two bridges join up, so none is worth the gap after it.
cat > expected <<END
Screened 4,040,309 words, and found 4,000,000 addresses after a call.

Best chain, innermost first (score 0, passing over 4,000,000 leftovers):
    : GAP: the place of the crash is unknown; the next call names main
base of the stack

There are no close alternatives.
END

# With `callr` every pair is a bridge, and without it hardly any is.
for filler in 'callr r0' 'trap\ntrap'; do
  awk -v count=$count -v filler="$filler" 'BEGIN {
    for (k = 0; k < count; k++)
      printf "fn f%d\nenter %d\nset r0 f%d\n%s\ncall f%d\nret\n", k, k, k, filler, k
  }' > functions.asm
  printf 'fn main\nenter 0\ntrap\n' | cat - functions.asm > crowded.asm
  "$PROGRAM" assemble crowded.asm > image
  timeout 60 "$PROGRAM" trace image stack > out
  diff expected out
done
