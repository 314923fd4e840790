#!/bin/sh
# Fills the stack with crowds as crowded.sh does, but here each lost function has many calls.
set -eu

# A crowd has `count` frames, of the functions h0 and on. Each calls a lost function, l0 and on, and
# each of those has `calls` calls to the functions with this prefix.
trace_crowds() {
  count=$1 calls=$2 prefix=$3
  echo "$count frames, and $calls calls to $prefix"
  awk -v count=$count -v calls=$calls -v prefix=$prefix 'BEGIN {
    print "fn main\nenter 0\ntrap"
    for (k = 0; k < count; k++) printf "fn h%d\nenter %d\ncall l%d\nret\n", k, k, k
    for (k = 0; k < count; k++) {
      printf "fn l%d\nenter %d\n", k, k
      for (j = 0; j < calls; j++) printf "call %s%d\n", prefix, j % count
      print "ret"
    }
  }' > dense.asm
  "$PROGRAM" assemble dense.asm > image

  # After the 6 bytes of main, each h takes 11 bytes, and its `call` ends at the 10th.
  LC_ALL=C awk -v count=$count '
    function word(n) { printf "%c%c%c%c", n % 256, int(n / 256) % 256, int(n / 65536), 0 }
    BEGIN {
      for (crowd = 0; crowd < 2000000 / count; crowd++) {
        for (k = count - 1; k >= 0; k--) word(65542 + 11 * k + 10)
        for (k = 0; k < 3; k++) word(0)
        for (k = 0; k < count; k++) word(65542 + 11 * k + 10)
      }
      for (k = 0; k < 2 * count + 9; k++) word(0)
    }' > stack

  timeout 60 "$PROGRAM" trace image stack > out
  sed 1,2d out | diff expected -
}

# No two bridges join up, so none is worth the gap after it.
cat > expected <<END
Best chain, innermost first (score 0, passing over 4,000,000 leftovers):
    : GAP: the place of the crash is unknown; the next call names main
base of the stack

There are no close alternatives.
END

# No pair is a bridge, with just fewer calls than frames, and then just as many.
trace_crowds 1000 999 l
trace_crowds 1000 1000 l

# These have as many calls as a function can have without a set of its callees.
trace_crowds 400 256 l

# Nearly every pair is a bridge, but not those with the best frames, and the calls go from worst to
# best.
trace_crowds 1000 900 h
