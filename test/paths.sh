#!/bin/sh
# Runs --paths at its limits: on the largest gaps with countless paths, and on the most gaps.
set -eu

# Every function can call every other through a pointer, and main also names itself.
awk 'BEGIN {
  print "fn main\nenter 0\ncall main\nset r0 main\ncallr r0\nret"
  for (k = 1; k < 10000; k++) printf "fn f%d\nenter 0\nset r0 f%d\ncallr r0\nret\n", k, k
}' > pointers.asm
"$PROGRAM" assemble pointers.asm > image

# Writes a stack with this many gaps of this many words, each followed by four frames of main.
write_stack() {
  LC_ALL=C awk -v gaps=$1 -v words=$2 'BEGIN {
    for (gap = 0; gap < gaps; gap++) {
      for (k = 1; k < words; k++) printf "AAAA"
      for (k = 0; k < 4; k++) printf "%c%c%c%cAAAA", 10, 0, 1, 0
      if (gap + 1 < gaps) printf "AAAA"
    }
    printf "%c%c%c%c", 0, 0, 0, 0
  }' > stack
}

# Also checks that --paths only adds its own lines.
trace_paths() {
  timeout 120 "$PROGRAM" trace image stack --paths 255 > out
  "$PROGRAM" trace image stack > expected
  grep -v -e '^    : missing ' -e '^    :   ' out | cmp expected -
}

count() { grep -c "$1" out || true; }

write_stack 21 1024
trace_paths
test "$(count ': missing 1,024 words')" -eq 21
test "$(count '^    :   .*main  \[guessed\]$')" -eq $((20 * 255))
test "$(count 'there are more paths')" -eq 20
test "$(count 'not searched')" -eq 1

# The first gap's first path needs no pointer, and each of the others needs one to the crash.
awk 'BEGIN {
  for (k = 0; k < 511; k++) rest = rest " < main"
  for (k = 0; k < 255; k++) printf "    :   %s%s  [guessed]\n", k ? "f" k : "main", rest
}' > expected
sed -n 6,260p out | cmp expected -

# No frame can grow, so none of those paths fits an odd number of words.
write_stack 20 1023
trace_paths
test "$(count 'no path fits')" -eq 20

# This fills all of the machine's 16 MiB.
write_stack 262144 8
trace_paths
test "$(count ': missing 8 words')" -eq 262144
test "$(count 'not searched')" -eq $((262144 - 20))
