#!/bin/sh
# Traces stacks that fill all of the machine's 16 MiB. A search that took quadratic time would never
# finish these.
set -eu

printf 'fn main\nenter 0\ncall f\nret\nfn f\nenter 0\ncall f\nret\n' > fixed.asm
printf 'fn main\nenter 0\ncall f\nret\nfn f\nenter 0\ncall f\ngrow r0\nret\n' > growing.asm
cat > expected <<END
#0 f+0x5  crashed at 0x00010010
#1 f+0xa  return address 0x00010015 at 0x7f000004
#2 to #2097149 repeat #1, with the same evidence
#2097150 f+0xa  return address 0x00010015 at 0x7fffffec
#2097151 main+0xa  return address 0x0001000a at 0x7ffffff4
END

for name in fixed growing; do
  "$PROGRAM" assemble $name.asm > image
  "$PROGRAM" crash image > stack
  test "$(wc -c < stack)" -eq 16777216
  "$PROGRAM" trace image stack --pc 0x10010 --fp 0x7f000000 > out
  grep '^#' out | diff expected -
done

printf 'more' >> stack
code=0
"$PROGRAM" trace image stack 2> message || code=$?
test $code -eq 1
grep -q 'has to lie between' message
