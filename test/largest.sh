#!/bin/sh
# Traces stacks that fill all of the machine's 16 MiB. A search that took quadratic time would never
# finish these.
set -eu

printf 'fn main\nenter 0\ncall f\nret\nfn f\nenter 0\ncall f\nret\n' > fixed.asm
printf 'fn main\nenter 0\ncall f\nret\nfn f\nenter 0\ncall f\ngrow r0\nret\n' > growing.asm
cat > expected <<END
#0 f+0x5  crashed at 0x00010010
#1 f+0xa  return address 0x00010015 at 0x7f000004
#2 to #2097149 repeat #1, with the same evidence
#2097150 f+0xa  return address 0x00010015 at 0x7fffffec
#2097151 main+0xa  return address 0x0001000a at 0x7ffffff4
END

for name in fixed growing; do
  "$PROGRAM" assemble $name.asm > image
  "$PROGRAM" crash image > stack
  test "$(wc -c < stack)" -eq 16777216
  "$PROGRAM" trace image stack --pc 0x10010 --fp 0x7f000000 > out
  grep '^#' out | diff expected -
  test "$(grep -c Warning out)" -eq 0
done

# One word more is refused.
printf 'more' >> stack
code=0
"$PROGRAM" trace image stack 2> message || code=$?
test $code -eq 1
grep -q 'has to lie between' message

# A recursion through two functions isn't folded, so its report is written in many pieces.
printf 'fn f\nenter 62\ncall g\nret\nfn g\nenter 62\ncall f\nret\n' > pair.asm
"$PROGRAM" assemble pair.asm > pair.img
"$PROGRAM" crash pair.img > pair.stack
"$PROGRAM" trace pair.img pair.stack > out
awk 'BEGIN {
  for (n = 0; n < 65535; n++) printf "#%d %s\n", n, n % 2 ? "g+0xa" : "f+0xa"
}' > expected
grep '^#' out | cut -d ' ' -f 1,2 | diff expected -

# A recursion through a computed address fills the stack, and has a gap at every other frame.
echo 'fn eval,enter 0,set r1 entered,add r1 0xfffffffb,callr r1,ret,fn op,enter 0,entered:,call eval,ret' |
  tr , '\n' > computed.asm
"$PROGRAM" assemble computed.asm > computed.img
"$PROGRAM" crash computed.img > computed.stack 2> message
timeout 60 "$PROGRAM" trace computed.img computed.stack $(cut -d : -f 2 message) > out
test "$(grep -c '^#.*[0-9a-f]$' out)" -eq 2097152
test "$(grep -c GAP out)" -eq 1048576
