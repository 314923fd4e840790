#!/bin/sh
# Traces stacks that fill all of the machine's 16 MiB. A search that took quadratic time would never
# finish these.
set -eu

printf 'fn main\nenter 0\ncall f\nret\nfn f\nenter 0\ncall f\nret\n' > fixed.asm
printf 'fn main\nenter 0\ncall f\nret\nfn f\nenter 0\ncall f\ngrow r0\nret\n' > growing.asm
cat > expected <<END
#0 f+0x5  crashed at 0x00010010
#1 f+0xa  return address 0x00010015 at 0x7f000004
#2 to #2097149 repeat #1, with the same evidence
#2097150 f+0xa  return address 0x00010015 at 0x7fffffec
#2097151 main+0xa  return address 0x0001000a at 0x7ffffff4
END

for name in fixed growing; do
  "$PROGRAM" assemble $name.asm > image
  "$PROGRAM" crash image > stack
  test "$(wc -c < stack)" -eq 16777216
  "$PROGRAM" trace image stack --pc 0x10010 --fp 0x7f000000 > out
  grep '^#' out | diff expected -
  test "$(grep -c Warning out)" -eq 0
done

# A dump that's cut short brings a warning, whether it's read in place or from a pipe.
head -c $((16777216 - 8)) stack > short
"$PROGRAM" trace image short --pc 0x10010 --fp 0x7f000000 > out
sed -n 2p out | grep -q 'since fp 0x7f000000 is too low'
"$PROGRAM" trace image short > out
sed -n 2p out | grep -q "since its last word isn't 0"
cat short | "$PROGRAM" trace image /dev/stdin | cmp out -

# A recursion through two functions isn't folded, so its report is written in many pieces.
printf 'fn f\nenter 62\ncall g\nret\nfn g\nenter 62\ncall f\nret\n' > pair.asm
"$PROGRAM" assemble pair.asm > pair.img
"$PROGRAM" crash pair.img > pair.stack
"$PROGRAM" trace pair.img pair.stack > out
awk 'BEGIN {
  for (n = 0; n < 65535; n++) printf "#%d %s\n", n, n % 2 ? "g+0xa" : "f+0xa"
}' > expected
grep '^#' out | cut -d ' ' -f 1,2 | diff expected -

# Pipes can't be read in place.
mkfifo pipe
cat pair.img > pipe &
cat pair.stack | "$PROGRAM" trace pipe /dev/stdin | cmp out -

printf 'more' >> stack
code=0
"$PROGRAM" trace image stack 2> message || code=$?
test $code -eq 1
grep -q 'has to lie between' message

# Loops that fill the whole stack, or take all of it again and again, end at the default limit.
for body in \
  'enter 4194302,again:,fill r0 4194304,jump again' \
  'enter 0,again:,call f,jump again,fn f,enter 4194300,ret' \
  'enter 0,set r0 4194300,again:,call f,jump again,fn f,enter 0,grow r0,ret'
do
  echo "fn main,$body" | tr , '\n' > loop.asm
  "$PROGRAM" assemble loop.asm > loop.img
  code=0
  timeout 60 "$PROGRAM" crash loop.img > out 2> message || code=$?
  test $code -eq 1
  test ! -s out
  grep -q "didn't crash in 100000000 steps" message
done

# A recursion through a computed address fills the stack, and has a gap at every other frame.
echo 'fn eval,enter 0,set r1 entered,add r1 0xfffffffb,callr r1,ret,fn op,enter 0,entered:,call eval,ret' |
  tr , '\n' > computed.asm
"$PROGRAM" assemble computed.asm > computed.img
"$PROGRAM" crash computed.img > computed.stack 2> message
timeout 60 "$PROGRAM" trace computed.img computed.stack $(cut -d : -f 2 message) > out
test "$(grep -c '^#.*[0-9a-f]$' out)" -eq 2097152
test "$(grep -c GAP out)" -eq 1048576
