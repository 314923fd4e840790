#!/bin/sh
# Runs --hide on stacks that fill all of the machine's 16 MiB, and with thousands of names.
set -eu

# A runaway recursion through three of 10,000 functions, whose frames are as small as any can be.
awk 'BEGIN {
  print "fn main\nenter 0\ncall f0\nret"
  for (k = 0; k < 10000; k++) printf "fn f%d\nenter 0\ncall f%d\nret\n", k, (k + 1) % 3
}' > runaway.asm
"$PROGRAM" assemble runaway.asm > image
"$PROGRAM" crash image > stack 2> message
test "$(wc -c < stack)" -eq 16777216
registers=$(cut -d : -f 2 message)

frames() { timeout 60 "$PROGRAM" trace image stack "$@" | grep -e '^#' -e GAP; }

cat > expected <<END
#0 to #2097150 hidden
#2097151 main+0xa  return address 0x0001000a at 0x7ffffff4
END
frames $registers --hide f0,f1,f2 | diff expected -
frames $registers --hide "$(seq -s , -f 'f%.0f' 0 9999)" | diff expected -

# This has as many stretches as three functions can make.
awk 'BEGIN {
  for (n = 0; n < 2097150; n += 3) printf "#%d hidden\n#%d f2\n#%d f1\n", n, n + 1, n + 2
  print "#2097150 hidden\n#2097151 main"
}' > expected
frames $registers --hide f0 | cut -d + -f 1 | cmp expected -

# Two lost return addresses leave a gap, which parts the stretch.
printf 'AAAAAAAAAAAAAAAA' | dd of=stack bs=8 seek=1000000 conv=notrunc 2> /dev/null
frames $registers --alternatives 0 --hide f0,f1,f2 > out
diff - out <<END
#0 to #1000000 hidden
    : GAP: the code supports no link here; the next call names f0
#1000001 to #2097148 hidden
#2097149 main+0xa  return address 0x0001000a at 0x7ffffff4
END
