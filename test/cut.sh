#!/bin/sh
# A 16 MiB dump that's cut short brings a warning, whether it's read in place or from a pipe.
set -eu

printf 'fn main\nenter 0\ncall f\nret\nfn f\nenter 0\ncall f\ngrow r0\nret\n' > growing.asm
"$PROGRAM" assemble growing.asm > image
"$PROGRAM" crash image > stack
head -c $((16777216 - 8)) stack > short
"$PROGRAM" trace image short --pc 0x10010 --fp 0x7f000000 > out
sed -n 2p out | grep -q 'since fp 0x7f000000 is too low'
"$PROGRAM" trace image short > out
sed -n 2p out | grep -q "since its last word isn't 0"
cat short | "$PROGRAM" trace image /dev/stdin | cmp out -
