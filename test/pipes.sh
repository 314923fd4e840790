#!/bin/sh
# Pipes can't be read in place, but an image and a 16 MiB stack give the same report from them.
set -eu

printf 'fn f\nenter 62\ncall g\nret\nfn g\nenter 62\ncall f\nret\n' > pair.asm
"$PROGRAM" assemble pair.asm > image
"$PROGRAM" crash image > stack
"$PROGRAM" trace image stack > expected

mkfifo pipe
cat image > pipe &
cat stack | "$PROGRAM" trace pipe /dev/stdin | cmp expected -
