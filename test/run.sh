#!/bin/sh
# Takes a small program through each command of the built tool, $PROGRAM.
set -eu

cat > small.asm <<END
fn main
  enter 0
  call copy
  ret
fn copy
  enter 1
  set r1 0x41414141
  fill r1 3
  ret
END
"$PROGRAM" assemble small.asm > small.img
"$PROGRAM" crash small.img > small.stack 2> message
diff - message <<END
crashed on a return to a bad address: --pc 0x0001001c --fp 0x7ffffff0 --sp 0x7fffffec
END
printf 'AAAAAAAAAAAA\0\0\0\0\0\0\0\0' | cmp - small.stack

"$PROGRAM" trace small.img small.stack --pc 0x0001001c | grep '^#' > frames
diff - frames <<END
#0 copy+0x11  crashed at 0x0001001c
#1 main  return address lost at 0x7ffffff4  [guessed]
END
