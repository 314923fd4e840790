#!/bin/sh
# Runs `crash` on loops that fill the whole stack, or take all of it again and again. Each has to end
# at the default --max-steps.
set -eu

for body in \
  'enter 4194302,again:,fill r0 4194304,jump again' \
  'enter 0,again:,call f,jump again,fn f,enter 4194300,ret' \
  'enter 0,set r0 4194300,again:,call f,jump again,fn f,enter 0,grow r0,ret'
do
  echo "fn main,$body" | tr , '\n' > loop.asm
  "$PROGRAM" assemble loop.asm > loop.img
  code=0
  timeout 60 "$PROGRAM" crash loop.img > out 2> message || code=$?
  test $code -eq 1
  test ! -s out
  grep -q "didn't crash in 100000000 steps" message
done
