; render's frame grows between its two calls, so the first one's return address is still inside it.
; draw destroys the live one, and the stack no longer says whether the old one is a leftover.
fn main
  enter 0
  call render
  ret

fn render
  enter 0
  call measure
  set r1 6
  grow r1
  call draw
  ret

fn measure
  enter 0
  ret

fn draw
  enter 1
  set r2 0x41414141
  fill r2 8
  call abort
  ret

fn abort
  enter 0
  trap
