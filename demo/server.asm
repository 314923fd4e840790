; A server that overruns a buffer in copy_name. Loading its settings leaves old return addresses in
; what later becomes handle_request's buffer.
fn main
  enter 2
  call load_settings
  call serve
  ret

fn load_settings
  enter 8
  call read_file
  ret

fn read_file
  enter 1
  call read_block
  ret

fn read_block
  enter 2
  call checksum
  ret

fn checksum
  enter 0
  ret

fn serve
  enter 3
  set r1 handle_request
  callr r1
  ret

fn handle_request
  enter 20
  call parse_header
  call parse_body
  ret

fn parse_header
  enter 4
  call copy_name
  ret

fn parse_body
  enter 6
  call copy_name
  ret

fn copy_name
  enter 4
  set r2 0x41414141
  fill r2 11  ; This destroys a return address and two frame links.
  ret
