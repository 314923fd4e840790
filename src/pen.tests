test "numbers are written as the library writes them" (number: u32, shift: u8) {
  value = number >> (shift % 32)
  var out = List.filled(100, u8(0)), at: Size = 0
  put_decimal(edit out, edit at, value)
  put(edit out, edit at, " ")
  put_short_hex(edit out, edit at, value)
  put(edit out, edit at, " ")
  put_hex(edit out, edit at, value)
  expect out[..at] == "{value} {value.hex(1)} {value.hex(8)}".bytes
}

test "a prefix of any size is written" {
  (text, size) = ("abcdefghij".repeat(4), each(0..=40))
  var out = List.filled(50, u8(0)), at: Size = 1
  put_prefix(edit out, edit at, text, size)
  expect out[1..at] == text.bytes[..size]
}
