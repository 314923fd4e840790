test "hexadecimal digits are the library's" (number: u32, shift: u8) {
  value = number >> (shift % 32)
  expect hex_digits(value).be_bytes()[..] == value.hex(8).bytes
}
