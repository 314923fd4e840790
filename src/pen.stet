// Writes text into bytes that are there already, which is several times as fast as growing a list.
// Each function writes at `at` and moves it on, and may overwrite up to `overrun` bytes after that.

pub const overrun = 32

pub inline fn put(edit out: [u8], edit at: Size, text: [u8]) {
  out[at..at + text.size].copy_from(text)
  at += text.size
}

// Writes the first `size` bytes of `text`, which has at least `overrun` bytes.
pub inline fn put_prefix(edit out: [u8], edit at: Size, text: [u8], size: Size) {
  if size > overrun { return put(edit out, edit at, text[..size]) }
  out[at..at + overrun].copy_from(text[..overrun])
  at += size
}

// Each item has the four digits of its index, with the first in the lowest byte.
const decimal_digits: List<u32> =
  List.filled_by(10_000, number => number.zero_pad(4).bytes.load_le32(0))

pub inline fn put_decimal(edit out: [u8], edit at: Size, number: Size) {
  if number >= 100_000_000 { return put(edit out, edit at, "{number}") }
  low = u64(decimal_digits[number % 10_000]) << 32
  put_trimmed(edit out, edit at, low | u64(decimal_digits[number / 10_000]))
}

// Writes eight digits.
pub inline fn put_hex(edit out: [u8], edit at: Size, number: u32) {
  out.store_le64(at, hex_digits(number))
  at += 8
}

pub inline fn put_short_hex(edit out: [u8], edit at: Size, number: u32) {
  put_trimmed(edit out, edit at, hex_digits(number))
}

// Leaves out leading zeros, unless that's the last digit.
inline fn put_trimmed(edit out: [u8], edit at: Size, digits: u64) {
  zeros = (digits ^ 0x0030_3030_3030_3030).trailing_zeros() / 8
  out.store_le64(at, digits >> (8 * zeros))
  at += 8 - zeros
}

const hex_pairs: List<u16> = List.filled_by(256, byte => byte.hex(2).bytes.load_le16(0))

inline fn hex_digits(number: u32) -> u64 {
  var digits: u64 = 0
  for k in 0..4 {
    digits |= u64(hex_pairs[(number >> (24 - 8 * k)) & 0xff]) << (16 * k)
  }

  digits
}
