// The limits that README.md gives for the warning. report.tests tries it on random crashes.
import ./emulator
import ./inputs { Inputs }
import ./plain/stack as plain
import ./samples

// Runs the program, and looks at its dump with the true registers.
fn sign_after(listing: Str, lost_words: Size) -> Sign? {
  loaded = samples.load(listing)
  :crashed(_, written) = emulator.run(loaded, 100) else panic("it crashes")
  var kept = plain.Stack(written.bytes[..written.bytes.size - 4 * lost_words])
  (kept.pc, kept.fp) = (written.pc, written.fp)
  Inputs { map, stack, dump } = Inputs(loaded, kept)
  find_sign(map, stack, dump)
}

test "a cut is missed if the frame grew by as much, and the last word is 0" {
  listing = "fn main, enter 4, set r0 2, grow r0, trap"
  expect sign_after(listing, 2) is none
  expect sign_after(listing, 3) == :low_fp(0x7fff_fff8)
}

test "a smashed base is taken for a cut" {
  expect sign_after("fn main, enter 0, set r0 1, store r0 1, trap", 0) == :nonzero_last_word
}

test "an fp that came from a smashed link is taken for a cut" {
  listing = "fn main, enter 0, call f, trap, fn f, enter 0, set r0 0x7f000000, store r0 0, ret"
  expect sign_after(listing, 0) == :low_fp(0x7f00_0000)
}

test "an overflow in the largest `enter` isn't taken for a cut" {
  expect sign_after("fn main, enter 0xffffffff, ret", 0) is none
  expect sign_after("fn main, enter 0, call f, ret, fn f, enter 0xffffffff, ret", 0) is none
}
