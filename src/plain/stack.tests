// What's left of a crashed program: its raw stack, and whichever registers are known.
import ../machine { stack_bottom, stack_top, word_size }

// A slot is a word's position in the stack. Slot 0 is at sp, so callers have higher slots.
pub type Stack {
  pub readonly bytes: List<u8>,
  pub readonly sp: Int,
  pub readonly is_sp_given: Bool,
  pub pc: u32? = none,
  pub fp: u32? = none,
} where stack_bottom <= sp < stack_top, sp % word_size == 0, bytes.size <= stack_top - sp

pub table Misfit | message: Str {
  empty          | "the stack is empty"
  unaligned      | "the stack's size and address have to be multiples of 4"
  out_of_range   | "the stack has to lie between 0x7f000000 and 0x80000000"
}

// Without sp, the bytes are taken to end at the top of the machine's stack.
pub fn Stack.new(take bytes: List<u8>, sp: u32? = none) -> Stack {
  address = if sp is some(given) { Int(given) } else { stack_top - bytes.size }
  if bytes.is_empty() { fail Misfit.empty }
  if address < stack_bottom or address + bytes.size > stack_top { fail Misfit.out_of_range }
  if bytes.size % word_size != 0 or address % word_size != 0 { fail Misfit.unaligned }
  Stack { bytes, sp: address, is_sp_given: sp is not none }
}

pub fn Stack.word_count(self) -> Size { @bytes.size / word_size }
pub fn Stack.word(self, slot: Size) -> u32 { @bytes.load_le32(slot * word_size) }
pub fn Stack.address_of(self, slot: Size) -> Int { @sp + slot * word_size }

// The slot of the entry function's return address. It's past the last word if the dump is cut
// short.
pub fn Stack.base_slot(self) -> Size { (stack_top - @sp) / word_size - 1 }

// Returns the slot of the return address of the frame that a frame link points to, if it points to
// a whole word of the stack, below the base.
pub fn Stack.slot_after_link(self, frame_link: u32) -> Size? {
  address = Int(frame_link) + word_size
  if address % word_size != 0 or not @sp < address < stack_top { return none }
  (address - @sp) / word_size
}
