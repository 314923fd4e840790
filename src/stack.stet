// Where a crashed program's stack was, and whichever registers are known. Its words stay in the
// dump.
import ./code_map { CodeMap, Pc }
import ./machine { stack_bottom, stack_top, word_size }

// A slot is a word's position in the stack. Slot 0 is at sp, so callers have higher slots.
pub type Stack {
  pub readonly word_count: Size,
  pub readonly sp: Int,
  pub readonly is_sp_given: Bool,
  pub pc: Pc? = none,
  pub fp: u32? = none,
}
  where stack_bottom <= sp < stack_top,
    sp % word_size == 0,
    word_count <= (stack_top - sp) / word_size

pub table Misfit | message: Str {
  empty          | "the stack is empty"
  unaligned      | "the stack's size and address have to be multiples of 4"
  out_of_range   | "the stack has to lie between 0x7f000000 and 0x80000000"
}

// Without sp, the dump is taken to end at the top of the machine's stack.
pub fn Stack.new(dump_size: Size, sp: u32? = none) -> Stack {
  address = if sp is some(given) { Int(given) } else { stack_top - dump_size }
  if dump_size == 0 { fail Misfit.empty }
  if address < stack_bottom or address + dump_size > stack_top { fail Misfit.out_of_range }
  if dump_size % word_size != 0 or address % word_size != 0 { fail Misfit.unaligned }
  Stack { word_count: dump_size / word_size, sp: address, is_sp_given: sp is not none }
}

pub fn Stack.address_of(self, slot: Size) -> Int { @sp + slot * word_size }

// The slot of the entry function's return address. It's past the last word if the dump is cut
// short.
pub fn Stack.base_slot(self) -> Size { (stack_top - @sp) / word_size - 1 }

// If so, the function that crashed has no frame yet: only its return address is on the stack.
pub inline fn Stack.crashed_in_enter(self, map: CodeMap) -> Bool {
  @pc is some(pc) and pc.function is some(function) and pc.address == map.start(function)
}

// Whether there's no room below sp for such a frame, apart from its return address.
pub fn Stack.overflows_in_enter(self, frame_words: Size) -> Bool {
  @sp - (frame_words - 1) * word_size < stack_bottom
}

// The base can't follow a call, since no call pushed it.
pub fn Stack.screened_words(self) -> Size { min(@word_count, @base_slot()) }

// Returns the slot of the return address of the frame that a frame link points to, if it points to
// a whole word of the stack, below the base.
pub fn Stack.slot_after_link(self, frame_link: u32) -> Size? {
  claim (result is not none) == (frame_link % 4 == 0 and @sp <= frame_link < 0x7fff_fffc)
  claim if result is some(slot) { @sp + 4 * (slot - 1) == frame_link }

  address = Int(frame_link) + word_size
  if address % word_size != 0 or not @sp < address < stack_top { return none }
  (address - @sp) / word_size
}
