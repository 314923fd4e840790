// Looks for a sign that a dump stops short of the top of the stack, when no sp says where it lies.
import ./code_map { CodeMap }
import ./machine { frame_overhead, stack_bottom, stack_top, word_size }
import ./source { Source }
import ./stack { Stack }

// A whole, undamaged stack has neither.
pub type Sign = low_fp(u32) | nonzero_last_word

pub fn find_sign(map: CodeMap, stack: Stack, dump: Source) -> Sign? {
  if stack.is_sp_given { return none }

  // A cut moves the dump's supposed start up, toward fp or past it.
  lowest_fp = stack.address_of(reserved_words(map, stack))
  if stack.fp is some(fp) and stack_bottom <= fp < stack_top and fp < lowest_fp {
    return :low_fp(fp)
  }

  last_word = dump.read(dump.size() - word_size, word_size).load_le32(0)
  if last_word != 0 { :nonzero_last_word } else { none }
}

// The words that are known to lie between sp and fp, since the `enter` before pc reserved them.
fn reserved_words(map: CodeMap, stack: Stack) -> Size {
  function = stack.pc?.function else return 0
  if stack.crashed_in_enter(map) { 0 } else { map.frame_words(function) - frame_overhead }
}
