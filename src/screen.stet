// Finds the words of a stack that directly follow a call instruction.
import ./machine { code_start, word_size }
import ./code_map { Call, CodeMap }
import ./stack { Stack }

// A word that may be a return address.
pub data Candidate { slot: u32, address: u32, call: Call }

const block_words = 32

// Returns the candidates in order of slot. The base isn't one, since no call pushed it.
pub fn screen(map: CodeMap, stack: Stack) -> List<Candidate> {
  word_count = min(stack.word_count(), stack.base_slot())
  scan(stack.bytes[..word_count * word_size], map)
}

// Most words don't point into the code at all, so a vector test rules them out a block at a time.
simd fn scan(bytes: [u8], map: CodeMap) -> List<Candidate> {
  word_count = bytes.size / word_size
  code_size = map.layout.code_end() - code_start
  var candidates = List<Candidate>(), first: Size = 0
  while first < word_count {
    var suspects = if first + block_words <= word_count {
      words_in_code(bytes[first * word_size..], code_size)
    } else {
      (u32(1) << (word_count - first)) - 1
    }

    while suspects != 0 {
      slot = first + suspects.trailing_zeros()
      suspects &= suspects - 1
      address = bytes.load_le32(slot * word_size)
      if map.call_before(address) is some(call) {
        candidates.push(Candidate { slot: u32(slot), address, call })
      }
    }

    first += block_words
  }

  candidates
}

// Returns a bit for each word of the block. An address below the code wraps to a large offset.
inline fn words_in_code(block: [u8], code_size: u32) -> u32 {
  require block.size >= block_words * word_size

  var found: u32 = 0
  for k in 0..block_words {
    found |= if block.load_le32(k * word_size) -% code_start < code_size { u32(1) << k } else { 0 }
  }

  found
}
