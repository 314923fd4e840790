// Finds the words of a stack that directly follow a call instruction.
import ./machine { code_start, word_size }
import ./program { Call, Program }
import ./stack { Stack }

// A word that may be a return address. Its call is a position in Program.calls.
pub data Candidate { slot: u32, call: u32 }

const block_words = 32

// Returns the candidates in order of slot. The base isn't one, since no call pushed it.
pub fn screen(program: Program, stack: Stack) -> List<Candidate> {
  word_count = min(stack.word_count(), stack.base_slot())
  scan(stack.bytes[..word_count * word_size], CallIndex(program.calls))
}

// Most words don't point into the code at all, so a vector test rules them out a block at a time.
simd fn scan(bytes: [u8], index: CallIndex) -> List<Candidate> {
  word_count = bytes.size / word_size
  code_size = u32(index.groups.size * 64)
  var candidates = List<Candidate>(), first: Size = 0
  while first < word_count {
    var suspects = if first + block_words <= word_count {
      words_in_code(bytes[first * word_size..], code_size)
    } else {
      (u32(1) << (word_count - first)) - 1
    }

    while suspects != 0 {
      slot = first + suspects.trailing_zeros()
      suspects &= suspects - 1
      if index.call_before(bytes.load_le32(slot * word_size)) is some(call) {
        candidates.push(Candidate { slot: u32(slot), call })
      }
    }

    first += block_words
  }

  candidates
}

// Returns a bit for each word of the block. An address below the code wraps to a large offset.
inline fn words_in_code(block: [u8], code_size: u32) -> u32 {
  require block.size >= block_words * word_size

  var found: u32 = 0
  for k in 0..block_words {
    found |= if block.load_le32(k * word_size) -% code_start < code_size { u32(1) << k } else { 0 }
  }

  found
}

// A bit for each address in the code, which is set if a call ends there. Counting the set bits
// below it gives the call's position, so a lookup reads one group, and the index takes a quarter as
// much memory as the code.
type CallIndex { groups: List<Group> }
data Group { bits: u64 = 0, first_call: u32 = 0 }

fn CallIndex.new(calls: [Call]) -> CallIndex {
  var groups = List<Group>()
  for position, call in calls {
    offset = Int(call.return_address) - code_start
    groups.grow_to(offset / 64 + 1, Group { first_call: u32(position) })
    groups[offset / 64].bits |= u64(1) << (offset % 64)
  }

  CallIndex { groups }
}

inline fn CallIndex.call_before(self, address: u32) -> u32? {
  offset = Int(address -% code_start)
  group = try @groups.get(offset / 64)
  bit = u64(1) << (offset % 64)
  if group.bits & bit == 0 { return none }
  group.first_call + u32((group.bits & (bit - 1)).count_ones())
}
