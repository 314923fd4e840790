// Finds the words of a stack that directly follow a call instruction.
import masks
import ./bit_positions
import ./code_map { Call, CodeMap }
import ./machine { code_start, word_size }
import ./source { Source }
import ./stack { Stack }

// A word that may be a return address. The frame link is the word below it, or else fp.
pub data Candidate { slot: u32, address: u32, frame_link: u32, call: Call }

const row_words = 64

// Returns the candidates in slots first..end, in order.
pub simd fn screen(
  map: CodeMap,
  stack: Stack,
  dump: Source,
  first: Size,
  end: Size,
) -> List<Candidate> {
  require first <= end <= stack.screened_words()

  // These begin with the word below the first, and end with zeros, which aren't in the code.
  count = end - first
  var bytes = List.filled((1 + count.round_up(row_words)) * word_size, u8(0))
  if first == 0 {
    if stack.fp is some(fp) { bytes.store_le32(0, fp) }
    dump.read_at(0, edit bytes[word_size..(1 + count) * word_size])
  } else {
    dump.read_at((first - 1) * word_size, edit bytes[..(1 + count) * word_size])
  }

  suspects = words_in_code(bytes[word_size..], map.layout.code_end() - code_start)
  var candidates = List<Candidate>()
  candidates.reserve_exact(suspects.size)
  for index in suspects {
    pair = bytes[index * word_size..][..2 * word_size]
    address = pair.load_le32(word_size)
    call = map.call_before(address) else continue
    candidates.push(Candidate {
      slot: u32(first + index),
      address,
      frame_link: pair.load_le32(0),
      call,
    })
  }

  candidates
}

// Most words don't point into the code at all, so a vector test rules them out a row at a time. An
// address below the code wraps to a large offset.
inline fn words_in_code(bytes: [u8], code_size: u32) -> List<u32> {
  var found = List<u32>(), count: Size = 0
  for first in 0..bytes.size / word_size by row_words {
    if found.size < count + 2 * row_words { found.grow_by(1024, 0) }
    row = bytes[first * word_size..][..row_words * word_size]
    in_code = masks.bitmask_x64(k => row.load_le32(k * word_size) -% code_start < code_size)
    count = bit_positions.append(edit found, count, first, in_code, 12)
  }

  found.truncate(count)
  found
}
