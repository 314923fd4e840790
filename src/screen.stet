// Finds the words of a stack that directly follow a call instruction.
import masks
import cpu/simd512
import ./bit_positions
import ./code_map { Call, CodeMap }
import ./machine { code_start, word_size }
import ./meaning
import ./source { Source }
import ./stack { Stack }

// A word that may be a return address. The frame link is the word below it, or else fp.
pub data Candidate { slot: u32, address: u32, frame_link: u32, call: Call }

const row_words = 64

// Returns the candidates in slots first..end, in order.
pub simd fn screen(
  map: CodeMap,
  stack: Stack,
  dump: Source,
  first: Size,
  end: Size,
) -> List<Candidate> {
  require first <= end <= stack.screened_words()
  claim if succeeds {
    every found in result {
      found.slot < end and map.is_real_call(found.address, found.call)
    }
  }

  claim every contents: List<u8> {
    if succeeds and dump.holds(contents) {
      every found in result {
        meaning.has_word(contents, found.slot * word_size, found.address)
      }
    }
  }

  candidates_in(map, read_words(stack, dump, first, end), first, end - first)
}

// These begin with the word below the first, and end with zeros, which aren't in the code.
inline fn read_words(stack: Stack, dump: Source, first: Size, end: Size) -> List<u8> {
  require first <= end <= machine.stack_words
  claim if succeeds {
    result.size == (1 + (end - first).round_up(row_words)) * word_size
  }

  claim every contents: List<u8> {
    if succeeds and dump.holds(contents) {
      every slot in first..end {
        meaning.has_word(
          contents,
          slot * word_size,
          result.load_le32((slot - first + 1) * word_size),
        )
      }
    }
  }

  count = end - first
  var bytes = List.filled((1 + count.round_up(row_words)) * word_size, u8(0))
  if first == 0 and stack.fp is some(fp) { bytes.store_le32(0, fp) }
  skipped = Int(first == 0)
  dump.read_at(
    (first - 1 + skipped) * word_size,
    edit bytes[skipped * word_size..(1 + count) * word_size],
  )
  bytes
}

inline fn candidates_in(map: CodeMap, bytes: [u8], first: Size, count: Size) -> List<Candidate> {
  require bytes.size % (row_words * word_size) == word_size, bytes.size < 1 << 32
  claim every found in result { is_found(map, bytes, first, count, found) }

  suspects = words_in_code(bytes[word_size..], map.layout.code_end() - code_start)
  addresses = suspects.map(index => bytes.load_le32((Int(index) + 1) * word_size))
  var candidates = List<Candidate>()
  candidates.reserve_exact(suspects.size)
  map.each_call(addresses, (k, call) => {
    invariant every found in candidates { is_found(map, bytes, first, count, found) }

    if suspects[k] >= count { panic("the padding isn't in the code") }
    frame_link = bytes.load_le32(Int(suspects[k]) * word_size)
    candidates.push(Candidate {
      slot: u32(first + suspects[k]),
      address: addresses[k],
      frame_link,
      call,
    })
  })

  candidates
}

spec fn is_found(map: CodeMap, bytes: [u8], first: Int, count: Int, found: Candidate) -> Bool {
  first <= found.slot < first + count
    and meaning.has_word(bytes, (found.slot - first + 1) * word_size, found.address)
    and map.is_real_call(found.address, found.call)
}

// Most words don't point into the code at all, so a vector test rules them out a row at a time. An
// address below the code wraps to a large offset.
simd fn words_in_code(bytes: [u8], code_size: u32) -> List<u32> {
  proved require bytes.size % (row_words * word_size) == 0 and bytes.size < 1 << 32
  proved require code_size < 1 << 31
  claim every index in result { is_in_code(bytes, index, code_size) }

  simd512.enable()

  var found = List<u32>(), count: Size = 0
  found.reserve_exact(bytes.size / word_size + 1024 + 2 * row_words)
  for first in 0..bytes.size / word_size by row_words {
    invariant count <= found.size and every i in 0..count { is_in_code(bytes, found[i], code_size) }

    if found.size < count + 2 * row_words { found.grow_by(1024, 0) }
    row = bytes[first * word_size..][..row_words * word_size]
    in_code = masks.bitmask_x64(k => row.load_le32(k * word_size) -% code_start < code_size)
    count = bit_positions.append(edit found, count, first, in_code, 12)
  }

  found.truncate(count)
  found
}

spec fn is_in_code(bytes: [u8], index: Int, code_size: Int) -> Bool {
  0 <= index < bytes.size / word_size
    and code_start <= bytes.load_le32(index * word_size) < code_start + code_size
}
