// What a trace needs to know of a few hundred neighboring functions. They're numbered from 0 here,
// except as callees.
import masks
import ./layout { no_function }
import ./pen

// This stands for a call through a pointer, where a function's number would be.
pub const through_pointer: u32 = no_function

pub const page_bytes = 256
pub const search_width = 32

// A function with more calls than this has its callees in a set.
pub const max_scanned_calls = 256

pub data Piece {
  start: u32,

  // Only proofs keep its stretch of the image, the code in that, and where each record is there.
  image: ProofOnly<List<u8>> = proof_only([]),
  code: ProofOnly<List<u8>> = proof_only([]),
  records: ProofOnly<List<Size>> = proof_only([]),

  // How many words each function's `enter` reserves.
  locals: List<u32> = [],

  // The offset of each `grow`, and the operands of `set` that may be the addresses of functions.
  grows_at: List<u32> = [],
  operands: List<u32> = [],

  // Each name lies between two bounds, and `pen.overrun` more bytes follow the last.
  names: List<u8> = [],
  name_bounds: List<Size> = [],

  // The calls are in order of address. Each has its callee, and the place in its page where it
  // ends. Those are followed by `search_width` more bytes.
  callees: List<u32> = [],
  call_ends: List<u8> = [],
  calls_before_page: List<u32> = [],
  ends: ProofOnly<List<u32>> = proof_only([]),

  // The start and end of a function, and one of its callees.
  many_callees: Set<(u32, u32, u32)> = Set(),
}

pub spec fn Piece.has_names(self, count: Int) -> Bool {
  are_bounds(@name_bounds, count, @names.size - pen.overrun)
}

pub spec fn are_bounds(bounds: [Size], count: Int, limit: Int) -> Bool {
  bounds.size == count + 1
    and (every i in 0..bounds.size { bounds[i] <= limit })
    and every i in 0..count { bounds[i] <= bounds[i + 1] }
}

// Whether its tables find the calls that `ends` lists, in this much code.
pub spec fn Piece.is_indexed(self, code_size: Int) -> Bool {
  @callees.size == @ends.size
    and @call_ends.size == @ends.size + search_width
    and @calls_before_page.size == code_size / page_bytes + 2
    and rise(@ends)
    and (every i in 0..@ends.size { @call_ends[i] == @ends[i] % page_bytes })
    and every p in 0..@calls_before_page.size {
      is_rank(@ends, p * page_bytes, @calls_before_page[p])
    }
}

pub spec fn rise(offsets: [u32]) -> Bool {
  every j in 0..offsets.size {
    every i in 0..j { offsets[i] < offsets[j] }
  }
}

// Whether just the first `count` offsets are below the limit.
pub spec fn is_rank(offsets: [u32], limit: Int, count: Int) -> Bool {
  0 <= count <= offsets.size and every i in 0..offsets.size { (i < count) == (offsets[i] < limit) }
}

// Whether its tables reach this address.
pub spec fn Piece.covers(self, address: Int) -> Bool {
  last_offset = (@calls_before_page.size - 1) * page_bytes - 1
  @start <= address <= @start + last_offset and @is_indexed(last_offset)
}

// Whether it lists a call to `callee` that ends in start..end.
pub spec fn Piece.lists_call(self, start: Int, end: Int, callee: u32) -> Bool {
  any i in 0..min(@ends.size, @callees.size) {
    start <= @start + @ends[i] < end and @callees[i] == callee
  }
}

pub spec fn Piece.has_true_set(self) -> Bool {
  every entry in @many_callees { @lists_call(entry.0, entry.1, entry.2) }
}

// Returns all the names from this one on, and its size.
pub inline fn Piece.padded_name(self, index: u8) -> ([u8], Size) {
  bounds = @name_bounds[index..Int(index) + 2]
  (@names[bounds[0]..], bounds[1] - bounds[0])
}

// Returns the position of the call that ends at this address, which has to be in this piece.
pub inline fn Piece.call_before(self, address: u32) -> u32? {
  proved require @covers(address)
  claim never panics
  claim if result is some(call) {
    call < @ends.size and @start + @ends[call] == address
  } else {
    every i in 0..@ends.size { @start + @ends[i] != address }
  }

  offset = address - @start
  (call, page_end) = @search(offset)
  if call < page_end and @call_ends[call] == offset % page_bytes { u32(call) } else { none }
}

pub inline fn Piece.prefetch_call(self, address: u32) {
  proved require @covers(address)
  claim never panics

  first = Int(@calls_before_page[(address - @start) / page_bytes])
  @call_ends.prefetch(first)
  @call_ends.prefetch(first + search_width - 1)
}

// Whether the function at start..end has a call to `callee`, or else to `other_callee`.
pub inline fn Piece.has_call(self, start: u32, end: u32, callee: u32, other_callee: u32) -> Bool {
  proved require @start <= start <= end and @covers(end) and @has_true_set()
  claim never panics
  claim if result {
    @lists_call(start, end, callee) or @lists_call(start, end, other_callee)
  }

  callees = @callees_in(start, end)
  if callees.size > max_scanned_calls {
    return @many_callees.has((start, end, callee)) or @many_callees.has((start, end, other_callee))
  }

  callees.count(each => (each == callee) | (each == other_callee)) > 0
}

pub inline fn Piece.callees_in(self, start: u32, end: u32) -> [u32] {
  proved require @start <= start <= end and @covers(end)
  claim never panics
  claim result.size <= end - start
  claim every callee in result { @lists_call(start, end, callee) }

  (first, last) = (@search(start - @start).0, @search(end - @start).0)
  prove every i in first..last { @start + @ends[i] >= start + (i - first) }
  @callees[first..last]
}

// Counts the calls that end below an offset, and those that end below the next page.
inline fn Piece.search(self, offset: u32) -> (Size, Size) {
  proved require @covers(@start + offset)
  claim never panics
  claim is_rank(@ends, offset, result.0)
  claim is_rank(@ends, (offset / page_bytes + 1) * page_bytes, result.1)

  (page, place) = (offset / page_bytes, u8(offset % page_bytes))
  (end, first) = (Size(@calls_before_page[page + 1]), Size(@calls_before_page[page]))
  if end - first > search_width {
    return (first + @call_ends[first..end].partition_point(each => each < place), end)
  }

  ends = @call_ends[first..first + search_width]
  passed = masks.bitmask_x32(k => ends[k] >= place).trailing_zeros()
  (min(first + passed, end), end)
}
