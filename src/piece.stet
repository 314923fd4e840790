// What a trace needs to know of a few hundred neighboring functions. They're numbered from 0 here,
// except as callees.
import masks
import ./layout { no_function }

// This stands for a call through a pointer, where a function's number would be.
pub const through_pointer: u32 = no_function

pub const page_bytes = 256
pub const search_width = 32

// A function with more calls than this has its callees in a set.
pub const max_scanned_calls = 256

pub data Piece {
  start: u32,

  // Each name lies between two bounds, and `pen.overrun` more bytes follow the last.
  names: List<u8> = [],
  name_bounds: List<Size> = [],

  // The calls are in order of address. Each has its callee, and the place in its page where it
  // ends. Those are followed by `search_width` more bytes.
  callees: List<u32> = [],
  call_ends: List<u8> = [],
  calls_before_page: List<u32> = [],
  many_callees: Set<(u32, u32)> = Set(),
}

// Returns all the names from this one on, and its size.
pub inline fn Piece.padded_name(self, index: u8) -> ([u8], Size) {
  bounds = @name_bounds[index..Int(index) + 2]
  (@names[bounds[0]..], bounds[1] - bounds[0])
}

// Returns the position of the call that ends at this address, which has to be in this piece.
pub inline fn Piece.call_before(self, address: u32) -> u32? {
  offset = address - @start
  (call, page_end) = @search(offset)
  if call < page_end and @call_ends[call] == offset % page_bytes { u32(call) } else { none }
}

pub inline fn Piece.prefetch_call(self, address: u32) {
  first = Int(@calls_before_page[(address - @start) / page_bytes])
  @call_ends.prefetch(first)
  @call_ends.prefetch(first + search_width - 1)
}

// Whether the function at start..end has a call to `callee`, or else to `other_callee`.
pub inline fn Piece.has_call(self, start: u32, end: u32, callee: u32, other_callee: u32) -> Bool {
  callees = @callees_in(start, end)
  if callees.size > max_scanned_calls {
    return @many_callees.has((start, callee)) or @many_callees.has((start, other_callee))
  }

  callees.count(each => (each == callee) | (each == other_callee)) > 0
}

pub inline fn Piece.callees_in(self, start: u32, end: u32) -> [u32] {
  @callees[@search(start - @start).0..@search(end - @start).0]
}

// Counts the calls that end below an offset, and those that end below the next page.
inline fn Piece.search(self, offset: u32) -> (Size, Size) {
  (page, place) = (offset / page_bytes, u8(offset % page_bytes))
  (end, first) = (Size(@calls_before_page[page + 1]), Size(@calls_before_page[page]))
  if end - first > search_width {
    return (first + @call_ends[first..end].partition_point(each => each < place), end)
  }

  ends = @call_ends[first..first + search_width]
  passed = masks.bitmask_x32(k => ends[k] >= place).trailing_zeros()
  (min(first + passed, end), end)
}
