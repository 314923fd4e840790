// Decodes and checks a few hundred neighboring functions, and keeps only what a trace needs of
// them. It accepts exactly what the plain loader does, but doesn't say what's wrong with the rest.
import arrays
import masks
import ./bit_positions
import ./layout { Layout, Malformed, piece_functions, size_bytes }
import ./machine { Op }
import ./source { Source }

// A function's name starts where the one before it ends.
pub data Function { name_end: Size, locals: u32, can_grow: Bool = false }

// This stands for a call through a pointer, where a function's number would be.
pub const through_pointer: u32 = 0xffff_ffff

const page_bytes = 256
const search_width = 32

// A function with more calls than this has its callees in a set.
const max_scanned_calls = 256

pub type Piece {
  start: u32,
  pub readonly functions: List<Function>,
  pub readonly max_locals: u32,
  names: List<u8>,

  // The calls are in order of address. Each has its callee, and the place in its page where it
  // ends.
  callees: List<u32> = [],
  call_ends: List<u8> = [],
  calls_before_page: List<u32> = [],
  many_callees: Set<(u32, u32)> = Set(),

  // The functions whose addresses this code takes, anywhere in the program.
  pub readonly taken: List<u32> = [],
}

pub inline fn Piece.name(self, index: Size) -> [u8] {
  @names[(if index == 0 { 0 } else { @functions[index - 1].name_end })..@functions[index].name_end]
}

// Returns what the call that ends at this address goes to. The address has to be in this piece.
pub inline fn Piece.callee_before(self, address: u32) -> u32? {
  offset = address - @start
  call = @calls_below(address)
  is_call =
    call < @calls_before_page[offset / page_bytes + 1] and @call_ends[call] == offset % page_bytes
  if is_call { @callees[call] } else { none }
}

// Whether the function at start..end has a call to `callee`, or else to `other_callee`.
pub inline fn Piece.has_call(self, start: u32, end: u32, callee: u32, other_callee: u32) -> Bool {
  callees = @callees[@calls_below(start)..@calls_below(end)]
  if callees.size > max_scanned_calls {
    return @many_callees.has((start, callee)) or @many_callees.has((start, other_callee))
  }

  callees.count(each => (each == callee) | (each == other_callee)) > 0
}

// Counts the calls that end below an address.
inline fn Piece.calls_below(self, address: u32) -> Size {
  offset = address - @start
  (page, place) = (offset / page_bytes, u8(offset % page_bytes))
  (first, end) = (Size(@calls_before_page[page]), Size(@calls_before_page[page + 1]))
  if end - first > search_width {
    return first + @call_ends[first..end].partition_point(each => each < place)
  }

  ends = @call_ends[first..first + search_width]
  lower = u64(masks.bitmask_x32(k => ends[k] < place))
  first + min((~lower).trailing_zeros(), end - first)
}

const block_bytes = 64

// Calls, jumps and the like are found for this much code, and then handled while it's in the cache.
const batch_bytes = 4096

// Decoding reads whole blocks, and a little past them.
const padding = 2 * block_bytes

// Once an instruction is known to start at a byte, its size is replaced with this.
const is_start: u8 = 0

pub simd fn Piece.decode(file: Source, layout: Layout, number: Size) -> Piece {
  first = number * piece_functions
  starts = layout.starts_of(first, min(first + piece_functions, layout.function_count))
  record_bytes = layout.piece_offsets[number + 1] - layout.piece_offsets[number]
  var code = List.filled(record_bytes + padding, u8(0))
  file.read_at(layout.piece_offsets[number], edit code[..record_bytes])

  var piece = Piece.unpack(edit code, record_bytes, starts)
  code_size = Size(starts[starts.size - 1] - piece.start)
  var marks = instruction_sizes(code[..code_size + padding])
  mark_instructions(edit marks, starts)
  check_ends(edit code, marks, starts)
  piece.scan(Listing { layout, first, code, marks, code_size })
  piece.index_many_callees(starts)
  piece
}

// Takes the names out of the functions' records, and moves their code together at the front.
inline fn Piece.unpack(edit bytes: [u8], record_bytes: Size, starts: [u32]) -> Piece {
  var names = List<u8>(), functions = List<Function>(), offset: Size = 0
  functions.reserve_exact(starts.size - 1)
  names.reserve_exact(
    record_bytes - (starts[starts.size - 1] - starts[0]) - 2 * size_bytes * (starts.size - 1)
  )
  for index in 0..starts.size - 1 {
    // The sizes are checked again, since the file may have changed since it was laid out.
    code_size = Size(starts[index + 1] - starts[index])
    name_size = bytes.load_le64(offset)
    if name_size > record_bytes - offset - 2 * size_bytes - code_size { fail Malformed {} }
    name = bytes[offset + size_bytes..][..Int(name_size)]
    if name.is_empty() or name[0].is_digit() { fail Malformed {} }
    names.extend(name)

    offset += 2 * size_bytes + name.size
    if bytes.load_le64(offset - size_bytes) != code_size { fail Malformed {} }
    if bytes[offset] != opcode(:enter) { fail Malformed {} }
    functions.push(Function { name_end: names.size, locals: bytes.load_le32(offset + 1) })
    bytes.copy_items(offset, starts[index] - starts[0], code_size)
    offset += code_size
  }

  if names.count(c => not (c.is_letter() | c.is_digit() | (c == '_'))) > 0 { fail Malformed {} }
  var max_locals: u32 = 0
  for function in functions { max_locals = max(max_locals, function.locals) }
  Piece { start: starts[0], functions, max_locals, names }
}

inline fn opcode(op: Op) -> u8 { u8(Int(op)) }

// An unknown opcode gets a size too, and is refused later.
const sizes_by_opcode: [u8; 16] = arrays.filled_by(i => u8(Op.all.get(i)?.size() else 1))

// For each byte, the size of the instruction that would start there.
inline fn instruction_sizes(code: [u8]) -> List<u8> { code.map(byte => sizes_by_opcode[byte & 15]) }

// Each step has to wait for the one before it, so four stretches of functions go side by side.
inline fn mark_instructions(edit marks: [u8], starts: [u32]) {
  (a_end, b_end, c_end, d_end) =
    (quarter_end(starts, 1), quarter_end(starts, 2), quarter_end(starts, 3), quarter_end(starts, 4))
  var a: Size = 0, b = a_end, c = b_end, d = c_end
  edit all = marks[..d_end]
  while a < a_end and b < b_end and c < c_end and d < d_end {
    a += replace(edit all[a], is_start)
    b += replace(edit all[b], is_start)
    c += replace(edit all[c], is_start)
    d += replace(edit all[d], is_start)
  }

  while a < a_end { a += replace(edit all[a], is_start) }
  while b < b_end { b += replace(edit all[b], is_start) }
  while c < c_end { c += replace(edit all[c], is_start) }
  while d < d_end { d += replace(edit all[d], is_start) }
}

inline fn quarter_end(starts: [u32], quarters: Size) -> Size {
  starts[quarters * (starts.size - 1) / 4] - starts[0]
}

// If each function ends with a whole `ret`, `trap` or `jump`, then the next was decoded from its
// start. Its `enter` is then disguised, so that any `enter` that's left is a misplaced one.
inline fn check_ends(edit code: [u8], marks: [u8], starts: [u32]) {
  for index in 0..starts.size - 1 {
    end = Size(starts[index + 1] - starts[0])
    (last, jump) = (end - 1, end - Op.jump.size())
    stops =
      (marks[last] == is_start) & ((code[last] == opcode(:ret)) | (code[last] == opcode(:trap)))
    if not (stops | ((marks[jump] == is_start) & (code[jump] == opcode(:jump)))) {
      fail Malformed {}
    }

    code[starts[index] - starts[0]] = opcode(:add)
  }
}

// The code of a piece whose first function is `first`, with a mark where each instruction starts.
data Listing { layout: read Layout, first: Size, code: [u8], marks: [u8], code_size: Size }

// Finds the instructions that matter a block at a time, and passes over the rest.
inline fn Piece.scan(edit self, listing: Listing) {
  Listing { layout, code, marks, code_size, .. } = listing
  top_byte = u8(layout.code_end() >> 24)
  var calls = [u32(0); batch_bytes + block_bytes], jumps = copy calls, sets = copy calls
  var callees = List<u32>(), call_ends = List<u8>()
  @calls_before_page = List.filled(code_size / page_bytes + 2, u32(0))
  for batch in 0..code_size by batch_bytes {
    var call_count: Size = 0, jump_count: Size = 0, set_count: Size = 0
    for at in batch..min(batch + batch_bytes, code_size) by block_bytes {
      ops = code[at..at + padding]
      block = marks[at..at + block_bytes]
      starts = masks.bitmask_x64(k => block[k] == is_start)
      is_call = masks.bitmask_x64(k => ops[k] | 1 == opcode(:callr))
      is_jump = masks.bitmask_x64(k => ops[k] | 1 == opcode(:jz))

      // The high half of a `set`'s operand rules out most numbers that aren't in the code.
      may_take = masks.bitmask_x64(k => {
        (ops[k] == opcode(:set)) & (ops[k + 5] <= top_byte) & (ops[k + 4] | ops[k + 5] != 0)
      })

      call_count = bit_positions.append(edit calls, call_count, u32(at), starts & is_call, 5)
      jump_count = bit_positions.append(edit jumps, jump_count, u32(at), starts & is_jump, 3)
      set_count = bit_positions.append(edit sets, set_count, u32(at), starts & may_take, 2)

      var rare = starts & masks.bitmask_x64(k => {
        (ops[k] == opcode(:enter)) | (ops[k] == opcode(:grow)) | (ops[k] >= u8(Op.all.size))
      })

      while rare != 0 {
        offset = at + masks.first_set_bit(rare)
        rare = masks.clear_first_set_bit(rare)
        if code[offset] != opcode(:grow) { fail Malformed {} }
        @functions[@function_of(layout, offset) - listing.first].can_grow = true
      }
    }

    @add_calls(listing, calls[..call_count], edit callees, edit call_ends)
    @check_jumps(listing, jumps[..jump_count])
    for offset in sets[..set_count] {
      if layout.function_starting_at(code.load_le32(offset + 2)) is some(taken) {
        @taken.push(taken)
      }
    }
  }

  var latest: u32 = 0
  for edit count in @calls_before_page {
    latest = max(latest, count)
    count = latest
  }

  call_ends.grow_by(search_width, 0)
  (@callees, @call_ends) = (callees[..].list(), call_ends[..].list())
}

inline fn Piece.function_of(self, layout: Layout, offset: Size) -> u32 {
  layout.function_at(u32(@start + offset)) else panic("a piece is inside the code")
}

inline fn Piece.add_calls(
  edit self,
  listing: Listing,
  offsets: [u32],
  edit callees: List<u32>,
  edit call_ends: List<u8>,
) {
  first = callees.size
  callees.grow_by(offsets.size, 0)
  call_ends.grow_by(offsets.size, 0)
  edit new_callees = callees[first..][..offsets.size]
  edit new_ends = call_ends[first..][..offsets.size]
  edit pages = @calls_before_page[..]
  for index, offset in offsets {
    // Both kinds of call take the same steps, since a branch between them would be mispredicted.
    instruction = listing.code[offset..offset + 5]
    is_pointer = u32(instruction[0] == opcode(:callr))
    pointer_mask = through_pointer * is_pointer
    target = (instruction.load_le32(1) & ~pointer_mask) | (@start & pointer_mask)
    callee = listing.layout.function_starting_at(target) else fail Malformed {}
    end = offset + 5 - 3 * is_pointer
    new_callees[index] = callee | pointer_mask
    new_ends[index] = u8(end % page_bytes)
    pages[end / page_bytes + 1] = u32(first + index + 1)
  }
}

inline fn Piece.check_jumps(self, listing: Listing, offsets: [u32]) {
  for offset in offsets {
    function = @function_of(listing.layout, offset)
    target = listing.code.load_le32(offset + 1 + Int(listing.code[offset] == opcode(:jz)))
    is_inside = listing.layout.start(function) < target < listing.layout.start(function + 1)
    if not is_inside or listing.marks[target - @start] != is_start { fail Malformed {} }
  }
}

inline fn Piece.index_many_callees(edit self, starts: [u32]) {
  for index in 0..starts.size - 1 {
    (start, end) = (starts[index], starts[index + 1])
    if end - start <= max_scanned_calls * Op.callr.size() { continue }
    (first, last) = (@calls_below(start), @calls_below(end))
    if last - first <= max_scanned_calls { continue }
    for call in first..last { @many_callees.add((start, @callees[call])) }
  }
}
