// Decodes and checks a piece of an image. It accepts exactly what the plain loader does, but
// doesn't say what's wrong with the rest.
part proofs/marks, proofs/scan

import masks
import cpu/simd512
import ./bit_positions
import ./layout {
  Layout, Malformed, are_starts, max_image_bytes, no_function, piece_functions, size_bytes,
}
import ./machine { Op }
import ./meaning { is_record }
import ./pen
import ./piece { Piece, max_scanned_calls, page_bytes, search_width, through_pointer }
import ./source { Source }
import ./walk { is_reached, step_at }

const block_bytes = 64

// Calls, jumps and the like are found for this much code, and then handled while it's in the cache.
const batch_bytes = 4096
const batch_room = batch_bytes + block_bytes

// Decoding reads whole blocks, and a little past them.
const padding = 2 * page_bytes

// Once an instruction is known to start at a byte, its size is replaced with this.
const is_start: u8 = 0
const not_start: u8 = 1

// Its buffers serve for one piece after another.
pub type Decoder { code: List<u8> = [], marks: List<u8> = [], scan: Scan = Scan {} }

// Sizes are rounded up to this, so that each decoder can reuse the memory of the last.
const usual_piece_bytes = 1 << 16

pub fn Decoder.new() -> Decoder {
  var fresh = Decoder {}
  fresh.scan.calls.targets.reserve_exact(usual_piece_bytes / 16)
  fresh.scan.calls.places.reserve_exact(usual_piece_bytes / 16)
  fresh
}

pub simd fn Decoder.decode(edit self, file: Source, layout: Layout, number: Size) -> Piece {
  proved require number < layout.piece_offsets.size - 1 and layout.divides(file.size())
  claim never panics
  claim if succeeds { is_decoded(result, layout, number) }
  claim every contents: List<u8> {
    if succeeds and file.holds(contents) { is_read_from(result, contents, layout, number) }
  }

  record_bytes = layout.piece_offsets[number + 1] - layout.piece_offsets[number]
  room = (record_bytes + padding).round_up(usual_piece_bytes)
  @code.grow_to(room, 0)
  @marks.grow_to(room, 0)
  file.read_at(layout.piece_offsets[number], edit @code[..record_bytes])
  @decode_records(record_bytes, layout, number)
}

inline fn Decoder.decode_records(
  edit self,
  record_bytes: Size,
  layout: Layout,
  number: Size,
) -> Piece {
  proved require number < layout.piece_offsets.size - 1 and record_bytes <= max_image_bytes
  proved require record_bytes + padding <= min(@code.size, @marks.size)
  claim never panics
  claim if succeeds {
    is_decoded(result, layout, number) and result.image == (old @code)[..record_bytes]
  }

  first = number * piece_functions
  starts = layout.starts_of(first, min(first + piece_functions, layout.function_count))
  end = Size(starts[starts.size - 1] - starts[0]) + padding
  spec image = @code[..record_bytes]
  var decoded = unpack(edit @code[..record_bytes], starts)
  (decoded.image, decoded.code) = (proof_only(image), proof_only(@code[..end]))
  proof padding_changes_nothing(decoded, @code[..record_bytes], starts)
  mark(@code[..end], edit @marks[..end], starts)
  @scan.run(@code[..end], @marks[..end], layout, starts[0])

  calls = @scan.calls
  (decoded.ends, decoded.calls_before_page) = (calls.ends, calls.before_page)
  decoded.call_ends = calls.places[..calls.count + search_width].list()
  decoded.callees = calls.callees(proof_only(decoded.code), layout)
  decoded.grows_at = @scan.rare.grows_at
  decoded.operands = @scan.rare.operands
  decoded.many_callees = many_callees(decoded, starts)
  decoded
}

// Takes the names out of the functions' records, and moves their code together at the front.
simd fn unpack(edit bytes: [u8], starts: [u32]) -> Piece {
  proved require are_starts(starts) and bytes.size <= max_image_bytes
  claim never panics
  claim if succeeds {
    result.start == starts[0] and result.has_names(starts.size - 1)
  }

  claim if succeeds {
    are_records(old bytes, result.records, bytes, starts, starts.size - 1)
  }

  claim if succeeds {
    result.records[0] == 0 and result.records[starts.size - 1] == bytes.size
  }

  claim if succeeds { are_locals(result.locals, bytes, starts, starts.size - 1) }

  // The sizes are checked again, since the file may have changed since it was laid out.
  count = starts.size - 1
  name_bytes = bytes.size - (starts[count] - starts[0]) - 2 * size_bytes * count
  if name_bytes < 0 { fail Malformed {} }

  var names = List<u8>(), locals = List<u32>(), offset: Size = 0
  var name_bounds: List<Size> = [0]
  names.reserve_exact(name_bytes + pen.overrun)
  name_bounds.reserve_exact(count)
  locals.reserve_exact(count)
  spec var records: List<Size> = [0]
  for index in 0..count {
    invariant records[0] == 0 and records[index] == offset
    invariant starts[index] - starts[0] <= offset <= bytes.size and names.size <= offset

    spec before = bytes
    (code_start, code_end) = (starts[index] - starts[0], starts[index + 1] - starts[0])
    end = unpack_function(edit bytes, offset, code_start, code_end, edit names)
    proof one_more_record(old bytes, records, before, bytes, starts, index, end)
    name_bounds.push(names.size)
    offset = end
    spec records = records + [end]
  }

  for index in 0..count {
    invariant are_locals(locals, bytes, starts, index)

    entry = Size(starts[index] - starts[0])
    if bytes[entry] != opcode(:enter) { fail Malformed {} }
    locals.push(bytes.load_le32(entry + 1))
  }

  if offset != bytes.size { fail Malformed {} }
  if names.count(c => not (c.is_letter() | c.is_digit() | (c == '_'))) > 0 { fail Malformed {} }
  names.grow_by(pen.overrun, 0)
  Piece { start: starts[0], records: proof_only(records), names, name_bounds, locals }
}

// Moves the code of the record at `at` down to code_start..code_end, and returns the record's end.
inline fn unpack_function(
  edit bytes: [u8],
  at: Size,
  code_start: Size,
  code_end: Size,
  edit names: List<u8>,
) -> Size {
  proved require code_start <= code_end and code_start <= at <= bytes.size <= max_image_bytes
  proved require names.size <= at
  claim never panics
  claim if succeeds {
    code_end <= result <= bytes.size and old names.size <= names.size <= result
  }

  claim if succeeds {
    is_record(old bytes, at, result, bytes[code_start..code_end])
  }

  claim if succeeds {
    every k in 0..bytes.size { code_start <= k < code_end or bytes[k] == (old bytes)[k] }
  }

  code_size = code_end - code_start
  room = bytes.size - at - 2 * size_bytes - code_size
  if room <= 0 or not 0 < bytes.load_le64(at) <= room { fail Malformed {} }
  name_end = at + size_bytes + Int(bytes.load_le64(at))
  if bytes[at + size_bytes].is_digit() or bytes.load_le64(name_end) != code_size {
    fail Malformed {}
  }

  names.extend(bytes[at + size_bytes..name_end])
  bytes.copy_items(name_end + size_bytes, code_start, code_size)
  name_end + size_bytes + code_size
}

// Marks each instruction, apart from the `enter` that starts each function.
inline fn mark(code: [u8], edit marks: [u8], starts: [u32]) {
  proved require is_padded(code, marks, starts) and have_enters(code, starts)
  claim never panics
  claim if succeeds { walk.stops_at_each(code, starts) and are_marks(code, marks) }

  find_sizes(code[..code.size - padding], edit marks)
  mark_instructions(proof_only(code), edit marks, starts)
  check_ends(code, marks, starts)

  // Nothing may jump to an `enter`, and any that keeps its mark is misplaced.
  for index in 0..starts.size - 1 { marks[starts[index] - starts[0]] = not_start }
}

inline fn opcode(op: Op) -> u8 { u8(Int(op)) }

// An unknown opcode gets a size too, and is refused later.
const sizes_by_opcode: [u8; 16] = [1, 5, 2, 1, 5, 2, 5, 6, 6, 6, 6, 6, 6, 1, 1, 1]

// For each byte, the size of the instruction that would start there. None starts past the end.
simd fn find_sizes(code: [u8], edit sizes: [u8]) {
  require sizes.size >= code.size
  claim never panics
  claim every o in 0..sizes.size {
    sizes[o] == if o < code.size { walk.step_for(code[o]) } else { not_start }
  }

  simd512.enable()

  for offset, byte in code { sizes[offset] = sizes_by_opcode[byte & 15] }
  sizes[code.size..].fill(not_start)
}

// Each step has to wait for the one before it, so four stretches of functions go side by side.
fn mark_instructions(code: ProofOnly<List<u8>>, edit marks: [u8], starts: [u32]) {
  proved require is_padded(code, marks, starts)
  proved require every o in 0..marks.size - padding { marks[o] == step_at(code, o) }
  claim never panics
  claim terminates
  claim are_stretches_marked(code, marks, starts)
  claim every o in marks.size - padding..marks.size { marks[o] == (old marks)[o] }

  (a_end, b_end) = (quarter_end(starts, 1), quarter_end(starts, 2))
  (c_end, d_end) = (quarter_end(starts, 3), quarter_end(starts, 4))
  if not a_end <= b_end <= c_end <= d_end <= marks.size { panic("functions are in order") }

  var a: Size = 0, b = a_end, c = b_end, d = c_end
  while a < a_end and b < b_end and c < c_end and d < d_end {
    invariant is_walked(code, marks, 0, a, a_end) and is_walked(code, marks, a_end, b, b_end)
    invariant is_walked(code, marks, b_end, c, c_end) and is_walked(code, marks, c_end, d, d_end)

    proof walk.steps_over(code, 0, a)
    proof walk.steps_over(code, a_end, b)
    proof walk.steps_over(code, b_end, c)
    proof walk.steps_over(code, c_end, d)
    a += replace(edit marks[a], is_start)
    b += replace(edit marks[b], is_start)
    c += replace(edit marks[c], is_start)
    d += replace(edit marks[d], is_start)
  }

  finish_stretch(code, edit marks, 0, a, a_end)
  finish_stretch(code, edit marks, a_end, b, b_end)
  finish_stretch(code, edit marks, b_end, c, c_end)
  finish_stretch(code, edit marks, c_end, d, d_end)
  proof stretches_join(code, marks, starts)
}

inline fn finish_stretch(
  code: ProofOnly<List<u8>>,
  edit marks: [u8],
  from: Size,
  reached: Size,
  end: Size,
) {
  proved require is_walked(code, marks, from, reached, end)
  claim never panics
  claim terminates
  claim is_stretch_marked(code, marks, from, end)
  claim every o in 0..marks.size { from <= o < end or marks[o] == (old marks)[o] }

  var at = reached
  while at < end {
    invariant is_walked(code, marks, from, at, end)

    proof walk.steps_over(code, from, at)
    at += replace(edit marks[at], is_start)
  }
}

inline fn quarter_end(starts: [u32], quarters: Size) -> Size {
  starts[quarters * (starts.size - 1) / 4] - starts[0]
}

// If each function ends with a whole `ret`, `trap` or `jump`, then the next was decoded from its
// start.
fn check_ends(code: [u8], marks: [u8], starts: [u32]) {
  require marks.size == code.size
  proved require is_padded(code, marks, starts) and are_stretches_marked(code, marks, starts)
  claim never panics
  claim if succeeds { walk.stops_at_each(code, starts) }
  claim if succeeds { is_stretch_marked(code, marks, 0, code.size - padding) }

  for index in 0..starts.size - 1 {
    end = Size(starts[index + 1] - starts[0])
    (last, jump) = (end - 1, end - Op.jump.size())
    stops =
      (marks[last] == is_start) & ((code[last] == opcode(:ret)) | (code[last] == opcode(:trap)))
    jumps = (marks[jump] == is_start) & (code[jump] == opcode(:jump))
    if not (stops | jumps) { fail Malformed {} }
    proof walk.stops_after(code, if stops { last } else { jump })
  }
}

// The instructions that matter in a batch, as offsets in the piece. Calls are listed by their ends.
data Found {
  call_ends: Offsets = Offsets {},
  jumps: Offsets = Offsets {},
  others: Offsets = Offsets {},  // These take an address, grow the frame or aren't allowed.

  // A bit for each call that ends in the block after the batch.
  carried_ends: u64 = 0,
}

data Offsets { room: List<u32> = List.filled(batch_room, 0), count: Size = 0 }

inline fn Offsets.all(self) -> [u32] { @room[..@count] }

// What's been found in a piece so far.
data Scan {
  found: Found = Found {},
  calls: Calls = Calls {},
  rare: Rare = Rare {},
  jumps: List<u32> = [],
}

// The first `count` targets and places are in use, and the rest is as in a Piece.
data Calls {
  count: Size = 0,
  targets: List<u32> = [],
  places: List<u8> = [],
  before_page: List<u32> = [],
  ends: ProofOnly<List<u32>> = proof_only([]),
}

data Rare { grows_at: List<u32> = [], operands: List<u32> = [] }

simd fn Scan.run(edit self, code: [u8], marks: [u8], layout: Layout, start: u32) {
  proved require are_marks(code, marks) and is_placed(code, layout, start)
  claim never panics
  claim if succeeds {
    @calls.are_found(code, (code.size - padding) / page_bytes + 1)
  }

  claim if succeeds {
    @calls.before_page.size == (code.size - padding) / page_bytes + 2
  }

  claim if succeeds {
    are_rare(code, code.size - padding, @rare.grows_at, @rare.operands)
  }

  page_count = (code.size - padding) / page_bytes + 1
  top_byte = u8(layout.code_end() >> 24)
  @found.restart()
  @calls.restart(page_count)
  @rare = Rare {}
  var page: Size = 0
  while page < page_count {
    var counts = [u32(0); batch_pages]
    pages = min(batch_pages, page_count - page)
    (from, end) = (page * page_bytes, (page + pages) * page_bytes)
    @found.find(code, marks, from, top_byte, u32(@calls.count), edit counts[..pages])
    @calls.add(code, marks, @found.call_ends, page, counts[..pages])
    check_jumps(code, marks, layout, start, @found.jumps.all(), edit @jumps)
    @rare.add(
      code,
      proof_only(Listing { kind: :other(top_byte), code, marks, from }),
      @found.others,
      end,
    )
    page += pages
  }
}

const batch_pages = batch_bytes / page_bytes

fn Found.restart(edit self) {
  claim never panics
  claim @has_room() and @carried_ends == 0

  has_room = [@call_ends.room.size, @jumps.room.size, @others.room.size] == [batch_room; 3]
  if not has_room { self = Found {} }
  @carried_ends = 0
}

inline fn Calls.restart(edit self, page_count: Size) {
  (@count, @ends) = (0, proof_only([]))
  @places.grow_to(search_width, 0)
  @before_page = List.filled(page_count + 1, u32(0))
}

// Adds the calls that end in a batch, which starts at this page.
inline fn Calls.add(edit self, code: [u8], marks: [u8], found: Offsets, page: Size, counts: [u32]) {
  spec end = (page + counts.size) * page_bytes
  proved require are_marks(code, marks) and @are_found(code, page) and end <= code.size
  proved require page + counts.size < @before_page.size
  proved require lists(:call_end, code, marks, found.room, found.count, page * page_bytes, end)
  proved require are_counts(counts, counts.size, found.room, found.count, page * page_bytes, @count)
  claim never panics
  claim @are_found(code, page + counts.size) and @before_page.size == old @before_page.size

  (ends, first) = (found.all(), @count)
  @targets.grow_to(first + ends.size, 0)
  @places.grow_to(first + ends.size + search_width, 0)
  find_targets(code, marks, ends, edit @targets[first..first + ends.size])
  find_places(ends, edit @places[first..first + ends.size])
  @before_page[page + 1..page + 1 + counts.size].copy_from(counts)
  @count += ends.size
  @ends = proof_only(@ends + ends)
}

inline fn find_places(ends: [u32], edit places: [u8]) {
  require places.size == ends.size
  claim never panics
  claim every i in 0..ends.size { places[i] == ends[i] % page_bytes }

  for index, end in ends { places[index] = u8(end % page_bytes) }
}

inline fn Calls.callees(self, code: ProofOnly<List<u8>>, layout: Layout) -> List<u32> {
  proved require @have_targets(code)
  claim never panics
  claim if succeeds { are_callees(code, @ends, result, layout) }

  var callees = @targets[..@count].list()
  if layout.find_starts(edit callees) > 0 { fail Malformed {} }
  callees
}

// Each jump has to go to an instruction in its own function.
inline fn check_jumps(
  code: [u8],
  marks: [u8],
  layout: Layout,
  start: u32,
  offsets: [u32],
  edit pairs: List<u32>,
) {
  proved require are_marks(code, marks)
    and is_placed(code, layout, start)
    and offsets.size <= batch_room
  proved require every offset in offsets { is_wanted(:jump, code, marks, offset) }
  claim never panics

  pairs.grow_to(2 * offsets.size, 0)
  list_jumps(start, code, marks, offsets, edit pairs[..2 * offsets.size])
  owners = layout.functions_with(pairs[..2 * offsets.size])
  var strays: u32 = 0
  for jump in 0..owners.size / 2 { strays |= owners[2 * jump] ^ owners[2 * jump + 1] }
  if strays != 0 { fail Malformed {} }
}

inline fn Rare.add(edit self, code: [u8], listing: ProofOnly<Listing>, found: Offsets, end: Size) {
  spec size = code.size - padding
  proved require listing.kind is :other(_)
    and listing.code == code
    and are_marks(code, listing.marks)
  proved require listing.is_in(found.room, found.count, end) and 0 <= listing.from
  proved require are_rare(code, min(listing.from, size), @grows_at, @operands)
  claim never panics
  claim if succeeds { are_rare(code, min(end, size), @grows_at, @operands) }

  for index in 0..found.count {
    spec done = if index == 0 { listing.from } else { found.room[index - 1] + 1 }

    invariant are_rare(code, min(done, size), @grows_at, @operands)

    offset = found.room[index]
    if code[offset] == opcode(:set) {
      @operands.push(code.load_le32(offset + 2))
    } else if code[offset] == opcode(:grow) {
      @grows_at.push(offset)
    } else {
      fail Malformed {}
    }
  }
}

// Goes through a page for each of `counts`, and stores there how many calls have ended by then.
simd fn Found.find(
  edit self,
  code: [u8],
  marks: [u8],
  from: Size,
  top_byte: u8,
  calls_before: u32,
  edit counts: [u32],
) {
  require code.size == marks.size, code.size <= machine.stack_bottom
  proved require @has_room() and are_carried(code, marks, from, @carried_ends)
  proved require counts.size * page_bytes <= batch_bytes and calls_before <= from
  proved require from + counts.size * page_bytes + block_bytes <= code.size
  claim never panics
  claim @has_room() and are_carried(code, marks, from + counts.size * page_bytes, @carried_ends)
  claim @lists(code, marks, top_byte, from, from + counts.size * page_bytes)
  claim are_counts(counts, counts.size, @call_ends.room, @call_ends.count, from, calls_before)

  simd512.enable()

  edit call_ends = @call_ends.room[..batch_room]
  edit jumps = @jumps.room[..batch_room]
  edit others = @others.room[..batch_room]
  var call_count: Size = 0, jump_count: Size = 0, other_count: Size = 0, carried = @carried_ends
  for block in 0..counts.size * (page_bytes / block_bytes) {
    at = from + block * block_bytes
    (ends, is_jump, is_other) = classify(code, marks, at, top_byte, edit carried)
    call_count = add_block(
      proof_only(Listing { kind: :call_end, code, marks, from }),
      edit call_ends,
      call_count,
      at,
      ends,
      5,
    )
    counts[block / (page_bytes / block_bytes)] = calls_before +% u32.wrap(call_count)
    jump_count = add_block(
      proof_only(Listing { kind: :jump, code, marks, from }),
      edit jumps,
      jump_count,
      at,
      is_jump,
      3,
    )
    other_count = add_block(
      proof_only(Listing { kind: :other(top_byte), code, marks, from }),
      edit others,
      other_count,
      at,
      is_other,
      2,
    )
  }

  (@call_ends.count, @jumps.count, @others.count) = (call_count, jump_count, other_count)
  @carried_ends = carried
}

// Returns a mask of the block's offsets for each of a Found's lists.
inline fn classify(
  code: [u8],
  marks: [u8],
  at: Size,
  top_byte: u8,
  edit carried: u64,
) -> (u64, u64, u64) {
  proved require at + 2 * block_bytes <= code.size and code.size == marks.size
  proved require are_carried(code, marks, at, carried)
  claim never panics
  claim are_carried(code, marks, at + block_bytes, carried)
  claim is_mask_of(:call_end, code, marks, at, result.0)
  claim is_mask_of(:jump, code, marks, at, result.1)
  claim is_mask_of(:other(top_byte), code, marks, at, result.2)

  ops = code[at..at + 2 * block_bytes]
  sizes = marks[at..at + block_bytes]
  starts = masks.bitmask_x64(k => sizes[k] == is_start)

  named = both(starts, masks.bitmask_x64(k => ops[k] == opcode(:call)))
  pointers = both(starts, masks.bitmask_x64(k => ops[k] == opcode(:callr)))
  ends = ends_of(named, pointers, edit carried)
  is_jump = masks.bitmask_x64(k => ops[k] | 1 == opcode(:jz))

  // The high half of a `set`'s operand rules out most numbers that aren't in the code.
  may_take = masks.bitmask_x64(k => {
    (ops[k] == opcode(:set)) & (ops[k + 5] <= top_byte) & (ops[k + 4] | ops[k + 5] != 0)
  })

  is_rare = masks.bitmask_x64(k => (ops[k] -% 1 < opcode(:grow)) | (ops[k] >= u8(Op.all.size)))
  (ends, both(starts, is_jump), both(starts, either(may_take, is_rare)))
}

inline fn both(a: u64, b: u64) -> u64 {
  claim every k in 0..64 { has_bit(result, k) == (has_bit(a, k) and has_bit(b, k)) }

  a & b
}

inline fn either(a: u64, b: u64) -> u64 {
  claim every k in 0..64 { has_bit(result, k) == (has_bit(a, k) or has_bit(b, k)) }

  a | b
}

// Moves each call's bit to its end, which may be in the next block.
inline fn ends_of(named: u64, pointers: u64, edit carried: u64) -> u64 {
  claim every k in 0..64 {
    has_bit(result, k)
      == (has_bit(old carried, k) or has_bit(named, k - 5) or has_bit(pointers, k - 2))
  }

  claim every k in 0..64 {
    has_bit(carried, k) == (has_bit(named, k + 59) or has_bit(pointers, k + 62))
  }

  ends = carried | (named <<% 5) | (pointers <<% 2)
  carried = (named >> 59) | (pointers >> 62)
  ends
}

// Adds the offsets in a block's mask to a list, and returns its new size.
inline fn add_block(
  listing: ProofOnly<Listing>,
  edit room: [u32],
  count: Size,
  at: Size,
  mask: u64,
  group: Size,
) -> Size {
  proved require room.size == batch_room and 0 < group <= 64 and at < 1 << 31
  proved require at + block_bytes <= listing.from + batch_bytes
  proved require listing.is_in(room, count, at)
    and is_mask_of(listing.kind, listing.code, listing.marks, at, mask)
  claim never panics
  claim count <= result <= room.size and listing.is_in(room, result, at + block_bytes)
  claim every i in 0..result {
    if i < count { room[i] == (old room)[i] } else { room[i] >= at }
  }

  bit_positions.append(edit room, count, at, mask, group)
}

// Both kinds of call take the same steps, since a branch between them would be mispredicted.
simd fn find_targets(code: [u8], marks: [u8], ends: [u32], edit targets: [u32]) {
  require code.size == marks.size, targets.size == ends.size
  proved require are_marks(code, marks)
    and every end in ends { is_wanted(:call_end, code, marks, end) }
  claim never panics
  claim every i in 0..ends.size { is_call_to(code, ends[i], targets[i]) }

  for index, end in ends {
    // An operand mustn't pass for a pointer, and the address below it isn't a function either.
    operand = min(code[Int(end) - 4..end].load_le32(0), through_pointer - 1)
    targets[index] = operand | (through_pointer * u32(marks[Int(end) - 2] == is_start))
  }
}

// Checks that each jump goes to an instruction of this piece, and lists where it is and goes.
simd fn list_jumps(start: u32, code: [u8], marks: [u8], offsets: [u32], edit pairs: [u32]) {
  require code.size == marks.size, pairs.size == 2 * offsets.size
  proved require are_marks(code, marks) and start <= machine.stack_bottom
  proved require every offset in offsets { is_wanted(:jump, code, marks, offset) }
  claim never panics
  claim if succeeds {
    every i in 0..pairs.size { start <= pairs[i] < start + code.size - padding }
  }

  for index, offset in offsets {
    instruction = code[offset..Int(offset) + 6]
    target = instruction.load_le32(1 + Int(instruction[0] & 1))
    if marks.get(target -% start) != is_start { fail Malformed {} }
    (pairs[2 * index], pairs[2 * index + 1]) = (start +% offset, target)
  }
}

inline fn many_callees(decoded: Piece, starts: [u32]) -> Set<(u32, u32, u32)> {
  proved require are_starts(starts)
    and decoded.start == starts[0]
    and decoded.covers(starts[starts.size - 1])
  claim never panics
  claim every entry in result { decoded.lists_call(entry.0, entry.1, entry.2) }

  var entries = Set<(u32, u32, u32)>()
  for index in 0..starts.size - 1 {
    invariant entries.size <= starts[index]

    (start, end) = (starts[index], starts[index + 1])
    if end - start <= max_scanned_calls * Op.callr.size() { continue }
    callees = decoded.callees_in(start, end)
    if callees.size <= max_scanned_calls { continue }
    for k, callee in callees {
      invariant entries.size <= start + k

      entries.add((start, end, callee))
    }
  }

  entries
}
