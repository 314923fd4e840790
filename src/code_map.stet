// What a program's code says about any stack that it can make: where its calls are, what they call,
// and how large each function's frame is. It doesn't keep the code.
part proofs/code_map

import ./decoder { Decoder, is_decoded }
import ./layout { Layout, piece_functions }
import ./machine
import ./meaning
import ./pen
import ./piece { Piece, through_pointer }
import ./program { Callee }
import ./source { Source, map_jobs }
import ./walk

pub type CodeMap {
  pub readonly layout: Layout,
  pub readonly max_frame_words: Size,
  pieces: List<Piece>,

  // These have an item for each function.
  locals: List<u32>,
  grows: List<Bool>,
  is_taken: List<Bool>,
}
  claim are_all(@pieces, @layout)
  claim are_locals(@locals, @pieces, @layout)
  claim are_growing(@grows, @pieces, @layout)
  claim are_taken(@is_taken, @pieces, @layout)

// A function's code, which only proofs keep.
pub spec fn CodeMap.code(self, function: Int) -> [u8] { code_of(@pieces, @layout, function) }

// Whether the image is just the records of these functions, in order, with this code.
pub spec fn CodeMap.is_map_of(self, image: [u8]) -> Bool {
  count = @layout.function_count
  image.le64(4) is some(declared)
    and declared == count
    and @record_at(0) == 12
    and @record_at(count) == image.size
    and every f in 0..count {
      meaning.is_record(image, @record_at(f), @record_at(f + 1), @code(f))
    }
}

// Whether the function's code makes a frame of this many words, and never grows it.
pub spec fn CodeMap.has_fixed_frame(self, function: Int, words: Int) -> Bool {
  opaque

  claim if result { words >= 2 }

  meaning.enters_frame(@code(function), words) and not meaning.grows_frame(@code(function))
}

// Whether the caller's code has this call, and it ends at this address.
pub spec fn CodeMap.is_real_call(self, address: Int, call: Call) -> Bool {
  opaque

  claim if result { @layout.owns(call.caller, address) }

  if not @layout.owns(call.caller, address) { return false }
  (code, end) = (@code(call.caller), address - @layout.starts[call.caller])
  match call.callee {
    :named(target) =>
      target < @layout.function_count and meaning.ends_call_to(code, end, @layout.starts[target])
    :pointer => meaning.ends_pointer_call(code, end)
  }
}

// A real call instruction, in the function `caller`.
pub data Call { caller: u32, callee: Callee }

// A core decodes this many pieces at a time.
const job_pieces = 4

// Fails with layout.Malformed if the plain loader would refuse the image.
pub simd fn CodeMap.read(file: Source) -> CodeMap {
  claim never panics
  claim every image: List<u8> {
    if succeeds and file.holds(image) { result.is_map_of(image) }
  }

  found = Layout.read(file)
  CodeMap.of(found, join(decode_jobs(file, found), found))
}

fn join(take jobs: List<List<Piece>>, found: Layout) -> List<Piece> {
  proved require jobs.size == (found.piece_offsets.size - 1).ceil_div(job_pieces)
  proved require every job, pieces in jobs { is_job(pieces, found, job) }
  claim never panics
  claim are_all(result, found)
  claim every image: List<u8> {
    if are_jobs_from(old jobs, image, found) { are_read_from(result, image, found, 0) }
  }

  piece_count = found.piece_offsets.size - 1
  var pieces = List<Piece>(), left = jobs
  pieces.reserve_exact(piece_count)
  for job in 0..left.size {
    invariant pieces.size == min(job * job_pieces, piece_count) and are_decoded(pieces, found, 0)

    pieces.append(replace(edit left[job], []))
  }

  pieces
}

fn decode_jobs(file: Source, found: Layout) -> List<List<Piece>> {
  proved require found.divides(file.size())
  claim never panics
  claim if succeeds {
    result.size == (found.piece_offsets.size - 1).ceil_div(job_pieces)
  }

  claim if succeeds {
    every job, pieces in result { is_job(pieces, found, job) }
  }

  claim every image: List<u8> {
    if succeeds and file.holds(image) { are_jobs_from(result, image, found) }
  }

  map_jobs((found.piece_offsets.size - 1).ceil_div(job_pieces), job => decode_job(file, found, job))
}

spec fn is_job(pieces: [Piece], found: Layout, job: Int) -> Bool {
  opaque

  pieces.size == min(job_pieces, found.piece_offsets.size - 1 - job * job_pieces)
    and are_decoded(pieces, found, job * job_pieces)
}

fn decode_job(file: Source, found: Layout, job: Size) -> List<Piece> {
  proved require found.divides(file.size()) and job * job_pieces < found.piece_offsets.size - 1
  claim never panics
  claim if succeeds { is_job(result, found, job) }
  claim every image: List<u8> {
    if succeeds and file.holds(image) { are_read_from(result, image, found, job * job_pieces) }
  }

  first = job * job_pieces
  var reader = Decoder(), pieces = List<Piece>()
  for k in 0..min(job_pieces, found.piece_offsets.size - 1 - first) {
    invariant pieces.size == k and are_decoded(pieces, found, first)

    pieces.push(reader.decode(file, found, first + k))
  }

  pieces
}

fn CodeMap.of(take found: Layout, take pieces: List<Piece>) -> CodeMap {
  proved require are_all(pieces, found)
  claim never panics
  claim every image: List<u8> {
    if make_up(old pieces, image, old found) { result.is_map_of(image) }
  }

  (locals, grows, is_taken) =
    (locals_of(found, pieces), grows_of(found, pieces), taken_of(found, pieces))
  var max_locals: u32 = 0
  for count in locals { max_locals = max(max_locals, count) }
  max_frame_words = Int(max_locals) + machine.frame_overhead
  map = CodeMap { layout: found, max_frame_words, pieces, locals, grows, is_taken }
  prove every image: List<u8> {
    if make_up(map.pieces, image, map.layout) { map.is_map_of(image) }
  } by {
    pieces_join(map, image)
  }

  map
}

fn locals_of(found: Layout, pieces: [Piece]) -> List<u32> {
  proved require are_all(pieces, found)
  claim never panics
  claim are_locals(result, pieces, found)

  var locals = List.filled(found.function_count, u32(0))
  for function in 0..found.function_count {
    locals[function] = pieces[function / piece_functions].locals[function % piece_functions]
  }

  locals
}

fn grows_of(found: Layout, pieces: [Piece]) -> List<Bool> {
  proved require are_all(pieces, found)
  claim never panics
  claim are_growing(result, pieces, found)

  var grows = List.filled(found.function_count, false)
  for number, decoded in pieces {
    for offset in decoded.grows_at {
      invariant are_growing_below(grows, pieces, found, number * piece_functions)

      proof grow_is_real(pieces, found, number, offset)
      grows[found.function_with(decoded.start + offset)] = true
    }

    proof no_grow_is_missed(pieces, found, number, grows)
  }

  grows
}

fn taken_of(found: Layout, pieces: [Piece]) -> List<Bool> {
  proved require are_all(pieces, found)
  claim never panics
  claim are_taken(result, pieces, found)

  var is_taken = List.filled(found.function_count, false)
  for number, decoded in pieces {
    var functions = copy decoded.operands
    _ = found.find_starts(edit functions)
    for k in 0..functions.size {
      proof operand_is_real(pieces, found, number, decoded.operands[k])
      if functions[k] != layout.no_function { is_taken[functions[k]] = true }
    }
  }

  is_taken
}

pub inline fn CodeMap.function_count(self) -> Size { @is_taken.size }

inline fn CodeMap.piece_of(self, function: u32) -> read Piece {
  @pieces[function / piece_functions]
}

inline fn in_piece(function: u32) -> u8 { u8(function % piece_functions) }

pub inline fn CodeMap.name(self, function: u32) -> [u8] {
  (padded, size) = @padded_name(function)
  padded[..size]
}

// Returns the name with some more bytes after it, and its size.
pub inline fn CodeMap.padded_name(self, function: u32) -> ([u8], Size) {
  @piece_of(function).padded_name(in_piece(function))
}

pub inline fn CodeMap.prefetch_name(self, function: u32) {
  (padded, _) = @padded_name(function)
  padded.prefetch(0)
  padded.prefetch(pen.overrun - 1)
  @layout.starts_of(function, function).prefetch(0)
}

pub inline fn CodeMap.start(self, function: u32) -> u32 { @layout.start(function) }

// This includes the return address and the frame link.
pub inline fn CodeMap.frame_words(self, function: u32) -> Size {
  claim meaning.enters_frame(@code(function), result)

  Int(@locals[function]) + machine.frame_overhead
}

// If so, frame_words is only the least that the frame takes.
pub inline fn CodeMap.can_grow(self, function: u32) -> Bool {
  claim result == meaning.grows_frame(@code(function))

  @grows[function]
}

// Returns the call that ends at this address.
pub inline fn CodeMap.call_before(self, address: u32) -> Call? {
  claim never panics
  claim if result is some(call) { @is_real_call(address, call) }

  caller = try @layout.function_at(address)
  @call_at(caller, address, try @find_call(caller, address))
}

// Returns the call's position in its piece.
inline fn CodeMap.find_call(self, caller: u32, address: u32) -> u32? {
  proved require @layout.owns(caller, address)
  claim never panics
  claim if result is some(position) { @lists_call(caller, address, position) }

  @piece_of(caller).call_before(address)
}

inline fn CodeMap.call_at(self, caller: u32, address: u32, position: u32) -> Call {
  proved require @lists_call(caller, address, position)
  claim never panics
  claim @is_real_call(address, result)

  proof call_is_real(self, caller, address, position)
  Call.of(caller, @piece_of(caller).callees[position])
}

inline fn CodeMap.prefetch_call(self, caller: u32, address: u32) {
  proved require @layout.owns(caller, address)

  @piece_of(caller).prefetch_call(address)
}

inline fn Call.of(caller: u32, callee: u32) -> Call {
  Call { caller, callee: if callee == through_pointer { :pointer } else { :named(callee) } }
}

const lookup_batch = 128
const no_call: u32 = 0xffff_ffff

// Calls `visit` with the position of each address that ends a call, and that call. The addresses
// have to be in the code. Each lookup would miss the cache several times, so they're done in
// stages.
pub inline fn CodeMap.each_call(self, addresses: [u32], visit: fn(Size, Call)) {
  proved require every address in addresses { @layout.is_in_code(address) }

  callers = @layout.functions_with(addresses)
  var found = [no_call; lookup_batch], first: Size = 0
  while first < addresses.size {
    end = min(first + lookup_batch, addresses.size)
    for k in first..end { @prefetch_call(callers[k], addresses[k]) }
    for k in first..end {
      found[k - first] = @find_call(callers[k], addresses[k]) else no_call
      @piece_of(callers[k]).callees.prefetch(found[k - first])
    }

    for k in first..end {
      if found[k - first] != no_call {
        visit(k, @call_at(callers[k], addresses[k], found[k - first]))
      }
    }

    first = end
  }
}

// A call through a pointer is taken to reach any function whose address the code takes.
pub inline fn CodeMap.can_reach(self, callee: Callee, function: u32) -> Bool {
  require function < @function_count()

  claim if callee is :named(target) { result == (target == function) }
  claim if callee is :pointer and result { is_set(@pieces, @layout, @layout.starts[function]) }

  match callee {
    :named(target) => target == function
    :pointer => @is_taken[function]
  }
}

// Whether the caller has a real call that names the function, or one through a pointer that may.
pub spec fn CodeMap.has_call_to(self, caller: u32, function: u32) -> Bool {
  opaque

  @has_call(caller, function)
    or (@is_taken.get(function) == true and @has_call(caller, through_pointer))
}

spec fn CodeMap.has_call(self, caller: u32, callee: u32) -> Bool {
  any address in 0..machine.stack_bottom { @is_real_call(address, Call.of(caller, callee)) }
}

pub simd fn CodeMap.can_call(self, caller: u32, function: u32) -> Bool {
  require caller < @layout.function_count
  claim if result { @has_call_to(caller, function) }

  proof listed_call_is_real(self, caller, function)
  other_callee = if @is_taken[function] { through_pointer } else { function }
  @piece_of(caller).has_call(@start(caller), @start(caller + 1), function, other_callee)
}

// What each of the function's calls goes to: a function's number, or `through_pointer`.
pub fn CodeMap.callees(self, caller: u32) -> [u32] {
  require caller < @layout.function_count

  @piece_of(caller).callees_in(@start(caller), @start(caller + 1))
}

// The function is none if no instruction starts at the address.
pub data Pc { address: u32, function: u32? }

// This takes the function's code, so it needs the image again.
pub fn CodeMap.locate(self, file: Source, address: u32) -> Pc {
  Pc { address, function: @instruction_at(file, address) }
}

fn CodeMap.instruction_at(self, file: Source, address: u32) -> u32? {
  function = try @layout.function_at(address)
  (number, index) = (function / piece_functions, function % piece_functions)
  start = @start(function)
  code_offset = @layout.piece_offsets[number]
    + 2 * layout.size_bytes * (index + 1)
    + @piece_of(function).name_bounds[index + 1]
    + (start - @start(function - index))
  code = file.read(code_offset, @start(function + 1) - start)

  var offset: Size = 0
  while start + offset < address {
    offset += (machine.decode(code, offset) else fail layout.Malformed {}).op.size()
  }

  if start + offset == address { function } else { none }
}
