// What a program's code says about any stack that it can make: where its calls are, what they call,
// and how large each function's frame is. It doesn't keep the code.
import ./decoder { Decoder, Facts }
import ./layout { Layout, piece_functions }
import ./machine
import ./pen
import ./piece { Piece, through_pointer }
import ./program { Callee }
import ./source { Source, map_jobs }

pub type CodeMap {
  pub readonly layout: Layout,
  pub readonly max_frame_words: Size,
  pieces: List<Piece>,

  // These have an item for each function.
  locals: List<u32>,
  grows: List<Bool>,
  is_taken: List<Bool>,
}

// A real call instruction, in the function `caller`.
pub data Call { caller: u32, callee: Callee }

// A core decodes this many pieces at a time.
const job_pieces = 4

// Fails with layout.Malformed if the plain loader would refuse the image.
pub simd fn CodeMap.read(file: Source) -> CodeMap {
  found = Layout.read(file)
  piece_count = found.piece_offsets.size - 1
  jobs = map_jobs(piece_count.ceil_div(job_pieces), job => {
    decode_pieces(file, found, job * job_pieces, min((job + 1) * job_pieces, piece_count))
  })

  var pieces = List<Piece>(), locals = List<u32>(), max_locals: u32 = 0
  var grows = List.filled(found.function_count, false), is_taken = copy grows
  pieces.reserve_exact(piece_count)
  locals.reserve_exact(found.function_count)
  for (decoded, facts) in take jobs {
    pieces.append(decoded)
    locals.extend(facts.locals)
    for function in facts.growing { grows[function] = true }
    for function in facts.taken { is_taken[function] = true }
  }

  for count in locals { max_locals = max(max_locals, count) }
  max_frame_words = Int(max_locals) + machine.frame_overhead
  CodeMap { layout: found, max_frame_words, pieces, locals, grows, is_taken }
}

fn decode_pieces(file: Source, found: Layout, first: Size, end: Size) -> (List<Piece>, Facts) {
  var reader = Decoder()
  pieces = List.filled_by(end - first, k => reader.decode(file, found, first + k))
  (pieces, reader.finish(found))
}

pub inline fn CodeMap.function_count(self) -> Size { @is_taken.size }

inline fn CodeMap.piece_of(self, function: u32) -> read Piece {
  @pieces[function / piece_functions]
}

inline fn in_piece(function: u32) -> u8 { u8(function % piece_functions) }

pub inline fn CodeMap.name(self, function: u32) -> [u8] {
  (padded, size) = @padded_name(function)
  padded[..size]
}

// Returns the name with some more bytes after it, and its size.
pub inline fn CodeMap.padded_name(self, function: u32) -> ([u8], Size) {
  @piece_of(function).padded_name(in_piece(function))
}

pub inline fn CodeMap.prefetch_name(self, function: u32) {
  (padded, _) = @padded_name(function)
  padded.prefetch(0)
  padded.prefetch(pen.overrun - 1)
  @layout.starts_of(function, function).prefetch(0)
}

pub inline fn CodeMap.start(self, function: u32) -> u32 { @layout.start(function) }

// This includes the return address and the frame link.
pub inline fn CodeMap.frame_words(self, function: u32) -> Size {
  Int(@locals[function]) + machine.frame_overhead
}

// If so, frame_words is only the least that the frame takes.
pub inline fn CodeMap.can_grow(self, function: u32) -> Bool { @grows[function] }

// Returns the call that ends at this address.
pub inline fn CodeMap.call_before(self, address: u32) -> Call? {
  caller = try @layout.function_at(address)
  Call.of(caller, @piece_of(caller).callees[try @piece_of(caller).call_before(address)])
}

inline fn Call.of(caller: u32, callee: u32) -> Call {
  Call { caller, callee: if callee == through_pointer { :pointer } else { :named(callee) } }
}

const lookup_batch = 128
const no_call: u32 = 0xffff_ffff

// Calls `visit` with the position of each address that ends a call, and that call. The addresses
// have to be in the code. Each lookup would miss the cache several times, so they're done in
// stages.
pub inline fn CodeMap.each_call(self, addresses: [u32], visit: fn(Size, Call)) {
  callers = @layout.functions_with(addresses)
  var found = [no_call; lookup_batch]
  for first in 0..addresses.size by lookup_batch {
    size = min(lookup_batch, addresses.size - first)
    (functions, batch) = (callers[first..first + size], addresses[first..first + size])
    for k in 0..size { @piece_of(functions[k]).prefetch_call(batch[k]) }
    for k in 0..size {
      decoded = @piece_of(functions[k])
      found[k] = decoded.call_before(batch[k]) else no_call
      decoded.callees.prefetch(found[k])
    }

    for k in 0..size {
      if found[k] == no_call { continue }
      visit(first + k, Call.of(functions[k], @piece_of(functions[k]).callees[found[k]]))
    }
  }
}

// A call through a pointer is taken to reach any function whose address the code takes.
pub inline fn CodeMap.can_reach(self, callee: Callee, function: u32) -> Bool {
  require function < @function_count()

  claim if callee is :named(target) { result == (target == function) }

  match callee {
    :named(target) => target == function
    :pointer => @is_taken[function]
  }
}

pub simd fn CodeMap.can_call(self, caller: u32, function: u32) -> Bool {
  other_callee = if @is_taken[function] { through_pointer } else { function }
  @piece_of(caller).has_call(@start(caller), @start(caller + 1), function, other_callee)
}

// What each of the function's calls goes to: a function's number, or `through_pointer`.
pub fn CodeMap.callees(self, caller: u32) -> [u32] {
  @piece_of(caller).callees_in(@start(caller), @start(caller + 1))
}

// The function is none if no instruction starts at the address.
pub data Pc { address: u32, function: u32? }

// This takes the function's code, so it needs the image again.
pub fn CodeMap.locate(self, file: Source, address: u32) -> Pc {
  Pc { address, function: @instruction_at(file, address) }
}

fn CodeMap.instruction_at(self, file: Source, address: u32) -> u32? {
  function = try @layout.function_at(address)
  (number, index) = (function / piece_functions, function % piece_functions)
  start = @start(function)
  code_offset = @layout.piece_offsets[number]
    + 2 * layout.size_bytes * (index + 1)
    + @piece_of(function).name_bounds[index + 1]
    + (start - @start(function - index))
  code = file.read(code_offset, @start(function + 1) - start)

  var offset: Size = 0
  while start + offset < address {
    offset += (machine.decode(code, offset) else fail layout.Malformed {}).op.size()
  }

  if start + offset == address { function } else { none }
}
