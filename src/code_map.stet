// What a program's code says about any stack that it can make: where its calls are, what they call,
// and how large each function's frame is. It doesn't keep the code.
import ./decoder { Decoder }
import ./layout { Layout, piece_functions }
import ./machine
import ./piece { Piece, through_pointer }
import ./program { Callee }
import ./source { Source, map_jobs }

pub type CodeMap {
  pub readonly layout: Layout,
  pub readonly max_frame_words: Size,
  pieces: List<Piece>,
  is_taken: List<Bool>,
}

// A real call instruction, in the function `caller`.
pub data Call { caller: u32, callee: Callee }

// A core decodes this many pieces at a time.
const job_pieces = 4

data Decoded { pieces: List<Piece>, taken: List<u32>, max_locals: u32 }

// Fails with layout.Malformed if the plain loader would refuse the image.
pub fn CodeMap.read(file: Source) -> CodeMap {
  found = Layout.read(file)
  piece_count = found.piece_offsets.size - 1
  jobs = map_jobs(piece_count.ceil_div(job_pieces), job => {
    decode_pieces(file, found, job * job_pieces, min((job + 1) * job_pieces, piece_count))
  })

  var pieces = List<Piece>()
  var is_taken = List.filled(found.function_count, false)
  var max_locals: u32 = 0
  pieces.reserve_exact(piece_count)
  for job in take jobs {
    for function in job.taken { is_taken[function] = true }
    max_locals = max(max_locals, job.max_locals)
    pieces.append(take job.pieces)
  }

  CodeMap {
    layout: found,
    max_frame_words: Int(max_locals) + machine.frame_overhead,
    pieces,
    is_taken,
  }
}

simd fn decode_pieces(file: Source, found: Layout, first: Size, end: Size) -> Decoded {
  var reader = Decoder(), pieces = List<Piece>(), max_locals: u32 = 0
  for number in first..end {
    decoded = reader.decode(file, found, number)
    for locals in decoded.locals { max_locals = max(max_locals, locals) }
    pieces.push(decoded)
  }

  Decoded { pieces, taken: reader.taken(found), max_locals }
}

inline fn CodeMap.piece_of(self, function: u32) -> read Piece {
  @pieces[function / piece_functions]
}

inline fn in_piece(function: u32) -> u8 { u8(function % piece_functions) }

pub inline fn CodeMap.name(self, function: u32) -> [u8] {
  @piece_of(function).name(in_piece(function))
}

pub inline fn CodeMap.start(self, function: u32) -> u32 { @layout.start(function) }

// This includes the return address and the frame link.
pub inline fn CodeMap.frame_words(self, function: u32) -> Size {
  Int(@piece_of(function).locals[in_piece(function)]) + machine.frame_overhead
}

// If so, frame_words is only the least that the frame takes.
pub inline fn CodeMap.can_grow(self, function: u32) -> Bool {
  @piece_of(function).can_grow(in_piece(function))
}

// Returns the call that ends at this address.
pub inline fn CodeMap.call_before(self, address: u32) -> Call? {
  caller = try @layout.function_at(address)
  callee = try @piece_of(caller).callee_before(address)
  Call { caller, callee: if callee == through_pointer { :pointer } else { :named(callee) } }
}

// A call through a pointer is taken to reach any function whose address the code takes.
pub inline fn CodeMap.can_reach(self, callee: Callee, function: u32) -> Bool {
  tested claim if callee is :named(target) { result == (target == function) }

  match callee {
    :named(target) => target == function
    :pointer => @is_taken[function]
  }
}

pub simd fn CodeMap.can_call(self, caller: u32, function: u32) -> Bool {
  other_callee = if @is_taken[function] { through_pointer } else { function }
  @piece_of(caller).has_call(@start(caller), @start(caller + 1), function, other_callee)
}

// The function is none if no instruction starts at the address.
pub data Pc { address: u32, function: u32? }

// This takes the function's code, so it needs the image again.
pub fn CodeMap.locate(self, file: Source, address: u32) -> Pc {
  Pc { address, function: @instruction_at(file, address) }
}

fn CodeMap.instruction_at(self, file: Source, address: u32) -> u32? {
  function = try @layout.function_at(address)
  (number, index) = (function / piece_functions, function % piece_functions)
  start = @start(function)
  code_offset = @layout.piece_offsets[number]
    + 2 * layout.size_bytes * (index + 1)
    + @piece_of(function).name_ends[index]
    + (start - @start(function - index))
  code = file.read(code_offset, @start(function + 1) - start)

  var offset: Size = 0
  while start + offset < address {
    offset += (machine.decode(code, offset) else fail layout.Malformed {}).op.size()
  }

  if start + offset == address { function } else { none }
}
