// What a program's code says about any stack that it can make: where its calls are, what they call,
// and how large each function's frame is. It doesn't keep the code.
import ./layout { Layout, piece_functions }
import ./machine
import ./piece { Function, Piece, through_pointer }
import ./program { Callee }
import ./source { Source, map_jobs }

pub type CodeMap {
  pub readonly layout: Layout,
  pub readonly max_frame_words: Size,
  pieces: List<Piece>,
  is_taken: List<Bool>,
}

// A real call instruction, in the function `caller`.
pub data Call { caller: u32, callee: Callee }

// Fails with layout.Malformed if the plain loader would refuse the image.
pub fn CodeMap.read(file: Source) -> CodeMap {
  found = Layout.read(file)
  pieces = map_jobs(found.piece_offsets.size - 1, number => Piece.decode(file, found, number))
  var is_taken = List.filled(found.function_count, false)
  for decoded in pieces {
    for function in decoded.taken { is_taken[function] = true }
  }

  max_locals = pieces.map(decoded => decoded.max_locals).max() else panic("there's a function")
  CodeMap {
    layout: found,
    max_frame_words: Int(max_locals) + machine.frame_overhead,
    pieces,
    is_taken,
  }
}

inline fn CodeMap.piece_of(self, function: u32) -> read Piece {
  @pieces[function / piece_functions]
}

inline fn CodeMap.function(self, function: u32) -> Function {
  @piece_of(function).functions[function % piece_functions]
}

pub inline fn CodeMap.name(self, function: u32) -> [u8] {
  @piece_of(function).name(function % piece_functions)
}

pub inline fn CodeMap.start(self, function: u32) -> u32 { @layout.start(function) }

// This includes the return address and the frame link.
pub inline fn CodeMap.frame_words(self, function: u32) -> Size {
  Int(@function(function).locals) + machine.frame_overhead
}

// If so, frame_words is only the least that the frame takes.
pub inline fn CodeMap.can_grow(self, function: u32) -> Bool { @function(function).can_grow }

// Returns the call that ends at this address.
pub inline fn CodeMap.call_before(self, address: u32) -> Call? {
  caller = try @layout.function_at(address)
  callee = try @piece_of(caller).callee_before(address)
  Call { caller, callee: if callee == through_pointer { :pointer } else { :named(callee) } }
}

// A call through a pointer is taken to reach any function whose address the code takes.
pub inline fn CodeMap.can_reach(self, callee: Callee, function: u32) -> Bool {
  tested claim if callee is :named(target) { result == (target == function) }

  match callee {
    :named(target) => target == function
    :pointer => @is_taken[function]
  }
}

pub simd fn CodeMap.can_call(self, caller: u32, function: u32) -> Bool {
  other_callee = if @is_taken[function] { through_pointer } else { function }
  @piece_of(caller).has_call(@start(caller), @start(caller + 1), function, other_callee)
}

// The function is none if no instruction starts at the address.
pub data Pc { address: u32, function: u32? }

// This takes the function's code, so it needs the image again.
pub fn CodeMap.locate(self, file: Source, address: u32) -> Pc {
  Pc { address, function: @instruction_at(file, address) }
}

fn CodeMap.instruction_at(self, file: Source, address: u32) -> u32? {
  function = try @layout.function_at(address)
  (number, index) = (function / piece_functions, function % piece_functions)
  start = @start(function)
  code_offset = @layout.piece_offsets[number]
    + 2 * layout.size_bytes * (index + 1)
    + @function(function).name_end
    + (start - @start(function - index))
  code = file.read(code_offset, @start(function + 1) - start)

  var offset: Size = 0
  while start + offset < address {
    offset += (machine.decode(code, offset) else fail layout.Malformed {}).op.size()
  }

  if start + offset == address { function } else { none }
}
