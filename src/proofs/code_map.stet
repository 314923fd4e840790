// Why what the decoder found in a piece's code is true of each function's own code.
part of code_map

spec fn are_decoded(pieces: [Piece], layout: Layout, first: Int) -> Bool {
  every k in 0..pieces.size { is_decoded(pieces[k], layout, first + k) }
}

spec fn are_all(pieces: [Piece], layout: Layout) -> Bool {
  pieces.size == layout.piece_offsets.size - 1 and are_decoded(pieces, layout, 0)
}

spec fn code_of(pieces: [Piece], layout: Layout, function: Int) -> [u8] {
  opaque

  if not 0 <= function < layout.function_count or function / piece_functions >= pieces.size {
    return []
  }

  decoded = pieces[function / piece_functions]
  (from, end) =
    (layout.starts[function] - decoded.start, layout.starts[function + 1] - decoded.start)
  if 0 <= from <= end <= decoded.code.size { decoded.code[from..end] } else { [] }
}

spec fn are_locals(locals: [u32], pieces: [Piece], layout: Layout) -> Bool {
  locals.size == layout.function_count and every f in 0..locals.size {
    meaning.enters_frame(code_of(pieces, layout, f), locals[f] + 2)
  }
}

spec fn has_grow(pieces: [Piece], layout: Layout, function: Int) -> Bool {
  opaque

  meaning.grows_frame(code_of(pieces, layout, function))
}

// Whether each function that's said to grow does, and none below `end` is missed.
spec fn are_growing_below(grows: [Bool], pieces: [Piece], layout: Layout, end: Int) -> Bool {
  grows.size == layout.function_count and every f in 0..grows.size {
    if grows[f] or f < end { grows[f] == has_grow(pieces, layout, f) }
  }
}

spec fn are_growing(grows: [Bool], pieces: [Piece], layout: Layout) -> Bool {
  are_growing_below(grows, pieces, layout, grows.size)
}

// Whether the functions with a piece's first `count` grows are said to grow.
spec fn has_growing(grows: [Bool], decoded: Piece, layout: Layout, count: Int) -> Bool {
  count <= decoded.grows_at.size and every i in 0..count {
    every f in 0..grows.size {
      grows[f] or not layout.owns(f, decoded.start + decoded.grows_at[i])
    }
  }
}

// Whether some function has a `set` of this address.
spec fn is_set(pieces: [Piece], layout: Layout, address: Int) -> Bool {
  opaque

  any f in 0..layout.function_count { meaning.takes_address(code_of(pieces, layout, f), address) }
}

spec fn are_taken(is_taken: [Bool], pieces: [Piece], layout: Layout) -> Bool {
  is_taken.size == layout.function_count
    and every f in 0..is_taken.size { not is_taken[f] or is_set(pieces, layout, layout.starts[f]) }
}

spec fn CodeMap.lists_call(self, caller: Int, address: Int, position: Int) -> Bool {
  opaque

  if not @layout.owns(caller, address) { return false }
  decoded = @pieces[caller / piece_functions]
  0 <= position < decoded.ends.size and decoded.start + decoded.ends[position] == address
}

proof fn piece_has(pieces: [Piece], layout: Layout, function: Int) {
  require are_all(pieces, layout), 0 <= function < layout.function_count

  spec decoded = pieces[function / piece_functions]
  spec from = layout.starts[function] - decoded.start
  spec end = layout.starts[function + 1] - decoded.start
  claim 0 <= from and from + 6 <= end and walk.has_known_opcodes(decoded.code, end)
  claim walk.stops_at(decoded.code, from) and walk.stops_at(decoded.code, end)
  claim code_of(pieces, layout, function) == decoded.code[from..end]
  claim decoded.covers(layout.starts[function + 1]) and decoded.has_true_set()
  claim decoder.are_callees(decoded.code, decoded.ends, decoded.callees, layout)
  claim decoded.code[from] == 0x01
    and decoded.locals.get(function % piece_functions) == decoded.code.load_le32(from + 1)
}

// An instruction that starts in a function is a real one there, and has the same operand.
proof fn instruction_is_real(
  pieces: [Piece],
  layout: Layout,
  function: Int,
  offset: Int,
  opcode: u8,
) {
  require are_all(pieces, layout), 0 <= function < layout.function_count

  spec decoded = pieces[function / piece_functions]

  require layout.owns(function, decoded.start + offset), walk.has_op(decoded.code, offset, opcode)

  spec own_offset = decoded.start + offset - layout.starts[function]
  spec size = walk.step_for(opcode)
  claim meaning.has_instruction(code_of(pieces, layout, function), own_offset, opcode)
  claim offset + size <= decoded.code.size
  claim size < 5
    or meaning.has_word(
      code_of(pieces, layout, function),
      own_offset + size - 4,
      decoded.code.load_le32(offset + size - 4),
    )

  walk.finds_instructions(
    decoded.code,
    offset - own_offset,
    layout.starts[function + 1] - decoded.start,
    offset,
    opcode,
  )
  walk.steps_over(decoded.code, 0, offset)
}

proof fn call_is_real(map: CodeMap, caller: u32, address: Int, position: Int) {
  require map.lists_call(caller, address, position)
  claim caller / piece_functions < map.pieces.size
  claim map.pieces[caller / piece_functions].callees.get(position) is some(callee)
    and map.is_real_call(address, Call.of(caller, callee))

  piece_has(map.pieces, map.layout, caller)
  decoded = map.pieces[caller / piece_functions]
  opcode: u8 = if decoded.callees[position] == through_pointer { 0x05 } else { 0x04 }
  offset = decoded.ends[position] - walk.step_for(opcode)
  walk.steps_over(decoded.code, 0, offset)
  instruction_is_real(map.pieces, map.layout, caller, offset, opcode)
}

// The function in first..end that has this address.
spec fn owner(layout: Layout, first: Int, end: Int, address: Int) -> Int {
  require 0 <= first < end <= layout.function_count,
    layout.starts[first] <= address < layout.starts[end]
  claim first <= result < end and layout.owns(result, address)
  decreases end

  if layout.starts[end - 1] <= address { end - 1 } else { owner(layout, first, end - 1, address) }
}

proof fn piece_spans(pieces: [Piece], layout: Layout, number: Int) {
  require are_all(pieces, layout), 0 <= number < pieces.size

  spec decoded = pieces[number]
  spec end = min((number + 1) * piece_functions, layout.function_count)
  claim decoded.start == layout.starts[number * piece_functions]
  claim decoder.are_rare(
    decoded.code,
    layout.starts[end] - decoded.start,
    decoded.grows_at,
    decoded.operands,
  )
}

proof fn grow_is_real(pieces: [Piece], layout: Layout, number: Int, offset: u32) {
  require are_all(pieces, layout), 0 <= number < pieces.size, pieces[number].grows_at.has(offset)

  spec address = pieces[number].start + offset
  claim layout.is_in_code(address)
  claim every f in 0..layout.function_count {
    has_grow(pieces, layout, f) or not layout.owns(f, address)
  }

  function = owner(
    layout,
    number * piece_functions,
    min((number + 1) * piece_functions, layout.function_count),
    address,
  )
  instruction_is_real(pieces, layout, function, offset, 0x02)
}

proof fn no_grow_is_missed(pieces: [Piece], layout: Layout, number: Int, grows: [Bool]) {
  require are_all(pieces, layout), 0 <= number < pieces.size, grows.size == layout.function_count

  spec decoded = pieces[number]

  require has_growing(grows, decoded, layout, decoded.grows_at.size)

  claim every f in number * piece_functions..min((number + 1) * piece_functions, grows.size) {
    if not grows[f] { not has_grow(pieces, layout, f) }
  } by {
    piece_spans(pieces, layout, number)
    (from, end) = (layout.starts[f] - decoded.start, layout.starts[f + 1] - decoded.start)
    prove every o in 0..end - from {
      not meaning.has_instruction(code_of(pieces, layout, f), o, 0x02)
    } by {
      walk.finds_instructions(decoded.code, from, end, from + o, 0x02)
    }
  }
}

proof fn operand_is_real(pieces: [Piece], layout: Layout, number: Int, operand: u32) {
  require are_all(pieces, layout), 0 <= number < pieces.size, pieces[number].operands.has(operand)
  claim is_set(pieces, layout, operand)

  (decoded, end) = (pieces[number], min((number + 1) * piece_functions, layout.function_count))
  prove every o in 0..layout.starts[end] - decoded.start {
    if decoder.sets(decoded.code, o, operand) { is_set(pieces, layout, operand) }
  } by {
    function = owner(layout, number * piece_functions, end, decoded.start + o)
    instruction_is_real(pieces, layout, function, o, 0x08)
  }
}

// No two calls end at one address.
pub proof fn call_is_unique(map: CodeMap, address: Int, a: Call, b: Call) {
  require map.is_real_call(address, a), map.is_real_call(address, b)
  claim a == b

  prove map.layout.owns(a.caller, address) and map.layout.owns(b.caller, address)
  prove a.caller == b.caller

  decoded = map.pieces[a.caller / piece_functions]
  (from, end) =
    (map.layout.starts[a.caller] - decoded.start, map.layout.starts[a.caller + 1] - decoded.start)
  offset = address - decoded.start
  walk.finds_instructions(decoded.code, from, end, offset - 2, 0x05)
  if walk.has_op(decoded.code, offset - 5, 0x04) { walk.steps_over(decoded.code, 0, offset - 5) }
}

proof fn listed_call_is_real(map: CodeMap, caller: u32, callee: u32) {
  require caller < map.layout.function_count

  spec decoded = map.pieces[caller / piece_functions]
  claim if decoded.lists_call(map.layout.starts[caller], map.layout.starts[caller + 1], callee) {
    map.has_call(caller, callee)
  }

  prove every i in 0..min(decoded.ends.size, decoded.callees.size) {
    if map.layout.owns(caller, decoded.start + decoded.ends[i]) and decoded.callees[i] == callee {
      map.has_call(caller, callee)
    }
  } by {
    call_is_real(map, caller, decoded.start + decoded.ends[i], i)
  }
}

spec fn are_read_from(pieces: [Piece], image: [u8], layout: Layout, first: Int) -> Bool {
  every k in 0..pieces.size { decoder.is_read_from(pieces[k], image, layout, first + k) }
}

spec fn are_jobs_from(jobs: [List<Piece>], image: [u8], layout: Layout) -> Bool {
  every job, pieces in jobs { are_read_from(pieces, image, layout, job * job_pieces) }
}

spec fn make_up(pieces: [Piece], image: [u8], layout: Layout) -> Bool {
  are_read_from(pieces, image, layout, 0)
    and layout.divides(image.size)
    and image.le64(4) is some(declared)
    and declared == layout.function_count
}

// Where a function's record is in the image. One more than the last gives the image's end.
spec fn CodeMap.record_at(self, function: Int) -> Int {
  offsets = @layout.piece_offsets
  if not 0 <= function < @layout.function_count { return offsets[offsets.size - 1] }
  number = function / piece_functions
  offsets[number] + (@pieces[number].records.get(function % piece_functions) else 0)
}

proof fn record_is_real(map: CodeMap, image: [u8], function: Int) {
  require make_up(map.pieces, image, map.layout), 0 <= function < map.layout.function_count
  claim meaning.is_record(
    image,
    map.record_at(function),
    map.record_at(function + 1),
    map.code(function),
  )

  piece_has_record(map.pieces, map.layout, function)
}

proof fn piece_has_record(pieces: [Piece], layout: Layout, function: Int) {
  require are_all(pieces, layout), 0 <= function < layout.function_count

  spec decoded = pieces[function / piece_functions]
  spec index = function % piece_functions
  spec count = min(piece_functions, layout.function_count - function + index)
  claim decoded.records.size == count + 1
    and decoded.records[0] == 0
    and decoded.records[count] == decoded.image.size
  claim meaning.is_record(
    decoded.image,
    decoded.records[index],
    decoded.records[index + 1],
    code_of(pieces, layout, function),
  )
}

proof fn pieces_join(map: CodeMap, image: [u8]) {
  require make_up(map.pieces, image, map.layout)
  claim map.is_map_of(image)

  prove every f in 0..map.layout.function_count {
    meaning.is_record(image, map.record_at(f), map.record_at(f + 1), map.code(f))
  } by {
    record_is_real(map, image, f)
  }
}
