// For proofs only: the decoder's walk through the code of many functions at once, and why that
// finds the instructions that MACHINE.md says each function has.
import ./meaning { has_instruction, size_at, starts_instruction }

// The decoder only reads the low half of an opcode here, and refuses the unknown ones later.
pub spec fn step_for(opcode: u8) -> Int {
  claim 1 <= result <= 6

  match opcode % 16 {
    2 | 5 => 2
    1 | 4 | 6 => 5
    7..=12 => 6
    else => 1
  }
}

pub spec fn step_at(code: [u8], offset: Int) -> Int {
  claim 1 <= result <= 6

  if 0 <= offset < code.size { step_for(code[offset]) } else { 1 }
}

// Where a walk that starts at `from` first gets to this offset, or past it.
spec fn next_stop(code: [u8], from: Int, offset: Int) -> Int {
  claim result >= offset and result >= from
  decreases max(offset - from, 0)

  if offset <= from { return from }
  before = next_stop(code, from, offset - 1)
  if before >= offset { before } else { before + step_at(code, before) }
}

pub spec fn is_reached(code: [u8], from: Int, offset: Int) -> Bool {
  opaque

  claim if offset <= from { result == (offset == from) }

  next_stop(code, from, offset) == offset
}

pub spec fn has_op(code: [u8], offset: Int, opcode: u8) -> Bool {
  0 <= offset < code.size and code[offset] == opcode and is_reached(code, 0, offset)
}

pub spec fn ends_call(code: [u8], end: Int) -> Bool {
  has_op(code, end - 5, 0x04) or has_op(code, end - 2, 0x05)
}

// Whether one function can end here, and another start.
pub spec fn stops_at(code: [u8], offset: Int) -> Bool {
  is_reached(code, 0, offset) and not ends_call(code, offset)
}

pub spec fn stops_at_each(code: [u8], starts: [u32]) -> Bool {
  every j in 0..starts.size { stops_at(code, starts[j] - starts[0]) }
}

pub spec fn has_known_opcodes(code: [u8], end: Int) -> Bool {
  end <= code.size and every o in 0..end { code[o] <= 0x0c or not is_reached(code, 0, o) }
}

// From one instruction, the walk goes to the next, and to nothing in between.
pub proof fn steps_over(code: [u8], from: Int, offset: Int) {
  require is_reached(code, from, offset)

  spec next = offset + step_at(code, offset)
  claim is_reached(code, from, next)
  claim every o in offset + 1..next { not is_reached(code, from, o) }
}

pub proof fn stops_after(code: [u8], offset: Int) {
  require has_op(code, offset, 0x00) or has_op(code, offset, 0x03) or has_op(code, offset, 0x06)

  spec end = offset + step_at(code, offset)
  claim stops_at(code, end)
}

// A walk that starts at an instruction finds the same ones after it.
pub proof fn restarts(code: [u8], from: Int, end: Int) {
  require is_reached(code, 0, from)
  claim every o in from..end { is_reached(code, from, o) == is_reached(code, 0, o) }

  prove every o in from..end { next_stop(code, from, o) == next_stop(code, 0, o) }
}

proof fn same_start(code: [u8], from: Int, end: Int, offset: Int) {
  require 0 <= from,
    is_reached(code, 0, from),
    has_known_opcodes(code, end),
    0 <= offset < end - from
  require every o in 0..offset {
    starts_instruction(code[from..end], o) == is_reached(code, 0, from + o)
  }

  claim starts_instruction(code[from..end], offset) == is_reached(code, 0, from + offset)

  own = code[from..end]
  prove every o in 0..offset {
    if starts_instruction(own, o) {
      size_at(own, o) == step_at(code, from + o) and is_reached(code, 0, from + o + size_at(own, o))
    }
  } by {
    steps_over(code, 0, from + o)
  }
}

// In the function at from..end, the walk finds just the real instructions.
pub proof fn finds_instructions(code: [u8], from: Int, end: Int, offset: Int, opcode: u8) {
  require 0 <= from <= end, is_reached(code, 0, from), has_known_opcodes(code, end)
  claim has_instruction(code[from..end], offset - from, opcode)
    == (from <= offset < end and has_op(code, offset, opcode))

  prove every o in 0..end - from {
    starts_instruction(code[from..end], o) == is_reached(code, 0, from + o)
  } by {
    same_start(code, from, end, o)
  }
}
