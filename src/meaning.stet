// What MACHINE.md says that an image's bytes mean. The claims about both loaders are in these
// terms, so nothing here uses their code or their constants.

// Whether image[at..end] is the record of a function with this code.
pub spec fn is_record(image: [u8], at: Int, end: Int, code: [u8]) -> Bool {
  name_size = end - at - 16 - code.size
  0 <= at
    and name_size >= 0
    and end <= image.size
    and image.load_le64(at) == name_size
    and image.load_le64(end - code.size - 8) == code.size
    and image[end - code.size..end] == code
}

// Whether decoding a function from its start, one instruction after another, comes to this offset.
pub spec fn starts_instruction(code: [u8], offset: Int) -> Bool {
  decreases max(offset, 0)

  offset == 0 or any previous in 0..offset {
    starts_instruction(code, previous) and previous + size_at(code, previous) == offset
  }
}

pub spec fn size_at(code: [u8], offset: Int) -> Int {
  match code.get(offset) {
    some(0x00 | 0x03) => 1
    some(0x02 | 0x05) => 2
    some(0x01 | 0x04 | 0x06) => 5
    some(0x07..=0x0c) => 6
    else => 0
  }
}

// Whether a real instruction with this opcode starts at this offset in a function.
pub spec fn has_instruction(code: [u8], offset: Int, opcode: u8) -> Bool {
  0 <= offset < code.size and code[offset] == opcode and starts_instruction(code, offset)
}

pub spec fn has_word(code: [u8], offset: Int, word: Int) -> Bool {
  0 <= offset <= code.size - 4 and code.load_le32(offset) == word
}

// Whether the function's `enter` makes a frame of this many words.
pub spec fn enters_frame(code: [u8], words: Int) -> Bool {
  has_instruction(code, 0, 0x01) and has_word(code, 1, words - 2)
}

pub spec fn grows_frame(code: [u8]) -> Bool {
  any offset in 0..code.size { has_instruction(code, offset, 0x02) }
}

pub spec fn takes_address(code: [u8], address: Int) -> Bool {
  any offset in 0..code.size {
    has_instruction(code, offset, 0x08) and has_word(code, offset + 2, address)
  }
}

pub spec fn ends_call_to(code: [u8], end: Int, address: Int) -> Bool {
  has_instruction(code, end - 5, 0x04) and has_word(code, end - 4, address)
}

pub spec fn ends_pointer_call(code: [u8], end: Int) -> Bool { has_instruction(code, end - 2, 0x05) }
