// The invented machine's memory map and instruction encoding, which MACHINE.md describes.
must not panic

pub const word_size = 4
pub const code_start = 0x0001_0000
pub const stack_top = 0x8000_0000
pub const stack_words = 1 << 22
pub const stack_bottom = stack_top - stack_words * word_size

// Every frame has a return address and a frame link, as well as the words that it reserves.
pub const frame_overhead = 2

// An operation's position in this table is its opcode.
pub table Op | has_register: Bool | has_operand: Bool {
  trap       | false              | false
  enter      | false              | true
  grow       | true               | false
  ret        | false              | false
  call       | false              | true
  callr      | true               | false
  jump       | false              | true
  jz         | true               | true
  set        | true               | true
  add        | true               | true
  load       | true               | true
  store      | true               | true
  fill       | true               | true
}

pub fn Op.size(self) -> Size {
  claim 1 <= result <= 6

  1 + Int(@has_register) + word_size * Int(@has_operand)
}

// A part that the operation doesn't have is 0.
pub data Instruction { op: Op, register: u8 = 0, operand: u32 = 0 }

// Returns none if the opcode is unknown, or the code ends before the instruction does.
pub fn decode(code: [u8], offset: Size) -> Instruction? {
  claim if result is some(found) {
    offset + found.op.size() <= code.size and Int(found.op) == code[offset]
  }

  claim if result is some(found) and found.op is :call {
    found.operand == code.load_le32(offset + 1)
  }

  op = try Op.all.get(try code.get(offset))
  end = offset + op.size()
  if end > code.size { return none }

  Instruction {
    op,
    register: if op.has_register { code[offset + 1] } else { 0 },
    operand: if op.has_operand { code.load_le32(end - word_size) } else { 0 },
  }
}

pub fn Instruction.encode(self, edit code: List<u8>) {
  code.push(u8(Int(@op)))
  if @op.has_register { code.push(@register) }
  if @op.has_operand { code.put_le32(@operand) }
}

pub fn address_text(address: Int) -> Text { "0x{address.hex(8)}" }

// Reads a word in decimal, or in hexadecimal after "0x".
pub fn parse_word(text: Str) -> u32? {
  number = if text.strip_prefix("0x") is some(digits) {
    digits.parse_digits(16)
  } else {
    text.parse_digits(10)
  }

  u32.of(try number)
}
