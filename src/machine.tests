test "the opcodes are those in MACHINE.md" {
  expect Op.all.map(op => "{op.name}/{op.size()}").join(" ")
    == "trap/1 enter/5 grow/2 ret/1 call/5 callr/2 jump/5 jz/6 set/6 add/6 load/6 store/6 fill/6"
  expect decode([8, 7, 1, 2, 3, 4], 0) == Instruction { op: :set, register: 7, operand: 0x04030201 }
  expect decode([13, 0, 0, 0, 0, 0], 0) is none
}

test "an instruction reads back, unless it's cut short" (op: Op, register: u8, operand: u32) {
  instruction = Instruction {
    op,
    register: if op.has_register { register } else { 0 },
    operand: if op.has_operand { operand } else { 0 },
  }

  var code: List<u8> = [0xff]
  instruction.encode(edit code)
  expect decode(code, 1) == instruction
  expect decode(code[..code.size - 1], 1) is none
}

test parse_word {
  "12"          => 12
  "0xffffffff"  => 0xffff_ffff
  "0x100000000" => none
  "0x"          => none
  "-1"          => none
}
