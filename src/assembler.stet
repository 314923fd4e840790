// Turns assembly source into a program's functions. It only encodes what's written, and leaves the
// rules about a whole function to the loader.
import ./image { Name, Routine }
import ./machine { Instruction, Op }

pub table Problem  | message: Str {
  bad_name         | "a name needs letters, digits or underscores, and can't start with a digit"
  repeated_name    | "this name is already defined"
  outside_function | "expected `fn NAME` first"
  unknown_op       | "there's no such instruction"
  wrong_operands   | "this instruction has too few or too many operands"
  bad_register     | "expected a register from r0 to r255"
  bad_operand      | "expected a 32-bit number, or a name that's defined"
}

pub data Mistake { line_number: Int, problem: Problem }

type Statement = function(Name) | label(Name) | instruction(Op, operands: List<Str>)

pub fn assemble(source: Str) -> List<Routine> {
  addresses = find_addresses(source)
  var routines = List<Routine>()
  each_statement(source, statement => match statement {
    :function(name) => routines.push(Routine { name, code: [] })
    :label(_) => {}
    :instruction(op, operands) => {
      if routines.is_empty() { fail Problem.outside_function }
      edit routine = routines[routines.size - 1]
      resolve(op, operands, addresses).encode(edit routine.code)
    }
  })

  routines
}

// This is a pass of its own, so that a name can be used above its definition.
fn find_addresses(source: Str) -> Map<Text, Int> {
  var addresses = Map<Text, Int>(), next = machine.code_start
  each_statement(source, statement => match statement {
    :function(name) | :label(name) => {
      if addresses.has(name) { fail Problem.repeated_name }
      addresses[name] = next
    }
    :instruction(op, _) => next += op.size()
  })

  addresses
}

fn each_statement(source: Str, visit: fn(Statement) fails Problem) {
  for index, line in source.lines() {
    (text, _comment) = line.cut(';')
    if text.is_blank() { continue }
    visit(parse(text.words().list())) catch problem {
      fail Mistake { line_number: index + 1, problem }
    }
  }
}

fn parse(words: [Str]) -> Statement {
  require not words.is_empty()

  if words is ["fn", name] { return :function(Name.of(name) else fail Problem.bad_name) }
  if words is [word] and word.strip_suffix(":") is some(name) {
    return :label(Name.of(name) else fail Problem.bad_name)
  }

  op = Op.from_name(words[0]) else fail Problem.unknown_op
  if words.size != 1 + Int(op.has_register) + Int(op.has_operand) { fail Problem.wrong_operands }
  :instruction(op, words[1..])
}

fn resolve(op: Op, operands: [Str], addresses: Map<Text, Int>) -> Instruction {
  var instruction = Instruction { op }
  if op.has_register {
    instruction.register = parse_register(operands[0]) else fail Problem.bad_register
  }

  if op.has_operand {
    word = operands[operands.size - 1]
    value = if addresses.get(word) is some(address) {
      u32.of(address)
    } else {
      machine.parse_word(word)
    }

    instruction.operand = value else fail Problem.bad_operand
  }

  instruction
}

fn parse_register(word: Str) -> u8? {
  digits = try word.strip_prefix("r")
  u8.of(try digits.parse_digits(10))
}
