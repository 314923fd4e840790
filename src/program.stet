// The plain loader, which keeps the code for the emulator and says what's wrong with a program. It
// also works out the calls and the frames' sizes, and the tests hold the code map to those.
import bitset { BitSet }
import ./image { Name, Routine }
import ./machine { Instruction, code_start }
import ./meaning { starts_instruction }

pub data Function {
  name: Name,
  start: Size,
  code: List<u8>,
  frame_words: Size,  // This includes the return address and the frame link.
  can_grow: Bool,     // If so, frame_words is only the least that the frame takes.
}

// Functions are referred to by their positions in Program.functions.
pub type Callee = named(u32) | pointer

// The offset is where the instruction starts in the caller's code.
pub data Call { caller: u32, offset: u32, return_address: u32, callee: Callee }

pub const entry_function: u32 = 0

pub type Program {
  pub readonly functions: List<Function>,
  pub readonly calls: List<Call>,  // These are in order of address.
  instruction_starts: BitSet,
  taken_functions: BitSet,
  call_graph: Set<(u32, Callee)>,
}
  claim every call in @calls { is_real_call(@functions, call) }
  claim every edge in @call_graph {
    any call in @calls { edge == (call.caller, call.callee) }
  }

// Whether the code has this call, and it ends at its return address. The opcodes and sizes here are
// from MACHINE.md.
pub spec fn is_real_call(functions: [Function], call: Call) -> Bool {
  if call.caller >= functions.size { return false }
  code = functions[call.caller].code
  offset = Int(call.offset)
  end = call.return_address - functions[call.caller].start
  end <= code.size and starts_instruction(code, offset) and match call.callee {
    :named(target) => end == offset + 5
      and code[offset] == 0x04
      and target < functions.size
      and code.load_le32(offset + 1) == functions[target].start
    :pointer => end == offset + 2 and code[offset] == 0x05
  }
}

pub table Problem | message: Str {
  no_functions    | "the program has no functions"
  too_large       | "the code reaches the stack"
  bad_instruction | "the instruction is unknown or cut short"
  misplaced_enter | "a function has to start with `enter`, and have no other"
  runs_off_end    | "a function has to end with `ret`, `jump` or `trap`"
  bad_call        | "a call has to go to the start of a function"
  bad_jump        | "a jump has to go to an instruction in its own function, after the `enter`"
}

pub data Invalid { address: Int, problem: Problem }

pub fn load(take routines: List<Routine>) -> Program {
  functions = lay_out(routines)
  by_start = index_by_start(functions)
  var calls = List<Call>(), instruction_starts = BitSet(), taken_functions = BitSet()
  for index, function in functions {
    listing = disassemble(function.code, function.start)
    for line in listing { instruction_starts.add(function.start + line.offset) }
    check_flow(function, listing, instruction_starts)

    for line in listing {
      if call_at(functions, by_start, u32(index), line) is some(call) { calls.push(call) }
      if line.instruction.op is :set and by_start.get(line.instruction.operand) is some(taken) {
        taken_functions.add(taken)
      }
    }
  }

  call_graph = Set.of(calls.map(call => (call.caller, call.callee)))
  Program { functions, calls, instruction_starts, taken_functions, call_graph }
}

// Returns the function that has an instruction which starts at this address.
pub fn Program.function_at(self, address: u32) -> u32? {
  if not @instruction_starts.has(address) { return none }
  u32(@functions.partition_point(function => function.start <= address) - 1)
}

// A call through a pointer is taken to reach any function whose address the code takes.
pub fn Program.can_reach(self, callee: Callee, function: u32) -> Bool {
  claim if callee is :named(target) { result == (target == function) }

  match callee {
    :named(target) => target == function
    :pointer => @taken_functions.has(function)
  }
}

pub fn Program.can_call(self, caller: u32, function: u32) -> Bool {
  claim if result {
    any call in @calls { call.caller == caller and @can_reach(call.callee, function) }
  }

  @call_graph.has((caller, :named(function)))
    or (@can_reach(:pointer, function) and @call_graph.has((caller, :pointer)))
}

fn lay_out(take routines: List<Routine>) -> List<Function> {
  if routines.is_empty() { fail Invalid { address: code_start, problem: :no_functions } }

  var functions = List<Function>(), start: Size = code_start
  for routine in take routines {
    Routine { name, code } = take routine
    end = start + code.size
    if end > machine.stack_bottom { fail Invalid { address: start, problem: :too_large } }

    listing = disassemble(code, start)
    if listing.is_empty() or listing[0].instruction.op is not :enter {
      fail Invalid { address: start, problem: :misplaced_enter }
    }

    frame_words = Int(listing[0].instruction.operand) + machine.frame_overhead
    can_grow = listing.any(line => line.instruction.op is :grow)
    functions.push(Function { name, start, code, frame_words, can_grow })
    start = end
  }

  functions
}

fn index_by_start(functions: [Function]) -> Map<Int, u32> {
  claim is_index_of(functions, result)

  var by_start = Map<Int, u32>()
  for index, function in functions { by_start[function.start] = u32(index) }

  by_start
}

spec fn is_index_of(functions: [Function], by_start: Map<Int, u32>) -> Bool {
  every start, index in by_start { index < functions.size and functions[index].start == start }
}

data Line { offset: Size, instruction: Instruction }

spec fn is_real_line(code: [u8], line: Line) -> Bool {
  op = line.instruction.op
  starts_instruction(code, line.offset)
    and line.offset + op.size() <= code.size
    and Int(op) == code[line.offset]
    and (op is not :call or line.instruction.operand == code.load_le32(line.offset + 1))
}

// Decoding from the start of a function is what tells a real call from an operand that looks like
// one. The start address is only used to report a failure.
fn disassemble(code: [u8], start: Size) -> List<Line> {
  claim if succeeds {
    every line in result { is_real_line(code, line) }
  }

  var listing = List<Line>(), offset: Size = 0
  while offset < code.size {
    invariant starts_instruction(code, offset)

    instruction = machine.decode(code, offset)
      else fail Invalid { address: start + offset, problem: :bad_instruction }
    listing.push(Line { offset, instruction })
    offset += instruction.op.size()
  }

  listing
}

// Refuses a function that could run an instruction outside its listing, or make a second frame.
fn check_flow(function: Function, listing: [Line], instruction_starts: BitSet) {
  end = function.start + function.code.size
  for line in listing {
    Instruction { op, operand, .. } = line.instruction
    address = function.start + line.offset
    if op is :enter and line.offset > 0 { fail Invalid { address, problem: :misplaced_enter } }
    if op is :jump | :jz
        and not (function.start < operand < end and instruction_starts.has(operand)) {
      fail Invalid { address, problem: :bad_jump }
    }

    if address + op.size() == end and op is not :ret | :jump | :trap {
      fail Invalid { address, problem: :runs_off_end }
    }
  }
}

fn call_at(functions: [Function], by_start: Map<Int, u32>, caller: u32, line: Line) -> Call? {
  proved require caller < functions.size and is_real_line(functions[caller].code, line)
  proved require is_index_of(functions, by_start)
  claim if succeeds and result is some(call) { is_real_call(functions, call) }

  Instruction { op, operand, .. } = line.instruction
  address = functions[caller].start + line.offset
  callee: Callee = match op {
    :call => :named(by_start.get(operand) else fail Invalid { address, problem: :bad_call })
    :callr => :pointer
    else => return none
  }

  Call { caller, offset: u32(line.offset), return_address: u32(address + op.size()), callee }
}
