// Runs a program until it crashes, so that there's a real stack to reconstruct.
import ./machine { Instruction, code_start, stack_bottom, stack_top, word_size }
import ./program { Program }

pub table Fault  | message: Str {
  trap           | "a trap"
  overflow       | "a stack overflow"
  bad_access     | "an access above the stack"
  bad_pointer    | "a call through a bad pointer"
  bad_frame_link | "a return with a bad frame link"
  bad_return     | "a return to a bad address"
}

// The bytes are the memory from sp up.
pub data Dump { bytes: List<u8>, pc: u32, fp: u32 }

pub fn Dump.sp(self) -> Int { stack_top - @bytes.size }

pub type Outcome = crashed(Fault, Dump) | finished | still_running

// An instruction that faults changes nothing, so pc, sp and fp describe the moment before it.
type Cpu {
  pc: u32 = code_start,
  sp: Int = stack_top - word_size,
  fp: u32 = 0,
  registers: [u32; 256] = [0; 256],

  // The stack's words from the top down, as far as sp has ever reached.
  memory: List<u32> = [0],
}

pub fn run(program: Program, max_steps: Size) -> Outcome {
  claim Cpu.step.calls.size <= max_steps

  code = program.functions.flat_map(function => function.code)
  var cpu = Cpu {}, steps_left = max_steps
  loop {
    instruction = machine.decode(code, cpu.pc - code_start) else panic("pc is at an instruction")
    steps = cpu.steps_for(instruction)
    if steps > steps_left { return :still_running }
    steps_left -= steps
    cpu.step(program, instruction) catch fault { return :crashed(fault, cpu.dump()) }
    if cpu.sp == stack_top { return :finished }
  }
}

// A fill that would run off the stack writes nothing, so it's one step like any other instruction.
fn Cpu.steps_for(self, instruction: Instruction) -> Size {
  words = Int(instruction.operand)
  if instruction.op is :fill and 1 <= words <= index_of(@sp) + 1 { words } else { 1 }
}

fn Cpu.step(edit self, program: Program, instruction: Instruction) {
  // The words that change lie in one stretch, which has at most a word for each step.
  claim every first in 0..@memory.size {
    every last in first + (old self).steps_for(instruction)..@memory.size {
      @word(first) == (old self).word(first) or @word(last) == (old self).word(last)
    }
  }

  Instruction { op, register, operand } = instruction
  value = @registers[register]
  var next = @pc + u32(op.size())
  match op {
    :trap => fail Fault.trap
    :enter => {
      frame = @sp - word_size
      @reserve(1 + Int(operand))
      @memory[index_of(frame)] = @fp
      @fp = u32(frame)
    }
    :grow => @reserve(value)
    :ret => next = @leave(program)
    :call => {
      @push(next)
      next = operand
    }
    :callr => {
      function = program.function_at(value) else fail Fault.bad_pointer
      if program.functions[function].start != value { fail Fault.bad_pointer }
      @push(next)
      next = value
    }
    :jump => next = operand
    :jz => if value == 0 { next = operand }
    :set => @registers[register] = operand
    :add => @registers[register] = value +% operand
    :load => @registers[register] = @memory[@local(operand)]
    :store => @memory[@local(operand)] = value
    :fill => if operand > 0 { @memory[@local(operand - 1)..=@local(0)].fill(value) }
  }

  @pc = next
}

// A word that sp has never reached is 0.
spec fn Cpu.word(self, index: Int) -> Int { @memory.get(index) else 0 }

fn index_of(address: Int) -> Size { (stack_top - address) / word_size - 1 }

// Returns the index in memory of the word that's this many words above sp.
fn Cpu.local(self, words: u32) -> Size { Size.of(index_of(@sp) - words) else fail Fault.bad_access }

fn Cpu.reserve(edit self, words: Size) {
  sp = @sp - words * word_size
  if sp < stack_bottom { fail Fault.overflow }
  @sp = sp
  @memory.grow_to(index_of(sp) + 1, 0)
}

fn Cpu.push(edit self, word: u32) {
  @reserve(1)
  @memory[index_of(@sp)] = word
}

// Pops the current frame, and returns its return address.
fn Cpu.leave(edit self, program: Program) -> u32 {
  frame = Int(@fp)
  caller_sp = frame + machine.frame_overhead * word_size
  if frame < @sp or caller_sp > stack_top or frame % word_size != 0 { fail Fault.bad_frame_link }

  address = @memory[index_of(frame + word_size)]
  is_valid = if caller_sp == stack_top {
    address == 0
  } else {
    program.function_at(address) is not none
  }

  if not is_valid { fail Fault.bad_return }

  @fp = @memory[index_of(frame)]
  @sp = caller_sp
  address
}

fn Cpu.dump(self) -> Dump {
  var bytes = List<u8>()
  for word in reverse @memory[..=index_of(@sp)] { bytes.put_le32(word) }
  Dump { bytes, pc: @pc, fp: @fp }
}
