// Makes crashes whose true chains are known, by running random programs.
import random { Rng }
import ./assembler
import ./emulator
import ./inputs
import ./machine
import ./program { Program }
import ./plain/stack { Stack }

pub data Crash { program: Program, stack: Stack, live_slots: List<Size> }

pub data Shape {
  functions: Size,
  max_locals: Size,
  max_calls: Size,
  computes_addresses: Bool = false,  // If so, the code can't support some of the true links.
}

pub const small = Shape { functions: 4, max_locals: 5, max_calls: 9 }
pub const large = Shape { functions: 12, max_locals: 30, max_calls: 80 }
pub const computing = Shape { ..large, computes_addresses: true }

pub fn generate(edit rng: Rng, shape: Shape) -> Crash { run(random_source(edit rng, shape)) }

// Three recursions, one inside another, most of which are deep enough to be folded.
pub fn recursive(edit rng: Rng) -> Crash {
  var source = ""
  for function in 0..3 {
    source.add("fn f{function}\nenter {rng.below(3)}\n")
    if rng.chance(0.3) { source.add("set r0 {rng.below(3)}\ngrow r0\n") }
    source.add("jz r1 next{function}\nadd r1 0xffffffff\ncall f{function}\n")
    source.add("next{function}:\nset r1 {rng.below(40)}\ncall f{function + 1}\nret\n")
  }

  run("fn main\nenter 0\nset r1 {rng.below(40)}\ncall f0\nret\n{source}fn f3\nenter 0\ntrap")
}

fn run(source: Str) -> Crash {
  loaded = program.load(assembler.assemble(source))
  :crashed(:trap, written) =
    emulator.run(loaded, 100_000) else panic("the program ends with a trap")
  dump = inputs.stack_of(written)
  Crash { live_slots: follow_frame_links(dump), program: loaded, stack: dump }
}

// r1 counts down to the crash, and r2 limits the calls that can recurse.
fn random_source(edit rng: Rng, shape: Shape) -> Text {
  var source = ""
  for function in 0..shape.functions {
    locals = rng.below(if rng.chance(0.3) { shape.max_locals + 1 } else { 3 })
    source.add("fn f{function}\nenter {locals}\nentered{function}:\n")
    if function == 0 {
      source.add("set r1 {2 + rng.below(shape.max_calls)}\nset r2 5\n")
    }

    for step in 0..2 + rng.below(3) {
      source.add("add r1 0xffffffff\njz r1 crash{function}\n")
      if rng.chance(0.1) {
        source.add("set r0 {rng.below(shape.max_locals)}\ngrow r0\n")
      }

      callee = 1 + rng.below(shape.functions - 1)
      call = random_call(edit rng, shape, callee)
      skip = "skip{function}_{step}"
      source.add(
        if callee > function { call } else { "jz r2 {skip}\nadd r2 0xffffffff\n{call}{skip}:\n" }
      )
    }

    if function > 0 { source.add("ret\n") }
    source.add("crash{function}:\ntrap\n")
  }

  source
}

fn random_call(edit rng: Rng, shape: Shape, callee: Size) -> Text {
  if shape.computes_addresses and rng.chance(0.3) {
    return "set r0 entered{callee}\nadd r0 0xfffffffb\ncallr r0\n"
  }

  if rng.chance(0.2) { "set r0 f{callee}\ncallr r0\n" } else { "call f{callee}\n" }
}

// An ordinary backtrace, which returns the slot of each return address.
fn follow_frame_links(dump: Stack) -> List<Size> {
  var slots = List<Size>(), frame = dump.fp else panic("the emulator knows fp")
  loop {
    slot = (frame - dump.sp) / 4
    frame = dump.word(slot)
    if frame == 0 { return slots }
    slots.push(slot + 1)
  }
}

// The same run, if it had crashed in the innermost function's `enter`.
pub fn Crash.at_enter(self) -> Crash {
  (some(pc), some(fp)) = (@stack.pc, @stack.fp) else panic("the emulator knows the registers")
  function = @program.function_at(pc) else panic("pc is at an instruction")
  first_slot = (fp - @stack.sp) / 4 + 1
  var dump = Stack(@stack.bytes[4 * first_slot..])
  (dump.pc, dump.fp) = (u32(@program.functions[function].start), @stack.word(first_slot - 1))
  Crash {
    program: @program,
    stack: dump,
    live_slots: @live_slots.map(slot => Size(slot - first_slot)),
  }
}

pub const junk: u32 = 0x4141_4141

pub type Filler = junk | forged_addresses

// Overwrites a few runs of words, and may lose each register.
pub fn Crash.damaged(self, edit rng: Rng, filler: Filler) -> Stack {
  var bytes = copy @stack.bytes
  for _ in 0..=rng.below(3) {
    first = rng.below(@stack.word_count())
    for slot in first..min(first + 1 + rng.below(8), @stack.word_count()) {
      word = match filler {
        :junk => junk
        :forged_addresses if rng.chance(0.4) =>
          @program.calls[rng.below(@program.calls.size)].return_address
        :forged_addresses => u32(@stack.address_of(rng.below(@stack.word_count())))
      }

      bytes.store_le32(slot * 4, word)
    }
  }

  var dump = Stack(bytes)
  if rng.chance(0.7) { dump.pc = @stack.pc }
  if rng.chance(0.5) { dump.fp = @stack.fp }
  dump
}

// Loses the top of a dump.
pub fn cut_short(dump: Stack, edit rng: Rng) -> Stack {
  var rest = Stack(dump.bytes[..4 * (1 + rng.below(dump.word_count()))], u32(dump.sp))
  (rest.pc, rest.fp) = (dump.pc, dump.fp)
  rest
}

// The slots of the live return addresses that a damaged dump still has.
pub fn Crash.surviving_slots(self, dump: Stack) -> List<Size> {
  @live_slots.filter(slot => slot < dump.word_count() and dump.word(slot) == @stack.word(slot))
}

// A stack on which many frames end at the same few slots, and many lost frames would start there.
// No run left it, so none of its frames is live.
pub fn crowded(edit rng: Rng) -> Crash {
  (count, max_calls) = (rng.between(10, 20), rng.choice([2, 5, 30]) else panic("there are three"))
  var source = ""
  for function in 0..count {
    source.add("fn f{function}\nenter {function}\ncall f{function}\n")
    copies = if rng.chance(0.3) { 40 } else { 1 }
    for _ in 0..rng.below(max_calls) { source.add("call f{rng.below(count)}\n".repeat(copies)) }
    if rng.chance(0.6) { source.add("set r0 f{function}\n") }
    source.add(if rng.chance(0.5) { "callr r0\nret\n" } else { "ret\n" })
  }

  loaded = program.load(assembler.assemble(source))
  spacing = rng.between(count + 4, 2 * count + 4)
  var bytes = List.filled((3 * spacing + 3) * machine.word_size, u8(0))
  for lost_slot in [spacing, 2 * spacing, 3 * spacing] {
    for _ in 0..2 * count {
      call = loaded.calls[rng.below(loaded.calls.size)]
      below = lost_slot - loaded.functions[call.caller].frame_words
      bytes.store_le32(below * machine.word_size, call.return_address)
      :named(callee) = call.callee else continue
      above = (lost_slot + loaded.functions[callee].frame_words) * machine.word_size
      if above < bytes.size { bytes.store_le32(above, call.return_address) }
    }
  }

  Crash { program: loaded, stack: Stack(bytes), live_slots: [] }
}

// A stack of return addresses and of frame links that lead a little way up, for a few functions
// that often grow. It has many ties. No run left it, so none of its frames is live.
pub fn tangled(edit rng: Rng) -> Crash {
  count = rng.between(1, 4)
  var source = ""
  for function in 0..count {
    source.add("fn f{function}\nenter {rng.below(5)}\n")
    for _ in 0..=rng.below(2) { source.add("call f{rng.below(count)}\n") }
    if rng.chance(0.6) { source.add("grow r0\n") }
    if rng.chance(0.3) { source.add("set r0 f{function}\n") }
    source.add(if rng.chance(0.5) { "callr r0\nret\n" } else { "ret\n" })
  }

  loaded = program.load(assembler.assemble(source))
  words = rng.between(4, 60)
  sp = machine.stack_top - words * machine.word_size
  var bytes = List<u8>()
  for slot in 0..words {
    bytes.put_le32(
      if rng.chance(0.5) {
        loaded.calls[rng.below(loaded.calls.size)].return_address
      } else {
        u32(sp + (slot + rng.below(12)) * machine.word_size)
      }
    )
  }

  var dump = Stack(bytes)
  if rng.chance(0.7) {
    dump.pc = u32(loaded.functions[rng.below(count)].start + 5 * rng.below(2))
  }

  if rng.chance(0.7) { dump.fp = u32(sp + rng.below(12) * machine.word_size) }
  Crash { program: loaded, stack: dump, live_slots: [] }
}
