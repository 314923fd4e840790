import random
import ./assembler { assemble }
import ./crashes
import ./inputs { Inputs }
import ./plain/stack as plain

// These are functions 0 to 3, and their frames take 3, 4, 5 and at least 2 words.
const source = """
  fn main
    enter 1
    call middle
    ret
  fn middle
    enter 2
    set r0 leaf
    callr r0
    call growing
    ret
  fn leaf
    enter 3
    ret
  fn growing
    enter 0
    grow r0
    call leaf
    ret
  """

// Judges a frame whose return address should be in slot 10, and whose frame link says 12.
fn judged(function: u32, slot: Size, callee: Callee) -> Link {
  inner = Inner { function, return_slot: 10, can_grow: function == 3, linked_slot: 12 }
  judge(inputs.map_of(program.load(assemble(source))), inner, Outer { slot, callee })
}

fn supported(is_named: Bool, grown_words: Size?, has_frame_link: Bool) -> Link {
  :supported(Evidence { is_named, grown_words, has_frame_link })
}

test judged {
  1, 10, :named(1) => supported(true, none, false)
  2, 10, :pointer  => supported(false, none, false)
  3, 12, :named(3) => supported(true, 2, true)
  1, 13, :named(0) => :bridged(0)
  2, 14, :named(1) => :bridged(1)
  1, 10, :named(2) => :gap(false)  // The callee is wrong.
  1, 10, :pointer  => :gap(true)   // Its address isn't taken.
  3, 12, :pointer  => :gap(true)
  1, 12, :pointer  => :gap(false)
  3, 10, :pointer  => :gap(false)
  1, 12, :named(1) => :gap(false)  // A frame link can't overrule the frame's size.
  3, 9, :named(3)  => :gap(false)
  3, 10, :named(3) => :gap(false)  // The frame link says that it grew.
  3, 13, :named(3) => :gap(false)
  2, 13, :named(0) => :gap(false)  // main would fit, but doesn't call leaf.
  1, 14, :named(0) => :gap(false)
  2, 12, :named(3) => :gap(false)
  3, 14, :named(1) => :gap(false)
}

// Judges a frame that can grow, and would end in slot 10 if it hadn't.
fn judged_with_link(linked_slot: Size?, slot: Size) -> Link {
  inner = Inner { function: 3, return_slot: 10, can_grow: true, linked_slot }
  judge(inputs.map_of(program.load(assemble(source))), inner, Outer { slot, callee: :named(3) })
}

test judged_with_link {
  none, 10 => supported(true, 0, false)
  9, 13    => supported(true, 3, false)  // This link leaves no room for the frame.
  9, 9     => :gap(false)
  10, 10   => supported(true, 0, true)
  10, 13   => :gap(false)
}

fn return_slot_at(pc: u32?) -> Size? {
  var dump = plain.Stack(List.filled(40, u8(0)))
  dump.pc = pc
  Inputs { map, stack, .. } = Inputs(program.load(assemble(source)), dump)
  Inner.of_crash(map, stack)?.return_slot
}

test return_slot_at {
  0x10000 => 0
  0x10005 => 2
  0x10006 => none
  none    => none
}

test "each link of a real, undamaged stack forces the next frame" (seed: u32) {
  var rng = random.new(seed)
  crash = crashes.generate(edit rng, crashes.large)
  given = Inputs(crash.program, crash.stack)
  Inputs { map, stack, .. } = given
  var inner = Inner.of_crash(map, stack) else panic("pc is known")
  for candidate in given.candidates() {
    if not crash.live_slots.has(candidate.slot) { continue }
    expect judge(map, inner, Outer.of_candidate(candidate)).forces_outer()
    inner = Inner.of_candidate(map, stack, candidate)
  }

  expect judge(map, inner, Outer.of_base(stack)).forces_outer()
}
