import random
import ./assembler
import ./chain { Frame }
import ./crashes { Filler, junk }
import ./emulator
import ./inputs { Inputs, Listed }
import ./program

fn slots_of(found: Listed, keep: fn(Frame) -> Bool) -> List<Size> {
  var slots = List<Size>()
  for frame in found.frames {
    if frame.origin is :word(slot, _) and keep(frame) { slots.push(slot) }
  }

  slots
}

test "an undamaged stack gives the true chain, with no guess" (seed: u32) {
  var rng = random.new(seed)
  crash = crashes.generate(edit rng, crashes.large)
  best = Inputs(crash.program, crash.stack).recovered().chains[0]
  expect slots_of(best, frame => not frame.is_guessed) == crash.live_slots
  expect best.frames.size == crash.live_slots.size + 1
  expect best.frames.all(frame => frame.link is :supported(evidence) and evidence.has_frame_link)
}

test "an undamaged stack with computed calls gives the true chain, and only needed gaps" (
  seed: u32,
) {
  var rng = random.new(seed)
  whole = crashes.generate(edit rng, crashes.computing)
  for crash in [whole, whole.at_enter()] {
    chains = Inputs(crash.program, crash.stack).recovered().chains
    expect chains.size == 1 and chains[0].frames.size == crash.live_slots.size + 1
    expect slots_of(chains[0], _ => true) == crash.live_slots
    for frame in chains[0].frames {
      expect not frame.is_guessed and frame.link is not :bridged(_)
      expect (frame.link is :supported(_))
        == crash.program.can_reach(frame.next.callee, frame.function)
    }
  }
}

test "a frame with no mark was really live, whatever junk is written" (seed: u32) {
  var rng = random.new(seed)
  crash = crashes.generate(edit rng, crashes.large)
  for _ in 0..10 {
    found = Inputs(crash.program, crash.damaged(edit rng, :junk)).recovered()
    for shown in found.chains {
      unmarked = slots_of(shown, frame => not frame.is_guessed)
      expect unmarked.all(slot => crash.live_slots.has(slot))
    }
  }
}

test "a live frame whose frame link survives has no supported link but the true one" (seed: u32) {
  var rng = random.new(seed)
  crash = if rng.chance(0.5) {
    crashes.generate(edit rng, crashes.computing)
  } else {
    crashes.recursive(edit rng)
  }

  for _ in 0..10 {
    dump = crash.damaged(edit rng, :junk)
    for frame in Inputs(crash.program, dump).recovered().chains.flat_map(shown => shown.frames) {
      (own, has_link) = match frame.origin {
        :crash(_) => (-1, dump.fp is not none)
        :word(slot, _) => (Int(slot), crash.live_slots.has(slot) and dump.word(slot - 1) != junk)
      }

      true_next = crash.live_slots.first_where(slot => slot > own) else dump.base_slot()
      if has_link and frame.link is :supported(_) { expect frame.next.slot == true_next }
    }
  }
}

test "the true pc is never ignored, however the program makes its calls" (seed: u32) {
  var rng = random.new(seed)
  crash = crashes.generate(edit rng, crashes.computing)
  damaged = crash.damaged(edit rng, :junk)
  for dump in [crash.stack, damaged, crashes.cut_short(damaged, edit rng)] {
    for shown in Inputs(crash.program, dump).recovered().chains {
      if dump.pc is some(pc) { expect shown.frames.first()?.origin == :crash(pc) }
      expect slots_of(shown, frame => not frame.is_guessed).all(slot => crash.live_slots.has(slot))
    }
  }
}

test "there's always a chain, and the alternatives follow in order" (seed: u32, filler: Filler) {
  var rng = random.new(seed)
  crash = crashes.generate(edit rng, crashes.large)
  var dump = crash.damaged(edit rng, filler)
  if rng.chance(0.5) { dump.pc = rng.choice(crash.program.calls)?.return_address }
  found = Inputs(crash.program, dump).recovered()
  scores = found.chains.map(each => each.score)
  expect scores == found.chains.map(each => each.frames.sum(frame => frame.link.score()))
  expect scores.reversed().is_sorted() and scores.size <= 4
}

// The other tests hold for any scores. This one fails if the scores stop picking the truth.
test "nearly all surviving frames are found, and few leftovers are" {
  var surviving = 0, proposed = 0, right = 0, candidates = 0
  for seed in 0..300 {
    var rng = random.new(seed)
    crash = crashes.generate(edit rng, crashes.large)
    dump = crash.damaged(edit rng, :junk)
    found = Inputs(crash.program, dump).recovered(max_alternatives: 0)
    slots = slots_of(found.chains[0], _ => true)
    surviving += crash.surviving_slots(dump).size
    proposed += slots.size
    right += slots.count(slot => crash.live_slots.has(slot))
    candidates += found.candidate_count
  }

  leftovers = candidates - surviving
  expect leftovers > 300
  expect 100 * right >= 97 * surviving
  expect 100 * (proposed - right) <= 17 * leftovers
}

test "a crash in `enter` has no frame of its own yet" {
  source = "fn main\nenter 3\ncall huge\nret\nfn huge\nenter 0xffffffff\nret"
  loaded = program.load(assembler.assemble(source))
  :crashed(:overflow, dump) = emulator.run(loaded, 9) else panic("it overflows")
  best = Inputs(loaded, inputs.stack_of(dump)).recovered().chains[0]
  expect best.frames.map(frame => frame.function) == [1, 0]
  expect best.frames.all(frame => frame.link is :supported(_))
}
