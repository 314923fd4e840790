import random { Rng }
import /bench/workload { Shape, Workload }
import ./crashes { Filler }
import ./inputs { Inputs }
import ./plain/stack as plain_stack
import ./plain/trace as plain
import ./program { Program }

fn report_text(
  loaded: Program,
  dump: plain_stack.Stack,
  max_alternatives: u8,
  block_words: Size = 40,
  page_frames: Size = 7,
) -> Text {
  Inputs { map, stack, dump: words } = Inputs(loaded, dump)
  found = recovery.recover(map, stack, words, max_alternatives, block_words)
  report = Report(map, stack, found, page_frames)
  report.pages.flat_map(page => report.text_of(page)).into_text() else panic("reports are ASCII")
}

// Reads a printed frame's return address, and the address of the word that's said to hold it.
fn addresses_in(line: Str) -> (u32, u32)? {
  [_, _, "return", "address", value, "at", place, ..] = line.words().list() else return none
  (try machine.parse_word(value), try machine.parse_word(place))
}

// Walks the code by the sizes in MACHINE.md, without the decoder or the loader's list of calls.
fn follows_call(loaded: Program, address: u32) -> Bool {
  sizes = [1, 5, 2, 1, 5, 2, 5, 6, 6, 6, 6, 6, 6]
  code = loaded.functions.flat_map(function => function.code)
  var offset = 0
  while offset < code.size {
    opcode = code[offset]
    offset += sizes[opcode]
    if 0x10000 + offset == address { return opcode is 4 | 5 }
  }

  false
}

test "what's printed keeps the rules" (seed: u32, filler: Filler) {
  var rng = random.new(seed)
  crash = crashes.generate(edit rng, crashes.large)
  dump = crash.damaged(edit rng, filler)
  var last_slot = -1
  for line in report_text(crash.program, dump, 3).lines() {
    if line.is_empty() { last_slot = -1 }
    if line.contains("lost") { expect line.ends_with("[guessed]") }

    (address, place) = addresses_in(line) else continue
    slot = (place - dump.sp) / 4
    expect slot > last_slot and dump.word(slot) == address and follows_call(crash.program, address)
    if filler is :junk {
      expect crash.live_slots.has(slot) or line.ends_with("[guessed]")
    }

    last_slot = slot
  }
}

test "an alternative shows each frame that the best chain lacks" (seed: u32) {
  var rng = random.new(seed)
  crash = crashes.generate(edit rng, crashes.large)
  dump = crash.damaged(edit rng, :forged_addresses)
  Inputs { map, stack, dump: words } = Inputs(crash.program, dump)
  found = recovery.recover(map, stack, words, 3)
  sections = report_text(crash.program, dump, 3).split_text("\nAlternative ")
  best = found.chains[0].frames(map, stack, 0, found.chains[0].frame_count)
  for number in 1..found.chains.size {
    shown = sections[number].lines().filter_map(line => addresses_in(line))
    other = found.chains[number]
    for frame in other.frames(map, stack, 0, other.frame_count) {
      if best.any(each => each.source == frame.source and each.link == frame.link) { continue }
      expect match frame.source {
        :crash(pc) => sections[number].contains("crashed at {address_text(pc)}")
        :word(slot, address) => shown.has((address, u32(stack.address_of(slot))))
      }
    }
  }
}

fn check_against_plain(loaded: Program, dump: plain_stack.Stack, edit rng: Rng) {
  max_alternatives = u8(rng.below(6))
  block_words = 1 + rng.below(2 * dump.word_count())
  expect report_text(loaded, dump, max_alternatives, block_words, 1 + rng.below(30))
    == plain.report_text(loaded, dump, max_alternatives)
}

test "a damaged crash gives the plain version's report" (seed: u32, filler: Filler) {
  var rng = random.new(seed)
  crash = crashes.generate(edit rng, crashes.large)
  for _ in 0..10 {
    var dump = crash.damaged(edit rng, filler)
    if rng.chance(0.2) { dump.pc = rng.choice(crash.program.calls)?.return_address }
    check_against_plain(crash.program, dump, edit rng)
  }
}

test "a small copy of the timed load gives the plain version's report" (seed: u32, shape: Shape) {
  var rng = random.new(seed)
  made = Workload(edit rng, rng.between(4, if rng.chance(0.8) { 30 } else { 600 }))
  dump = inputs.stack_of(made.dump(edit rng, shape, 3000, junk_spacing: 500))
  check_against_plain(program.load(made.routines), dump, edit rng)
}

test "a crowd of frames at one slot gives the plain version's report" (seed: u32) {
  var rng = random.new(seed)
  crash = crashes.crowded(edit rng)
  check_against_plain(crash.program, crash.stack, edit rng)
}
