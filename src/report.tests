import random { Rng }
import /bench/workload { Shape, Workload }
import ./chain { Frame }
import ./crashes { Crash, Filler }
import ./inputs { Inputs }
import ./machine { address_text }
import ./plain/hide as plain_hide
import ./plain/stack as plain_stack
import ./plain/trace as plain
import ./program { Callee, Program }
import ./read_back { FrameLine, SharedLine, frame_line, frame_lines, shared_line }

// The blocks and pages are small, so that a small crash has several of each.
fn report_text(
  loaded: Program,
  dump: plain_stack.Stack,
  max_alternatives: u8 = 3,
  block_words: Size = 40,
  page_frames: Size = 7,
  max_paths: u8 = 0,
  hidden: Set<u32> = Set(),
) -> Text {
  Inputs { map, stack, dump: words } = Inputs(loaded, dump)
  found = recovery.recover(map, stack, words, max_alternatives, block_words)
  report = Report(map, stack, found, max_paths, hidden, page_frames)
  report.pages.flat_map(page => report.text_of(page)).into_text() else panic("reports are ASCII")
}

// Walks the code by the sizes in MACHINE.md, without the decoder or the loader's list of calls.
fn follows_call(loaded: Program, address: u32) -> Bool {
  sizes = [1, 5, 2, 1, 5, 2, 5, 6, 6, 6, 6, 6, 6]
  code = loaded.functions.flat_map(function => function.code)
  var offset = 0
  while offset < code.size {
    opcode = code[offset]
    offset += sizes[opcode]
    if 0x10000 + offset == address { return opcode is 4 | 5 }
  }

  false
}

test "what's printed keeps the rules" (seed: u32, filler: Filler) {
  var rng = random.new(seed)
  crash = crashes.generate(edit rng, crashes.large)
  dump = crash.damaged(edit rng, filler)
  var last_slot = -1
  for line in report_text(crash.program, dump).lines() {
    if line.is_empty() { last_slot = -1 }
    if line.contains("lost") { expect line.ends_with("[guessed]") }

    some(:word(address, place)) = frame_line(line)?.kind else continue
    slot = (place - dump.sp) / 4
    expect slot > last_slot and dump.word(slot) == address and follows_call(crash.program, address)
    if filler is :junk {
      expect crash.live_slots.has(slot) or line.ends_with("[guessed]")
    }

    last_slot = slot
  }
}

test "an alternative shows each frame that the best chain lacks" (seed: u32) {
  var rng = random.new(seed)
  crash = crashes.generate(edit rng, crashes.large)
  dump = crash.damaged(edit rng, :forged_addresses)
  chains = Inputs(crash.program, dump).recovered().chains
  sections = report_text(crash.program, dump).split_text("\nAlternative ")
  best = chains[0].frames
  for number in 1..chains.size {
    shown = frame_lines(sections[number]).map(line => line.kind)
    for frame in chains[number].frames {
      if best.any(each => each.origin == frame.origin and each.link == frame.link) { continue }
      expect match frame.origin {
        :crash(pc) => shown.has(:crash(pc))
        :word(slot, address) => shown.has(:word(address, u32(dump.address_of(slot))))
      }
    }
  }
}

fn check_against_plain(loaded: Program, dump: plain_stack.Stack, edit rng: Rng) {
  max_alternatives = u8(rng.below(6))
  block_words = 1 + rng.below(2 * dump.word_count())
  expect report_text(loaded, dump, max_alternatives, block_words, page_frames: 1 + rng.below(30))
    == plain.report_text(loaded, dump, max_alternatives)
}

test "a damaged crash gives the plain version's report" (seed: u32, filler: Filler) {
  var rng = random.new(seed)
  crash = crashes.generate(edit rng, crashes.large)
  for _ in 0..10 {
    var dump = crash.damaged(edit rng, filler)
    if rng.chance(0.2) { dump.pc = rng.choice(crash.program.calls)?.return_address }
    check_against_plain(crash.program, dump, edit rng)
  }
}

test "a small copy of the timed load gives the plain version's report" (seed: u32, shape: Shape) {
  var rng = random.new(seed)
  made = Workload(edit rng, rng.between(4, if rng.chance(0.8) { 30 } else { 600 }))
  dump = inputs.stack_of(made.dump(edit rng, shape, 3000, junk_spacing: 500))
  check_against_plain(program.load(made.routines), dump, edit rng)
}

test "a crowd of frames at one slot gives the plain version's report" (seed: u32) {
  var rng = random.new(seed)
  crash = crashes.crowded(edit rng)
  check_against_plain(crash.program, crash.stack, edit rng)
}

test "a tangle of frame links gives the plain version's report" (seed: u32) {
  var rng = random.new(seed)
  for _ in 0..20 {
    crash = crashes.tangled(edit rng)
    check_against_plain(crash.program, crash.stack, edit rng)
  }
}

// A frame as a reader sees it. A lost one has no address, and the crash has no place.
data Row { address: u32?, place: Int?, is_guessed: Bool, link: Text = "" }

fn Row.of(kind: read_back.Kind, is_guessed: Bool) -> Row {
  match kind {
    :crash(pc) => Row { address: pc, place: none, is_guessed }
    :word(address, place) => Row { address, place: Int(place), is_guessed }
    :lost(place) => Row { address: none, place: Int(place), is_guessed }
    :fold(_) | :hidden => panic("a row is one frame that's printed")
  }
}

// Reads a printed chain, and puts back what's folded or said to be as in the best chain.
fn read_rows(section: Str, best: [Row]) -> List<Row> {
  var rows = List<Row>(), folded: Size = 0
  for line in section.lines() {
    if shared_line(line) is some(SharedLine { first, last }) {
      rows.extend(best[(first else 0)..=(last else best.size - 1)])
    } else if frame_line(line) is some(FrameLine { first, last, kind, is_guessed, .. }) {
      expect first == rows.size
      if kind is :fold(repeated) {
        expect repeated == rows.size - 1
        folded = last - repeated
        rows.grow_by(folded, Row { ..rows[repeated], is_guessed })
      } else {
        rows.push(Row.of(kind, is_guessed))
        if folded > 0 { space_evenly(edit rows.last_items(folded + 2)) }
        folded = 0
      }
    } else if line.starts_with("    ") and edit rows.last() is some(row) {
      row.link = line.words().list()[0]
    }
  }

  rows
}

fn space_evenly(edit rows: [Row]) {
  steps = rows.size - 1
  (some(first), some(last)) =
    (rows[0].place, rows[steps].place) else panic("a fold is between words")
  for k, edit row in rows { row.place = first + k * (last - first) / steps }
}

// The marks here come from rule 4 and the links, and not from the frames' own marks.
fn rows_of(frames: [Frame], given: Inputs) -> List<Row> {
  Inputs { map, stack, .. } = given
  var rows = List<Row>()
  for index, frame in frames {
    is_forced = (frames[0].origin is :crash(_)
        and frames[..index].all(each => each.link.forces_outer()))
      or frames[index..].all(each => each.link.forces_inner())
    place: Int? = if frame.origin is :word(slot, _) { stack.address_of(slot) } else { none }
    symbol = match frame.link {
      :supported(_) => "|"
      :bridged(_) => "?"
      :gap(_) => ":"
    }

    rows.push(Row {
      address: frame.origin.address(),
      place,
      is_guessed: not is_forced,
      link: symbol,
    })

    if frame.link is :bridged(lost) {
      lost_at = stack.address_of(frame.next.slot - map.frame_words(lost))
      rows.push(Row { address: none, place: lost_at, is_guessed: true, link: "?" })
    }
  }

  rows
}

test "the printed text reads back as every whole chain, with the marks that rule 4 gives" {
  set_time_limit(120s)
  var seen = ""
  for seed in 0..300 {
    var rng = random.new(seed)
    crash = if seed % 2 == 0 {
      crashes.generate(edit rng, crashes.large)
    } else {
      crashes.recursive(edit rng)
    }

    damaged = crash.damaged(edit rng, if rng.chance(0.5) { :junk } else { :forged_addresses })
    (block_words, page_frames) = (1 + rng.below(200), 1 + rng.below(30))
    text = report_text(crash.program, damaged, block_words: block_words, page_frames: page_frames)
    sections = text.split_text("\nAlternative ")
    best = read_rows(sections[0], [])

    given = Inputs(crash.program, damaged)
    expect sections.map(section => read_rows(section, best))
      == given.recovered().chains.map(each => rows_of(each.frames, given))
    seen.add(text)
  }

  for phrase in ["evidence\n", "evidence  [guessed]", "up to #", "from its #", "lost at", "GAP"] {
    expect seen.count(phrase) >= 10
  }
}

test "an alternative prints just the frames that differ, and the best chain fills in the rest" {
  set_time_limit(120s)
  var single = 0, longer = 0
  for seed in 0..1000 {
    var rng = random.new(seed)
    Crash { program: loaded, stack: whole, .. } = crashes.tangled(edit rng)
    (max_alternatives, block_words, page_frames) = (u8(20), 1 + rng.below(80), 1 + rng.below(30))
    text = report_text(loaded, whole, max_alternatives, block_words, page_frames)
    sections = text.split_text("\nAlternative ")
    best_rows = read_rows(sections[0], [])

    given = Inputs(loaded, whole)
    chains = given.recovered(max_alternatives).chains.map(each => each.frames)
    for number in 1..chains.size {
      (section, frames) = (sections[number], chains[number])
      expect read_rows(section, best_rows) == rows_of(frames, given)

      // A frame has its link, its mark and the slot of the next one.
      var differing = List<Int>(), row = 0
      for frame in frames {
        if not chains[0].has(frame) { differing.extend([row, row + 1][..frame.link.rows()]) }
        row += frame.link.rows()
      }

      expect marks_in(section).map(mark => mark.0) == differing
      expect not section.contains(")\n(as in")
    }

    for line in text.lines() {
      some(SharedLine { first: some(first), last: some(last) }) = shared_line(line) else continue
      if first == last { single += 1 } else { longer += 1 }
    }
  }

  expect single >= 10 and longer >= 10
}

// Where a printed frame starts: just above its return address, or at sp for the crash.
fn first_slot_of(line: Str, dump: plain_stack.Stack) -> Int {
  if line == "base of the stack" { return (0x8000_0000 - dump.sp) / 4 }
  match frame_line(line)?.kind {
    some(:crash(_)) => 0
    some(:word(_, place) | :lost(place)) => (place - dump.sp) / 4 + 1
    else => panic("it says where its word is")
  }
}

// What the call that a printed frame returns from goes to.
fn callee_of(line: Str, loaded: Program) -> Callee? {
  if line == "base of the stack" { return :named(0) }
  some(:word(address, _)) = frame_line(line)?.kind else return none
  loaded.calls.first_where(call => call.return_address == address)?.callee
}

// Holds a printed link to the code, the dump and the frames that are printed on either side of it.
fn check_evidence(loaded: Program, dump: plain_stack.Stack, below: Str, link: Str, above: Str) {
  name = frame_line(below)?.function else panic("a link is under a frame")
  number = loaded.functions.find_where(each => each.name == name) else panic("it's a function")
  function = loaded.functions[number]
  (first, end) = (first_slot_of(below, dump), first_slot_of(above, dump))
  clauses = link.split_text("; ")

  expect clauses[0].ends_with(" {name}")
  if callee_of(above, loaded) is some(callee) {
    expect loaded.can_reach(callee, u32(number))
    expect clauses[0].contains("pointer") == (callee is :pointer)
  }

  sizes = clauses[1].words().filter_map(word => word.trim_suffix("-word").to_int())
  if clauses[1].contains("no frame yet") {
    expect dump.pc == u32(function.start) and (first, end) == (0, 1)
  } else {
    expect sizes[0] == function.frame_words and sizes.sum() == end - first
  }

  if clauses.get(2) is some(clause) {
    frame_link = if first < 2 { dump.fp } else { dump.word(first - 2) }
    expect (clause == "the frame link agrees") == (frame_link == u32(dump.sp + 4 * (end - 2)))

    lowest = dump.sp + 4 * (first + function.frame_words - 2)
    is_possible = frame_link is some(to) and to % 4 == 0 and lowest <= to < 0x7fff_fffc
    if is_possible and clauses[1].contains("grew") { expect clause == "the frame link agrees" }
  }
}

test "the evidence that's printed is true of the code and the dump" (seed: u32, filler: Filler) {
  var rng = random.new(seed)
  whole = crashes.generate(edit rng, crashes.computing)
  for crash in [whole, whole.at_enter()] {
    damaged = crash.damaged(edit rng, filler)
    for dump in [crash.stack, damaged, crashes.cut_short(damaged, edit rng)] {
      text = report_text(crash.program, dump, max_alternatives: 0)
      lines = text.lines()
      for index, line in lines {
        if line.starts_with("    |") or line.starts_with("    ?") {
          check_evidence(crash.program, dump, lines[index - 1], line, lines[index + 1])
        }
      }

      check_against_plain(crash.program, dump, edit rng)
    }
  }
}

test "the report names the place of any pc that's at an instruction, fit or not" (seed: u32) {
  var rng = random.new(seed)
  crash = crashes.generate(edit rng, crashes.small)
  var dump = crash.damaged(edit rng, :junk)
  for function in crash.program.functions {
    for offset in [0, 1, 5, rng.below(function.code.size)] {
      pc = u32(function.start + offset)
      dump.pc = pc
      text = report_text(crash.program, dump, max_alternatives: 0)
      line = text.lines().first_where(each => each.contains(address_text(pc)))
      place = " {function.name}+0x{offset.hex(1)}"
      expect (line else panic("pc is shown")).contains(place)
        == (crash.program.function_at(pc) is not none)
    }
  }
}

// The first words of a dump, with the same registers.
fn first_words(whole: plain_stack.Stack, count: Size, sp: u32? = none) -> plain_stack.Stack {
  var dump = plain_stack.Stack(whole.bytes[..4 * count], sp)
  (dump.pc, dump.fp) = (whole.pc, whole.fp)
  dump
}

fn has_warning(loaded: Program, dump: plain_stack.Stack) -> Bool {
  report_text(loaded, dump, max_alternatives: 0).contains("Warning")
}

test "a whole, undamaged stack brings no warning, whichever true registers I give" (seed: u32) {
  var rng = random.new(seed)
  whole = crashes.generate(edit rng, crashes.computing)
  for crash in [whole, whole.at_enter()] {
    for (has_pc, has_fp) in [(true, true), (true, false), (false, true), (false, false)] {
      var dump = copy crash.stack
      if not has_pc { dump.pc = none }
      if not has_fp { dump.fp = none }
      expect not has_warning(crash.program, dump)
    }
  }
}

test "every cut brings a warning, if I give pc and fp and the crash's frame can't grow" (
  seed: u32,
) {
  var rng = random.new(seed)
  Crash { program: loaded, stack: whole, .. } = crashes.generate(edit rng, crashes.small)
  pc = whole.pc else panic("the emulator knows pc")
  function = loaded.function_at(pc) else panic("pc is at an instruction")
  for count in 1..whole.word_count() {
    if not loaded.functions[function].can_grow or whole.word(count - 1) != 0 {
      expect has_warning(loaded, first_words(whole, count))
    }
  }
}

// The values of fp are on each side of each limit that it's held to.
test "the warning is the plain version's, and changes nothing else in the report" (
  seed: u32,
  filler: Filler,
) {
  var rng = random.new(seed)
  crash = crashes.generate(edit rng, crashes.large)
  damaged = crash.damaged(edit rng, filler)
  for count in [damaged.word_count(), 1 + rng.below(damaged.word_count())] {
    var dump = first_words(damaged, count)
    function = rng.choice(crash.program.functions) else panic("there are some")
    if rng.chance(0.8) { dump.pc = u32(function.start + [0, 1, 5, 5][rng.below(4)]) }
    for limit in [0x7f00_0000, dump.sp, dump.sp + 4 * (function.frame_words - 2), 0x8000_0000] {
      for fp in [limit - 1, limit] {
        dump.fp = u32(fp)
        text = report_text(crash.program, dump)
        expect text == plain.report_text(crash.program, dump)

        var lines = text.lines()
        if lines[1].starts_with("Warning: ") { lines.remove(1) }
        placed = report_text(crash.program, first_words(dump, count, u32(dump.sp)))
        expect lines == placed.lines() and not placed.contains("Warning")
      }
    }
  }
}

fn is_added_by_paths(line: Str) -> Bool { line.starts_with("    :") and not line.contains("GAP") }

test "the lines that --paths adds are the plain version's, and it changes no others" (
  seed: u32,
  filler: Filler,
) {
  var rng = random.new(seed)
  whole = crashes.generate(edit rng, crashes.computing)
  for crash in [whole, whole.at_enter()] {
    damaged = crash.damaged(edit rng, filler)
    (max_paths, page_frames) = (u8(1 + rng.below(4)), 1 + rng.below(30))
    text = report_text(crash.program, damaged, page_frames: page_frames, max_paths: max_paths)
    expect text == plain.report_text(crash.program, damaged, max_paths: max_paths)
    expect text.lines().filter(line => not is_added_by_paths(line))
      == report_text(crash.program, damaged).lines()
  }
}

// The functions whose frames really lay between two printed lines, or none if either is a leftover.
fn true_path(crash: Crash, below: Str, above: Str) -> List<Str>? {
  Crash { program: loaded, stack: whole, live_slots } = crash
  is_crash_known = frame_line(below) is not none
  inner = if is_crash_known { first_slot_of(below, whole) - 1 } else { -2 }
  outer = first_slot_of(above, whole) - 1
  if inner >= 0 and not live_slots.has(inner) { return none }
  if outer != whole.base_slot() and not live_slots.has(outer) { return none }

  var addresses = live_slots.filter(slot => inner < slot < outer).map(slot => whole.word(slot))
  if not is_crash_known {
    addresses.insert(0, whole.pc else panic("the emulator knows pc"))
  }

  addresses.map(address => {
    function = loaded.function_at(address) else panic("it's at an instruction")
    loaded.functions[function].name[..]
  })
}

test "between live frames, the true path is shown or I'm told that there are more" {
  set_time_limit(120s)
  var exact = 0, grown = 0
  for seed in 0..300 {
    var rng = random.new(seed)
    crash = crashes.generate(edit rng, crashes.large)
    damaged = crash.damaged(edit rng, :junk)
    dump = if seed % 4 == 0 { crashes.cut_short(damaged, edit rng) } else { damaged }
    text = report_text(crash.program, dump, max_alternatives: 0, max_paths: 255)
    lines = text.lines()
    for index, line in lines {
      if not line.contains("GAP") { continue }
      rest = lines[index + 1..]
      added = rest[..rest.find_where(each => not is_added_by_paths(each)) else panic("it goes on")]
      path = (true_path(crash, lines[index - 1], rest[added.size]) else continue).join(" < ")
      if added.has("    :   {path}  [guessed]") {
        exact += 1
      } else if added.has("    :   {path}, if a frame grew  [guessed]") {
        grown += 1
      } else {
        expect added.size == 257 and added[256].contains("there are more paths")
      }
    }
  }

  expect exact >= 50 and grown >= 20
}

// Expects a report with many alternatives to search just its first 20 gaps, and returns it.
fn check_searched_gaps(loaded: Program, dump: plain_stack.Stack, edit rng: Rng) -> ignorable Text {
  page_frames = 1 + rng.below(30)
  text = report_text(loaded, dump, max_alternatives: 20, page_frames: page_frames, max_paths: 2)
  expect text == plain.report_text(loaded, dump, max_alternatives: 20, max_paths: 2)
  for number, after_gap in text.split_text("GAP")[1..] {
    expect after_gap.contains("not searched") == (number >= 20)
  }

  text
}

test "the first 20 gaps are counted through the best chain and its alternatives" {
  set_time_limit(120s)
  var past_limit = 0
  for seed in 0..100 {
    var rng = random.new(seed)
    crash = crashes.recursive(edit rng)
    var bytes = copy crash.stack.bytes
    for _ in 0..rng.below(40) {
      bytes[4 * rng.below(bytes.size / 4)..].first_items(24).fill('A')
    }

    text = check_searched_gaps(crash.program, plain_stack.Stack(bytes), edit rng)
    if text.cut_text("Alternative").0.count("GAP") < 20 < text.count("GAP") { past_limit += 1 }
  }

  expect past_limit >= 5
}

test "a gap that an alternative leaves out isn't one of the 20" (seed: u32) {
  var rng = random.new(seed)
  crash = crashes.tangled(edit rng)
  check_searched_gaps(crash.program, crash.stack, edit rng)
}

// A report with and without hiding. It may have folds, lost frames, gaps, paths and alternatives.
data Hiding { names: List<Text>, whole: Text, shortened: Text }

fn random_hiding(seed: Int, is_tangled: Bool) -> Hiding {
  var rng = random.new(seed)
  crash = if is_tangled {
    crashes.tangled(edit rng)
  } else if seed % 2 == 0 {
    crashes.generate(edit rng, crashes.computing)
  } else {
    crashes.recursive(edit rng)
  }

  dump = crash.damaged(edit rng, if rng.chance(0.5) { :junk } else { :forged_addresses })
  share = rng.float()
  var hidden = Set<u32>(), names = List<Text>()
  for number, function in crash.program.functions {
    if not rng.chance(share) { continue }
    hidden.add(u32(number))
    names.push(function.name)
  }

  (max_paths, page_frames) = (u8(rng.below(3)), 1 + rng.below(30))
  Hiding {
    names,
    whole: report_text(crash.program, dump, max_paths: max_paths),
    shortened: report_text(
      crash.program,
      dump,
      page_frames: page_frames,
      max_paths: max_paths,
      hidden: hidden,
    ),
  }
}

test "hiding gives the plain version's report, wherever the pages end" {
  set_time_limit(120s)
  var seen = ""
  for seed in 0..600 {
    Hiding { names, whole, shortened } = random_hiding(seed, seed >= 400)
    expect shortened == plain_hide.hide(whole, names)
    seen.add(shortened)
  }

  for phrase in [
    "hidden\n    : GAP",
    "hidden  [guessed]\n    : GAP",
    "hidden  [guessed]\n(as in",
    "hidden\nbase",
    " repeat #",
    "lost at",
    ": missing",
  ] {
    expect seen.count(phrase) >= 10
  }
}

// Each frame's number, with whether the line that stands for it is marked.
fn marks_in(report: Str) -> List<(Int, Bool)> {
  frame_lines(report).flat_map(line => {
    List.filled_by(line.last + 1 - line.first, k => (line.first + k, line.is_guessed))
  })
}

// The lines that belong to no frame: the counts, the scores, the gaps and their paths.
fn frameless_lines(report: Str) -> List<Str> {
  report.lines().filter(line => not ["#", "    |", "    ?"].any(start => line.starts_with(start)))
}

test "hiding loses no number, mark or gap, and changes no other frame" (seed: u32) {
  Hiding { names, whole, shortened } = random_hiding(seed, false)
  expect frameless_lines(shortened) == frameless_lines(whole)

  (before, after) = (marks_in(whole), marks_in(shortened))
  expect after.map(mark => mark.0) == before.map(mark => mark.0)
  for index, (_, is_guessed) in before { expect after[index].1 or not is_guessed }

  lines = whole.lines()
  for index, line in lines {
    function = frame_line(line)?.function else continue
    if names.has(function) {
      expect not shortened.contains(line)
    } else {
      expect shortened.contains("{line}\n{lines[index + 1]}\n")
    }
  }
}
