// Words a recovery for a person to read, a line at a time.
import ./chain { Chain, Frame, starts_at_crash }
import ./link { Evidence, Outer }
import ../machine { address_text }
import ../program { Program }
import ./paths
import ./recovery { Recovery }
import ./stack { Stack }

const guess_mark = "  [guessed]"
const min_folded_frames = 8

pub data Report { program: read Program, stack: read Stack, max_paths: u8, gap_count: Size = 0 }

pub fn Report.write<E>(edit self, found: Recovery, print: fn(Str) fails E) {
  best = found.best
  addresses = found.candidate_count.with_noun("address", "addresses")
  print("Screened {words(@stack.word_count())}, and found {addresses} after a call.")
  if @sign_of_cut() is some(sign) {
    print("Warning: the dump may be cut short, since {sign}. If so, give --sp.")
  }

  if @stack.pc is some(pc) and not starts_at_crash(best.frames) {
    if @program.function_at(pc) is some(function) {
      place = "{@name(function)}+0x{(pc - @program.functions[function].start).hex(1)}"
      print("Ignored pc {address_text(pc)} at {place}, since its frame doesn't fit this stack.")
    } else {
      print("Ignored pc {address_text(pc)}, since no instruction starts there.")
    }
  }

  used = best.frames.count(frame => frame.origin is :word(_))
  leftovers = (found.candidate_count - used).with_noun("leftover", "leftovers")
  print("\nBest chain, innermost first (score {best.score()}, passing over {leftovers}):")
  @write_frames(best, 0, best.frames.size, print)

  for index, other in found.alternatives {
    print("\nAlternative {index + 1} (score {other.score()}):")
    @write_difference(other, best, print)
  }

  if found.has_more_alternatives {
    print("\nThere are more close alternatives than --alternatives allows.")
  } else if found.alternatives.is_empty() {
    print("\nThere are no close alternatives.")
  }
}

fn Report.sign_of_cut(self) -> Text? {
  if @stack.is_sp_given { return none }
  if @stack.fp is some(fp) and 0x7f00_0000 <= fp <= 0x7fff_ffff {
    if fp < @stack.sp + 4 * (@enter_operand() else 0) {
      return "fp {address_text(fp)} is too low for it"
    }
  }

  if @stack.bytes.last_items(4).any(byte => byte != 0) { "its last word isn't 0" } else { none }
}

// Returns none if pc isn't given, isn't at an instruction, or is at the `enter` itself.
fn Report.enter_operand(self) -> Int? {
  pc = try @stack.pc
  function = @program.functions[try @program.function_at(pc)]
  if pc == function.start { none } else { Int(function.code.load_le32(1)) }
}

// Writes an alternative, with one line for each stretch of frames that the best chain also has.
fn Report.write_difference<E>(edit self, other: Chain, best: Chain, print: fn(Str) fails E) {
  positions = List.filled_by(other.frames.size, index => position_in(best, other, index))
  var index = 0
  for stretch in positions.chunks_by(position => position is none) {
    end = index + stretch.size
    if stretch[0] is some(position) {
      from = number_of(best, position)
      to = number_of(best, position + stretch.size) - 1

      // Only the best chain has frames before this stretch, so the alternative's gap differs.
      if index == 0 and position > 0 { @write_frames(other, 0, 0, print) }
      if end == other.frames.size {
        print("(as in the best chain, from its #{from})")
      } else if index == 0 and position == 0 {
        print("(as in the best chain, up to #{to})")
      } else {
        print("(as in the best chain, from its #{from} to #{to})")
      }
    } else {
      @write_frames(other, index, end, print)
    }

    index = end
  }

  // With no frames at all, it's just a gap and the base.
  if other.frames.is_empty() { @write_frames(other, 0, 0, print) }
}

// Where the best chain has this frame of the other, if it has the same next frame there.
fn position_in(best: Chain, other: Chain, index: Size) -> Size? {
  position = try best.frames.find_where(frame => frame.origin == other.frames[index].origin)
  has_same_next = best.frames.get(position + 1)?.origin == other.frames.get(index + 1)?.origin
  if has_same_next { position } else { none }
}

// Writes frames first..end with their links, and whichever ends of the chain they reach.
fn Report.write_frames<E>(edit self, shown: Chain, first: Size, end: Size, print: fn(Str) fails E) {
  if first == 0 and not starts_at_crash(shown.frames) {
    print("    : GAP: the place of the crash is unknown{@callee_hint(@outer(shown, 0))}")
    @write_paths(none, @outer(shown, 0), print)
  }

  var index = first, number = number_of(shown, first)
  while index < end {
    @write_frame(shown, index, number, print)
    number += rows(shown.frames[index])

    // A deep recursion is shown by its first and last frames.
    repeats = count_repeats(shown, index, end)
    if repeats > min_folded_frames {
      folded = repeats - 1
      summary = "to #{number + folded - 1} repeat #{number - 1}, with the same evidence"
      print(frame_line(number, summary, shown.is_guessed(index)))
      index += folded
      number += folded
    }

    index += 1
  }

  if end == shown.frames.size { print("base of the stack") }
}

// Counts the frames just after this one that differ from it only in their slots.
fn count_repeats(shown: Chain, index: Size, end: Size) -> Size {
  frame = shown.frames[index]
  (:word(candidate), :supported(_)) = (frame.origin, frame.link) else return 0
  for next in index + 1..end {
    other = shown.frames[next]
    is_repeat = other.origin is :word(word)
      and word.call == candidate.call
      and other.link == frame.link
      and shown.is_guessed(next) == shown.is_guessed(index)
    if not is_repeat { return next - index - 1 }
  }

  end - index - 1
}

fn Report.write_frame<E>(
  edit self,
  shown: Chain,
  index: Size,
  number: Int,
  print: fn(Str) fails E,
) {
  frame = shown.frames[index]
  outer = @outer(shown, index + 1)
  is_last = index + 1 == shown.frames.size
  print(frame_line(number, @describe(frame), shown.is_guessed(index)))
  match frame.link {
    :supported(evidence) => print("    | {@evidence_text(frame, evidence, is_last)}")
    :gap(_) => {
      print("    : GAP: the code supports no link here{@callee_hint(outer)}")
      @write_paths(frame, outer, print)
    }
    :bridged(middle) => {
      lost_at = @stack.address_of(outer.lost_slot(@program, middle))
      print(
        "    ? {@name(middle)} can call {@name(frame.function)}; {@unentered_text(frame) else @size_text(frame.function, none)}"
      )
      print(
        frame_line(
          number + 1,
          "{@name(middle)}  return address lost at {address_text(lost_at)}",
          true,
        )
      )
      print("    ? {@call_text(middle, is_last)}; {@size_text(middle, none)}")
    }
  }
}

fn Report.write_paths<E>(edit self, inner: Frame?, outer: Outer, print: fn(Str) fails E) {
  if @max_paths == 0 { return }

  first_slot = if inner is some(frame) { @slot_past(frame) } else { 0 }
  missing = outer.slot - first_slot + 1
  print("    : missing {words(missing)}, starting at {address_text(@stack.address_of(first_slot))}")
  @gap_count += 1
  if @gap_count > 20 or missing > 1024 {
    return print("    :   not searched: --paths covers the first 20 gaps, of up to 1,024 words")
  }

  inner_can_grow = inner is some(frame)
    and @program.functions[frame.function].can_grow
    and @unentered_text(frame) is none
  gap = paths.Gap {
    inner: inner?.function,
    inner_can_grow,
    words: missing,
    callee: outer.callee,
    sp: @stack.sp,
  }

  found = paths.first_paths(@program, gap, Int(@max_paths) + 1)
  if found.is_empty() {
    print("    :   no path fits, so a frame beside this gap may be a leftover")
  }

  for index, path in found {
    names = path.functions.map(function => @name(function)).join(" < ")
    if index == @max_paths {
      print("    :   there are more paths than --paths allows")
    } else if path.is_exact {
      print("    :   {names}{guess_mark}")
    } else {
      print("    :   {names}, if a frame grew{guess_mark}")
    }
  }
}

// Where a frame ends, if it hasn't grown.
fn Report.slot_past(self, frame: Frame) -> Size {
  size = @program.functions[frame.function].frame_words
  match frame.origin {
    :crash(_) => if @unentered_text(frame) is none { size } else { 1 }
    :word(candidate) => candidate.slot + 1 + size
  }
}

fn frame_line(number: Int, description: Str, is_guessed: Bool) -> Text {
  "#{number} {description}{if is_guessed { guess_mark } else { "" }}"
}

fn Report.describe(self, frame: Frame) -> Text {
  start = @program.functions[frame.function].start
  (address, origin) = match frame.origin {
    :crash(pc) => (pc, "crashed at {address_text(pc)}")
    :word(candidate) => {
      word = @stack.word(candidate.slot)
      (
        word,
        "return address {address_text(word)} at {address_text(@stack.address_of(candidate.slot))}",
      )
    }
  }

  "{@name(frame.function)}+0x{(address - start).hex(1)}  {origin}"
}

fn Report.evidence_text(self, frame: Frame, evidence: Evidence, is_last: Bool) -> Text {
  function = frame.function
  call = if evidence.is_named {
    @call_text(function, is_last)
  } else {
    "a call through a pointer can reach {@name(function)}"
  }

  if @unentered_text(frame) is some(text) { return "{call}; {text}" }

  frame_link = if evidence.has_frame_link {
    "the frame link agrees"
  } else {
    "no frame link confirms it"
  }

  "{call}; {@size_text(function, evidence.grown_words)}; {frame_link}"
}

fn Report.call_text(self, function: u32, is_last: Bool) -> Text {
  if is_last {
    "the machine starts in {@name(function)}"
  } else {
    "the call names {@name(function)}"
  }
}

// Returns none if the function's `enter` has run.
fn Report.unentered_text(self, frame: Frame) -> Text? {
  if frame.origin != :crash(u32(@program.functions[frame.function].start)) { return none }
  "it has no frame yet, so its return address belongs at sp"
}

fn Report.size_text(self, function: u32, grown_words: Size?) -> Text {
  frame = "its {@program.functions[function].frame_words}-word frame"
  if grown_words is some(grown) {
    "{frame} fits if it grew by {words(grown)}"
  } else {
    "{frame} fits exactly"
  }
}

// The call above a gap still says which function the missing frames begin with.
fn Report.callee_hint(self, outer: Outer) -> Text {
  match outer.callee {
    :named(function) => "; the next call names {@name(function)}"
    :pointer => "; the next call is through a pointer"
  }
}

// The frame at this index, or else the base, as the outer end of a link.
fn Report.outer(self, shown: Chain, index: Size) -> Outer {
  frame = shown.frames.get(index) else return Outer.of_base(@stack)
  :word(candidate) = frame.origin else panic("no link leads to the crash")
  Outer.of_candidate(@program, candidate)
}

fn Report.name(self, function: u32) -> Str { @program.functions[function].name }

// A bridge's guessed frame takes a number too.
fn rows(frame: Frame) -> Int {
  if frame.link is :bridged(_) { 2 } else { 1 }
}

fn number_of(shown: Chain, index: Size) -> Int { shown.frames[..index].sum(frame => rows(frame)) }

fn words(count: Int) -> Text { count.with_noun("word", "words") }
