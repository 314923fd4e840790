// Words a frame and its link. A report can have millions, so each part goes straight into bytes.
import ./chain { Frame }
import ./code_map { CodeMap }
import ./link { Evidence, Outer }
import ./machine { address_text }
import ./omissions { Omission }
import ./pen { put, put_decimal, put_hex, put_prefix, put_short_hex }
import ./stack { Stack }

pub const guess_mark = "  [guessed]"
const no_frame_yet = "it has no frame yet, so its return address belongs at sp"

// A little more than most frames take.
pub const usual_bytes = 192

// More than the text of any frame, with its gap, or any omission takes apart from its names, with
// the pen's overrun.
const max_fixed_bytes = 512

// A function is named in its frame's line, and again in the link under that.
const names_of_frame = 2

// A lost frame is named in those two ways, and in the link that leads to it. After a gap, the next
// call's callee is named just once.
const names_of_lost_frame = 3

pub inline fn max_bytes(map: CodeMap, frame: Frame) -> Size {
  room = max_fixed_bytes + names_of_frame * map.name(frame.function).size
  if frame.link is not :supported(_) and frame.next.callee is :named(callee) {
    return room + names_of_lost_frame * map.name(callee).size
  }

  room
}

// Writes the frame with its link, unless that's a gap, which gap_text words.
pub inline fn put_frame(
  edit out: [u8],
  edit at: Size,
  map: CodeMap,
  stack: Stack,
  frame: Frame,
  number: Size,
) {
  function = frame.function
  put_number(edit out, edit at, number)
  put_name(edit out, edit at, map, function)
  put(edit out, edit at, "+0x")
  put_short_hex(edit out, edit at, frame.origin.address() - map.start(function))
  match frame.origin {
    :crash(pc) => {
      put(edit out, edit at, "  crashed at 0x")
      put_hex(edit out, edit at, pc)
    }
    :word(slot, address) => {
      put(edit out, edit at, "  return address 0x")
      put_hex(edit out, edit at, address)
      put(edit out, edit at, " at 0x")
      put_hex(edit out, edit at, u32(stack.address_of(slot)))
    }
  }

  if frame.is_guessed { put(edit out, edit at, guess_mark) }
  match frame.link {
    :supported(evidence) => put_evidence(edit out, edit at, map, stack, frame, evidence)
    :bridged(middle) => put(edit out, edit at, bridge_text(map, stack, frame, middle))
    :gap(_) => put(edit out, edit at, "\n")
  }
}

inline fn put_evidence(
  edit out: [u8],
  edit at: Size,
  map: CodeMap,
  stack: Stack,
  frame: Frame,
  evidence: Evidence,
) {
  if not evidence.is_named {
    put(edit out, edit at, "\n    | a call through a pointer can reach ")
  } else if frame.next.slot == stack.base_slot() {
    put(edit out, edit at, "\n    | the machine starts in ")
  } else {
    put(edit out, edit at, "\n    | the call names ")
  }

  put_name(edit out, edit at, map, frame.function)
  if has_no_frame_yet(map, stack, frame) { return put(edit out, edit at, "; {no_frame_yet}\n") }

  put(edit out, edit at, "; its ")
  put_decimal(edit out, edit at, map.frame_words(frame.function))
  if evidence.grown_words is some(grown) {
    put(edit out, edit at, "-word frame fits if it grew by {grown.with_noun("word", "words")}")
  } else {
    put(edit out, edit at, "-word frame fits exactly")
  }

  if evidence.has_frame_link {
    put(edit out, edit at, "; the frame link agrees\n")
  } else {
    put(edit out, edit at, "; no frame link confirms it\n")
  }
}

inline fn has_no_frame_yet(map: CodeMap, stack: Stack, frame: Frame) -> Bool {
  frame.origin is :crash(_) and stack.crashed_in_enter(map)
}

inline fn put_number(edit out: [u8], edit at: Size, number: Size) {
  put(edit out, edit at, "#")
  put_decimal(edit out, edit at, number)
  put(edit out, edit at, " ")
}

inline fn put_name(edit out: [u8], edit at: Size, map: CodeMap, function: u32) {
  (padded, size) = map.padded_name(function)
  put_prefix(edit out, edit at, padded, size)
}

// The rest are rare enough to be built as texts.
fn bridge_text(map: CodeMap, stack: Stack, frame: Frame, middle: u32) -> Text {
  fit: Text = if has_no_frame_yet(map, stack, frame) {
    no_frame_yet
  } else {
    "its {map.frame_words(frame.function)}-word frame fits exactly"
  }

  "\n    ? {name(map, middle)} can call {name(map, frame.function)}; {fit}\n"
}

// A frame whose return address is lost, with its link to the next one.
pub fn lost_text(map: CodeMap, stack: Stack, function: u32, next: Outer, number: Size) -> Text {
  lost = name(map, function)
  lost_at = address_text(stack.address_of(next.lost_slot(map, function)))
  call = if next.slot == stack.base_slot() { "the machine starts in" } else { "the call names" }
  "#{number} {lost}  return address lost at {lost_at}{guess_mark}"
    + "\n    ? {call} {lost}; its {map.frame_words(function)}-word frame fits exactly\n"
}

pub fn omission_text(omission: Omission) -> Text {
  (first, last) = (omission.first, omission.end - 1)
  mark = if omission.is_guessed { guess_mark } else { "" }
  match omission.reason {
    :folded => "#{first} to #{last} repeat #{first - 1}, with the same evidence{mark}\n"
    :hidden if first == last => "#{first} hidden{mark}\n"
    :hidden => "#{first} to #{last} hidden{mark}\n"
  }
}

pub fn name(map: CodeMap, function: u32) -> Str {
  map.name(function).utf8() else panic("names are ASCII")
}
