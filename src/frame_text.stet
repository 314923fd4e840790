// Words a frame and its link. A report can have millions, so each part goes straight into bytes.
import ./chain { Frame }
import ./code_map { CodeMap }
import ./link { Evidence, Outer }
import ./stack { Stack }

// A little more than most frames take.
pub const usual_bytes = 192

pub type Lines { map: read CodeMap, stack: read Stack, bytes: List<u8> = [] }

pub fn Lines.new(map: CodeMap, stack: Stack, frame_count: Size) -> Lines {
  var bytes = List<u8>()
  bytes.reserve_exact(frame_count * usual_bytes)
  Lines { map, stack, bytes }
}

pub fn Lines.finish(take self) -> List<u8> { take @bytes }

pub inline fn Lines.add_frame(edit self, frame: Frame, number: Size) {
  function = frame.function
  @add_number(number)
  @add_name(function)
  @add("+0x")
  @add_short_hex(frame.source.address() - @map.start(function))
  match frame.source {
    :crash(pc) => {
      @add("  crashed at 0x")
      @add_hex(pc)
    }
    :word(slot, address) => {
      @add("  return address 0x")
      @add_hex(address)
      @add(" at 0x")
      @add_hex(u32(@stack.address_of(slot)))
    }
  }

  @end_frame(frame.is_guessed)
  match frame.link {
    :supported(evidence) => @add_evidence(function, evidence, frame.next)
    :bridged(middle) => @add_bridge(function, middle, frame.next, number + 1)
    :gap => @add_gap("the code supports no link here", frame.next)
  }
}

// Stands for `count` frames from this number on, which repeat the one before them.
pub fn Lines.add_fold(edit self, number: Size, count: Size, is_guessed: Bool) {
  @add_number(number)
  @add("to #{number + count - 1} repeat #{number - 1}, with the same evidence")
  @end_frame(is_guessed)
}

// The call above a gap still says which function the missing frames begin with.
pub fn Lines.add_gap(edit self, reason: Str, next: Outer) {
  @add("    : GAP: {reason}; the next call ")
  match next.callee {
    :named(function) => {
      @add("names ")
      @add_name(function)
    }
    :pointer => @add("is through a pointer")
  }

  @add("\n")
}

inline fn Lines.add_evidence(edit self, function: u32, evidence: Evidence, next: Outer) {
  @add("    | ")
  if evidence.is_named {
    @add_call(function, next)
  } else {
    @add("a call through a pointer can reach ")
    @add_name(function)
  }

  @add_size(function, evidence.grown_words)
  if evidence.has_frame_link {
    @add("; the frame link agrees\n")
  } else {
    @add("; no frame link confirms it\n")
  }
}

fn Lines.add_bridge(edit self, function: u32, middle: u32, next: Outer, number: Size) {
  @add("    ? ")
  @add_name(middle)
  @add(" can call ")
  @add_name(function)
  @add_size(function, none)
  @add("\n")

  @add_number(number)
  @add_name(middle)
  @add("  return address lost at 0x")
  @add_hex(u32(@stack.address_of(next.slot_below_callee(@map))))
  @end_frame(true)

  @add("    ? ")
  @add_call(middle, next)
  @add_size(middle, none)
  @add("\n")
}

inline fn Lines.add_call(edit self, function: u32, next: Outer) {
  if next.slot == @stack.base_slot() {
    @add("the machine starts in ")
  } else {
    @add("the call names ")
  }

  @add_name(function)
}

inline fn Lines.add_size(edit self, function: u32, grown_words: Size?) {
  @add("; its ")
  @bytes.extend_number(@map.frame_words(function), 10)
  if grown_words is some(grown) {
    @add("-word frame fits if it grew by {grown.with_noun("word", "words")}")
  } else {
    @add("-word frame fits exactly")
  }
}

inline fn Lines.add_number(edit self, number: Size) {
  @add("#")
  @bytes.extend_number(number, 10)
  @add(" ")
}

inline fn Lines.end_frame(edit self, is_guessed: Bool) {
  if is_guessed { @add("  [guessed]\n") } else { @add("\n") }
}

inline fn Lines.add_name(edit self, function: u32) { @add(@map.name(function)) }
inline fn Lines.add(edit self, text: [u8]) { @bytes.extend(text) }
inline fn Lines.add_hex(edit self, number: u32) { @bytes.put_be64(hex_digits(number)) }

inline fn Lines.add_short_hex(edit self, number: u32) {
  zeros = (number | 1).leading_zeros() / 4
  @bytes.put_be64(hex_digits(number) <<% (8 * zeros))
  @bytes.truncate(@bytes.size - zeros)
}

// The eight digits, with the first in the highest byte.
inline fn hex_digits(number: u32) -> u64 {
  halves = (u64(number) | (u64(number) << 16)) & 0x0000_ffff_0000_ffff
  bytes = (halves | (halves << 8)) & 0x00ff_00ff_00ff_00ff
  nibbles = (bytes | (bytes << 4)) & 0x0f0f_0f0f_0f0f_0f0f
  letters = ((nibbles + 0x0606_0606_0606_0606) >> 4) & 0x0101_0101_0101_0101
  nibbles + 0x3030_3030_3030_3030 + letters * ('a' - '9' - 1)
}
