// The words that a chain doesn't account for, where it has a gap.
import ./chain { Chain, Frame }
import ./code_map { CodeMap }
import ./link { Inner, Outer }
import ./stack { Stack }

// --paths searches this many of a report's gaps, from the first, unless they have too many words.
pub const max_searched_gaps = 20
pub const max_searched_words = 1024

// There's no inner frame if the place of the crash is unknown.
pub data Gap { inner: Inner?, outer: Outer }

pub fn Gap.after(map: CodeMap, stack: Stack, frame: Frame) -> Gap {
  inner = match frame.origin {
    :crash(_) => Inner.of_crash(map, stack) else panic("the crash is known")
    :word(slot, _) => Inner.of_frame(map, frame.function, slot + 1, none)
  }

  Gap { inner, outer: frame.next }
}

// The inner frame is taken not to have grown.
pub fn Gap.first_slot(self) -> Size {
  if @inner is some(inner) { inner.return_slot + 1 } else { 0 }
}

// These include the outer end's return address. The search leaves room for the inner frame.
pub fn Gap.words(self) -> Size { @outer.slot + 1 - @first_slot() }

// Returns the index of the first of frames first..end that's followed by a gap.
pub fn find_gap(shown: Chain, first: Size, end: Size) -> Size? {
  if first == end { return none }

  for leg in shown.leg_with(first)..shown.legs.size {
    last = shown.frames_below(leg + 1) - 1
    if last >= end { break }
    if shown.legs[leg].bond is :gap | :forced_gap { return last }
  }

  none
}
