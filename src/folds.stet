// Finds a chain's deep recursions, which the report shows by their first and last frames. It goes
// by the chain's words, since making millions of frames just to compare them would take far longer.
import ./chain { Chain }
import ./code_map { CodeMap }
import ./link { Evidence, Link }
import ./runs { Words }
import ./stack { Stack }

// The frames whose printed numbers are first..end. They differ only in their slots from the one
// before them, and from the one after.
pub data Fold { first: Size, end: Size, is_guessed: Bool }

const min_folded_frames = 8

// Returns the folds among frames first..end, in order.
pub simd fn find_folds(
  map: CodeMap,
  stack: Stack,
  shown: Chain,
  first: Size,
  end: Size,
) -> List<Fold> {
  var folds = List<Fold>(), start = max(first, Int(shown.starts_at_crash()))
  var index = start, address: u32 = 0, previous_leg: Size = 0, previous: Size = 0
  each_leg(shown, first, end, (leg, words, from, to) => {
    // If no address is the same as the one before it, only the last can start a repetition.
    addresses = words.addresses[from..to]
    var skipped: Size = 0
    if addresses[0] != address and not has_equal_neighbors(addresses) {
      add_fold(edit folds, shown, previous_leg, start, index)
      skipped = addresses.size - 1
      (index, start, address) = (index + skipped, index + skipped, 0)
    }

    for word in from + skipped..to {
      is_repeat = words.addresses[word] == address
        and shown.is_guessed(leg) == shown.is_guessed(previous_leg)
        and evidence_at(map, stack, shown, leg, word) is some(evidence)
        and evidence_at(map, stack, shown, previous_leg, previous) == evidence
      if not is_repeat {
        add_fold(edit folds, shown, previous_leg, start, index)
        start = index
      }

      (index, address, previous_leg, previous) = (index + 1, words.addresses[word], leg, word)
    }
  })

  add_fold(edit folds, shown, previous_leg, start, index)
  folds
}

// Calls `visit` with each leg that has frames in first..end, apart from the crash's, and with the
// range of its block's words that those are.
inline fn each_leg(shown: Chain, first: Size, end: Size, visit: fn(Size, Words, Size, Size)) {
  var index = max(first, Int(shown.starts_at_crash()))
  if index >= end { return }

  var leg = shown.leg_with(index)
  while index < end {
    span = shown.span(leg)
    from = span.first + (index - shown.legs[leg].first_index)
    to = min(span.end(), from + (end - index))
    visit(leg, shown.words(span), from, to)
    index += to - from
    leg += 1
  }
}

inline fn has_equal_neighbors(addresses: [u32]) -> Bool {
  var found: u32 = 0
  for k in 1..addresses.size { found |= u32(addresses[k - 1] == addresses[k]) }
  found != 0
}

// Frames first..end repeat each other, and the last is in this leg.
inline fn add_fold(edit folds: List<Fold>, shown: Chain, leg: Size, first: Size, end: Size) {
  between = end - first - 2
  if between < min_folded_frames { return }

  last = shown.number_in(leg, end - 1)
  folds.push(Fold { first: last - between, end: last, is_guessed: shown.is_guessed(leg) })
}

// Returns none unless the link from this word's frame is supported.
inline fn evidence_at(
  map: CodeMap,
  stack: Stack,
  shown: Chain,
  leg: Size,
  word: Size,
) -> Evidence? {
  span = shown.span(leg)
  found = if word < span.last() {
    Link.mutual(shown.words(span).has_frame_link(word))
  } else {
    shown.link_after(map, stack, leg)
  }

  if found is :supported(evidence) { evidence } else { none }
}
