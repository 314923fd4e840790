// A call chain, which is kept as the runs that the search chose. Its frames are only made a page at
// a time, and each link is then judged afresh, so what's said of it doesn't depend on the search.
import ./code_map { Call, CodeMap }
import ./link { Bond, Inner, Link, Outer }
import ./machine { code_start }
import ./program { Callee }
import ./runs { Span, Words }
import ./search { Route, Trail, crash_node }
import ./stack { Stack }

pub type Source = crash(pc: u32) | word(slot: u32, address: u32)

pub inline fn Source.address(self) -> u32 {
  match self {
    :crash(address) | :word(_, address) => address
  }
}

// The link goes to the next frame, or from the last one to the base of the stack.
pub data Frame { function: u32, source: Source, link: Link, next: Outer, is_guessed: Bool }

// A run in a chain, with the bond that leaves it, and its first frame's index and printed number.
data Leg { node: u32, bond: Bond, first_index: u32, first_number: u32 }

// The legs are innermost first. If the first isn't the crash's, there's a gap before it.
pub type Chain {
  trail: Frozen<Trail>,
  legs: List<Leg>,
  first_guessed: Size,
  end_of_guessed: Size,
  pub readonly frame_count: Size,
  pub readonly score: Int,
}
  claim @first_guessed <= @legs.size and (@first_guessed == 0 or starts_at_crash(@legs))
  claim every i in 0..@first_guessed - 1 { @legs[i].bond is :outward | :mutual }
  claim every i in @end_of_guessed..@legs.size { @legs[i].bond is :mutual }

pub fn Chain.new(take trail: Frozen<Trail>, route: Route, knows_crash: Bool) -> Chain {
  var legs = List<Leg>(), index: u32 = 0, number: u32 = 0
  legs.reserve_exact(route.steps.size)
  for step in route.steps[Int(not knows_crash)..] {
    legs.push(Leg { node: step.node, bond: step.bond, first_index: index, first_number: number })
    size = trail.spans[step.node].size
    index += size
    number += size + u32(step.bond is :bridged)
  }

  var first_guessed: Size = 0, end_of_guessed: Size = legs.size
  if starts_at_crash(legs) {
    first_guessed = 1
    while first_guessed < legs.size and legs[first_guessed - 1].bond is :outward | :mutual {
      first_guessed += 1
    }
  }

  while end_of_guessed > 0 and legs[end_of_guessed - 1].bond is :mutual { end_of_guessed -= 1 }

  // Every chain has the gap after an unknown crash, so it doesn't count.
  score = route.score - if knows_crash { 0 } else { Link.gap.score() }
  Chain { trail, legs, first_guessed, end_of_guessed, frame_count: index, score }
}

fn starts_at_crash(legs: [Leg]) -> Bool { legs.size > 0 and legs[0].node == crash_node }

pub fn Chain.starts_at_crash(self) -> Bool { starts_at_crash(@legs) }

// A leg is a guess unless an unbroken run of links forces it, from the crash or from the base.
inline fn Chain.is_guessed(self, leg: Size) -> Bool {
  claim result
    or (starts_at_crash(@legs)
      and leg < @legs.size
      and every i in 0..leg { @legs[i].bond is :outward | :mutual })
    or every i in leg..@legs.size { @legs[i].bond is :mutual }

  @first_guessed <= leg < @end_of_guessed
}

fn Chain.leg_with(self, index: Size) -> Size {
  @legs.partition_point(leg => leg.first_index <= index) - 1
}

inline fn Chain.span(self, leg: Size) -> Span { @trail.spans[@legs[leg].node] }

pub fn Chain.number_of(self, index: Size) -> Size {
  leg = @legs[@leg_with(index)]
  leg.first_number + (index - leg.first_index)
}

// The first frame of a leg, or else the base, as the outer end of a link.
pub inline fn Chain.outer_at(self, map: CodeMap, stack: Stack, leg: Size) -> Outer {
  if leg == @legs.size { return Outer.of_base(stack) }
  span = @span(leg)
  words = @trail.blocks[span.block]
  Outer {
    slot: words.slot(span.first),
    callee: call_before(map, words.addresses[span.first]).callee,
  }
}

// A chosen word, with the link that the search took it to have.
data Place { slot: u32, address: u32, linked_slot: u32?, bond: Bond, is_guessed: Bool }

inline fn place_of(
  span: Span,
  words: Words,
  index: Size,
  last_bond: Bond,
  is_guessed: Bool,
) -> Place {
  is_last = index + 1 == span.first + span.size
  linked_slot: u32? = if is_last {
    span.linked_slot
  } else if words.has_frame_link(index) {
    u32(words.slot(index + 1))
  } else {
    none
  }

  Place {
    slot: u32(words.slot(index)),
    address: words.addresses[index],
    linked_slot,
    bond: if is_last { last_bond } else { :mutual },
    is_guessed,
  }
}

// Calls `visit` with each leg that has frames in first..end, apart from the crash's, and with the
// range of its block's words that those are.
inline fn Chain.each_leg(self, first: Size, end: Size, visit: fn(Size, Words, Size, Size)) {
  var index = max(first, Int(@starts_at_crash()))
  if index >= end { return }

  var leg = @leg_with(index)
  while index < end {
    span = @span(leg)
    skipped = index - @legs[leg].first_index
    count = min(span.size - skipped, end - index)
    visit(leg, @trail.blocks[span.block], span.first + skipped, span.first + skipped + count)
    index += count
    leg += 1
  }
}

pub simd fn Chain.frames(self, map: CodeMap, stack: Stack, first: Size, end: Size) -> List<Frame> {
  require first <= end <= @frame_count

  tested claim every frame in result {
    follows_real_call(map, stack, frame) and is_honest(map, frame)
  }

  tested claim every i in 1..result.size { leads_to(map, result[i - 1], result[i].source) }

  var frames = List<Frame>(), places = List<Place>()
  frames.reserve_exact(end - first)
  places.reserve_exact(end - first + 1)
  if first == 0 < end and @starts_at_crash() { frames.push(@crash_frame(map, stack)) }

  @each_leg(first, min(end + 1, @frame_count), (leg, words, from, to) => {
    (span, is_guessed) = (@span(leg), @is_guessed(leg))
    for word in from..to {
      places.push(place_of(span, words, word, @legs[leg].bond, is_guessed))
    }
  })

  calls = calls_before(map, places.map(place => place.address))
  for k in 0..end - first - frames.size {
    next = if k + 1 < places.size {
      Outer { slot: places[k + 1].slot, callee: calls[k + 1].callee }
    } else {
      Outer.of_base(stack)
    }

    frames.push(frame_for(map, stack, places[k], calls[k].caller, next))
  }

  frames
}

// The screen and the search aren't proved, so each word that they chose is checked again here.
inline fn call_before(map: CodeMap, address: u32) -> Call {
  map.call_before(address) else panic("a return address has to follow a call")
}

inline fn calls_before(map: CodeMap, addresses: [u32]) -> List<Call> {
  require addresses.all(address => code_start <= address < map.layout.code_end())

  var calls = List<Call>()
  calls.reserve_exact(addresses.size)
  map.each_call(addresses, (_, call) => calls.push(call))
  if calls.size != addresses.size { panic("a return address has to follow a call") }
  calls
}

inline fn frame_for(map: CodeMap, stack: Stack, place: Place, function: u32, next: Outer) -> Frame {
  require place.slot < stack.word_count, place.slot < next.slot

  inner = Inner.of_frame(map, function, place.slot + 1, place.linked_slot.map(slot => Size(slot)))
  found = checked_link(map, inner, next, place.bond)
  Frame {
    function,
    source: :word(place.slot, place.address),
    link: found,
    next,
    is_guessed: place.is_guessed,
  }
}

fn Chain.crash_frame(self, map: CodeMap, stack: Stack) -> Frame {
  (some(pc), some(inner)) = (stack.pc, Inner.of_crash(map, stack)) else panic("the crash is known")
  next = @outer_at(map, stack, 1)
  found = checked_link(map, inner, next, @legs[0].bond)
  Frame {
    function: inner.function,
    source: :crash(pc.address),
    link: found,
    next,
    is_guessed: @is_guessed(0),
  }
}

// The marks and the numbers rest on the search's bonds.
inline fn checked_link(map: CodeMap, inner: Inner, next: Outer, bond: Bond) -> Link {
  found = link.judge(map, inner, next)
  if found.bond() != bond { panic("the search has to agree with the judge") }
  found
}

// How many frames two chains have in common at their inner ends, and how many more at their outer.
pub fn Chain.shared_with(self, other: Chain) -> (Size, Size) {
  var first: Size = 0, end = @legs.size, other_end = other.legs.size
  while first < min(end, other_end) and @legs[first].node == other.legs[first].node { first += 1 }
  while first < min(end, other_end) and @legs[end - 1].node == other.legs[other_end - 1].node {
    end -= 1
    other_end -= 1
  }

  (@frames_below(first), @frame_count - @frames_below(end))
}

fn Chain.frames_below(self, leg: Size) -> Size {
  if leg < @legs.size { @legs[leg].first_index } else { @frame_count }
}

// Frames first..end repeat the one before them, and so does the one after.
pub data Fold { first: Size, end: Size }

const min_folded_frames = 8

// A deep recursion is shown by its first and last frames. Those between differ only in their slots.
pub simd fn Chain.folds(self, map: CodeMap, stack: Stack, first: Size, end: Size) -> List<Fold> {
  var folds = List<Fold>(), start = max(first, Int(@starts_at_crash()))
  var index = start, address: u32 = 0, previous_leg: Size = 0, previous: Size = 0
  @each_leg(first, end, (leg, words, from, to) => {
    // If no address is the same as the one before it, only the last can start a repetition.
    addresses = words.addresses[from..to]
    var skipped: Size = 0
    if addresses[0] != address and not has_equal_neighbors(addresses) {
      add_fold(edit folds, start, index)
      skipped = addresses.size - 1
      (index, start, address) = (index + skipped, index + skipped, 0)
    }

    for word in from + skipped..to {
      is_repeat = words.addresses[word] == address
        and @is_guessed(leg) == @is_guessed(previous_leg)
        and @evidence(map, stack, leg, word) is some(evidence)
        and @evidence(map, stack, previous_leg, previous) == evidence
      if not is_repeat {
        add_fold(edit folds, start, index)
        start = index
      }

      (index, address, previous_leg, previous) = (index + 1, words.addresses[word], leg, word)
    }
  })

  add_fold(edit folds, start, index)
  folds
}

inline fn has_equal_neighbors(addresses: [u32]) -> Bool {
  var found: u32 = 0
  for k in 1..addresses.size { found |= u32(addresses[k - 1] == addresses[k]) }
  found != 0
}

inline fn add_fold(edit folds: List<Fold>, first: Size, end: Size) {
  if end - first >= min_folded_frames + 2 { folds.push(Fold { first: first + 1, end: end - 1 }) }
}

inline fn Chain.evidence(
  self,
  map: CodeMap,
  stack: Stack,
  leg: Size,
  word: Size,
) -> link.Evidence? {
  span = @span(leg)
  words = @trail.blocks[span.block]
  found = if word + 1 < span.first + span.size {
    Link.mutual(words.has_frame_link(word))
  } else {
    place = place_of(span, words, word, @legs[leg].bond, @is_guessed(leg))
    function = call_before(map, place.address).caller
    frame_for(map, stack, place, function, @outer_at(map, stack, leg + 1)).link
  }

  if found is :supported(evidence) { evidence } else { none }
}

// Whether the frame's slot is on the stack, and its address follows a call in its function.
spec fn follows_real_call(map: CodeMap, stack: Stack, frame: Frame) -> Bool {
  :word(slot, address) = frame.source else return true
  slot < stack.word_count and map.call_before(address)?.caller == frame.function
}

// Whether the frame's link goes to this word, which is further up the stack.
spec fn leads_to(map: CodeMap, frame: Frame, next: Source) -> Bool {
  :word(slot, address) = next else return false
  slot_of(frame) < slot
    and frame.next.slot == slot
    and map.call_before(address)?.callee == frame.next.callee
}

// The crash comes before every word of the stack.
spec fn slot_of(frame: Frame) -> Int {
  if frame.source is :word(slot, _) { slot } else { -1 }
}

// Whether the link from this frame is a gap, or else agrees with the code and the next frame.
spec fn is_honest(map: CodeMap, frame: Frame) -> Bool {
  Outer { slot, callee } = frame.next
  match frame.link {
    :gap => true
    :supported(_) =>
      map.can_reach(callee, frame.function) and can_span(map, frame, slot - slot_of(frame))
    :bridged(guess) => callee == :named(guess)
      and map.can_call(guess, frame.function)
      and can_span(map, frame, slot - slot_of(frame) - map.frame_words(guess))
  }
}

spec fn can_span(map: CodeMap, frame: Frame, words: Int) -> Bool {
  function = frame.function
  if frame.source is :crash(pc) and pc == map.start(function) { return words == 1 }
  words == map.frame_words(function)
    or (map.can_grow(function) and words > map.frame_words(function))
}
