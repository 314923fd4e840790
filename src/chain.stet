// A call chain, which is kept as the runs that the search chose. Its frames are only made a page at
// a time, and each link is then judged afresh, so what's said of it doesn't depend on the search.
part proofs/chain

import ./code_map { Call, CodeMap }
import ./link { Bond, Inner, Link, Outer }
import ./machine { code_start }
import ./rules { Stop }
import ./runs { Span, Words }
import ./search { Route, Trail, crash_node }
import ./stack { Stack }

// Where a frame was found: at the crash, or by a return address on the stack.
pub type Origin = crash(pc: u32) | word(slot: u32, address: u32)

pub inline fn Origin.address(self) -> u32 {
  match self {
    :crash(address) | :word(_, address) => address
  }
}

// The link goes to the next frame, or from the last one to the base of the stack.
pub data Frame { function: u32, origin: Origin, link: Link, next: Outer, is_guessed: Bool }

// A run in a chain, with the bond that leaves it, and its first frame's index and printed number.
pub data Leg { node: u32, bond: Bond, first_index: u32, first_number: u32 }

// The legs are innermost first. If the first isn't the crash's, there's a gap before it.
pub type Chain {
  trail: Frozen<Trail>,
  pub readonly legs: List<Leg>,
  first_guessed: Size,
  end_of_guessed: Size,
  pub readonly frame_count: Size,
  pub readonly score: Int,

  // Every frame, which only proofs keep. Each page is proved to show its own stretch of these.
  pub readonly stops: ProofOnly<List<Stop>>,
}
  claim @stops.size == @frame_count and are_laid_out(@trail, @legs, @stops)
  claim @first_guessed <= @legs.size and (@first_guessed == 0 or starts_at_crash(@legs))
  claim every i in 0..@first_guessed - 1 { @legs[i].bond.forces_outer() }
  claim every i in @end_of_guessed..@legs.size { @legs[i].bond is :mutual }

// The search isn't proved, so this panics if its route would break one of these claims.
pub fn Chain.new(
  map: CodeMap,
  stack: Stack,
  take trail: Frozen<Trail>,
  route: Route,
  knows_crash: Bool,
) -> Chain {
  proved require every words in trail.blocks { words.are_true(map) }
  claim result.keeps_rules(map, stack)
  claim every dump: List<u8> {
    if every words in (old trail).blocks { words.are_in(dump) } {
      rules.are_on_stack(result.stops, dump)
    }
  }

  (legs, frame_count, stops) = lay_out(proof_only(map), trail, route.steps[Int(not knows_crash)..])
  var first_guessed: Size = 0
  if starts_at_crash(legs) {
    first_guessed = 1
    while first_guessed < legs.size and legs[first_guessed - 1].bond.forces_outer() {
      first_guessed += 1
    }
  }

  end_of_guessed = first_forced_by_base(map, stack, trail, legs, stops)

  // Every chain has the gap after an unknown crash, so it doesn't count.
  score = route.score - if knows_crash { 0 } else { link.unforced_gap.score() }
  Chain { trail, legs, first_guessed, end_of_guessed, frame_count, score, stops }
}

// Rules 1 and 2 of NOTES.md for the whole chain, and rule 4 for the frames that the base forces.
pub spec fn Chain.keeps_rules(self, map: CodeMap, stack: Stack) -> Bool {
  rules.follow_real_calls(@stops, map)
    and rules.are_in_order(@stops)
    and rules.are_forced_by_base(@stops, map, stack, index_of(@legs, @stops, @end_of_guessed))
    and are_runs_forced(@trail, @legs, @stops, map)
}

fn lay_out(
  map: ProofOnly<CodeMap>,
  trail: Trail,
  steps: [search.Step],
) -> (List<Leg>, Size, ProofOnly<List<Stop>>) {
  proved require every words in trail.blocks { words.are_true(map) }
  claim result.1 == result.2.size and are_sound(trail, result.0, result.2, map)

  var legs = List<Leg>(), index: u32 = 0, number: u32 = 0, last_slot = -2
  legs.reserve_exact(steps.size)
  spec var stops: List<Stop> = []
  for step in steps {
    invariant index == stops.size and are_sound(trail, legs, stops, map)

    (size, first_slot, end_slot) = extent_of(trail, step.node)
    if first_slot <= last_slot { panic("frames have to be in stack order") }
    leg = Leg { node: step.node, bond: step.bond, first_index: index, first_number: number }
    proof one_more_leg(trail, legs, stops, map, leg)
    spec stops = stops + stops_of(trail, step.node)
    legs.push(leg)
    index += size
    number += size + u32(step.bond is :bridged)
    last_slot = end_slot
  }

  (legs, index, proof_only(stops))
}

// Returns how many frames a node has, and the slots of the first and the last.
inline fn extent_of(trail: Trail, node: u32) -> (u16, Int, Int) {
  claim is_run(trail, node) and result.0 == size_of(trail, node)
  claim result.1 == stop_of(trail, node, 0).slot
    and result.2 == stop_of(trail, node, result.0 - 1).slot

  if node == crash_node { return (1, -1, -1) }
  span = trail.spans[node]
  words = trail.blocks[span.block]
  if words.follows[Int(span.first) + 1..span.end()].has(false) {
    panic("a run's frames have to force each other")
  }

  (span.size, words.slot(span.first), words.slot(span.last()))
}

// The legs from the result on have no marks, so their bonds are checked even if they aren't
// printed.
fn first_forced_by_base(
  map: CodeMap,
  stack: Stack,
  trail: Trail,
  legs: [Leg],
  stops: ProofOnly<List<Stop>>,
) -> Size {
  proved require are_sound(trail, legs, stops, map)
  claim every i in result..legs.size { legs[i].bond is :mutual }
  claim rules.are_forced_by_base(stops, map, stack, index_of(legs, stops, result))

  var leg: Size = legs.size, outer = Outer.of_base(stack)
  while leg > 0 and legs[leg - 1].bond is :mutual and legs[leg - 1].node != crash_node {
    invariant leg <= legs.size and rules.leads_to(stops, stack, index_of(legs, stops, leg), outer)
    invariant rules.are_forced_by_base(stops, map, stack, index_of(legs, stops, leg))

    span = trail.spans[legs[leg - 1].node]
    (words, last) = (trail.blocks[span.block], span.last())
    (first_call, last_call) =
      (call_before(map, words.addresses[span.first]), call_before(map, words.addresses[last]))
    function = last_call.caller
    if outer.callee != :named(function)
        or map.can_grow(function)
        or outer.slot != words.slot(last) + map.frame_words(function) {
      panic("the search has to agree with the code")
    }

    proof leg_is_forced(trail, legs, stops, map, stack, leg - 1, first_call, last_call, outer)
    outer = Outer { slot: words.slot(span.first), callee: first_call.callee }
    leg -= 1
  }

  leg
}

fn starts_at_crash(legs: [Leg]) -> Bool { legs.size > 0 and legs[0].node == crash_node }

pub fn Chain.starts_at_crash(self) -> Bool { starts_at_crash(@legs) }

// A leg is a guess unless an unbroken run of links forces it, from the crash or from the base.
pub inline fn Chain.is_guessed(self, leg: Size) -> Bool {
  claim result
    or (starts_at_crash(@legs)
      and leg < @legs.size
      and every i in 0..leg { @legs[i].bond.forces_outer() })
    or every i in leg..@legs.size { @legs[i].bond is :mutual }

  @first_guessed <= leg < @end_of_guessed
}

pub fn Chain.leg_with(self, index: Size) -> Size {
  @legs.partition_point(leg => leg.first_index <= index) - 1
}

// The index of a leg's first frame, or the count of frames for the base.
pub fn Chain.frames_below(self, leg: Size) -> Size {
  if leg < @legs.size { @legs[leg].first_index } else { @frame_count }
}

pub inline fn Chain.span(self, leg: Size) -> Span { @trail.spans[@legs[leg].node] }

pub inline fn Chain.words(self, span: Span) -> read Words { @trail.blocks[span.block] }

// A frame's printed number is its index, plus the lost frames before it.
pub fn Chain.number_of(self, index: Size) -> Size { @number_in(@leg_with(index), index) }

pub fn Chain.number_in(self, leg: Size, index: Size) -> Size {
  @legs[leg].first_number + (index - @legs[leg].first_index)
}

// The index of the frame with this number. For a lost frame, it's the one that links to it.
pub fn Chain.index_with(self, number: Size) -> Size {
  leg = @legs.partition_point(each => each.first_number <= number) - 1
  min(@legs[leg].first_index + (number - @legs[leg].first_number), @frames_below(leg + 1) - 1)
}

// The first frame of a leg, or else the base, as the outer end of a link.
pub inline fn Chain.outer_at(self, map: CodeMap, stack: Stack, leg: Size) -> Outer {
  if leg == @legs.size { return Outer.of_base(stack) }
  span = @span(leg)
  words = @words(span)
  Outer {
    slot: words.slot(span.first),
    callee: call_before(map, words.addresses[span.first]).callee,
  }
}

// The link that leaves a leg, other than the crash's, without making the leg's frames.
pub inline fn Chain.link_after(self, map: CodeMap, stack: Stack, leg: Size) -> Link {
  span = @span(leg)
  place = place_of(span, @words(span), span.last(), @legs[leg].bond, @is_guessed(leg))
  function = call_before(map, place.address).caller
  frame_for(map, stack, place, function, @outer_at(map, stack, leg + 1)).link
}

// A chosen word, with the link that the search took it to have.
data Place { slot: u32, address: u32, linked_slot: u32?, bond: Bond, is_guessed: Bool }

inline fn place_of(
  span: Span,
  words: Words,
  index: Size,
  last_bond: Bond,
  is_guessed: Bool,
) -> Place {
  is_last = index == span.last()
  linked_slot: u32? = if is_last {
    span.linked_slot
  } else if words.has_frame_link(index) {
    u32(words.slot(index + 1))
  } else {
    none
  }

  Place {
    slot: u32(words.slot(index)),
    address: words.addresses[index],
    linked_slot,
    bond: if is_last { last_bond } else { :mutual },
    is_guessed,
  }
}

pub simd fn Chain.frames(self, map: CodeMap, stack: Stack, first: Size, end: Size) -> List<Frame> {
  require first <= end <= @frame_count

  claim result.size == end - first
  claim every k, frame in result { @shows(first + k, frame.origin, frame.is_guessed) }
  claim if rules.follow_real_calls(@stops, map) {
    every k, frame in result { rules.has_honest_link(@stops, map, stack, first + k, frame) }
  }

  var frames = List<Frame>()
  frames.reserve_exact(end - first)
  if first == end { return frames }

  start = if first == 0 and @starts_at_crash() { 1 } else { first }
  places = @places(start, min(end + 1, @frame_count))
  calls = calls_before(map, places)
  if start > first {
    frames.push(
      @crash_frame(map, stack, @outer_of(proof_only(map), stack, start, places, calls, 0))
    )
  }

  for k in 0..end - start {
    invariant frames.size == start - first + k
    invariant every j, frame in frames { @shows(first + j, frame.origin, frame.is_guessed) }

    next = @outer_of(proof_only(map), stack, start, places, calls, k + 1)
    frames.push(frame_for(map, stack, places[k], calls[k].caller, next))
  }

  frames
}

// Whether this is the origin of the chain's frame at this index, and the mark of that frame's leg.
spec fn Chain.shows(self, index: Int, origin: Origin, is_guessed: Bool) -> Bool {
  0 <= index < @stops.size
    and rules.is_origin_of(@stops[index], origin)
    and @has_mark(index, is_guessed)
}

spec fn Chain.has_mark(self, index: Int, is_guessed: Bool) -> Bool {
  opaque

  any leg in 0..@legs.size {
    0 <= index - @legs[leg].first_index < size_of(@trail, @legs[leg].node)
      and is_guessed == (@first_guessed <= leg < @end_of_guessed)
  }
}

inline fn Chain.places(self, first: Size, end: Size) -> List<Place> {
  require first <= end
  claim result.size == end - first and @are_places(first, result)

  var places = List<Place>(), leg = @leg_with(first)
  places.reserve_exact(end - first)
  for index in first..end {
    invariant places.size == index - first and @are_places(first, places)

    if @legs.get(leg + 1) is some(next) and next.first_index == index { leg += 1 }
    places.push(@place_at(leg, index))
  }

  places
}

inline fn Chain.place_at(self, leg: Size, index: Size) -> Place {
  require leg < @legs.size and @legs[leg].node != crash_node
  claim @is_place(index, result)

  (span, skipped) = (@span(leg), index - @legs[leg].first_index)
  if not 0 <= skipped < span.size { panic("the leg has this frame") }
  place_of(span, @words(span), span.first + skipped, @legs[leg].bond, @is_guessed(leg))
}

// One of the places from frame `first` on, or else the base, as the outer end of a link.
inline fn Chain.outer_of(
  self,
  map: ProofOnly<CodeMap>,
  stack: Stack,
  first: Size,
  places: [Place],
  calls: [Call],
  k: Size,
) -> Outer {
  proved require @are_places(first, places) and are_calls_of(map, places, calls)
  claim if rules.follow_real_calls(@stops, map) { rules.leads_to(@stops, stack, first + k, result) }

  if first + k == @frame_count { return Outer.of_base(stack) }
  (place, call) = (places[k], calls[k])
  prove if rules.follow_real_calls(@stops, map) { call == @stops[first + k].call } by {
    code_map.call_is_unique(map, place.address, call, @stops[first + k].call)
  }

  Outer { slot: place.slot, callee: call.callee }
}

inline fn call_before(map: CodeMap, address: u32) -> Call {
  map.call_before(address) else panic("a return address has to follow a call")
}

inline fn calls_before(map: CodeMap, places: [Place]) -> List<Call> {
  require places.all(place => code_start <= place.address < map.layout.code_end())
  claim are_calls_of(map, places, result)

  var calls = List<Call>()
  calls.reserve_exact(places.size)
  map.each_call(places.map(place => place.address), (k, call) => {
    invariant every i in 0..calls.size { map.is_real_call(places[i].address, calls[i]) }

    if k == calls.size { calls.push(call) }
  })

  if calls.size != places.size { panic("a return address has to follow a call") }
  calls
}

inline fn frame_for(map: CodeMap, stack: Stack, place: Place, function: u32, next: Outer) -> Frame {
  require place.slot < stack.word_count, place.slot < next.slot
  claim result.origin == :word(place.slot, place.address) and result.is_guessed == place.is_guessed
  claim result.function == function and result.next == next and result.link.bond() == place.bond
  claim rules.agrees_with_code(map, result)

  inner = Inner.of_frame(map, function, place.slot + 1, place.linked_slot.map(slot => Size(slot)))
  found = checked_link(map, inner, next, place.bond)
  Frame {
    function,
    origin: :word(place.slot, place.address),
    link: found,
    next,
    is_guessed: place.is_guessed,
  }
}

fn Chain.crash_frame(self, map: CodeMap, stack: Stack, next: Outer) -> Frame {
  claim result.origin is :crash(_) and result.is_guessed == @is_guessed(0)
  claim result.next == next and rules.agrees_with_code(map, result)

  (some(pc), some(inner)) = (stack.pc, Inner.of_crash(map, stack)) else panic("the crash is known")
  found = checked_link(map, inner, next, @legs[0].bond)
  Frame {
    function: inner.function,
    origin: :crash(pc.address),
    link: found,
    next,
    is_guessed: @is_guessed(0),
  }
}

// The marks and the numbers rest on the search's bonds.
inline fn checked_link(map: CodeMap, inner: Inner, next: Outer, bond: Bond) -> Link {
  found = link.judge(map, inner, next)
  if found.bond() != bond { panic("the search has to agree with the judge") }
  found
}
