// Judges whether a return address can belong to a frame below it, and scores the evidence.
import ./code_map { CodeMap }
import ./program { Callee }
import ./screen { Candidate }
import ./stack { Stack }

// The inner end of a link: a frame, and where its own return address should be.
pub data Inner {
  function: u32,
  return_slot: Size,  // If the frame can grow, this is only the lowest slot that's possible.
  can_grow: Bool,
  linked_slot: Size?,  // This is the slot according to the frame link, which may be damaged.
}

// The outer end of a link: a return address, and what the call before it goes to.
pub data Outer { slot: Size, callee: Callee }

pub data Evidence {
  is_named: Bool,      // The call names the function, as opposed to going through a pointer.
  grown_words: Size?,  // This is none if the frame has a fixed size, which then fits exactly.
  has_frame_link: Bool,
}

pub type Link =
  | supported(Evidence)
  | bridged(guessed_function: u32)  // One frame fits in between, but its return address is lost.
  | gap(is_forced: Bool)  // It is if the frame is known to end at a call through a pointer.

pub const unforced_gap: Link = :gap(false)

// Returns none if pc is unknown, or isn't at an instruction.
pub fn Inner.of_crash(map: CodeMap, stack: Stack) -> Inner? {
  function = try stack.pc?.function

  // Until its `enter` has run, fp is its caller's.
  if stack.crashed_in_enter(map) {
    return Inner { function, return_slot: 0, can_grow: false, linked_slot: none }
  }

  linked_slot = if stack.fp is some(fp) { stack.slot_after_link(fp) } else { none }
  Inner.of_frame(map, function, 0, linked_slot)
}

// The frame that a candidate returns to starts just above it.
pub inline fn Inner.of_candidate(map: CodeMap, stack: Stack, candidate: Candidate) -> Inner {
  linked_slot = stack.slot_after_link(candidate.frame_link)
  Inner.of_frame(map, candidate.call.caller, candidate.slot + 1, linked_slot)
}

pub inline fn Inner.of_frame(
  map: CodeMap,
  function: u32,
  first_slot: Size,
  linked_slot: Size?,
) -> Inner {
  return_slot = first_slot + map.frame_words(function) - 1
  Inner { function, return_slot, can_grow: map.can_grow(function), linked_slot }
}

// The one slot where the frame's return address can be. If the frame can grow, that takes a
// possible frame link, which is one that leaves room for its ungrown size.
pub inline fn Inner.known_slot(self) -> Size? {
  if not @can_grow { return @return_slot }
  linked = try @linked_slot
  if linked >= @return_slot { linked } else { none }
}

pub fn Outer.of_candidate(candidate: Candidate) -> Outer {
  Outer { slot: candidate.slot, callee: candidate.call.callee }
}

pub fn Outer.of_base(stack: Stack) -> Outer {
  Outer { slot: stack.base_slot(), callee: :named(program.entry_function) }
}

// Where the lost return address belongs, if the call went to a frame of this function that's lost.
pub inline fn Outer.lost_slot(self, map: CodeMap, function: u32) -> Int {
  @slot - map.frame_words(function)
}

// The highest slot where a frame can end, if the code allows it no link to this call. A named
// callee is then missing, and needs room, which may reach below sp. But a pointer needs none, since
// the program may have computed the address of that very frame's function.
pub fn Outer.highest_unlinked_end(self, map: CodeMap) -> Int {
  match @callee {
    :named(function) => @lost_slot(map, function)
    :pointer => @slot
  }
}

pub inline fn judge(map: CodeMap, inner: Inner, outer: Outer) -> Link {
  require inner.function < map.function_count()

  // A link is supported exactly when the call can reach the function, and its frame fits. So a
  // frame has only grown as far as its frame link says, if that leaves room for the frame.
  claim (result is :supported(_))
    == (map.can_reach(outer.callee, inner.function)
      and if not inner.can_grow {
        outer.slot == inner.return_slot
      } else if inner.linked_slot is some(linked) and linked >= inner.return_slot {
        outer.slot == linked
      } else {
        outer.slot >= inner.return_slot
      })

  // A frame is only guessed if the call names it, it can make the next call, and it fills the
  // space.
  claim if result is :bridged(guess) {
    outer.callee == :named(guess)
      and guess < map.function_count()
      and map.has_call_to(guess, inner.function)
      and outer.slot == inner.return_slot + map.frame_words(guess)
  }

  // The marks rest on these. A link forces the next frame exactly when that could be in no other
  // slot, and its call may have made this one.
  claim result.forces_outer()
    == (inner.return_slot <= outer.slot
      and (outer.callee is :pointer or outer.callee == :named(inner.function))
      and outer.slot == if inner.can_grow { inner.linked_slot } else { inner.return_slot })

  claim if result.forces_inner() {
    outer.callee == :named(inner.function) and not inner.can_grow
  }

  if support(map, inner, outer) is some(evidence) { return :supported(evidence) }

  :named(middle) = outer.callee else return :gap(inner.known_slot() == outer.slot)

  // A frame that can grow would fit almost any distance, so it's no ground for a guess.
  if inner.can_grow or map.can_grow(middle) { return unforced_gap }
  if outer.slot - inner.return_slot != map.frame_words(middle) { return unforced_gap }
  if map.can_call(middle, inner.function) { :bridged(middle) } else { unforced_gap }
}

inline fn support(map: CodeMap, inner: Inner, outer: Outer) -> Evidence? {
  extra_words = outer.slot - inner.return_slot
  fits = if inner.known_slot() is some(slot) { outer.slot == slot } else { extra_words >= 0 }
  if not fits or not map.can_reach(outer.callee, inner.function) { return none }

  Evidence {
    is_named: outer.callee is :named(_),
    grown_words: if inner.can_grow { extra_words } else { none },
    has_frame_link: inner.linked_slot == outer.slot,
  }
}

// The link between two frames that force each other.
pub inline fn Link.mutual(has_frame_link: Bool) -> Link {
  :supported(Evidence { is_named: true, grown_words: none, has_frame_link })
}

// Whether the outer frame has to be live if the inner one is: its return address is in the one slot
// where it can be.
pub fn Link.forces_outer(self) -> Bool {
  match self {
    :supported(evidence) => evidence.grown_words is none or evidence.has_frame_link
    :bridged(_) => false
    :gap(is_forced) => is_forced
  }
}

// Whether the inner frame has to be live if the outer one is. That takes more, since a pointer
// could have gone to a larger frame, and a grown frame can hold leftovers whose frame links still
// agree.
pub fn Link.forces_inner(self) -> Bool {
  self is :supported(evidence) and evidence.is_named and evidence.grown_words is none
}

// As much of a link as the search keeps. A gap may force the outer frame. A supported link forces
// neither frame, only the outer one, or each from the other.
pub type Bond = gap | forced_gap | bridged | loose | outward | mutual

pub fn Bond.forces_outer(self) -> Bool { self is :forced_gap | :outward | :mutual }

pub inline fn Link.bond(self) -> Bond {
  claim result.forces_outer() == @forces_outer()
  claim (result is :mutual) == @forces_inner()

  match self {
    :gap(is_forced) => if is_forced { :forced_gap } else { :gap }
    :bridged(_) => :bridged
    :supported(_) if @forces_inner() => :mutual
    :supported(_) => if @forces_outer() { :outward } else { :loose }
  }
}

// A bridge's guessed frame takes a number in the report too.
pub fn Link.rows(self) -> Size {
  if self is :bridged(_) { 2 } else { 1 }
}

const named_callee_score = 4
const pointer_callee_score = 1
const exact_size_score = 4
const frame_link_score = 2
const bridge_score = 2

// Leftovers agree with each other as well as live frames do. So a gap costs more than a perfect
// link earns, and a pair of frames that connects to nothing isn't worth opening a second gap for.
const gap_score = -12

// An alternative is close if it scores within this much of the best chain. That's less than a link
// of exact size earns, so leaving such a frame out doesn't count as an alternative.
pub const close_margin = 4

// A chain with this many bridges between two gaps can be close to one with a single gap instead.
pub const bridges_for_gap: u8 = u8((-gap_score - close_margin).ceil_div(bridge_score))

pub inline fn Link.score(self) -> Int {
  // The search relies on this, so as not to list a chain again with a gap in place of a link.
  claim self is :gap(_) or result > gap_score + close_margin

  match self {
    :supported(evidence) => {
      callee_score = if evidence.is_named { named_callee_score } else { pointer_callee_score }
      callee_score
        + exact_size_score * Int(evidence.grown_words is none)
        + frame_link_score * Int(evidence.has_frame_link)
    }
    :bridged(_) => bridge_score
    :gap(_) => gap_score
  }
}
