// Judges whether a return address can belong to a frame below it, and scores the evidence.
import ../program { Callee, Program }
import ./screen { Candidate }
import ./stack { Stack }

// The inner end of a link: a frame, and where its own return address should be.
pub data Inner {
  function: u32,
  return_slot: Size,  // If the frame can grow, this is only the lowest slot that's possible.
  can_grow: Bool,
  linked_slot: Size?,  // This is the slot according to the frame link, which may be damaged.
}

// The outer end of a link: a return address, and what the call before it goes to.
pub data Outer { slot: Size, callee: Callee }

pub data Evidence {
  is_named: Bool,      // The call names the function, as opposed to going through a pointer.
  grown_words: Size?,  // This is none if the frame has a fixed size, which then fits exactly.
  has_frame_link: Bool,
}

pub type Link =
  | supported(Evidence)
  | bridged(guessed_function: u32)  // One frame fits in between, but its return address is lost.
  | gap(is_forced: Bool)

// Returns none if pc is unknown, or isn't at an instruction.
pub fn Inner.of_crash(program: Program, stack: Stack) -> Inner? {
  pc = try stack.pc
  function = try program.function_at(pc)

  // Until its `enter` has run, a function has only its return address, and fp is its caller's.
  if pc == program.functions[function].start {
    return Inner { function, return_slot: 0, can_grow: false, linked_slot: none }
  }

  Inner.of_frame(program, stack, function, first_slot: 0, frame_link: stack.fp)
}

// The frame that a candidate returns to starts just above it, and the link to it is just below.
pub fn Inner.of_candidate(program: Program, stack: Stack, candidate: Candidate) -> Inner {
  frame_link = if candidate.slot == 0 { stack.fp } else { stack.word(candidate.slot - 1) }
  function = program.calls[candidate.call].caller
  Inner.of_frame(program, stack, function, first_slot: candidate.slot + 1, frame_link: frame_link)
}

fn Inner.of_frame(
  program: Program,
  stack: Stack,
  function: u32,
  first_slot: Size,
  frame_link: u32?,
) -> Inner {
  Inner {
    function,
    return_slot: first_slot + program.functions[function].frame_words - 1,
    can_grow: program.functions[function].can_grow,
    linked_slot: if frame_link is some(address) { stack.slot_after_link(address) } else { none },
  }
}

pub fn Outer.of_candidate(program: Program, candidate: Candidate) -> Outer {
  Outer { slot: candidate.slot, callee: program.calls[candidate.call].callee }
}

pub fn Outer.of_base(stack: Stack) -> Outer {
  Outer { slot: stack.base_slot(), callee: :named(program.entry_function) }
}

// Where the lost return address belongs, if the call went to a frame of this function that's lost.
pub fn Outer.lost_slot(self, program: Program, function: u32) -> Int {
  @slot - program.functions[function].frame_words
}

// The highest slot where a frame can end, if the code allows it no link to this call.
pub fn Outer.highest_unlinked_end(self, program: Program) -> Int {
  match @callee {
    :named(function) => @slot - program.functions[function].frame_words
    :pointer => @slot
  }
}

// Where a possible frame link puts the return address of a frame that can grow.
pub fn Inner.grown_slot(self) -> Size? {
  if @can_grow and @linked_slot is some(slot) and slot >= @return_slot { slot } else { none }
}

// Whether the call can reach the function and its frame fits, whatever the frame link says.
pub fn code_allows(program: Program, inner: Inner, outer: Outer) -> Bool {
  fits = outer.slot == inner.return_slot or (inner.can_grow and outer.slot > inner.return_slot)
  fits and program.can_reach(outer.callee, inner.function)
}

pub fn judge(program: Program, inner: Inner, outer: Outer) -> Link {
  if inner.grown_slot() is some(slot) and slot != outer.slot { return :gap(false) }

  extra_words = outer.slot - inner.return_slot
  if code_allows(program, inner, outer) {
    return :supported(Evidence {
      is_named: outer.callee is :named(_),
      grown_words: if inner.can_grow { extra_words } else { none },
      has_frame_link: inner.linked_slot == outer.slot,
    })
  }

  is_in_place = if inner.can_grow { inner.grown_slot() == outer.slot } else { extra_words == 0 }
  :named(middle) = outer.callee else return :gap(is_in_place)

  // A frame that can grow would fit almost any distance, so it's no ground for a guess.
  if inner.can_grow or program.functions[middle].can_grow { return :gap(false) }
  if extra_words != program.functions[middle].frame_words { return :gap(false) }
  if program.can_call(middle, inner.function) { :bridged(middle) } else { :gap(false) }
}

// Whether the outer frame has to be live if the inner one is: its return address is in the one slot
// where it can be.
pub fn Link.forces_outer(self) -> Bool {
  if self is :gap(is_forced) { return is_forced }
  self is :supported(evidence) and (evidence.grown_words is none or evidence.has_frame_link)
}

// Whether the inner frame has to be live if the outer one is. That takes more, since a pointer
// could have gone to a larger frame, and a grown frame can hold leftovers whose frame links still
// agree.
pub fn Link.forces_inner(self) -> Bool {
  self is :supported(evidence) and evidence.is_named and evidence.grown_words is none
}

const named_callee_score = 4
const pointer_callee_score = 1
const exact_size_score = 4
const frame_link_score = 2
const bridge_score = 2

// Leftovers agree with each other as well as live frames do. So a gap costs more than a perfect
// link earns, and a pair of frames that connects to nothing isn't worth opening a second gap for.
const gap_score = -12

// An alternative is close if it scores within this much of the best chain. That's less than a link
// of exact size earns, so leaving such a frame out doesn't count as an alternative.
pub const close_margin = 4

pub fn Link.score(self) -> Int {
  match self {
    :supported(evidence) => {
      callee_score = if evidence.is_named { named_callee_score } else { pointer_callee_score }
      callee_score
        + exact_size_score * Int(evidence.grown_words is none)
        + frame_link_score * Int(evidence.has_frame_link)
    }
    :bridged(_) => bridge_score
    :gap(_) => gap_score
  }
}
