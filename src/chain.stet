// A call chain with its evidence. The search only chooses return addresses, and this module decides
// what's said about them, so the rules for a chain don't depend on the search being right.
import ./link { Inner, Link, Outer }
import ./code_map { CodeMap }
import ./program { Callee, entry_function }
import ./screen { Candidate }
import ./stack { Stack }

pub type Source = crash(pc: u32) | word(slot: u32, address: u32)

pub fn Source.address(self) -> u32 {
  match self {
    :crash(address) | :word(_, address) => address
  }
}

// The link goes to the next frame, or from the last one to the base of the stack.
pub data Frame { function: u32, source: Source, link: Link, next: Outer, is_guessed: Bool = true }

// The frames are innermost first. If the first isn't the crash's, there's a gap before it.
pub type Chain {
  all: List<Frame>,
  pub readonly first_outer: Outer,
  first_guessed: Size,
  end_of_guessed: Size,
}
  tested claim @first_guessed <= @all.size and (@first_guessed == 0 or starts_at_crash(@all))
  tested claim every i in 0..@first_guessed - 1 { @all[i].link.forces_outer() }
  tested claim every i in @end_of_guessed..@all.size { @all[i].link.forces_inner() }

pub fn Chain.new(map: CodeMap, stack: Stack, chosen: [Candidate]) -> Chain {
  require every i in 1..chosen.size { chosen[i - 1].slot < chosen[i].slot }

  tested claim every frame in result.all { follows_real_call(map, stack, frame) }
  tested claim every i in 1..result.all.size { slot_of(result.all[i - 1]) < slot_of(result.all[i]) }

  tested claim every i, frame in result.all {
    is_honest(map, stack, frame, result.all.get(i + 1)?.source)
  }

  var frames = List<Frame>()
  if stack.pc is some(pc) and Inner.of_crash(map, stack) is some(inner) {
    next = outer_at(stack, chosen, 0)
    found = link.judge(map, inner, next)
    frames.push(Frame { function: inner.function, source: :crash(pc.address), link: found, next })
  }

  spec first = frames.size
  for index, candidate in chosen {
    invariant frames.size == first + index
    invariant every i in first..frames.size { frames[i].source == source_at(chosen, i - first) }
    invariant every i, frame in frames {
      is_honest(map, stack, frame, source_at(chosen, i + 1 - first))
    }

    frames.push(frame_for(map, stack, candidate, outer_at(stack, chosen, index + 1)))
  }

  Chain.of_frames(frames, outer_at(stack, chosen, 0))
}

fn frame_for(map: CodeMap, stack: Stack, candidate: Candidate, outer: Outer) -> Frame {
  // The screen isn't proved, so each address that it found is checked again here.
  require candidate.slot < stack.word_count
  require map.call_before(candidate.address) == candidate.call
  tested claim follows_real_call(map, stack, result)

  inner = Inner.of_candidate(map, stack, candidate)
  Frame {
    function: inner.function,
    source: :word(candidate.slot, candidate.address),
    next: outer,
    link: link.judge(map, inner, outer),
  }
}

fn outer_at(stack: Stack, chosen: [Candidate], index: Size) -> Outer {
  if index < chosen.size { Outer.of_candidate(chosen[index]) } else { Outer.of_base(stack) }
}

fn Chain.of_frames(take frames: List<Frame>, first_outer: Outer) -> Chain {
  var first_guessed: Size = 0, end_of_guessed: Size = frames.size
  if starts_at_crash(frames) {
    first_guessed = 1
    while first_guessed < frames.size and frames[first_guessed - 1].link.forces_outer() {
      first_guessed += 1
    }
  }

  while end_of_guessed > 0 and frames[end_of_guessed - 1].link.forces_inner() {
    end_of_guessed -= 1
  }

  Chain { all: frames, first_outer, first_guessed, end_of_guessed }
}

fn starts_at_crash(frames: [Frame]) -> Bool { frames.size > 0 and frames[0].source is :crash(_) }

// A frame is a guess unless an unbroken run of links forces it, from the crash or from the base.
pub fn Chain.is_guessed(self, index: Size) -> Bool {
  tested claim result
    or (starts_at_crash(@all)
      and index < @all.size
      and every i in 0..index { @all[i].link.forces_outer() })
    or every i in index..@all.size { @all[i].link.forces_inner() }

  @first_guessed <= index < @end_of_guessed
}

pub fn Chain.score(self) -> Int { @all.sum(frame => frame.link.score()) }

pub fn Chain.starts_at_crash(self) -> Bool { starts_at_crash(@all) }
pub fn Chain.frame_count(self) -> Size { @all.size }
pub fn Chain.number_of(self, index: Size) -> Size { @all[..index].sum(frame => frame.link.rows()) }

pub fn Chain.frames(self, first: Size, end: Size) -> List<Frame> {
  List.filled_by(end - first, k => Frame { ..@all[first + k], is_guessed: @is_guessed(first + k) })
}

// How many frames two chains have in common at their inner ends, and how many more at their outer.
pub fn Chain.shared_with(self, other: Chain) -> (Size, Size) {
  most = min(@all.size, other.all.size)
  var inner: Size = 0
  while inner < most and @all[inner].source == other.all[inner].source { inner += 1 }
  (inner, min(@all.common_suffix(other.all).size, most - inner))
}

// Frames first..end repeat the one before them, and so does the one after.
pub data Fold { first: Size, end: Size }

const min_folded_frames = 8

// A deep recursion is shown by its first and last frames.
pub fn Chain.folds(self, first: Size, end: Size) -> List<Fold> {
  var folds = List<Fold>(), start = first
  for index in first + 1..=end {
    if index < end and @is_repeat(index) { continue }
    if index - start >= min_folded_frames + 2 {
      folds.push(Fold { first: start + 1, end: index - 1 })
    }

    start = index
  }

  folds
}

// Whether this frame differs from the one before it only in its slot.
fn Chain.is_repeat(self, index: Size) -> Bool {
  (before, frame) = (@all[index - 1], @all[index])
  before.source is :word(_, address)
    and address == frame.source.address()
    and frame.link is :supported(_)
    and frame.link == before.link
    and @is_guessed(index) == @is_guessed(index - 1)
}

// Whether the frame's return address is on the stack, and follows a real call in its function.
spec fn follows_real_call(map: CodeMap, stack: Stack, frame: Frame) -> Bool {
  :word(slot, address) = frame.source else return true
  map.call_before(address)?.caller == frame.function and slot < stack.word_count
}

// The crash comes before every word of the stack.
spec fn slot_of(frame: Frame) -> Int {
  if frame.source is :word(slot, _) { slot } else { -1 }
}

// Whether the link from this frame is a gap, or else agrees with the code and the next frame.
spec fn is_honest(map: CodeMap, stack: Stack, frame: Frame, next: Source?) -> Bool {
  source = next else return agrees(map, frame, stack.base_slot(), :named(entry_function))
  :word(slot, address) = source else return false
  call = map.call_before(address) else return false
  agrees(map, frame, slot, call.callee)
}

spec fn agrees(map: CodeMap, frame: Frame, slot: Int, callee: Callee) -> Bool {
  match frame.link {
    :gap => true
    :supported(_) =>
      map.can_reach(callee, frame.function) and can_span(map, frame, slot - slot_of(frame))
    :bridged(guess) => callee == :named(guess)
      and map.can_call(guess, frame.function)
      and can_span(map, frame, slot - slot_of(frame) - map.frame_words(guess))
  }
}

spec fn can_span(map: CodeMap, frame: Frame, words: Int) -> Bool {
  function = frame.function
  if frame.source is :crash(pc) and pc == map.start(function) { return words == 1 }
  words == map.frame_words(function)
    or (map.can_grow(function) and words > map.frame_words(function))
}

spec fn source_at(chosen: [Candidate], index: Int) -> Source? {
  candidate = try chosen.get(index)
  :word(candidate.slot, candidate.address)
}
