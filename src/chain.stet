// A call chain with its evidence. The search only chooses return addresses, and this module decides
// what's said about them, so the rules for a chain don't depend on the search being right.
import ./link { Inner, Link, Outer }
import ./code_map { CodeMap }
import ./program { Callee, entry_function }
import ./screen { Candidate }
import ./stack { Stack }

pub type Source = crash(pc: u32) | word(Candidate)

// The link goes to the next frame, or from the last one to the base of the stack.
pub data Frame { function: u32, source: Source, link: Link }

// The frames are innermost first. If the first isn't the crash's, there's a gap before it.
pub type Chain { pub readonly frames: List<Frame>, first_guessed: Size, end_of_guessed: Size }
  tested claim @first_guessed <= @frames.size and (@first_guessed == 0 or starts_at_crash(@frames))
  tested claim every i in 0..@first_guessed - 1 { @frames[i].link.forces_outer() }
  tested claim every i in @end_of_guessed..@frames.size { @frames[i].link.forces_inner() }

pub fn Chain.new(map: CodeMap, stack: Stack, chosen: [Candidate]) -> Chain {
  require every i in 1..chosen.size { chosen[i - 1].slot < chosen[i].slot }

  tested claim every frame in result.frames { follows_real_call(map, stack, frame) }
  tested claim every i in 1..result.frames.size {
    slot_of(result.frames[i - 1]) < slot_of(result.frames[i])
  }

  tested claim every i, frame in result.frames {
    is_honest(map, stack, frame, result.frames.get(i + 1)?.source)
  }

  var frames = List<Frame>()
  if stack.pc is some(pc) and Inner.of_crash(map, stack) is some(inner) {
    found = link.judge(map, inner, outer_at(stack, chosen, 0))
    frames.push(Frame { function: inner.function, source: :crash(pc.address), link: found })
  }

  spec first = frames.size
  for index, candidate in chosen {
    invariant frames.size == first + index
    invariant every i in first..frames.size { frames[i].source == :word(chosen[i - first]) }
    invariant every i, frame in frames {
      is_honest(map, stack, frame, source_at(chosen, i + 1 - first))
    }

    frames.push(frame_for(map, stack, candidate, outer_at(stack, chosen, index + 1)))
  }

  Chain.of_frames(frames)
}

fn frame_for(map: CodeMap, stack: Stack, candidate: Candidate, outer: Outer) -> Frame {
  // The screen isn't proved, so each address that it found is checked again here.
  require candidate.slot < stack.word_count()
  require stack.word(candidate.slot) == candidate.address
  require map.call_before(candidate.address) == candidate.call
  tested claim follows_real_call(map, stack, result)

  inner = Inner.of_candidate(map, stack, candidate)
  Frame { function: inner.function, source: :word(candidate), link: link.judge(map, inner, outer) }
}

fn outer_at(stack: Stack, chosen: [Candidate], index: Size) -> Outer {
  if index < chosen.size { Outer.of_candidate(chosen[index]) } else { Outer.of_base(stack) }
}

fn Chain.of_frames(take frames: List<Frame>) -> Chain {
  var first_guessed: Size = 0, end_of_guessed: Size = frames.size
  if starts_at_crash(frames) {
    first_guessed = 1
    while first_guessed < frames.size and frames[first_guessed - 1].link.forces_outer() {
      first_guessed += 1
    }
  }

  while end_of_guessed > 0 and frames[end_of_guessed - 1].link.forces_inner() {
    end_of_guessed -= 1
  }

  Chain { frames, first_guessed, end_of_guessed }
}

pub fn starts_at_crash(frames: [Frame]) -> Bool {
  frames.size > 0 and frames[0].source is :crash(_)
}

// A frame is a guess unless an unbroken run of links forces it, from the crash or from the base.
pub fn Chain.is_guessed(self, index: Size) -> Bool {
  tested claim result
    or (starts_at_crash(@frames)
      and index < @frames.size
      and every i in 0..index { @frames[i].link.forces_outer() })
    or every i in index..@frames.size { @frames[i].link.forces_inner() }

  @first_guessed <= index < @end_of_guessed
}

pub fn Chain.score(self) -> Int { @frames.sum(frame => frame.link.score()) }

// Whether the frame's return address is on the stack, and follows a real call in its function.
spec fn follows_real_call(map: CodeMap, stack: Stack, frame: Frame) -> Bool {
  :word(candidate) = frame.source else return true
  map.call_before(candidate.address) == candidate.call
    and candidate.call.caller == frame.function
    and candidate.slot < stack.word_count()
    and stack.word(candidate.slot) == candidate.address
}

// The crash comes before every word of the stack.
spec fn slot_of(frame: Frame) -> Int {
  if frame.source is :word(candidate) { candidate.slot } else { -1 }
}

// Whether the link from this frame is a gap, or else agrees with the code and the next frame.
spec fn is_honest(map: CodeMap, stack: Stack, frame: Frame, next: Source?) -> Bool {
  source = next else return agrees(map, frame, stack.base_slot(), :named(entry_function))
  :word(candidate) = source else return false
  agrees(map, frame, candidate.slot, candidate.call.callee)
}

spec fn agrees(map: CodeMap, frame: Frame, slot: Int, callee: Callee) -> Bool {
  match frame.link {
    :gap => true
    :supported(_) =>
      map.can_reach(callee, frame.function) and can_span(map, frame, slot - slot_of(frame))
    :bridged(guess) => callee == :named(guess)
      and map.can_call(guess, frame.function)
      and can_span(map, frame, slot - slot_of(frame) - map.frame_words(guess))
  }
}

spec fn can_span(map: CodeMap, frame: Frame, words: Int) -> Bool {
  function = frame.function
  if frame.source is :crash(pc) and pc == map.start(function) { return words == 1 }
  words == map.frame_words(function)
    or (map.can_grow(function) and words > map.frame_words(function))
}

spec fn source_at(chosen: [Candidate], index: Int) -> Source? { :word(try chosen.get(index)) }
