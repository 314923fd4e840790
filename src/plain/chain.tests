// A call chain with its evidence. The search only chooses return addresses, and this module decides
// what's said about them, so the rules for a chain don't depend on the search being right.
import ./link { Inner, Link, Outer }
import ../program { Callee, Program, entry_function }
import ./screen { Candidate }
import ./stack { Stack }

pub type Origin = crash(pc: u32) | word(Candidate)

// The link goes to the next frame, or from the last one to the base of the stack.
pub data Frame { function: u32, origin: Origin, link: Link }

// The frames are innermost first. If the first isn't the crash's, there's a gap before it.
pub type Chain { pub readonly frames: List<Frame>, first_guessed: Size, end_of_guessed: Size }

pub fn Chain.new(program: Program, stack: Stack, chosen: [Candidate]) -> Chain {
  require every i in 1..chosen.size { chosen[i - 1].slot < chosen[i].slot }

  var frames = List<Frame>()
  if stack.pc is some(pc) and Inner.of_crash(program, stack) is some(inner) {
    found = link.judge(program, inner, outer_at(program, stack, chosen, 0))
    frames.push(Frame { function: inner.function, origin: :crash(pc), link: found })
  }

  for index, candidate in chosen {
    frames.push(frame_for(program, stack, candidate, outer_at(program, stack, chosen, index + 1)))
  }

  Chain.of_frames(frames)
}

fn frame_for(program: Program, stack: Stack, candidate: Candidate, outer: Outer) -> Frame {
  // The screen isn't proved, so each address that it found is checked again here.
  require candidate.slot < stack.word_count(), candidate.call < program.calls.size
  require stack.word(candidate.slot) == program.calls[candidate.call].return_address

  inner = Inner.of_candidate(program, stack, candidate)
  Frame {
    function: inner.function,
    origin: :word(candidate),
    link: link.judge(program, inner, outer),
  }
}

fn outer_at(program: Program, stack: Stack, chosen: [Candidate], index: Size) -> Outer {
  if index < chosen.size {
    Outer.of_candidate(program, chosen[index])
  } else {
    Outer.of_base(stack)
  }
}

fn Chain.of_frames(take frames: List<Frame>) -> Chain {
  var first_guessed: Size = 0, end_of_guessed: Size = frames.size
  if starts_at_crash(frames) {
    first_guessed = 1
    while first_guessed < frames.size and frames[first_guessed - 1].link.forces_outer() {
      first_guessed += 1
    }
  }

  while end_of_guessed > 0 and frames[end_of_guessed - 1].link.forces_inner() {
    end_of_guessed -= 1
  }

  Chain { frames, first_guessed, end_of_guessed }
}

pub fn starts_at_crash(frames: [Frame]) -> Bool {
  frames.size > 0 and frames[0].origin is :crash(_)
}

// A frame is a guess unless an unbroken run of links forces it, from the crash or from the base.
pub fn Chain.is_guessed(self, index: Size) -> Bool { @first_guessed <= index < @end_of_guessed }

pub fn Chain.score(self) -> Int { @frames.sum(frame => frame.link.score()) }
