// The whole reconstruction, from a program and a stack to the best chain and its alternatives.
import ./chain { Chain }
import ../program { Program }
import ./screen
import ./search
import ./stack { Stack }

pub data Recovery {
  candidate_count: Size,
  best: Chain,
  alternatives: List<Chain>,
  has_more_alternatives: Bool,
}

pub fn recover(program: Program, stack: Stack, max_alternatives: u8) -> Recovery {
  candidates = screen.screen(program, stack)

  // One more than will be shown says whether any are left out.
  shown = 1 + Int(max_alternatives)
  choices = search.best_chains(program, stack, candidates, shown + 1)
  if choices.is_empty() {
    if stack.pc is none { panic("without pc, a gap can reach any node") }
    var without_pc = copy stack
    without_pc.pc = none
    return recover(program, without_pc, max_alternatives)
  }

  Recovery {
    candidate_count: candidates.size,
    best: Chain(program, stack, choices[0]),
    alternatives: choices.first_items(shown)[1..].map(chosen => Chain(program, stack, chosen)),
    has_more_alternatives: choices.size > shown,
  }
}
