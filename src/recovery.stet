// The whole reconstruction, from a program and a stack to the best chain and its alternatives.
import ./chain { Chain }
import ./code_map { CodeMap }
import ./screen
import ./search
import ./source { Source, map_jobs }
import ./stack { Stack }

const block_words = 1 << 15

pub data Recovery {
  candidate_count: Size,
  chains: List<Chain>,  // The best is first, and the alternatives follow.
  has_more_alternatives: Bool,
}

pub fn recover(map: CodeMap, stack: Stack, dump: Source, max_alternatives: u8) -> Recovery {
  candidates = map_jobs(stack.screened_words().ceil_div(block_words), block => {
    first = block * block_words
    screen.screen(map, stack, dump, first, min(first + block_words, stack.screened_words()))
  }).flatten()

  // One more than will be shown says whether any are left out.
  shown = 1 + Int(max_alternatives)
  choices = search.best_chains(map, stack, candidates, shown + 1)
  if choices.is_empty() {
    if stack.pc is none { panic("without pc, a gap can reach any node") }
    var without_pc = copy stack
    without_pc.pc = none
    return recover(map, without_pc, dump, max_alternatives)
  }

  Recovery {
    candidate_count: candidates.size,
    chains: choices.first_items(shown).map(chosen => Chain(map, stack, chosen)),
    has_more_alternatives: choices.size > shown,
  }
}
