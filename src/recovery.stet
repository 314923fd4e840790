// The whole reconstruction, from a program and a stack to the best chain and its alternatives.
import ./chain { Chain }
import ./code_map { CodeMap }
import ./link { Inner }
import ./runs { max_block_words }
import ./search { Findings }
import ./source { Source }
import ./stack { Stack }

pub data Recovery {
  candidate_count: Size,
  chains: List<Chain>,  // The best is first, and the alternatives follow.
  has_more_alternatives: Bool,
}

pub fn recover(
  map: CodeMap,
  stack: Stack,
  dump: Source,
  max_alternatives: u8,
  block_words: Size = max_block_words,
) -> Recovery {
  Findings { candidate_count, trail, routes, has_more } =
    search.best_routes(map, stack, dump, 1 + u16(max_alternatives), block_words)
  if routes.is_empty() {
    if stack.pc is none { panic("without pc, a gap can reach any node") }
    var without_pc = stack
    without_pc.pc = none
    return recover(map, without_pc, dump, max_alternatives, block_words)
  }

  shared_trail = Frozen.of(trail)
  knows_crash = Inner.of_crash(map, stack) is not none
  chains = routes.map(route => Chain(shared_trail, route, knows_crash))
  Recovery { candidate_count, chains, has_more_alternatives: has_more }
}
