// The whole reconstruction, from a program and a stack to the best chain and its alternatives.
import ./chain { Chain }
import ./code_map { CodeMap }
import ./cut
import ./link { Inner }
import ./rules
import ./runs { max_block_words }
import ./search { Findings }
import ./source { Source }
import ./stack { Stack }

pub data Recovery {
  candidate_count: Size,
  chains: List<Chain>,  // The best is first, and the alternatives follow.
  has_more_alternatives: Bool,
  sign_of_cut: cut.Sign?,  // This is only reported, and has no part in the chains.
}

pub fn recover(
  map: CodeMap,
  stack: Stack,
  dump: Source,
  max_alternatives: u8,
  block_words: Size = max_block_words,
) -> Recovery {
  claim if succeeds {
    every each in result.chains { each.keeps_rules(map, stack) }
  }

  // Each return address is the word at its slot in the dump.
  claim every contents: List<u8> {
    if succeeds and dump.holds(contents) {
      every each in result.chains { rules.are_on_stack(each.stops, contents) }
    }
  }

  sign_of_cut = cut.find_sign(map, stack, dump)
  count = 1 + u16(max_alternatives)
  found = search.best_routes(map, stack, dump, count, block_words)
  if not found.routes.is_empty() {
    return Recovery.of(map, stack, found, Inner.of_crash(map, stack) is not none, sign_of_cut)
  }

  var without_pc = stack
  without_pc.pc = none
  found_without_pc = search.best_routes(map, without_pc, dump, count, block_words)
  Recovery.of(map, stack, found_without_pc, false, sign_of_cut)
}

fn Recovery.of(
  map: CodeMap,
  stack: Stack,
  take found: Findings,
  knows_crash: Bool,
  sign_of_cut: cut.Sign?,
) -> Recovery {
  proved require every words in found.trail.blocks { words.are_true(map) }
  claim every each in result.chains { each.keeps_rules(map, stack) }
  claim every dump: List<u8> {
    if every words in (old found).trail.blocks { words.are_in(dump) } {
      every each in result.chains { rules.are_on_stack(each.stops, dump) }
    }
  }

  Findings { candidate_count, trail, routes, has_more } = take found
  if routes.is_empty() { panic("without pc, a gap can reach any node") }
  shared_trail = Frozen.of(trail)
  chains = routes.map(route => Chain(map, stack, shared_trail, route, knows_crash))
  Recovery { candidate_count, chains, has_more_alternatives: has_more, sign_of_cut }
}
