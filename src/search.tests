import random
import ./crashes { Filler }
import ./inputs { Inputs }
import ./plain/link as plain
import ./plain/screen as plain_screen
import ./plain/stack as plain_stack
import ./program { Program }

// The slots of each chain's return addresses.
fn chosen_slots(
  loaded: Program,
  dump: plain_stack.Stack,
  count: Size,
  block_words: Size,
) -> List<List<Size>> {
  Inputs { map, stack, dump: words } = Inputs(loaded, dump)
  Findings { trail, routes, .. } = best_routes(map, stack, words, u16(count), block_words)
  routes.map(route => route.steps[1..].flat_map(step => {
    span = trail.spans[step.node]
    List.filled_by(span.size, k => trail.blocks[span.block].slot(span.first + k))
  }))
}

// A slow model, which judges every pair of nodes. steps[i][j] is the score for going straight from
// node i to node j, or none if the rules forbid it.
fn model_steps(
  loaded: Program,
  stack: plain_stack.Stack,
  candidates: [plain_screen.Candidate],
) -> List<List<Int?>> {
  var inners: List<plain.Inner?> = [plain.Inner.of_crash(loaded, stack)]
  for candidate in candidates {
    inners.push(plain.Inner.of_candidate(loaded, stack, candidate))
  }

  outers = candidates.map(candidate => plain.Outer.of_candidate(loaded, candidate))
    + [plain.Outer.of_base(stack)]
  links = inners.map(inner => outers.map(outer => {
    if inner is some(known) { plain.judge(loaded, known, outer) } else { plain.Link.gap(false) }
  }))

  var steps = List.filled(inners.size, List<Int?>.filled(inners.size + 1, none))
  for i, inner in inners {
    for j in i..outers.size {
      found = links[i][j]
      if links[i].any(other => other.forces_outer()) and not found.forces_outer() { continue }
      if links.any(row => row[j].forces_inner()) and not found.forces_inner() { continue }
      overlaps = inner is some(known)
        and known.return_slot > outers[j].highest_unlinked_end(loaded)
        and not plain.code_allows(loaded, known, outers[j])
      if found is :gap(_) and overlaps { continue }
      steps[i][j + 1] = found.score()
    }
  }

  steps
}

// The score of the chain from the crash, through these nodes, to the base.
fn model_score(steps: [List<Int?>], nodes: [Int]) -> Int? {
  var score = 0, last = 0
  for node in nodes {
    score += try steps[last][node]
    last = node
  }

  score + (try steps[last][steps.size])
}

// The best `count` scores of any chains, from those of the best prefixes to each node in turn.
fn best_scores(steps: [List<Int?>], count: Size) -> List<Int> {
  var best: List<List<Int>> = [[0]]
  for node in 1..=steps.size {
    var scores = List<Int>()
    for below in 0..node {
      if steps[below][node] is some(step) { scores.append(best[below].map(score => score + step)) }
    }

    best.push(scores.sorted().reversed().first_items(count))
  }

  best[steps.size]
}

// The same for all chains, by scoring every subset of the candidates.
fn every_score(steps: [List<Int?>]) -> List<Int> {
  nodes = List.filled_by(steps.size - 1, k => k + 1)
  scores = List.filled_by(1 << nodes.size, subset => {
    model_score(steps, nodes.filter(node => (subset >> (node - 1)) & 1 == 1))
  })

  scores.filter_map(score => score).sorted().reversed()
}

fn nodes_at(slots: [Size], candidates: [plain_screen.Candidate]) -> List<Int> {
  slots.map(slot => 1 + (candidates.find_where(each => each.slot == slot) else panic("invented")))
}

fn check_against_model(loaded: Program, stack: plain_stack.Stack, count: Size, block_words: Size) {
  candidates = plain_screen.screen(loaded, stack)
  steps = model_steps(loaded, stack, candidates)
  ranked = best_scores(steps, count)

  // Trying every chain takes exponential time, so it only checks the model on the smaller crashes.
  if candidates.size <= 11 { expect ranked == every_score(steps).first_items(count) }

  chains = chosen_slots(loaded, stack, count, block_words).map(slots => nodes_at(slots, candidates))
  expect chains.map(nodes => model_score(steps, nodes) else panic("forbidden"))
    == ranked.filter(score => score >= ranked[0] - link.close_margin)
  expect Set.of(chains).size == chains.size
  if stack.pc is none { expect not chains.is_empty() }
}

test "the search finds what trying every chain finds" (seed: u32, filler: Filler) {
  var rng = random.new(seed)
  crash = crashes.generate(edit rng, crashes.small)
  for _ in 0..20 {
    dump = crash.damaged(edit rng, filler)
    check_against_model(crash.program, dump, 1 + rng.below(5), 1 + rng.below(60))
  }
}

test "the search finds the best chains of a large crash" (seed: u32, filler: Filler) {
  var rng = random.new(seed)
  crash = crashes.generate(edit rng, crashes.large)
  for _ in 0..5 {
    dump = crash.damaged(edit rng, filler)
    check_against_model(crash.program, dump, 1 + rng.below(8), 1 + rng.below(400))
  }
}

test "the search finds the best chains through a crowd" (seed: u32) {
  var rng = random.new(seed)
  crash = crashes.crowded(edit rng)
  check_against_model(crash.program, crash.stack, 1 + rng.below(20), 1 + rng.below(200))
}

test "the search finds the best chains among a hundred random return addresses" (seed: u32) {
  var rng = random.new(seed), bytes = List<u8>()
  loaded = crashes.generate(edit rng, crashes.small).program
  for _ in 0..100 {
    bytes.put_le32(loaded.calls[rng.below(loaded.calls.size)].return_address)
  }

  check_against_model(loaded, plain_stack.Stack(bytes), 1 + rng.below(8), 1 + rng.below(200))
}

test "the search finds the best chains through a tangle of frame links" (seed: u32) {
  var rng = random.new(seed)
  for _ in 0..10 {
    crash = crashes.tangled(edit rng)
    check_against_model(crash.program, crash.stack, 1 + rng.below(20), 1 + rng.below(80))
  }
}

test "an undamaged stack gives the true chain, and no other" (seed: u32) {
  var rng = random.new(seed)
  crash = crashes.generate(edit rng, crashes.large)
  expect chosen_slots(crash.program, crash.stack, 5, 100) == [crash.live_slots]
}

// The other tests hold the search to the model's rules. This one holds those rules to the machine.
test "no rule forbids what's left of the true chain" (seed: u32) {
  var rng = random.new(seed)
  crash = crashes.generate(edit rng, crashes.computing)
  damaged = crash.damaged(edit rng, :junk)
  for dump in [crash.stack, damaged, crashes.cut_short(damaged, edit rng)] {
    candidates = plain_screen.screen(crash.program, dump)
    nodes = nodes_at(crash.surviving_slots(dump), candidates)
    expect model_score(model_steps(crash.program, dump, candidates), nodes) is not none
    check_against_model(crash.program, dump, 1 + rng.below(8), 1 + rng.below(400))
  }
}
