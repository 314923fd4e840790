// Picks the best chains of candidates, by dynamic programming in one sweep up the stack.
//
// The nodes are the crash, then each run of frames, and then the base. A prefix is a chain so far,
// from the crash to a node, and scores the sum of its links. Two rules keep leftovers out, however
// well they'd score:
// - A chain can't use a node without the link that the node forces, on either side.
// - Frames can't overlap, so a gap needs room. gap_starts.stet says how much.
//
// Each node keeps its few best prefixes. It doesn't try every node below it, since a frame of fixed
// size can only link to one slot, and the rest are summed up in running rankings.
import cores
import ./bridgeheads { Bridgeheads, Head }
import ./code_map { CodeMap }
import ./gap_starts { GapStarts }
import ./link { Bond, Evidence, Inner, Link, Outer }
import ./program { Callee }
import ./ranking { Ranking, Rankings, any_score }
import ./runs { Block, Entrance, Exit, Run, Span, Words }
import ./source { Source }
import ./stack { Stack }

pub const crash_node: u32 = 0

// The frames of each node. The crash's aren't on the stack.
pub data Trail { spans: List<Span>, blocks: List<Words> }

// The bond leads to the next step, or from the last one to the base.
pub data Step { node: u32, bond: Bond }

// The first step is the crash, even if its frame is unknown.
pub data Route { score: Int, steps: List<Step> }

pub data Findings { candidate_count: Size, trail: Trail, routes: List<Route>, has_more: Bool }

// Finds the best route and those that are close to it, best first, up to `count` of them. It finds
// none at all if the crash's frame contradicts the frames that the base forces.
pub fn best_routes(
  map: CodeMap,
  stack: Stack,
  dump: Source,
  count: u16,
  block_words: Size = runs.max_block_words,
) -> Findings {
  require count > 0, block_words > 0
  claim if succeeds {
    every words in result.trail.blocks { words.are_true(map) }
  }

  claim every contents: List<u8> {
    if succeeds and dump.holds(contents) {
      every words in result.trail.blocks { words.are_in(contents) }
    }
  }

  // One more than is asked for says whether any are left out.
  var sweep = Sweep { rankings: Rankings(count + 1) }
  sweep.start(map, stack, dump)

  sweep.over_stack(map, stack, dump, block_words).finish(map, stack, count)
}

// The cores prepare the blocks, and take turns at the sweep.
fn Sweep.over_stack(
  take self,
  map: CodeMap,
  stack: Stack,
  dump: Source,
  block_words: Size,
) -> Sweep {
  require @trail.blocks.is_empty()
  claim if succeeds {
    every words in result.trail.blocks { words.are_true(map) }
  }

  claim every contents: List<u8> {
    if succeeds and dump.holds(contents) {
      every words in result.trail.blocks { words.are_in(contents) }
    }
  }

  numbers = source.numbers_below(stack.screened_words().ceil_div(block_words))
  if numbers.size > 1 {
    return cores.fold(
      numbers,
      :in_order,
      self,
      number => Block.read(map, stack, dump, number, block_words),
      (edit so_far, take block) => so_far.add(map, block),
    )
  }

  var sweep = self
  if numbers.size == 1 { sweep.add(map, Block.read(map, stack, dump, 0, block_words)) }
  sweep
}

// A run or the crash, with the prefixes to it, which waits for the sweep to reach its exit. The
// score is that of the links inside it.
data Waiting { order: u64, exit: Exit, span: Span, arrivals: Ranking, score: i32 }

// Exits are passed in the order of their slots, and then of where their frames start. The nodes are
// numbered in that order too, and it decides ties between links of one kind.
inline fn order_of(exit: Exit, first_slot: Size) -> u64 { (u64(exit.slot) << 32) | u64(first_slot) }

inline fn is_sooner(a: Waiting, b: Waiting) -> Bool { a.order < b.order }

type Sweep {
  rankings: Rankings,
  candidate_count: Size = 0,
  trail: Trail = Trail { spans: [], blocks: [] },

  // The prefixes to each node.
  arrivals: List<Ranking> = [],
  waiting: Heap<Waiting> = Heap.of([], is_sooner),

  // The exits that were passed lately, and that a bridge may start from.
  bridgeheads: Bridgeheads = Bridgeheads(),
  gap_starts: GapStarts = GapStarts(),

  // For each kind of call, the prefixes that end in a frame which it could have made, and which can
  // grow.
  growing_by_name: Map<u32, Ranking> = Map(),
  growing_by_pointer: Ranking = Ranking.empty(),
}

// No other node has a prefix until the crash's exit is passed, so the crash gets the first number.
fn Sweep.start(edit self, map: CodeMap, stack: Stack, dump: Source) {
  span = Span { block: 0, first: 0, size: 1, linked_slot: none }
  inner = Inner.of_crash(map, stack) else {
    // If the crash's frame is unknown, any node can follow it, after a gap.
    prefixes = @add_node(span, Ranking.start(), 0)
    return @gap_starts.add(edit @rankings, prefixes, Int.min_value())
  }

  exit =
    Exit.of(map, stack, inner, true, slot => runs.read_outer(map, stack, dump, slot)) else return
  @wait(Waiting { order: order_of(exit, 0), exit, span, arrivals: Ranking.start(), score: 0 })
}

simd fn Sweep.add(edit self, map: CodeMap, take block: Block) {
  claim identical(@trail.blocks, old @trail.blocks + [old block.words])

  if block.runs.first() is some(run) {
    @bridgeheads.forget_below(run.entrance.outer.slot - map.max_frame_words)
  }

  @candidate_count += block.candidate_count
  @trail.blocks.push(take block.words)
  for run in block.runs { @visit(map, run) }
}

inline fn Sweep.visit(edit self, map: CodeMap, run: Run) {
  Run { entrance, exit, span, last_slot, score } = run
  forced = @pass_exits(map, entrance.outer.slot)

  // If only a gap can follow, a prefix has to be close to those that one can follow already.
  needed = if exit.way is :fixed(false) {
    @gap_starts.unforced.least_close() - score
  } else {
    any_score
  }

  arrivals = @arrive(map, entrance, forced, needed)

  // Even with no prefixes, a run that forces the next may keep the others from it.
  if arrivals.size == 0 and exit.way is not :forced(_, _) { return }
  @wait(Waiting { order: order_of(exit, last_slot + 1), exit, span, arrivals, score })
}

inline fn Sweep.wait(edit self, waiting: Waiting) {
  @waiting.push(waiting, (a, b) => is_sooner(a, b))
}

// Gives a run the next number, if anything reaches it, and returns the prefixes that end in it.
inline fn Sweep.add_node(edit self, span: Span, arrivals: Ranking, score: i32) -> Ranking {
  if arrivals.size == 0 { return arrivals }
  node = u32(@arrivals.size)
  @arrivals.push(arrivals)
  @trail.spans.push(span)
  arrivals.through(node, score)
}

// The prefixes that force the node at a slot by a supported link. It may force one of them too, and
// then it has no others.
data Forced { prefixes: Ranking = Ranking.empty(), is_mutual: Bool = false }

// Opens the exits up to this slot to every node from here up, except those that force one node.
inline fn Sweep.pass_exits(edit self, map: CodeMap, slot: Size) -> Forced {
  var forced = Forced {}
  while @waiting.peek() is some(first) and first.exit.slot <= slot {
    next = @waiting.pop((a, b) => is_sooner(a, b)) else panic("it was just seen")
    (exit, prefixes) = (next.exit, @add_node(next.span, next.arrivals, next.score))
    match exit.way {
      :forced(bond, score) => if exit.slot == slot {
        forced.prefixes = @rankings.merge(forced.prefixes, prefixes.with_link(bond, score))
        forced.is_mutual = bond is :mutual
      }
      :forced_gap(call_slot) => @gap_starts.add_forced(edit @rankings, prefixes, call_slot)
      :fixed(may_bridge) => {
        @gap_starts.add(edit @rankings, prefixes, exit.slot)
        if may_bridge {
          @bridgeheads.add(Head { slot: exit.slot, function: exit.function, prefixes })
        }
      }
      :growing => {
        @gap_starts.add(edit @rankings, prefixes, exit.slot)
        @allow_growth(map, prefixes, exit.function)
      }
      :pinned => {
        @gap_starts.add(edit @rankings, prefixes, exit.slot)
        @gap_starts.add_pinned(edit @rankings, prefixes, exit.function)
      }
    }
  }

  forced
}

inline fn Sweep.allow_growth(edit self, map: CodeMap, prefixes: Ranking, function: u32) {
  edit by_name = @growing_by_name.get_or_insert(function, Ranking.empty())
  by_name = @rankings.merge(by_name, prefixes)
  if map.can_reach(:pointer, function) {
    @growing_by_pointer = @rankings.merge(@growing_by_pointer, prefixes)
  }
}

// Returns the best prefixes to a node. It may leave out those that score less than is needed.
inline fn Sweep.arrive(
  edit self,
  map: CodeMap,
  entrance: Entrance,
  forced: Forced,
  needed: Int,
) -> Ranking {
  var prefixes = forced.prefixes
  if forced.is_mutual { return prefixes }

  if entrance.callee_may_grow {
    grown = @grown_prefixes(entrance.outer.callee)
    if grown.best >= needed { prefixes = @rankings.merge(prefixes, grown) }
  }

  prefixes = @add_bridges(map, entrance, prefixes, needed)

  // This may offer a prefix that has a better link to this node. But a gap costs more than the
  // margin, so that one isn't kept.
  gaps = @gap_starts.reaching(edit @rankings, entrance, max(needed, prefixes.least_close()))
  @rankings.merge(prefixes, gaps)
}

// These have no possible frame link, or it would have forced or pinned them.
inline fn Sweep.grown_prefixes(self, callee: Callee) -> Ranking {
  prefixes = match callee {
    :named(function) => @growing_by_name.get(function) else Ranking.empty()
    :pointer => @growing_by_pointer
  }

  prefixes.follow(:supported(Evidence {
    is_named: callee is :named(_),
    grown_words: 0,
    has_frame_link: false,
  }))
}

inline fn Sweep.add_bridges(
  edit self,
  map: CodeMap,
  entrance: Entrance,
  take prefixes: Ranking,
  needed: Int,
) -> Ranking {
  (some(lost_slot), :named(middle)) =
    (entrance.lost_slot, entrance.outer.callee) else return prefixes
  bridge = Link.bridged(middle)
  least = needed - bridge.score()
  called = @bridgeheads.called_by(map, middle, lost_slot, least, @rankings.limit)
  bridged = @rankings.merge_all(called).follow(bridge)
  @rankings.merge(prefixes, bridged)
}

fn Sweep.finish(take self, map: CodeMap, stack: Stack, count: u16) -> Findings {
  claim identical(result.trail.blocks, old @trail.blocks)

  var sweep = self
  outer = Outer.of_base(stack)
  entrance = Entrance(map, outer, callee_may_grow: true, may_bridge: true)
  forced = sweep.pass_exits(map, outer.slot)
  to_base = sweep.arrive(map, entrance, forced, any_score)
  routes = List.filled_by(min(to_base.size, count), rank => sweep.route(to_base, u16(rank)))
  Findings {
    candidate_count: sweep.candidate_count,
    trail: take sweep.trail,
    routes,
    has_more: to_base.size > count,
  }
}

fn Sweep.route(self, to_base: Ranking, rank: u16) -> Route {
  var steps = List<Step>(), prefix = @rankings.prefix(to_base, rank)
  loop {
    steps.push(Step { node: prefix.node, bond: prefix.bond })
    if prefix.node == crash_node { break }
    prefix = @rankings.prefix(@arrivals[prefix.node], prefix.rank)
  }

  steps.reverse()
  Route { score: @rankings.score(to_base, rank), steps }
}
