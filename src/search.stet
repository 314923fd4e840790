// Picks the best chains of candidates, by dynamic programming in one sweep up the stack.
//
// The nodes are the crash, then each run of frames, and then the base. A prefix is a chain so far,
// from the crash to a node, and scores the sum of its links. Two rules keep leftovers out, however
// well they'd score:
// - A chain can't use a node without the link that the node forces, on either side.
// - Frames can't overlap, so a gap needs room for the frame below it, and for a named callee. But
//   no callee need be missing where the code allows a link, and only the frame link contradicts it.
//
// Each node keeps its few best prefixes. It doesn't try every node below it, since a frame of fixed
// size can only link to one slot, and the rest are summed up in running rankings.
import cores
import ./bridgeheads { Bridgeheads, Head }
import ./code_map { CodeMap }
import ./link { Bond, Evidence, Inner, Link, Outer, unforced_gap }
import ./program { Callee }
import ./ranking { Ranking, Rankings }
import ./runs { Block, Entrance, Exit, Run, Span, Words }
import ./source { Source }
import ./stack { Stack }

pub const crash_node: u32 = 0

// No prefix scores less than this.
const any_score = Int(i32.min_value())

// The frames of each node. The crash's aren't on the stack.
pub data Trail { spans: List<Span>, blocks: List<Words> }

// The bond leads to the next step, or from the last one to the base.
pub data Step { node: u32, bond: Bond }

// The first step is the crash, even if its frame is unknown.
pub data Route { score: Int, steps: List<Step> }

pub data Findings { candidate_count: Size, trail: Trail, routes: List<Route>, has_more: Bool }

// Finds the best route and those that are close to it, best first, up to `count` of them. It finds
// none at all if the crash's frame contradicts the frames that the base forces.
pub fn best_routes(
  map: CodeMap,
  stack: Stack,
  dump: Source,
  count: u16,
  block_words: Size = runs.max_block_words,
) -> Findings {
  require count > 0, block_words > 0
  claim if succeeds {
    every words in result.trail.blocks { words.are_true(map) }
  }

  claim every contents: List<u8> {
    if succeeds and dump.holds(contents) {
      every words in result.trail.blocks { words.are_in(contents) }
    }
  }

  // One more than is asked for says whether any are left out.
  var sweep = Sweep { rankings: Rankings(count + 1) }
  sweep.start(map, stack, dump)

  sweep.over_stack(map, stack, dump, block_words).finish(map, stack, count)
}

// The cores prepare the blocks, and take turns at the sweep.
fn Sweep.over_stack(
  take self,
  map: CodeMap,
  stack: Stack,
  dump: Source,
  block_words: Size,
) -> Sweep {
  require @trail.blocks.is_empty()
  claim if succeeds {
    every words in result.trail.blocks { words.are_true(map) }
  }

  claim every contents: List<u8> {
    if succeeds and dump.holds(contents) {
      every words in result.trail.blocks { words.are_in(contents) }
    }
  }

  numbers = source.numbers_below(stack.screened_words().ceil_div(block_words))
  if numbers.size > 1 {
    return cores.fold(
      numbers,
      :in_order,
      self,
      number => Block.read(map, stack, dump, number, block_words),
      (edit so_far, take block) => so_far.add(map, block),
    )
  }

  var sweep = self
  if numbers.size == 1 { sweep.add(map, Block.read(map, stack, dump, 0, block_words)) }
  sweep
}

// The prefixes that end in a node, which wait for the sweep to reach its exit.
data Waiting { order: u64, exit: Exit, prefixes: Ranking }

// Frames are taken in the order of where they end, and then of where they start, which decides
// ties.
inline fn order_of(end_slot: Size, first_slot: Size) -> u64 {
  (u64(end_slot) << 32) | u64(first_slot)
}

// The best prefixes whose last frames end at or below the slot.
data GapSnapshot { slot: Int, prefixes: Ranking }

type Sweep {
  rankings: Rankings,
  candidate_count: Size = 0,
  trail: Trail = Trail {
    spans: [Span { block: 0, first: 0, size: 1, linked_slot: none }],
    blocks: [],
  },

  // The prefixes to each node.
  arrivals: List<Ranking> = [Ranking.start()],
  waiting: Heap<Waiting> = Heap.of([], is_sooner),

  // The exits that were passed lately, and that a bridge may start from.
  bridgeheads: Bridgeheads = Bridgeheads(),

  // For each kind of call, the prefixes that end in a frame which it could have made, and which can
  // grow.
  growing_by_name: Map<u32, Ranking> = Map(),
  growing_by_pointer: Ranking = Ranking.empty(),

  // The prefixes that a gap can follow. A gap has to leave room for a named callee, so it needs
  // this ranking as it was at a lower slot.
  before_gap: Ranking = Ranking.empty(),
  gap_snapshots: List<GapSnapshot> = [],

  // For each function, the prefixes that end in a pinned frame of it. A gap from there to a call
  // that names it needs no room.
  pinned_by_name: Map<u32, Ranking> = Map(),

  // Where the crash's frame ends if it hasn't grown, or 0 if that's unknown.
  crash_end: Size = 0,
}

inline fn is_sooner(a: Waiting, b: Waiting) -> Bool { a.order < b.order }

fn Sweep.start(edit self, map: CodeMap, stack: Stack, dump: Source) {
  prefixes = Ranking.start().through(crash_node, 0)

  // If the crash's frame is unknown, any node can follow it, after a gap.
  inner = Inner.of_crash(map, stack) else return @allow_gap(prefixes, Int.min_value())
  @crash_end = inner.return_slot
  exit =
    Exit.of(map, stack, inner, true, slot => runs.read_outer(map, stack, dump, slot)) else return
  @wait(exit, 0, prefixes)
}

simd fn Sweep.add(edit self, map: CodeMap, take block: Block) {
  claim identical(@trail.blocks, old @trail.blocks + [old block.words])

  if block.runs.first() is some(run) {
    @bridgeheads.forget_below(run.entrance.outer.slot - map.max_frame_words)
  }

  @candidate_count += block.candidate_count
  @trail.blocks.push(take block.words)
  for run in block.runs { @visit(map, run) }
}

inline fn Sweep.visit(edit self, map: CodeMap, run: Run) {
  forced = @pass_exits(map, run.entrance.outer.slot)

  // If only a gap can follow, a prefix has to be close to those that one can follow already.
  needed = if run.exit.way is :fixed(false) and @before_gap.size > 0 {
    Int(@before_gap.best) - link.close_margin - run.score
  } else {
    any_score
  }

  prefixes = @arrive(map, run.entrance, forced, needed)

  // Even with no prefixes, a node that forces the next keeps the others from it.
  if prefixes.size == 0 and run.exit.way is not :forced(_, _) { return }
  @wait(run.exit, run.last_slot + 1, prefixes.through(u32(@arrivals.size), run.score))
  @arrivals.push(prefixes)
  @trail.spans.push(run.span)
}

inline fn Sweep.wait(edit self, exit: Exit, first_slot: u32, prefixes: Ranking) {
  order = order_of(exit.slot, first_slot)
  @waiting.push(Waiting { order, exit, prefixes }, (a, b) => is_sooner(a, b))
}

// The prefixes that force the node at a slot. It may force one of them too, and then it has no
// others. Those that come by a gap are kept apart, since ties between gaps have their own order.
data Forced {
  prefixes: Ranking = Ranking.empty(),
  gaps: Ranking = Ranking.empty(),
  is_mutual: Bool = false,
}

// Opens the exits up to this slot to every node from here up, except those that force one node.
inline fn Sweep.pass_exits(edit self, map: CodeMap, slot: Size) -> Forced {
  var forced = Forced {}
  while @waiting.peek() is some(first) and first.exit.slot <= slot {
    next = @waiting.pop((a, b) => is_sooner(a, b)) else panic("it was just seen")
    match next.exit.way {
      :forced(:forced_gap, score) => if next.exit.slot == slot {
        forced.gaps = @unite_gaps(map, forced.gaps, next.prefixes.with_link(:forced_gap, score))
      }
      :forced(bond, score) => if next.exit.slot == slot {
        forced.prefixes = @rankings.merge(forced.prefixes, next.prefixes.with_link(bond, score))
        forced.is_mutual = bond is :mutual
      }
      :fixed(may_bridge) => {
        @allow_gap(next.prefixes, next.exit.slot)
        if may_bridge {
          Waiting { exit, prefixes, .. } = next
          @bridgeheads.add(Head { slot: exit.slot, function: exit.function, prefixes })
        }
      }
      :growing => {
        @allow_gap(next.prefixes, next.exit.slot)
        @allow_growth(map, next.prefixes, next.exit.function)
      }
      :pinned => {
        @allow_gap(next.prefixes, next.exit.slot)
        edit by_name = @pinned_by_name.get_or_insert(next.exit.function, Ranking.empty())
        by_name = @rankings.merge(by_name, next.prefixes)
      }
    }
  }

  forced
}

inline fn Sweep.allow_gap(edit self, prefixes: Ranking, slot: Int) {
  if @before_gap.outclasses(prefixes.best) { return }
  merged = @rankings.merge(@before_gap, prefixes)
  if merged == @before_gap { return }
  @before_gap = merged
  @gap_snapshots.push(GapSnapshot { slot, prefixes: merged })
}

inline fn Sweep.allow_growth(edit self, map: CodeMap, prefixes: Ranking, function: u32) {
  edit by_name = @growing_by_name.get_or_insert(function, Ranking.empty())
  by_name = @rankings.merge(by_name, prefixes)
  if map.can_reach(:pointer, function) {
    @growing_by_pointer = @rankings.merge(@growing_by_pointer, prefixes)
  }
}

// Returns the best prefixes to a node. It may leave out those that score less than is needed.
inline fn Sweep.arrive(
  edit self,
  map: CodeMap,
  entrance: Entrance,
  forced: Forced,
  needed: Int,
) -> Ranking {
  var prefixes = forced.prefixes
  if forced.is_mutual { return prefixes }

  if entrance.may_grow {
    grown = @grown_prefixes(entrance.outer.callee)
    if grown.best >= needed { prefixes = @rankings.merge(prefixes, grown) }
  }

  if entrance.may_bridge { prefixes = @add_bridges(map, entrance, prefixes, needed) }

  // This may offer a prefix that has a better link to this node. But a gap costs more than the
  // margin, so that one isn't kept.
  best_by_gap = Int(@before_gap.best) + unforced_gap.score()
  var gaps = forced.gaps
  if best_by_gap >= needed and not prefixes.outclasses(best_by_gap) {
    with_room = @prefixes_before_gap(entrance.highest_unlinked_end)
    gaps = @unite_gaps(map, gaps, follow(with_room, unforced_gap))
    if entrance.may_grow
        and entrance.outer.callee is :named(function)
        and @pinned_by_name.get(function) is some(pinned) {
      gaps = @unite_gaps(map, gaps, follow(pinned, unforced_gap))
    }
  }

  @rankings.merge(prefixes, gaps)
}

// Ties between gaps go by the frames before them, as if those hadn't grown.
fn Sweep.unite_gaps(edit self, map: CodeMap, a: Ranking, b: Ranking) -> Ranking {
  (trail, crash_end) = (@trail, @crash_end)
  @rankings.unite(a, b, node => {
    if node == crash_node { return order_of(crash_end, 0) }
    span = trail.spans[node]
    (words, last) = (trail.blocks[span.block], span.last())
    call = map.call_before(words.addresses[last]) else panic("a return address follows a call")
    order_of(words.slot(last) + map.frame_words(call.caller), words.slot(last) + 1)
  })
}

// These have no possible frame link, or it would have forced or pinned them.
inline fn Sweep.grown_prefixes(self, callee: Callee) -> Ranking {
  prefixes = match callee {
    :named(function) => @growing_by_name.get(function) else Ranking.empty()
    :pointer => @growing_by_pointer
  }

  follow(prefixes, :supported(Evidence {
    is_named: callee is :named(_),
    grown_words: 0,
    has_frame_link: false,
  }))
}

inline fn Sweep.add_bridges(
  edit self,
  map: CodeMap,
  entrance: Entrance,
  take prefixes: Ranking,
  needed: Int,
) -> Ranking {
  :named(middle) = entrance.outer.callee else return prefixes
  if map.can_grow(middle) { return prefixes }

  bridge = Link.bridged(middle)
  (lost_slot, least) = (entrance.outer.lost_slot(map, middle), needed - bridge.score())
  called = @bridgeheads.called_by(map, middle, lost_slot, least, @rankings.limit)
  bridged = follow(@rankings.merge_all(called), bridge)
  @rankings.merge(prefixes, bridged)
}

inline fn Sweep.prefixes_before_gap(self, highest_slot: Int) -> Ranking {
  if @gap_snapshots.last() is some(latest) and latest.slot <= highest_slot {
    return latest.prefixes
  }

  known = @gap_snapshots.partition_point(snapshot => snapshot.slot <= highest_slot)
  @gap_snapshots[..known].last()?.prefixes else Ranking.empty()
}

inline fn follow(prefixes: Ranking, next: Link) -> Ranking {
  prefixes.with_link(next.bond(), i32(next.score()))
}

fn Sweep.finish(take self, map: CodeMap, stack: Stack, count: u16) -> Findings {
  claim identical(result.trail.blocks, old @trail.blocks)

  var sweep = self
  outer = Outer.of_base(stack)
  entrance = Entrance {
    outer,
    highest_unlinked_end: outer.highest_unlinked_end(map),
    may_grow: true,
    may_bridge: true,
  }

  forced = sweep.pass_exits(map, outer.slot)
  to_base = sweep.arrive(map, entrance, forced, any_score)
  routes = List.filled_by(min(to_base.size, count), rank => sweep.route(to_base, u16(rank)))
  Findings {
    candidate_count: sweep.candidate_count,
    trail: take sweep.trail,
    routes,
    has_more: to_base.size > count,
  }
}

fn Sweep.route(self, to_base: Ranking, rank: u16) -> Route {
  var steps = List<Step>(), prefix = @rankings.prefix(to_base, rank)
  loop {
    steps.push(Step { node: prefix.node, bond: prefix.bond })
    if prefix.node == crash_node { break }
    prefix = @rankings.prefix(@arrivals[prefix.node], prefix.rank)
  }

  steps.reverse()
  Route { score: @rankings.score(to_base, rank), steps }
}
