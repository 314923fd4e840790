// Picks the best chains of candidates, by dynamic programming in one sweep up the stack.
//
// The nodes are the crash, then each candidate, and then the base. A prefix is a chain so far, from
// the crash to a node, and scores the sum of its links. Two rules keep leftovers out, however well
// they'd score:
// - A chain can't use a node without the link that the node forces, on either side.
// - Frames can't overlap, so a gap needs room for the frame below it, and for a named callee. But
//   no callee need be missing where the code allows a link, and only the frame link contradicts it.
//
// Each node keeps its few best prefixes. It doesn't try every node below it, since a frame of fixed
// size can only link to one slot, and the rest are summed up in running rankings.
import ./link { Inner, Link, Outer }
import ../program { Callee, Program }
import ./screen { Candidate }
import ./stack { Stack }

// Returns the best chain and those that are close to it, best first, up to `count` of them.
// It returns none at all if the crash's frame contradicts the frames that the base forces.
pub fn best_chains(
  program: Program,
  stack: Stack,
  candidates: [Candidate],
  count: Size,
) -> List<List<Candidate>> {
  require count > 0

  nodes = Nodes { program, stack, candidates }
  var sweep = Sweep { count, frame_ends: nodes.frame_ends() }

  // If the crash's frame is unknown, any node can follow it, after a gap.
  if nodes.inner(crash_node) is none { sweep.allow_gap(crash_node, Int.min_value()) }

  for node in 1..=nodes.base() { sweep.visit(nodes, node) }
  sweep.prefixes_to(nodes.base()).map(prefix => sweep.candidates_on(prefix, candidates))
}

type Node = u32
const crash_node: Node = 0

type Nodes { program: read Program, stack: read Stack, candidates: [Candidate] }

fn Nodes.base(self) -> Node { u32(@candidates.size + 1) }

fn Nodes.inner(self, node: Node) -> Inner? {
  if node == crash_node { return Inner.of_crash(@program, @stack) }
  Inner.of_candidate(@program, @stack, @candidates[node - 1])
}

fn Nodes.outer(self, node: Node) -> Outer {
  if node == @base() {
    Outer.of_base(@stack)
  } else {
    Outer.of_candidate(@program, @candidates[node - 1])
  }
}

fn Nodes.known_inner(self, node: Node) -> Inner {
  @inner(node) else panic("only a gap can follow an unknown frame")
}

fn Nodes.link(self, node: Node, outer: Outer) -> Link {
  link.judge(@program, @known_inner(node), outer)
}

// The lowest slot that a node can link to.
data FrameEnd { slot: u32, node: Node, is_forced: Bool }

// These are in order of slot. A frame that would reach past the base is left out.
fn Nodes.frame_ends(self) -> List<FrameEnd> {
  var ends = List<FrameEnd>()
  for node in crash_node..@base() {
    inner = @inner(node) else continue
    forced = @forced_slot(node, inner)
    slot = forced else inner.return_slot
    if slot <= @stack.base_slot() {
      ends.push(FrameEnd { slot: u32(slot), node, is_forced: forced is not none })
    }
  }

  ends.sort_by_int(end => end.slot)
  ends
}

fn Nodes.forced_slot(self, node: Node, inner: Inner) -> Size? {
  slot = if inner.can_grow { try inner.linked_slot } else { inner.return_slot }
  outer = try @outer_at(slot, above: node)
  if link.judge(@program, inner, outer).forces_outer() { slot } else { none }
}

fn Nodes.outer_at(self, slot: Size, above: Node) -> Outer? {
  if slot == @stack.base_slot() { return Outer.of_base(@stack) }

  // A slot has at most one candidate, which limits how far away this slot's can be.
  rest = @candidates[above..]
  distance = try Size.of(slot - (try rest.first()).slot)
  found = try rest.get(rest.first_items(distance).partition_point(each => each.slot < slot))
  if found.slot == slot { Outer.of_candidate(@program, found) } else { none }
}

// `previous` is the position in Sweep.prefixes of this prefix without its last node.
data ScoredPrefix { score: i32, node: Node, previous: u32 }

// A position in Sweep.prefixes, and a score for it.
data Entry { score: i32, prefix: u32 }

// The best entries so far, best first.
type Ranking { entries: List<Entry> = [] }

// Returns whether the entry was kept. One that isn't close to the best never will be, since the
// same links will be added to both.
fn Ranking.offer(edit self, entry: Entry, count: Size) -> ignorable Bool {
  rank = @entries.find_where(each => each.score < entry.score) else @entries.size
  if rank == count or (rank > 0 and not entry.is_close_to(@entries[0])) { return false }

  @entries.insert(rank, entry)
  @entries.truncate(count)
  if rank == 0 { @entries.retain(each => each.is_close_to(entry)) }
  true
}

fn Entry.is_close_to(self, best: Entry) -> Bool { best.score - @score <= link.close_margin }

fn Entry.with_link(self, next: Link) -> Entry {
  Entry { ..self, score: @score + i32(next.score()) }
}

// The best prefixes whose last frames end at or below the slot are at first..end in
// Sweep.gap_entries.
data GapSnapshot { slot: Int, first: u32, end: u32 }

type Sweep {
  count: Size,
  frame_ends: List<FrameEnd>,
  passed_ends: Size = 0,

  // Node n's prefixes are at first_prefix[n]..first_prefix[n + 1].
  prefixes: List<ScoredPrefix> = [ScoredPrefix { score: 0, node: crash_node, previous: 0 }],
  first_prefix: List<u32> = [0, 1],

  // The prefixes to the node that's being visited.
  arriving: Ranking = Ranking {},

  // For each kind of call, the prefixes that end in a frame which it could have made, and which can
  // grow.
  growing: Map<Callee, Ranking> = Map(),

  // The prefixes that a gap can follow. A gap has to leave room for its callee, so it needs this
  // ranking as it was at a lower slot.
  before_gap: Ranking = Ranking {},
  gap_snapshots: List<GapSnapshot> = [],
  gap_entries: List<Entry> = [],
}

fn Sweep.visit(edit self, nodes: Nodes, node: Node) {
  outer = nodes.outer(node)
  var first_here = @passed_ends
  while @frame_ends.get(@passed_ends) is some(end) and end.slot <= outer.slot {
    if not end.is_forced { @open(nodes, end) }
    @passed_ends += 1
    if end.slot < outer.slot { first_here = @passed_ends }
  }

  @arriving.entries.clear()
  if not @try_forced_links(nodes, outer, first_here) {
    @try_grown_frames(nodes, outer)
    @try_bridges(nodes, outer)
    @try_gaps(nodes, outer, first_here)
  }

  for entry in @arriving.entries {
    @prefixes.push(ScoredPrefix { score: entry.score, node, previous: entry.prefix })
  }

  @first_prefix.push(u32(@prefixes.size))
}

// Makes a node's prefixes available to every node from here up.
fn Sweep.open(edit self, nodes: Nodes, end: FrameEnd) {
  @allow_gap(end.node, end.slot)

  inner = nodes.known_inner(end.node)
  if not inner.can_grow or inner.grown_slot() is not none { return }
  for callee in [Callee.named(inner.function), :pointer] {
    if not nodes.program.can_reach(callee, inner.function) { continue }
    edit ranking = @growing.get_or_insert(callee, Ranking {})
    for prefix in @first_prefix[end.node]..@first_prefix[end.node + 1] {
      ranking.offer(Entry { score: @prefixes[prefix].score, prefix }, @count)
    }
  }
}

fn Sweep.allow_gap(edit self, node: Node, slot: Int) {
  var has_changed = false
  for prefix in @first_prefix[node]..@first_prefix[node + 1] {
    if @before_gap.offer(Entry { score: @prefixes[prefix].score, prefix }, @count) {
      has_changed = true
    }
  }

  if not has_changed { return }
  first = u32(@gap_entries.size)
  @gap_entries.extend(@before_gap.entries)
  @gap_snapshots.push(GapSnapshot { slot, first, end: u32(@gap_entries.size) })
}

// Tries the frames that force this node by a supported link. Returns true if the node forces one.
fn Sweep.try_forced_links(edit self, nodes: Nodes, outer: Outer, first_here: Size) -> Bool {
  for index in first_here..@passed_ends {
    end = @frame_ends[index]
    if not end.is_forced { continue }

    found = nodes.link(end.node, outer)
    if found is :gap(_) { continue }
    if found.forces_inner() { @arriving.entries.clear() }
    @arrive_from(end.node, found)
    if found.forces_inner() { return true }
  }

  false
}

fn Sweep.try_grown_frames(edit self, nodes: Nodes, outer: Outer) {
  ranking = @growing.get(outer.callee) else return
  for entry in ranking.entries {
    @arriving.offer(entry.with_link(nodes.link(@prefixes[entry.prefix].node, outer)), @count)
  }
}

fn Sweep.try_bridges(edit self, nodes: Nodes, outer: Outer) {
  :named(middle) = outer.callee else return
  lost_slot = outer.lost_slot(nodes.program, middle)
  var index = @frame_ends.partition_point(end => end.slot < lost_slot)
  while @frame_ends.get(index) is some(end) and end.slot == lost_slot {
    index += 1
    if end.is_forced { continue }
    found = nodes.link(end.node, outer)
    if found is :bridged(_) { @arrive_from(end.node, found) }
  }
}

// This may offer a prefix that has a better link to this node. But a gap costs more than the
// margin, so that entry isn't kept.
fn Sweep.try_gaps(edit self, nodes: Nodes, outer: Outer, first_here: Size) {
  highest_slot = outer.highest_unlinked_end(nodes.program)
  known = @gap_snapshots.partition_point(snapshot => snapshot.slot <= highest_slot)
  var entries = List<Entry>()
  if @gap_snapshots[..known].last() is some(latest) {
    entries.extend(@gap_entries[latest.first..latest.end])
  }

  // A gap needs no room if it's forced, or if only the frame link contradicts a link.
  without_room = @frame_ends.partition_point(end => end.slot <= highest_slot)
  for end in @frame_ends[min(without_room, first_here)..@passed_ends] {
    :gap(is_forced) = nodes.link(end.node, outer) else continue
    is_contradicted = not end.is_forced
      and end.slot > highest_slot
      and link.code_allows(nodes.program, nodes.known_inner(end.node), outer)
    if not is_forced and not is_contradicted { continue }
    for prefix in @first_prefix[end.node]..@first_prefix[end.node + 1] {
      entries.push(Entry { score: @prefixes[prefix].score, prefix })
    }
  }

  // Ties go by where the frame before the gap would end if it hadn't grown.
  entries.sort_by(entry => {
    node = @prefixes[entry.prefix].node
    (nodes.inner(node)?.return_slot else 0, node)
  })

  for entry in entries { @arriving.offer(entry.with_link(:gap(false)), @count) }
}

fn Sweep.arrive_from(edit self, node: Node, next: Link) {
  for prefix in @first_prefix[node]..@first_prefix[node + 1] {
    @arriving.offer(Entry { score: @prefixes[prefix].score, prefix }.with_link(next), @count)
  }
}

fn Sweep.prefixes_to(self, node: Node) -> [ScoredPrefix] {
  @prefixes[@first_prefix[node]..@first_prefix[node + 1]]
}

fn Sweep.candidates_on(self, to_base: ScoredPrefix, candidates: [Candidate]) -> List<Candidate> {
  var chain = List<Candidate>(), prefix = @prefixes[to_base.previous]
  while prefix.node != crash_node {
    chain.push(candidates[prefix.node - 1])
    prefix = @prefixes[prefix.previous]
  }

  chain.reverse()
  chain
}
