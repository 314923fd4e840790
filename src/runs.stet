// Turns a block of the stack into the nodes that the search has to visit, which are far fewer than
// its candidates.
//
// - Frames that force each other are used together or not at all, so they make one run.
// - Most leftovers have no link on either side. A chain through one takes two gaps where one would
//   do, so it's never close to the best, and they're left out.
import ./bridgeheads { max_uncrowded }
import ./code_map { Call, CodeMap }
import ./link { Bond, Inner, Outer }
import ./machine { word_size }
import ./meaning
import ./screen { Candidate }
import ./source { Source }
import ./stack { Stack }

pub const max_block_words = 1 << 15

// How a chain can come to a run, or to the base. It may allow a way needlessly, in a crowd or at a
// block's edge.
pub data Entrance {
  outer: Outer,
  highest_unlinked_end: Int,
  callee_may_grow: Bool,
  lost_slot: u32?,  // This is where a bridge to it would start, if there may be one.
}

pub inline fn Entrance.new(
  map: CodeMap,
  outer: Outer,
  callee_may_grow: Bool,
  may_bridge: Bool,
) -> Entrance {
  lost_slot = if may_bridge and outer.callee is :named(lost) and not map.can_grow(lost) {
    u32.of(outer.lost_slot(map, lost))
  } else {
    none
  }

  Entrance {
    outer,
    highest_unlinked_end: outer.highest_unlinked_end(map),
    callee_may_grow,
    lost_slot,
  }
}

// How a chain can leave a run. The slot is where a supported link that it forces leads, or else
// where its last frame would end if it hadn't grown.
pub data Exit { slot: u32, function: u32, way: Way }

pub type Way =
  | forced(Bond, score: i8)
  // It's known to end at a call through a pointer that can't reach it.
  | forced_gap(call_slot: u32)
  | fixed(may_bridge: Bool)
  | growing
  | pinned  // It can grow, but its frame link leads to a word that it has no link to.

// Where a run's frames are in its block's Words, and where the last one's frame link leads.
pub data Span { block: u32, first: u16, size: u16, linked_slot: u32? }

pub inline fn Span.end(self) -> Size { Int(@first) + @size }
pub inline fn Span.last(self) -> Int { @end() - 1 }

// The score is that of the links inside the run.
pub data Run { entrance: Entrance, exit: Exit, span: Span, last_slot: u32, score: i32 }

pub data Block { candidate_count: Size, runs: List<Run>, words: Words }

// The return addresses of a block's runs. A place is twice the distance from the first slot, plus 1
// if the frame link points to where the frame ends.
pub type Words {
  first_slot: Size,
  pub readonly addresses: List<u32> = [],
  places: List<u16> = [],

  // Whether each word's frame and the one before it force each other, and the last one's function.
  pub readonly follows: List<Bool> = [],
  last_function: u32 = 0,
  pub readonly calls: ProofOnly<List<Call>> = proof_only([]),
}
  claim @places.size == @addresses.size
    and @follows.size == @addresses.size
    and @calls.size == @addresses.size
  claim @calls.size == 0 or @calls[@calls.size - 1].caller == @last_function

pub spec fn Words.slot_at(self, index: Int) -> Int { @first_slot + (@places.get(index) else 0) / 2 }

// Whether each word follows a real call, and `follows` is true of the code.
pub spec fn Words.are_true(self, map: CodeMap) -> Bool {
  (every i in 0..@calls.size { map.is_real_call(@addresses[i], @calls[i]) })
    and every i in 1..@calls.size {
      function = @calls[i - 1].caller
      not @follows[i]
        or (@calls[i].callee == :named(function)
          and map.has_fixed_frame(function, @slot_at(i) - @slot_at(i - 1)))
    }
}

pub spec fn Words.are_in(self, dump: [u8]) -> Bool {
  every i in 0..@addresses.size {
    meaning.has_word(dump, @slot_at(i) * word_size, @addresses[i])
  }
}

spec fn Words.are_among(self, candidates: [Candidate]) -> Bool {
  opaque

  every i in 0..@addresses.size {
    any found in candidates { found.slot == @slot_at(i) and found.address == @addresses[i] }
  }
}

pub inline fn Words.slot(self, index: Size) -> Size { @first_slot + @places[index] / 2 }
pub inline fn Words.has_frame_link(self, index: Size) -> Bool { @places[index] % 2 == 1 }

// Returns none if the frame would reach past the base.
pub inline fn Exit.of<E>(
  map: CodeMap,
  stack: Stack,
  inner: Inner,
  may_bridge: Bool,
  outer_at: fn(Size) -> Outer? fails E,
) -> Exit? {
  if inner.return_slot > stack.base_slot() { return none }

  target = inner.known_slot()
  (slot, function) = (u32(inner.return_slot), inner.function)
  if target is some(known) and outer_at(known) is some(outer) {
    found = link.judge(map, inner, outer)
    if found is :gap(true) { return Exit { slot, function, way: :forced_gap(u32(known)) } }
    if found.forces_outer() {
      return Exit { slot: u32(known), function, way: :forced(found.bond(), i8(found.score())) }
    }
  }

  way: Way = if not inner.can_grow {
    :fixed(may_bridge)
  } else if target is none {
    :growing
  } else {
    :pinned
  }

  Exit { slot, function, way }
}

// Reads one slot, for a frame that reaches beyond the block.
pub fn read_outer(map: CodeMap, stack: Stack, dump: Source, slot: Size) -> Outer? {
  if slot == stack.base_slot() { return Outer.of_base(stack) }
  if slot >= stack.word_count { return none }
  call = try map.call_before(dump.read(slot * word_size, word_size).load_le32(0))
  Outer { slot, callee: call.callee }
}

pub simd fn Block.read(
  map: CodeMap,
  stack: Stack,
  dump: Source,
  number: Size,
  block_words: Size,
) -> Block {
  require block_words <= max_block_words
  claim if succeeds { result.words.are_true(map) }
  claim every contents: List<u8> {
    if succeeds and dump.holds(contents) { result.words.are_in(contents) }
  }

  first = number * block_words
  size = min(block_words, stack.screened_words() - first)
  candidates = screen.screen(map, stack, dump, first, first + size)
  (runs, picks) = find_runs(map, stack, dump, candidates, number, first, size)
  Block { candidate_count: candidates.size, runs, words: Words.of(map, candidates, first, picks) }
}

// A candidate in a run.
data Pick { index: u16, has_frame_link: Bool }

simd fn find_runs(
  map: CodeMap,
  stack: Stack,
  dump: Source,
  candidates: [Candidate],
  number: Size,
  first: Size,
  size: Size,
) -> (List<Run>, List<Pick>) {
  var at_slot = List.filled(size + 1, nobody)
  for index, candidate in candidates { at_slot[candidate.slot - first] = u16(index) }
  ties = find_ties(map, candidates, at_slot, first)

  var runs = List<Run>(), picks = List<Pick>()
  heads = indexes_where(ties, tie => tie.is_kept & (not tie.follows))
  picks.reserve_exact(heads.size + ties.count(tie => tie.follows))
  runs.reserve_exact(heads.size)
  for head in heads {
    tie = ties[head]
    first_word = picks.size
    var last = head, score = 0
    while ties[last].next != nobody {
      (candidate, next) = (candidates[last], ties[last].next)
      has_frame_link =
        Int(candidate.frame_link) + word_size == stack.address_of(candidates[next].slot)
      picks.push(Pick { index: last, has_frame_link })
      score += link.Link.mutual(has_frame_link).score()
      last = next
    }

    picks.push(Pick { index: last, has_frame_link: false })
    inner = Inner.of_candidate(map, stack, candidates[last])
    exit = Exit.of(map, stack, inner, ties[last].may_bridge_out, slot => {
      if slot < first { return none }
      if slot >= first + size { return read_outer(map, stack, dump, slot) }
      Outer.of_candidate(try candidates.get(at_slot[slot - first]))
    }) else continue

    outer = Outer.of_candidate(candidates[head])
    runs.push(Run {
      entrance: Entrance(map, outer, tie.callee_may_grow, tie.may_bridge_in),
      exit,
      span: Span {
        block: u32(number),
        first: u16(first_word),
        size: u16(picks.size - first_word),
        linked_slot: inner.linked_slot.map(slot => u32(slot)),
      },
      last_slot: candidates[last].slot,
      score: i32(score),
    })
  }

  (runs, picks)
}

inline fn Words.of(
  map: CodeMap,
  candidates: [Candidate],
  first_slot: Size,
  picks: [Pick],
) -> Words {
  proved require every found in candidates { map.is_real_call(found.address, found.call) }
  claim result.are_true(map) and result.are_among(candidates)

  var words = Words { first_slot }
  words.addresses.reserve_exact(picks.size)
  words.places.reserve_exact(picks.size)
  words.follows.reserve_exact(picks.size)
  for pick in picks { words.add(map, candidates, pick) }

  words
}

inline fn Words.add(edit self, map: CodeMap, candidates: [Candidate], pick: Pick) {
  proved require every found in candidates { map.is_real_call(found.address, found.call) }
  proved require @are_true(map) and @are_among(candidates)
  claim @are_true(map) and @are_among(candidates)

  Candidate { slot, address, call, .. } = candidates[pick.index]
  follows = @places.size > 0
    and call.callee == :named(@last_function)
    and not map.can_grow(@last_function)
    and slot == @slot(@places.size - 1) + map.frame_words(@last_function)
  @follows.push(follows)
  @addresses.push(address)
  @places.push(u16(2 * (slot - @first_slot) + Int(pick.has_frame_link)))
  (@last_function, @calls) = (call.caller, proof_only(@calls + [call]))
}

// Candidates are referred to by their positions in the block.
const nobody: u16 = 0xffff

// What a candidate has to do with the others. Slots count from the start of the block, and its size
// stands for any slot outside it.
data Tie {
  end: u16,   // This is where its frame ends, unless that can grow.
  lost: u16,  // This is where a bridge to it would start, unless its callee may grow.
  callee_may_grow: Bool,
  may_bridge_in: Bool,
  may_bridge_out: Bool,
  is_kept: Bool,
  follows: Bool = false,  // It's the next of an earlier one.
  bridges: u8 = 0,  // A chain may come here by this many bridges after a gap, or as good as that.
  next: u16 = nobody,  // This one and the next force each other.
  same_end: u16 = nobody,  // This is an earlier one whose frame ends at the same slot.
  is_crowded: Bool = false,  // Many frames end at that slot.
}

simd fn find_ties(map: CodeMap, candidates: [Candidate], at_slot: [u16], first: Size) -> List<Tie> {
  outside = u16(at_slot.size - 1)
  var ties = candidates.map(candidate => Tie.alone(map, candidate, first, outside))
  for index in indexes_where(ties, tie => at_slot[tie.end] != nobody) {
    above = at_slot[ties[index].end]
    if not map.can_reach(candidates[above].call.callee, candidates[index].call.caller) { continue }

    // A frame that forces another can't start a bridge, and none can lead to one that follows.
    (ties[index].is_kept, ties[index].end) = (true, outside)
    if not ties[above].callee_may_grow {
      (ties[index].next, ties[above].follows, ties[above].lost) = (above, true, outside)
    }
  }

  find_bridges(map, candidates, outside, edit ties)
  ties
}

// Bridges between two gaps only matter if they earn back nearly all that a gap costs. Most pairs of
// leftovers are passed over for that, without reading what the lost function calls.
inline fn find_bridges(map: CodeMap, candidates: [Candidate], outside: u16, edit ties: [Tie]) {
  // For each slot, the last frame that ends there.
  var ending_at = List.filled(Int(outside) + 1, nobody)
  for index, edit tie in ties { tie.same_end = replace(edit ending_at[tie.end], u16(index)) }
  ending_at[outside] = nobody

  fitting = indexes_where(ties, tie => ending_at[tie.lost] != nobody)
  for above in fitting {
    var below = ending_at[ties[above].lost], tried = 0
    while below != nobody and not ties[below].is_crowded {
      start = ties[below]
      bridges = if start.is_kept | start.follows { link.bridges_for_gap } else { start.bridges + 1 }
      ties[above].bridges = max(ties[above].bridges, min(bridges, link.bridges_for_gap))
      below = start.same_end
      tried += 1
      if tried > max_uncrowded { keep_crowd(edit ties, ending_at[ties[above].lost]) }
    }

    if ties[ending_at[ties[above].lost]].is_crowded {
      (ties[above].may_bridge_in, ties[above].is_kept) = (true, true)
    }
  }

  for above in reverse fitting {
    if not (ties[above].is_kept | (ties[above].bridges == link.bridges_for_gap)) { continue }
    var below = ending_at[ties[above].lost]
    if ties[below].is_crowded { continue }
    while below != nobody and candidates[above].call.callee is :named(middle) {
      if map.can_call(middle, candidates[below].call.caller) {
        (ties[below].may_bridge_out, ties[below].is_kept) = (true, true)
        (ties[above].may_bridge_in, ties[above].is_kept) = (true, true)
      }

      below = ties[below].same_end
    }
  }
}

// Where many frames end at one slot, there are too many pairs to try, so the search gets them all.
fn keep_crowd(edit ties: [Tie], last: u16) {
  var index = last
  while index != nobody {
    edit tie = ties[index]
    (tie.is_crowded, tie.may_bridge_out, tie.is_kept) = (true, true, true)
    index = tie.same_end
  }
}

// This takes no branch on the test, which would often be mispredicted.
inline fn indexes_where(ties: [Tie], test: fn(Tie) -> Bool) -> List<u16> {
  var indexes = List.filled(ties.size, nobody), count: Size = 0
  for index, tie in ties {
    indexes[count] = u16(index)
    count += Int(test(tie))
  }

  indexes.truncate(count)
  indexes
}

// Near the edges of the block, a candidate may be tied to one that's outside it.
inline fn Tie.alone(map: CodeMap, candidate: Candidate, first: Size, size: Size) -> Tie {
  Call { caller, callee } = candidate.call
  slot = Int(candidate.slot) - first
  (end, can_grow) = (slot + map.frame_words(caller), map.can_grow(caller))

  // For a pointer, any function will do. A branch around these lookups would be mispredicted.
  named = if callee is :named(function) { function } else { caller }
  lost = slot - map.frame_words(named)
  callee_may_grow = map.can_grow(named) | (callee is :pointer)

  may_bridge_in = (lost < map.max_frame_words) & (not callee_may_grow)
  may_bridge_out = end + map.max_frame_words >= size
  Tie {
    end: u16(min(max(end, size * Int(can_grow)), size)),
    lost: u16(max(lost, size * Int(callee_may_grow | (lost < 0)))),
    callee_may_grow,
    may_bridge_in,
    may_bridge_out,
    is_kept: can_grow | callee_may_grow | may_bridge_in | may_bridge_out,
  }
}
