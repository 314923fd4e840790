// The prefixes that a gap can follow, and which of them it can take to a given node.
//
// A gap has to leave room for the frame below it, and for a callee that the next call names. There
// are two more ways for one to reach a node, each for one kind of call:
// - A pinned frame, which can grow but has no link where its frame link leads, can go to any call
//   that names its function. The code allows that link, so no callee need be missing.
// - A frame that forces a call through a pointer can go to that call, and nowhere else.
//
// The sweep adds prefixes in the order of their last nodes, and that order decides ties between
// gaps, however they come.
import ./link { Link, unforced_gap }
import ./ranking { Ranking, Rankings }
import ./runs { Entrance }

// The best prefixes whose last frames end at or below the slot.
data Snapshot { slot: Int, prefixes: Ranking }

pub type GapStarts {
  // The best prefixes so far that force no node, and that ranking each time that it changed.
  pub readonly unforced: Ranking = Ranking.empty(),
  snapshots: List<Snapshot> = [],

  pinned_by_function: Map<u32, Ranking> = Map(),
  forced_by_slot: Map<Size, Ranking> = Map(),
}

pub fn GapStarts.new() -> GapStarts { GapStarts {} }

// Their last frame ends at this slot, if it hasn't grown.
pub inline fn GapStarts.add(edit self, edit rankings: Rankings, prefixes: Ranking, slot: Int) {
  if @unforced.outclasses(prefixes.best) { return }
  merged = rankings.merge(@unforced, prefixes)
  if merged == @unforced { return }
  @unforced = merged
  @snapshots.push(Snapshot { slot, prefixes: merged })
}

// These have to be passed to `add` too.
pub inline fn GapStarts.add_pinned(
  edit self,
  edit rankings: Rankings,
  prefixes: Ranking,
  function: u32,
) {
  edit pinned = @pinned_by_function.get_or_insert(function, Ranking.empty())
  pinned = rankings.merge(pinned, prefixes)
}

pub inline fn GapStarts.add_forced(
  edit self,
  edit rankings: Rankings,
  prefixes: Ranking,
  call_slot: Size,
) {
  edit forced = @forced_by_slot.get_or_insert(call_slot, Ranking.empty())
  forced = rankings.merge(forced, prefixes)
}

// Returns the best prefixes that come to a node by a gap. It may leave out those that score less
// than is needed. Each node can only be asked about once.
pub inline fn GapStarts.reaching(
  edit self,
  edit rankings: Rankings,
  entrance: Entrance,
  needed: Int,
) -> Ranking {
  may_be_enough = Int(@unforced.best) + unforced_gap.score() >= needed
  with_room = if may_be_enough {
    @ending_by(entrance.highest_unlinked_end)
  } else {
    Ranking.empty()
  }

  others: Ranking? = match entrance.outer.callee {
    :pointer => @forced_by_slot.swap_remove(entrance.outer.slot)?.follow(Link.gap(true))

    // Only a frame that can grow is ever pinned, so testing that just saves a lookup.
    :named(function) if may_be_enough and entrance.callee_may_grow =>
      @pinned_by_function.get(function)?.follow(unforced_gap)
    :named(_) => none
  }

  rankings.merge(with_room.follow(unforced_gap), others else Ranking.empty(), :by_node)
}

inline fn GapStarts.ending_by(self, highest_slot: Int) -> Ranking {
  if @snapshots.last() is some(latest) and latest.slot <= highest_slot { return latest.prefixes }
  known = @snapshots.partition_point(snapshot => snapshot.slot <= highest_slot)
  @snapshots[..known].last()?.prefixes else Ranking.empty()
}
