// The frames that a bridge may start from, and which of them a lost function can have called.
//
// Thousands of frames can end at one slot, and thousands of lost frames can start there, so trying
// every pair would take too long. But only the few with the best prefixes can be ranked.
import ./code_map { CodeMap }
import ./layout { no_function }
import ./piece { through_pointer }
import ./ranking { Ranking }

// A frame of fixed size, the slot of its lost return address, and the prefixes that end in it.
pub data Head { slot: u32, function: u32, prefixes: Ranking }

// Up to this many frames at one slot are just tried in turn.
pub const max_uncrowded = 8

// The positions of the heads at one slot, with the best prefixes first, and the ranks in that list
// of those that a pointer can reach.
data Crowd { ranked: List<u32>, taken_ranks: List<u32> }

// A head in some crowd. Only one frame starts at each slot, so that's where it's looked up.
data Member { function: u32, rank: u32 }

// The heads are in order of slot.
pub type Bridgeheads { heads: List<Head>, crowds: Map<Int, Crowd>, members: List<Member> }

pub fn Bridgeheads.new() -> Bridgeheads { Bridgeheads { heads: [], crowds: Map(), members: [] } }

pub inline fn Bridgeheads.add(edit self, head: Head) { @heads.push(head) }

pub fn Bridgeheads.forget_below(edit self, slot: Int) {
  @heads.remove_range(0, @heads.partition_point(head => head.slot < slot))
  @crowds.retain((crowded, _) => crowded >= slot)
}

// Returns the prefixes of the heads at this slot that `caller` can call, in order. It may leave out
// any that score less than is needed, or aren't among the best `limit`. No more heads may then be
// added at this slot.
pub inline fn Bridgeheads.called_by(
  edit self,
  map: CodeMap,
  caller: u32,
  slot: Int,
  needed: Int,
  limit: Size,
) -> List<Ranking> {
  rest = @heads[@heads.partition_point(head => head.slot < slot)..]
  if rest.size <= max_uncrowded or rest[max_uncrowded].slot != slot {
    return rest.first_items(max_uncrowded).filter_map(head => {
      if head.slot != slot or head.prefixes.best < needed { return none }
      if map.can_call(caller, head.function) { head.prefixes } else { none }
    })
  }

  heads = rest[..rest.partition_point(head => head.slot == slot)]
  if not @crowds.has(slot) { @crowds[slot] = Crowd(map, heads, edit @members) }
  ranks = @crowds[slot].called_by(map, heads, @members[..slot], caller, limit)
  ranks.map(rank => @crowds[slot].ranked[rank]).sorted().map(index => heads[index].prefixes)
}

fn Crowd.new(map: CodeMap, heads: [Head], edit members: List<Member>) -> Crowd {
  var ranked = List.filled_by(heads.size, index => u32(index)), taken_ranks = List<u32>()
  ranked.sort_by_int(index => -Int(heads[index].prefixes.best))
  members.grow_to(heads[0].slot, Member { function: no_function, rank: 0 })
  for rank, index in ranked {
    Head { slot, function, .. } = heads[index]
    members[slot + 1 - map.frame_words(function)] = Member { function, rank: u32(rank) }
    if map.can_reach(:pointer, function) { taken_ranks.push(u32(rank)) }
  }

  Crowd { ranked, taken_ranks }
}

// Asking whether a function calls a head costs as much as looking up this many of its callees.
const callees_per_head = 32

// Returns the ranks of the best `limit` heads that the caller can call. It goes through the heads
// or through the caller's calls, whichever is cheaper. The members are those below the crowd's
// slot.
simd fn Crowd.called_by(
  self,
  map: CodeMap,
  heads: [Head],
  members: [Member],
  caller: u32,
  limit: Size,
) -> List<u32> {
  callees = map.callees(caller)
  tried = @ranked.first_items(callees.size / callees_per_head)
  var ranks = List<u32>()
  for rank, index in tried {
    if map.can_call(caller, heads[index].function) { ranks.push(u32(rank)) }
    if ranks.size == limit { return ranks }
  }

  if tried.size == heads.size { return ranks }

  var called = callees.map(callee => {
    if callee == through_pointer { return no_rank }
    member = members.get(members.size + 1 - map.frame_words(callee)) else return no_rank
    if member.function == callee { member.rank } else { no_rank }
  })

  if callees.has(through_pointer) { called.extend(@taken_ranks.first_items(limit)) }
  least_ranks(called, limit)
}

const no_rank: u32 = 0xffff_ffff

// Each takes a pass over the ranks, but one with no branches, so a few are far quicker than a sort.
inline fn least_ranks(ranks: [u32], limit: Size) -> List<u32> {
  var least = List<u32>(), floor: u32 = 0
  while least.size < limit {
    var next = no_rank
    for rank in ranks {
      next = min(next, if rank < floor { no_rank } else { rank })
    }

    if next == no_rank { break }
    least.push(next)
    floor = next + 1
  }

  least
}
