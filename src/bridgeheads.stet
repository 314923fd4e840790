// The frames that a bridge may start from, and which of them a lost function can have called.
//
// Thousands of frames can end at one slot, and thousands of lost frames can start there, so trying
// every pair would take too long. But only the few with the best paths can be ranked.
import ./code_map { CodeMap }
import ./piece { through_pointer }
import ./ranking { Ranking }

// A frame of fixed size, the slot of its lost return address, and the paths that end in it.
pub data Head { slot: u32, function: u32, paths: Ranking }

// Up to this many frames at one slot are just tried in turn.
pub const max_uncrowded = 8

// Positions among the heads at one slot, with the best paths first.
data Crowd { all: List<u32>, taken: List<u32> }

// The heads are in order of slot, and at each slot the largest frame is first.
pub type Bridgeheads { heads: List<Head>, crowds: Map<Int, Crowd> }

pub fn Bridgeheads.new() -> Bridgeheads { Bridgeheads { heads: [], crowds: Map() } }

pub inline fn Bridgeheads.add(edit self, head: Head) { @heads.push(head) }

pub fn Bridgeheads.forget_below(edit self, slot: Int) {
  @heads.remove_range(0, @heads.partition_point(head => head.slot < slot))
  @crowds.retain((crowded, _) => crowded >= slot)
}

// Returns the paths of the heads at this slot that `caller` can call, in order. It may leave out
// any that score less than is needed, or aren't among the best `limit`. No more heads may then be
// added at this slot.
pub inline fn Bridgeheads.called_by(
  edit self,
  map: CodeMap,
  caller: u32,
  slot: Int,
  needed: Int,
  limit: Size,
) -> List<Ranking> {
  rest = @heads[@heads.partition_point(head => head.slot < slot)..]
  if rest.size <= max_uncrowded or rest[max_uncrowded].slot != slot {
    return rest.first_items(max_uncrowded).filter_map(head => {
      if head.slot != slot or head.paths.best < needed { return none }
      if map.can_call(caller, head.function) { head.paths } else { none }
    })
  }

  heads = rest[..rest.partition_point(head => head.slot == slot)]
  crowd = @crowds.get_or_insert_by(slot, () => Crowd(map, heads))
  crowd.called_by(map, heads, caller, limit).map(index => heads[index].paths)
}

fn Crowd.new(map: CodeMap, heads: [Head]) -> Crowd {
  var all = List.filled_by(heads.size, index => u32(index))
  all.sort_by_int(index => -Int(heads[index].paths.best))
  Crowd { taken: all.filter(index => map.can_reach(:pointer, heads[index].function)), all }
}

// This takes a step for each head or for each of the caller's calls, whichever are fewer.
fn Crowd.called_by(self, map: CodeMap, heads: [Head], caller: u32, limit: Size) -> List<u32> {
  callees = map.callees(caller)
  var found = List<u32>()
  for index in @all.first_items(callees.size) {
    if map.can_call(caller, heads[index].function) { found.push(index) }
    if found.size == limit { break }
  }

  if found.size < limit and callees.size < heads.size {
    if callees.has(through_pointer) { found.extend(@taken.first_items(limit)) }
    for callee in callees {
      if callee == through_pointer { continue }
      words = map.frame_words(callee)
      index = heads.partition_point(head => map.frame_words(head.function) > words)
      if heads.get(index)?.function == callee { found.push(u32(index)) }
    }
  }

  found.sort()
  found.dedup()
  found
}
