// Finds the frames that an alternative shares with the best chain, which the report leaves out.
import ./chain { Chain, Leg }

// Frames first..end of the alternative. The best chain has them from `best_first` on, each with the
// same next frame, or the base.
pub data Shared { first: Size, end: Size, best_first: Size }

// Returns the longest such stretches, in order. Nodes are numbered up the stack.
pub fn find_shared(other: Chain, best: Chain) -> List<Shared> {
  var shared = List<Shared>(), best_leg: Size = 0
  for leg, Leg { node, first_index, .. } in other.legs {
    while best.legs.get(best_leg) is some(passed) and passed.node < node { best_leg += 1 }
    if best.legs.get(best_leg)?.node != node { continue }

    has_same_next = other.legs.get(leg + 1)?.node == best.legs.get(best_leg + 1)?.node
    end = other.frames_below(leg + 1) - Int(not has_same_next)
    if edit shared.last() is some(last) and last.end == first_index {
      last.end = end
    } else if first_index < end {
      shared.push(Shared { first: first_index, end, best_first: best.frames_below(best_leg) })
    }
  }

  shared
}
