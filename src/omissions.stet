// The frames that a report doesn't print one by one, whether they're folded or hidden.
import ./chain { Chain }
import ./folds { Fold }
import ./hiding { Stretch }

pub type Reason = folded | hidden

// One line takes the place of the frames whose printed numbers are first..end. Only the last of
// them can be followed by a gap.
pub data Omission { first: Size, end: Size, reason: Reason, is_guessed: Bool }

// One chain's omissions, which are in order and don't overlap.
pub type Omissions { all: List<Omission> }

pub fn Omissions.new() -> Omissions { Omissions { all: [] } }

// Adds those of some frames that come after all the earlier ones. A fold's frames have one
// function, so a stretch takes in all of a fold or none of it.
pub fn Omissions.add(edit self, folded: [Fold], stretches: [Stretch]) {
  @all.reserve(folded.size + stretches.size)
  var rest = stretches
  for Fold { first, end, is_guessed } in folded {
    while rest.first() is some(stretch) and stretch.first <= first {
      @add_stretch(stretch)
      rest = rest[1..]
    }

    is_hidden = @all.last() is some(last) and first < last.end
    if not is_hidden {
      @all.push(Omission { first, end, reason: :folded, is_guessed })
    }
  }

  for stretch in rest { @add_stretch(stretch) }
}

inline fn Omissions.add_stretch(edit self, stretch: Stretch) {
  Stretch { first, end, is_guessed } = stretch
  @all.push(Omission { first, end, reason: :hidden, is_guessed })
}

// Those that have the frame with this number, or any later one.
pub fn Omissions.from(self, number: Size) -> [Omission] {
  @all[@all.partition_point(omission => omission.end <= number)..]
}

// If this frame is inside an omission, returns the index of that one's last frame, since there's
// nothing to print before its link. Otherwise it returns the same index.
pub fn Omissions.skip_from(self, shown: Chain, index: Size) -> Size {
  number = shown.number_of(index)
  omission = @from(number).first() else return index
  if omission.first < number { shown.index_with(omission.end - 1) } else { index }
}
