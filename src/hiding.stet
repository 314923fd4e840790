// Works out which of a chain's frames --hide leaves out of the report.
import ./chain { Chain }
import ./code_map { CodeMap }
import ./stack { Stack }

pub type WrongName = empty | unknown(Text)

// Returns every function that's named in these lists, which have commas between their names.
pub fn functions_named(map: CodeMap, lists: [Text]) -> Set<u32> {
  if lists.is_empty() { return Set() }

  joined = lists.join(",")
  names = joined.split(',').list()
  var is_found = Map.of(names, name => (copy name.bytes, false)), functions = Set<u32>()
  for function in 0..u32(map.function_count()) {
    edit found = is_found.get(map.name(function)) else continue
    found = true
    functions.add(function)
  }

  for name in names {
    if not name.is_empty() and is_found.get(name.bytes) == false { fail WrongName.unknown(name) }
  }

  if names.any(name => name.is_empty()) { fail WrongName.empty }
  functions
}

// The frames whose printed numbers are first..end. It's guessed if any of them is.
pub data Stretch { first: Size, end: Size, is_guessed: Bool }

// A frame that takes a number in the report, as a lost one does too.
data Row { function: u32, is_guessed: Bool, has_gap: Bool }

// If it's open, the last stretch would take in the next row.
type Finder {
  hidden: read Set<u32>,
  next_number: Size,
  stretches: List<Stretch> = [],
  is_open: Bool = false,

  // Only proofs keep the rows so far, and the number of the first.
  rows: ProofOnly<List<Row>> = proof_only([]),
  first_number: ProofOnly<Size>,
}
  claim @next_number == @first_number + @rows.size
  claim every s in @stretches { @first_number <= s.first < s.end <= @next_number }
  claim every i in 1..@stretches.size { @stretches[i - 1].end <= @stretches[i].first }
  claim not @is_open
    or (@stretches.size > 0 and @stretches[@stretches.size - 1].end == @next_number)
  claim not @is_open or (@rows.size > 0 and not @rows[@rows.size - 1].has_gap)

  // Rules 11, 4 and 3 of NOTES.md: a stretch takes no other function's frame, loses no mark, and
  // has no gap inside it.
  claim every s in @stretches {
    every k, row in @rows {
      if s.first <= @first_number + k < s.end {
        @hidden.has(row.function)
          and (s.is_guessed or not row.is_guessed)
          and (not row.has_gap or @first_number + k + 1 == s.end)
      }
    }
  }

  // Every frame of a hidden function is in a stretch.
  claim every k, row in @rows {
    if @hidden.has(row.function) {
      any s in @stretches { s.first <= @first_number + k < s.end }
    }
  }

// Returns the stretches among frames first..end, in order. Making the frames judges their links,
// which the marks of the other frames rest on.
pub fn find_stretches(
  map: CodeMap,
  stack: Stack,
  shown: Chain,
  hidden: Set<u32>,
  first: Size,
  end: Size,
  page_frames: Size,
) -> List<Stretch> {
  if hidden.is_empty() or first == end { return [] }

  number = shown.number_of(first)
  var finder = Finder { hidden, next_number: number, first_number: proof_only(number) }
  for start in first..end by page_frames {
    for frame in shown.frames(map, stack, start, min(start + page_frames, end)) {
      has_gap = frame.link is :gap(_)
      finder.add(Row { function: frame.function, is_guessed: frame.is_guessed, has_gap })
      if frame.link is :bridged(lost) {
        finder.add(Row { function: lost, is_guessed: true, has_gap: false })
      }
    }
  }

  finder.stretches
}

// A gap is always shown, so it ends a stretch.
fn Finder.add(edit self, row: Row) {
  claim @rows == old @rows + [row] and @first_number == old @first_number

  is_hidden = @hidden.has(row.function)
  if is_hidden {
    if not @is_open {
      @stretches.push(Stretch { first: @next_number, end: @next_number, is_guessed: false })
    }

    edit last = @stretches[@stretches.size - 1]
    last.end += 1
    if row.is_guessed { last.is_guessed = true }
  }

  @is_open = is_hidden and not row.has_gap
  @next_number += 1
  @rows = proof_only(@rows + [row])
}
