// Words a gap, and the lines that --paths adds after it.
import ./code_map { CodeMap }
import ./frame_text { guess_mark }
import ./gap { Gap, max_searched_gaps, max_searched_words }
import ./machine { address_text }
import ./paths { Path }
import ./stack { Stack }

pub const more_line = "    :   there are more paths than --paths allows"
pub const no_path_line = "    :   no path fits, so a frame beside this gap may be a leftover"

const unsearched_line: Text =
  "    :   not searched: --paths covers the first {max_searched_gaps} gaps,"
    + " of up to {max_searched_words.with_commas()} words"

// What --paths does with one gap.
pub type Listing = not_asked | not_searched | searched

// All of a gap's lines, apart from those that a search of it gives.
pub fn gap_lines(map: CodeMap, stack: Stack, gap: Gap, listing: Listing) -> Text {
  reason = if gap.inner is none {
    "the place of the crash is unknown"
  } else {
    "the code supports no link here"
  }

  // The call above a gap still says which function the missing frames begin with.
  var text = match gap.outer.callee {
    :named(function) =>
      "    : GAP: {reason}; the next call names {frame_text.name(map, function)}\n"
    :pointer => "    : GAP: {reason}; the next call is through a pointer\n"
  }

  if listing is :not_asked { return text }
  start = address_text(stack.address_of(gap.first_slot()))
  text.add("    : missing {gap.words().with_noun("word", "words")}, starting at {start}\n")
  if listing is :not_searched { text.add("{unsearched_line}\n") }
  text
}

pub fn path_line(map: CodeMap, path: Path) -> Text {
  names = path.functions.map(function => frame_text.name(map, function)).join(" < ")
  "    :   {names}{if path.is_exact { "" } else { ", if a frame grew" }}{guess_mark}"
}
