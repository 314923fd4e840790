// Words the lines that --paths adds after a gap.
import ./code_map { CodeMap }
import ./frame_text { guess_mark }
import ./gap { Gap, max_searched_gaps, max_searched_words }
import ./machine { address_text }
import ./paths { Path }
import ./stack { Stack }

pub const more_line = "    :   there are more paths than --paths allows"
pub const no_path_line = "    :   no path fits, so a frame beside this gap may be a leftover"

pub const unsearched_line: Text =
  "    :   not searched: --paths covers the first {max_searched_gaps} gaps,"
    + " of up to {max_searched_words.with_commas()} words"

pub fn missing_line(stack: Stack, gap: Gap) -> Text {
  start = address_text(stack.address_of(gap.first_slot()))
  "    : missing {gap.words().with_noun("word", "words")}, starting at {start}"
}

pub fn path_line(map: CodeMap, path: Path) -> Text {
  names = path.functions.map(function => frame_text.name(map, function)).join(" < ")
  "    :   {names}{if path.is_exact { "" } else { ", if a frame grew" }}{guess_mark}"
}
