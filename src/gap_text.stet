// Words the lines that --paths adds after a gap.
import ./gap { Gap }
import ./machine { address_text }
import ./stack { Stack }

pub fn missing_line(stack: Stack, gap: Gap) -> Text {
  start = address_text(stack.address_of(gap.first_slot()))
  "    : missing {gap.words().with_noun("word", "words")}, starting at {start}"
}
