// Words the lines of a report that come before its first frame.
import ./code_map { CodeMap, Pc }
import ./cut { Sign }
import ./frame_text
import ./machine { address_text }
import ./recovery { Recovery }
import ./stack { Stack }

pub fn lines(map: CodeMap, stack: Stack, found: Recovery) -> List<Text> {
  best = found.chains[0]
  words = stack.word_count.with_noun("word", "words")
  addresses = found.candidate_count.with_noun("address", "addresses")
  used = best.frame_count - Int(best.starts_at_crash())
  leftovers = (found.candidate_count - used).with_noun("leftover", "leftovers")

  var heading: List<Text> = ["Screened {words}, and found {addresses} after a call."]
  if found.sign_of_cut is some(sign) { heading.push(warning_line(sign)) }
  if stack.pc is some(pc) and not best.starts_at_crash() { heading.push(ignored_line(map, pc)) }
  heading.push("")
  heading.push("Best chain, innermost first (score {best.score}, passing over {leftovers}):")
  heading
}

fn warning_line(sign: Sign) -> Text {
  reason = match sign {
    :low_fp(fp) => "fp {address_text(fp)} is too low for it"
    :nonzero_last_word => "its last word isn't 0"
  }

  "Warning: the dump may be cut short, since {reason}. If so, give --sp."
}

fn ignored_line(map: CodeMap, pc: Pc) -> Text {
  ignored = "Ignored pc {address_text(pc.address)}"
  function = pc.function else return "{ignored}, since no instruction starts there."
  place = "{frame_text.name(map, function)}+0x{(pc.address - map.start(function)).hex(1)}"
  "{ignored} at {place}, since its frame doesn't fit this stack."
}
