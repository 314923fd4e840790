// Hides frames by editing the text of a whole report, so it knows nothing of chains or pages.

const guess_mark = "  [guessed]"

data Stretch { first: Str, last: Str, is_guessed: Bool }

pub fn hide(report: Str, names: [Text]) -> Text {
  var text = "", is_hidden = false, stretch: Stretch? = none
  for line in report.lines() {
    words = line.words().list()
    (is_frame, is_fold) = (line.starts_with("#"), line.contains(" repeat #"))

    // A fold and a link belong to the frame before them. Rule 3 keeps a gap.
    if is_frame and not is_fold { is_hidden = names.any(name => name == words[1].cut('+').0) }
    if is_hidden and (line.starts_with("    |") or line.starts_with("    ?")) { continue }

    if is_hidden and is_frame {
      stretch = Stretch {
        first: stretch?.first else words[0],
        last: if is_fold { words[2] } else { words[0] },
        is_guessed: stretch?.is_guessed == true or line.ends_with(guess_mark),
      }
    } else {
      if stretch.take() is some(ended) { text.add(line_for(ended)) }
      text.add("{line}\n")
    }
  }

  text
}

// Rule 4 keeps the mark.
fn line_for(stretch: Stretch) -> Text {
  Stretch { first, last, is_guessed } = stretch
  numbers: Text = if first == last { first } else { "{first} to {last}" }
  "{numbers} hidden{if is_guessed { guess_mark } else { "" }}\n"
}

test "a stretch takes in links, folds and lost frames, and ends at a gap" {
  report = """
    #0 f+0x5  crashed at 0x00010010
        | a link
    #1 to #9 repeat #0, with the same evidence
    #10 g+0xa  return address
        ? a link
    #11 f  return address lost  [guessed]
        ? a link
    #12 f+0xa  return address  [guessed]
        : GAP
    #13 f+0xa  return address
        | a link
    #14 ff+0xa  return address
        | the call names f
    base of the stack

    """
  expect hide(report, []) == report
  expect hide(report, ["f", "g"]) == """
    #0 to #12 hidden  [guessed]
        : GAP
    #13 hidden
    #14 ff+0xa  return address
        | the call names f
    base of the stack

    """
}
