// Words a recovery for a person to read. It's cut into pages, which any core can write.
import ./chain { Chain, Frame }
import ./code_map { CodeMap }
import ./difference { Shared }
import ./folds as folding { Fold, find_folds }
import ./frame_text
import ./gap { Gap, find_gap, max_searched_gaps, max_searched_words }
import ./gap_text
import ./hiding { Stretch }
import ./machine { address_text }
import ./paths { Path }
import ./pen
import ./recovery { Recovery }
import ./stack { Stack }

// A full page takes about 300 KB, which stays in a core's cache until it's written. Anything from
// 512 to 6,144 is about as fast. Smaller pages spend more on taking turns, and larger ones on
// memory.
const max_page_frames = 1536

pub type Report {
  map: read CodeMap,
  stack: read Stack,
  found: read Recovery,
  max_paths: u8,
  hidden: read Set<u32>,  // These functions' frames are left out.
  page_frames: Size,
  gaps_to_search: Size,
  pub readonly pages: List<Page> = [],
}

// `chain` is a position in Recovery.chains, and the folds are those that start in first..end.
// The stretches are those that have any of the page's frames, and may start or end on other pages.
// While there are gaps left to search, a page of frames ends at a gap, and its paths come next.
pub type Page =
  | text(List<u8>)
  | frames(
    chain: Size,
    first: Size,
    end: Size,
    folds: List<Fold>,
    stretches: List<Stretch>,
    searches_gap: Bool,
  )
  | path(Path)

pub fn Report.new(
  map: CodeMap,
  stack: Stack,
  found: Recovery,
  max_paths: u8,
  hidden: Set<u32>,
  page_frames: Size = max_page_frames,
) -> Report {
  require page_frames > 0

  gaps_to_search = if max_paths > 0 { max_searched_gaps } else { 0 }
  var report = Report { map, stack, found, max_paths, hidden, page_frames, gaps_to_search }
  report.plan()
  report
}

// Whether there's enough to write that other cores would help.
pub fn Report.is_long(self) -> Bool {
  @pages.sum(page => if page is :frames(_, first, end, _, _, _) { end - first } else { 0 })
    > @page_frames
}

pub simd fn Report.text_of(self, page: Page) -> List<u8> {
  :frames(chain, first, end, folds, stretches, searches_gap) = page else {
    if page is :path(path) { return concat([gap_text.path_line(@map, path), "\n"]) }
    :text(bytes) = page else panic("there are three kinds of page")
    return bytes
  }

  shown = @found.chains[chain]
  frames = shown.frames(@map, @stack, first, end)
  for frame in frames { @map.prefetch_name(frame.function) }

  var text = List.filled(frames.size * frame_text.usual_bytes, u8(0)), size: Size = 0
  var number = shown.number_of(first), fold: Size = 0, stretch: Size = 0
  for offset, frame in frames {
    text.grow_to(size + frame_text.max_bytes(@map, frame), 0)
    edit out = text[..]
    index = first + offset
    is_hidden = put_if_hidden(edit out, edit size, stretches, edit stretch, number)
    if folds.get(fold) is some(folded) and folded.first <= index {
      if index == folded.first and not is_hidden {
        pen.put(
          edit out,
          edit size,
          frame_text.fold_text(number, folded.end - index, frame.is_guessed),
        )
      }

      if index + 1 == folded.end { fold += 1 }
    } else if not is_hidden {
      frame_text.put_frame(edit out, edit size, @map, @stack, frame, number)
    }

    match frame.link {
      :supported(_) => {}
      :bridged(lost) => {
        if not put_if_hidden(edit out, edit size, stretches, edit stretch, number + 1) {
          lost_text = frame_text.lost_text(@map, @stack, lost, frame.next, number + 1)
          pen.put(edit out, edit size, lost_text)
        }
      }
      :gap(_) => pen.put(edit out, edit size, @gap_after(frame, searches_gap))
    }

    number += frame.link.rows()
  }

  text.truncate(size)
  text
}

// Returns whether the frame with this number is in the next stretch. It writes the stretch's line
// at its first frame, and moves on at its last.
inline fn put_if_hidden(
  edit out: [u8],
  edit at: Size,
  stretches: [Stretch],
  edit next: Size,
  number: Size,
) -> Bool {
  stretch = stretches.get(next) else return false
  if number == stretch.first { pen.put(edit out, edit at, frame_text.stretch_text(stretch)) }
  if number + 1 == stretch.end { next += 1 }
  stretch.first <= number
}

// If the gap is searched, its paths have their own pages.
fn Report.gap_after(self, frame: Frame, is_searched: Bool) -> Text {
  var text = "{frame_text.gap_line(@map, "the code supports no link here", frame.next)}\n"
  if @max_paths > 0 {
    text.add("{gap_text.missing_line(@stack, Gap.after(@map, @stack, frame))}\n")
    if not is_searched { text.add("{gap_text.unsearched_line}\n") }
  }

  text
}

fn Report.plan(edit self) {
  found = @found
  best = found.chains[0]
  words = @stack.word_count.with_noun("word", "words")
  addresses = found.candidate_count.with_noun("address", "addresses")
  @add_line("Screened {words}, and found {addresses} after a call.")
  if found.sign_of_cut is some(sign) {
    reason = match sign {
      :low_fp(fp) => "fp {address_text(fp)} is too low for it"
      :nonzero_last_word => "its last word isn't 0"
    }

    @add_line("Warning: the dump may be cut short, since {reason}. If so, give --sp.")
  }

  if @stack.pc is some(pc) and not best.starts_at_crash() {
    ignored = "Ignored pc {address_text(pc.address)}"
    if pc.function is some(function) {
      place = "{frame_text.name(@map, function)}+0x{(pc.address - @map.start(function)).hex(1)}"
      @add_line("{ignored} at {place}, since its frame doesn't fit this stack.")
    } else {
      @add_line("{ignored}, since no instruction starts there.")
    }
  }

  used = best.frame_count - Int(best.starts_at_crash())
  leftovers = (found.candidate_count - used).with_noun("leftover", "leftovers")
  @add_line("\nBest chain, innermost first (score {best.score}, passing over {leftovers}):")
  @add_frames(0, 0, best.frame_count)

  for chain in 1..found.chains.size {
    @add_line("\nAlternative {chain} (score {found.chains[chain].score}):")
    @add_difference(chain)
  }

  if found.has_more_alternatives {
    @add_line("\nThere are more close alternatives than --alternatives allows.")
  } else if found.chains.size == 1 {
    @add_line("\nThere are no close alternatives.")
  }
}

// Adds an alternative, with one line in place of each stretch that it shares with the best chain.
fn Report.add_difference(edit self, chain: Size) {
  found = @found
  best = found.chains[0]
  other = found.chains[chain]
  var done: Size = 0
  for Shared { first, end, best_first } in difference.find_shared(other, best) {
    is_start = first == 0 and best_first == 0
    if not is_start { @add_frames(chain, done, first) }

    from = "from its #{best.number_of(best_first)}"
    if end == other.frame_count { return @add_line("(as in the best chain, {from})") }

    // This takes in any lost frame under the last one.
    to = "to #{best.number_of(best_first + end - first) - 1}"
    @add_line("(as in the best chain, {if is_start { "up" } else { from }} {to})")
    done = end
  }

  @add_frames(chain, done, other.frame_count)
}

// Adds frames first..end with their links, and whichever ends of the chain they reach.
fn Report.add_frames(edit self, chain: Size, first: Size, end: Size) {
  found = @found
  shown = found.chains[chain]
  if first == 0 and not shown.starts_at_crash() {
    next = shown.outer_at(@map, @stack, 0)
    @add_line(frame_text.gap_line(@map, "the place of the crash is unknown", next))
    if @max_paths > 0 {
      gap = Gap { inner: none, outer: next }
      @add_line(gap_text.missing_line(@stack, gap))
      @add_paths(gap)
    }
  }

  folds = find_folds(@map, @stack, shown, first, end)
  stretches = hiding.find_stretches(@map, @stack, shown, @hidden, first, end, @page_frames)
  var start = first
  while start < end {
    var stop = min(start + @page_frames, end)
    before_gap = if @gaps_to_search > 0 { find_gap(shown, start, stop) } else { none }
    if before_gap is some(index) { stop = index + 1 }
    reached = folds[
      folds.partition_point(fold => fold.end <= start)..folds.partition_point(
        fold => fold.first < stop
      )
    ]
    on_page = stretches_in(stretches, shown, start, stop)
    @pages.push(:frames(chain, start, stop, reached.list(), on_page, before_gap is not none))
    if before_gap is some(index) {
      @add_paths(Gap.after(@map, @stack, shown.frames(@map, @stack, index, stop)[0]))
    }

    start = max(stop, reached.last()?.end else stop)
  }

  if end == shown.frame_count { @add_line("base of the stack") }
}

// Those that have any of frames first..end, or the next number, which a lost frame may take.
fn stretches_in(stretches: [Stretch], shown: Chain, first: Size, end: Size) -> List<Stretch> {
  (low, high) = (shown.number_of(first), shown.number_of(end - 1) + 1)
  rest = stretches[stretches.partition_point(stretch => stretch.end <= low)..]
  rest[..rest.partition_point(stretch => stretch.first <= high)].list()
}

// Adds what follows a gap's missing words.
fn Report.add_paths(edit self, gap: Gap) {
  if @gaps_to_search == 0 { return @add_line(gap_text.unsearched_line) }
  @gaps_to_search -= 1
  if gap.words() > max_searched_words { return @add_line(gap_text.unsearched_line) }

  // One more than is asked for says whether any are left out.
  found = paths.first_paths(@map, @stack, gap, Int(@max_paths) + 1)
  if found.is_empty() { @add_line(gap_text.no_path_line) }
  for path in found.first_items(@max_paths) { @pages.push(:path(path)) }
  if found.size > @max_paths { @add_line(gap_text.more_line) }
}

fn Report.add_line(edit self, line: Str) {
  if edit @pages.last() is some(:text(bytes)) {
    bytes.extend("{line}\n")
  } else {
    @pages.push(:text(concat([line, "\n"])))
  }
}
