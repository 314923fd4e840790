// Words a recovery for a person to read. It's cut into pages, which any core can write.
import ./code_map { CodeMap }
import ./difference { Shared }
import ./folds
import ./frame_text
import ./gap { Gap, find_gap, max_searched_gaps, max_searched_words }
import ./gap_text { Listing }
import ./heading
import ./hiding
import ./omissions { Omission, Omissions }
import ./paths { Path }
import ./pen
import ./recovery { Recovery }
import ./stack { Stack }

// A full page takes about 300 KB, which stays in a core's cache until it's written. Anything from
// 512 to 6,144 is about as fast. Smaller pages spend more on taking turns, and larger ones on
// memory.
const max_page_frames = 1536

pub type Report {
  map: read CodeMap,
  stack: read Stack,
  found: read Recovery,
  max_paths: u8,
  hidden: read Set<u32>,  // These functions' frames are left out.
  page_frames: Size,
  gaps_to_search: Size,
  omitted: List<Omissions>,  // This has an item for each chain.
  pub readonly pages: List<Page> = [],
}

pub type Page = text(List<u8>) | frames(Excerpt) | path(Path)

// Frames first..end of a chain.
pub data Excerpt {
  chain: Size,  // This is a position in Recovery.chains.
  first: Size,
  end: Size,

  // This is false while there are gaps left to search, since each of those gets its own pages.
  writes_gaps: Bool,
}

pub fn Report.new(
  map: CodeMap,
  stack: Stack,
  found: Recovery,
  max_paths: u8,
  hidden: Set<u32>,
  page_frames: Size = max_page_frames,
) -> Report {
  require page_frames > 0

  gaps_to_search = if max_paths > 0 { max_searched_gaps } else { 0 }
  omitted = found.chains.map(_ => Omissions())
  var report = Report { map, stack, found, max_paths, hidden, page_frames, gaps_to_search, omitted }
  report.plan()
  report
}

// Whether there's enough to write that other cores would help.
pub fn Report.is_long(self) -> Bool {
  @pages.sum(page => if page is :frames(excerpt) { excerpt.end - excerpt.first } else { 0 })
    > @page_frames
}

pub fn Report.text_of(self, page: Page) -> List<u8> {
  match page {
    :text(bytes) => bytes
    :frames(excerpt) => @excerpt_text(excerpt)
    :path(path) => concat([gap_text.path_line(@map, path), "\n"])
  }
}

simd fn Report.excerpt_text(self, excerpt: Excerpt) -> List<u8> {
  shown = @found.chains[excerpt.chain]
  frames = shown.frames(@map, @stack, excerpt.first, excerpt.end)
  for frame in frames { @map.prefetch_name(frame.function) }

  var text = List.filled(frames.size * frame_text.usual_bytes, u8(0)), size: Size = 0
  var number = shown.number_of(excerpt.first), next: Size = 0
  ahead = @omitted[excerpt.chain].from(number)
  for frame in frames {
    text.grow_to(size + frame_text.max_bytes(@map, frame), 0)
    edit out = text[..]
    if not put_if_omitted(edit out, edit size, ahead, edit next, number) {
      frame_text.put_frame(edit out, edit size, @map, @stack, frame, number)
    }

    match frame.link {
      :supported(_) => {}
      :bridged(lost) => if not put_if_omitted(edit out, edit size, ahead, edit next, number + 1) {
        lost_text = frame_text.lost_text(@map, @stack, lost, frame.next, number + 1)
        pen.put(edit out, edit size, lost_text)
      }
      :gap(_) => if excerpt.writes_gaps {
        gap = Gap.after(@map, @stack, frame)
        pen.put(edit out, edit size, gap_text.gap_lines(@map, @stack, gap, @listing_of(gap)))
      }
    }

    number += frame.link.rows()
  }

  text.truncate(size)
  text
}

// Returns whether the frame with this number is in the next omission. It writes that one's line at
// its first frame, and moves on at its last.
inline fn put_if_omitted(
  edit out: [u8],
  edit at: Size,
  ahead: [Omission],
  edit next: Size,
  number: Size,
) -> Bool {
  omission = ahead.get(next) else return false
  if number == omission.first {
    pen.put(edit out, edit at, frame_text.omission_text(omission))
  }

  if number + 1 == omission.end { next += 1 }
  omission.first <= number
}

fn Report.plan(edit self) {
  found = @found
  for line in heading.lines(@map, @stack, found) { @add_line(line) }
  @add_frames(0, 0, found.chains[0].frame_count)

  for chain in 1..found.chains.size {
    @add_line("\nAlternative {chain} (score {found.chains[chain].score}):")
    @add_difference(chain)
  }

  if found.has_more_alternatives {
    @add_line("\nThere are more close alternatives than --alternatives allows.")
  } else if found.chains.size == 1 {
    @add_line("\nThere are no close alternatives.")
  }
}

// Adds an alternative, with one line in place of each stretch that it shares with the best chain.
fn Report.add_difference(edit self, chain: Size) {
  found = @found
  best = found.chains[0]
  other = found.chains[chain]
  var done: Size = 0
  for Shared { first, end, best_first } in difference.find_shared(other, best) {
    is_start = first == 0 and best_first == 0
    if not is_start { @add_frames(chain, done, first) }

    from = "from its #{best.number_of(best_first)}"
    if end == other.frame_count { return @add_line("(as in the best chain, {from})") }

    // This takes in any lost frame under the last one.
    to = "to #{best.number_of(best_first + end - first) - 1}"
    @add_line("(as in the best chain, {if is_start { "up" } else { from }} {to})")
    done = end
  }

  @add_frames(chain, done, other.frame_count)
}

// Adds frames first..end with their links, and whichever ends of the chain they reach.
fn Report.add_frames(edit self, chain: Size, first: Size, end: Size) {
  found = @found
  shown = found.chains[chain]
  if first == 0 and not shown.starts_at_crash() {
    @add_gap(Gap { inner: none, outer: shown.outer_at(@map, @stack, 0) })
  }

  stretches = hiding.find_stretches(@map, @stack, shown, @hidden, first, end, @page_frames)
  @omitted[chain].add(folds.find_folds(@map, @stack, shown, first, end), stretches)

  var start = first
  while @gaps_to_search > 0 and find_gap(shown, start, end) is some(index) {
    @add_excerpts(chain, start, index + 1)
    @add_gap(Gap.after(@map, @stack, shown.frames(@map, @stack, index, index + 1)[0]))
    start = index + 1
  }

  @add_excerpts(chain, start, end)
  if end == shown.frame_count { @add_line("base of the stack") }
}

// Cuts frames first..end into pages, and passes over those that would have nothing on them.
fn Report.add_excerpts(edit self, chain: Size, first: Size, end: Size) {
  var start = first
  while start < end {
    stop = min(start + @page_frames, end)
    @pages.push(:frames(Excerpt {
      chain,
      first: start,
      end: stop,
      writes_gaps: @gaps_to_search == 0,
    }))

    start = if stop < end { @omitted[chain].skip_from(@found.chains[chain], stop) } else { end }
  }
}

fn Report.listing_of(self, gap: Gap) -> Listing {
  if @max_paths == 0 { return :not_asked }
  if @gaps_to_search > 0 and gap.words() <= max_searched_words { :searched } else { :not_searched }
}

// Each gap uses up one of the searches, even if it's too large for it.
fn Report.add_gap(edit self, gap: Gap) {
  listing = @listing_of(gap)
  if @gaps_to_search > 0 { @gaps_to_search -= 1 }
  @add_text(gap_text.gap_lines(@map, @stack, gap, listing))
  if listing is :searched { @add_paths(gap) }
}

fn Report.add_paths(edit self, gap: Gap) {
  // One more than is asked for says whether any are left out.
  found = paths.first_paths(@map, @stack, gap, Int(@max_paths) + 1)
  if found.is_empty() { @add_line(gap_text.no_path_line) }
  for path in found.first_items(@max_paths) { @pages.push(:path(path)) }
  if found.size > @max_paths { @add_line(gap_text.more_line) }
}

fn Report.add_line(edit self, line: Str) { @add_text("{line}\n") }

fn Report.add_text(edit self, text: Str) {
  if edit @pages.last() is some(:text(bytes)) {
    bytes.extend(text)
  } else {
    @pages.push(:text(copy text.bytes))
  }
}
