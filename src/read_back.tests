// Reads the lines of a printed report that stand for frames. It shares nothing with their writer.
import ./machine

pub type Kind =
  | crash(pc: u32)
  | word(address: u32, place: u32)  // The place is the address of the word that's said to hold it.
  | lost(place: u32)
  | fold(repeated_number: Int)
  | hidden

// It stands for the frames that are numbered first..=last. A fold or a stretch names no function.
pub data FrameLine { first: Int, last: Int, function: Text?, kind: Kind, is_guessed: Bool }

// Returns none for any other kind of line.
pub fn frame_line(line: Str) -> FrameLine? {
  if not line.starts_with("#") { return none }

  words = line.trim_suffix("  [guessed]").words().list()
  kind: Kind = match words[1..] {
    [_, "crashed", "at", pc] => :crash(address(pc))
    [_, "return", "address", "lost", "at", place] => :lost(address(place))
    [_, "return", "address", value, "at", place] => :word(address(value), address(place))
    ["to", _, "repeat", repeated, ..] => :fold(number(repeated.trim_suffix(",")))
    ["to", _, "hidden"] | ["hidden"] => :hidden
    else => panic("there's no such line")
  }

  FrameLine {
    first: number(words[0]),
    last: number(if words[1] == "to" { words[2] } else { words[0] }),
    function: if kind is :fold(_) | :hidden { none } else { words[1].cut('+').0 },
    kind,
    is_guessed: line.ends_with("[guessed]"),
  }
}

pub fn frame_lines(text: Str) -> List<FrameLine> {
  text.lines().filter_map(line => frame_line(line))
}

// The best chain's numbers for the frames that an alternative leaves out. One that's none is that
// end of the chain.
pub data SharedLine { first: Int?, last: Int? }

// Returns none for any other kind of line.
pub fn shared_line(line: Str) -> SharedLine? {
  range = try line.strip_prefix("(as in the best chain, ")
  match range.trim_suffix(")").words().list() {
    ["up", "to", last] => SharedLine { first: none, last: number(last) }
    ["from", "its", first, "to", last] => SharedLine { first: number(first), last: number(last) }
    ["from", "its", first] => SharedLine { first: number(first), last: none }
    else => panic("there's no such line")
  }
}

fn number(word: Str) -> Int {
  word.strip_prefix("#")?.to_int() else panic("it's a frame's number")
}

fn address(word: Str) -> u32 { machine.parse_word(word) else panic("it's an address") }
