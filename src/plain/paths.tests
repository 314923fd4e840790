// Finds the paths through a gap by making each one longer in every way that the code allows.
import ../assembler
import ../program { Callee, Program }
import ../samples

// `inner` is the function of the frame below the gap, if that's known.
pub data Gap { inner: u32?, inner_can_grow: Bool, words: Size, callee: Callee, sp: Int }

pub data Path { functions: List<u32>, is_exact: Bool }

pub fn first_paths(loaded: Program, gap: Gap, count: Size) -> List<Path> {
  all = List.filled_by(loaded.functions.size, function => u32(function))
  rules = Rules { program: loaded, gap }

  // These are the lists of functions that the code allows, by the words after their first frames.
  var lists = List.filled(gap.words + 1, List<List<u32>>()), found = List<Path>()
  for first in all {
    if gap.inner is some(inner) and not loaded.can_call(first, inner) { continue }
    lists[0].push([first])
  }

  for words in 0..gap.words {
    for functions in rules.first_of_each_kind(replace(edit lists[words], []), count) {
      if rules.path_of(functions) is some(path) { found.push(path) }
      for caller in all {
        longer = words + loaded.functions[caller].frame_words
        if longer < gap.words and loaded.can_call(caller, functions[functions.size - 1]) {
          lists[longer].push(functions + [caller])
        }
      }
    }
  }

  found.sort_by(path => (not path.is_exact, rules.rank(path.functions)))
  found.truncate(count)
  found
}

data Rules { program: read Program, gap: Gap }

// Lists of one size that start, end and grow alike have the same ways to go on, and fit alike.
fn Rules.first_of_each_kind(self, lists: [List<u32>], count: Size) -> List<List<u32>> {
  kinds = lists.group_by(list => (list[0], list[list.size - 1], @can_grow(list[1..])))
  kinds.values().flat_map(kind => kind.sorted_by(list => @rank(list)).first_items(count).list())
}

fn Rules.can_grow(self, functions: [u32]) -> Bool {
  functions.any(function => @program.functions[function].can_grow)
}

fn Rules.path_of(self, functions: List<u32>) -> Path? {
  if not @program.can_reach(@gap.callee, functions[functions.size - 1]) { return none }

  first = @program.functions[functions[0]]
  rest = functions[1..].sum(function => @program.functions[function].frame_words)
  var ways = List<(Int, Bool)>()
  ways.push((first.frame_words + rest, @can_grow(functions) or @gap.inner_can_grow))

  // An `enter` pushes fp, and reserves the words of its operand.
  if @gap.inner is none and @gap.sp - 4 - 4 * Int(first.code.load_le32(1)) < 0x7f00_0000 {
    ways.push((1 + rest, @can_grow(functions[1..])))
  }

  is_exact = ways.any(((words, _)) => words == @gap.words)
  fits = is_exact or ways.any(((words, can_grow)) => words < @gap.words and can_grow)
  if fits { Path { functions, is_exact } } else { none }
}

fn Rules.rank(self, functions: List<u32>) -> (Int, Int, List<u32>) {
  var pointers = 0, callee = @gap.inner
  for caller in functions {
    if callee is some(function) and not @names(caller, function) { pointers += 1 }
    callee = caller
  }

  (pointers, functions.size, functions)
}

fn Rules.names(self, caller: u32, callee: u32) -> Bool {
  @program.calls.any(call => call.caller == caller and call.callee == :named(callee))
}

test "exact paths come first, then those with fewer pointers, fewer functions and earlier ones" {
  listing = "fn top,enter 0,call wide,call one,call big,call flex,set r1 hook,callr r1,ret,"
    + "fn hook,enter 4,call leaf,ret,fn flex,enter 0,grow r3,call leaf,ret,"
    + "fn one,enter 1,call two,ret,fn two,enter 1,call leaf,ret,"
    + "fn big,enter 4,call leaf,ret,fn wide,enter 4,call leaf,ret,fn leaf,enter 0,trap"
  loaded = samples.load(listing)
  gap = Gap { inner: 7, inner_can_grow: false, words: 8, callee: :named(0), sp: 0x7fff_ffd0 }
  expect first_paths(loaded, gap, 9) == [
    Path { functions: [5, 0], is_exact: true },
    Path { functions: [6, 0], is_exact: true },
    Path { functions: [4, 3, 0], is_exact: true },
    Path { functions: [1, 0], is_exact: true },
    Path { functions: [2, 0], is_exact: false },
  ]
}

test "a function may have crashed in its `enter`, if that would overflow the stack" {
  loaded = program.load(assembler.assemble("fn f\nenter 2\ngrow r0\ncall f\nret"))
  gap = Gap { inner: none, inner_can_grow: false, words: 5, callee: :named(0), sp: 0x7f00_000c }
  expect first_paths(loaded, gap, 9) == [Path { functions: [0], is_exact: false }]
  expect first_paths(loaded, Gap { ..gap, sp: 0x7f00_0008 }, 9)
    == [Path { functions: [0, 0], is_exact: true }, Path { functions: [0], is_exact: false }]
}
