import ./assembler { assemble }
import ./inputs { Inputs }
import ./plain/stack as plain
import ./program

// Each frame takes two words.
const sample = """
  fn main
    enter 0
    call middle
    ret
  fn middle
    enter 0
    call leaf
    ret
  fn leaf
    enter 0
    call main
    ret
  fn indirect
    enter 0
    callr r0
    ret
  """

const in_main = 0x1000a
const in_middle = 0x10015
const in_leaf = 0x10020
const in_indirect = 0x10028

// Puts these words in a stack of 60, and returns the slots of each run's frames.
fn runs_of(words: List<(Size, u32)>, block_words: Size) -> List<List<Size>> {
  var bytes = List.filled(60 * word_size, u8(0))
  for (slot, word) in words { bytes.store_le32(slot * word_size, word) }
  Inputs { map, stack, dump } = Inputs(program.load(assemble(sample)), plain.Stack(bytes))

  var found = List<List<Size>>()
  for number in 0..stack.screened_words().ceil_div(block_words) {
    block = Block.read(map, stack, dump, number, block_words)
    for run in block.runs {
      found.push(List.filled_by(run.span.size, k => block.words.slot(run.span.first + k)))
    }
  }

  found
}

test "frames that force each other make one run, unless a block ends between them" {
  words: List<(Size, u32)> = [(20, in_leaf), (22, in_middle), (24, in_main)]
  expect runs_of(words, 60) == [[20, 22, 24]]
  expect runs_of(words, 23) == [[20, 22], [24]]
}

test "bridges between leftovers are only kept if there are enough to pay for a gap" {
  words: List<(Size, u32)> = [
    (20, in_leaf),
    (24, in_main),
    (28, in_middle),
    (32, in_leaf),
    (36, in_main),
  ]
  expect runs_of(words[..4], 60) == []
  expect runs_of(words, 60) == [[20], [24], [28], [32], [36]]
}

test "a leftover is only kept if it may have a link" {
  expect runs_of([(20, in_leaf), (22, in_leaf), (31, in_main)], 60) == []
  expect runs_of([(20, in_leaf), (24, in_main), (26, in_leaf)], 60) == [[20], [24, 26]]
  expect runs_of([(20, in_leaf), (24, in_main)], 23) == [[20], [24]]
  expect runs_of([(20, in_indirect)], 60) == [[20]]
  expect runs_of([(3, in_main), (55, in_leaf)], 60) == [[3], [55]]
}
