import sim
import tasks
import ./assembler { assemble }
import ./inputs { Inputs }
import ./plain/stack as plain
import ./runs { Block }
import ./search { Step }
import ./program

// The stack has main's one return address in slots 0 and 2, and each is a node. A route through
// them is then shown with a map of `shown_source`.
fn accepts(
  steps: List<(u32, Bond)>,
  shown_source: Str = "fn main\nenter 0\ncall main\nret",
  shown_words: Size = 5,
) -> Bool {
  var bytes = List<u8>()
  for word in [0x1000a, 0, 0x1000a, 0, 0] { bytes.put_le32(u32(word)) }
  Inputs { map, stack, dump } =
    Inputs(program.load(assemble("fn main\nenter 0\ncall main\nret")), plain.Stack(bytes))
  blocks = [0, 1].map(number => Block.read(map, stack, dump, number, 2))
  spans = [0, 0, 1].map(number => blocks[number].runs[0].span)
  trail = Frozen.of(Trail { spans, blocks: blocks.map(block => block.words) })
  route = Route {
    score: 0,
    steps: [Step { node: 0, bond: :gap }] + steps.map(((node, bond)) => Step { node, bond }),
  }

  shown_map = inputs.map_of(program.load(assemble(shown_source)))
  shown_stack = Stack(4 * shown_words, u32(stack.sp))

  tasks.isolated(() => {
    Chain(map, stack, trail, route, false).frames(shown_map, shown_stack, 0, steps.size).size
      == steps.size
  }) catch tasks.StopReport(_) {
    false
  }
}

test "a wrong answer from the search would stop the command" {
  sim.allow_panics(5)
  right: List<(u32, Bond)> = [(1, :mutual), (2, :mutual)]
  expect accepts(right)
  expect not accepts([(2, :gap), (1, :gap)]) and not accepts([(2, :gap), (2, :mutual)])
  expect not accepts([(1, :mutual)])
  expect not accepts(right, "fn main\nenter 0\ntrap\ncall main\nret")
  expect not accepts(right, shown_words: 2)
}

test "a run whose frames don't force each other would stop the command before it prints" {
  sim.allow_panics(1)
  gap_words = each(1, 2)
  var bytes = List.filled((gap_words + 4) * 4, u8(0))
  for slot in [0, gap_words + 1] { bytes.store_le32(slot * 4, 0x1000a) }
  Inputs { map, stack, dump } =
    Inputs(program.load(assemble("fn main\nenter 0\ncall main\nret")), plain.Stack(bytes))
  both = Span { block: 0, first: 0, size: 2, linked_slot: none }
  trail =
    Frozen.of(Trail { spans: [both, both], blocks: [Block.read(map, stack, dump, 0, 9).words] })
  route = Route { score: 0, steps: [Step { node: 0, bond: :gap }, Step { node: 1, bond: :gap }] }

  expect trail.blocks[0].addresses.size == 2
  is_accepted = tasks.isolated(
    () => Chain(map, stack, trail, route, false).frame_count == 2
  ) catch tasks.StopReport(_) {
    false
  }

  expect is_accepted == (gap_words == 1)
}
