import sim
import tasks
import ./assembler { assemble }
import ./code_map { Call }
import ./inputs

// The stack has main's one return address in slots 0 and 2.
fn accepts(slots: List<u32>) -> Bool {
  tasks.isolated(() => {
    var bytes = List<u8>()
    for word in [0x1000a, 0, 0x1000a, 0, 0] { bytes.put_le32(u32(word)) }
    map = inputs.map_of(program.load(assemble("fn main\nenter 0\ncall main\nret")))
    chosen = slots.map(slot => Candidate {
      slot,
      address: 0x1000a,
      call: Call { caller: 0, callee: :named(0) },
    })

    Chain(map, Stack(bytes), chosen).frame_count() == slots.size
  }) catch tasks.StopReport(_) {
    false
  }
}

test "a wrong answer from the search would stop the command" {
  sim.allow_panics(4)
  expect accepts([0, 2])
  expect not accepts([2, 0]) and not accepts([2, 2])
  expect not accepts([1]) and not accepts([9])
}
