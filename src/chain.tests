import sim
import tasks
import ./assembler { assemble }
import ./code_map { Call }
import ./inputs

// The stack has five words, and main's one return address is 0x1000a.
fn accepts(slots: List<u32>, address: u32 = 0x1000a) -> Bool {
  tasks.isolated(() => {
    map = inputs.map_of(program.load(assemble("fn main\nenter 0\ncall main\nret")))
    chosen = slots.map(slot => Candidate {
      slot,
      address,
      frame_link: 0,
      call: Call { caller: 0, callee: :named(0) },
    })

    Chain(map, Stack(20), chosen).frame_count() == slots.size
  }) catch tasks.StopReport(_) {
    false
  }
}

test "a wrong answer from the search would stop the command" {
  sim.allow_panics(4)
  expect accepts([0, 2])
  expect not accepts([2, 0]) and not accepts([2, 2])
  expect not accepts([0], 0x1000b) and not accepts([9])
}
