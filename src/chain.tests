import sim
import tasks
import ./assembler { assemble }

// The stack has main's one return address in slots 0 and 2.
fn accepts(slots: List<u32>) -> Bool {
  tasks.isolated(() => {
    var bytes = List<u8>()
    for word in [0x1000a, 0, 0x1000a, 0, 0] { bytes.put_le32(u32(word)) }
    loaded = program.load(assemble("fn main\nenter 0\ncall main\nret"))
    chosen = slots.map(slot => Candidate { slot, call: 0 })
    Chain(loaded, Stack(bytes), chosen).frames.size == slots.size
  }) catch tasks.StopReport(_) {
    false
  }
}

test "a wrong answer from the search would stop the command" {
  sim.allow_panics(4)
  expect accepts([0, 2])
  expect not accepts([2, 0]) and not accepts([2, 2])
  expect not accepts([1]) and not accepts([9])
}
