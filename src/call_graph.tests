import random
import ./crashes
import ./inputs

test "the callers are those that the plain loader finds, in order and each just once" (seed: u32) {
  var rng = random.new(seed)
  loaded = crashes.crowded(edit rng).program
  graph = CallGraph(inputs.map_of(loaded))
  all = graph.nodes.map(node => node.function)
  for callee in all.map(function => Callee.named(function)) + [Callee.pointer] {
    expected = all.filter(
      caller => loaded.calls.any(call => call.caller == caller and call.callee == callee)
    )
    expect graph.callers(callee) == expected
    if callee is :named(node) {
      expect all.filter(caller => graph.names(caller, node)) == expected
    }
  }
}
