import random
import ./crashes
import ./inputs
import ./program { Program }

fn has_call(loaded: Program, graph: CallGraph, node: u32, callee: Callee) -> Bool {
  loaded.calls.any(call => call.caller == graph.nodes[node].function and call.callee == callee)
}

test "the callers are those that the plain loader finds, in order and each just once" (seed: u32) {
  var rng = random.new(seed)
  loaded = crashes.crowded(edit rng).program
  var functions = List.filled_by(loaded.functions.size, function => u32(function))
  rng.shuffle(edit functions)
  graph = CallGraph(inputs.map_of(loaded), functions[rng.below(5)..])
  all = List.filled_by(graph.nodes.size, node => u32(node))
  expect graph.callers(:pointer) == all.filter(caller => has_call(loaded, graph, caller, :pointer))
  for node in all {
    function = graph.nodes[node].function
    expected = all.filter(caller => has_call(loaded, graph, caller, :named(function)))
    expect graph.node_of(function) == node and graph.callers(:named(node)) == expected
    expect all.filter(caller => graph.names(caller, node)) == expected
  }
}
