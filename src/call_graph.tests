import random
import ./crashes
import ./inputs
import ./link { Inner, Outer }
import ./program { Program }
import ./samples

fn has_call(loaded: Program, graph: CallGraph, node: u32, callee: Callee) -> Bool {
  loaded.calls.any(call => call.caller == graph.nodes[node].function and call.callee == callee)
}

test "the callers are those that the plain loader finds, in order and each just once" (seed: u32) {
  var rng = random.new(seed)
  loaded = crashes.crowded(edit rng).program
  var functions = List.filled_by(loaded.functions.size, function => u32(function))
  rng.shuffle(edit functions)
  graph = CallGraph(inputs.map_of(loaded), functions[rng.below(5)..])
  all = List.filled_by(graph.nodes.size, node => u32(node))
  expect graph.callers(:pointer) == all.filter(caller => has_call(loaded, graph, caller, :pointer))
  for node in all {
    function = graph.nodes[node].function
    expected = all.filter(caller => has_call(loaded, graph, caller, :named(function)))
    expect graph.node_of(function) == node and graph.callers(:named(node)) == expected
    expect all.filter(caller => graph.names(caller, node)) == expected
  }
}

// The gap is below a call of `top`. Each frame takes 2 words, apart from the 10 of `big`.
fn names_around(inner_function: u32?, words: Size) -> Text {
  listing = "fn leaf,enter 0,trap,fn top,enter 0,call idle,call big,set r0 hook,callr r0,ret,"
    + "fn idle,enter 0,ret,fn big,enter 8,call leaf,ret,fn hook,enter 0,call leaf,ret,"
    + "fn unused,enter 0,call leaf,ret"
  loaded = samples.load(listing)
  inner = inner_function.map(function => Inner {
    function,
    return_slot: 0,
    can_grow: false,
    linked_slot: none,
  })

  gap = Gap { inner, outer: Outer { slot: words - Int(inner is none), callee: :named(1) } }
  graph = CallGraph.around(inputs.map_of(loaded), gap)
  graph.nodes.map(node => loaded.functions[node.function].name[..]).join(" ")
}

test names_around {
  0, 3    => "leaf"
  0, 4    => "leaf top hook"
  0, 11   => "leaf top hook"
  0, 12   => "leaf top hook big"
  none, 2 => "top"
  none, 3 => "top idle hook big"  // A crash in `enter` takes just one word.
  none, 5 => "leaf top idle hook big"
}
