import ./inputs
import ./link { Outer }
import ./samples

// These are functions 0 to 3, and their frames take 3, 4, at least 2, and 5 words.
const listing =
  "fn top,enter 1,call middle,call growing,ret,fn middle,enter 2,set r0 leaf,callr r0,"
    + "ret,fn growing,enter 0,grow r0,call leaf,ret,fn leaf,enter 3,trap"

// Counts the pointers and the functions in the best way on to a call of `top`.
fn best_after(function: u32, words: Size, need: Need) -> (u32, u32)? {
  graph = CallGraph(inputs.map_of(samples.load(listing)), [0, 1, 2, 3])
  node = graph.node_of(function) else panic("the graph has all four")
  costs = Costs(graph, Gap { inner: none, outer: Outer { slot: 9, callee: :named(0) } }, need)
  cost = costs.after(Point { node, words, need })
  if cost == no_path { none } else { (cost / pointer_cost, cost % pointer_cost) }
}

test best_after {
  0, 0, :exact  => (0, 0)
  0, 1, :exact  => none
  3, 5, :exact  => (0, 2)
  3, 6, :exact  => none
  3, 7, :exact  => (1, 2)
  3, 5, :growth => none  // A frame that grew takes at least one more word.
  3, 6, :growth => (0, 2)
  1, 9, :growth => none
  1, 9, :slack  => (0, 1)
  1, 3, :slack  => none
}
