// The cost of the best way to finish any path through a gap, by dynamic programming from the gap's
// outer end. It takes a step for each function and call, and each missing word.
import parallel
import ./call_graph { CallGraph, Node }
import ./gap { Gap }

// A path's cost orders it by its steps through pointers, and then by how many functions it has.
pub const function_cost: u32 = 1
pub const pointer_cost: u32 = 1 << 16
pub const no_path: u32 = 1 << 30

// What the rest of a path has to do: take all the words that are left, leave some to a frame of its
// own that can grow, or leave some to an earlier one.
pub type Need = exact | growth | slack

pub fn Need.after(self, can_grow: Bool) -> Need {
  if self is :growth and can_grow { :slack } else { self }
}

// A path that has come as far out as this node's frame, with this many words left.
pub data Point { node: u32, words: Size, need: Need }

pub type Costs {
  graph: read CallGraph,

  // Whether the call after the gap can reach each node.
  is_reached: List<Bool>,

  // The cost of the rest of a path, by its point's need, words and node.
  tables: List<List<List<u32>>>,
}

// Covers the points of any path that starts with this need.
pub fn Costs.new(graph: CallGraph, gap: Gap, need: Need) -> Costs {
  require gap.words() < pointer_cost

  is_reached = graph.nodes.map(node => match gap.outer.callee {
    :named(function) => node.function == function
    :pointer => node.is_taken
  })

  var costs = Costs { graph, is_reached, tables: Need.all.map(_ => []) }
  if need is :growth { costs.fill(:slack, gap.words()) }
  costs.fill(need, gap.words())
  costs
}

fn Costs.fill(edit self, need: Need, max_words: Size) {
  for words in 0..=max_words {
    row = @row(words, need)
    @tables[Int(need)].push(row)
  }
}

// Every frame takes some words, so this only needs the rows before it.
fn Costs.row(self, words: Size, need: Need) -> List<u32> {
  nodes = @graph.nodes
  through = parallel.filled_by(nodes.size, node => @through(u32(node), words, need))
  by_pointer = least(through, @graph.callers(:pointer)) + pointer_cost
  parallel.filled_by(nodes.size, node => {
    if @can_end(Point { node: u32(node), words, need }) { return 0 }
    by_name = least(through, nodes[node].callers)
    if nodes[node].is_taken { min(by_name, by_pointer) } else { by_name }
  })
}

inline fn least(costs: [u32], nodes: [u32]) -> u32 {
  var found = no_path
  for node in nodes { found = min(found, costs[node]) }
  found
}

// Whether a path that stops here fits the gap.
pub inline fn Costs.can_end(self, point: Point) -> Bool {
  @is_reached[point.node] and match point.need {
    :exact => point.words == 0
    :growth => false
    :slack => point.words > 0
  }
}

// This is `no_path` if there's no way to finish.
pub inline fn Costs.after(self, point: Point) -> u32 {
  @tables[Int(point.need)][point.words][point.node]
}

// Where a path comes to with this node's frame next, if there's room for it.
pub inline fn Costs.step(self, node: u32, words: Size, need: Need) -> Point? {
  Node { frame_words, can_grow, .. } = @graph.nodes[node]
  Point { node, words: try Size.of(words - frame_words), need: need.after(can_grow) }
}

// The cost of the rest of a path with this node next, apart from any pointer in the step to it.
pub inline fn Costs.through(self, node: u32, words: Size, need: Need) -> u32 {
  point = @step(node, words, need) else return no_path
  min(function_cost + @after(point), no_path)
}
