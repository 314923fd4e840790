// Who can call each of some functions, which the code map only has the other way around.
import ./code_map { CodeMap }
import ./gap { Gap }
import ./piece { through_pointer }
import ./program { Callee }

// The callers are the nodes that name this one, in order and each just once.
pub data Node {
  function: u32,
  frame_words: Size,
  can_grow: Bool,
  is_taken: Bool,
  callers: List<u32> = [],
}

// A node is referred to by its position, even as a Callee. Frames of one size are together, so
// that a pass over the nodes reads each row of the costs in one stretch.
pub type CallGraph {
  pub readonly nodes: List<Node>,
  node_by_function: List<u32?>,
  pointer_callers: List<u32>,
}

pub fn CallGraph.new(map: CodeMap, functions: [u32]) -> CallGraph {
  var nodes = functions.map(function => Node.of(map, function))
  nodes.sort_by_int(node => node.frame_words)
  var node_by_function = List<u32?>.filled(map.function_count(), none)
  for position, node in nodes { node_by_function[node.function] = u32(position) }

  var pointer_callers = List<u32>()
  for position in 0..nodes.size {
    caller = u32(position)
    for callee in map.callees(nodes[position].function) {
      if callee == through_pointer {
        add_caller(edit pointer_callers, caller)
      } else if node_by_function[callee] is some(node) {
        add_caller(edit nodes[node].callers, caller)
      }
    }
  }

  CallGraph { nodes, node_by_function, pointer_callers }
}

fn add_caller(edit callers: List<u32>, caller: u32) {
  if callers.last() != caller { callers.push(caller) }
}

pub fn CallGraph.node_of(self, function: u32) -> u32? { @node_by_function[function] }

fn Node.of(map: CodeMap, function: u32) -> Node {
  Node {
    function,
    frame_words: map.frame_words(function),
    can_grow: map.can_grow(function),
    is_taken: map.can_reach(:pointer, function),
  }
}

// The nodes that have such a call.
pub fn CallGraph.callers(self, callee: Callee) -> [u32] {
  match callee {
    :named(node) => @nodes[node].callers
    :pointer => @pointer_callers
  }
}

pub fn CallGraph.names(self, caller: u32, callee: u32) -> Bool {
  callers = @nodes[callee].callers
  callers.get(callers.partition_point(each => each < caller)) == caller
}

// Has every function that's in a path through the gap, and the inner frame's. It leaves out those
// that are too many words from either end, since each node takes time and memory for each word.
pub fn CallGraph.around(map: CodeMap, gap: Gap) -> CallGraph {
  all = List.filled_by(map.function_count(), function => u32(function))
  outermost = if gap.outer.callee is :named(function) { function } else { through_pointer }
  above = words_on_way(map, gap, [outermost], caller => {
    if caller != through_pointer { return map.callees(caller).list() }
    all.filter(function => map.can_reach(:pointer, function))
  })

  inner = gap.inner?.function
  reached = all.filter(function => above[function] < gap.words() or function == inner)
  graph = CallGraph(map, reached)
  callee = inner else return graph

  below = words_on_way(map, gap, graph.next_outward(callee), each => graph.next_outward(each))
  CallGraph(map, reached.filter(function => {
    above[function] + map.frame_words(function) + below[function] <= gap.words()
      or function == inner
  }))
}

// The functions that can call this one. `through_pointer` stands between a pointer's two ends.
fn CallGraph.next_outward(self, callee: u32) -> List<u32> {
  if callee == through_pointer {
    return @pointer_callers.map(caller => @nodes[caller].function)
  }

  node = @nodes[@node_of(callee) else panic("it's in the graph")]
  var callers = node.callers.map(caller => @nodes[caller].function)
  if node.is_taken { callers.push(through_pointer) }
  callers
}

// For each function, the fewest words of frames on a way to it from one of the starts, or else all
// the gap's words. This is Dijkstra's search, and the last item is for `through_pointer`.
fn words_on_way(map: CodeMap, gap: Gap, starts: [u32], next: fn(u32) -> List<u32>) -> List<Size> {
  var least = List<Size>.filled(map.function_count() + 1, gap.words())
  var waiting = Heap<(Size, u32)>.of([], (a, b) => a < b), words: Size = 0, reached = starts.list()
  while words < gap.words() {
    for function in reached {
      edit known = least[min(Int(function), map.function_count())]
      if known <= words { continue }
      known = words
      size = if function == through_pointer { 0 } else { map.frame_words(function) }
      waiting.push((words + size, function), (a, b) => a < b)
    }

    (passed, nearest) = waiting.pop((a, b) => a < b) else break
    (words, reached) = (passed, next(nearest))
  }

  least
}
