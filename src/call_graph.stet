// Who can call each of some functions, which the code map only has the other way around.
import ./code_map { CodeMap }
import ./piece { through_pointer }
import ./program { Callee }

// The callers are the nodes that name this one, in order and each just once.
pub data Node {
  function: u32,
  frame_words: Size,
  can_grow: Bool,
  is_taken: Bool,
  callers: List<u32> = [],
}

// A node is referred to by its position, even as a Callee. Frames of one size are together, so
// that a pass over the nodes reads each row of the costs in one stretch.
pub type CallGraph {
  pub readonly nodes: List<Node>,
  node_by_function: List<u32?>,
  pointer_callers: List<u32>,
}

pub fn CallGraph.new(map: CodeMap, functions: [u32]) -> CallGraph {
  var nodes = functions.map(function => Node.of(map, function))
  nodes.sort_by_int(node => node.frame_words)
  var node_by_function = List<u32?>.filled(map.function_count(), none)
  for position, node in nodes { node_by_function[node.function] = u32(position) }

  var pointer_callers = List<u32>()
  for position in 0..nodes.size {
    caller = u32(position)
    for callee in map.callees(nodes[position].function) {
      if callee == through_pointer {
        add_caller(edit pointer_callers, caller)
      } else if node_by_function[callee] is some(node) {
        add_caller(edit nodes[node].callers, caller)
      }
    }
  }

  CallGraph { nodes, node_by_function, pointer_callers }
}

fn add_caller(edit callers: List<u32>, caller: u32) {
  if callers.last() != caller { callers.push(caller) }
}

pub fn CallGraph.node_of(self, function: u32) -> u32? { @node_by_function[function] }

fn Node.of(map: CodeMap, function: u32) -> Node {
  Node {
    function,
    frame_words: map.frame_words(function),
    can_grow: map.can_grow(function),
    is_taken: map.can_reach(:pointer, function),
  }
}

// The nodes that have such a call.
pub fn CallGraph.callers(self, callee: Callee) -> [u32] {
  match callee {
    :named(node) => @nodes[node].callers
    :pointer => @pointer_callers
  }
}

pub fn CallGraph.names(self, caller: u32, callee: u32) -> Bool {
  callers = @nodes[callee].callers
  callers.get(callers.partition_point(each => each < caller)) == caller
}
