// Who can call each function, which the code map only has the other way around.
import ./code_map { CodeMap }
import ./piece { through_pointer }
import ./program { Callee }

// The callers are the nodes that name this one, in order and each just once.
pub data Node {
  function: u32,
  frame_words: Size,
  can_grow: Bool,
  is_taken: Bool,
  callers: List<u32> = [],
}

// A node is referred to by its position, even as a Callee. They're in the order of the image.
pub type CallGraph { pub readonly nodes: List<Node>, pointer_callers: List<u32> }

pub fn CallGraph.new(map: CodeMap) -> CallGraph {
  var nodes = List.filled_by(map.function_count(), function => Node.of(map, u32(function)))
  var pointer_callers = List<u32>()
  for position in 0..nodes.size {
    caller = u32(position)
    for callee in map.callees(caller) {
      edit callers = if callee == through_pointer { pointer_callers } else { nodes[callee].callers }
      if callers.last() != caller { callers.push(caller) }
    }
  }

  CallGraph { nodes, pointer_callers }
}

fn Node.of(map: CodeMap, function: u32) -> Node {
  Node {
    function,
    frame_words: map.frame_words(function),
    can_grow: map.can_grow(function),
    is_taken: map.can_reach(:pointer, function),
  }
}

// The nodes that have such a call.
pub fn CallGraph.callers(self, callee: Callee) -> [u32] {
  match callee {
    :named(node) => @nodes[node].callers
    :pointer => @pointer_callers
  }
}

pub fn CallGraph.names(self, caller: u32, callee: u32) -> Bool {
  callers = @nodes[callee].callers
  callers.get(callers.partition_point(each => each < caller)) == caller
}
