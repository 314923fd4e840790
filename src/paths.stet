// Lists the first few paths through a gap, however many there are.
//
// It always takes up the unfinished path that will come first once it's finished, which the costs
// say exactly. So it only visits the paths that it lists.
import ./call_graph { CallGraph }
import ./code_map { CodeMap }
import ./gap { Gap }
import ./machine { stack_bottom, word_size }
import ./path_costs { Costs, Need, Point, function_cost, no_path, pointer_cost }
import ./program { Callee }
import ./stack { Stack }

// The functions are innermost first. If it isn't exact, it fits if a frame grew.
pub data Path { functions: List<u32>, is_exact: Bool }

pub fn first_paths(map: CodeMap, stack: Stack, gap: Gap, count: Size) -> List<Path> {
  graph = CallGraph(map)
  var found = List<Path>()
  for need in [Need.exact, Need.growth.after(gap.inner?.can_grow == true)] {
    if found.size == count { break }

    // A path may fit both with a crash in `enter` and without one, and is only listed once.
    for stem in best_stems(graph, stack, gap, need, count) {
      functions = stem.nodes.map(node => graph.nodes[node].function)
      if found.size < count and found.all(path => path.functions != functions) {
        found.push(Path { functions, is_exact: need is :exact })
      }
    }
  }

  found
}

// The inner end of a path. The cost is that of the whole path, if it's finished in the best way.
data Stem {
  cost: u32,
  nodes: List<u32>,
  end: Point,
  next_best: Fork? = none,  // This gives the stem that has the next choice for the last node.
}

inline fn is_before(a: Stem, b: Stem) -> Bool {
  a.cost < b.cost or (a.cost == b.cost and a.nodes < b.nodes)
}

// The ways to go on from a point by one kind of call, leaving out the first few. `spent` is the
// cost so far, with that call.
data Fork { from: Point, callee: Callee, spent: u32, skipped: Size = 0 }

// The cost is that of the rest of the path, from this node on.
data Choice { cost: u32, node: u32 }

fn best_stems(graph: CallGraph, stack: Stack, gap: Gap, need: Need, count: Size) -> List<Stem> {
  (costs, words) = (Costs(graph, gap, need), gap.words())
  if gap.inner is some(inner) {
    var search = Search { graph, costs, count }
    search.branch([], Point { node: inner.function, words, need }, 0)
    return search.finish()
  }

  var entered = Search { graph, costs, count }, entering = Search { graph, costs, count }
  for position, node in graph.nodes {
    if costs.step(u32(position), words, need) is some(end) { entered.start(end) }

    // Its return address is all that it has.
    if words > 0 and stack.sp - (node.frame_words - 1) * word_size < stack_bottom {
      entering.start(Point { node: u32(position), words: words - 1, need })
    }
  }

  var stems = entered.finish() + entering.finish()
  stems.sort_with(is_before)
  stems
}

// Each stem and each choice leads to a path of its own, so only the best `count` of them matter.
type Search {
  graph: read CallGraph,
  costs: read Costs,
  count: Size,
  stems: List<Stem> = [],

  // Many paths may come to one point, and a function may have any number of callers.
  choices: Map<(Callee, Size, Need), List<Choice>> = Map(),
}

// Starts with the function that crashed.
fn Search.start(edit self, end: Point) {
  cost = function_cost + @costs.after(end)
  if cost < no_path {
    keep_best(edit @stems, Stem { cost, nodes: [end.node], end }, @count, is_before)
  }
}

fn Search.finish(edit self) -> List<Stem> {
  var finished = List<Stem>()
  while finished.size < @count and not @stems.is_empty() {
    stem = @stems.remove(0)
    if stem.next_best is some(fork) { @offer(stem.nodes[..stem.nodes.size - 1], fork) }
    @branch(stem.nodes, stem.end, stem.cost - @costs.after(stem.end))
    if @costs.can_end(stem.end) { finished.push(stem) }
  }

  finished
}

fn Search.branch(edit self, nodes: [u32], from: Point, spent: u32) {
  @offer(nodes, Fork { from, callee: :named(from.node), spent })
  if @graph.nodes[from.node].is_taken {
    @offer(nodes, Fork { from, callee: :pointer, spent: spent + pointer_cost })
  }
}

// Adds the stem with the fork's best choice, if it has any left.
fn Search.offer(edit self, nodes: [u32], fork: Fork) {
  Point { words, need, .. } = fork.from
  (graph, costs, count) = (@graph, @costs, @count)
  choices = @choices.get_or_insert_by(
    (fork.callee, words, need),
    () => best_choices(costs, graph.callers(fork.callee), words, need, count),
  )
  for rank in fork.skipped..choices.size {
    // A caller that also names the function is left to the other fork.
    Choice { cost, node } = choices[rank]
    if fork.callee is :pointer and graph.names(node, fork.from.node) { continue }

    stem = Stem {
      cost: fork.spent + cost,
      nodes: nodes + [node],
      end: costs.step(node, words, need) else panic("a choice has room for its frame"),
      next_best: Fork { ..fork, skipped: rank + 1 },
    }

    return keep_best(edit @stems, stem, count, is_before)
  }
}

fn best_choices(costs: Costs, nodes: [u32], words: Size, need: Need, count: Size) -> List<Choice> {
  var choices = List<Choice>()
  for node in nodes {
    cost = costs.through(node, words, need)
    if cost < no_path {
      keep_best(edit choices, Choice { cost, node }, count, (a, b) => a.cost < b.cost)
    }
  }

  choices
}

// Adds an item to a sorted list of at most `count`. It comes after those that it ties with.
inline fn keep_best<T>(edit best: List<T>, take item: T, count: Size, before: fn(T, T) -> Bool) {
  if best.size == count and not before(item, best[count - 1]) { return }
  best.insert(best.partition_point(each => not before(item, each)), item)
  best.truncate(count)
}
