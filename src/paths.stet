// Lists the first few paths through a gap, however many there are.
//
// It always takes up the unfinished path that will come first once it's finished, which the costs
// say exactly. So it only visits the paths that it lists.
import ./call_graph { CallGraph }
import ./code_map { CodeMap }
import ./gap { Gap }
import ./path_costs { Costs, Need, Point, function_cost, no_path, pointer_cost }
import ./program { Callee }
import ./rules
import ./stack { Stack }

// The functions are innermost first. If it isn't exact, it fits if a frame grew.
pub data Path { functions: List<u32>, is_exact: Bool }

// The search isn't proved, so this panics if one of its paths would break the claim.
pub fn first_paths(map: CodeMap, stack: Stack, gap: Gap, count: Size) -> List<Path> {
  claim every path in result { rules.fills_gap(map, stack, gap, path) }

  found = find_paths(map, stack, gap, count)
  for path in found {
    if not is_valid(map, stack, gap, path) { panic("a path has to agree with the code") }
  }

  found
}

fn is_valid(map: CodeMap, stack: Stack, gap: Gap, path: Path) -> Bool {
  claim if result { rules.fills_gap(map, stack, gap, path) }

  functions = path.functions
  if functions.is_empty() or functions.any(each => each >= map.function_count()) { return false }
  if gap.inner is some(inner) and not map.can_call(functions[0], inner.function) { return false }
  for i in 1..functions.size {
    if not map.can_call(functions[i], functions[i - 1]) { return false }
  }

  if not map.can_reach(gap.outer.callee, functions[functions.size - 1]) { return false }

  (first, rest) = (functions[0], functions[1..])
  left = gap.words() - rest.sum(function => map.frame_words(function))
  others_can_grow = gap.inner?.can_grow == true or rest.any(function => map.can_grow(function))
  size = map.frame_words(first)
  may_be_entering = gap.inner is none and stack.overflows_in_enter(size)
  if path.is_exact { return left == size or (may_be_entering and left == 1) }
  (left > size and (others_can_grow or map.can_grow(first)))
    or (may_be_entering and left > 1 and others_can_grow)
}

fn find_paths(map: CodeMap, stack: Stack, gap: Gap, count: Size) -> List<Path> {
  graph = CallGraph.around(map, gap)
  var found = List<Path>()
  for need in [Need.exact, Need.growth.after(gap.inner?.can_grow == true)] {
    if found.size == count { break }

    // A path may fit both with a crash in `enter` and without one, and is only listed once.
    for stem in best_stems(graph, stack, gap, need, count) {
      functions = stem.functions
      if found.size < count and found.all(path => path.functions != functions) {
        found.push(Path { functions, is_exact: need is :exact })
      }
    }
  }

  found
}

// The inner end of a path. The cost is that of the whole path, if it's finished in the best way.
data Stem {
  cost: u32,
  functions: List<u32>,
  end: Point,
  next_best: Fork? = none,  // This gives the stem that has the next choice for the last function.
}

inline fn is_before(a: Stem, b: Stem) -> Bool {
  a.cost < b.cost or (a.cost == b.cost and a.functions < b.functions)
}

// The ways to go on from a point by one kind of call, leaving out the first few. `spent` is the
// cost so far, with that call.
data Fork { from: Point, callee: Callee, spent: u32, skipped: Size = 0 }

// The cost is that of the rest of the path, from this node on.
data Choice { cost: u32, function: u32, node: u32 }

fn best_stems(graph: CallGraph, stack: Stack, gap: Gap, need: Need, count: Size) -> List<Stem> {
  (costs, words) = (Costs(graph, gap, need), gap.words())
  if gap.inner is some(inner) {
    node = graph.node_of(inner.function) else panic("the graph has the inner frame")
    var search = Search { graph, costs, count }
    search.branch([], Point { node, words, need }, 0)
    return search.finish()
  }

  var entered = Search { graph, costs, count }, entering = Search { graph, costs, count }
  for position, node in graph.nodes {
    if costs.step(u32(position), words, need) is some(end) { entered.start(end) }

    // A function that crashed in its `enter` has only its return address.
    if words > 0 and stack.overflows_in_enter(node.frame_words) {
      entering.start(Point { node: u32(position), words: words - 1, need })
    }
  }

  var stems = entered.finish() + entering.finish()
  stems.sort_with(is_before)
  stems
}

// Each stem and each choice leads to a path of its own, so only the best `count` of them matter.
type Search {
  graph: read CallGraph,
  costs: read Costs,
  count: Size,
  stems: List<Stem> = [],

  // Many paths may come to one point, and a function may have any number of callers.
  choices: Map<(Callee, Size, Need), List<Choice>> = Map(),
}

// Starts with the function that crashed.
fn Search.start(edit self, end: Point) {
  cost = function_cost + @costs.after(end)
  if cost < no_path {
    stem = Stem { cost, functions: [@graph.nodes[end.node].function], end }
    keep_best(edit @stems, stem, @count, is_before)
  }
}

fn Search.finish(edit self) -> List<Stem> {
  var finished = List<Stem>()
  while finished.size < @count and not @stems.is_empty() {
    stem = @stems.remove(0)
    if stem.next_best is some(fork) { @offer(stem.functions[..stem.functions.size - 1], fork) }
    @branch(stem.functions, stem.end, stem.cost - @costs.after(stem.end))
    if @costs.can_end(stem.end) { finished.push(stem) }
  }

  finished
}

fn Search.branch(edit self, functions: [u32], from: Point, spent: u32) {
  @offer(functions, Fork { from, callee: :named(from.node), spent })
  if @graph.nodes[from.node].is_taken {
    @offer(functions, Fork { from, callee: :pointer, spent: spent + pointer_cost })
  }
}

// Adds the stem with the fork's best choice, if it has any left.
fn Search.offer(edit self, functions: [u32], fork: Fork) {
  Point { words, need, .. } = fork.from
  (graph, costs, count) = (@graph, @costs, @count)
  choices = @choices.get_or_insert_by(
    (fork.callee, words, need),
    () => best_choices(graph, costs, fork, count),
  )
  for rank in fork.skipped..choices.size {
    // A caller that also names the function is left to the other fork.
    Choice { cost, function, node } = choices[rank]
    if fork.callee is :pointer and graph.names(node, fork.from.node) { continue }

    stem = Stem {
      cost: fork.spent + cost,
      functions: functions + [function],
      end: costs.step(node, words, need) else panic("a choice has room for its frame"),
      next_best: Fork { ..fork, skipped: rank + 1 },
    }

    return keep_best(edit @stems, stem, count, is_before)
  }
}

fn best_choices(graph: CallGraph, costs: Costs, fork: Fork, count: Size) -> List<Choice> {
  var choices = List<Choice>()
  for node in graph.callers(fork.callee) {
    cost = costs.through(node, fork.from.words, fork.from.need)
    if cost < no_path {
      choice = Choice { cost, function: graph.nodes[node].function, node }
      keep_best(edit choices, choice, count, (a, b) => (a.cost, a.function) < (b.cost, b.function))
    }
  }

  choices
}

// Adds an item to a sorted list of at most `count`.
inline fn keep_best<T>(edit best: List<T>, take item: T, count: Size, before: fn(T, T) -> Bool) {
  if best.size == count and not before(item, best[count - 1]) { return }
  best.insert(best.partition_point(each => not before(item, each)), item)
  best.truncate(count)
}
