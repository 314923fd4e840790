// Why a chain's legs stand for one list of frames, which keeps the rules.
part of chain

// Whether the node is the crash, or some words that follow each other.
spec fn is_run(trail: Trail, node: u32) -> Bool {
  if node == crash_node { return true }
  span = trail.spans.get(node) else return false
  words = trail.blocks.get(span.block) else return false
  0 < span.size
    and span.first + span.size <= words.follows.size
    and every i in span.first + 1..span.first + span.size { words.follows[i] }
}

spec fn size_of(trail: Trail, node: u32) -> Int {
  if node == crash_node or node >= trail.spans.size { 1 } else { trail.spans[node].size }
}

spec fn stop_of(trail: Trail, node: u32, k: Int) -> Stop {
  crash = Stop { slot: -1, address: 0, call: Call { caller: 0, callee: :pointer } }
  if node == crash_node { return crash }
  span = trail.spans.get(node) else return crash
  words = trail.blocks.get(span.block) else return crash
  index = span.first + k
  if not 0 <= index < min(words.addresses.size, words.calls.size) { return crash }
  Stop { slot: words.slot_at(index), address: words.addresses[index], call: words.calls[index] }
}

spec fn stops_of(trail: Trail, node: u32) -> [Stop] {
  opaque

  claim result.size == size_of(trail, node)
  claim every k in 0..result.size { result[k] == stop_of(trail, node, k) }

  range_list(0, size_of(trail, node)).map(k => stop_of(trail, node, k))
}

spec fn index_of(legs: [Leg], stops: [Stop], leg: Int) -> Int {
  if 0 <= leg < legs.size { legs[leg].first_index } else { stops.size }
}

spec fn has_leg(trail: Trail, leg: Leg, stops: [Stop]) -> Bool {
  opaque

  end = leg.first_index + size_of(trail, leg.node)
  is_run(trail, leg.node) and end <= stops.size and every i in leg.first_index..end {
    stops[i] == stop_of(trail, leg.node, i - leg.first_index)
  }
}

spec fn are_laid_out(trail: Trail, legs: [Leg], stops: [Stop]) -> Bool {
  every l in 0..legs.size {
    has_leg(trail, legs[l], stops)
      and legs[l].first_index + size_of(trail, legs[l].node) == index_of(legs, stops, l + 1)
  }
}

spec fn force_each_other(stops: [Stop], map: CodeMap, first: Int, end: Int) -> Bool {
  0 <= first and end <= stops.size and every i in first..end - 1 {
    rules.is_forced(stops[i], map, stops[i + 1].slot, stops[i + 1].call.callee)
  }
}

// Whether each link inside a leg forces the frames at both of its ends.
spec fn are_runs_forced(trail: Trail, legs: [Leg], stops: [Stop], map: CodeMap) -> Bool {
  every leg in legs {
    force_each_other(stops, map, leg.first_index, leg.first_index + size_of(trail, leg.node))
  }
}

spec fn are_from(trail: Trail, stops: [Stop]) -> Bool {
  every dump: List<u8> {
    if every words in trail.blocks { words.are_in(dump) } { rules.are_on_stack(stops, dump) }
  }
}

spec fn are_sound(trail: Trail, legs: [Leg], stops: [Stop], map: CodeMap) -> Bool {
  are_laid_out(trail, legs, stops)
    and are_from(trail, stops)
    and rules.follow_real_calls(stops, map)
    and rules.are_in_order(stops)
    and are_runs_forced(trail, legs, stops, map)
}

proof fn run_is_sound(trail: Trail, map: CodeMap, node: u32) {
  require is_run(trail, node), every words in trail.blocks { words.are_true(map) }

  spec run = stops_of(trail, node)
  claim force_each_other(run, map, 0, run.size)
  claim rules.are_in_order(run)
  claim rules.follow_real_calls(run, map)
  claim are_from(trail, run)
}

proof fn one_more_leg(trail: Trail, legs: [Leg], stops: [Stop], map: CodeMap, leg: Leg) {
  require is_run(trail, leg.node), every words in trail.blocks { words.are_true(map) }
  require are_sound(trail, legs, stops, map), leg.first_index == stops.size
  require stops.size == 0 or stops[stops.size - 1].slot < stop_of(trail, leg.node, 0).slot

  spec all = stops + stops_of(trail, leg.node)
  claim are_sound(trail, legs + [leg], all, map)

  run_is_sound(trail, map, leg.node)
}

proof fn leg_is_forced(
  trail: Trail,
  legs: [Leg],
  stops: [Stop],
  map: CodeMap,
  stack: Stack,
  l: Int,
  first_call: Call,
  last_call: Call,
  outer: Outer,
) {
  require are_sound(trail, legs, stops, map), 0 <= l < legs.size, legs[l].node != crash_node

  spec first = stop_of(trail, legs[l].node, 0)
  spec last = stop_of(trail, legs[l].node, size_of(trail, legs[l].node) - 1)
  spec end = index_of(legs, stops, l + 1)

  require map.is_real_call(first.address, first_call), map.is_real_call(last.address, last_call)
  require rules.are_forced_by_base(stops, map, stack, end), rules.leads_to(stops, stack, end, outer)
  require rules.is_forced(Stop { ..last, call: last_call }, map, outer.slot, outer.callee)

  claim rules.are_forced_by_base(stops, map, stack, legs[l].first_index)
  claim stops.get(legs[l].first_index) == first and first.call == first_call

  prove has_leg(trail, legs[l], stops)
  code_map.call_is_unique(map, first.address, first.call, first_call)
}

spec fn Chain.is_place(self, index: Int, place: Place) -> Bool {
  @shows(index, :word(place.slot, place.address), place.is_guessed)
}

spec fn Chain.are_places(self, first: Int, places: [Place]) -> Bool {
  every k in 0..places.size { @is_place(first + k, places[k]) }
}

spec fn are_calls_of(map: CodeMap, places: [Place], calls: [Call]) -> Bool {
  calls.size == places.size
    and every i in 0..calls.size { map.is_real_call(places[i].address, calls[i]) }
}
