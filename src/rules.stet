// For proofs only: the rules in NOTES.md, said of a whole chain and the real code.
import ./chain { Frame, Origin }
import ./code_map { Call, CodeMap }
import ./gap { Gap }
import ./link { Outer }
import ./meaning
import ./paths { Path }
import ./program { Callee }
import ./stack { Stack }

// One frame of a chain. The crash comes before every word, so its slot is -1, and it has no call.
pub spec data Stop { slot: Int, address: u32, call: Call }

pub spec fn is_origin_of(stop: Stop, origin: Origin) -> Bool {
  match origin {
    :crash(_) => stop.slot == -1
    :word(slot, address) => stop.slot == slot and stop.address == address
  }
}

// Rule 1.
pub spec fn are_on_stack(stops: [Stop], dump: [u8]) -> Bool {
  every stop in stops {
    stop.slot == -1 or meaning.has_word(dump, 4 * stop.slot, stop.address)
  }
}

pub spec fn follow_real_calls(stops: [Stop], map: CodeMap) -> Bool {
  every stop in stops { stop.slot == -1 or map.is_real_call(stop.address, stop.call) }
}

// Rule 2.
pub spec fn are_in_order(stops: [Stop]) -> Bool {
  every i in 1..stops.size { stops[i - 1].slot < stops[i].slot }
}

// After the last frame comes the base, where the machine called the first function.
pub spec fn slot_at(stops: [Stop], stack: Stack, index: Int) -> Int {
  if 0 <= index < stops.size { stops[index].slot } else { (0x8000_0000 - stack.sp) / 4 - 1 }
}

pub spec fn callee_at(stops: [Stop], index: Int) -> Callee {
  if 0 <= index < stops.size { stops[index].call.callee } else { :named(0) }
}

pub spec fn leads_to(stops: [Stop], stack: Stack, index: Int, outer: Outer) -> Bool {
  outer.slot == slot_at(stops, stack, index) and outer.callee == callee_at(stops, index)
}

// Rule 3, for the frame at this index, which is in the function that has its return address.
pub spec fn has_honest_link(
  stops: [Stop],
  map: CodeMap,
  stack: Stack,
  index: Int,
  frame: Frame,
) -> Bool {
  leads_to(stops, stack, index + 1, frame.next)
    and agrees_with_code(map, frame)
    and if frame.origin is :word(_, address) {
      map.layout.owns(frame.function, address)
    } else {
      true
    }
}

pub spec fn agrees_with_code(map: CodeMap, frame: Frame) -> Bool {
  opaque

  Outer { slot, callee } = frame.next
  words = slot - if frame.origin is :word(own, _) { Int(own) } else { -1 }
  frame.function < map.function_count() and match frame.link {
    :gap(_) => true
    :supported(_) => map.can_reach(callee, frame.function) and can_span(map, frame, words)
    :bridged(guess) => callee == :named(guess)
      and guess < map.function_count()
      and map.has_call_to(guess, frame.function)
      and can_span(map, frame, words - map.frame_words(guess))
  }
}

spec fn can_span(map: CodeMap, frame: Frame, words: Int) -> Bool {
  function = frame.function
  if frame.origin is :crash(pc) and pc == map.start(function) { return words == 1 }
  words == map.frame_words(function)
    or (map.can_grow(function) and words > map.frame_words(function))
}

// Rule 4: whether the call above names this frame's function, which has just one size that fits.
pub spec fn is_forced(stop: Stop, map: CodeMap, slot_above: Int, callee: Callee) -> Bool {
  callee == :named(stop.call.caller)
    and map.has_fixed_frame(stop.call.caller, slot_above - stop.slot)
}

pub spec fn are_forced_by_base(stops: [Stop], map: CodeMap, stack: Stack, first: Int) -> Bool {
  every i in max(first, 0)..stops.size {
    is_forced(stops[i], map, slot_at(stops, stack, i + 1), callee_at(stops, i + 1))
  }
}

// Rule 9: whether the code allows each of the path's calls, and its frames fit the missing words.
pub spec fn fills_gap(map: CodeMap, stack: Stack, gap: Gap, path: Path) -> Bool {
  functions = path.functions
  functions.size > 0
    and (every function in functions { function < map.function_count() })
    and (if gap.inner is some(inner) {
      map.has_call_to(functions[0], inner.function)
    } else {
      true
    })
    and (every i in 1..functions.size { map.has_call_to(functions[i], functions[i - 1]) })
    and map.can_reach(gap.outer.callee, functions[functions.size - 1])
    and has_size_of_gap(map, stack, gap, path)
}

spec fn has_size_of_gap(map: CodeMap, stack: Stack, gap: Gap, path: Path) -> Bool {
  require path.functions.size > 0, every f in path.functions { f < map.function_count() }

  (first, rest) = (path.functions[0], path.functions[1..])
  (size, rest_size) = (map.frame_words(first), rest.sum(function => map.frame_words(function)))
  rest_can_grow = any function in rest { map.can_grow(function) }
  can_grow = rest_can_grow or map.can_grow(first)
  if gap.inner is some(inner) {
    missing = gap.outer.slot - inner.return_slot
    return fits(path, size + rest_size, missing, can_grow or inner.can_grow)
  }

  overflows = stack.sp - 4 * (size - 1) < 0x7f00_0000
  fits(path, size + rest_size, gap.outer.slot + 1, can_grow)
    or (overflows and fits(path, 1 + rest_size, gap.outer.slot + 1, rest_can_grow))
}

spec fn fits(path: Path, words: Int, missing: Int, can_grow: Bool) -> Bool {
  if path.is_exact { words == missing } else { words < missing and can_grow }
}
