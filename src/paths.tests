import random { Rng }
import ./assembler { assemble }
import ./inputs
import ./link { Inner, Outer }
import ./plain/paths as plain
import ./program { Program }

// Small frames and many calls give many paths and many ties.
fn any_program(edit rng: Rng) -> Program {
  (count, max_calls, max_locals) = (rng.between(1, 7), rng.between(1, 6), rng.between(0, 4))
  var source = ""
  for function in 0..count {
    source.add(
      "fn f{function}\nenter {if rng.chance(0.1) { 50 } else { rng.between(0, max_locals) }}\n"
    )
    for _ in 0..rng.between(0, max_calls) { source.add("call f{rng.below(count)}\n") }
    if rng.chance(0.2) { source.add("grow r0\n") }
    if rng.chance(0.4) { source.add("set r0 f{function}\n") }
    source.add(if rng.chance(0.4) { "callr r0\nret\n" } else { "ret\n" })
  }

  program.load(assemble(source))
}

// Many of these are so near the end of the stack that some `enter` would overflow it.
fn any_gap(edit rng: Rng, loaded: Program) -> plain.Gap {
  function = u32(rng.below(loaded.functions.size))
  inner: u32? = if rng.chance(0.5) { function } else { none }
  plain.Gap {
    inner,
    inner_can_grow: inner is not none and loaded.functions[function].can_grow and rng.chance(0.8),
    words: rng.below(24),
    callee: if rng.chance(0.3) { :pointer } else { :named(u32(rng.below(loaded.functions.size))) },
    sp: 0x7f00_0000 + 4 * rng.below(if rng.chance(0.6) { 6 } else { 100 }),
  }
}

fn gap_of(asked: plain.Gap) -> Gap {
  inner = asked.inner.map(function => {
    Inner { function, return_slot: 0, can_grow: asked.inner_can_grow, linked_slot: none }
  })

  Gap { inner, outer: Outer { slot: asked.words - Int(inner is none), callee: asked.callee } }
}

fn paths_through(map: CodeMap, asked: plain.Gap, count: Size) -> List<plain.Path> {
  first_paths(map, Stack(4, u32(asked.sp)), gap_of(asked), count)
    .map(path => plain.Path { functions: path.functions, is_exact: path.is_exact })
}

test "the paths and their order are the plain version's" (seed: u32) {
  var rng = random.new(seed)
  loaded = any_program(edit rng)
  map = inputs.map_of(loaded)
  for _ in 0..20 {
    gap = any_gap(edit rng, loaded)
    if gap.inner is none and gap.words == 0 { continue }  // The outer end has a word of its own.
    count = rng.between(1, if rng.chance(0.5) { 3 } else { 40 })
    expect paths_through(map, gap, count) == plain.first_paths(loaded, gap, count)
  }
}

test "of 2 to the power of 511 paths, the first count up in binary" {
  source = "fn a\nenter 0\ncall a\ncall b\nret\nfn b\nenter 0\ncall a\ncall b\nret"
  map = inputs.map_of(program.load(assemble(source)))
  gap = plain.Gap {
    inner: 1,
    inner_can_grow: false,
    words: 1024,
    callee: :named(0),
    sp: 0x7fff_0000,
  }

  found = paths_through(map, gap, 256)
  expect found.map(path => path.functions.map(function => "{function}").join(""))
    == List.filled_by(256, number => (2 * number).to_radix(2, 512))
  expect paths_through(map, plain.Gap { ..gap, words: 1023 }, 256) == []
}

test "the check passes just the paths that the plain version has" (seed: u32) {
  var rng = random.new(seed)
  loaded = any_program(edit rng)
  map = inputs.map_of(loaded)
  asked = plain.Gap { ..any_gap(edit rng, loaded), words: rng.between(1, 9) }
  all = plain.first_paths(loaded, asked, 100_000)
  for _ in 0..100 {
    functions = List.filled_by(rng.below(4), _ => u32(rng.below(loaded.functions.size)))
    passes = [true, false].filter(
      is_exact => is_valid(map, Stack(4, u32(asked.sp)), gap_of(asked), Path {
        functions,
        is_exact,
      })
    )
    expect passes.first() == all.first_where(path => path.functions == functions)?.is_exact
  }
}

// With a crash in `enter`, `f < f` takes 3 words. It takes 4 without one.
test "a path that fits in two ways is listed once, as exact if it can be" {
  map = inputs.map_of(program.load(assemble("fn f\nenter 0\ngrow r0\ncall f\nret")))
  gap = plain.Gap {
    inner: none,
    inner_can_grow: false,
    words: 5,
    callee: :named(0),
    sp: 0x7f00_0000,
  }

  expect paths_through(map, gap, 9) == [
    plain.Path { functions: [0, 0, 0], is_exact: true },
    plain.Path { functions: [0], is_exact: false },
    plain.Path { functions: [0, 0], is_exact: false },
  ]
  expect paths_through(map, plain.Gap { ..gap, words: 4 }, 9) == [
    plain.Path { functions: [0, 0], is_exact: true },
    plain.Path { functions: [0], is_exact: false },
  ]
}
