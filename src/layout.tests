import random { Rng }
import ./image { Routine }

// Names are short and long, and the code is any bytes, which may look like a header.
fn any_routines(edit rng: Rng, count: Size) -> List<Routine> {
  lookalike = image.encode([Routine { name: "f", code: [1; 6] }])[first_header..].list()
  List.filled_by(count, _ => Routine {
    name: "f".repeat(1 + rng.below(if rng.chance(0.1) { 300 } else { 9 })),
    code: match rng.below(8) {
      0 => lookalike
      1 => rng.bytes(min_code_bytes + rng.below(1200))
      else => rng.bytes(min_code_bytes + rng.below(12))
    },
  })
}

test "the layout is the same however the image is divided" (seed: u32, part_bytes: u8) {
  var rng = random.new(seed)
  routines = any_routines(edit rng, 1 + rng.below(if rng.chance(0.2) { 600 } else { 30 }))
  bytes = image.encode(routines)
  layout = Layout.read(:memory(bytes), 20 + 4 * Int(part_bytes))

  var address: u32 = code_start, expected: List<u32> = [no_function]
  for function, routine in routines {
    expect layout.start(function) == address
    for offset in 0..routine.code.size {
      expect layout.function_at(address) == u32(function)
      expected.push(if offset == 0 { u32(function) } else { no_function })
      address += 1
    }
  }

  expected.push(no_function)
  var found = List.filled_by(expected.size, k => u32(code_start - 1 + k)) + [no_function]
  expect layout.find_starts(edit found) == expected.size - routines.size
  expect found == expected + [no_function]

  addresses = List.filled_by(address - code_start, k => u32(code_start + k))
  expect layout.functions_with(addresses) == addresses.map(each => layout.function_with(each))
  expect layout.function_at(code_start - 1) is none and layout.function_at(address) is none
  expect layout.piece_offsets == List.filled_by(routines.size.ceil_div(piece_functions) + 1, k => {
    Size(image.encode(routines.first_items(k * piece_functions)).size)
  })
}

test "an image that's cut short, has extra bytes or miscounts is refused" (seed: u32) {
  var rng = random.new(seed)
  var bytes = image.encode(any_routines(edit rng, 3))
  expect Layout.read(:memory(bytes[..rng.below(bytes.size)]), 40) fails Malformed {}
  expect Layout.read(:memory(bytes + rng.bytes(1 + rng.below(20))), 40) fails Malformed {}
  bytes[rng.below(first_header)] ^= 1
  expect Layout.read(:memory(bytes), 40) fails Malformed {}
}

test "a page can be full of the shortest functions" {
  routines = List.filled(1500, Routine { name: "f", code: [0; min_code_bytes] })
  layout = Layout.read(:memory(image.encode(routines)))
  for offset in 0..routines.size * min_code_bytes {
    expect layout.function_at(u32(code_start + offset)) == u32(offset / min_code_bytes)
  }
}
