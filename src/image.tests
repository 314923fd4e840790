fn sample() -> List<Routine> {
  [Routine { name: "main", code: [1, 2, 3] }, Routine { name: "_f2", code: [] }]
}

test "the format, worked by hand" {
  one: [u8; 8] = [1, 0, 0, 0, 0, 0, 0, 0]
  expect encode([Routine { name: "f", code: ['x'] }]) == concat(["SSR1", one, one, "f", one, "x"])
}

test "an image reads back" (codes: List<List<u8>>) {
  routines = List.filled_by(codes.size, i => Routine { name: "f{i}", code: codes[i] })
  expect decode(encode(routines)) == routines
}

test "an image that's cut short or has extra bytes is refused" {
  bytes = encode(sample())
  for size in 0..magic.size { expect decode(bytes[..size]) fails Damaged.not_an_image }
  for size in magic.size..bytes.size { expect decode(bytes[..size]) fails Damaged.cut_short }
  expect decode(bytes + [0]) fails Damaged.not_an_image
}

test "a name can't hold an escape character or start with a digit" {
  var bytes = encode(sample())
  bytes[20] = each(0x1b, 0xff, '1')
  expect decode(bytes) fails Damaged.bad_name
}
