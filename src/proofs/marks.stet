// Why the decoder's code is the image's, and its marks are that code's instructions.
part of decoder

// Whether the first `count` functions have these records in `image`, and their code is in `code`.
pub spec fn are_records(
  image: [u8],
  records: [Size],
  code: [u8],
  starts: [u32],
  count: Int,
) -> Bool {
  0 <= count < starts.size and records.size == count + 1 and every i in 0..count {
    holds_code(
      image,
      records[i],
      records[i + 1],
      code,
      starts[i] - starts[0],
      starts[i + 1] - starts[0],
    )
  }
}

pub spec fn holds_code(
  image: [u8],
  at: Int,
  end: Int,
  code: [u8],
  code_start: Int,
  code_end: Int,
) -> Bool {
  opaque

  0 <= code_start <= code_end <= code.size and is_record(image, at, end, code[code_start..code_end])
}

// A record is the same wherever its bytes are, and so is its code.
pub proof fn record_moves(image: [u8], other: [u8], shift: Int, at: Int, end: Int, code: [u8]) {
  require is_record(image, at, end, code), 0 <= shift, end + shift <= other.size
  require every k in at..end { image[k] == other[k + shift] }
  claim is_record(other, at + shift, end + shift, code)
}

proof fn one_more_record(
  image: [u8],
  records: [Size],
  before: [u8],
  now: [u8],
  starts: [u32],
  count: Int,
  end: Size,
) {
  require are_starts(starts),
    count + 1 < starts.size,
    are_records(image, records, before, starts, count)

  spec code_start = starts[count] - starts[0]
  spec code_end = starts[count + 1] - starts[0]

  require now.size == before.size, image.size == now.size, code_end <= now.size
  require is_record(before, records[count], end, now[code_start..code_end])
  require every k in records[count]..before.size { before[k] == image[k] }
  require every k in 0..code_start { now[k] == before[k] }

  claim are_records(image, records + [end], now, starts, count + 1)
}

// Whether the first `count` functions start with an `enter` of these operands.
pub spec fn are_locals(locals: [u32], code: [u8], starts: [u32], count: Int) -> Bool {
  count < starts.size and locals.size == count and every i in 0..count {
    entry = starts[i] - starts[0]
    0 <= entry <= code.size - 5 and code[entry] == 0x01 and code.load_le32(entry + 1) == locals[i]
  }
}

spec fn have_enters(code: [u8], starts: [u32]) -> Bool {
  every i in 0..starts.size - 1 { code.get(starts[i] - starts[0]) == 0x01 }
}

spec fn is_padded(code: [u8], marks: [u8], starts: [u32]) -> Bool {
  are_starts(starts)
    and marks.size == code.size
    and code.size == starts[starts.size - 1] - starts[0] + padding
}

// Whether the walk through from..end has got to `at`, and marked each instruction on its way.
spec fn is_walked(code: [u8], marks: [u8], from: Int, at: Int, end: Int) -> Bool {
  0 <= from <= at
    and end <= marks.size < 1 << 32
    and is_reached(code, from, at)
    and every o in from..end {
      if o < at {
        (marks[o] == is_start) == is_reached(code, from, o)
      } else {
        marks[o] == step_at(code, o)
      }
    }
}

spec fn is_stretch_marked(code: [u8], marks: [u8], from: Int, end: Int) -> Bool {
  0 <= from
    and end <= marks.size
    and every o in from..end { (marks[o] == is_start) == is_reached(code, from, o) }
}

// Whether each mark is right, as long as the functions before it end where they should.
spec fn are_stretches_marked(code: [u8], marks: [u8], starts: [u32]) -> Bool {
  every o in 0..marks.size - padding {
    (marks[o] == is_start) == is_reached(code, 0, o) or any j in 0..starts.size {
      starts[j] - starts[0] <= o and not is_reached(code, 0, starts[j] - starts[0])
    }
  }
}

proof fn stretches_join(code: [u8], marks: [u8], starts: [u32]) {
  require is_padded(code, marks, starts)

  spec a = starts[1 * (starts.size - 1) / 4] - starts[0]
  spec b = starts[2 * (starts.size - 1) / 4] - starts[0]
  spec c = starts[3 * (starts.size - 1) / 4] - starts[0]

  require is_stretch_marked(code, marks, 0, a), is_stretch_marked(code, marks, a, b)
  require is_stretch_marked(code, marks, b, c),
    is_stretch_marked(code, marks, c, code.size - padding)

  claim are_stretches_marked(code, marks, starts)

  if is_reached(code, 0, a) { walk.restarts(code, a, b) }
  if is_reached(code, 0, b) { walk.restarts(code, b, c) }
  if is_reached(code, 0, c) { walk.restarts(code, c, code.size) }
}

// Whether the marks are at instructions, and at all of those that aren't an `enter`.
spec fn are_marks(code: [u8], marks: [u8]) -> Bool {
  size = code.size - padding
  marks.size == code.size
    and 0 < size
    and code.size <= machine.stack_bottom
    and code[0] == 0x01
    and walk.stops_at(code, size)
    and every o in 0..marks.size {
      if o < size and is_reached(code, 0, o) {
        marks[o] == is_start or code[o] == 0x01
      } else {
        marks[o] != is_start
      }
    }
}

proof fn padding_changes_nothing(decoded: Piece, bytes: [u8], starts: [u32]) {
  spec count = starts.size - 1

  require are_starts(starts), decoded.code.size == starts[count] - starts[0] + padding
  require are_records(decoded.image, decoded.records, bytes, starts, count)
  require are_locals(decoded.locals, bytes, starts, count), starts[count] - starts[0] <= bytes.size
  require every k in 0..starts[count] - starts[0] { decoded.code[k] == bytes[k] }

  claim are_records(decoded.image, decoded.records, decoded.code, starts, count)
  claim are_locals(decoded.locals, decoded.code, starts, count)
}
