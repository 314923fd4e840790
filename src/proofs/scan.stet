// Why the decoder's scan finds each call, jump, `grow` and `set` that matters, and nothing else.
part of decoder

spec type Kind = call_end | jump | other(top_byte: u8)

spec fn is_marked(code: [u8], marks: [u8], offset: Int, opcode: u8) -> Bool {
  0 <= offset < min(code.size, marks.size) and marks[offset] == is_start and code[offset] == opcode
}

// Whether an offset belongs in the list of this kind.
spec fn is_wanted(kind: Kind, code: [u8], marks: [u8], offset: Int) -> Bool {
  is_instruction = 0 <= offset < min(code.size - 5, marks.size) and marks[offset] == is_start
  match kind {
    :call_end =>
      is_marked(code, marks, offset - 5, 0x04) or is_marked(code, marks, offset - 2, 0x05)
    :jump => is_instruction and 0x06 <= code[offset] <= 0x07
    :other(top_byte) => is_instruction
      and if code[offset] == 0x08 {
        code[offset + 5] <= top_byte and (code[offset + 4] != 0 or code[offset + 5] != 0)
      } else {
        0x01 <= code[offset] <= 0x02 or code[offset] > 0x0c
      }
  }
}

spec fn is_mask_of(kind: Kind, code: [u8], marks: [u8], at: Int, mask: u64) -> Bool {
  every o in at..at + 64 { has_bit(mask, o - at) == is_wanted(kind, code, marks, o) }
}

// Whether the mask has the ends of the calls that start before `at`, and don't end before it.
spec fn are_carried(code: [u8], marks: [u8], at: Int, mask: u64) -> Bool {
  opaque

  every k in 0..64 {
    has_bit(mask, k)
      == ((k < 5 and is_marked(code, marks, at + k - 5, 0x04))
        or (k < 2 and is_marked(code, marks, at + k - 2, 0x05)))
  }
}

// Whether room[..count] has just the offsets of this kind in from..end, in order.
spec fn lists(
  kind: Kind,
  code: [u8],
  marks: [u8],
  room: [u32],
  count: Int,
  from: Int,
  end: Int,
) -> Bool {
  0 <= count <= min(room.size, end - from)
    and (every i in 0..count { from <= room[i] < end })
    and has_just(kind, code, marks, room, count, from, end)
}

spec fn has_just(
  kind: Kind,
  code: [u8],
  marks: [u8],
  room: [u32],
  count: Int,
  from: Int,
  end: Int,
) -> Bool {
  opaque

  count <= room.size
    and (every i in 0..count { is_wanted(kind, code, marks, room[i]) })
    and (every j in 0..count {
      every i in 0..j { room[i] < room[j] }
    })
    and every o in from..end {
      if is_wanted(kind, code, marks, o) {
        any i in 0..count { room[i] == o }
      }
    }
}

// What one of a Found's lists is meant to have.
spec data Listing { kind: Kind, code: List<u8>, marks: List<u8>, from: Int }

spec fn Listing.is_in(self, room: [u32], count: Int, end: Int) -> Bool {
  lists(@kind, @code, @marks, room, count, @from, end)
}

spec fn Found.has_room(self) -> Bool {
  @call_ends.room.size == batch_room
    and @jumps.room.size == batch_room
    and @others.room.size == batch_room
}

spec fn Found.lists(self, code: [u8], marks: [u8], top_byte: u8, from: Int, end: Int) -> Bool {
  lists(:call_end, code, marks, @call_ends.room, @call_ends.count, from, end)
    and lists(:jump, code, marks, @jumps.room, @jumps.count, from, end)
    and lists(:other(top_byte), code, marks, @others.room, @others.count, from, end)
}

// Whether each of the first pages after `from` has the number of calls that have ended by its end.
spec fn are_counts(
  counts: [u32],
  pages: Int,
  ends: [u32],
  count: Int,
  from: Int,
  before: Int,
) -> Bool {
  pages <= counts.size and count <= ends.size and every p in 0..pages {
    0 <= counts[p] - before <= count and every i in 0..count {
      (before + i < counts[p]) == (ends[i] < from + (p + 1) * page_bytes)
    }
  }
}

// Whether a call ends here, whose target is this address, or else `through_pointer`.
spec fn is_call_to(code: [u8], end: Int, target: u32) -> Bool {
  end < code.size - padding
    and if target == through_pointer {
      walk.has_op(code, end - 2, 0x05)
    } else {
      walk.has_op(code, end - 5, 0x04)
        and target == min(code.load_le32(end - 4), through_pointer - 1)
    }
}

spec fn is_placed(code: [u8], layout: Layout, start: Int) -> Bool {
  layout.is_in_code(start) and layout.is_in_code(start + code.size - padding - 1)
}

spec fn Calls.have_targets(self, code: [u8]) -> Bool {
  @count == @ends.size
    and @count <= @targets.size
    and every i in 0..@count { is_call_to(code, @ends[i], @targets[i]) }
}

// Whether they're real calls that end in the first pages, and the tables for those pages find them.
spec fn Calls.are_found(self, code: [u8], pages: Int) -> Bool {
  @have_targets(code)
    and @count <= pages * page_bytes
    and @count + search_width <= @places.size
    and pages < @before_page.size
    and piece.rise(@ends)
    and (every i in 0..@count {
      @ends[i] < pages * page_bytes and @places[i] == @ends[i] % page_bytes
    })
    and every p in 0..pages + 1 { piece.is_rank(@ends, p * page_bytes, @before_page[p]) }
}

pub spec fn are_callees(code: [u8], ends: [u32], callees: [u32], layout: Layout) -> Bool {
  callees.size == ends.size and every i in 0..ends.size {
    if callees[i] == through_pointer {
      walk.has_op(code, ends[i] - 2, 0x05)
    } else {
      walk.has_op(code, ends[i] - 5, 0x04)
        and callees[i] < layout.function_count
        and meaning.has_word(code, ends[i] - 4, layout.starts[callees[i]])
    }
  }
}

pub spec fn sets(code: [u8], offset: Int, operand: u32) -> Bool {
  walk.has_op(code, offset, 0x08) and meaning.has_word(code, offset + 2, operand)
}

// Whether the code below `end` has only known opcodes, just these `grow`s, and a `set` of each
// operand.
pub spec fn are_rare(code: [u8], end: Int, grows_at: [u32], operands: [u32]) -> Bool {
  walk.has_known_opcodes(code, end)
    and grows_at.size + operands.size <= end
    and (every offset in grows_at { offset < end and walk.has_op(code, offset, 0x02) })
    and (every o in 0..end {
      if walk.has_op(code, o, 0x02) {
        any offset in grows_at { offset == o }
      }
    })
    and every operand in operands {
      any o in 0..end { sets(code, o, operand) }
    }
}

// Whether all that a piece says is true of its code, and that code is what its records hold.
pub spec fn is_decoded(decoded: Piece, layout: Layout, number: Int) -> Bool {
  opaque

  first = number * piece_functions
  if not 0 <= first < layout.function_count { return false }
  count = min(piece_functions, layout.function_count - first)
  starts = layout.starts[first..first + count + 1]
  (code, size) = (decoded.code, starts[count] - starts[0])
  decoded.start == starts[0]
    and decoded.has_names(count)
    and are_records(decoded.image, decoded.records, code, starts, count)
    and decoded.records[0] == 0
    and decoded.records[count] == decoded.image.size
    and are_locals(decoded.locals, code, starts, count)
    and walk.stops_at_each(code, starts)
    and are_rare(code, size, decoded.grows_at, decoded.operands)
    and decoded.is_indexed(size)
    and decoded.has_true_set()
    and are_callees(code, decoded.ends, decoded.callees, layout)
}

pub spec fn is_read_from(decoded: Piece, contents: [u8], layout: Layout, number: Int) -> Bool {
  opaque

  offsets = layout.piece_offsets
  0 <= number < offsets.size - 1
    and offsets[number] <= offsets[number + 1] <= contents.size
    and decoded.image == contents[offsets[number]..offsets[number + 1]]
}
