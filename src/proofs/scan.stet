// Why the decoder's scan finds each call, jump, `grow` and `set` that matters, and nothing else.
part of decoder

spec type Kind = call_end | jump | other(top_byte: u8)

spec fn is_marked(code: [u8], marks: [u8], offset: Int, opcode: u8) -> Bool {
  0 <= offset < min(code.size, marks.size) and marks[offset] == is_start and code[offset] == opcode
}

// Whether an offset belongs in the list of this kind.
spec fn is_wanted(kind: Kind, code: [u8], marks: [u8], offset: Int) -> Bool {
  is_instruction = 0 <= offset < min(code.size - 5, marks.size) and marks[offset] == is_start
  match kind {
    :call_end =>
      is_marked(code, marks, offset - 5, 0x04) or is_marked(code, marks, offset - 2, 0x05)
    :jump => is_instruction and 0x06 <= code[offset] <= 0x07
    :other(top_byte) => is_instruction
      and if code[offset] == 0x08 {
        code[offset + 5] <= top_byte and (code[offset + 4] != 0 or code[offset + 5] != 0)
      } else {
        0x01 <= code[offset] <= 0x02 or code[offset] > 0x0c
      }
  }
}

spec fn is_mask_of(kind: Kind, code: [u8], marks: [u8], at: Int, mask: u64) -> Bool {
  every o in at..at + 64 { has_bit(mask, o - at) == is_wanted(kind, code, marks, o) }
}

// Whether the mask has the ends of the calls that start before `at`, and don't end before it.
spec fn are_carried(code: [u8], marks: [u8], at: Int, mask: u64) -> Bool {
  opaque

  every k in 0..64 {
    has_bit(mask, k)
      == ((k < 5 and is_marked(code, marks, at + k - 5, 0x04))
        or (k < 2 and is_marked(code, marks, at + k - 2, 0x05)))
  }
}

// Whether room[..count] has just the offsets of this kind in from..end, in order.
spec fn lists(
  kind: Kind,
  code: [u8],
  marks: [u8],
  room: [u32],
  count: Int,
  from: Int,
  end: Int,
) -> Bool {
  0 <= count <= min(room.size, end - from)
    and (every i in 0..count { from <= room[i] < end })
    and has_just(kind, code, marks, room, count, from, end)
}

spec fn has_just(
  kind: Kind,
  code: [u8],
  marks: [u8],
  room: [u32],
  count: Int,
  from: Int,
  end: Int,
) -> Bool {
  opaque

  count <= room.size
    and (every i in 0..count { is_wanted(kind, code, marks, room[i]) })
    and (every j in 0..count {
      every i in 0..j { room[i] < room[j] }
    })
    and every o in from..end {
      if is_wanted(kind, code, marks, o) {
        any i in 0..count { room[i] == o }
      }
    }
}

// What one of a Found's lists is meant to have.
spec data Listing { kind: Kind, code: List<u8>, marks: List<u8>, from: Int }

spec fn Listing.is_in(self, room: [u32], count: Int, end: Int) -> Bool {
  lists(@kind, @code, @marks, room, count, @from, end)
}

spec fn Found.has_room(self) -> Bool {
  @call_ends.room.size == batch_room
    and @jumps.room.size == batch_room
    and @others.room.size == batch_room
}

spec fn Found.lists(self, code: [u8], marks: [u8], top_byte: u8, from: Int, end: Int) -> Bool {
  lists(:call_end, code, marks, @call_ends.room, @call_ends.count, from, end)
    and lists(:jump, code, marks, @jumps.room, @jumps.count, from, end)
    and lists(:other(top_byte), code, marks, @others.room, @others.count, from, end)
}

// Whether each of the first pages after `from` has the number of calls that have ended by its end.
spec fn are_counts(
  counts: [u32],
  pages: Int,
  ends: [u32],
  count: Int,
  from: Int,
  before: Int,
) -> Bool {
  pages <= counts.size and count <= ends.size and every p in 0..pages {
    0 <= counts[p] - before <= count and every i in 0..count {
      (before + i < counts[p]) == (ends[i] < from + (p + 1) * page_bytes)
    }
  }
}

// Whether a call ends here, whose target is this address, or else `through_pointer`.
spec fn is_call_to(code: [u8], end: Int, target: u32) -> Bool {
  end < code.size - padding
    and if target == through_pointer {
      walk.has_op(code, end - 2, 0x05)
    } else {
      walk.has_op(code, end - 5, 0x04)
        and target == min(code.load_le32(end - 4), through_pointer - 1)
    }
}

proof fn call_ends_here(code: [u8], marks: [u8], end: Int) {
  require are_marks(code, marks), is_wanted(:call_end, code, marks, end)
  claim 4 <= end < code.size - padding
  claim if marks[end - 2] == is_start {
    walk.has_op(code, end - 2, 0x05)
  } else {
    walk.has_op(code, end - 5, 0x04)
  }

  walk.steps_over(code, 0, 0)
  walk.steps_over(code, 0, if is_marked(code, marks, end - 2, 0x05) { end - 2 } else { end - 5 })
}
