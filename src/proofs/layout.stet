// Why a Layout's index finds the right function, and why reading the headers can't panic.
part of layout

spec fn Window.is_valid(self) -> Bool {
  @bytes.size < 1 << 32 and @start + @bytes.size <= @file.size() <= max_image_bytes
}

// Whether the headers of a window start at `first`, rise, and are below `end`.
spec fn are_in_order(headers: [Header], start: Int, first: Int, end: Int) -> Bool {
  first == (if headers.size == 0 { end } else { start + headers[0].offset })
    and (every i in 0..headers.size { start + headers[i].offset < end })
    and every j in 0..headers.size {
      every i in 0..j { headers[i].offset <= headers[j].offset }
    }
}

spec fn Part.is_in_order(self, start: Int) -> Bool { are_in_order(@headers, start, @first, @end) }

spec fn Part.fills(self, start: Int, size: Int, image_size: Int) -> Bool {
  @is_in_order(start) and min(start + size, image_size) <= @end <= image_size
}

spec fn are_guesses(guesses: [Part?], part_bytes: Size, image_size: Size) -> Bool {
  part_bytes > 0
    and guesses.size == image_size.ceil_div(part_bytes)
    and every job, guess in guesses {
      if guess is some(part) { part.fills(job * part_bytes, part_bytes, image_size) }
    }
}

spec fn Part.offset_of(self, index: Int, start: Int) -> Int {
  if 0 <= index < @headers.size { start + @headers[index].offset } else { @end }
}

spec fn rise_to(offsets: [Size], limit: Int) -> Bool {
  every j in 0..offsets.size {
    offsets[j] <= limit and every i in 0..j { offsets[i] <= offsets[j] }
  }
}

spec fn Joined.is_valid(self) -> Bool { @is_valid_at(@offset) }

spec fn Joined.is_valid_at(self, offset: Int) -> Bool {
  @piece_offsets.size == (@starts.size + piece_functions - 1) / piece_functions
    and code_start + min_code_bytes * @starts.size <= @address <= stack_bottom
    and (if @starts.size == 0 {
      offset == first_header and @address == code_start
    } else {
      @piece_offsets[0] == first_header and @starts[0] == code_start
    })
    and rise_to(@piece_offsets, offset)
    and (every i in 0..@starts.size {
      code_start <= @starts[i] and @address - @starts[i] >= min_code_bytes * (@starts.size - i)
    })
    and every j in 0..@starts.size {
      every i in 0..j { @starts[j] - @starts[i] >= min_code_bytes * (j - i) }
    }
}

// An address that's left for later is unchanged, and any other is replaced with its function.
spec fn Layout.is_found_unless(
  self,
  is_left: Bool,
  address: u32,
  found: u32,
  missing: Int,
) -> Bool {
  if is_left { return found == address }
  @is_function_for(address, found)
    and (missing > 0 or found != no_function or address == no_function)
}

// The block in which a function starts.
spec fn block_of(starts: [u32], function: Int) -> Int {
  if 0 <= function < starts.size { (starts[function] - code_start) / block_bytes } else { -1 }
}

spec fn mark_of(starts: [u32], function: Int, block: Int) -> Int {
  claim 0 <= result < 256

  if not 0 <= function < starts.size { return 0 }
  place = starts[function] - code_start - block * block_bytes
  if 0 <= place < block_bytes { block_bytes + place } else { 0 }
}

// The high bytes of the word of a block whose last function is this one.
spec fn marks_of(starts: [u32], last: Int, block: Int) -> Int {
  0x100 * mark_of(starts, last, block)
    + 0x1_0000 * mark_of(starts, last - 1, block)
    + 0x100_0000 * mark_of(starts, last - 2, block)
}

// Whether, of the first `count` functions, this is the last to start in the block or below it.
spec fn is_last_in(starts: [u32], count: Int, function: Int, block: Int) -> Bool {
  end = code_start + (block + 1) * block_bytes
  0 <= function < count < starts.size
    and starts[function] < end
    and end - block_bytes < starts[count]
    and (function + 1 == count or starts[function + 1] >= end)
}

spec fn are_blocks_before(starts: [u32], blocks: [u32], count: Int) -> Bool {
  every b in 0..blocks.size {
    every f in 0..count {
      if is_last_in(starts, count, f, b) { blocks[b] == marks_of(starts, f, b) + f % 256 }
    }
  }
}

spec fn are_blocks(starts: [u32], blocks: [u32]) -> Bool {
  opaque

  starts.size > 0
    and code_start + blocks.size * block_bytes >= starts[starts.size - 1]
    and are_blocks_before(starts, blocks, starts.size - 1)
}

spec fn are_pages(starts: [u32], pages: [u32]) -> Bool {
  opaque

  starts.size > 0
    and code_start + (pages.size - 1) * page_bytes >= starts[starts.size - 1]
    and every p in 0..pages.size - 1 { owns(starts, pages[p], code_start + p * page_bytes) }
}

// Whether each page has the last of the first `count` functions to start at its first byte or less
// than a page before that, or else 0.
spec fn are_seeds(starts: [u32], pages: [u32], count: Int) -> Bool {
  count < starts.size and every p in 0..pages.size {
    first_byte = code_start + p * page_bytes
    (pages[p] == 0 or (pages[p] < count and starts[pages[p]] <= first_byte))
      and every f in 0..count {
        if first_byte - page_bytes < starts[f] <= first_byte { f <= pages[p] }
      }
  }
}

// The last of the first `count` functions to start below an address.
spec fn last_below(starts: [u32], count: Int, address: Int) -> Int {
  require 0 < count <= starts.size, starts[0] < address
  claim 0 <= result < count and starts[result] < address
  claim result + 1 == count or starts[result + 1] >= address
  decreases count

  if starts[count - 1] < address { count - 1 } else { last_below(starts, count - 1, address) }
}

proof fn index_is_right(layout: Layout, address: u32) {
  require layout.is_in_code(address)

  spec offset = u32(address - code_start)
  claim offset / block_bytes < layout.blocks.size and offset / page_bytes < layout.pages.size
  claim is_right_for(
    layout.starts,
    layout.blocks[offset / block_bytes],
    layout.pages[offset / page_bytes],
    offset,
  )

  (starts, b, p) = (layout.starts, offset / block_bytes, offset / page_bytes)
  (block, page) = (layout.blocks[b], layout.pages[p])
  last = last_below(starts, starts.size - 1, code_start + (b + 1) * block_bytes)
  word_is_right(starts, block, page, offset, last)
}

// What a block's word says of an offset in that block.
spec fn is_right_for(starts: [u32], block: u32, page: u32, offset: u32) -> Bool {
  (function, address) = (function_in(block, offset, page), code_start + offset)
  function < starts.size - 1
    and address < starts[function + 1]
    and (is_crowded(block) or starts[function] <= address)
    and (not starts_in(block, offset) or starts[function] == address)
}

proof fn word_is_right(starts: [u32], block: u32, page: u32, offset: u32, last: Int) {
  require are_starts(starts), starts[0] == code_start, code_start + offset < starts[starts.size - 1]
  require is_last_in(starts, starts.size - 1, last, offset / block_bytes)
  require block == marks_of(starts, last, offset / block_bytes) + last % 256
  require owns(starts, page, code_start + offset / page_bytes * page_bytes)
  claim is_right_for(starts, block, page, offset)

  // No page has room for 256 functions, so the low byte of a number is enough.
  prove page <= last < page + 256
}
