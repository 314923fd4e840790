// Finds where each function is, in an image and in memory, from the image's headers alone.
//
// A header can only be found from the one before it. So that all cores can help, each one guesses
// where the first header is in its part of the file, and a guess is used if the part before agrees.
import masks
import cpu/simd
import cpu/simd512
import ./image { magic }
import ./machine { code_start, stack_bottom }
import ./source { Source, map_jobs }

// The image breaks some rule. The plain loader, in program.stet, says which.
pub data Malformed {}

pub const size_bytes = 8
const first_header = 12

// Functions are decoded in pieces of this many.
pub const piece_functions = 256

// A function takes at least an `enter` and a `ret`.
pub const min_code_bytes = 6

// Room is made for functions of this size, and more if they're smaller.
const usual_record_bytes = 128

const block_bytes = 128
const page_bytes = 1024

pub type Layout {
  pub readonly function_count: Size,

  // The address of each function, and then the end of the code.
  starts: List<u32>,

  // These say which function has the last byte of each block, and the first byte of each page.
  blocks: List<u32>,
  pages: List<u32>,

  // Where each piece starts in the image, and then where the image ends.
  pub readonly piece_offsets: List<Size>,
}

pub fn Layout.read(file: Source, part_bytes: Size = 1 << 16) -> Layout {
  require 0 < part_bytes < 1 << 32

  if file.size() <= first_header { fail Malformed {} }
  top = file.read(0, first_header)
  if not top.starts_with(magic) { fail Malformed {} }

  guesses = map_jobs(file.size().ceil_div(part_bytes), job => {
    Window(file, job * part_bytes, part_bytes).guess_part()
  })

  var starts = List<u32>(), piece_offsets = List<Size>()
  var offset: Size = first_header, address: Size = code_start
  starts.reserve_exact(guesses.sum(guess => guess?.headers.size else 0) + 1)
  for job, guess in take guesses {
    part_start = job * part_bytes
    if offset >= part_start + part_bytes { continue }
    part = match take guess {
      some(found) if found.first == offset => found
      else => Window(file, part_start, part_bytes).part_from(offset)
    }

    for header in part.headers {
      if starts.size % piece_functions == 0 { piece_offsets.push(part_start + header.offset) }
      starts.push(u32(address))
      address += header.code_size
      if address > stack_bottom or header.code_size < min_code_bytes { fail Malformed {} }
    }

    offset = part.end
  }

  function_count = starts.size
  if top.load_le64(magic.size) != function_count { fail Malformed {} }
  piece_offsets.push(offset)
  starts.push(u32(address))
  Layout {
    function_count,
    blocks: index_blocks(starts),
    pages: index_pages(starts),
    starts,
    piece_offsets,
  }
}

// One more than the last function gives the end of the code.
pub inline fn Layout.start(self, function: Size) -> u32 { @starts[function] }

// The start of each of these functions, and the end of the last.
pub inline fn Layout.starts_of(self, first: Size, end: Size) -> [u32] { @starts[first..=end] }

pub inline fn Layout.code_end(self) -> u32 { @start(@function_count) }

// Returns the function that has the byte at this address.
pub inline fn Layout.function_at(self, address: u32) -> u32? {
  if code_start <= address < @code_end() { @function_with(address) } else { none }
}

// The same, for an address that's known to be in the code.
pub inline fn Layout.function_with(self, address: u32) -> u32 {
  offset = address - code_start
  block = @blocks[offset / block_bytes]
  var function = function_in(block, offset, @pages[offset / page_bytes])
  if is_crowded(block) {
    while @starts[function] > address { function -= 1 }
  }

  function
}

const lanes = 16

// The same, for many addresses at once.
pub simd fn Layout.functions_with(self, addresses: [u32]) -> List<u32> {
  simd.enable_gathers()
  simd512.enable()

  (blocks, pages) = (@blocks[..], @pages[..])
  whole = addresses.size / lanes * lanes
  var functions = List.filled(addresses.size, u32(0))
  for first in 0..whole by lanes {
    given = addresses[first..first + lanes]
    edit row = functions[first..first + lanes]
    var offsets = [u32(0); lanes], bits = [u32(0); lanes], found = [u32(0); lanes]
    for k in 0..lanes { offsets[k] = given[k] -% code_start }
    for k in 0..lanes { bits[k] = blocks[offsets[k] / block_bytes] }
    for k in 0..lanes { found[k] = pages[offsets[k] / page_bytes] }
    for k in 0..lanes { row[k] = function_in(bits[k], offsets[k], found[k]) }

    var hard = u64(masks.bitmask_x16(k => is_crowded(bits[k])))
    while hard != 0 {
      k = masks.first_set_bit(hard)
      row[k] = @function_with(given[k])
      hard = masks.clear_first_set_bit(hard)
    }
  }

  for k in whole..addresses.size { functions[k] = @function_with(addresses[k]) }
  functions
}

pub const no_function: u32 = 0xffff_ffff

// Replaces each address with the function that starts there, or else with `no_function`. Returns
// how many had none, apart from those that were `no_function` already.
pub simd fn Layout.find_starts(self, edit addresses: [u32]) -> Size {
  simd.enable_gathers()
  simd512.enable()

  (blocks, pages) = (@blocks[..], @pages[..])
  last_offset = @code_end() - 1 - code_start
  whole = addresses.size / lanes * lanes
  var missing: Size = 0
  for first in 0..whole by lanes {
    edit row = addresses[first..first + lanes]
    var offsets = [u32(0); lanes], bits = [u32(0); lanes], found = [u32(0); lanes]

    // No function starts at the last byte, so that stands for any address outside the code.
    for k in 0..lanes { offsets[k] = min(row[k] -% code_start, last_offset) }
    for k in 0..lanes { bits[k] = blocks[offsets[k] / block_bytes] }
    for k in 0..lanes { found[k] = pages[offsets[k] / page_bytes] }
    var hard =
      u64(masks.bitmask_x16(k => (row[k] != no_function) & (not starts_in(bits[k], offsets[k]))))
    for k in 0..lanes {
      function = function_in(bits[k], offsets[k], found[k])
      row[k] = if starts_in(bits[k], offsets[k]) { function } else { row[k] }
    }

    // These are in crowded blocks, or aren't functions.
    while hard != 0 {
      missing += @find_start(edit row[masks.first_set_bit(hard)])
      hard = masks.clear_first_set_bit(hard)
    }
  }

  for edit address in addresses[whole..] { missing += @find_start(edit address) }
  missing
}

inline fn Layout.find_start(self, edit address: u32) -> Size {
  if address == no_function { return 0 }
  function = @function_at(address) else no_function
  is_start = function != no_function and @starts[function] == address
  address = if is_start { function } else { no_function }
  Int(not is_start)
}

// A block's word has the low byte of the number of its last function, which is enough to find that
// within a page. The next bytes are the marks of the last three functions to start in the block,
// latest first, or else 0.
inline fn mark(offset: u32) -> u32 { block_bytes | (offset % block_bytes) }
inline fn latest(block: u32) -> u32 { (block >> 8) & 0xff }
inline fn second_latest(block: u32) -> u32 { (block >> 16) & 0xff }
inline fn is_crowded(block: u32) -> Bool { block >> 24 != 0 }

inline fn starts_in(block: u32, offset: u32) -> Bool {
  (latest(block) == mark(offset)) | (second_latest(block) == mark(offset))
}

// In a crowded block, this may be too high.
inline fn function_in(block: u32, offset: u32, first_in_page: u32) -> u32 {
  last = first_in_page +% ((block -% first_in_page) & 0xff)
  last -% u32(latest(block) > mark(offset)) -% u32(second_latest(block) > mark(offset))
}

// Each function writes more blocks than it has, and the next one writes over those.
simd fn index_blocks(starts: [u32]) -> List<u32> {
  stride = 8
  block_count = Int(starts[starts.size - 1] - code_start).ceil_div(block_bytes)
  var blocks = List.filled(block_count + stride, u32(0)), previous = -1, marks: u32 = 0
  for function in 0..starts.size - 1 {
    (offset, end) = (starts[function] - code_start, Int(starts[function + 1] - code_start))
    (first, low_byte) = (Int(offset / block_bytes), u32(function % 256))
    var next = first
    loop {
      edit row = blocks[next..next + stride]
      for k in 0..stride { row[k] = low_byte }
      next += stride
      if next * block_bytes >= end { break }
    }

    marks = ((marks * u32(first == previous)) | mark(offset)) <<% 8
    blocks[first] = marks | low_byte
    previous = first
  }

  blocks.truncate(block_count)
  blocks
}

fn index_pages(starts: [u32]) -> List<u32> {
  page_count = Int(starts[starts.size - 1] - code_start).ceil_div(page_bytes)
  var pages = List.filled(page_count + 1, u32(0)), highest: u32 = 0
  for function, start in starts[..starts.size - 1] {
    pages[(start - code_start + page_bytes - 1) / page_bytes] = u32(function)
  }

  for edit function in pages {
    highest = max(highest, function)
    function = highest
  }

  pages
}

// The offset is from the start of the header's window.
data Header { offset: u32, code_size: u32 }

// The headers in a window. `first` and `end` are the offsets in the image of the first of them, and
// of the one after the last.
data Part { first: Size, end: Size, headers: List<Header> }

type Window { file: read Source, start: Size, bytes: List<u8> }

fn Window.new(file: Source, start: Size, size: Size) -> Window {
  Window { file, start, bytes: file.read(start, min(size, file.size() - start)) }
}

// Looks for the size of a short name, and then a letter. Code never has those seven zeros and a
// letter, since a letter isn't an opcode and no operand is that long.
fn Window.guess_part(self) -> Part? {
  for at in 0..@bytes.size - size_bytes {
    initial = @bytes[at + size_bytes]
    if 0 < @bytes.load_le64(at) < 256 and (initial.is_letter() or initial == '_') {
      return @part_from(@start + at) catch Malformed(_) { none }
    }
  }

  none
}

fn Window.part_from(self, first: Size) -> Part {
  var headers = List<Header>(), offset = first
  headers.reserve_exact(@bytes.size / usual_record_bytes)
  while offset < @start + @bytes.size {
    name_end = @field_end(offset)
    end = @field_end(name_end)
    code_size = u32.of(end - name_end - size_bytes) else fail Malformed {}
    headers.push(Header { offset: u32(offset - @start), code_size })
    offset = end
  }

  Part { first, end: offset, headers: headers[..].list() }
}

// A field is a size, and then that many bytes.
inline fn Window.field_end(self, offset: Size) -> Size {
  room = Size.of(@file.size() - offset - size_bytes) else fail Malformed {}
  size = @bytes.le64(offset - @start) else @file.read(offset, size_bytes).load_le64(0)
  if size > room { fail Malformed {} }
  offset + size_bytes + Int(size)
}
