// Finds where each function is, in an image and in memory, from the image's headers alone.
//
// A header can only be found from the one before it. So that all cores can help, each one guesses
// where the first header is in its part of the file, and a guess is used if the part before agrees.
import hint
import ./image { magic }
import ./machine { code_start, stack_bottom }
import ./source { Source, map_jobs }

// The image breaks some rule. The plain loader, in program.stet, says which.
pub data Malformed {}

pub const size_bytes = 8
const first_header = 12

// Functions are decoded in pieces of this many.
pub const piece_functions = 256

// A function takes at least an `enter` and a `ret`.
pub const min_code_bytes = 6

const block_bytes = 64
const page_bytes = 2048

pub type Layout {
  pub readonly function_count: Size,

  // The address of each function, and then the end of the code.
  starts: List<u32>,

  // These say which function has the last byte of each block, and the first byte of each page.
  blocks: List<Block>,
  pages: List<u32>,

  // Where each piece starts in the image, and then where the image ends.
  pub readonly piece_offsets: List<Size>,
}

pub fn Layout.read(file: Source, part_bytes: Size = 1 << 16) -> Layout {
  require 0 < part_bytes < 1 << 32

  if file.size() <= first_header { fail Malformed {} }
  top = file.read(0, first_header)
  if not top.starts_with(magic) { fail Malformed {} }

  guesses = map_jobs(file.size().ceil_div(part_bytes), job => {
    Window(file, job * part_bytes, part_bytes).guess_part()
  })

  var starts = List<u32>(), piece_offsets = List<Size>()
  var offset: Size = first_header, address: Size = code_start
  starts.reserve_exact(guesses.sum(guess => guess?.headers.size else 0) + 1)
  for job, guess in take guesses {
    part_start = job * part_bytes
    if offset >= part_start + part_bytes { continue }
    part = match take guess {
      some(found) if found.first == offset => found
      else => Window(file, part_start, part_bytes).part_from(offset)
    }

    for header in part.headers {
      if starts.size % piece_functions == 0 { piece_offsets.push(part_start + header.offset) }
      starts.push(u32(address))
      address += header.code_size
      if address > stack_bottom or header.code_size < min_code_bytes { fail Malformed {} }
    }

    offset = part.end
  }

  function_count = starts.size
  if top.load_le64(magic.size) != function_count { fail Malformed {} }
  piece_offsets.push(offset)
  starts.push(u32(address))
  Layout {
    function_count,
    blocks: index_blocks(starts),
    pages: index_pages(starts),
    starts,
    piece_offsets,
  }
}

// One more than the last function gives the end of the code.
pub inline fn Layout.start(self, function: Size) -> u32 { @starts[function] }

// The start of each of these functions, and the end of the last.
pub inline fn Layout.starts_of(self, first: Size, end: Size) -> [u32] { @starts[first..=end] }

pub inline fn Layout.code_end(self) -> u32 { @start(@function_count) }

// Returns the function that has the byte at this address.
pub inline fn Layout.function_at(self, address: u32) -> u32? {
  if not code_start <= address < @code_end() { return none }

  offset = address - code_start
  block = @blocks[offset / block_bytes]
  var function = block.function(@pages[offset / page_bytes]) - u32(block.starts_after(offset))
  while @starts[function] > address { function -= 1 }
  function
}

pub inline fn Layout.function_starting_at(self, address: u32) -> u32? {
  offset = address -% code_start
  block = try @blocks.get(offset / block_bytes)
  if block.starts_at(offset) { return block.function(@pages[offset / page_bytes]) }

  // Only a very short function shares its first block with the start of another.
  hint.cold_path()
  function = try @function_at(address)
  if @start(function) == address { function } else { none }
}

// The high 9 bits are the low bits of a function's number, which are enough within a page. The low
// 7 are 0 unless the function starts in the block, and then they're 64 more than its place there.
data Block { bits: u16 }

inline fn Block.inside(function: Size) -> Block { Block { bits: u16(function % 512 * 128) } }

inline fn Block.at_start(function: Size, offset: u32) -> Block {
  Block { bits: Block.inside(function).bits | start_bits(offset) }
}

inline fn start_bits(offset: u32) -> u16 { u16(block_bytes + offset % block_bytes) }
inline fn Block.starts_at(self, offset: u32) -> Bool { @bits % 128 == start_bits(offset) }
inline fn Block.starts_after(self, offset: u32) -> Bool { @bits % 128 > start_bits(offset) }

inline fn Block.function(self, first_in_page: u32) -> u32 {
  first_in_page + (u32(@bits / 128) -% first_in_page) % 512
}

// Each function writes more blocks than it has, and the next one writes over those.
simd fn index_blocks(starts: [u32]) -> List<Block> {
  stride = 16
  block_count = Int(starts[starts.size - 1] - code_start).ceil_div(block_bytes)
  var blocks = List.filled(block_count + stride, Block { bits: 0 })
  for function in 0..starts.size - 1 {
    offset = starts[function] - code_start
    for first in offset / block_bytes
        ..=(starts[function + 1] - 1 - code_start) / block_bytes by stride {
      edit row = blocks[first..first + stride]
      for k in 0..stride { row[k] = Block.inside(function) }
    }

    blocks[offset / block_bytes] = Block.at_start(function, offset)
  }

  blocks.truncate(block_count)
  blocks
}

fn index_pages(starts: [u32]) -> List<u32> {
  page_count = Int(starts[starts.size - 1] - code_start).ceil_div(page_bytes)
  var pages = List.filled(page_count + 1, u32(0)), latest: u32 = 0
  for function, start in starts[..starts.size - 1] {
    pages[(start - code_start + page_bytes - 1) / page_bytes] = u32(function)
  }

  for edit function in pages {
    latest = max(latest, function)
    function = latest
  }

  pages
}

// The offset is from the start of the header's window.
data Header { offset: u32, code_size: u32 }

// The headers in a window. `first` and `end` are the offsets in the image of the first of them, and
// of the one after the last.
data Part { first: Size, end: Size, headers: List<Header> }

type Window { file: read Source, start: Size, bytes: List<u8> }

fn Window.new(file: Source, start: Size, size: Size) -> Window {
  Window { file, start, bytes: file.read(start, min(size, file.size() - start)) }
}

// Looks for the size of a short name, and then a letter. Code never has those seven zeros and a
// letter, since a letter isn't an opcode and no operand is that long.
fn Window.guess_part(self) -> Part? {
  for at in 0..@bytes.size - size_bytes {
    initial = @bytes[at + size_bytes]
    if 0 < @bytes.load_le64(at) < 256 and (initial.is_letter() or initial == '_') {
      return @part_from(@start + at) catch Malformed(_) { none }
    }
  }

  none
}

fn Window.part_from(self, first: Size) -> Part {
  var headers = List<Header>(), offset = first
  while offset < @start + @bytes.size {
    name_end = @field_end(offset)
    end = @field_end(name_end)
    code_size = u32.of(end - name_end - size_bytes) else fail Malformed {}
    headers.push(Header { offset: u32(offset - @start), code_size })
    offset = end
  }

  Part { first, end: offset, headers }
}

// A field is a size, and then that many bytes.
inline fn Window.field_end(self, offset: Size) -> Size {
  room = Size.of(@file.size() - offset - size_bytes) else fail Malformed {}
  size = @bytes.le64(offset - @start) else @file.read(offset, size_bytes).load_le64(0)
  if size > room { fail Malformed {} }
  offset + size_bytes + Int(size)
}
