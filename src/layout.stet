// Finds where each function is, in an image and in memory, from the image's headers alone.
//
// A header can only be found from the one before it. So that all cores can help, each one guesses
// where the first header is in its part of the file, and a guess is used if the part before agrees.
part proofs/layout

import masks
import cpu/simd
import cpu/simd512
import ./image { magic }
import ./machine { code_start, stack_bottom }
import ./source { Source, map_jobs }

// The image breaks some rule. The plain loader, in program.stet, says which.
pub data Malformed {}

pub const size_bytes = 8
pub const first_header = 12

// No list could hold a piece of a larger image.
pub const max_image_bytes = 1 << 47

// Functions are decoded in pieces of this many.
pub const piece_functions = 256

// A function takes at least an `enter` and a `ret`.
pub const min_code_bytes = 6

// Room is made for functions of this size, and more if they're smaller.
const usual_record_bytes = 128

const block_bytes = 128
const page_bytes = 1024

pub type Layout {
  pub readonly function_count: Size,

  // The address of each function, and then the end of the code.
  pub readonly starts: List<u32>,

  // These say which function has the last byte of each block, and the first byte of each page.
  blocks: List<u32>,
  pages: List<u32>,

  // Where each piece starts in the image, and then where the image ends.
  pub readonly piece_offsets: List<Size>,
}
  claim @starts.size == @function_count + 1 and are_starts(@starts) and @starts[0] == code_start
  claim are_blocks(@starts, @blocks) and are_pages(@starts, @pages)
  claim @piece_offsets.size == (@function_count + piece_functions - 1) / piece_functions + 1

// Whether these could be the addresses of some neighboring functions, and the end of the last.
pub spec fn are_starts(starts: [u32]) -> Bool {
  starts.size >= 2
    and (every i in 0..starts.size { code_start <= starts[i] <= stack_bottom })
    and every j in 0..starts.size {
      every i in 0..j { starts[j] - starts[i] >= min_code_bytes * (j - i) }
    }
}

pub spec fn Layout.is_in_code(self, address: Int) -> Bool {
  code_start <= address < @starts[@function_count]
}

// Whether the byte at this address is in this function.
pub spec fn Layout.owns(self, function: Int, address: Int) -> Bool {
  owns(@starts, function, address)
}

spec fn owns(starts: [u32], function: Int, address: Int) -> Bool {
  0 <= function < starts.size - 1 and starts[function] <= address < starts[function + 1]
}

// Whether this is the function that starts at the address, or `no_function` if none does.
pub spec fn Layout.is_function_for(self, address: u32, function: u32) -> Bool {
  if function == no_function {
    return every f in 0..@function_count { @starts[f] != address }
  }

  function < @function_count and @starts[function] == address
}

pub fn Layout.read(file: Source, part_bytes: Size = 1 << 16) -> Layout {
  require 0 < part_bytes < 1 << 32
  claim never panics
  claim if succeeds { result.divides(file.size()) }
  claim every contents: List<u8> {
    if succeeds and file.holds(contents) {
      contents.le64(4) is some(n) and n == result.function_count
    }
  }

  if not first_header < file.size() <= max_image_bytes { fail Malformed {} }
  declared_count = read_count(file)
  guesses = guess_parts(file, part_bytes)
  (starts, piece_offsets) = join_parts(file, guesses, part_bytes)
  function_count = starts.size - 1
  if declared_count != function_count { fail Malformed {} }
  Layout {
    function_count,
    blocks: index_blocks(starts),
    pages: index_pages(starts),
    starts,
    piece_offsets,
  }
}

// Whether the pieces follow each other, and fill an image of this size.
pub spec fn Layout.divides(self, image_size: Int) -> Bool { divide(@piece_offsets, image_size) }

spec fn divide(offsets: [Size], image_size: Int) -> Bool {
  offsets.size > 0
    and offsets[0] == first_header
    and offsets[offsets.size - 1] == image_size
    and image_size <= max_image_bytes
    and rise_to(offsets, image_size)
}

fn read_count(file: Source) -> u64 {
  proved require first_header < file.size()
  claim never panics
  claim every contents: List<u8> {
    if succeeds and file.holds(contents) { contents.le64(4) == result }
  }

  var top = List.filled(first_header, u8(0))
  file.read_at(0, edit top)
  if not top.starts_with(magic) { fail Malformed {} }
  top.load_le64(magic.size)
}

fn guess_parts(file: Source, part_bytes: Size) -> List<Part?> {
  proved require 0 < part_bytes < 1 << 32 and file.size() <= max_image_bytes
  claim never panics
  claim if succeeds { are_guesses(result, part_bytes, file.size()) }

  map_jobs(file.size().ceil_div(part_bytes), job => guess_part(file, job, part_bytes))
}

fn guess_part(file: Source, job: Size, part_bytes: Size) -> Part? {
  proved require 0 < part_bytes < 1 << 32 and file.size() <= max_image_bytes
  proved require job < file.size().ceil_div(part_bytes)
  claim never panics
  claim if succeeds and result is some(part) {
    part.fills(job * part_bytes, part_bytes, file.size())
  }

  prove job * part_bytes < file.size()
  Window(file, job * part_bytes, part_bytes).guess_part()
}

// Returns a Layout's `starts` and `piece_offsets`.
fn join_parts(file: Source, guesses: [Part?], part_bytes: Size) -> (List<u32>, List<Size>) {
  proved require 0 < part_bytes < 1 << 32 and first_header < file.size() <= max_image_bytes
  proved require are_guesses(guesses, part_bytes, file.size())
  claim never panics
  claim if succeeds { are_starts(result.0) and result.0[0] == code_start }
  claim if succeeds { divide(result.1, file.size()) }
  claim if succeeds {
    result.1.size == (result.0.size + piece_functions - 2) / piece_functions + 1
  }

  var joined = Joined {}, guessed: u32 = 0
  for guess in guesses { guessed +%= u32.wrap(guess?.headers.size else 0) }
  joined.starts.reserve_exact(Int(guessed) + 1)
  for job, guess in guesses {
    invariant joined.is_valid()
      and min(job * part_bytes, file.size()) <= joined.offset <= file.size()

    part_start = job * part_bytes
    if joined.offset >= part_start + part_bytes { continue }
    if guess is some(found) and found.first == joined.offset {
      joined.add(found, part_start)
    } else {
      joined.add(Window(file, part_start, part_bytes).part_from(joined.offset), part_start)
    }
  }

  joined.piece_offsets.push(joined.offset)
  joined.starts.push(u32(joined.address))
  (take joined.starts, take joined.piece_offsets)
}

// The functions so far, and where the next one is, in the image and in memory.
data Joined {
  starts: List<u32> = [],
  piece_offsets: List<Size> = [],
  offset: Size = first_header,
  address: Size = code_start,
}

fn Joined.add(edit self, part: Part, part_start: Size) {
  proved require @is_valid() and part.first == @offset and part.is_in_order(part_start)
  claim never panics
  claim if succeeds { @is_valid() and @offset == part.end }

  for index, header in part.headers {
    invariant @is_valid_at(part.offset_of(index, part_start))

    if @starts.size % piece_functions == 0 { @piece_offsets.push(part_start + header.offset) }
    @starts.push(u32(@address))
    @address += header.code_size
    if @address > stack_bottom or header.code_size < min_code_bytes { fail Malformed {} }
  }

  @offset = part.end
}

// One more than the last function gives the end of the code.
pub inline fn Layout.start(self, function: Size) -> u32 { @starts[function] }

// The start of each of these functions, and the end of the last.
pub inline fn Layout.starts_of(self, first: Size, end: Size) -> [u32] { @starts[first..=end] }

pub inline fn Layout.code_end(self) -> u32 { @start(@function_count) }

// Returns the function that has the byte at this address.
pub inline fn Layout.function_at(self, address: u32) -> u32? {
  claim never panics
  claim if result is some(function) { @owns(function, address) } else { not @is_in_code(address) }

  if code_start <= address < @code_end() { @function_with(address) } else { none }
}

// The same, for an address that's known to be in the code.
pub inline fn Layout.function_with(self, address: u32) -> u32 {
  proved require @is_in_code(address)
  claim never panics
  claim terminates
  claim @owns(result, address)

  proof index_is_right(self, address)
  offset = address - code_start
  block = @blocks[offset / block_bytes]
  var function = function_in(block, offset, @pages[offset / page_bytes])
  if is_crowded(block) {
    while @starts[function] > address { function -= 1 }
  }

  function
}

const lanes = 16

// The same, for many addresses at once.
pub simd fn Layout.functions_with(self, addresses: [u32]) -> List<u32> {
  proved require every address in addresses { @is_in_code(address) }
  claim never panics
  claim result.size == addresses.size
  claim every i in 0..addresses.size { @owns(result[i], addresses[i]) }

  simd.enable_gathers()
  simd512.enable()

  (blocks, pages) = (@blocks[..], @pages[..])
  whole = addresses.size / lanes * lanes
  var functions = List.filled(addresses.size, u32(0))
  for first in 0..whole by lanes {
    @fill_row(blocks, pages, addresses[first..first + lanes], edit functions[first..first + lanes])
  }

  for k in whole..addresses.size {
    invariant every i in 0..k { @owns(functions[i], addresses[i]) }

    functions[k] = @function_with(addresses[k])
  }

  functions
}

inline fn Layout.fill_row(self, blocks: [u32], pages: [u32], given: [u32], edit row: [u32]) {
  proved require blocks == @blocks and pages == @pages and given.size == lanes and row.size == lanes
  proved require every address in given { @is_in_code(address) }
  claim never panics
  claim every k in 0..lanes { @owns(row[k], given[k]) }

  var offsets = [u32(0); lanes]
  for k in 0..lanes { offsets[k] = given[k] -% code_start }
  (bits, found) = gather(blocks, pages, offsets)
  for k in 0..lanes {
    invariant every j in 0..k { is_crowded(bits[j]) or @owns(row[j], given[j]) }

    proof index_is_right(self, given[k])
    row[k] = function_in(bits[k], offsets[k], found[k])
  }

  var hard = u64(masks.bitmask_x16(k => is_crowded(bits[k])))
  while hard != 0 {
    invariant every j in 0..lanes { has_bit(hard, j) or @owns(row[j], given[j]) }

    k = masks.first_set_bit(hard)
    row[k] = @function_with(given[k])
    hard = masks.clear_first_set_bit(hard)
  }
}

type Row = [u32; lanes]

// Returns the block and the page of each offset.
inline fn gather(blocks: [u32], pages: [u32], offsets: Row) -> (Row, Row) {
  proved require every k in 0..lanes {
    offsets[k] / block_bytes < blocks.size and offsets[k] / page_bytes < pages.size
  }

  claim never panics
  claim every k in 0..lanes { result.0[k] == blocks[offsets[k] / block_bytes] }
  claim every k in 0..lanes { result.1[k] == pages[offsets[k] / page_bytes] }

  var bits = [u32(0); lanes], found = [u32(0); lanes]
  for k in 0..lanes { bits[k] = blocks[offsets[k] / block_bytes] }
  for k in 0..lanes { found[k] = pages[offsets[k] / page_bytes] }
  (bits, found)
}

pub const no_function: u32 = 0xffff_ffff

// Replaces each address with the function that starts there, or else with `no_function`. Returns
// how many had none, apart from those that were `no_function` already.
pub simd fn Layout.find_starts(self, edit addresses: [u32]) -> Size {
  claim never panics
  claim @are_functions_for(old addresses, addresses, addresses.size, result)

  simd.enable_gathers()
  simd512.enable()

  (blocks, pages) = (@blocks[..], @pages[..])
  last_offset = @code_end() - 1 - code_start
  var first: Size = 0, missing: Size = 0
  while first + lanes <= addresses.size {
    invariant @are_functions_for(old addresses, addresses, first, missing)

    missing += @find_row(blocks, pages, last_offset, edit addresses[first..first + lanes])
    first += lanes
  }

  for k in first..addresses.size { missing += @find_start(edit addresses[k]) }

  missing
}

// Whether the first `done` addresses have been replaced, and each by a function unless some are
// missing.
pub spec fn Layout.are_functions_for(
  self,
  addresses: [u32],
  found: [u32],
  done: Int,
  missing: Int,
) -> Bool {
  0 <= missing <= done <= found.size
    and found.size == addresses.size
    and (every i in 0..done { @is_function_for(addresses[i], found[i]) })
    and (every i in 0..done {
      missing > 0 or found[i] != no_function or addresses[i] == no_function
    })
    and every i in done..found.size { found[i] == addresses[i] }
}

inline fn Layout.find_row(
  self,
  blocks: [u32],
  pages: [u32],
  last_offset: u32,
  edit row: [u32],
) -> Size {
  proved require blocks == @blocks and pages == @pages and row.size == lanes
  proved require code_start + last_offset + 1 == @starts[@function_count]
  claim never panics
  claim @are_functions_for(old row, row, lanes, result)

  // No function starts at the last byte, so that stands for any address outside the code.
  var offsets = [u32(0); lanes]
  for k in 0..lanes { offsets[k] = min(row[k] -% code_start, last_offset) }
  (bits, found) = gather(blocks, pages, offsets)
  hard = u64(masks.bitmask_x16(k => (row[k] != no_function) & (not starts_in(bits[k], offsets[k]))))
  for k in 0..lanes {
    invariant every j in 0..k { @is_found_unless(has_bit(hard, j), (old row)[j], row[j], 0) }

    proof index_is_right(self, code_start + offsets[k])
    function = function_in(bits[k], offsets[k], found[k])
    row[k] = if starts_in(bits[k], offsets[k]) { function } else { row[k] }
  }

  // These are in crowded blocks, or aren't functions.
  var left = hard, missing: Size = 0
  spec var from = 0
  while left != 0 {
    invariant left < 1 << lanes and missing <= from <= lanes
    invariant every j in 0..from { not has_bit(left, j) }
    invariant every j in 0..lanes {
      @is_found_unless(has_bit(left, j), (old row)[j], row[j], missing)
    }

    k = masks.first_set_bit(left)
    missing += @find_start(edit row[k])
    left = masks.clear_first_set_bit(left)
    spec from = k + 1
  }

  missing
}

inline fn Layout.find_start(self, edit address: u32) -> Size {
  claim never panics
  claim @is_function_for(old address, address)
  claim result == Int(address == no_function and old address != no_function)

  if address == no_function { return 0 }
  function = @function_at(address) else no_function
  is_start = function != no_function and @starts[function] == address
  address = if is_start { function } else { no_function }
  Int(not is_start)
}

// A block's word has the low byte of the number of its last function, which is enough to find that
// within a page. The next bytes are the marks of the last three functions to start in the block,
// latest first, or else 0.
inline fn mark(offset: u32) -> u32 { block_bytes | (offset % block_bytes) }
inline fn latest(block: u32) -> u32 { (block >> 8) & 0xff }
inline fn second_latest(block: u32) -> u32 { (block >> 16) & 0xff }
inline fn is_crowded(block: u32) -> Bool { block >> 24 != 0 }

inline fn starts_in(block: u32, offset: u32) -> Bool {
  (latest(block) == mark(offset)) | (second_latest(block) == mark(offset))
}

// In a crowded block, this may be too high.
inline fn function_in(block: u32, offset: u32, first_in_page: u32) -> u32 {
  last = first_in_page +% ((block -% first_in_page) & 0xff)
  last -% u32(latest(block) > mark(offset)) -% u32(second_latest(block) > mark(offset))
}

// Each function writes more blocks than it has, and the next one writes over those.
simd fn index_blocks(starts: [u32]) -> List<u32> {
  proved require are_starts(starts) and starts[0] == code_start
  claim never panics
  claim are_blocks(starts, result)

  block_count = Int(starts[starts.size - 1] - code_start).ceil_div(block_bytes)
  var blocks = List.filled(block_count + stride, u32(0)), previous = -1, marks: u32 = 0
  for function in 0..starts.size - 1 {
    invariant previous == block_of(starts, function - 1)
    invariant function == 0 or marks == marks_of(starts, function - 1, previous)
    invariant are_blocks_before(starts, blocks, function)

    (offset, end) = (starts[function] - code_start, Int(starts[function + 1] - code_start))
    (first, low_byte) = (Int(offset / block_bytes), u32(function % 256))
    fill_blocks(edit blocks, first, end, low_byte)
    marks = with_mark(marks, first == previous, offset)
    blocks[first] = marks + low_byte
    previous = first
  }

  blocks.truncate(block_count)
  blocks
}

const stride = 8

// Writes the word to each block from the first, until the offset `end` or a little beyond.
inline fn fill_blocks(edit blocks: [u32], first: Size, end: Size, word: u32) {
  proved require first * block_bytes < end <= (blocks.size - stride) * block_bytes
  claim never panics
  claim every b in 0..first { blocks[b] == (old blocks)[b] }
  claim every b in first..blocks.size { b * block_bytes >= end or blocks[b] == word }

  var next = first
  loop {
    blocks[next..next + stride].fill(word)
    next += stride
    if next * block_bytes >= end { break }
  }
}

inline fn with_mark(marks: u32, is_same_block: Bool, offset: u32) -> u32 {
  claim result
    == 0x100 * (128 + offset % 128)
      + if is_same_block { marks / 0x100 % 0x1_0000 * 0x1_0000 } else { 0 }

  (((marks & 0xffff_ff00) * u32(is_same_block)) | mark(offset)) <<% 8
}

fn index_pages(starts: [u32]) -> List<u32> {
  proved require are_starts(starts) and starts[0] == code_start
  claim never panics
  claim are_pages(starts, result)

  page_count = Int(starts[starts.size - 1] - code_start).ceil_div(page_bytes)
  var pages = List.filled(page_count + 1, u32(0)), highest: u32 = 0
  for function in 0..starts.size - 1 {
    invariant pages.size == page_count + 1 and are_seeds(starts, pages, function)

    pages[(starts[function] - code_start + page_bytes - 1) / page_bytes] = u32(function)
  }

  for page in 0..page_count {
    invariant highest == if page == 0 { 0 } else { pages[page - 1] }

    highest = max(highest, pages[page])
    pages[page] = highest
  }

  pages
}

// The offset is from the start of the header's window.
data Header { offset: u32, code_size: u32 }

// The headers in a window. `first` and `end` are the offsets in the image of the first of them, and
// of the one after the last.
data Part { first: Size, end: Size, headers: List<Header> }

type Window { file: read Source, start: Size, bytes: List<u8> }

fn Window.new(file: Source, start: Size, size: Size) -> Window {
  Window { file, start, bytes: file.read(start, min(size, file.size() - start)) }
}

// Looks for the size of a short name, and then a letter. Code never has those seven zeros and a
// letter, since a letter isn't an opcode and no operand is that long.
fn Window.guess_part(self) -> Part? {
  proved require @is_valid()
  claim never panics
  claim if succeeds and result is some(part) { part.fills(@start, @bytes.size, @file.size()) }

  for at in 0..@bytes.size - size_bytes {
    initial = @bytes[at + size_bytes]
    if 0 < @bytes.load_le64(at) < 256 and (initial.is_letter() or initial == '_') {
      return @part_from(@start + at) catch Malformed(_) { none }
    }
  }

  none
}

fn Window.part_from(self, first: Size) -> Part {
  proved require @is_valid() and @start <= first <= @file.size()
  claim never panics
  claim if succeeds {
    result.first == first and result.fills(@start, @bytes.size, @file.size())
  }

  var headers = List<Header>(), offset = first
  headers.reserve_exact(@bytes.size / usual_record_bytes)
  while offset < @start + @bytes.size {
    name_end = @field_end(offset)
    end = @field_end(name_end)
    code_size = u32.of(end - name_end - size_bytes) else fail Malformed {}
    headers.push(Header { offset: u32(offset - @start), code_size })
    offset = end
  }

  Part { first, end: offset, headers: headers[..].list() }
}

// A field is a size, and then that many bytes.
inline fn Window.field_end(self, offset: Size) -> Size {
  claim never panics
  claim if succeeds { offset + size_bytes <= result <= @file.size() }

  room = Size.of(@file.size() - offset - size_bytes) else fail Malformed {}
  size = @bytes.le64(offset - @start) else @file.read(offset, size_bytes).load_le64(0)
  if size > room { fail Malformed {} }
  offset + size_bytes + Int(size)
}
