// Bytes that are read a stretch at a time, so that a large file is never in memory at once.
import cores
import io

// Whatever can't be read at an offset, such as a pipe, is read into memory first.
pub type Source = file(io.File, size: Size) | memory(List<u8>)

pub fn Source.size(self) -> Size {
  match self {
    :file(_, size) => size
    :memory(bytes) => bytes.size
  }
}

// Whether these are its bytes. For a file, that's whether each `read_at` so far has agreed with
// them.
pub spec fn Source.holds(self, contents: [u8]) -> Bool {
  match self {
    :file(file, size) => size == contents.size and reads_agree(file.name, contents)
    :memory(bytes) => bytes == contents
  }
}

spec fn reads_agree(name: Str, contents: [u8]) -> Bool {
  every io.File.read_at(file, at, into) returned count {
    file.name != name
      or count < into.size
      or (0 <= at <= contents.size - into.size and into == contents[at..at + into.size])
  }
}

pub fn Source.read_at(self, at: Size, edit into: [u8]) {
  require at + into.size <= @size()
  claim never panics
  claim never uses files except [files.read]
  claim every contents: List<u8> {
    if succeeds and @holds(contents) { into == contents[at..at + into.size] }
  }

  match self {
    :file(file, _) => if file.read_at(at, edit into) < into.size { fail file.error(:changed) }
    :memory(bytes) => into.copy_from(bytes[at..at + into.size])
  }
}

// This is for hints and guesses, since a proof learns nothing of what it reads.
pub fn Source.read(self, at: Size, size: Size) -> List<u8> {
  require at + size <= @size()
  claim never panics
  claim if succeeds { result.size == size }

  match self {
    :file(file, _) => file.read_exact(at, size) else fail file.error(:changed)
    :memory(bytes) => bytes[at..at + size].list()
  }
}

// Returns f(0) to f(count - 1), on all cores. Starting them takes longer than a lone job would.
pub inline fn map_jobs<R: Copy + Owned, E: Copy>(
  count: Size,
  f: concurrent fn(Size) -> R fails E,
) -> List<R> {
  if count == 1 { return [f(0)] }
  cores.map(numbers_below(count), f)
}

pub fn numbers_below(count: Size) -> List<Size> {
  claim result.size == count and every i in 0..count { result[i] == i }

  List<Size>.filled_by(count, number => number)
}
