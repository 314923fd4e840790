// Bytes that are read a stretch at a time, so that a large file is never in memory at once.
import cores
import io

// Whatever can't be read at an offset, such as a pipe, is read into memory first.
pub type Source = file(io.File, size: Size) | memory(List<u8>)

pub fn Source.size(self) -> Size {
  match self {
    :file(_, size) => size
    :memory(bytes) => bytes.size
  }
}

pub fn Source.read_at(self, at: Size, edit into: [u8]) {
  require at + into.size <= @size()

  match self {
    :file(file, _) => if file.read_at(at, edit into) < into.size { fail file.error(:changed) }
    :memory(bytes) => into.copy_from(bytes[at..at + into.size])
  }
}

pub fn Source.read(self, at: Size, size: Size) -> List<u8> {
  var bytes = List.filled(size, u8(0))
  @read_at(at, edit bytes)
  bytes
}

// Returns f(0) to f(count - 1), on all cores. Starting them takes longer than a lone job would.
pub inline fn map_jobs<R: Copy + Owned, E: Copy>(
  count: Size,
  f: concurrent fn(Size) -> R fails E,
) -> List<R> {
  if count == 1 { return [f(0)] }
  cores.map(List<Size>.filled_by(count, job => job), f)
}
