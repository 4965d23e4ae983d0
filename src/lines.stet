// Steps through a file's lines. Unlike the usual readers it drops nothing, not even a line ending
// or a byte-order mark, so that offsets add up and records can be copied exactly.
import io
import system

pub type Lines { reader: io.Reader, size: Size }

// Starts at the first line that begins at or after the offset `from`, and stops at the offset `to`.
pub fn Lines.of(file: io.File, from: Size = 0, to: Size = system.no_limit) -> Lines {
  at = max(from - 1, 0)
  var lines = Lines { reader: file.reader(at, max(to - at, 0)), size: 0 }
  lines.advance()

  // This is the end of the line before, which may be just its line feed.
  if from > 0 { lines.advance() }
  lines
}

// The current line, with its ending. It's empty only after the last line.
pub fn Lines.line(self) -> [u8] { @reader.buffered()[..@size] }

pub fn Lines.is_done(self) -> Bool { @size == 0 }

pub fn Lines.start(self) -> Int { @reader.position() }

pub fn Lines.end(self) -> Int { @reader.position() + @size }

pub fn Lines.advance(edit self) {
  @reader.skip(@size)
  @size = 0
  while @reader.fill(@size + 1) > @size {
    if @reader.buffered()[@size..].find('\n') is some(at) {
      @size += at + 1
      return
    }

    @size = @reader.buffered().size
  }
}

// Moves past up to `count` lines, and returns them.
pub fn Lines.take_header(edit self, count: Size) -> List<u8> {
  var header = List<u8>()
  for _ in 0..count {
    if @is_done() { break }
    header.extend(@line())
    @advance()
  }

  header
}
