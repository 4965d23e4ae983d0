// Steps through a file's lines. Unlike the usual readers it drops no line ending or byte-order
// mark, so that offsets add up and records can be copied exactly.
import io
import system

pub const byte_order_mark: [u8; 3] = [0xEF, 0xBB, 0xBF]  // in UTF-8

pub spec fn is_marked(bytes: [u8]) -> Bool { bytes.size >= 3 and bytes[..3] == [0xEF, 0xBB, 0xBF] }

// The size of the first line, with its line feed if it has one.
spec fn first_line_size(bytes: [u8]) -> Int {
  claim 0 <= result <= bytes.size and (result == 0) == (bytes.size == 0)

  if bytes.find('\n') is some(at) { at + 1 } else { bytes.size }
}

pub spec fn lines_of(bytes: [u8]) -> List<List<u8>> {
  // Every byte is in exactly one line.
  claim result.flat_map(line => line) == bytes

  // A line ends at its first line feed, and only the last may have none.
  claim every at, line in result {
    line.size > 0
      and not line[..line.size - 1].has('\n')
      and (line.last() == '\n' or at == result.size - 1)
  }

  decreases bytes.size

  if bytes.size == 0 { return [] }
  size = first_line_size(bytes)
  [bytes[..size]] + lines_of(bytes[size..])
}

spec fn part_of(bytes: [u8], from: Int, to: Int) -> [u8] {
  if 0 <= from < min(to, bytes.size) { bytes[from..min(to, bytes.size)] } else { [] }
}

// The lines that begin at or after the offset `from`, cut off at the offset `to`.
pub spec fn lines_between(bytes: [u8], from: Int, to: Int) -> List<List<u8>> {
  claim if from == 0 and bytes.size <= to { result == lines_of(bytes) }

  if from <= 0 { return lines_of(part_of(bytes, 0, to)) }
  rest = part_of(bytes, from - 1, to)
  lines_of(rest[first_line_size(rest)..])
}

pub type Lines {
  reader: io.Reader,
  size: Size = 0,
  // For the proofs: the range that was asked for, and the lines that it has moved past.
  pub readonly from: ProofOnly<Size>,
  pub readonly to: ProofOnly<Size>,
  pub readonly passed: ProofOnly<List<List<u8>>> = proof_only([]),
}
  claim @size <= @reader.buffered().size
  claim if @from == 0 { @reader.position() == @passed.sum(line => line.size) }

pub spec fn Lines.name(self) -> Str { @reader.name }

// The lines that it steps through, if the file holds `contents`.
pub spec fn Lines.all(self, contents: [u8]) -> List<List<u8>> {
  lines_between(contents, @from, @to)
}

// Those that it has yet to move past.
pub spec fn Lines.ahead(self, contents: [u8]) -> List<List<u8>> {
  without_first(@all(contents), @passed.size)
}

spec fn without_first(lines: [List<u8>], count: Int) -> List<List<u8>> {
  if 0 <= count <= lines.size { lines[count..] } else { [] }
}

// An input's records, numbered from 0. The search's claims and the results' are both about these.
pub spec fn records_in(contents: [u8], header_lines: Int) -> List<List<u8>> {
  without_first(lines_of(contents), header_lines)
}

// It has moved past the first of those lines, and is at the next.
pub spec fn Lines.follows(self, contents: [u8]) -> Bool {
  opaque

  unread = part_of(contents, @reader.position(), @reader.end)
  @line() == unread[..first_line_size(unread)] and @passed + lines_of(unread) == @all(contents)
}

// It's the same as `earlier`, or has moved on from there, unless the file has changed meanwhile.
pub spec fn Lines.continues(self, earlier: Lines) -> Bool {
  @name() == earlier.name()
    and @from == earlier.from
    and @to == earlier.to
    and every contents: List<u8> {
      if io.holds(@name(), contents) and earlier.follows(contents) { @follows(contents) }
    }
}

// What `follows` means to a caller.
pub proof fn position_of(lines: Lines, contents: [u8]) {
  require lines.follows(contents)
  claim lines.passed.is_prefix_of(lines.all(contents))
  claim lines.is_done() == (lines.passed.size == lines.all(contents).size)
  claim if lines.is_done() { lines.passed == lines.all(contents) }
  claim if not lines.is_done() { lines.line() == lines.all(contents)[lines.passed.size] }
}

// Once it's done, it has passed them all.
pub proof fn end_of(lines: Lines) {
  require lines.is_done()
  claim every contents: List<u8> {
    if lines.follows(contents) { lines.passed == lines.all(contents) }
  }
}

// Starts at the first line that begins at or after the offset `from`, and stops at the offset `to`.
pub fn Lines.of(file: io.File, from: Size = 0, to: Size = system.no_limit) -> Lines {
  claim never uses files except [files.read]
  claim if succeeds {
    result.name() == file.name and result.from == from and result.to == to and result.passed == []
  }

  claim every contents: List<u8> {
    if succeeds and io.holds(file.name, contents) { result.follows(contents) }
  }

  at = max(from - 1, 0)
  var reader = file.reader(at, max(to - at, 0))

  // This is the end of the line before, which may be just its line feed.
  if from > 0 {
    skipped = buffer_line(edit reader)
    reader.skip(skipped)
  }

  size = buffer_line(edit reader)
  Lines { reader, size, from: proof_only(from), to: proof_only(to) }
}

// The current line, with its ending. It's empty only after the last line.
pub fn Lines.line(self) -> [u8] { @reader.buffered()[..@size] }

pub fn Lines.is_done(self) -> Bool { @size == 0 }

pub fn Lines.start(self) -> Int { @reader.position() }

pub fn Lines.end(self) -> Int { @reader.position() + @size }

pub fn Lines.advance(edit self) {
  proved require not @is_done()
  claim if succeeds {
    @continues(old self) and @passed == old @passed + [(old self).line()]
  }

  @passed = proof_only(@passed + [@line()])
  @reader.skip(@size)
  @size = 0
  @size = buffer_line(edit @reader)
}

// Returns the file's header, and its other lines.
pub fn split_header(file: io.File, header_lines: Size) -> (List<u8>, Lines) {
  claim if succeeds {
    (header, records) = result
    records.name() == file.name
      and records.from == 0
      and records.passed.size <= header_lines
      and (records.passed.size == header_lines or records.is_done())
      and header == records.passed.flat_map(line => line)
  }

  claim every contents: List<u8> {
    if succeeds and io.holds(file.name, contents) {
      result.1.follows(contents)
        and result.1.all(contents) == lines_of(contents)
        and result.1.passed.size == min(header_lines, lines_of(contents).size)
        and result.1.ahead(contents) == records_in(contents, header_lines)
    }
  }

  var lines = Lines.of(file)
  header = lines.take_header(header_lines)
  (header, lines)
}

// Whether the byte at `at` shows that a carriage return just before it isn't part of a CR LF.
spec fn follows_lone_return(contents: [u8], at: Int) -> Bool {
  0 < at < contents.size and contents[at - 1] == '\r' and contents[at] is not '\n' | '\r'
}

// Whether a header line or the first record has a carriage return in the middle. If the file's
// lines end that way, all of it is one line, so this doesn't buffer lines.
pub fn has_lone_return(file: io.File, header_lines: Size) -> Bool {
  claim never uses files except [files.read]
  claim every contents: List<u8> {
    if succeeds and io.holds(file.name, contents) {
      result == any at in 0..contents.size {
        follows_lone_return(contents, at)
          and contents[..at].count(byte => byte == '\n') <= header_lines
      }
    }
  }

  var reader = file.reader(), line_feeds = 0, is_after_return = false
  while line_feeds <= header_lines and reader.fill(1) > 0 {
    invariant reader.name == file.name and reader.end == system.no_limit
    invariant every contents: List<u8> {
      if io.holds(file.name, contents) {
        done = reader.position()
        done <= contents.size
          and line_feeds == contents[..done].count(byte => byte == '\n')
          and is_after_return == (done > 0 and contents[done - 1] == '\r')
          and every at in 0..done { not follows_lone_return(contents, at) }
      }
    }

    byte = reader.buffered()[0]
    if is_after_return and byte is not '\n' | '\r' { return true }
    if byte == '\n' { line_feeds += 1 }
    is_after_return = byte == '\r'
    reader.skip(1)
  }

  false
}

// Reads until a whole line is buffered, and returns its size.
fn buffer_line(edit reader: io.Reader) -> Size {
  claim reader.name == old reader.name and reader.end == old reader.end
  claim reader.position() == (old reader).position()
  claim if succeeds { result <= reader.buffered().size }
  claim every contents: List<u8> {
    if succeeds and io.holds(reader.name, contents) {
      unread = part_of(contents, reader.position(), reader.end)
      reader.buffered()[..result] == unread[..first_line_size(unread)]
    }
  }

  var size: Size = 0
  while reader.fill(size + 1) > size {
    invariant reader.name == old reader.name and reader.end == old reader.end
    invariant reader.position() == (old reader).position()
    invariant size <= reader.buffered().size and not reader.buffered()[..size].has('\n')

    if reader.buffered()[size..].find('\n') is some(at) { return size + at + 1 }
    size = reader.buffered().size
  }

  size
}

// Moves past up to `count` lines, and returns them.
fn Lines.take_header(edit self, count: Size) -> List<u8> {
  proved require @passed == []
  claim if succeeds {
    @continues(old self) and result == @passed.flat_map(line => line)
  }

  claim if succeeds {
    @passed.size == count or (@passed.size < count and @is_done())
  }

  var header = List<u8>()
  for taken in 0..count {
    invariant @continues(old self) and @passed.size == taken

    if @is_done() { break }
    header.extend(@line())
    @advance()
  }

  header
}
