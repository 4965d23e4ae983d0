// Recognizes a record's key, by a pattern such as `{meter},{time},*` that describes a whole line.
import system
import ./lines { byte_order_mark }

// The parts of a key, in the order of their names, each followed by a line feed. No line contains
// one, so different parts never make the same key.
pub type Key = List<u8>

// Holes never backtrack, so a line is matched in one pass, and in only one way.
type Piece =
  | literal(List<u8>)
  | hole(name: Text, width: Size?)  // A hole with an empty name isn't part of the key.

pub type Pattern {
  pieces: List<Piece>,
  pub readonly names: List<Text>,  // sorted
  key_pieces: List<Size>,          // for each of the names, the index of its hole
}

pub table PatternError | message: Str {
  no_key               | "it needs a part of the key, such as \{meter}"
  unclosed             | "a \{ isn't closed"
  bad_name             | "a name may have only letters, digits and _"
  bad_width            | "a width has to be a number above 0, as in \{meter:8}"
  repeated_name        | "a name is used twice"
  no_separator         | "a * or a \{name} with no width has to be followed by text, or be last"
  bad_escape           | "a \\ has to be followed by t, *, \{ or \\"
}

const name_bytes = ascii_set_where(byte => byte is 'a'..='z' | 'A'..='Z' | '0'..='9' | '_')

pub fn Pattern.parse(text: Str) -> Pattern {
  // What's left out of every line is left out of the pattern too, or it could never fit.
  pieces = with_text_of(system.raw_name_bytes(text), pattern => parse_pieces(pattern))
  var named = List<(Text, Size)>()
  for index, piece in pieces {
    if piece is :hole(_, none) and pieces.get(index + 1) is some(:hole(_, _)) {
      fail PatternError.no_separator
    }

    if piece is :hole(name, _) and not name.is_empty() {
      if named.any(((other, _)) => other == name) { fail PatternError.repeated_name }
      named.push((name, index))
    }
  }

  if named.is_empty() { fail PatternError.no_key }
  named.sort()
  Pattern { pieces, names: named.map(part => part.0), key_pieces: named.map(part => part.1) }
}

fn parse_pieces(pattern: [u8]) -> List<Piece> {
  var pieces = List<Piece>(), rest = pattern
  while rest.first() is some(byte) {
    rest = rest[1..]
    match byte {
      '*' => pieces.push(:hole("", none))
      '{' => {
        (inside, some(after)) = rest.cut('}') else fail PatternError.unclosed
        pieces.push(parse_hole(inside))
        rest = after
      }
      '\\' => {
        add_literal(edit pieces, unescape(rest.first() else fail PatternError.bad_escape))
        rest = rest[1..]
      }
      else => add_literal(edit pieces, byte)
    }
  }

  pieces
}

fn parse_hole(inside: [u8]) -> Piece {
  (name, width_text) = inside.cut(':')
  if not name.all(byte => name_bytes.has(byte)) { fail PatternError.bad_name }
  digits = width_text else {
    if name.is_empty() { fail PatternError.bad_name }
    return :hole(name.utf8_lossy(), none)
  }

  width = Size.of(digits.parse_digits(10) else fail PatternError.bad_width)
  if width is none or width == 0 { fail PatternError.bad_width }
  :hole(name.utf8_lossy(), width)
}

fn unescape(byte: u8) -> u8 {
  match byte {
    't' => '\t'
    '*' | '{' | '\\' => byte
    else => fail PatternError.bad_escape
  }
}

fn add_literal(edit pieces: List<Piece>, byte: u8) {
  if edit pieces.last() is some(:literal(text)) {
    text.push(byte)
  } else {
    pieces.push(:literal([byte]))
  }
}

// Returns the key of a line, which may still have its ending. Returns none if the line doesn't fit
// the pattern, or if a part of its key is empty.
pub fn Pattern.key_of(self, line: [u8]) -> Key? { with_text_of(line, text => @key_in_text(text)) }

// Whether the line fits the pattern, even if a part of its key is empty.
pub fn Pattern.fits(self, line: [u8]) -> Bool {
  with_text_of(line, text => @bounds_in(text) is not none)
}

// Passes on what's fitted to a pattern, which is the line without its byte-order marks and its
// ending. Few lines have a mark, so only those are copied.
inline fn with_text_of<T: Owned, E>(line: [u8], use: fn([u8]) -> T fails E) -> T {
  if not line.has(byte_order_mark[0]) { return use(without_ending(line)) }
  use(without_ending(line.replace(byte_order_mark, "")))
}

fn without_ending(line: [u8]) -> [u8] { (line.strip_suffix("\n") else line).trim_end_chars("\r") }

fn Pattern.key_in_text(self, text: [u8]) -> Key? {
  bounds = try @bounds_in(text)
  var key = Key()
  key.reserve(@key_pieces.sum(index => bounds[index + 1] - bounds[index] + 1))
  for index in @key_pieces {
    part = text[bounds[index]..bounds[index + 1]]
    if part.is_empty() { return none }
    key.extend(part)
    key.push('\n')
  }

  key
}

// Returns the offset where each piece starts, and then the end of the text. It's inline to keep
// `key_of` quick.
inline fn Pattern.bounds_in(self, text: [u8]) -> List<Int>? {
  var bounds = List.filled(@pieces.size + 1, 0)
  for index in 0..@pieces.size {
    bounds[index + 1] = bounds[index] + try @size_of_piece(index, text[bounds[index]..])
  }

  if bounds.last() == text.size { bounds } else { none }
}

// Returns how many bytes the piece takes from the start of `rest`, or none if it doesn't fit there.
fn Pattern.size_of_piece(self, index: Size, rest: [u8]) -> Int? {
  match @pieces[index] {
    :literal(text) => if rest.starts_with(text) { text.size } else { none }
    :hole(_, some(width)) => if width <= rest.size { width } else { none }
    :hole(_, none) => {
      if @pieces.get(index + 1) is some(:literal(next)) { rest.find_bytes(next) } else { rest.size }
    }
  }
}
