// Matches the output against the input, a window at a time, and then the output's tail against
// the records up to the importer's reach. Only the records that are waiting for an output are held
// in memory, with a byte for each of the others.
import ./keys { Key, Pattern }
import ./lines { Lines }
import ./matching { Matcher }
import ./positions { Window }

pub data Patterns { input: Pattern, output: Pattern }

pub type Group = finished | doubtful | untouched

// The output lines that finished nothing.
pub data Unused { incomplete: Int = 0, without_key: Int = 0, without_record: Int = 0 }

pub data Findings {
  matcher: Matcher,
  unused: Unused,
  reach: Int?,
  // The output has a record that, by the offsets, the importer couldn't yet have read. So it reads
  // in a way that they don't show, or the margin is too small.
  is_contradicted: Bool,
  // The reach had to be confirmed by an output for a record past all of the windows, and wasn't.
  is_unconfirmed: Bool,
}

// `record` is the record's number, and `start` is its offset in the input.
pub fn Findings.group_of(self, record: Size, start: Int) -> Group {
  claim (result is :finished) == (@matcher.finished.get(record) == true)

  // A record is only imported again if the importer can't have seen even its first byte.
  claim if result is :untouched {
    not @is_contradicted and not @is_unconfirmed and @reach is some(end) and end <= start
  }

  // And the review list has no record that's known to be safe.
  claim if result is :doubtful and @reach is some(end) {
    start < end or @is_contradicted or @is_unconfirmed
  }

  if @matcher.finished.get(record) == true { return :finished }
  is_beyond_reach = @reach is some(end) and start >= end
  if is_beyond_reach and not (@is_contradicted or @is_unconfirmed) { :untouched } else { :doubtful }
}

type Search {
  patterns: Patterns,
  records: Lines,
  outputs: Lines,
  matcher: Matcher = Matcher.new(),
  unused: Unused = Unused {},
  stray_keys: Set<Key> = Set(),  // of the outputs that no record was waiting for
  is_contradicted: Bool = false,
}

// `records` has to be past the input's header.
pub fn run(
  take patterns: Patterns,
  take records: Lines,
  take outputs: Lines,
  windows: [Window],
  reach: Int?,
  needs_confirming: Bool = false,
) -> Findings {
  claim if succeeds { result.reach == reach }
  claim if succeeds and needs_confirming and not result.matcher.finished.has(true) {
    result.is_unconfirmed
  }

  var search = Search { patterns, records, outputs }
  for window in windows { search.match_window(window) }
  windowed = search.matcher.finished.size
  search.match_tail(reach)
  search.look_beyond_reach()
  Search { matcher, unused, is_contradicted, .. } = take search
  is_unconfirmed = needs_confirming and not matcher.finished[windowed..].has(true)
  Findings { matcher, unused, reach, is_contradicted, is_unconfirmed }
}

fn Search.match_window(edit self, window: Window) {
  while @has_record_before(window.input_end) {
    key = @next_record()
    @matcher.add_record(key)
  }

  while not @outputs.is_done() and @outputs.end() <= window.output_end {
    if @next_output() is some(key) { @add_output(key) }
  }
}

// With no reach this covers the rest of the input, so it only holds the records that the tail
// names.
fn Search.match_tail(edit self, reach: Int?) {
  var tail = Map<Key, Int>()
  while not @outputs.is_done() {
    if @next_output() is some(key) { tail.increment(key) }
  }

  while @has_record_before(reach) {
    key = @next_record()
    @matcher.add_record(if key is some(known) and tail.has(known) { key } else { none })
  }

  for key, count in tail {
    for _ in 0..count { @add_output(key) }
  }
}

// A stray output may be for a record that's about to be called untouched.
fn Search.look_beyond_reach(edit self) {
  while not (@stray_keys.is_empty() or @is_contradicted or @records.is_done()) {
    _ = @next_record()
  }
}

fn Search.has_record_before(self, offset: Int?) -> Bool {
  not @records.is_done() and if offset is some(end) { @records.start() < end } else { true }
}

// Returns the next record's key, and notes if its output has come already.
fn Search.next_record(edit self) -> Key? {
  proved require not @records.is_done()

  key = @patterns.input.key_of(@records.line())
  if key is some(known) and @stray_keys.has(known) { @is_contradicted = true }
  @records.advance()
  key
}

fn Search.next_output(edit self) -> Key? {
  proved require not @outputs.is_done()

  key = matching.key_of_output(@patterns.output, @outputs.line())
  if key is none {
    if matching.is_complete(@outputs.line()) {
      @unused.without_key += 1
    } else {
      @unused.incomplete += 1
    }
  }

  @outputs.advance()
  key
}

fn Search.add_output(edit self, key: Key) {
  if @matcher.add_output(key) { return }
  @unused.without_record += 1
  @stray_keys.add(key)
}
