// Matches the output against the input, a window at a time, and then the output's tail against
// the records up to the importer's reach. Only the records that are waiting for an output are held
// in memory, with a byte for each of the others.
import io
import ./keys { Key, Pattern }
import ./lines { Lines, lines_between, position_of, records_in }
import ./matching { Matcher, key_in }
import ./positions { Window }

pub data Patterns { input: Pattern, output: Pattern, rejected: Pattern? = none }

// What's searched: the input's records, and the output's lines between two offsets.
pub data Files {
  input: read io.File,
  header_lines: Size,
  output: read io.File,
  output_start: Size,
  output_end: Size,
}

// How many of the lines are complete, have the key and aren't rejections.
spec fn outputs_with(key: Key, patterns: Patterns, lines: [List<u8>]) -> Int {
  lines.count(line => {
    line.last() == '\n'
      and not line.has(0)
      and key_in(patterns.output, line) == key
      and not (patterns.rejected is some(pattern) and matching.fits(pattern, line))
  })
}

// What an output line says of the record with its key.
type Answer = success(Key) | rejection(Key) | nothing

pub type Group = finished | doubtful | untouched

// The output lines that finished nothing.
pub data Unused { incomplete: Int = 0, without_key: Int = 0, without_record: Int = 0 }

// How far the importer can have read. Only a known reach makes any record untouched.
pub type Reach =
  | known(Int)
  | unconfirmed(Int)  // It becomes known if a record past all of the windows is finished.
  // The output has a record that, by the offsets, the importer couldn't yet have read. So it reads
  // in a way that they don't show, or the margin is too small.
  | contradicted
  | unknown

pub fn Reach.offset(self) -> Int? {
  match self {
    :known(end) | :unconfirmed(end) => end
    :contradicted | :unknown => none
  }
}

pub data Findings {
  matcher: Matcher,
  rejections: Map<Key, Int>,  // each key that was rejected, and how many records that accounts for
  unused: Unused,
  reach: Reach,
}

// `record` is the record's number, and `start` is its offset in the input.
pub fn Findings.group_of(self, record: Size, start: Int) -> Group {
  claim (result is :finished) == (@matcher.finished.get(record) == true)

  // A record is only imported again if the importer can't have seen even its first byte.
  claim if result is :untouched { @reach is :known(end) and end <= start }

  // And the review list has no record that's known to be safe.
  claim if result is :doubtful and @reach is :known(end) { start < end }

  if @matcher.finished.get(record) == true { return :finished }
  if @reach is :known(end) and start >= end { :untouched } else { :doubtful }
}

// The same for a proof's numbers, which have no limit.
pub spec fn Findings.group_at(self, record: Int, start: Int) -> Group {
  @group_of(record.clamp(0, Size.largest()), start.clamp(0, Int.max_value()))
}

// The matcher was given the records in order from the first, each with its own key or with none.
spec fn has_keys_of(matcher: Matcher, pattern: Pattern, records: [List<u8>]) -> Bool {
  matcher.record_keys.size <= records.size and every record, key in matcher.record_keys {
    key is none or key == key_in(pattern, records[record])
  }
}

// The matcher was given the key of each complete line that isn't a rejection once, and no other.
spec fn has_outputs_of(matcher: Matcher, patterns: Patterns, outputs: [List<u8>]) -> Bool {
  every key: Key {
    matcher.offered.count_of(key) == outputs_with(key, patterns, outputs)
  }
}

// Each finished record has a key, and a complete output line with that key to itself.
pub spec fn Findings.is_backed(
  self,
  patterns: Patterns,
  records: [List<u8>],
  outputs: [List<u8>],
) -> Bool {
  finished = @matcher.finished
  finished.size <= records.size
    and (every record, is_finished in finished {
      if is_finished { key_in(patterns.input, records[record]) is not none }
    })
    and (every key: Key {
      range_list(0, finished.size)
          .count(record => finished[record] and key_in(patterns.input, records[record]) == key)
        <= outputs_with(key, patterns, outputs)
    })
}

proof fn backing(findings: Findings, patterns: Patterns, records: [List<u8>], outputs: [List<u8>]) {
  require has_keys_of(findings.matcher, patterns.input, records)
  require has_outputs_of(findings.matcher, patterns, outputs)
  claim findings.is_backed(patterns, records, outputs)

  matcher = findings.matcher
  prove every record, is_finished in matcher.finished {
    if is_finished { matcher.record_keys[record] is not none }
  }

  prove every key: Key {
    range_list(0, matcher.finished.size).count(
      record => matcher.finished[record] and key_in(patterns.input, records[record]) == key
    ) <= outputs_with(key, patterns, outputs)
  } by {
    matching.finishes_no_more_than_offered(matcher, key)
  }
}

type Search {
  patterns: Patterns,
  records: Lines,
  outputs: Lines,
  header_lines: ProofOnly<Size>,
  matcher: Matcher = Matcher.new(),
  rejections: Map<Key, Int> = Map(),
  unused: Unused = Unused {},
  stray_keys: Set<Key> = Set(),  // of the outputs that no record was waiting for
  is_contradicted: Bool = false,
}

spec fn Search.continues(self, earlier: Search) -> Bool {
  @records.continues(earlier.records)
    and @outputs.continues(earlier.outputs)
    and identical(@patterns, earlier.patterns)
    and @header_lines == earlier.header_lines
}

// The matcher has each record that has been passed.
spec fn Search.has_added_records(self) -> Bool {
  @records.passed.size == @header_lines + @matcher.record_keys.size
    and every record, key in @matcher.record_keys {
      key is none or key == key_in(@patterns.input, @records.passed[@header_lines + record])
    }
}

spec fn Search.has_added_outputs(self) -> Bool {
  has_outputs_of(@matcher, @patterns, @outputs.passed)
}

// If the output contradicts the windows or the reach, this searches again without them.
pub fn run(patterns: Patterns, files: Files, windows: [Window], reach: Reach) -> Findings {
  claim never uses files except [files.read]
  claim every input: List<u8>, output: List<u8> {
    if succeeds and io.holds(files.input.name, input) and io.holds(files.output.name, output) {
      result.is_backed(
        patterns,
        records_in(input, files.header_lines),
        lines_between(output, files.output_start, files.output_end),
      )
    }
  }

  // Searching again doesn't make the offsets right.
  claim if succeeds {
    if attempt returned none { result.reach is :contradicted } else { result.keeps(reach) }
  }

  attempt(patterns, files, windows, reach)
    else attempt(patterns, files, [], :contradicted)
    else panic("a search with no offsets has nothing to contradict")
}

// The reach is as it was given, unless a finished record has confirmed it.
spec fn Findings.keeps(self, given: Reach) -> Bool {
  @reach == given
    or (given is :unconfirmed(end) and @reach == :known(end) and @matcher.finished.has(true))
}

// Returns none if the output contradicts the offsets, since some lines have then been passed over.
fn attempt(patterns: Patterns, files: Files, windows: [Window], reach: Reach) -> Findings? {
  claim never uses files except [files.read]
  claim if succeeds and result is some(findings) { findings.keeps(reach) }
  claim every input: List<u8>, output: List<u8> {
    if succeeds
        and io.holds(files.input.name, input)
        and io.holds(files.output.name, output)
        and result is some(findings) {
      records = records_in(input, files.header_lines)
      outputs = lines_between(output, files.output_start, files.output_end)
      has_keys_of(findings.matcher, patterns.input, records)
        and has_outputs_of(findings.matcher, patterns, outputs)
        and findings.is_backed(patterns, records, outputs)
    }
  }

  (_, records) = lines.split_header(files.input, files.header_lines)
  outputs = Lines.of(files.output, files.output_start, files.output_end)
  header_lines: ProofOnly<Size> = proof_only(records.passed.size)
  var search = Search { patterns, records, outputs, header_lines }
  spec first = search
  for window in windows {
    invariant search.continues(first) and search.has_added_records() and search.has_added_outputs()

    search.match_window(window)
  }

  windowed = search.matcher.finished.size
  search.match_tail(reach.offset())
  search.look_beyond_reach()
  if search.is_contradicted { return none }
  prove search.continues(first)
  prove every input: List<u8> {
    if search.records.follows(input) {
      search.records.passed.is_prefix_of(search.records.all(input))
    }
  } by {
    position_of(search.records, input)
  }

  prove every output: List<u8> {
    if search.outputs.follows(output) { search.outputs.passed == search.outputs.all(output) }
  } by {
    position_of(search.outputs, output)
  }

  Search { matcher, rejections, unused, .. } = take search
  judged: Reach = match reach {
    :unconfirmed(end) if matcher.finished[windowed..].has(true) => :known(end)
    else => reach
  }

  findings = Findings { matcher, rejections, unused, reach: judged }
  prove every input: List<u8>, output: List<u8> {
    ahead = first.records.ahead(input)
    if has_keys_of(findings.matcher, first.patterns.input, ahead)
        and has_outputs_of(findings.matcher, first.patterns, first.outputs.all(output)) {
      findings.is_backed(first.patterns, ahead, first.outputs.all(output))
    }
  } by {
    backing(findings, first.patterns, first.records.ahead(input), first.outputs.all(output))
  }

  findings
}

fn Search.match_window(edit self, window: Window) {
  proved require @has_added_records() and @has_added_outputs()
  claim if succeeds {
    @continues(old self) and @has_added_records() and @has_added_outputs()
  }

  while @has_record_before(window.input_end) {
    invariant @continues(old self) and @has_added_records() and @has_added_outputs()

    key = @next_record()
    @matcher.add_record(key)
  }

  while not @outputs.is_done() and @outputs.end() <= window.output_end {
    invariant @continues(old self) and @has_added_records() and @has_added_outputs()

    match @next_output() {
      :success(key) => @add_output(key)
      :rejection(key) => @check_rejections(key)
      :nothing => {}
    }
  }
}

// With no reach this covers the rest of the input, so it only holds the records that the tail
// names.
fn Search.match_tail(edit self, reach: Int?) {
  proved require @has_added_records() and @has_added_outputs()
  claim if succeeds {
    @continues(old self) and @has_added_records() and @has_added_outputs()
  }

  claim if succeeds { @outputs.is_done() }

  var tail = Map<Key, Int>()
  while not @outputs.is_done() {
    // The tail counts the outputs that have been passed, and that the matcher has yet to get.
    invariant every key: Key { @owed(key) == (tail.get(key) else 0) }
    invariant every _, count in tail { count >= 0 }

    match @next_output() {
      :success(key) => tail.get_or_insert(key, 0) += 1
      :rejection(key) => _ = tail.get_or_insert(key, 0)
      :nothing => {}
    }
  }

  while @has_record_before(reach) {
    invariant @continues(old self) and @has_added_records() and @outputs.is_done()

    key = @next_record()
    @matcher.add_record(if key is some(known) and tail.has(known) { key } else { none })
  }

  for key, count in tail {
    invariant every other: Key {
      @owed(other) == if _rest.has(other) { tail.get(other) else 0 } else { 0 }
    }

    spec before = self
    for added in 0..count {
      invariant every other: Key {
        @owed(other) == before.owed(other) - if other == key { added } else { 0 }
      }

      @add_output(key)
    }

    @check_rejections(key)
  }
}

// How many of the output lines with this key have been passed, and not yet given to the matcher.
spec fn Search.owed(self, key: Key) -> Int {
  outputs_with(key, @patterns, @outputs.passed) - @matcher.offered.count_of(key)
}

// A stray output may be for a record that's about to be called untouched.
fn Search.look_beyond_reach(edit self) {
  claim if succeeds {
    @continues(old self) and (old @records).passed.is_prefix_of(@records.passed)
  }

  while not (@stray_keys.is_empty() or @is_contradicted or @records.is_done()) {
    _ = @next_record()
  }
}

fn Search.has_record_before(self, offset: Int?) -> Bool {
  not @records.is_done() and if offset is some(end) { @records.start() < end } else { true }
}

// Returns the next record's key, and notes if its output has come already.
fn Search.next_record(edit self) -> Key? {
  proved require not @records.is_done()
  claim if succeeds {
    line = (old @records).line()
    @continues(old self)
      and @records.passed == (old @records).passed + [line]
      and result == key_in(@patterns.input, line)
  }

  key = @patterns.input.key_of(@records.line())
  if key is some(known) and @stray_keys.has(known) { @is_contradicted = true }
  @records.advance()
  key
}

// A rejection is counted here, and the caller has to check that there's a record for it.
fn Search.next_output(edit self) -> Answer {
  proved require not @outputs.is_done()
  claim if succeeds { @continues(old self) }
  claim every key: Key {
    if succeeds {
      @owed(key) == (old self).owed(key) + if result == :success(key) { 1 } else { 0 }
    }
  }

  answer = answer_in(@outputs.line(), @patterns)
  if answer is :rejection(key) { @rejections.increment(key) }
  if answer is :nothing {
    if matching.is_complete(@outputs.line()) {
      @unused.without_key += 1
    } else {
      @unused.incomplete += 1
    }
  }

  @outputs.advance()
  answer
}

fn answer_in(line: [u8], patterns: Patterns) -> Answer {
  if patterns.rejected is some(pattern) and pattern.fits(line) {
    return :rejection(matching.key_if_complete(pattern, line) else return :nothing)
  }

  :success(matching.key_if_complete(patterns.output, line) else return :nothing)
}

fn Search.add_output(edit self, key: Key) {
  if @matcher.add_output(key) { @check_rejections(key) } else { @add_strays(key, 1) }
}

// Like a success, each rejection needs a record of its own. But that record goes on waiting, since
// the importer may try it again.
fn Search.check_rejections(edit self, key: Key) {
  surplus = (@rejections.get(key) else return) - @matcher.outputs_awaited(key)
  if surplus <= 0 { return }
  @rejections[key] -= surplus
  @add_strays(key, surplus)
}

fn Search.add_strays(edit self, key: Key, count: Int) {
  @unused.without_record += count
  @stray_keys.add(key)
}
