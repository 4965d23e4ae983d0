// Pairs output records with the input records that had been read when they were written.
import ./keys { Key, Pattern }

// The most bytes that code can hold in a list. A proof's lists have no limit, so a claim has to
// check this before it passes one to code.
const longest_list = 1 << 48

// `Pattern.key_of`, for a proof's lines.
pub spec fn key_in(pattern: Pattern, line: [u8]) -> Key? {
  if line.size <= longest_list { pattern.key_of(line) } else { none }
}

// `Pattern.fits`, for a proof's lines.
pub spec fn fits(pattern: Pattern, line: [u8]) -> Bool {
  line.size <= longest_list and pattern.fits(line)
}

// Returns the key of a line of the output or an export, if the line is complete. A crash can cut
// the last line short, and a power cut can leave zeros that join the start of one line to the end
// of another.
pub fn key_if_complete(pattern: Pattern, line: [u8]) -> Key? {
  claim if result is not none { line.last() == '\n' and not line.has(0) }

  if is_complete(line) { pattern.key_of(line) } else { none }
}

pub fn is_complete(line: [u8]) -> Bool { line.last() == '\n' and not line.has(0) }

// The unfinished records that share a key, and how many output records have had that key.
type Waiting { records: List<Size>, outputs: Size }

// Records are numbered from 0, in the order that they're added.
pub type Matcher {
  pub readonly finished: List<Bool> = [],
  waiting: Map<Key, Waiting> = Map(),
  // For the proof: each record's key, and each accepted output's key and the record that it's for.
  pub readonly record_keys: ProofOnly<List<Key?>> = proof_only([]),
  output_keys: ProofOnly<List<Key>> = proof_only([]),
  credited: ProofOnly<List<Size>> = proof_only([]),
  // each output's key, even if refused
  pub readonly offered: ProofOnly<List<Key>> = proof_only([]),
}
  claim every key: Key { @output_keys.count_of(key) <= @offered.count_of(key) }
  claim @record_keys.size == @finished.size and @credited.size == @output_keys.size

  // Each output record counts for one input record, which has the same key.
  claim every output, record in @credited {
    record < @record_keys.size and @record_keys[record] == some(@output_keys[output])
  }

  // No record is finished without an output record of its own.
  claim every record, is_finished in @finished {
    if is_finished { @credited.has(record) }
  }

  claim every key, group in @waiting {
    group.outputs < group.records.size and every place, record in group.records {
      record < @record_keys.size
        and @record_keys[record] == some(key)
        and if place < group.outputs { @credited.has(record) }
    }
  }

pub fn Matcher.new() -> Matcher {
  claim result.finished.is_empty() and result.output_keys.is_empty() and result.offered.is_empty()

  Matcher {}
}

// Adds the next input record. One with no key can never be finished.
pub fn Matcher.add_record(edit self, take key: Key?) {
  // Being read doesn't finish a record.
  claim @finished == old @finished + [false]
  claim @record_keys == old @record_keys + [old key] and @output_keys == old @output_keys
  claim @offered == old @offered

  record = @finished.size
  @finished.push(false)
  @record_keys = proof_only(@record_keys + [key])
  if key is some(known) {
    @waiting.get_or_insert(known, Waiting { records: [], outputs: 0 }).records.push(record)
  }
}

// Counts an output record. Returns false if no record with its key is waiting.
//
// Nothing says which of several records with one key an output is for, and the importer may have
// dropped the first. So none of them is finished until there's an output for each.
pub fn Matcher.add_output(edit self, key: Key) -> Bool {
  claim @output_keys == if result { old @output_keys + [key] } else { old @output_keys }
  claim @record_keys == old @record_keys and @offered == old @offered + [key]

  @offered = proof_only(@offered + [key])
  edit group = @waiting.get(key) else return false
  @output_keys = proof_only(@output_keys + [key])
  @credited = proof_only(@credited + [group.records[group.outputs]])
  group.outputs += 1
  if group.outputs == group.records.size {
    for record in group.records { @finished[record] = true }
    _ = @waiting.swap_remove(key)
  }

  true
}

// Whether some of the unfinished records with this key were imported, but not all.
pub fn Matcher.is_shared_key(self, key: Key) -> Bool {
  @waiting.get(key) is some(group) and group.outputs > 0
}

// The same for a proof's keys.
pub spec fn Matcher.is_shared(self, key: Key) -> Bool {
  key.size <= longest_list and @is_shared_key(key)
}

// There are usually few, so looking among them is much quicker than asking about every record.
pub fn Matcher.shared_keys(self) -> Set<Key> {
  claim every key: Key { result.has(key) == @is_shared(key) }

  var shared = Set<Key>()
  for key, group in @waiting {
    if group.outputs > 0 { shared.add(key) }
  }

  shared
}

// How many more outputs with this key it would accept.
pub fn Matcher.outputs_awaited(self, key: Key) -> Int {
  if @waiting.get(key) is some(group) { group.records.size - group.outputs } else { 0 }
}

// How many of the records that were added with the key are finished.
pub spec fn Matcher.finished_with(self, key: Key) -> Int {
  range_list(0, @finished.size).count(record => @finished[record] and @record_keys[record] == key)
}

// No more records are finished than there were outputs with their key.
pub proof fn finishes_no_more_than_offered(matcher: Matcher, key: Key) {
  claim matcher.finished_with(key) <= matcher.offered.count_of(key)

  credits_cover(matcher.record_keys, matcher.credited, matcher.output_keys, key)
}

proof fn credits_cover(record_keys: [Key?], credited: [Size], output_keys: [Key], key: Key) {
  require credited.size == output_keys.size
  require every output, record in credited {
    record < record_keys.size and record_keys[record] == some(output_keys[output])
  }

  claim range_list(0, record_keys.size)
      .count(record => credited.any(each => each == record) and record_keys[record] == key)
    <= output_keys.count_of(key)

  if credited.size > 0 {
    last = credited.size - 1
    credits_cover(record_keys, credited[..last], output_keys[..last], key)
  }
}
