// Works out what the sampled offsets say about how far the importer read.

// One look at the running importer. Its parts are read in the order that they're listed here.
pub data Sample {
  bytes_read: Size,  // by all of its processes, from anything
  output: Size,      // its offset in the output
  input: Size,       // its offset in the input, or 0 if it didn't have that open
}

// The output up to `output_end` can only come from records that start before `input_end`.
pub data Window { output_end: Size, input_end: Size }

// Stands in for a trail that there wasn't room to save, and gives the same reach.
pub data Abridgment {
  last_samples: List<Sample>,  // at most four, from the one before the offset's last move
  trusts_count: Bool,          // what all of the samples said of the final count
  longest_output: Size = 0,
}

const at_launch = Sample { bytes_read: 0, output: 0, input: 0 }

pub type Trail {
  // The last two samples from before the input offset first moved.
  lead_in: [Sample; 2] = [at_launch, at_launch],
  // Only the samples at the furthest input offset so far. A lower one may be a second reader's, or
  // come after a rewind, so it doesn't limit what was read.
  pub readonly samples: List<Sample> = [],
  pub readonly furthest: Size = 0,
  pub readonly longest_output: Size = 0,  // in any sample, even one that isn't kept
  // If samples are missing, those that are left can't judge the final count, so an abridgment has.
  pub readonly trusts_count: Bool? = none,
}
  claim every sample in @samples { sample.input <= @furthest }
  claim every at in 1..@samples.size { @samples[at - 1].input <= @samples[at].input }
  claim @furthest == (@samples.last()?.input else 0)

pub fn Trail.new() -> Trail { Trail {} }

pub fn Trail.add(edit self, sample: Sample) {
  claim @furthest == max(old @furthest, sample.input)
  claim @longest_output == max(old @longest_output, sample.output)

  @longest_output = max(@longest_output, sample.output)
  if sample.input == 0 and @samples.is_empty() { @lead_in = [@lead_in[1], sample] }

  // An importer that maps its input, or reads it with pread, stays at offset 0 throughout.
  if sample.input == 0 or sample.input < @furthest { return }
  @samples.push(sample)
  @furthest = sample.input
}

pub fn Trail.abridge(self, total_read: Size?) -> Abridgment {
  claim result.last_samples.size <= 4

  // Of the samples at the furthest offset, the one with the lowest count gives the longest reach.
  arrival = @samples.count(sample => sample.input < @furthest)
  lowest = arrival + (@samples[arrival..].find_min_by(sample => sample.bytes_read) else 0)
  var kept: List<Int> = [arrival - 1, arrival, lowest, @samples.size - 1]
  kept.dedup()
  Abridgment {
    last_samples: kept.filter_map(at => @samples.get(at)),
    trusts_count: total_read is some(total) and @can_trust(total),
    longest_output: @longest_output,
  }
}

// Ends the samples that were saved with an abridgment of them all.
pub fn Trail.completed_by(self, abridgment: Abridgment) -> Trail {
  var trail = Trail {
    longest_output: max(@longest_output, abridgment.longest_output),
    trusts_count: abridgment.trusts_count,
  }

  for sample in @samples {
    if abridgment.last_samples.first() is some(first) and sample.input >= first.input { break }
    trail.add(sample)
  }

  for sample in abridgment.last_samples { trail.add(sample) }
  trail
}

pub fn Trail.windows(self) -> List<Window> {
  @samples.map(sample => Window { output_end: sample.output, input_end: sample.input })
}

// Whether the importer was seen at two places among the records, which begin at `header_end`. One
// place isn't enough: it may have read just the header there, and got its records some other way.
pub fn Trail.shows_progress(self, header_end: Int) -> Bool {
  @samples.any(sample => header_end <= sample.input < @furthest)
}

// Returns the importer's reach, which is an offset that it can't have read past, or none if that
// isn't known. `total_read` is its final count of bytes read, if the watcher saw it end. `margin`
// is how much further the operator says that it may have gone.
pub fn Trail.reach(self, total_read: Size?, margin: Size?) -> Int? {
  // Nothing that the importer was seen to read is beyond its reach.
  claim if result is some(reach) { reach >= @furthest + (margin else 0) }

  // The last offset that was seen is never taken for the last that it got to.
  claim if total_read is none and margin is none { result is none }

  // It may have spent all of its later reads on the input, and a margin only adds to that.
  claim if result is some(reach) and total_read is some(total) {
    reach - (margin else 0) >= match @samples.last() {
      some(sample) => sample.input + total - sample.bytes_read
      none => total
    }
  }

  // A count alone is never trusted.
  claim if margin is none and @samples.size < 2 { result is none }

  // So may a second reader that was never seen, at any time since the offset last moved.
  claim if result is some(reach) and total_read is some(total) {
    every at, sample in @samples {
      if sample.input == @furthest or @samples.get(at + 1)?.input == @furthest {
        reach - (margin else 0) >= sample.input + total - sample.bytes_read
      }
    }
  }

  total = total_read else return @furthest + try margin
  counted = counted_reach(@samples, total)
  if margin is some(extra) { return counted + extra }
  if @can_trust(total) { counted } else { none }
}

fn Trail.can_trust(self, total_read: Size) -> Bool {
  if @samples.size < 2 { return false }
  @trusts_count else (@is_explained_by(total_read) and not @has_jump(total_read))
}

// How far an importer that reads in order can have got, once it has read `total_read` bytes.
//
// Linux counts a read just before it moves the offset, so a sample that falls between the two
// comes up a buffer short. And while the offset rests, a worker can read ahead by a descriptor of
// its own, and end unseen. Using every sample from just before the last move covers both. With
// fewer than two, the importer's start stands in for the earlier one.
fn counted_reach(samples: [Sample], total_read: Size) -> Int {
  furthest = samples.last()?.input else 0
  var reach: Int = if samples.size < 2 { max(furthest, total_read) } else { furthest }
  for at, sample in samples {
    if at + 1 == samples.size or samples[at + 1].input == furthest {
      reach = max(reach, reach_after(sample, total_read))
    }
  }

  reach
}

// Whether the final count covers all that was seen. If it doesn't, Linux has dropped a process's
// count or left out some kind of read, and may have done so again after the last sample.
fn Trail.is_explained_by(self, total_read: Size) -> Bool {
  var previous: Int = @furthest
  for sample in @samples {
    // One sample may come up short, as above, but not two in a row.
    current = reach_after(sample, total_read)
    if total_read < sample.bytes_read or max(previous, current) < @furthest { return false }
    previous = current
  }

  true
}

// Whether the offset ever moved further than the reads around that time can explain. The final
// count can't tell, since a long run's other reads would make up for any jump.
fn Trail.has_jump(self, total_read: Size) -> Bool {
  for at, sample in @samples {
    has_moved = at == 0 or sample.input != @samples[at - 1].input
    if not has_moved { continue }

    read_by_then = @count_after(at, total_read)
    if @starts_of_move(at).all(start => reach_after(start, read_by_then) < sample.input) {
      return true
    }
  }

  false
}

// The samples that the move to the offset of sample `at` may be measured from. As in
// `counted_reach`, they go back to just before the move before it.
//
// What an importer reads as it starts up could explain any jump. So the lead-in only counts for the
// first move, even though the first sample of the input may have come up a buffer short.
fn Trail.starts_of_move(self, at: Size) -> [Sample] {
  if at == 0 { return @lead_in }
  earlier = @samples[..at]
  resting = earlier[at - 1].input
  first = earlier.find_last_where(sample => sample.input < resting) else 0
  earlier[first..]
}

// A count that covers all that had been read at the offset of sample `at`. The sample's own count
// is older than its offset, and the next one may miss a worker that's being reaped.
fn Trail.count_after(self, at: Size, total_read: Size) -> Size {
  [next, after_next, ..] = @samples[at + 1..] else return total_read
  max(next.bytes_read, after_next.bytes_read)
}

fn reach_after(sample: Sample, total_read: Size) -> Int {
  sample.input + total_read - sample.bytes_read
}

// The most that the input offset grew from one sample to the next, as a guide to a margin.
pub fn Trail.longest_step(self) -> Int {
  var longest = 0, previous = 0
  for sample in @samples {
    longest = max(longest, sample.input - previous)
    previous = sample.input
  }

  longest
}
