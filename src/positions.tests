// Each pair is a count of bytes read and an input offset.
fn trail_of(looks: [(Size, Size)]) -> Trail {
  var trail = Trail.new()
  for (bytes_read, input) in looks { trail.add(Sample { bytes_read, output: 0, input }) }
  trail
}

test "what was read after the last sample counts toward the reach" {
  trail = trail_of([(1100, 100), (1200, 200)])
  expect trail.reach(1200, none) == 200
  expect trail.reach(1250, none) == 250
  expect trail.reach(1250, 30) == 280
}

test "with no final count, only a margin gives a reach" {
  trail = trail_of([(1100, 100), (1250, 250)])
  expect trail.reach(none, none) is none
  expect trail.reach(none, 30) == 280
  expect trail.longest_step() == 150
}

test "a final count is no use without two offsets, or if it has lost a process" {
  expect trail_of([]).reach(5000, none) is none
  expect trail_of([(1100, 100)]).reach(5000, none) is none
  expect trail_of([(1100, 0), (1200, 0), (1300, 0)]).reach(5000, none) is none
  expect trail_of([(1100, 100), (1200, 200)]).reach(1150, none) is none
}

test "a sample that has counted a read, but has the offset from before it, doesn't cut the reach" {
  expect trail_of([(1100, 100), (1300, 200)]).reach(1300, none) == 300
}

test "a lower offset, as when the leading reader has finished, doesn't cut the reach" {
  trail = trail_of([(100, 600), (200, 700), (600, 300), (700, 400)])
  expect trail.reach(700, none) == 1200
  expect trail.windows().map(window => window.input_end) == [600, 700]
}

test "a worker that read ahead and ended unseen counts toward the reach" {
  expect trail_of([(1100, 100), (6100, 100), (6100, 100)]).reach(6100, none) == 5100
  expect trail_of([(1100, 100), (6200, 200), (6200, 200)]).reach(6200, none) == 5200
}

test "what was read before the offset's last move but one doesn't lengthen the reach" {
  expect trail_of([(1100, 100), (6200, 200), (6300, 300), (6300, 300)]).reach(6300, none) == 300
}

test "a final count is no use if it doesn't explain an earlier move, or an earlier count" {
  expect trail_of([(1100, 100), (1100, 100), (1100, 900), (1200, 1000)]).reach(1200, none) is none
  expect trail_of([(1900, 100), (1100, 200), (1200, 300)]).reach(1200, none) is none
  expect trail_of([(1200, 100), (1200, 200), (1300, 300)]).reach(1300, none) == 300
}

test "a first sample that came up short is only forgiven if the importer reads on" {
  expect trail_of([(1000, 0), (1200, 100), (1200, 200)]).reach(1200, none) is none
  expect trail_of([(1000, 0), (1200, 100), (1200, 200), (1300, 300)]).reach(1300, none) == 300
}

// What the importer reads between two samples, from the input and from anything else.
data Interval { input: u8, other: u8 }

test "an importer that's seen to jump isn't trusted, however much it reads at other times" (
  before: List<Interval>,
  after: List<Interval>,
  at_startup: u16,
  at_the_end: u16,
) {
  quiet = List.filled(3, Interval { input: 0, other: 0 })
  var trail = Trail.new(), offset = 0, total: Int = at_startup
  for at, interval in quiet + before + after + quiet {
    offset += Int(interval.input) + 1
    total += Int(interval.input) + 1 + Int(interval.other)

    // This is more than it can read in four intervals.
    if at == quiet.size + before.size { offset += 2048 }
    trail.add(Sample { bytes_read: total, output: 0, input: offset })
  }

  expect trail.reach(total + Int(at_the_end), none) is none
}

test "a jump isn't trusted however early it comes, whatever was read at the start" (
  at_startup: u16,
  before_opening: List<u8>,
  intervals: List<Interval>,
  place: u8,
  at_the_end: u16,
) {
  steps = intervals + List.filled(3, Interval { input: 0, other: 0 })
  jump_at = Int(place) % (intervals.size + 1)
  var trail = Trail.new(), offset = 0, total: Int = at_startup

  // Only a sample from after the start can show that the first offset was reached by a jump.
  waits: List<u8> = if jump_at == 0 { [0, 0] } else { [] }
  for other in waits + before_opening {
    total += other
    trail.add(Sample { bytes_read: total, output: 0, input: 0 })
  }

  for at, interval in steps {
    offset += Int(interval.input) + 1
    total += Int(interval.input) + 1 + Int(interval.other)
    if at == jump_at { offset += 2048 }
    trail.add(Sample { bytes_read: total, output: 0, input: offset })
  }

  expect trail.reach(total + Int(at_the_end), none) is none
}

type Event =
  | read_input(u8)
  | read_other(u8)
  | rewind
  | sample
  | sample_in_read(u8)  // A read has been counted, and has yet to move the offset.
  | sample_in_reaping   // A worker's count is missed, on its way to its parent's.

test "an importer never gets past its reach, whenever it's sampled" (events: List<Event>) {
  var trail = Trail.new(), offset = 0, furthest = 0, total = 0
  var count_owed = 0  // what the count has to get to, to make up for a first sample that's short
  for event in events {
    match event {
      :read_input(size) => (offset, total) = (offset + size, total + size)
      :read_other(size) => total += size
      // A rewind hides the reads since the last sample, so the importer has to be seen before it.
      :rewind => {
        trail.add(Sample { bytes_read: total, output: 0, input: offset })
        offset = 0
      }
      :sample => trail.add(Sample { bytes_read: total, output: 0, input: offset })
      :sample_in_read(size) => {
        if trail.samples.is_empty() and offset > 0 and size > 0 { count_owed = total + size + size }
        trail.add(Sample { bytes_read: total + size, output: 0, input: offset })
        (offset, total) = (offset + size, total + size)
        trail.add(Sample { bytes_read: total, output: 0, input: offset })
      }
      :sample_in_reaping => {
        trail.add(Sample { bytes_read: 0, output: 0, input: offset })
        trail.add(Sample { bytes_read: total, output: 0, input: offset })
      }
    }

    furthest = max(furthest, offset)
  }

  if trail.reach(total, none) is some(reach) { expect reach >= furthest }
  expect trail.reach(total, 0) is some(vouched) and vouched >= furthest

  // All of its reads are counted, so there's no reason to give up on it. But say that the first
  // sample of its input came up short, and that it hadn't read as much again by the two samples
  // after the one that ended that read. Its samples are then just those of an importer that jumped.
  counted_soon = match trail.samples {
    [_, _, third, fourth, ..] => max(third.bytes_read, fourth.bytes_read)
    else => total
  }

  looks_like_a_jump = counted_soon < count_owed
  expect (trail.reach(total, none) is none) == (trail.samples.size < 2 or looks_like_a_jump)
}
