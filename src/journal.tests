import system { FakeDisk, FileTime }

with Fs, Disk, FileInfo, FileControl = FakeDisk.new()

const ending = Ending { fate: :killed(9), total_read: 1250, output_size: 40 }

fn beginning() -> Beginning {
  Beginning {
    input: "/data/in\n.csv",
    input_key: `{meter},*`,
    header_lines: 1,
    fingerprint: Fingerprint { size: 900, modified: FileTime.from_nanos(7), sha256: "ab" },
    output: "/data/out",
    output_key: `ok {meter}`,
    output_start: 0,
  }
}

fn write_samples() -> Writer {
  var writer = begin("journal", beginning())
  writer.add_sample(Sample { bytes_read: 1100, output: 10, input: 100 })
  writer.add_sample(Sample { bytes_read: 1200, output: 20, input: 200 })
  writer
}

test "what's written is read back" {
  var writer = write_samples()
  expect load("journal").ending is none
  writer.end(ending)
  journal = load("journal")
  expect journal.beginning == beginning() and journal.ending == ending
  expect journal.trail.reach(1250, none) == 250 and journal.damaged_lines == 0
}

test "a journal is never begun twice" {
  _ = write_samples()
  expect begin("journal", beginning()) fails io.Error { reason: :exists, .. }
}

test "a journal that can't be begun leaves its name free" {
  Fs.failing_changes = [each(0..10)]
  _ = begin("journal", beginning()) catch _ {
    expect not io.exists("journal")
    return
  }

  expect load("journal").beginning == beginning()
}

test "a torn sample doesn't take the ending with it" {
  var writer = write_samples()
  torn = line_of(:sample(Sample { bytes_read: 1300, output: 30, input: 300 }))
  writer.write(torn.first_bytes(torn.size - 5))
  expect load("journal").damaged_lines == 1
  writer.end(ending)
  journal = load("journal")
  expect journal.ending == ending and journal.damaged_lines == 0 and journal.trail.furthest == 200
}

test "the longest ending and two notes need no more space" {
  var writer = write_samples()
  most = Size.largest()
  longest = Ending {
    fate: :exited(Int.min_value()),
    total_read: most,
    output_size: most,
    output_sha256: "f".repeat(64),
  }

  Fs.free_bytes = 0
  for (bytes_read, input) in [(most, most - 1), (most, most), (most - 1, most), (most, most)] {
    expect writer.add_sample(Sample { bytes_read, output: most, input }) fails io.Error { .. }
  }

  writer.add_input_change()
  writer.end(longest)
  writer.add_input_change()
  journal = load("journal")
  abridgment = journal.ending?.abridgment
  expect abridgment?.last_samples.size == 4 and journal.ending == Ending { ..longest, abridgment }
  expect journal.has_input_changed and journal.damaged_lines == 0
}

test "room that a power cut has filled with zeros isn't damage" {
  _ = write_samples()
  io.save("journal", io.read("journal") + List.filled(70, u8(0)))
  expect load("journal").damaged_lines == 0
}

test "a journal from before room was kept is read" {
  lines = [
    `caaad0cb {"entry":"began","input":"/in","input_key":"{a},*","header_lines":0,"fingerprint":{"size":4,"modified":"7","sha256":"ab"},"output":"/out","output_key":"+{a}","output_start":0}`,
    `992712bb {"entry":"sample","bytes_read":10,"output":0,"input":4}`,
    `6b70e9ef {"entry":"ended","fate":{"exited":0},"total_read":20}`,
  ]

  io.save("journal", lines.join("\n") + "\n")
  journal = load("journal")
  expect journal.beginning.output == "/out" and journal.trail.furthest == 4
  expect journal.ending?.total_read == 20 and journal.damaged_lines == 0
}

test "a changed byte loses entries, but never alters one" (position: u16, byte: u8) {
  var writer = write_samples()
  writer.end(ending)
  original = load("journal")
  var bytes = io.read("journal")
  at = Int(position) % bytes.size
  bytes[at] = byte
  io.save("journal", bytes)
  journal = load("journal") catch Unreadable(_) {
    expect at < line_of(:began(beginning())).size
    return
  }

  expect journal.beginning == beginning()
  expect journal.ending is none or journal.ending == ending
  expect journal.trail.samples.all(sample => original.trail.samples.has(sample))
}

type Step =
  | read_input(u8)
  | read_other(u8)
  | seek(u8)
  | sample
  | sample_in_reaping  // A worker's count is missed.
  | sample_elsewhere   // The input isn't open, or the leading reader has finished.
  | fill_disk(u8)      // leaves a few bytes
  | free_disk

test "a full disk changes nothing that the reach depends on, nor the output's known size" (
  steps: List<Step>,
  is_counted: Bool,
  is_watcher_killed: Bool,
  margin: u8,
  header_end: u8,
) {
  var writer = begin("journal", beginning()), whole = Trail.new(), offset = 0, total = 0
  for step in steps {
    match step {
      :read_input(size) => (offset, total) = (offset + size, total + size)
      :read_other(size) => total += size
      :seek(size) => offset += size
      :fill_disk(left) => Fs.free_bytes = left
      :free_disk => Fs.free_bytes = 1 << 20
      :sample | :sample_in_reaping | :sample_elsewhere => {}
    }

    // The importer reads on unseen, at times, but most steps are sampled.
    if step is :read_input(size) and size % 2 == 1 { continue }
    sample = Sample {
      bytes_read: if step is :sample_in_reaping { total / 2 } else { total },
      output: total,
      input: if step is :sample_elsewhere { offset / 2 } else { offset },
    }

    whole.add(sample)
    writer.add_sample(sample) catch io.Error { reason: :full, .. } {}
  }

  total_read: Size? = if is_counted and not is_watcher_killed { total } else { none }
  if not is_watcher_killed { writer.end(Ending { ..ending, total_read }) }
  journal = load("journal")
  expect journal.damaged_lines == 0 and journal.trail.samples.last() == whole.samples.last()
  expect journal.trail.longest_output == whole.longest_output
  expect journal.trail.reach(total_read, none) == whole.reach(total_read, none)
  expect journal.trail.reach(total_read, margin) == whole.reach(total_read, margin)
  if not is_watcher_killed {
    expect journal.trail.shows_progress(header_end) == whole.shows_progress(header_end)
  }
}
