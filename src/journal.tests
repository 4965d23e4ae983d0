import system { FakeDisk, FileTime }

with Fs, Disk, FileInfo, FileControl = FakeDisk.new()

const ending = Ending { fate: :killed(9), total_read: 1250, output_size: 40 }

fn beginning() -> Beginning {
  Beginning {
    input: "/data/in\n.csv",
    input_key: `{meter},*`,
    header_lines: 1,
    fingerprint: Fingerprint { size: 900, modified: FileTime.from_nanos(7), sha256: "ab" },
    output: "/data/out",
    output_key: `ok {meter}`,
    output_start: 0,
  }
}

fn write_samples() {
  begin("journal", beginning())
  add_sample("journal", Sample { bytes_read: 1100, output: 10, input: 100 })
  add_sample("journal", Sample { bytes_read: 1200, output: 20, input: 200 })
}

test "what's written is read back" {
  write_samples()
  expect load("journal").ending is none
  end("journal", ending)
  journal = load("journal")
  expect journal.beginning == beginning() and journal.ending == ending
  expect journal.trail.reach(1250, none) == 250 and journal.damaged_lines == 0
}

test "a journal is never begun twice" {
  write_samples()
  expect begin("journal", beginning()) fails io.Error { reason: :exists, .. }
}

test "a torn sample doesn't take the ending with it" {
  write_samples()
  whole = io.read("journal")
  io.save("journal", whole[..whole.size - 5])
  end("journal", ending)
  journal = load("journal")
  expect journal.ending == ending and journal.damaged_lines == 1 and journal.trail.furthest == 100
}

test "a changed byte loses entries, but never alters one" (position: u16, byte: u8) {
  write_samples()
  end("journal", ending)
  original = load("journal")
  var bytes = io.read("journal")
  at = Int(position) % bytes.size
  bytes[at] = byte
  io.save("journal", bytes)
  journal = load("journal") catch Unreadable(_) {
    expect at < line_of(:began(beginning())).size
    return
  }

  expect journal.beginning == beginning()
  expect journal.ending is none or journal.ending == ending
  expect journal.trail.samples.all(sample => original.trail.samples.has(sample))
}
