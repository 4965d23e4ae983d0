import system { FakeDisk }

with Fs, Disk, FileInfo, FileControl = FakeDisk.new()

fn lines_in(contents: Str, from: Size = 0, to: Size = system.no_limit) -> List<Text> {
  io.save("file", contents)
  file = io.open("file")
  var lines = Lines.of(file, from, to), found = List<Text>()
  while not lines.is_done() {
    expect contents.bytes[lines.start()..lines.end()] == lines.line()
    found.push(lines.line().utf8_lossy())
    lines.advance()
  }

  found
}

test "every byte is in a line" {
  expect lines_in("").is_empty()
  expect lines_in("\u{feff}a\r\n\nb") == ["\u{feff}a\r\n", "\n", "b"]
}

test "a line may be longer than the buffer" {
  long = "x".repeat(200_000) + "\n"
  expect lines_in("a\n{long}b\n") == ["a\n", long, "b\n"]
}

test "a line that begins before the range is left out, and one that ends after it is cut" {
  expect lines_in("ab\ncd\nef\n", from: each(1, 2, 3), to: 8) == ["cd\n", "ef"]
  expect lines_in("ab\n", from: each(3, 4, 99), to: each(0, 3, 200)).is_empty()
}
