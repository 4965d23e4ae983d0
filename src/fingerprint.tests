import file_details
import system { FakeDisk }

with Fs, Disk, FileInfo, FileControl = FakeDisk.new()

fn saved_input() -> Fingerprint {
  io.save("in", "M1,17\n")
  of(io.open("in"))
}

test "an input that's left alone passes" {
  original = saved_input()
  expect original.fits(io.open("in").stat())
  check_contents(io.open("in"), original)
}

test "a change is found even if the size and the time are kept" {
  original = saved_input()
  io.save("in", "M1,18\n")
  file_details.set_times("in", original.modified, original.modified)
  expect original.fits(io.open("in").stat())
  expect check_contents(io.open("in"), original) fails InputChanged {}
}

test "a change is found even if the bytes were put back" {
  original = saved_input()
  later = system.FileTime.from_seconds(original.modified.seconds + 1)
  file_details.set_times("in", later, later)
  expect not original.fits(io.open("in").stat())
  expect check_contents(io.open("in"), original) fails InputChanged {}
}
