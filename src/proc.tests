import system { FakeDisk }

with Fs, Disk, FileInfo, FileControl = FakeDisk.new()

const reading = "0100000"
const writing = "0102001"

fn add_process(pid: Int, bytes_read: Int, children: Str = "", status: Str = "State:\tS\n") {
  Fs.files["/proc/{pid}/io"] = "rchar: {bytes_read}\nwchar: 7\n".bytes
  Fs.files["/proc/{pid}/status"] = status.bytes
  Fs.files["/proc/{pid}/task/{pid}/children"] = children.bytes
}

fn add_descriptor(pid: Int, number: Int, path: Path, flags: Str, offset: Int) {
  id = id_of(io.open(path))
  Fs.files["/proc/{pid}/fdinfo/{number}"] =
    "pos:\t{offset}\nflags:\t{flags}\nmnt_id:\t{id.mount else 1}\nino:\t{id.inode}\n".bytes
}

fn make_files() {
  for name in ["in", "out", "other"] { io.save("./{name}", "12345") }
}

fn look() -> Observation { observe(10, id_of(io.open("in")), "out") }

test "offsets are found in any descendant, and counts are added up" {
  make_files()
  add_process(10, 1000, children: "11 12 ")
  add_process(11, 200, children: "13 ")
  add_process(13, 30)  // 12 has just ended.
  add_descriptor(10, 0, "in", reading, 100)
  add_descriptor(13, 3, "in", reading, 400)
  add_descriptor(13, 4, "other", writing, 9000)
  add_descriptor(11, 1, "out", writing, 3)
  add_descriptor(11, 5, "out", reading, 5)
  expect look() == Observation {
    sample: Sample { bytes_read: 1230, output: 3, input: 400 },
    is_stopped: false,
    loses_counts: false,
  }
}

test "the output's size stands in while it isn't open" {
  make_files()
  add_process(10, 1000)
  expect look().sample == Sample { bytes_read: 1000, output: 5, input: 0 }
  io.remove("out")
  expect look().sample.output == 0
}

test "a file with the same inode on another mount isn't the input" {
  found = Descriptor {
    pid: 1,
    number: 0,
    file: FileId { mount: 2, inode: 7 },
    offset: 0,
    is_writable: false,
  }

  expect found.is_for(FileId { mount: 2, inode: 7 })
  expect not found.is_for(FileId { mount: 3, inode: 7 })
}

test "a paused process is noticed, and so is one that ignores its children, if any" {
  make_files()
  status = "State:\tT (stopped)\nSigIgn:\t8000000000010000\n"
  add_process(10, 0, status: status)
  expect look().is_stopped and look().loses_counts
  add_process(10, 0, "11 ", status)
  expect look().loses_counts
  add_process(10, 0, "11 ", "SigIgn:\tfffffffffffeffff\n")
  expect not look().loses_counts
}

test "a mapping of the input is noticed in any descendant" {
  make_files()
  add_process(10, 0, children: "11 ")
  add_process(11, 0)
  name = each("in", "other")
  Fs.files["/proc/11/maps"] = """
    55d0c0a00000-55d0c0a21000 rw-p 00000000 00:00 0                  [heap]
    7f10e4000000-7f10e4044000 r--s 00000000 fe:00 {id_of(io.open("./{name}")).inode}     /a file

    """.bytes
  expect look().loses_counts == (name == "in")
}
