// Reads the importer's offsets and counts from /proc.
import io
import unix
import ./positions { Sample }

// Names a file as /proc/PID/fdinfo does, so it's found whatever path it was opened by.
pub data FileId { mount: Int?, inode: Int }

pub fn id_of(file: io.File) -> FileId {
  mount: Int? = if FileInfo.id_of(file.handle) is :ok(identity) { identity.mount } else { none }
  FileId { mount, inode: file.stat().inode }
}

pub data Observation {
  sample: Sample,
  is_stopped: Bool,  // One of the processes is paused, as when it wants the terminal.
  // One can read without being counted. It has mapped the input, or it ignores SIGCHLD, so that
  // Linux drops its children's counts as they end. A child may come and go between two samples.
  loses_counts: Bool,
}

// Looks at the process `root` and its descendants.
//
// The order matters, since they keep running. The count and the output offset come first, so that
// all the input that led to them is behind the input offset.
pub fn observe(root: Int, input: FileId, output_path: Path) -> Observation {
  processes = family_of(root)
  descriptors = processes.flat_map(process => descriptors_of(process.pid))
  output = output_offset(output_path, descriptors)
  var input_offset: Size = 0
  for earlier in descriptors {
    if earlier.is_for(input) and descriptor(earlier.pid, earlier.number) is some(now) {
      if now.is_for(input) { input_offset = max(input_offset, now.offset) }
    }
  }

  bytes_read = processes.sum(process => process.bytes_read)
  Observation {
    sample: Sample { bytes_read, output, input: input_offset },
    is_stopped: processes.any(process => process.is_stopped),
    loses_counts: processes.any(
      process => process.ignores_children or has_mapped(process.pid, input)
    ),
  }
}

// An importer that opens its output for each record is seldom seen with it, so the size stands in.
fn output_offset(path: Path, descriptors: [Descriptor]) -> Size {
  file = io.open(path) catch io.Error { reason: :missing, .. } { return 0 }
  id = id_of(file)
  writers = descriptors.filter(each => each.is_writable and each.is_for(id))
  writers.map(writer => writer.offset).max() else file.size()
}

// The bytes that this process has read. Linux adds a child's count to it when the child is reaped.
pub fn own_bytes_read() -> Size? { size_field(try read_if_visible("/proc/self/io"), "rchar") }

data Member { pid: Int, bytes_read: Size, is_stopped: Bool, ignores_children: Bool }

// Parents are read before their children. So a child that's reaped meanwhile may be missed, which
// only widens the reach, but it's never counted both by itself and in its parent.
fn family_of(root: Int) -> List<Member> {
  var members = List<Member>(), pids: List<Int> = [root]
  while pids.get(members.size) is some(pid) {
    counts = read_if_visible("/proc/{pid}/io") else []
    status = read_if_visible("/proc/{pid}/status") else []
    members.push(Member {
      pid,
      bytes_read: size_field(counts, "rchar") else 0,
      is_stopped: field(status, "State") is some(state) and state.starts_with("T"),
      ignores_children: ignores_children(status),
    })

    for child in children_of(pid) { pids.push_unique(child) }
  }

  members
}

fn ignores_children(status: [u8]) -> Bool {
  mask = field(status, "SigIgn") else return false
  bits = mask.last_items(8).parse_digits(16) else return false
  ((bits >> (unix.SignalKind.chld.number - 1)) & 1) == 1
}

// A mapping's fifth word is its inode. Its device isn't compared, since some file systems give
// another one there, and taking some other file for the input only lengthens the review list.
fn has_mapped(pid: Int, file: FileId) -> Bool {
  mappings = read_if_visible("/proc/{pid}/maps") else return false
  inode = "{u64.wrap(file.inode)}"
  mappings.split('\n').any(mapping => mapping.words().get(4) == inode.bytes)
}

fn children_of(pid: Int) -> List<Int> {
  numbers_in("/proc/{pid}/task").flat_map(thread => {
    listed = read_if_visible("/proc/{pid}/task/{thread}/children") else []
    listed.words().filter_map(word => word.to_int())
  })
}

data Descriptor { pid: Int, number: Int, file: FileId, offset: Size, is_writable: Bool }

fn Descriptor.is_for(self, file: FileId) -> Bool {
  @file.inode == file.inode and (file.mount is none or @file.mount == file.mount)
}

fn descriptors_of(pid: Int) -> List<Descriptor> {
  numbers_in("/proc/{pid}/fdinfo").filter_map(number => descriptor(pid, number))
}

const access_mode_bits = 0o3  // O_ACCMODE, whose bits are 0 for a file that's only read

// Returns none if it has been closed, or has no plain offset, as some devices don't.
fn descriptor(pid: Int, number: Int) -> Descriptor? {
  info = try read_if_visible("/proc/{pid}/fdinfo/{number}")
  inode = Int.wrap(try (try field(info, "ino")).to_u64())
  flags = try (try field(info, "flags")).parse_digits(8)
  Descriptor {
    pid,
    number,
    file: FileId { mount: size_field(info, "mnt_id"), inode },
    offset: try size_field(info, "pos"),
    is_writable: (flags & access_mode_bits) != 0,
  }
}

// Returns the value on the line `name: value`.
fn field(contents: [u8], name: Str) -> [u8]? {
  for line in contents.split('\n') {
    if line.cut(':') is (label, some(value)) and label == name.bytes { return value.trim() }
  }

  none
}

fn size_field(contents: [u8], name: Str) -> Size? {
  Size.of(try (try field(contents, name)).to_int())
}

// A process can end at any moment, even in the middle of a read, and one that has gained privileges
// is hidden.
fn is_out_of_sight(failure: io.Error) -> Bool {
  failure.reason is :missing | :denied
    or (FileInfo.take_cause(failure.reason) is some(cause) and cause.name() == "ESRCH")
}

fn read_if_visible(path: Path) -> List<u8>? {
  io.read(path) catch e {
    if is_out_of_sight(e) { none } else { fail e }
  }
}

fn numbers_in(folder: Path) -> List<Int> {
  names = io.list_names(folder) catch e {
    if is_out_of_sight(e) { return [] } else { fail e }
  }

  names.filter_map(name => name.to_int())
}
