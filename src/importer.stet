// Starts the importer, passes signals on to it, and learns how it ended.
import cli
import error
import exec
import io
import tasks
import unix
import ./journal { Fate }
import ./proc

pub type Importer {
  child: exec.Child,
  pub readonly root: Int,  // the process that all of the importer's processes are below
}

// The importer certainly hasn't run.
pub data CannotStart { reason: Text }

// The importer runs as a tree, so none of its processes outlives it or the watcher, to read on
// unseen. The tree also holds the job's lock until the last of them is gone.
pub fn Importer.start(program: cli.Setting, arguments: cli.Rest, lock: io.Lock) -> Importer {
  :ok(held_lock) = Exec.from_file(lock.file, 0)
    else fail CannotStart { reason: "the job's lock can't be passed on" }

  options = exec.Start {
    // A tree is in the background, where a read from the terminal would pause it.
    input: if Terminal.is_terminal(:input) { :discard } else { :inherit },
    output: :inherit,
    error: :inherit,
    extra_fds: [held_lock.id()],
    first_extra_fd: lock_descriptor,
    passes_inherited_fds: true,
    group: :tree(0s),
  }

  child = match exec.start(exec.any_program(program.setting(), arguments.texts()), options) {
    :started(started) => started
    :not_runnable => fail CannotStart { reason: "it isn't a program" }
    :failed(:busy | :canceled | :other) => fail error.other("the importer may not have started")
    :failed(reason) => fail CannotStart { reason: "{reason}" }
  }

  root = root_above(Exec.pid(child))
  Importer { child, root }
}

// Shell scripts use the low numbers for their own files.
const lock_descriptor = 100

// A tree has a helper process at its top, which adopts the importer's orphans.
fn root_above(pid: Int) -> Int {
  if pid > 0 and Machine.process(pid) is :ok(info) and info.parent != Process.pid() {
    return info.parent
  }

  pid
}

// Returns early if the importer ends or the task is canceled.
pub fn Importer.wait(self, limit: Duration) {
  _ = tasks.limit_waits(limit, () => Exec.wait_without_reaping(@child))
}

pub fn Importer.has_ended(self) -> Bool { Exec.has_ended(@child) }

pub fn Importer.send(self, signal: unix.SignalKind) {
  // These only fail if it has just ended. A paused process needs SIGCONT to act on the first.
  _ = Exec.signal(@child, signal, true)
  _ = Exec.signal(@child, :cont, true)
}

// Returns how it ended, and at least as many bytes as its processes read in all.
//
// Its offsets vanished when it died. But reaping it adds its count of bytes read to this process's,
// and that shows how much it can have read since the last sample.
pub fn Importer.reap(take self) -> (Fate, Size?) {
  before = proc.own_bytes_read()
  fate: Fate = match exec.wait_for_end(@child) {
    :exited(code) => :exited(code)
    :killed(signal) => :killed(signal)
    :gone | :timed_out => fail error.other("the importer wasn't seen to end")
  }

  after = proc.own_bytes_read()
  (fate, if before is some(own) and after is some(both) { Size.of(both - own) } else { none })
}
