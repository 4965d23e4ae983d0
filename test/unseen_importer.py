"""An importer that reads the header of "in" plainly, and its records in a way that's hard to see.

unseen_importer.py WAY [WORD...]

It waits for the file "go", stores 3,000 readings in "database", and is killed with its output
still in its buffer. WAY is one of:

  map       maps the input
  nocldwait forks a worker under SA_NOCLDWAIT, so that Linux drops the worker's count
  ignore    the same, by ignoring SIGCHLD
  worker    forks a worker that opens the input for itself, and reaps it

and the words are:

  buffered  reads the header through a buffer, which takes in the first records too
  logged    first imports 20 readings plainly, and logs them
  pause     after 1,000 readings, makes the file "paused" and waits for "go-on"
  linger    does that once the worker has gone
  batches   does that between two workers, of which the first stores 1,000 readings
"""
import ctypes
import mmap
import os
import signal
import sys

from stand_in import Store, die, pause, wait_for

SA_NOCLDWAIT = 2


class SignalAction(ctypes.Structure):
    _fields_ = [
        ("handler", ctypes.c_void_p),
        ("mask", ctypes.c_ubyte * 128),
        ("flags", ctypes.c_int),
        ("restorer", ctypes.c_void_p),
    ]


def store_and_die(read_line, count=3000):
    for number in range(1, count + 1):
        store.add(read_line())
        if number == 1000 and "pause" in words:
            pause()
    die()


def run_worker(count):
    if os.fork() == 0:
        own = source
        if way == "worker":
            own = open("in", "rb", buffering=4096)
            own.seek(source.tell())
        store_and_die(own.readline, count)
    try:
        os.wait()
    except ChildProcessError:
        pass  # The worker has gone, and Linux has kept nothing of it.


way, *words = sys.argv[1:]
if way == "nocldwait":
    action = SignalAction(flags=SA_NOCLDWAIT)
    assert ctypes.CDLL(None).sigaction(signal.SIGCHLD, ctypes.byref(action), None) == 0
if way == "ignore":
    signal.signal(signal.SIGCHLD, signal.SIG_IGN)

source = open("in", "rb", buffering=4096 if "buffered" in words else 0)
store = Store("out", buffer_size=1 << 20)
source.readline()
wait_for("go")
if "logged" in words:
    for _ in range(20):
        store.add(source.readline())
    store.log.flush()

if way == "map":
    mapped = mmap.mmap(source.fileno(), 0, prot=mmap.PROT_READ)
    mapped.seek(source.tell())
    store_and_die(mapped.readline)

if "batches" in words:
    run_worker(1000)
    pause()
run_worker(2000 if "batches" in words else 3000)
if "linger" in words:
    pause()
die()
