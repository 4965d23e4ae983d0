"""What the stand-in importers share: how they store a reading, wait for the test and die."""
import os
import signal
import time


class Store:
    """Stores each reading in the file "database" at once, and logs it through a buffer."""

    def __init__(self, output, buffer_size):
        self.log = open(output, "ab", buffering=buffer_size)
        self.database = open("database", "ab", buffering=0)

    def add(self, line):
        meter, moment, _ = line.split(b",")
        self.database.write(line)
        self.log.write(b"stored %s of %s\n" % (moment, meter))


def touch(name):
    open(name, "w").close()


def wait_for(name):
    while not os.path.exists(name):
        time.sleep(0.01)


def pause():
    """Makes the file "paused", and waits for the file "go-on"."""
    touch("paused")
    wait_for("go-on")


def die():
    """Whatever is in the log's buffer is lost."""
    os.kill(os.getpid(), signal.SIGKILL)
