"""An importer that takes "in" a chunk at a time, out of order, as a pool of workers does.

It reads a reply from its database for each reading, lets a sample see every few of them, and is
killed just after its second seek forward, with that chunk's output still in its buffer.
"""
import os
import signal
import time

CHUNK = 100_000

source = open("in", "rb", buffering=4096)
log = open("out", "ab", buffering=1 << 20)
database = open("database", "ab", buffering=0)
replies = open("/dev/zero", "rb", buffering=0)


def store(count, end):
    for _ in range(count):
        if source.tell() > end:
            return
        line = source.readline()
        meter, moment, _ = line.split(b",")
        database.write(line)
        replies.read(16)
        log.write(b"stored %s of %s\n" % (moment, meter))


for chunk in [0, 2, 1, 3, 5]:
    source.seek(chunk * CHUNK)
    source.readline()
    end = (chunk + 1) * CHUNK
    while source.tell() <= end:
        journal_size = os.path.getsize("job/journal")
        store(200, end)
        if chunk == 5:
            os.kill(os.getpid(), signal.SIGKILL)
        while os.path.getsize("job/journal") == journal_size:
            time.sleep(0.001)
    log.flush()
