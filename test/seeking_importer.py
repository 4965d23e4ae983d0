"""An importer that takes "in" a chunk at a time, out of order, as a pool of workers does.

It reads a reply from its database for each reading, lets a sample see every few of them, and is
killed just after its second seek forward, with that chunk's output still in its buffer.
"""
import os
import time

from stand_in import Store, die

CHUNK = 100_000

source = open("in", "rb", buffering=4096)
store = Store("out", buffer_size=1 << 20)
replies = open("/dev/zero", "rb", buffering=0)


def load(count, end):
    for _ in range(count):
        if source.tell() > end:
            return
        store.add(source.readline())
        replies.read(16)


for chunk in [0, 2, 1, 3, 5]:
    source.seek(chunk * CHUNK)
    source.readline()
    end = (chunk + 1) * CHUNK
    while source.tell() <= end:
        journal_size = os.path.getsize("job/journal")
        load(200, end)
        if chunk == 5:
            die()
        while os.path.getsize("job/journal") == journal_size:
            time.sleep(0.001)
    store.log.flush()
