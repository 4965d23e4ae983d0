"""A stand-in for the importer: importer.py INPUT OUTPUT [NAME=VALUE...]

It stores each reading in the file "database" at once, and logs it to OUTPUT through a buffer.
INPUT and OUTPUT may be - for the standard streams.

  die=N    kills itself when it has stored N readings
  hang=N   makes the file "hanging" and waits there instead
  drop=N   silently discards every Nth reading
  pause=N  makes the file "paused" there, and waits for the file "go-on"
  leap=N   seeks far ahead when it has stored N readings
  mmap=1   maps its input, so that its offset never moves
"""
import mmap
import os
import sys
import time

from stand_in import Store, die, pause, touch, wait_for

input_name, output_name = sys.argv[1:3]
options = {name: int(value) for name, value in (word.split("=") for word in sys.argv[3:])}
source = open(0 if input_name == "-" else input_name, "rb", buffering=4096)
store = Store(1 if output_name == "-" else output_name, buffer_size=4096)
if options.get("mmap"):
    source = mmap.mmap(source.fileno(), 0, prot=mmap.PROT_READ)

source.readline()
for number, line in enumerate(iter(source.readline, b""), start=1):
    if number == 1 and not options.get("mmap"):
        wait_for("go")  # Stay until the watcher has had a look, however busy the machine is.
    if "drop" in options and number % options["drop"] == 0:
        continue
    store.add(line)
    if number == options.get("pause"):
        pause()
    if number == options.get("leap"):
        source.seek(500_000, os.SEEK_CUR)
        source.readline()
    if number == options.get("die"):
        die()
    if number == options.get("hang"):
        touch("hanging")
        time.sleep(60)
store.log.close()
