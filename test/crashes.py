#!/usr/bin/env python3
"""Runs the built program, $PROGRAM, on real importers, and kills them in different ways."""
import json
import os
import resource
import shlex
import signal
import subprocess
import sys
import time
from collections import Counter
from contextlib import contextmanager
from pathlib import Path

PROGRAM = os.environ["PROGRAM"]
IMPORTER = [sys.executable, "-BS", str(Path(__file__).resolve().with_name("importer.py"))]
UNSEEN_IMPORTER = [*IMPORTER[:2], str(Path(IMPORTER[2]).with_name("unseen_importer.py"))]
SEEKING_IMPORTER = [*IMPORTER[:2], str(Path(IMPORTER[2]).with_name("seeking_importer.py"))]
HEADER = b"meter,time,kwh\n"
READINGS = [b"M%04d,T%03d,%d\n" % (n % 1000, n // 1000, n % 97) for n in range(100_000)]

# The importer's two buffers hold about 450 readings. The rest allows for whatever else its
# processes read near the end, which has to be taken for input.
SHORT_LIST = 10_000


def wait_until(condition):
    deadline = time.monotonic() + 60
    while not condition():
        assert time.monotonic() < deadline, "waited too long"
        time.sleep(0.01)


def lines_of(name):
    return Path(name).read_bytes().splitlines(keepends=True)


def samples_in(job):
    journal = Path(job, "journal")
    whole_lines = journal.read_text().split("\n")[1:-1] if journal.exists() else []
    entries = [json.loads(line.split(" ", 1)[1]) for line in whole_lines]
    return [entry for entry in entries if entry["entry"] == "sample"]


def offsets_seen(job):
    return [sample["input"] for sample in samples_in(job) if sample["input"]]


def start(command, job="job", source="in", options=(), is_visible=True, is_held=False, **streams):
    """Starts a watch, and lets the importer go on once its offset is in the journal."""
    Path("go").unlink(missing_ok=True)
    watcher = subprocess.Popen(
        [PROGRAM, "watch", "--job", job, "--input", source, "--header-lines", "1"]
        + ["--input-key", "{meter},{time},*", "--output", "out"]
        + ["--output-key", "stored {time} of {meter}", *options, *command],
        **streams,
    )
    if is_visible:
        wait_until(lambda: len(offsets_seen(job)) >= 2)
    if not is_held:
        Path("go").touch()
    return watcher


@contextmanager
def between_two_samples(watcher):
    watcher.send_signal(signal.SIGSTOP)
    try:
        yield
    finally:
        watcher.send_signal(signal.SIGCONT)


def fill_disk(watcher):
    """To the watcher, a limit on its files' size is like a full disk."""
    size = Path("job/journal").stat().st_size
    resource.prlimit(watcher.pid, resource.RLIMIT_FSIZE, (size, size))


def wait_for_samples(watcher):
    """Waits for several, saved or not, by counting the watcher's reads."""

    def reads():
        return int(Path(f"/proc/{watcher.pid}/io").read_text().split("syscr:")[1].split()[0])

    enough = reads() + 300
    wait_until(lambda: reads() > enough)


def has_stored(count):
    database = Path("database")
    return database.exists() and database.stat().st_size == len(b"".join(READINGS[:count]))


def has_settled(job):
    """Whether the last two samples agree, and were taken after some output."""
    earlier, latest = samples_in(job)[-2:]
    return earlier == latest and latest["output"] > 0


def divide(*options):
    return subprocess.run([PROGRAM, "divide", "--job", "job", *options]).returncode


def check_groups(result="job/result", source="in"):
    """Compares the groups with what the database really has. Returns the doubtful and untouched."""
    header, *untouched = lines_of(f"{result}/remaining")
    doubtful = [line.split(b"\t")[2] for line in lines_of(f"{result}/review.tsv")]
    records = lines_of(source)[1:]
    finished = set(records) - set(doubtful) - set(untouched)
    stored = set(lines_of("database"))
    logged = set(lines_of("out"))
    assert header == HEADER
    assert Counter([*finished, *doubtful, *untouched]) == Counter(records)
    assert not stored & set(untouched), "a reading would be imported twice"
    assert finished <= stored, "a reading would be lost"
    assert finished == {
        record for record in records if b"stored %s of %s\n" % (record[6:10], record[:5]) in logged
    }
    return doubtful, untouched


def two_crashes_and_a_clean_finish():
    source, reviewed = "in", []
    for job, fault in [("first", ["die=30000"]), ("second", ["die=20001"]), ("third", [])]:
        watcher = start([*IMPORTER, source, "out", *fault], job, source, ["--append"])
        assert watcher.wait() == (1 if fault else 0)
        doubtful, untouched = check_groups(f"{job}/result", source)
        assert len(doubtful) < SHORT_LIST and bool(untouched) == bool(fault)
        reviewed += doubtful
        source = f"{job}/result/remaining"
    stored = lines_of("database")
    assert len(stored) == len(set(stored)) and set(stored) | set(reviewed) == set(READINGS)


def reads_after_the_last_sample():
    watcher = start([*IMPORTER, "in", "out", "die=60000"], is_held=True)
    with between_two_samples(watcher):
        Path("go").touch()
        wait_until(lambda: has_stored(60000))
        time.sleep(0.5)
    assert watcher.wait() == 1
    doubtful, untouched = check_groups()
    assert len(doubtful) < SHORT_LIST and untouched


def a_signal_is_passed_on():
    watcher = start([*IMPORTER, "in", "out", "hang=60000"])
    wait_until(Path("hanging").exists)
    watcher.send_signal(signal.SIGTERM)
    assert watcher.wait() == 1
    assert "killed by signal 15" in Path("job/result/summary.txt").read_text()
    check_groups()


def dropped_records_in_a_pipeline():
    line = f"cat in | {shlex.join(IMPORTER)} - - drop=7000 die=50000"
    with open("out", "wb") as output:
        assert start(["sh", "-c", line], stdout=output).wait() == 1
    # A pipeline reads each byte twice, so with no recent sample the reach may cover the whole file.
    doubtful, _ = check_groups()
    assert set(READINGS[6999:50000:7000]) <= set(doubtful)


def a_pipeline_that_stalls():
    line = f"cat in | {shlex.join(IMPORTER)} - out hang=30000"
    watcher = start(["sh", "-c", line], is_held=True)
    # Let a sample see that Python has loaded, or its own files might be taken for input.
    wait_until(Path("database").exists)
    time.sleep(0.3)
    Path("go").touch()
    wait_until(Path("hanging").exists)
    wait_until(lambda: offsets_seen("job")[-2] >= Path("database").stat().st_size)
    watcher.send_signal(signal.SIGTERM)
    assert watcher.wait() == 1
    assert check_groups()[1]


def a_wrapper_that_dies_first():
    line = f"{shlex.join(IMPORTER)} in out hang=40000 & until [ -e hanging ]; do :; done"
    assert start(["sh", "-c", line]).wait() == 1
    doubtful, untouched = check_groups()
    assert len(doubtful) < SHORT_LIST and untouched


def processes_that_end_as_they_are_sampled():
    Path("in").write_bytes(HEADER + b"".join(READINGS[:1500]))
    line = "while IFS=, read meter time _; do echo stored $time of $meter | cat >> out; done < in"
    watcher = start(
        ["sh", "-c", line], options=["--interval", "1ms"], is_visible=False, stderr=subprocess.PIPE
    )
    messages = watcher.communicate()[1].decode()
    assert watcher.returncode == 0 and "lost" not in messages, messages


def a_mapped_input():
    assert start([*IMPORTER, "in", "out", "mmap=1", "die=50000"], is_visible=False).wait() == 1
    assert check_groups()[1] == []


def dies_unseen(*words):
    """The importer works only between samples. It runs in a folder that's named for the words."""
    folder = Path("-".join(words))
    folder.mkdir()
    os.link("in", folder / "in")
    os.chdir(folder)
    watcher = start([*UNSEEN_IMPORTER, *words], is_held=True)
    if {"pause", "linger", "batches"} & set(words):
        with between_two_samples(watcher):
            Path("go").touch()
            wait_until(Path("paused").exists)
        wait_until(lambda: has_settled("job"))
    with between_two_samples(watcher):
        Path("go").touch()
        Path("go-on").touch()
        wait_until(lambda: has_stored(3020 if "logged" in words else 3000))
        time.sleep(0.2)
    assert watcher.wait() == 1
    check_groups()
    os.chdir("..")


def only_the_header_is_read_plainly():
    for way in ["nocldwait", "map"]:
        for words in [[], ["buffered"], ["buffered", "logged"]]:
            dies_unseen(way, *words)


def plain_reads_give_way_to_uncounted_ones():
    dies_unseen("ignore", "logged")
    dies_unseen("map", "logged", "pause")


def workers_that_are_never_seen():
    dies_unseen("worker", "logged", "linger")
    dies_unseen("nocldwait", "logged", "batches")


def an_importer_that_was_seen_to_seek():
    assert start(SEEKING_IMPORTER, options=["--interval", "10ms"], is_visible=False).wait() == 1
    assert check_groups()[1] == []


def a_jump_at_the_start():
    """It reads much else, and jumps either just after the first sample of its input, or before."""
    for job, first_read in [("after", "dd bs=1600 count=1 <&3; sleep 0.25"), ("before", ":")]:
        line = f"head -c 2000000 /dev/zero; sleep 1; exec 3< in; {first_read}; "
        line += "dd bs=1600 skip=249 count=1 <&3; sleep 0.6; dd bs=1600 count=1 <&3; sleep 0.6"
        streams = {"stdout": subprocess.DEVNULL, "stderr": subprocess.DEVNULL}
        watcher = start(["sh", "-c", line], job, "in", ["--interval", "250ms"], False, **streams)
        assert watcher.wait() == 1
        assert lines_of(f"{job}/result/remaining") == [HEADER]
        assert "--margin" in Path(job, "result/summary.txt").read_text()


def a_log_that_is_ahead_of_the_offsets():
    """One importer loads the file by a second handle, and the other sorts its log at the end."""
    log = "awk -F, 'NR > 1 { print \"stored\", $2, \"of\", $1 }' in > ahead; mv ahead out"
    second_handle = f"exec 3< in; read header <&3; sleep 0.3; {log}; sleep 0.5"
    sorting = f"{shlex.join(IMPORTER)} in out pause=50000; sort -r -o out out"
    assert start(["sh", "-c", second_handle], "second-handle").wait() == 0
    os.remove("out")
    watcher = start(["sh", "-c", sorting])
    wait_until(Path("paused").exists)
    wait_for_samples(watcher)
    Path("go-on").touch()
    assert watcher.wait() == 0
    assert "seemed not to have read" in Path("job/result/summary.txt").read_text()


def the_watcher_is_killed():
    watcher = start([*IMPORTER, "in", "out", "hang=40000"])
    wait_until(Path("hanging").exists)
    wait_until(lambda: offsets_seen("job")[-1] >= Path("database").stat().st_size)
    assert divide() == 2
    watcher.kill()
    watcher.wait()
    subprocess.run(["flock", "--wait", "20", "job", "true"], check=True)  # The importer has gone too.
    assert divide() == 1
    assert check_groups()[1] == []
    assert divide("--margin", "8K", "--out", "again") == 1
    doubtful, untouched = check_groups("again")
    assert len(doubtful) < SHORT_LIST and untouched


def an_export_settles_an_unseen_import():
    """With no reach and a buffered log, only the database knows what was stored."""
    command = [*IMPORTER, "in", "out", "mmap=1", "drop=7000", "die=50000"]
    assert start(command, is_visible=False).wait() == 1
    rows = sorted(lines_of("database"), reverse=True)
    Path("export").write_bytes(b"".join(rows))
    os.mkfifo("pipe")
    options = ["--out", "settled", "--stored-key", "{meter},{time},*"]
    options += ["--stored-count", str(len(rows))]
    assert divide(*options, "--stored", "pipe") == 2
    assert divide(*options, "--stored", "export") == 1
    assert lines_of("settled/review.tsv") == []
    source = "settled/remaining"
    assert start([*IMPORTER, source, "out"], "second", source, ["--append"]).wait() == 0
    assert sorted(lines_of("database")) == sorted(READINGS)


def stop_and_divide(watcher):
    """The results don't fit, so this divides again, with no limit."""
    wait_until(Path("hanging").exists)
    wait_for_samples(watcher)
    watcher.send_signal(signal.SIGTERM)
    assert "a sample was lost" in watcher.communicate()[1].decode()
    assert watcher.returncode == 4 and divide() == 1
    return check_groups()


def a_seek_while_the_disk_is_full():
    command = [*IMPORTER, "in", "out", "pause=1000", "leap=1010", "hang=1020"]
    watcher = start(command, stderr=subprocess.PIPE)
    wait_until(Path("paused").exists)
    wait_for_samples(watcher)
    fill_disk(watcher)
    Path("go-on").touch()
    assert stop_and_divide(watcher)[1] == []


def the_disk_fills_before_the_first_read():
    importer = shlex.join([*IMPORTER, "in", "out", "pause=59900", "hang=60400"])
    line = f"touch started; until [ -e full ]; do sleep 0.01; done; exec {importer}"
    watcher = start(["sh", "-c", line], is_visible=False, stderr=subprocess.PIPE)
    wait_until(Path("started").exists)
    fill_disk(watcher)
    Path("full").touch()
    wait_until(Path("paused").exists)
    wait_for_samples(watcher)
    Path("go-on").touch()
    doubtful, untouched = stop_and_divide(watcher)
    assert len(doubtful) < SHORT_LIST and untouched


def the_input_is_edited_and_put_back():
    watcher = start([*IMPORTER, "in", "out", "hang=1000"])
    wait_until(Path("hanging").exists)
    with open("in", "r+b", buffering=0) as source:
        os.pwrite(source.fileno(), b"M", 0)
        os.pwrite(source.fileno(), b"m", 0)
    watcher.send_signal(signal.SIGINT)
    assert watcher.wait() == 3 and divide() == 3
    assert os.listdir("job") == ["journal"]


top = Path.cwd()
for case in [
    two_crashes_and_a_clean_finish,
    reads_after_the_last_sample,
    a_signal_is_passed_on,
    dropped_records_in_a_pipeline,
    a_pipeline_that_stalls,
    a_wrapper_that_dies_first,
    processes_that_end_as_they_are_sampled,
    a_mapped_input,
    only_the_header_is_read_plainly,
    plain_reads_give_way_to_uncounted_ones,
    workers_that_are_never_seen,
    an_importer_that_was_seen_to_seek,
    a_jump_at_the_start,
    a_log_that_is_ahead_of_the_offsets,
    the_watcher_is_killed,
    an_export_settles_an_unseen_import,
    a_seek_while_the_disk_is_full,
    the_disk_fills_before_the_first_read,
    the_input_is_edited_and_put_back,
]:
    print("==", case.__name__, flush=True)
    (top / case.__name__).mkdir()
    os.chdir(top / case.__name__)
    Path("in").write_bytes(HEADER + b"".join(READINGS))
    case()
