# Reviews

## 2027-01-09, at d386e86
Three bugs, and some gaps for the owner to decide. Each was seen on the built program.

### What I tried
- 1,500 random small imports, settled with and without `--retry-rejected`, against a model written from README.md's table. They had repeated keys, marks, CR LF, torn lines and bad exports. The files, counts and exit codes all agreed.
- 120 real imports killed at random times: plain reads, pipelines, `tac`, parallel workers, batches and a shell loop. No reading was lost, and no stored one was in a resume file.
- Five million records with half of them retried (7 s), three million with one key, a 300 MB record and an output with 1 GB of zeros. None took longer than 7 s.
- An input that's replaced, cut short or reached through a link that's changed, a killed watcher, `divide` during a run, odd paths and margins, and names and patterns that aren't UTF-8.
- I didn't try a full disk, a power cut, or any user but root.

### Bugs
Run each in an empty folder.

**1. A missing output is taken as empty, though it was seen to hold lines.** This importer reads its whole input at once, and its log is moved away before it ends.

```sh
printf '%s\n' M1,08:00,1 M2,08:00,-1 M3,08:00,3 > in
resume-import watch --job j --input in --input-key '{meter},{time},*' \
  --output log --output-key 'OK {meter} {time}' --rejected-key 'REJECTED {meter} {time} *' \
  sh -c 'all=$(cat in); printf "OK M1 08:00\nREJECTED M2 08:00 negative\nOK M3 08:00\n" > log
         sleep 1; mv log log.1; exit 1'
printf '%s\n' '08:00|M1' '08:00|M3' > good
resume-import divide --job j --out a --stored good --stored-key '{time}|{meter}' --stored-count 2
printf '%s\n' '08:00:00|M1' '08:00:00|M3' > bad
resume-import divide --job j --out b --stored bad --stored-key '{time}|{meter}' --stored-count 2
mv log.1 log
resume-import divide --job j --out c --trust-output
```

Right: the first three commands exit with 4, and the last finishes M1 and M3. NOTES.md says "An output that has gone missing is an error, unless it was never seen to hold anything", and the journal has samples with `"output":51`. With an importer that keeps its input open, `watch` does exit with 4, and the log counts once it's put back.

Seen: all four exit with 1, and none mentions the log.
- `watch` says "0 finished, 3 doubtful". So does `divide` if the watcher was killed and the log was moved afterward.
- a/remaining has the rejected M2, with no `--retry-rejected`, against rule 8.
- The export in the wrong format is accepted, and b/remaining has the stored M1 and M3, to be imported twice.
- With the log put back, c still has "0 finished".

**2. A byte-order mark at the start of the output can turn a rejection into a success.** Some importers begin a UTF-8 log with one. The patterns are those of an earlier ticket's case.

```sh
printf '%s\n' M1,08:00,-1 M2,08:00,1 > in
resume-import watch --job j --input in --input-key '{meter},{time},*' \
  --output log --output-key '* {meter} {time}' --rejected-key 'REFUSED {meter} {time}' \
  sh -c 'printf "\357\273\277REFUSED M1 08:00\nINSERTED M2 08:00\n" > log'
```

Right: M1 is on the review list and the exit code is 1, since the importer refused it, and "A rejection finishes nothing" (rule 2). Refusing such a log would be safe too. No page says what a mark in the output does.

Seen: "2 records: 2 finished", exit code 0 and no warning, so the reading is lost. With `OK` lines and `--output-key 'OK {meter} {time}'`, M1 is "no output" instead, and settling puts it in the resume file with no `--retry-rejected`.

**3. A stored and logged reading is resumed, if its key ends a line that has a spare carriage return.**

```sh
printf 'kwh,meter,time\r\n1.5,M1,08:00\r\n2.5,M2,08:00\r' > in
resume-import watch --job j --input in --header-lines 1 --input-key '*,{meter},{time}' \
  --output log --output-key 'OK {meter} {time}' sh -c 'printf "OK M1 08:00\nOK M2 08:00\n" > log'
printf '%s\n' '08:00|M1' '08:00|M2' > db
resume-import divide --job j --out a --stored db --stored-key '{time}|{meter}' --stored-count 2
```

Right: M2 is finished, or at least stays out of the resume file (rule 4). NOTES.md allows a carriage return as the input's last byte, and an importer that uses Python's `csv` logs M2 just like this. The log and the export both have its key, spelled like every other row.

Seen: `watch` lists M2 as "no output". `divide` says "1 not stored" and puts it in a/remaining, to be imported twice. If every line ends in CR CR LF, which is allowed too, that happens to every record. The only hint is "Output lines that no record was waiting for".

### For the owner to decide
These look deliberate, or are named in README.md or NOTES.md, but each can hurt.

A reading can be imported twice:
- **An old export is accepted for a retry.** Settle, import the resume file as a new job, and later run `--retry-rejected` on the first job with the same export, which README.md's example reuses. The new resume file has what the second job stored. README.md doesn't say to export again.
- **A repeated key is only "shared key" if both records were read before its output was seen.** With one key on lines 1 and 20,002 and an early success for it, line 1 is finished and the other is "no output". An export that lacks the key is then accepted, and line 20,002 is resumed. NOTES.md reads as if both were doubtful and the export refused.
- **Only one mark is skipped in an export.** If it's two marked files joined together, with the key first, the second one's first row counts as "not stored" and is resumed.
- **An untouched record that begins with a mark** is resumed though the export has its key without the mark.
- **With nothing finished, an export in the wrong format** is accepted, and the stored readings are resumed.
- **Reading ahead by `pread`,** after some plain reads, put 61 stored readings in the resume file with no warning.

A reading can be lost:
- **An earlier import's row finishes a record.** A corrected reading that was never stored is settled as "stored", with exit code 0.
- **A marked first record doesn't share its key.** If the importer drops the mark, and a later record has the same key, the one success finishes the later record. Only the first is listed for review.
- **Carriage returns after the first record aren't checked.** `M1,08:00,1\nM2,08:00,2\rM3,08:00,3\r`, with successes for M1 and M2, gives "2 finished" and exit code 0. M3 is in no group.
- **If the watcher was killed, another run's lines finish records** when they're written within 10 seconds.

Others:
- **`--retry-rejected` leaves a rejected record whose key is in the export,** though the ticket moves them all. It's NOTES.md's first question, and I think the choice is right.
- **A good export is refused** if its first row is a finished record whose mark the database kept.
- **A log that's rotated during the run loses its earlier lines,** and the summary may not say so. Its rejections become "no output", which settling resumes with no flag.
- **An input that's swapped for one of the same size and time,** and swapped back before the run ends, isn't noticed. The run exited with 0, though the importer had read other values.

## 2027-01-09, a second look, at abea297
The code is the same as above, so those findings stand. This adds two bugs and some gaps, each seen on the built program.

### What I tried
- Importers whose offsets mislead: two handles on the input, a pool of threads, seeks, `splice`, and a log that's sorted or truncated during the run.
- The process around the import: `nohup`, a closed terminal, Ctrl-C, Ctrl-Z and Ctrl-\, an ignored SIGCHLD, closed or full streams, odd arguments, a killed helper, and one `watch` inside another.
- Two jobs dividing into one `--out` at once, a division that's killed, and an input that's edited or an `--out` that's made during one. The results were whole or missing each time.
- Extreme times and option values, a journal of three million samples (under 1 s to divide), and an importer with 10,000 descriptors and 1,000 threads. Nothing panicked or hung.
- I tried a full disk only by limiting the size of files, and didn't try a power cut or any user but root.

### Bugs
Run each in an empty folder.

**1. A jump that the journal shows is trusted, and stored readings go in the resume file.** This importer stores three pieces of the input, and dies with nothing logged. It's sampled once at the first piece.

```sh
seq -f 'M%06g,08:00,1' 100000 > in
cat > importer.py <<'END'
import os, time
source, db = os.open('in', os.O_RDONLY), open('db', 'wb', 0)
def store(at):
    os.lseek(source, at, 0)
    db.write(os.read(source, 1600))
time.sleep(1)
store(0)
while '"input":1600}' not in open('j/journal').read(): time.sleep(0.005)
store(400000)
time.sleep(1)
store(800000)
os._exit(1)
END
resume-import watch --job j --input in --input-key '{meter},{time},*' \
  --output log --output-key 'OK {meter} {time}' python3 importer.py
grep -cFxf db j/result/remaining
```

Right: no record is untouched. README.md promises that if the importer's "offset jumps by more than it read around that time". The journal has the offset going from 1,600 to 401,600, with about 4 KB read between the two samples, and under 50 KB in the four intervals around them. The last seek is unseen, but the one before should have been the warning. It is, if the importer is sampled twice at the first piece.

Seen: about 75,000 untouched, "it read no further than" about 403,000, and no warning. The resume file has 100 stored readings, to be imported twice. It needs no staged timing: an importer that took 32 KB by `splice` every 80 ms, and died after three or four pieces, had 2,000 to 4,000 stored readings resumed in 12 of 20 runs. With five or eight pieces, it never did.

**2. Records that have a complete output line are listed as "no output".** This importer uses plain reads, logs every reading in order, and succeeds. It looks at the first line by one handle, and loads the file by another.

```sh
seq -f 'M%g,08:00,1.5' 20000 > in
cat > importer.py <<'END'
import time
source = open('in')
source.readline()
log = open('log', 'w', buffering=1)
for n, row in enumerate(open('in').read().splitlines()):
    print('OK', *row.split(',')[:2], file=log)
    if n % 100 == 0: time.sleep(0.005)
END
resume-import watch --job j --input in --input-key '{meter},{time},*' \
  --output log --output-key 'OK {meter} {time}' python3 importer.py
wc -l log j/result/review.tsv
```

Right: 20,000 finished, and exit code 0. By README.md's first table, a record is finished if "the output has a complete line with its key", and doubtful only if it has no such line. For output that's ahead of the offsets, the pages only say that no record is then untouched. (A test in src/search.tests expects such a record to be doubtful, but no page says so.)

Seen: "554 finished, 19446 doubtful" and exit code 1. Each row says "no output", though the log has its line, so whoever works through the list may import it again. The summary does say that the importer "wrote records that it seemed not to have read".
- Four threads that each read their own chunks got 1,000 to 2,000 such rows, in 2 of 5 complete imports of 100,000 readings.
- So did half of the records when a script ended with `sort -o log log`, and most of those logged after the log was truncated, as by logrotate's `copytruncate`.
- With a shell script that kept the input open after `read header`, nothing at all was finished, even with `--margin 1G`. An export in the wrong format was then accepted, and every logged reading went in the resume file.

### For the owner to decide
A reading can be imported twice:
- **If the helper is killed, a job can be divided while its import goes on.** With a worker started by Python's `subprocess`, the summary said that the importer was killed, and advised a margin. `divide --margin 64K` resumed 27,299 readings, all of which the worker went on to import.
- **A key that the importer tidies is resumed.** `"M2",08:00,1` and `M3 ,08:00,1` were logged and exported as M2 and M3. The export passed its checks, and both were "not stored". So were all the readings of a UTF-16 input with LF line ends.
- **Copying an export makes it look new.** One taken during the run and copied afterward is accepted, if it has what was logged. Whatever was stored later and not logged is resumed.

A reading can be lost:
- **Settling splits a quoted field that spans lines.** Its first line goes in the resume file with the quote still open, and the rest stays under review. Python's `csv` then read that file's three readings as one.
- **A success that's followed by a rejection, as in a rollback, is finished.** The exit code is 0, even with an export that lacks it, if it's before the last 1,000 finished records.
- **Another run's lines can finish records.** That's so if two jobs write to one log at once, which isn't refused. It's also so if the watcher was killed and an older log takes the output's name, since only a later time needs vouching for. Both gave exit code 0 with nothing imported.

Others:
- **An output that never appears isn't mentioned,** as when `--output` is mistyped. Every record is "no output", and moving the real log to that name doesn't help.
- **With `--append`, an importer that overwrites its log loses its first lines,** rejections included. The summary says nothing if the new log is the longer one.
- **If a journal's notes that the input changed are damaged,** and the input is restored, there are results again. The summary only counts the damaged lines.
- **A division that's stopped, even by SIGTERM, leaves a hidden `.partial-tree-of-NAME`** with a copy of the records. It stays until the same `--out` is used again.
