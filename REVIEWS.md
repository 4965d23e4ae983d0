# Reviews

## 2027-01-09, at d386e86
Three bugs, and some gaps for the owner to decide. Each was seen on the built program.

### What I tried
- 1,500 random small imports, settled with and without `--retry-rejected`, against a model written from README.md's table. They had repeated keys, marks, CR LF, torn lines and bad exports. The files, counts and exit codes all agreed.
- 120 real imports killed at random times: plain reads, pipelines, `tac`, parallel workers, batches and a shell loop. No reading was lost, and no stored one was in a resume file.
- Five million records with half of them retried (7 s), three million with one key, a 300 MB record and an output with 1 GB of zeros. None took longer than 7 s.
- An input that's replaced, cut short or reached through a link that's changed, a killed watcher, `divide` during a run, odd paths and margins, and names and patterns that aren't UTF-8.
- I didn't try a full disk, a power cut, or any user but root.

### Bugs
Run each in an empty folder.

**1. A missing output is taken as empty, though it was seen to hold lines.** This importer reads its whole input at once, and its log is moved away before it ends.

```sh
printf '%s\n' M1,08:00,1 M2,08:00,-1 M3,08:00,3 > in
resume-import watch --job j --input in --input-key '{meter},{time},*' \
  --output log --output-key 'OK {meter} {time}' --rejected-key 'REJECTED {meter} {time} *' \
  sh -c 'all=$(cat in); printf "OK M1 08:00\nREJECTED M2 08:00 negative\nOK M3 08:00\n" > log
         sleep 1; mv log log.1; exit 1'
printf '%s\n' '08:00|M1' '08:00|M3' > good
resume-import divide --job j --out a --stored good --stored-key '{time}|{meter}' --stored-count 2
printf '%s\n' '08:00:00|M1' '08:00:00|M3' > bad
resume-import divide --job j --out b --stored bad --stored-key '{time}|{meter}' --stored-count 2
mv log.1 log
resume-import divide --job j --out c --trust-output
```

Right: the first three commands exit with 4, and the last finishes M1 and M3. NOTES.md says "An output that has gone missing is an error, unless it was never seen to hold anything", and the journal has samples with `"output":51`. With an importer that keeps its input open, `watch` does exit with 4, and the log counts once it's put back.

Seen: all four exit with 1, and none mentions the log.
- `watch` says "0 finished, 3 doubtful". So does `divide` if the watcher was killed and the log was moved afterward.
- a/remaining has the rejected M2, with no `--retry-rejected`, against rule 8.
- The export in the wrong format is accepted, and b/remaining has the stored M1 and M3, to be imported twice.
- With the log put back, c still has "0 finished".

**2. A byte-order mark at the start of the output can turn a rejection into a success.** Some importers begin a UTF-8 log with one. The patterns are those of an earlier ticket's case.

```sh
printf '%s\n' M1,08:00,-1 M2,08:00,1 > in
resume-import watch --job j --input in --input-key '{meter},{time},*' \
  --output log --output-key '* {meter} {time}' --rejected-key 'REFUSED {meter} {time}' \
  sh -c 'printf "\357\273\277REFUSED M1 08:00\nINSERTED M2 08:00\n" > log'
```

Right: M1 is on the review list and the exit code is 1, since the importer refused it, and "A rejection finishes nothing" (rule 2). Refusing such a log would be safe too. No page says what a mark in the output does.

Seen: "2 records: 2 finished", exit code 0 and no warning, so the reading is lost. With `OK` lines and `--output-key 'OK {meter} {time}'`, M1 is "no output" instead, and settling puts it in the resume file with no `--retry-rejected`.

**3. A stored and logged reading is resumed, if its key ends a line that has a spare carriage return.**

```sh
printf 'kwh,meter,time\r\n1.5,M1,08:00\r\n2.5,M2,08:00\r' > in
resume-import watch --job j --input in --header-lines 1 --input-key '*,{meter},{time}' \
  --output log --output-key 'OK {meter} {time}' sh -c 'printf "OK M1 08:00\nOK M2 08:00\n" > log'
printf '%s\n' '08:00|M1' '08:00|M2' > db
resume-import divide --job j --out a --stored db --stored-key '{time}|{meter}' --stored-count 2
```

Right: M2 is finished, or at least stays out of the resume file (rule 4). NOTES.md allows a carriage return as the input's last byte, and an importer that uses Python's `csv` logs M2 just like this. The log and the export both have its key, spelled like every other row.

Seen: `watch` lists M2 as "no output". `divide` says "1 not stored" and puts it in a/remaining, to be imported twice. If every line ends in CR CR LF, which is allowed too, that happens to every record. The only hint is "Output lines that no record was waiting for".

### For the owner to decide
These look deliberate, or are named in README.md or NOTES.md, but each can hurt.

A reading can be imported twice:
- **An old export is accepted for a retry.** Settle, import the resume file as a new job, and later run `--retry-rejected` on the first job with the same export, which README.md's example reuses. The new resume file has what the second job stored. README.md doesn't say to export again.
- **A repeated key is only "shared key" if both records were read before its output was seen.** With one key on lines 1 and 20,002 and an early success for it, line 1 is finished and the other is "no output". An export that lacks the key is then accepted, and line 20,002 is resumed. NOTES.md reads as if both were doubtful and the export refused.
- **Only one mark is skipped in an export.** If it's two marked files joined together, with the key first, the second one's first row counts as "not stored" and is resumed.
- **An untouched record that begins with a mark** is resumed though the export has its key without the mark.
- **With nothing finished, an export in the wrong format** is accepted, and the stored readings are resumed.
- **Reading ahead by `pread`,** after some plain reads, put 61 stored readings in the resume file with no warning.

A reading can be lost:
- **An earlier import's row finishes a record.** A corrected reading that was never stored is settled as "stored", with exit code 0.
- **A marked first record doesn't share its key.** If the importer drops the mark, and a later record has the same key, the one success finishes the later record. Only the first is listed for review.
- **Carriage returns after the first record aren't checked.** `M1,08:00,1\nM2,08:00,2\rM3,08:00,3\r`, with successes for M1 and M2, gives "2 finished" and exit code 0. M3 is in no group.
- **If the watcher was killed, another run's lines finish records** when they're written within 10 seconds.

Others:
- **`--retry-rejected` leaves a rejected record whose key is in the export,** though the ticket moves them all. It's NOTES.md's first question, and I think the choice is right.
- **A good export is refused** if its first row is a finished record whose mark the database kept.
- **A log that's rotated during the run loses its earlier lines,** and the summary may not say so. Its rejections become "no output", which settling resumes with no flag.
- **An input that's swapped for one of the same size and time,** and swapped back before the run ends, isn't noticed. The run exited with 0, though the importer had read other values.
