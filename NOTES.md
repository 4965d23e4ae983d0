# Notes

## Open questions about the spec
- **Should a changed input also be reported ahead of an output that was replaced?** It comes ahead of a missing or late one. But if only the input's hash shows the change, and the output no longer holds what the run wrote or a read fails during the search, `divide` exits with 4 and not 3. There's no resume file either way. It's left so because no answer was to change.

## Rules that must always hold
1. Every input record lands in exactly one group: finished, doubtful or untouched.
2. A record is never finished just because it was read. It needs a complete output line or export line with its key, and one line finishes at most one input record. A rejection finishes nothing.
3. If the input has changed since the journal began, no resume file is produced.
4. No reading is imported twice: a record that the importer may have read gets into the resume file only by an export that passed every check. No record whose key is in the export is in the resume file. This trusts an importer that got records by plain reads to go on that way, and README.md has the limits.
5. The resume file and the review list appear together and whole, or not at all, and never replace earlier ones.
6. An output written well after the watcher died finishes nothing, unless the operator vouches for it.
7. A full disk never puts a stored reading in the resume file. This covers only the importers that rule 4 does.
8. Without `--retry-rejected`, settling never takes a rejected record off the review list.
9. Records reach the resume file byte for byte, marks and line ends included.

## Other rules

### Requests and failures
- A bad request is reported first. A changed input comes next, ahead of refused line ends, a missing or late output, a bad export and results that can't be saved. An export is checked after the output.
- For `divide`, it's a bad request if `--job` isn't a folder with a journal, or if the folder above `--out` doesn't exist. That folder isn't made.
- A job's folder is for one run, and can't be divided while its importer is running. An input that's refused for its line ends leaves the folder usable.
- The exit code depends on the records, and not on the importer's own code. So an input with no records is a success.

### The input
- An input that was only touched has changed, though its ctime isn't compared. Once `watch` has found a change, restoring the input doesn't bring back a resume file.
- Every line after the header is a record, even a blank one or a trailer. One that has no key, or an empty part in it, is doubtful once it has been read.
- A carriage return that's the input's last byte is allowed.
- Byte-order marks take up none of a part's width, and an export that has nothing but one mark is empty. A pattern's own marks and line ending are left out, like a line's.

### The output
- All of the output is matched, in any order, and not just its tail, since an importer can drop a record anywhere.
- An output that isn't empty is refused without `--append`. What it held before the run, or gains after it, finishes nothing. Nor does a line that continues an earlier run's torn one. If the watcher died too, the run's end isn't known, so all of the later lines count, once the output has passed the rule of 10 seconds or been vouched for.
- That rule looks at the output's time after the search. The summary only mentions `--trust-output` where it was needed.
- What the output was seen to hold is the most that it had at the beginning or in any sample. A sample takes the importer's offset in it, or its size while the importer doesn't have it open. The summary counts any of that which it has since lost.
- An output that no longer has what the run wrote is an error, until that's put back. The watcher syncs and hashes that part when the importer ends, and warns if it can't.
- If the output contradicts the reach, the summary's counts of unused lines are from matching the whole of both files. It says that the importer wrote records that it seemed not to have read, even if all are finished.

### Shared keys and rejections
- If several unfinished records with one key had been read and fewer outputs have that key, all of them are doubtful, since nothing says which was dropped. Their reason is "shared key" even if another line rejected that key, so the summary doesn't count them as rejected, and `--retry-rejected` doesn't move them.
- If several records with one key are "rejected", `--retry-rejected` moves them all, even if just one line rejected that key.
- A rejection accounts for one record, as a success does. If a key has more of the two than it had records by then, a later record with that key contradicts the reach, and the summary counts the surplus among the lines that no record was waiting for. A rejection doesn't confirm a reach.
- A line that fits `--rejected-key` with an empty part finishes nothing and rejects nothing.

### Exports
- An export is checked even if nothing is doubtful, and the job doesn't remember it. A blank line in it has no key.
- A record that's "in export" doesn't contradict the reach.
- With an export, the summary doesn't advise a margin, and it has the "Settled" line even if both counts are 0.

### Watching
- There's no attaching to an importer that's already running.
- The importer gets the watcher's streams, apart from a terminal as its input, and can't ask for a password there.
- SIGINT, SIGTERM and SIGHUP are passed on to the importer, and its records are then divided. If the watcher is killed, so is the importer, and anything that the importer leaves running is killed when it ends. That's done by a helper process, stet-exec. If it's killed itself, the importer's children run on, and `watch` divides the records as they stand, by a count that lacks their reads and so is normally rejected.
- A sample that can't be taken or saved is reported, and the import goes on. A change to the input that can't be noted is tried again at each sample, and before the ending.
- The journal's kept room is a run of spaces after its last line, and never counts as damage.
- A margin is added to the reach that the final count gives, even if that isn't trusted alone. If the watcher died, or saw a mapping or an ignored SIGCHLD, there's no count, and it's added to the furthest offset that was seen.
- Results are private to the user, since they copy the input's records. They include summary.txt, and the summary also goes to standard error.
