# Notes

## Open questions about the spec
- **Should an importer that reads in order keep its resume file even if its samples show a jump?** The ticket asks both for that and for no jump to be trusted, and two kinds of importer leave just the samples of one that jumps. One's first sample fell in the instant between Linux counting a read and moving the offset, and it then read next to nothing. The other closes the input between batches, and wasn't seen with it until a later batch. Rule 4 outranks the ticket, so they need `--margin` or an export.

## Rules that must always hold
1. Every input record lands in exactly one group: finished, doubtful or untouched.
2. A record is never finished just because it was read. It needs a complete output line or export line with its key, and one line finishes at most one input record. A rejection finishes nothing.
3. If the input has changed since the journal began, no resume file is produced.
4. No reading is imported twice: a record that the importer may have read gets into the resume file only by an export that passed every check. No record whose key is in the export is in the resume file.
5. The resume file and the review list appear together and whole, or not at all, and never replace earlier ones.
6. An output written well after the watcher died finishes nothing, unless the operator vouches for it.
7. A full disk never puts a stored reading in the resume file. This covers only the importers that rule 4 does.
8. Without `--retry-rejected`, settling never takes a rejected record off the review list.
9. Records reach the resume file byte for byte, marks and line ends included.

## Other rules
- Rule 4 trusts an importer that got records by plain reads to go on that way. Its system calls aren't traced, and README.md says what can't be noticed.
- All of the output is matched, and not just its tail, since an importer can drop a record anywhere.
- There's no attaching to an importer that's already running.
- An input that was only touched has changed, and once `watch` has found a change, restoring the input doesn't bring back a resume file. Its ctime isn't compared. So an edit isn't noticed if it's undone, time and all, before the next sample, or if it keeps the size and time and is undone before the run ends.
- Every line after the header is a record, even a blank one or a trailer. One that has no key, or an empty part in it, is doubtful once it has been read. A quoted field can't span lines.
- Keys are compared byte for byte, once marks are left out. An export that has nothing but one mark is empty.
- A pattern's own marks and line ending are left out, like a line's. A mark takes up none of a part's width. The check for a lone carriage return still sees marks.
- Any doubtful record that begins with a mark stays as it was, even with `--retry-rejected`. It needn't be the first, and the mark needn't be in its key.
- Output records may come in any order.
- If several unfinished records with one key had been read and fewer outputs have that key, all of them are doubtful, since nothing says which was dropped. Their reason is "shared key" even if another line rejected that key, so the summary doesn't count them as rejected, and `--retry-rejected` doesn't move them. An export that lacks their key is refused, however early in the input they are.
- If several records with one key are "rejected", `--retry-rejected` moves them all, even if just one line rejected that key.
- A rejection accounts for one record, as a success does. If a key has more of the two than it had records by then, a later record with that key contradicts the reach, and the summary counts the surplus among the lines that no record was waiting for. A rejection doesn't confirm a reach, and a record that has a success of its own is finished though it was rejected too.
- If the output contradicts the reach, the summary's counts of unused lines are from matching the whole of both files. It says that the importer wrote records that it seemed not to have read, even if all are finished.
- A line that fits `--rejected-key` with an empty part finishes nothing and rejects nothing.
- An export is checked after the output, and a bad request is reported ahead of a changed input. One with the very time of the journal is accepted. A blank line in it has no key.
- An export that's given is checked even if nothing is doubtful. The job doesn't remember it.
- With an export, the summary doesn't advise a margin. It has the "Settled" line even if both counts are 0. "Rejected, to be tried again" comes just before that line.
- An untouched record that's in the export is "in export" even if its key was rejected, and it doesn't contradict the reach.
- An output that isn't empty is refused without `--append`. What it held before the run, or gains after it, finishes nothing. Nor does a line that continues an earlier run's torn one. If the watcher died too, the run's end isn't known, so all of the later lines count, once the output has passed the rule of 10 seconds or been vouched for.
- That rule also covers an ending that has the output's size but no hash. It compares the two files' modification times, after the search. An output "had held something" if it did at the beginning or in any sample. A changed input is reported ahead of it, and the summary only mentions `--trust-output` where it was needed.
- What the output was seen to hold is the most in any sample: the importer's offset in it, or its size while the importer doesn't have it open. The summary counts any of that which it has since lost. A changed input is reported ahead of a missing output.
- An output that no longer has what the run wrote is an error, until that's put back. The watcher syncs and hashes that part when the importer ends, and warns if it can't.
- A margin is added to the reach that the final count gives, even if that isn't trusted alone. If the watcher died, or saw a mapping or an ignored SIGCHLD, there's no count, and it's added to the furthest offset that was seen.
- For `divide`, it's a bad request if `--job` isn't a folder with a journal, or if the folder above `--out` doesn't exist. That folder isn't made.
- A job's folder is for one run, and can't be divided while its importer is running.
- Results are private to the user, since they copy the input's records. They include summary.txt, and the summary also goes to standard error.
- The importer gets the watcher's streams, apart from a terminal as its input, and can't ask for a password there.
- SIGINT, SIGTERM and SIGHUP are passed on to the importer, and its records are then divided. If the watcher is killed, so is the importer, and anything that the importer leaves running is killed when it ends. That's done by a helper process, stet-exec. If it's killed itself, the importer's children run on, and `watch` divides the records as they stand, by a count that lacks their reads and so is normally rejected.
- A sample that can't be taken or saved is reported, and the import goes on. A change to the input that can't be noted is tried again at each sample, and before the ending.
- Samples that are lost to a full disk still count toward the reach, and toward noticing a jump. They no longer narrow the search, so it may need more memory.
- The journal's kept room is a run of spaces after its last line, and never counts as damage.
- If the results can't be saved, the input is still hashed, so that a change to it gives 3 and `watch` notes it.
- The exit code depends on the records, and not on the importer's own code. So an input with no records is a success.
- A carriage return that's the input's last byte is allowed. An input that's refused for its line ends leaves the job's folder usable, and a changed input is reported ahead of that refusal.
