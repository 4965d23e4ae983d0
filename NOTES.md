# Notes

## Open questions about the spec
- **Is only the output's tail to be matched?** The spec says so, but it also says that no record is finished without a matching output record, and an importer can drop a record anywhere. So all of the output is matched, and the positions narrow the search for each stretch of it.
- **What is untouched, if nobody saw the importer's end?** A sampled offset only says how far it had read at least. When the watcher dies too, no record is called untouched until the operator gives a `--margin`.
- **Should it attach to an importer that's already running?** It doesn't. Only the process that starts the importer can learn how much it read after the last sample, and can take the input's fingerprint before it begins.
- **Is an input that was only touched "changed"?** Yes. It may have been edited and put back while the importer read it.

## Rules that must always hold
1. Every input record lands in exactly one group: finished, doubtful or untouched.
2. A record is never finished just because it was read. It needs a complete output record with its key, and one output record finishes at most one input record.
3. If the input has changed since the journal began, no resume file is produced.
4. No reading is imported twice: a record that the importer may have read is never in the resume file.
5. The resume file and the review list appear together and whole, or not at all, and never replace earlier ones.
