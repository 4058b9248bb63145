# Reviews

## 2027-01-07: independent review
Tried, on the built command:
- 6,000 random programs, against a model written from README.md. Their bytes, schedules, summaries
  and exit codes all matched, with full queues, stalls, late events and the extreme numbers.
- A source of two million instructions through `assemble`, `list` and `run`, each under a second,
  and twenty million results in 512 KB.
- Files reached through links, pipes and named pipes; results that arrive slowly; and a results file
  that grows, shrinks or is replaced during a run.
- Odd numbers, labels and line ends, and output that's full, closed, slow or interrupted.

### Bugs
1. **A run that stops doesn't say that its output was lost.** With examples/too_fast.seq assembled,
   `pulseq run too_fast.bin > /dev/full` should report the full disk and exit with 2, as README.md
   says. It only named the late instruction, and exited with 1, just as if the schedule had been
   saved. A run that stops for another reason did the same, with 3.
2. **Results with a plus sign are refused.** README.md asks for signed decimal numbers, and the
   assembler takes `+5`, so `+12 +57 +104` should run examples/feedback.seq to its halt. It exited
   with 2, and "line 1: expected a decimal number that fits in 32 bits".
3. **Results that begin with a byte-order mark are refused.** examples/feedback.results, saved with
   one as Windows tools do, should run as it does without, like a source that's saved that way. It
   gave the same message, for a line that's only a comment.

### For the owner to decide
- **Should a program have a size limit?** README.md says that it has none. A 1 GB file took 2 GB.
  `run /dev/zero` took 4 GB in a second, and goes on until memory runs out, which breaks rule 7 in
  NOTES.md. The size of the real machine's program memory would be the limit to use.
- **Should a results file that's rewritten during a run be refused?** When a file of `11`s was
  overwritten with `222`s, the run read some of each, and one `1222`, with no warning. A file that's
  found shorter is refused, and one that's added to or replaced by a rename is read as it first was.
  Ruling it out would take a copy of the file, or a check for changes on each read.
- **Should Ctrl-C keep the schedule so far?** Output to a file or a pipe is buffered, so
  `wait 10`, `pulse r0, 5`, `jump 2` left an empty file when it was interrupted. A terminal shows
  the pulse, and `--max-steps` keeps everything. Writing each line at once would slow long runs.
- **Should a lone CR end a line?** It doesn't, so a comment runs on to the next LF. A source with
  only CRs that begins with a comment assembles to an empty program, with no warning until it's run.
- **Should `-0xffffffff` be refused?** It wraps to 1, so `wait -0xffffffff` waits for a tick, though
  a negative wait is meant to stop the run. The same wrapping makes `rotate -0xc0000000` right.
