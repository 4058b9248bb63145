# Reviews

## 2027-01-07: after signal averaging and `--repeat-results`
No wrong schedule, sum or margin was found, and no crash. Tried, on the built command:
- 10,000 random programs, against a model written from README.md and NOTES.md. Their bytes,
  schedules, sums, summaries and exit codes all matched. They had stalls, late events, extreme
  weights and bad results, with and without repeating, by name, by `<` and through a pipe.
- Repeating 131,071 to 131,074 numbers, and lists that end at the last measurement or one away.
- Results through links, named pipes, a terminal, and a pipe that answers each measurement in turn.
- A long results file that's removed, replaced, added to, cut or rewritten during a run, or that the
  run's own output is appended to.
- About 80 odd sources and lists, five huge sources, a run to the clock's last tick, README.md's
  million shots, and output that's full, closed, slow or interrupted.

### Bugs
Both are small, and neither is silent.

1. **A long file on standard input can be refused as a pipe.** That happens if it's open for writing
   too, or if a header has been read from it. With million.bin from README.md:

       seq 131073 > list
       ./pulseq run million.bin --results - --repeat-results --summary <> list

       (echo volts; cat list) > headed
       { read -r header; ./pulseq run million.bin --results - --repeat-results --summary; } < headed

   A script that passes Python's `tempfile.TemporaryFile()` as `stdin` meets it too. Each should
   print what `--results - < list` does and exit with 0, since NOTES.md says that a file of any
   length repeats, and the ticket that the option works with `--results -`. Each printed no sums,
   and exited with 2 and "a pipe can repeat at most 131,072 numbers, so put them in a file", though
   they're in one.
2. **Help that can't be written has the wrong exit code.** `./pulseq --help > /dev/full` should exit
   with 2, which README.md gives for output that couldn't be written. It exited with 101, which
   README.md doesn't list, and so did `./pulseq run --help > /dev/full`.

### For the owner to decide
- **Should a run say when it ends partway through a round of its results?** With `--repeat-results`,
  a list that has lost a number drifts across the bins, with no warning. Without the last number of
  examples/echo_train.results, 10,000 shots gave `bin 0 sum=38540` in place of 6400000, and exited
  with 0. Without the option, that list stops the two-shot run for want of a result. This follows
  the ticket, but a note on standard error would catch most such lists.
- **Should a pipe of more than 131,072 numbers repeat?** This is NOTES.md's open question. It's
  refused as described there, and the sums so far aren't printed.

These three are already settled as rules, and are listed only because they can still mislead:
- **A results file that's rewritten during a run** gave a sum from both versions, and exited with 0.
  That's easier to meet now, since a file of more than 131,072 numbers is read again in every round.
- **Leftover results aren't reported.** examples/feedback.seq ran to its halt on the echo train's.
- **Ctrl-C loses buffered output.** `wait 10`, `pulse r0, 5`, `jump 2` left an empty file.
