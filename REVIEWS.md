# Reviews

## 2027-01-07: after signal averaging and `--repeat-results`
No wrong schedule, sum or margin was found, and no crash. Tried, on the built command:
- 10,000 random programs, against a model written from README.md and NOTES.md. Their bytes,
  schedules, sums, summaries and exit codes all matched. They had stalls, late events, extreme
  weights and bad results, with and without repeating, by name, by `<` and through a pipe.
- Repeating 131,071 to 131,074 numbers, and lists that end at the last measurement or one away.
- Results through links, named pipes, a terminal, and a pipe that answers each measurement in turn.
- A long results file that's removed, replaced, added to, cut or rewritten during a run, or that the
  run's own output is appended to.
- About 80 odd sources and lists, five huge sources, a run to the clock's last tick, README.md's
  million shots, and output that's full, closed, slow or interrupted.

### Bugs
Both are small, and neither is silent.

1. **A long file on standard input can be refused as a pipe.** That happens if it's open for writing
   too, or if a header has been read from it. With million.bin from README.md:

       seq 131073 > list
       ./pulseq run million.bin --results - --repeat-results --summary <> list

       (echo volts; cat list) > headed
       { read -r header; ./pulseq run million.bin --results - --repeat-results --summary; } < headed

   A script that passes Python's `tempfile.TemporaryFile()` as `stdin` meets it too. Each should
   print what `--results - < list` does and exit with 0, since NOTES.md says that a file of any
   length repeats, and the ticket that the option works with `--results -`. Each printed no sums,
   and exited with 2 and "a pipe can repeat at most 131,072 numbers, so put them in a file", though
   they're in one.
2. **Help that can't be written has the wrong exit code.** `./pulseq --help > /dev/full` should exit
   with 2, which README.md gives for output that couldn't be written. It exited with 101, which
   README.md doesn't list, and so did `./pulseq run --help > /dev/full`.

### For the owner to decide
- **Should a run say when it ends partway through a round of its results?** With `--repeat-results`,
  a list that has lost a number drifts across the bins, with no warning. Without the last number of
  examples/echo_train.results, 10,000 shots gave `bin 0 sum=38540` in place of 6400000, and exited
  with 0. Without the option, that list stops the two-shot run for want of a result. This follows
  the ticket, but a note on standard error would catch most such lists.
- **Should a pipe of more than 131,072 numbers repeat?** This is NOTES.md's open question. It's
  refused as described there, and the sums so far aren't printed.

These three are already settled as rules, and are listed only because they can still mislead:
- **A results file that's rewritten during a run** gave a sum from both versions, and exited with 0.
  That's easier to meet now, since a file of more than 131,072 numbers is read again in every round.
- **Leftover results aren't reported.** examples/feedback.seq ran to its halt on the echo train's.
- **Ctrl-C loses buffered output.** `wait 10`, `pulse r0, 5`, `jump 2` left an empty file.

## 2027-01-07: a second look, where the review above didn't go
No new bug was found. The two above are still there, since the code hasn't changed. Tried, on the
built command:
- 20,000 examples with typos, against an assembler written for this review, and 20,000 with damaged
  bytes. Each gave the same bytes, or was refused at the same line or instruction. The damaged
  programs that were still valid ran with no crash, and came back whole from `list` and `assemble`.
- Counts past 2^32: 4.5 billion acquisitions into one bin, a mistake on line 4,400,000,001, and
  repeating a 4.4 GB file. Each was exact, and took under 2 MB and under a minute.
- Results and output through sockets and non-blocking pipes, and a run that's suspended and resumed.
  A connection that's reset or a terminal that hangs up is an error, and isn't repeated as a list.
- A program that's rewritten while it's read, 3,000 times. No run halted on a mixture of versions.
- Odd command lines and file names, `..` after a link, files in /proc, one pipe for both the program
  and its results, a full or closed standard error, and small limits on the stack and on files.
- Nine sources of about 8 MB, such as a million labels or one line of commas. None took over 0.2 s.

### For the owner to decide
None of these breaks a written rule. The first four can give a wrong answer with no warning.

- **Should a second `--results` be refused?** Only the last is used, and the others aren't even
  opened. With the echo train's two shots in a file each, `--results shot1 --results shot2
  --repeat-results` gave `bin 0 sum=0` in place of 1280, and exited with 0.
- **Should there be a shift that keeps the sign?** `shr` shifts in zeros, as README.md says, but
  it's the only instruction that divides, and sums are signed. Averaging the results -4 and -6 by
  `total r1, 0` and `shr r1, r1, 1` gave a pulse of amplitude 2147483643 in place of -5.
- **Should `list` print labels?** Its output assembles, but its targets are addresses, so adding a
  line breaks its loops. With `wait 100` put before the echo train's listing, the inner loop took in
  `set r4, 0`, and all 128 results went to bin 0. The spin echo halted with an extra `freq` played.
- **Should results that end with no line ending get a note?** The ticket allows them, so a file
  that's cut inside its last number looks whole. Without its last two bytes,
  examples/echo_train.results gave `bin 63 sum=911` in place of 20, and exited with 0.
- **Should more ways to write a number be accepted?** `rotate +0x40000000` is refused, though
  `-0x40000000`, `+1073741824` and `r0+0x40000000` work. So are `wait 0X10`, `wait 20+r1` and, by
  NOTES.md's rule, `phase 2147483648`, which is half a turn. Each gets "expected a number that fits
  in 32 bits", which doesn't say what to change.
