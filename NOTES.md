# Notes

## Open questions
None.

## Rules that must always hold
1. A pulse plays on exactly the tick that I asked for, or the run stops and names the late
   instruction. Nothing is moved or dropped, and nothing that was on time is called late.
2. A branch on a measurement waits until that measurement has finished.
3. The oscillator's phase depends on the ticks that have passed and the changes that I asked for,
   however the processor stalls.
4. The processor is never further ahead than the queue can hold, so a loop that keeps up here would
   keep up on the machine.
5. The margin that's reported is the smallest of the whole run.
6. Millions of repetitions take no more memory than a few.
7. No file, however large, crashes the emulator. One that's bad or too large is refused, with the
   place of the mistake.
8. A source or a results file means the same whichever line endings it has.
9. The schedule and summary that I read are those of my whole program, run with my options.
10. Each bin that I read, printed or by `total`, is exactly the weighted sum of the acquisitions
    made for it so far. No result is lost, counted twice, put in another bin or wrapped, however the
    processor stalls.
11. A branch on a sum waits until every measurement in that sum has finished.
12. Millions of acquisitions into a set of bins take no more memory than a few into each.
13. Measurements take the list's numbers in order, and with `--repeat-results`, round and round.
    None is skipped, changed or used twice in one round.
14. Between the schedule and the summary, there is one line for each bin that was used, and nothing
    else.
15. No results file or step limit that I give is passed over for another.
16. A run that halts warns me exactly when it has started its results again and left the last round
    unfinished, with the right two numbers.
17. A source that assembled before still gives the same bytes.

## Other rules
- An event that reaches the queue on its own tick is on time, with a margin of 0.
- The processor has no head start of its own. Both clocks start at tick 0.
- Any queued event can be late, and counts toward the smallest margin: a pulse, a measurement, or a
  change of frequency, phase or weight. An acquisition is a measurement in all of these rules.
- A wait can't be negative, and a pulse or a measurement lasts at least one tick. Otherwise the run
  stops, so that a sweep which passes zero is noticed. The longest is 2^31 - 1 ticks.
- A run also stops if it goes off the program's end with no `halt`, if a measurement has no result
  left, or if a clock would reach 2^62 ticks. With `--repeat-results`, only a list with no numbers
  leaves it without one.
- It stops too if `acquire` or `total` names a bin that doesn't exist, if an acquisition would take
  its bin's sum outside signed 64 bits, or if `total` reads a sum outside signed 32 bits, even into
  r0. The message names the bin.
- Whatever was queued before a run stops is still played and summed, and the sums and the summary
  are still printed. But a mistake in the results ends the run with neither.
- An instruction that stops the run isn't played or counted, and adds nothing to a bin. Its margin
  counts only if it was late.
- If output couldn't be written, that's reported in place of a late instruction or another stop.
- A measurement that's late and has no result is reported as late.
- Of an `acquire`'s faults, the first of these is reported: a bad length, a bad bin, lateness, the
  end of the clock, no result, too large a sum.
- Results are read as they're needed, so any that are left over aren't checked or reported.
- Starting the results again takes no ticks and prints nothing, even in the middle of a shot. Each
  round reads as the first did, so the list's last number or comment never runs into its first.
- The warning about an unfinished round comes after the output. If it can't be written, the exit
  code is still 0.
- A list that's too long to repeat from its input is used to its end, and isn't copied to a
  temporary file. It's only refused if a measurement then needs another result, and that ends the
  run as a mistake in the results does.
- `--repeat-results` without `--results` is a bad command line, even if nothing is measured.
- `--summary` and `--repeat-results` may be given twice, since nothing is passed over.
- A results file mustn't be changed during a run, and the program needn't detect that.
- Ctrl-C may lose output that's still buffered.
- Writing to a register that a measurement has yet to fill doesn't stall, and drops that result.
  `measure r0` drops its result too, but still uses one up.
- An acquisition has the weight that was queued last before it, so a `weight` on the tick that it
  ends doesn't change it.
- The oscillator starts with a frequency and a phase of 0.
- Events on the same tick take effect in the program's order. At most eight can share a tick.
- If several events share the smallest margin, the first is named.
- A program's bytes are all checked before it runs, even those that it would never reach.
- `--max-steps` counts the `halt` as a step.
- Assembly source has to be UTF-8, even in its comments.
- Source and results may begin with a byte-order mark.
- Their lines end at LF, CR LF or a lone CR, and each of those counts as one line in messages.
- Every byte of a source counts toward its limit, including a byte-order mark and both bytes of a
  CR LF. If the first byte too many is part of a line's ending, that line is named.
- Within its limit of bytes, a source's UTF-8, labels and number of instructions are checked first,
  line by line. A mistake in an instruction is only reported after those.
