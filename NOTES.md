# Notes

## Open questions
None.

## Rules that must always hold
1. A pulse plays on exactly the tick that I asked for, or the run stops and names the late
   instruction. Nothing is moved or dropped, and nothing that was on time is called late.
2. A branch on a measurement, or on a sum, waits until every measurement in it has finished.
3. The oscillator's phase depends on the ticks that have passed and the changes that I asked for,
   however the processor stalls.
4. The processor is never further ahead than the queue can hold, so a loop that keeps up here would
   keep up on the machine.
5. The margin that's reported is the smallest of the whole run.
6. Millions of repetitions take no more memory than a few, and nor do millions of acquisitions than
   a few into each of the same bins.
7. No file, however large, crashes the emulator. One that's bad or too large is refused, with the
   place of the mistake.
8. A source or a results file means the same whichever line endings it has.
9. What I read is the output of my whole program, run with my options, and no results file or step
   limit is passed over for another. Between the schedule and the summary, there is one line for
   each bin that was used, and nothing else.
10. Each bin that I read, printed or by `total`, is exactly the weighted sum of the acquisitions
    made for it so far. No result is lost, counted twice, put in another bin or wrapped, however the
    processor stalls.
11. Measurements take the list's numbers in order, and with `--repeat-results`, round and round.
    None is skipped, changed or used twice in one round. A run that halts warns me exactly when it
    has started them again and left the last round unfinished, with the right two numbers.

## Other rules
An acquisition counts as a measurement in all of these.

### The machine
- Any queued event can be late, and counts toward the smallest margin, even a change of frequency,
  phase or weight.
- Events on the same tick take effect in the program's order. At most eight can share a tick.
- The oscillator starts with a frequency of 0.
- Writing to a register that a measurement has yet to fill doesn't stall, and drops that result.
  `measure r0` drops its result too, but still uses one up.
- An acquisition has the weight that was queued last before it, so a `weight` on the tick that it
  ends doesn't change it.

### Stopping
- A wait can't be negative, and a pulse or a measurement lasts at least one tick. Otherwise the run
  stops, so that a sweep which passes zero is noticed. The longest is 2^31 - 1 ticks.
- A run also stops if it goes off the program's end with no `halt`, if a measurement has no result
  left, or if a clock would reach 2^62 ticks.
- A `total` stops the run for a sum that doesn't fit, even if it's read into r0. A message about a
  bin names that bin.
- `--max-steps` counts the `halt` as a step.
- Of a measurement's faults, the first of these is reported: a bad length, a bad bin, lateness, the
  end of the clock, no result, too large a sum.
- An instruction that stops the run isn't played or counted. Its margin counts only if it was late.
- Whatever was queued before a run stops is still played and summed, and the sums and the summary
  are still printed. But a mistake in the results ends the run with neither, and so does a list
  that's too long to repeat.

### Repeating the results
- Starting the results again takes no ticks and prints nothing, even in the middle of a shot. Each
  round reads as the first did, so the list's last number or comment never runs into its first.
- A list that's too long to repeat from its input is used to its end, and isn't copied to a
  temporary file.
- The warning about an unfinished round comes after the output. If it can't be written, the exit
  code is still 0.

### Files
- A program's bytes are all checked before it runs, even those that it would never reach.
- Assembly source has to be UTF-8, even in its comments.
- Source and results may begin with a byte-order mark.
- Every byte of a source counts toward its limit, including a byte-order mark and both bytes of a
  CR LF. If the first byte too many is part of a line's ending, that line is named.
- Within its limit of bytes, a source's UTF-8, labels and number of instructions are checked first,
  line by line. A mistake in an instruction is only reported after those.
- After a register, a `+` may be followed by the number's own sign, but a `-` may not. So `r1+-5`
  assembles, and `r1-+5` doesn't.
