# pulseq
An emulator for a laboratory pulse sequencer. Its processor runs ahead of a timeline, and feeds it
through a queue of eight events. Given a program's bytes and the results of its measurements, it
prints the pulse schedule and the smallest safety margin, or names the instruction that was late.
Its receiver can sum the results over many shots.

Build it with `stet build -o pulseq`, and then:

    $ ./pulseq assemble examples/feedback.seq > feedback.bin
    $ ./pulseq run feedback.bin --results examples/feedback.results
    20 pulse amplitude=250 length=40 phase=0x00000000 margin=16 instruction=3
    60 measure length=60 phase=0x00000000 margin=55 instruction=4
    128 pulse amplitude=500 length=40 phase=0x00000000 margin=3 instruction=3
    168 measure length=60 phase=0x00000000 margin=42 instruction=4
    236 pulse amplitude=750 length=40 phase=0x00000000 margin=3 instruction=3
    276 measure length=60 phase=0x00000000 margin=42 instruction=4
    played: 3 pulses, 3 measurements
    smallest margin: 3 ticks (instruction 3, due at tick 128)

    $ ./pulseq assemble examples/too_fast.seq > too_fast.bin
    $ ./pulseq run too_fast.bin --summary
    played: 5 pulses, 0 measurements
    smallest margin: -2 ticks (instruction 3, due at tick 50)
    pulseq: instruction 3 (pulse r2, 6) is late: it was due at tick 50, but reached the queue at tick 52

Each line of the schedule begins with its tick. `./pulseq list feedback.bin` shows the instructions
with their addresses, and examples/echo.seq is a spin echo with phase cycling.

examples/echo_train.seq sums 64 echoes over a phase cycle. Each bin that was used gets a line after
the schedule, lowest first:

    $ ./pulseq assemble examples/echo_train.seq > echo_train.bin
    $ ./pulseq run echo_train.bin --results examples/echo_train.results --summary
    bin 0 sum=1280 count=2
    bin 1 sum=1260 count=2
    …
    bin 63 sum=20 count=2
    played: 130 pulses, 128 measurements
    smallest margin: 42 ticks (instruction 7, due at tick 50)

Its results hold one phase cycle, which is two shots. For a million shots, have them start again:

    $ sed 's/set r1, 2 /set r1, 1000000 /' examples/echo_train.seq > million.seq
    $ ./pulseq assemble million.seq > million.bin
    $ ./pulseq run million.bin --results examples/echo_train.results --repeat-results --summary
    bin 0 sum=640000000 count=1000000
    bin 1 sum=630000000 count=1000000
    …
    bin 63 sum=10000000 count=1000000
    played: 65,000,000 pulses, 64,000,000 measurements
    smallest margin: 42 ticks (instruction 7, due at tick 50)

A list that has lost a number drifts across the bins. So if a run halts partway through its second
or a later round of results, it says so on standard error, and still exits with 0:

    pulseq: warning: the last round of results used only 47 of 127 numbers

There's no warning if the last round was whole, if the list never started again, or if the exit code
isn't 0. A wrong list can still happen to end on a whole round, so silence doesn't show that it's
right.

| Option of `run` | |
|-|-|
| `--results FILE` | One signed decimal number for each `measure` or `acquire`, between blanks, with `#` comments. `-` reads standard input, so `yes 1` can feed any number of repetitions |
| `--repeat-results` | Starts the results again from their first number whenever they run out |
| `--summary` | Leaves out the schedule, but keeps the sums |
| `--max-steps N` | Stops after N instructions. Without it, an endless loop runs for ever |

Giving `--results` or `--max-steps` twice is a bad command line, even with the same value, but the
other two options may be given twice. `--repeat-results` without `--results` is a bad command line
too, even if nothing is measured.

It exits with 0 if the program halted, 1 if an instruction was late, 2 for a bad command line, a bad
file or output that couldn't be written, and 3 if the run stopped for another reason.

- In a source or in results, a line ends at LF, CR LF or a lone CR. Each counts as one line in
  messages.
- Results are read as they're needed. Any that are left over aren't checked or reported, so the
  wrong file can run to a halt.
- Results needn't end with a line ending, so a file that's cut inside its last number looks whole.
- Don't change a results file during a run. The run may read some of each version, with no warning.
- Output to a file or a pipe is buffered, so Ctrl-C can lose the end of the schedule, or all of a
  short one. `--max-steps` keeps it.
- `shr` shifts in zeros, so it doesn't halve a negative sum.
- `list` prints targets as addresses, so adding a line to a listing moves its targets to other
  instructions.

A program holds at most 65,536 instructions, which is 524,288 bytes, and a source at most 8,388,608
bytes. A longer file is refused before any other mistake in it, even if it's endless. The message
names instruction 65536, or the line of the first byte too many. `assemble` also refuses a 65,537th
instruction, and names its line.

Results have no limit, and up to 131,072 numbers can repeat from any input, since they're kept in
memory. A longer list has to be read again, which always works if `--results` names a regular file.
With `--results -`, it works exactly when standard input is a regular file, is open only for reading
and is still at its first byte, as with `< FILE`. So it doesn't for a pipe, a terminal, `<> FILE` or
a file whose header a script has read. There, a longer list is refused when it has to start again.

## The machine
There are 16 registers of 32 bits, and r0 is always zero. Arithmetic wraps. Below, `x` is a number,
a register, or their sum, as in `20`, `0x40000000`, `r1` or `r1+20`. A number may begin with `+` or
`-`, and a hexadecimal one has a lowercase `0x`.

| A number in `x` | In decimal | In hexadecimal |
|-|-|-|
| An angle, for `freq`, `phase` or `rotate` | -4294967295 to 4294967295 | -0xffffffff to 0xffffffff |
| Any other | -2147483648 to 2147483647 | -0x80000000 to 0xffffffff |

Those hold after a register too. An angle wraps round a turn, and has the same bytes in either base.

| Opcode | Instruction | |
|-|-|-|
| 00 | `halt` | Ends the run. What's queued still plays |
| 01 | `set rd, x` | |
| 02 to 07 | `add` `sub` `mul` `and` `or` `xor` `rd, ra, x` | |
| 08, 09 | `shl` `shr` `rd, ra, x` | Shifts in zeros, by x modulo 32 |
| 10 | `jump target` | A target is a label, declared as `name:`, or an address |
| 11 to 14 | `beq` `bne` `blt` `bge` `ra, rb, target` | Compares signed numbers |
| 20 | `wait x` | Moves the cursor on by x ticks |
| 21 | `pulse ra, x` | Queues a pulse of amplitude ra, for x ticks |
| 22 | `measure rd, x` | Queues a measurement of x ticks, whose result goes to rd |
| 23 | `freq x` | Queues a new frequency, in steps of phase per tick. The phase doesn't jump |
| 24 | `phase x` | Queues a new phase. A turn has 2^32 steps, so 0x40000000 is 90° |
| 25 | `rotate x` | Queues adding x to the phase |
| 26 | `acquire ra, x` | Queues a measurement of x ticks, whose result is summed in the bin that ra numbers |
| 27 | `weight x` | Queues a new weight for the acquisitions after it |
| 28 | `total rd, x` | Reads the sum of bin x |

An instruction has eight bytes: the opcode, which is in hexadecimal above; rd; ra; rb or x's
register; and x's number or the target, as four bytes with the lowest first. Unused fields are zero.

- **The cursor** is the tick that the next event is due on. It starts at 0, and is moved only by
  `wait` and by the length of each pulse or measurement.
- **The processor** starts at tick 0 too, so begin with a `wait`. An instruction takes 1 tick, but
  `mul` takes 4, and a jump or a taken branch takes 3.
- **The queue** holds an event from the end of its instruction until the event starts. An
  instruction that needs a slot doesn't begin until one is free.
- **A measurement's register** can't be read until the measurement ends. An instruction that reads it
  sooner stalls, and others carry on.
- **The receiver** has 16,384 bins, numbered from 0, and a weight, which starts at 1. Each bin has a
  signed 64-bit sum and a count, which start at 0. An acquisition adds its result times the weight
  to the sum, and 1 to the count. In the summary, it counts as a measurement.
- **A bin's sum** can't be read until every acquisition that's queued for that bin has ended. A
  `total` stalls until then, even into r0. The run stops for a bin that doesn't exist, for a sum
  that would leave 64 bits, and for a `total` that doesn't fit in a signed 32 bits.
- **The margin** is an event's tick, less the tick that it reached the queue. Below 0, it's late.

## What's proved
These rules are proved of what the emulator works out. Telling you about it is only tested, unless a
rule says otherwise. That includes the text of the schedule and the summary, and that a run which
was late or stopped says so, with the right instruction and exit code.

- **Exact ticks.** An instruction for the timeline queues the event that it asks for, on exactly the
  cursor's tick, or else the run stops at that instruction. If its length and bin are valid, it's
  late exactly when it would arrive after its tick, having stalled no longer than it had to. The
  cursor moves just as described above.
- **Measurements.** A branch on a measurement's register, or any other instruction that reads it,
  doesn't begin until that measurement has ended. The register holds the measurement's result until
  an instruction replaces it.
- **Sums.** A bin's sum is exactly the weighted sum of the acquisitions made for it, with no
  wrapping, and its count is how many there were. An `acquire` adds its result once, to its own bin,
  with the latest weight. Nothing else changes a bin, not even an `acquire` that stops the run, and
  stalls make no difference. A sum is only called too large if it is.
- **Reading a sum.** A `total` doesn't begin until every acquisition that's queued for its bin has
  ended, so nor does a branch on it. Other bins don't hold it up. It gives the exact sum, or stops
  the run if there's no such bin or the sum doesn't fit.
- **Repeated results.** With `--repeat-results`, measurements take the list's numbers in order,
  round and round, with none skipped, changed or used twice in a round. Part of that is proved: a
  list that repeats from memory gives its numbers in the order that they were read, and never runs
  out unless it's empty. Reading them, giving each measurement the next one, and repeating a file of
  more than 131,072 numbers are only tested.
- **An unfinished round.** A round is the numbers that were given before the input first ended,
  however many. The warning is printed exactly when more than that have been given, and they aren't
  a whole number of rounds. That goes for every run that halts, unless its exit code isn't 0, and
  then there's no warning. The two numbers that are worked out are what's left over and the round's
  size. That those come from the run's own list, and the warning's text, are only tested.
- **Phase.** It starts at 0, advances by the frequency on each tick, and otherwise changes only as
  `phase` and `rotate` ask. A stall can make an event late, but can't change its tick or its phase.
- **The queue.** No more than eight events are ever waiting, and an instruction that needs a slot
  doesn't begin until one is free.
- **The summary.** It counts each queued pulse and measurement once. It holds the smallest margin of
  the run, with the tick and the instruction of the first event that had it. After a late stop,
  those are the late instruction's.
- **The output.** Unless the exit code is 2, a run prints each queued event once and in order, or
  none with `--summary`, and later its own summary. Between those, there's one line for each bin
  that it used, lowest first, with the bin's sum and count, and not a byte more. That each event
  takes just one line, and that nothing comes before the schedule or after the summary, are only
  tested.
- **Your whole program.** What's run is all of the file that you named, unless that changed while it
  was read. If it goes on for long enough, `--max-steps N` stops it after exactly N instructions.
- **The processor.** Each instruction computes, branches and takes the ticks that are given above.
  Unless the exit code is 2, a run follows its program from address 0 until it reaches a `halt`, the
  program's end, `--max-steps` or an instruction that fails.
- **The program's bytes.** A program is only accepted if it has at most 65,536 instructions, all
  whole and valid, and each is read from its own eight bytes. The check of those bytes passes every
  such program. Otherwise it picks out the first instruction too many, or else the one that's cut
  short, or else the first that's invalid. `assemble` never makes more than 65,536 instructions.
- **Lost output.** If the system says that the help or the output of `run`, `assemble` or `list`
  couldn't be written, the exit code is 2, even for a run that was late or had stopped. A closed
  pipe, as with `| head`, is the exception, and ends the command with 141.
- **No bad index or overflow.** The program's own code can't index out of range or overflow, apart
  from 64-bit counts of steps, events, results and lines, which are checked as it runs.

The compiler also checks that a run allocates no memory, apart from reading results and printing.
That covers the receiver's bins.

## What's only tested
- The text of the schedule, the summary and the messages, and the other exit codes. Their numbers
  are read back for generated values, and test/long_runs.sh compares every line of a million-pulse
  schedule, and of the largest program's.
- Which reason is given for a bad length, a bad bin, a sum that doesn't fit, a missing result or the
  end of the clock.
- Reading the results, which is compared with a plain reader, and that each `measure` or `acquire`
  takes the next one.
- That the results come from the file that `--results` names, and that `--repeat-results` turns
  repeating on. Also that a list of up to 131,072 numbers repeats from memory, and that a longer
  one is read again, or refused if its input can only be read once (test/repeat.sh).
- That a second `--results` or `--max-steps` is refused.
- Which opcode stands for which instruction, which flaw a refusal gives, and `assemble` and `list`.
  That includes the ranges of numbers and the messages that give them, and that line endings don't
  change what a source means.
- That a source of more than 8,388,608 bytes is refused and not cut short, that a huge file isn't
  read to its end, and that a program or a source exactly at a limit is accepted (test/limits.sh).
- Fixed memory for the whole command. test/memory.sh expects three million repetitions to take
  within 1 MB of what two do, and the same of three million acquisitions against two into each bin.
  It also tries `--repeat-results`, whose kept numbers take up to half a megabyte. It's skipped on a
  machine without GNU time.

Whole runs are also compared with a model that steps one tick at a time, and test/averaging.sh
compares every bin's line after two million acquisitions.

Measured by hand, examples/echo.seq takes about 1.3 MB, for two shots or for ten million. The ten
million, which are 120 million instructions, take under a second with `--summary`, and about 4 s
with their schedule. Ten million acquisitions of examples/echo_train.seq take the same memory, and
half a second with `--summary`. The million shots above take that memory too, and about 3 s. The
program itself is held in memory whole. The worst source that was tried, 8 MB of empty lines, takes
about 160 MB and 0.2 s to assemble.
