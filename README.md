# pulseq
pulseq tells you whether a pulse sequence can keep up with its own timing, before you take it to the
lab. It emulates a pulse sequencer for spectroscopy, whose processor runs your loops and puts pulses
in a queue of eight events, while a separate timeline plays each one on its exact tick.

You give it a program and the results that its measurements should return. It prints the schedule of
pulses and the smallest safety margin, or stops and names the instruction that was late. It can also
sum the results over many shots.

## Running a sequence
Build it with `stet build -o pulseq`, and run these examples from this folder. This sequence pulses
and measures until the response is strong enough, and the second file has the three responses:

    $ cat examples/feedback.seq
    # Raises the amplitude until the response reaches 100. The processor can't work ahead of a
    # measurement that it branches on, so each pass needs a wait of at least 5 ticks.
            set r2, 100             # the response that's wanted
            wait 20
    again:  add r1, r1, 250
            pulse r1, 40
            measure r3, 60
            wait 8
            blt r3, r2, again
            halt
    $ cat examples/feedback.results
    # The response to each pulse
    12 57 104

Assemble the sequence into a program's bytes, and then run those:

    $ ./pulseq assemble examples/feedback.seq > feedback.bin
    $ ./pulseq run feedback.bin --results examples/feedback.results
    20 pulse amplitude=250 length=40 phase=0x00000000 margin=16 instruction=3
    60 measure length=60 phase=0x00000000 margin=55 instruction=4
    128 pulse amplitude=500 length=40 phase=0x00000000 margin=3 instruction=3
    168 measure length=60 phase=0x00000000 margin=42 instruction=4
    236 pulse amplitude=750 length=40 phase=0x00000000 margin=3 instruction=3
    276 measure length=60 phase=0x00000000 margin=42 instruction=4
    played: 3 pulses, 3 measurements
    smallest margin: 3 ticks (instruction 3, due at tick 128)

Each line of the schedule is one event. The first says that on tick 20, a pulse of amplitude 250
began, and lasted for 40 ticks. Every line begins with its tick and its kind of event, and then has
some of these fields:

| Field | What it gives |
|-|-|
| `amplitude` | The amplitude of a `pulse` |
| `length` | How many ticks a `pulse`, a `measure` or an `acquire` lasts |
| `bin` | The bin that an `acquire` adds its result to |
| `step`, `angle`, `factor` | The new frequency of a `freq`, the angle of a `rotate`, or the new `weight` |
| `phase` | The oscillator's phase on that tick, after any change that the event makes. A turn has 2^32 steps |
| `margin` | How many ticks the event had to spare when it reached the queue |
| `instruction` | The address of the instruction that queued it, counting from 0 |

The last two lines are the summary. It counts what was played, and names the event that came closest
to being late. To see which instruction has which address, run `./pulseq list feedback.bin`.

### A loop that can't keep up
If an event would miss its tick, the run stops, names the instruction and exits with 1. Here
`--summary` leaves out the schedule:

    $ ./pulseq assemble examples/too_fast.seq > too_fast.bin
    $ ./pulseq run too_fast.bin --summary
    played: 5 pulses, 0 measurements
    smallest margin: -2 ticks (instruction 3, due at tick 50)
    pulseq: instruction 3 (pulse r2, 6) is late: it was due at tick 50, but reached the queue at tick 52

### Summing over many shots
examples/echo.seq is a spin echo with phase cycling, and examples/echo_train.seq sums 64 echoes over
a phase cycle. Each sum is kept in a numbered bin. Every bin that was used gets a line after the
schedule, lowest first, with its sum and the count of results in it:

    $ ./pulseq assemble examples/echo_train.seq > echo_train.bin
    $ ./pulseq run echo_train.bin --results examples/echo_train.results --summary
    bin 0 sum=1280 count=2
    bin 1 sum=1260 count=2
    …
    bin 63 sum=20 count=2
    played: 130 pulses, 128 measurements
    smallest margin: 42 ticks (instruction 7, due at tick 50)

The `…` stands for lines that are left out here. Those results hold one phase cycle, which is two
shots. For a million shots, have them start again whenever they run out:

    $ sed 's/set r1, 2 /set r1, 1000000 /' examples/echo_train.seq > million.seq
    $ ./pulseq assemble million.seq > million.bin
    $ ./pulseq run million.bin --results examples/echo_train.results --repeat-results --summary
    bin 0 sum=640000000 count=1000000
    bin 1 sum=630000000 count=1000000
    …
    bin 63 sum=10000000 count=1000000
    played: 65,000,000 pulses, 64,000,000 measurements
    smallest margin: 42 ticks (instruction 7, due at tick 50)

A list that has lost a number drifts across the bins. So if a run halts partway through its second
or a later round of results, it says so on standard error, and still exits with 0:

    pulseq: warning: the last round of results used only 47 of 127 numbers

There's no warning if the last round was whole, if the list never started again, or if the exit code
isn't 0. A wrong list can still happen to end on a whole round, so silence doesn't show that it's
right.

## Commands and options
| Command | What it does |
|-|-|
| `assemble SOURCE` | Writes a program's bytes to standard output |
| `list PROGRAM` | Prints a program's bytes as text, with their addresses |
| `run PROGRAM` | Prints a program's schedule, sums and summary |

| Option of `run` | What it does |
|-|-|
| `--results FILE` | Reads one signed decimal number for each `measure` or `acquire`. Blanks separate them, and `#` begins a comment. `-` reads standard input, so `yes 1` can feed any number of repetitions |
| `--repeat-results` | Starts the results again from their first number whenever they run out |
| `--summary` | Leaves out the schedule, but keeps the sums |
| `--max-steps N` | Stops after N instructions. Without it, an endless loop runs for ever |

Giving `--results` or `--max-steps` twice is a bad command line, even with the same value, but the
other two options may be given twice. `--repeat-results` without `--results` is a bad command line
too, even if nothing is measured.

| Exit code | What it means |
|-|-|
| 0 | The command succeeded. For `run`, the program halted |
| 1 | An instruction was late |
| 2 | The command line or a file was bad, or the output couldn't be written |
| 3 | The run stopped for another reason |
| 141 | The output went to a pipe that was closed, as with `\| head` |

In a source or in results, a line ends at LF, CR LF or a lone CR. Each of those counts as one line
in messages.

## Warnings
- Results are read as they're needed. Any that are left over aren't checked or reported, so the
  wrong file can run to a halt.
- Results needn't end with a line ending, so a file that's cut inside its last number looks whole.
- Don't change a results file during a run. The run may read some of each version, with no warning.
- Output to a file or a pipe is buffered, so Ctrl-C can lose the end of the schedule, or all of a
  short one. `--max-steps` keeps it.
- `shr` shifts in zeros, so it doesn't halve a negative sum.
- `list` prints targets as addresses, so adding a line to a listing moves its targets to other
  instructions.

## Limits
A program holds at most 65,536 instructions, which is 524,288 bytes, and a source at most 8,388,608
bytes. A longer file is refused before any other mistake in it, even if it's endless. The message
names instruction 65536, or the line of the first byte too many. `assemble` also refuses a 65,537th
instruction, and names its line.

Results have no limit, and up to 131,072 numbers can repeat from any input, since they're kept in
memory. A longer list has to be read again, which always works if `--results` names a regular file.
With `--results -`, it works exactly when standard input is a regular file, is open only for reading
and is still at its first byte, as with `< FILE`. So it doesn't for a pipe, a terminal, `<> FILE` or
a file whose header a script has read. There, a longer list is refused when it has to start again.

## The machine
### Writing a sequence
Each line of a source may have a label, an instruction and a `#` comment, in that order.

There are 16 registers of 32 bits, and r0 is always zero. Arithmetic wraps. Below, `x` is a number,
a register, or their sum, as in `20`, `0x40000000`, `r1` or `r1+20`. A number may begin with `+` or
`-`, and a hexadecimal one has a lowercase `0x`.

| A number in `x` | In decimal | In hexadecimal |
|-|-|-|
| An angle, for `freq`, `phase` or `rotate` | -4294967295 to 4294967295 | -0xffffffff to 0xffffffff |
| Any other | -2147483648 to 2147483647 | -0x80000000 to 0xffffffff |

Those hold after a register too. An angle wraps round a turn, and has the same bytes in either base.

| Opcode | Instruction | |
|-|-|-|
| 00 | `halt` | Ends the run. What's queued still plays |
| 01 | `set rd, x` | |
| 02 to 07 | `add` `sub` `mul` `and` `or` `xor` `rd, ra, x` | |
| 08, 09 | `shl` `shr` `rd, ra, x` | Shifts in zeros, by x modulo 32 |
| 10 | `jump target` | A target is a label, declared as `name:`, or an address |
| 11 to 14 | `beq` `bne` `blt` `bge` `ra, rb, target` | Compares signed numbers |
| 20 | `wait x` | Moves the cursor on by x ticks |
| 21 | `pulse ra, x` | Queues a pulse of amplitude ra, for x ticks |
| 22 | `measure rd, x` | Queues a measurement of x ticks, whose result goes to rd |
| 23 | `freq x` | Queues a new frequency, in steps of phase per tick. The phase doesn't jump |
| 24 | `phase x` | Queues a new phase. A turn has 2^32 steps, so 0x40000000 is 90° |
| 25 | `rotate x` | Queues adding x to the phase |
| 26 | `acquire ra, x` | Queues a measurement of x ticks, whose result is summed in the bin that ra numbers |
| 27 | `weight x` | Queues a new weight for the acquisitions after it |
| 28 | `total rd, x` | Reads the sum of bin x |

An instruction has eight bytes: the opcode, which is in hexadecimal above; rd; ra; rb or x's
register; and x's number or the target, as four bytes with the lowest first. Unused fields are zero.

### How it runs
- **The cursor** is the tick that the next event is due on. It starts at 0, and is moved only by
  `wait` and by the length of each pulse or measurement.
- **The processor** starts at tick 0 too, so begin with a `wait`. An instruction takes 1 tick, but
  `mul` takes 4, and a jump or a taken branch takes 3.
- **The queue** holds an event from the end of its instruction until the event starts. An
  instruction that needs a slot doesn't begin until one is free.
- **A measurement's register** can't be read until the measurement ends. An instruction that reads
  it sooner stalls, and others carry on.
- **The receiver** has 16,384 bins, numbered from 0, and a weight, which starts at 1. Each bin has a
  signed 64-bit sum and a count, which start at 0. An acquisition adds its result times the weight
  to the sum, and 1 to the count. In the summary, it counts as a measurement.
- **A bin's sum** can't be read until every acquisition that's queued for that bin has ended. A
  `total` stalls until then, even into r0. The run stops for a bin that doesn't exist, for a sum
  that would leave 64 bits, and for a `total` that doesn't fit in a signed 32 bits.
- **The margin** is an event's tick, less the tick that it reached the queue. Below 0, it's late.

## What's proved
Stet's compiler proves each of these for every program and every list of results. They're about what
the emulator works out. The words that tell you about it are only tested, apart from the lines of
the sums. The next section says what else is only tested.

### Timing
- **Exact ticks.** An instruction for the timeline queues the event that it asks for, on exactly the
  cursor's tick, or else the run stops at that instruction. If its length and bin are valid, it's
  late exactly when it would arrive after its tick, having stalled no longer than it had to. The
  cursor moves just as described above.
- **Phase.** The phase starts at 0, advances by the frequency on each tick, and otherwise changes
  only as `phase` and `rotate` ask. A stall can make an event late, but can't change its tick or its
  phase.
- **The queue.** No more than eight events are ever waiting, and an instruction that needs a slot
  doesn't begin until one is free.
- **The processor.** Each instruction computes, branches and takes the ticks that are given above.
  Unless the exit code is 2, a run follows its program from address 0 until it reaches a `halt`, the
  program's end, `--max-steps` or an instruction that fails.

### Measurements and sums
- **Measurements.** A branch on a measurement's register, or any other instruction that reads it,
  doesn't begin until that measurement has ended. The register holds the measurement's result until
  an instruction replaces it.
- **Sums.** A bin's sum is exactly the weighted sum of the acquisitions made for it, with no
  wrapping, and its count is how many there were. An `acquire` adds its result once, to its own bin,
  with the latest weight. Nothing else changes a bin, not even an `acquire` that stops the run, and
  stalls make no difference. A sum is only called too large if it is.
- **Reading a sum.** A `total` doesn't begin until every acquisition that's queued for its bin has
  ended, so nor does a branch on it. Other bins don't hold it up. It gives the exact sum, or stops
  the run if there's no such bin or the sum doesn't fit.
- **Repeated results.** A list that repeats from memory gives its numbers in the order that they
  were read, round and round. It never runs out, unless it's empty.
- **An unfinished round.** A round is the numbers that a list gave before its input first ended. A
  list gets a warning exactly when it has given more than one round, and not a whole number of them.
  The warning's two numbers are worked out as what's left over and the round's size. Every run that
  exits with 0 makes this check, and no other run warns.

### Output
- **The summary.** The summary counts each queued pulse and measurement once. It holds the smallest
  margin of the run, with the tick and the instruction of the first event that had it. After a late
  stop, those are the late instruction's.
- **The order of the output.** Unless the exit code is 2, a run prints each queued event once and in
  order, or none with `--summary`, and later its own summary. Between those, there's one line for
  each bin that it used, lowest first, with the bin's sum and count, and not a byte more.
- **Lost output.** If the system says that the help or the output of `run`, `assemble` or `list`
  couldn't be written, the exit code is 2, even for a run that was late or had stopped. A closed
  pipe, as with `| head`, is the exception, and ends the command with 141.

### Programs and safety
- **Your whole program.** What's run is all of the file that you named, unless that changed while it
  was read. If it goes on for long enough, `--max-steps N` stops it after exactly N instructions.
- **The program's bytes.** A program is only accepted if it has at most 65,536 instructions, all
  whole and valid, and each is read from its own eight bytes. The check of those bytes passes every
  such program. Otherwise it picks out the first instruction too many, or else the one that's cut
  short, or else the first that's invalid. `assemble` never makes more than 65,536 instructions.
- **No bad index or overflow.** The program's own code can't index out of range or overflow, apart
  from 64-bit counts of steps, events, results and lines, which are checked as it runs.
- **No allocation.** The compiler also checks that a run allocates no memory, apart from reading
  results and printing. That covers the receiver's bins.

## What's only tested
`stet test --scripts` runs the tests. They compare whole runs with a model that steps one tick at a
time, and they're the only check on the following.

- **The words of the output.** Tests check the text of the schedule, the summary and the messages,
  and read their numbers back for generated values. They check that each event takes just one line,
  and that nothing comes before the schedule or after the summary. test/long_runs.sh compares every
  line of a million-pulse schedule and of the largest program's, and test/averaging.sh compares
  every bin's line after two million acquisitions.
- **Stops and exit codes.** Tests check that a run which was late or stopped says so, with the right
  instruction and exit code. The only exit code that's proved is the one for lost output. They also
  check which reason is given for a bad length, a bad bin, a sum that doesn't fit, a missing result
  or the end of the clock.
- **Reading the results.** The reader is compared with a plain one. Tests check that the results
  come from the file that `--results` names, and that each `measure` or `acquire` takes the next
  one, with none skipped, changed or used twice in a round.
- **Repeating the results.** Tests check that `--repeat-results` turns repeating on, and that a list
  of up to 131,072 numbers repeats from memory. A longer one has to be read again in order, or
  refused if its input can only be read once (test/repeat.sh). They also check that the warning
  about an unfinished round is about the run's own list.
- **The command line.** Tests check that a second `--results` or `--max-steps` is refused.
- **Assembling and listing.** Tests check `assemble` and `list`, which opcode stands for which
  instruction, and which flaw a refusal gives. That includes the ranges of numbers and the messages
  that give them, and that line endings don't change what a source means.
- **Large files.** test/limits.sh checks that a source of more than 8,388,608 bytes is refused and
  not cut short, that a huge file isn't read to its end, and that a program or a source exactly at a
  limit is accepted.
- **Fixed memory for the whole command.** test/memory.sh expects three million repetitions to take
  within 1 MB of what two do, and the same of three million acquisitions against two into each bin.
  It also tries `--repeat-results`, whose kept numbers take up to half a megabyte. It's skipped on a
  machine without GNU time.

## Speed and memory
Measured by hand, examples/echo.seq takes about 1.3 MB, for two shots or for ten million. The ten
million, which are 120 million instructions, take under a second with `--summary`, and about 4 s
with their schedule. Ten million acquisitions of examples/echo_train.seq take the same memory, and
half a second with `--summary`. The million shots above take that memory too, and about 3 s. The
program itself is held in memory whole. The worst source that was tried, 8 MB of empty lines, takes
about 160 MB and 0.2 s to assemble.
