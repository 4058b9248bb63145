# Notes

## Open questions
SPEC.md is a brief, so the instruction set and its timing are invented here. These choices change
whether an experiment is reported as keeping up:

- **Is an event that reaches the queue on its own tick on time?** Here it is, with a margin of 0.
- **Does the processor get a head start?** Not by itself. Both clocks start at tick 0, so a program
  begins with a `wait`.
- **Can a phase change or a measurement be late, or only a pulse?** Any of them can. They all take a
  place in the queue, and they all count toward the smallest margin.

## Rules that must always hold
1. A pulse plays on exactly the tick that I asked for, or the run stops and names the late
   instruction. Nothing is moved or dropped, and nothing that was on time is called late.
2. A branch on a measurement waits until that measurement has finished.
3. The oscillator's phase depends on the ticks that have passed and the changes that I asked for,
   however the processor stalls.
4. The processor is never further ahead than the queue can hold, so a loop that keeps up here would
   keep up on the machine.
5. The margin that's reported is the smallest of the whole run.
6. Millions of repetitions take no more memory than a few.
7. No program or script crashes the emulator. A bad one is refused, with the place of the mistake.
