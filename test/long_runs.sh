#!/bin/sh
# Checks the schedule and the summary of runs that are too long for the simulated tests: millions of
# repetitions, the largest program, and one that reaches the end of the clock.
set -eu
. "$(dirname "$0")/helpers.sh"

# Assembles standard input, and runs it with endless results and the options after $1. Checks that
# it exits with the code $1.
run_source() {
  exit_code=$1
  shift
  assemble
  yes 1 | expect_exit "$exit_code" run program --results - "$@" > out
}

# Ten million repetitions, each of which waits for a result from an endless pipe.
run_source 0 --summary <<END
       wait 10
       set r3, 10000000
again: pulse r1, 20
       measure r2, 30
       wait 6
       add r1, r1, r2
       blt r1, r3, again
       halt
END
expect_line out 'played: 10,000,000 pulses, 10,000,000 measurements'
expect_line out 'smallest margin: 1 tick (instruction 2, due at tick 66)'

# The millionth pulse is on its tick and in phase: 10 + 999,999 * 5,000 ticks, at 3 steps each.
assemble <<END
       wait 10
       freq 3
       set r1, 1000000
again: pulse r1, 5000
       sub r1, r1, 1
       bne r1, r0, again
       halt
END
expect_exit 0 run program > out
phase=$(printf %08x $((999999 * 5000 * 3 % 4294967296)))
expect_line out "4999995010 pulse amplitude=1 length=5000 phase=0x$phase margin=39999 instruction=3"

# So is each pulse before it, and none is left out or repeated. The first nine find a free slot,
# and take the processor 5 ticks each. The rest arrive a tick after the pulse eight before starts.
awk 'BEGIN {
  print "10 freq step=0x00000003 phase=0x00000000 margin=8 instruction=1"
  for (i = 0; i < 1000000; i++) {
    tick = 10 + 5000 * i
    phase = (15000 * i) % 4294967296
    arrival = i <= 8 ? 4 + 5 * i : tick - 8 * 5000 + 1
    printf "%.0f pulse amplitude=%d length=5000 phase=0x%04x%04x margin=%d instruction=3\n",
      tick, 1000000 - i, int(phase / 65536), phase % 65536, tick - arrival
  }

  print "played: 1,000,000 pulses, 0 measurements"
  print "smallest margin: 6 ticks (instruction 3, due at tick 10)"
}' | cmp - out

# Every instruction of the largest program is assembled, listed and run. Each pulse is as long as
# its address, and the last one is reached by a jump, after which only the halt is left.
awk 'BEGIN {
  print "wait 10"
  for (i = 1; i <= 65532; i++) print "pulse r0, " i
  print "jump 65534\npulse r0, 65534\nhalt"
}' > largest
run_source 0 < largest
"$PROGRAM" list program | sed 's/ *#.*//' | cmp - largest
awk 'BEGIN {
  tick = 10
  for (i = 1; i <= 65534; i++) {
    if (i == 65533) continue
    ticks[n++] = tick
    now = (i == 65534 ? now + 3 : i == 1 ? 1 : now)
    now = (n > 8 && ticks[n - 9] > now ? ticks[n - 9] : now) + 1
    printf "%.0f pulse amplitude=0 length=%d phase=0x00000000 margin=%d instruction=%d\n",
      tick, i, tick - now, i
    tick += i
  }

  print "played: 65,533 pulses, 0 measurements"
  print "smallest margin: 8 ticks (instruction 1, due at tick 10)"
}' | cmp - out

# Two billion of the longest waits reach the end of the clock, which stops and doesn't wrap.
{ yes 'wait 2147483647' | head -n 1000; echo 'jump 0'; } | run_source 3 --summary
expect_line err "pulseq: instruction 649 (wait 2147483647) goes past the clock's last tick"
