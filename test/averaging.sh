#!/bin/sh
# Two million acquisitions fill every bin, from the highest down. Each has a result of its own, and
# each shot has a weight of its own, which is large enough that the sums need more than 32 bits.
set -eu
. "$(dirname "$0")/helpers.sh"

assemble <<END
       wait 50
       set r1, 128
shot:  mul r3, r1, -1000
       weight r3+60000
       set r2, 16383
next:  acquire r2, 20
       sub r2, r2, 1
       bge r2, r0, next
       sub r1, r1, 1
       bne r1, r0, shot
       halt
END
awk 'BEGIN {
  for (shot = 128; shot > 0; shot--) {
    for (bin = 16383; bin >= 0; bin--) {
      result = (++n * 7919) % 2000003 - 1000000
      print result
      sums[bin] += result * (60000 - 1000 * shot)
    }
  }

  for (bin = 0; bin < 16384; bin++) {
    printf "bin %d sum=%.0f count=128\n", bin, sums[bin] > "expected"
  }

  print "played: 0 pulses, 2,097,152 measurements" > "expected"
  print "smallest margin: 41 ticks (instruction 5, due at tick 50)" > "expected"
}' | "$PROGRAM" run program --results - --summary > out
cmp expected out
