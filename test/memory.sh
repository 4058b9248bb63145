#!/bin/sh
# Millions of repetitions take no more memory than a few. This compares the peak resident memory of
# a long run of the built program, $PROGRAM, with that of a short one.
set -eu
. "$(dirname "$0")/helpers.sh"

if ! env time -f %M -o peak true 2> /dev/null; then
  echo "it needs GNU time to read a run's peak memory" > "$SKIP_FILE"
  exit 0
fi

# Room for the buffers, which a short run doesn't fill. Keeping one byte for each repetition would
# take three times as much.
slack_kb=1024
many=3000000

# Checks that a count of $2 takes no more memory than a count of 2. The function $1 is given each
# count and the other arguments, and prints its run's peak.
expect_fixed_memory() {
  peak_kb=$1
  count=$2
  shift 2
  short=$("$peak_kb" 2 "$@")
  long=$("$peak_kb" "$count" "$@")
  [ "$long" -le $((short + slack_kb)) ] \
    || fail "$peak_kb $*: a count of 2 took $short KB, but $count took $long KB"
}

# These write results for $1 repetitions.
a_line_each() { yes 1 | head -n "$1"; }
one_line() { a_line_each "$1" | tr '\n' ' '; }
after_a_comment() { printf '#'; one_line "$1"; echo; a_line_each "$1"; }

# These write too few, so they have to repeat.
just_two() { a_line_each 2; }
a_third() { a_line_each $(($1 / 3 + 1)); }

# Prints the peak, in KB, of $1 repetitions with the results that $2 writes, and the other options.
# Each repetition has every kind of event, and stalls for the queue and for its measurement.
loop_peak_kb() {
  repetitions=$1
  "$2" "$repetitions" > results
  shift 2
  assemble <<END
       wait 50
       set r3, $repetitions
again: freq r1
       phase 0
       pulse r1, 20
       rotate 1
       pulse r1, 20
       rotate 1
       pulse r1, 20
       rotate 1
       measure r2, 30
       wait 50
       add r1, r1, r2
       blt r1, r3, again
       halt
END
  cat results | env time -f %M -o peak "$PROGRAM" run program "$@" | tail -n 2 | tr -d , > out
  expect_line out "played: $((3 * repetitions)) pulses $repetitions measurements"
  cat peak
}

expect_fixed_memory loop_peak_kb $many a_line_each --results -
expect_fixed_memory loop_peak_kb $many one_line --results - --summary
expect_fixed_memory loop_peak_kb $many after_a_comment --results results --summary

expect_fixed_memory loop_peak_kb $many just_two --results - --repeat-results --summary
expect_fixed_memory loop_peak_kb $many a_line_each --results - --repeat-results --summary
expect_fixed_memory loop_peak_kb $many a_third --results results --repeat-results --summary

# Prints the peak, in KB, of $1 acquisitions into each of the bins, with the other options.
averaging_peak_kb() {
  shots=$1
  shift
  assemble <<END
       wait 50
       set r1, $shots
       set r3, 16384
shot:  weight r1
       set r2, 0
next:  acquire r2, 20
       wait 20
       total r4, 0
       add r2, r2, 1
       blt r2, r3, next
       sub r1, r1, 1
       bne r1, r0, shot
       halt
END
  yes 1 | env time -f %M -o peak "$PROGRAM" run program --results - "$@" | tail -n 3 > out
  expect_line out "bin 16383 sum=$((shots * (shots + 1) / 2)) count=$shots"
  cat peak
}

expect_fixed_memory averaging_peak_kb $((many / 16384))
expect_fixed_memory averaging_peak_kb $((many / 16384)) --summary
