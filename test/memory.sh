#!/bin/sh
# Millions of repetitions take no more memory than a few. This compares the peak resident memory of
# a long run of the built program, $PROGRAM, with that of a short one.
set -eu

if ! env time -f %M -o peak true 2> /dev/null; then
  echo "it needs GNU time to read a run's peak memory" > "$SKIP_FILE"
  exit 0
fi

# Room for the buffers, which a short run doesn't fill. Keeping one byte for each repetition would
# take three times as much.
slack_kb=1024
many=3000000

# These write results for $1 repetitions.
a_line_each() { yes 1 | head -n "$1"; }
one_line() { a_line_each "$1" | tr '\n' ' '; }
after_a_comment() { printf '#'; one_line "$1"; echo; a_line_each "$1"; }

# Prints the peak, in KB, of $1 repetitions with the results that $2 writes, and the other options.
# Each repetition has every kind of event, and stalls for the queue and for its measurement.
peak_kb() {
  repetitions=$1
  "$2" "$repetitions" > results
  shift 2
  cat > source <<END
       wait 50
       set r3, $repetitions
again: freq r1
       phase 0
       pulse r1, 20
       rotate 1
       pulse r1, 20
       rotate 1
       pulse r1, 20
       rotate 1
       measure r2, 30
       wait 50
       add r1, r1, r2
       blt r1, r3, again
       halt
END
  "$PROGRAM" assemble source > program
  cat results | env time -f %M -o peak "$PROGRAM" run program "$@" | tail -n 2 | tr -d , > out
  grep -qxF "played: $((3 * repetitions)) pulses $repetitions measurements" out \
    || { echo "the run didn't finish: $(cat out)" >&2; exit 1; }
  cat peak
}

expect_fixed_memory() {
  short=$(peak_kb 2 "$@")
  long=$(peak_kb $many "$@")
  [ "$long" -le $((short + slack_kb)) ] \
    || { echo "$*: 2 repetitions took $short KB, but $many took $long KB"; exit 1; }
}

expect_fixed_memory a_line_each --results -
expect_fixed_memory one_line --results - --summary
expect_fixed_memory after_a_comment --results results --summary
