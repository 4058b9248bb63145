#!/bin/sh
# Runs --repeat-results at full size, on real files and pipes.
set -eu
. "$(dirname "$0")/helpers.sh"

kept=131072

# Runs `program` with --repeat-results and the results $1, and compares its output with
# `expected_out`, and its messages with `expected_err`.
expect_output() {
  expect_exit 0 run program --results "$1" --repeat-results --summary > out
  cmp expected_out out
  diff expected_err err
}

# It goes round all the bins, and each acquisition has a weight of its own, so that the order of the
# results matters.
assemble <<END
       wait 50
       set r3, 400000
next:  add r1, r1, 1
       weight r1
       and r2, r1, 16383
       acquire r2, 20
       blt r1, r3, next
       halt
END

# Writes a list of $1 numbers, and the output and the warning that it should give.
prepare() {
  awk -v size="$1" 'BEGIN {
    printf "\357\273\277" > "results"
    for (i = 0; i < size; i++) {
      list[i] = (i * 7919) % 2000003 - 1000000
      printf "%s%d", (i ? "\n" : ""), list[i] > "results"
    }

    for (n = 1; n <= 400000; n++) {
      sums[n % 16384] += n * list[(n - 1) % size]
      counts[n % 16384]++
    }

    for (bin = 0; bin < 16384; bin++) {
      printf "bin %d sum=%.0f count=%d\n", bin, sums[bin], counts[bin]
    }

    print "played: 0 pulses, 400,000 measurements"
    print "smallest margin: 44 ticks (instruction 5, due at tick 50)"

    printf "" > "expected_err"
    if (size < 400000 && 400000 % size) {
      printf "pulseq: warning: the last round of results used only %d of %d numbers\n",
        400000 % size, size > "expected_err"
    }
  }' > expected_out
}

# A list that's kept repeats from a file.
for size in 127 100000 $kept; do
  prepare $size
  expect_output results
done

# So does a longer one, even if that's standard input. These end on a whole round, just before or
# after one, in the first round, and partway through the fourth.
for size in 200000 200001 399999 400001 $((kept + 1)); do
  prepare $size
  expect_output results
  expect_output - < results
done

# Any other input is refused, in words that are true of them all. What they advise is the run above.
expect_too_long() {
  too_long="--results: number 131073: this input can only be read once, so it can repeat"
  too_long="$too_long at most 131,072 numbers; give --results a regular file's name"
  expect_refusal "$too_long" run program --results "$1" --repeat-results --summary
}

# Calls $1 with each kind of input that can only be read once.
with_each_stream() {
  cat results | "$1" -
  cat results | "$1" /dev/stdin
  "$1" - <> results

  { echo volts; cat results; } > headed
  { read -r header; "$1" -; } < headed

  rm -f fifo
  mkfifo fifo
  cat results > fifo &
  "$1" fifo
  wait
}

with_each_stream expect_too_long

# But each of them repeats a list that's kept, and can use a longer one to its last number.
for size in 127 $kept 400000; do
  prepare $size
  with_each_stream expect_output
done
