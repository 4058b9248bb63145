#!/bin/sh
# However a command would have ended, it reports output that couldn't be written, and exits with 2.
set -eu
. "$(dirname "$0")/helpers.sh"

if [ ! -c /dev/full ]; then
  echo "it needs /dev/full to stand for a full disk" > "$SKIP_FILE"
  exit 0
fi

# Runs the built program with the arguments after $1. With room for its output, it exits with $1.
expect_loss_reported() {
  expect_exit "$@" > out
  shift
  expect_error 'standard output: the disk is full' "$@" > /dev/full
}

# Runs the source $2, whose lines end at semicolons, with and without its schedule.
expect_run_reports_loss() {
  echo "$2" | tr ';' '\n' | assemble
  expect_loss_reported "$1" run program --max-steps 100
  expect_loss_reported "$1" run program --max-steps 100 --summary
}

expect_run_reports_loss 0 'wait 2; pulse r0, 1; halt'
expect_loss_reported 0 assemble source
expect_loss_reported 0 list program

for help in --help -h help 'help help' 'run program --summary --help'; do
  expect_loss_reported 0 $help
done

for command in run assemble list; do
  expect_loss_reported 0 $command --help
  expect_loss_reported 0 $command -h
  expect_loss_reported 0 help $command
done

expect_run_reports_loss 1 'wait 2; pulse r0, 1; jump 1'
expect_run_reports_loss 3 'wait 2; pulse r0, 1; jump 2'
expect_run_reports_loss 3 'wait 2; pulse r0, 1; wait -1'
expect_run_reports_loss 3 'wait 2; pulse r0, 1; measure r1, 1'
expect_run_reports_loss 3 'wait 2; pulse r0, 1; total r1, -1'
expect_run_reports_loss 3 'wait 2; pulse r0, 1'

# A run whose output was lost has no warning about its last round of results.
printf 'wait 9\nmeasure r0, 1\nmeasure r0, 1\nmeasure r0, 1\nhalt\n' | assemble
echo 1 2 > results
expect_loss_reported 0 run program --results results --repeat-results
