#!/bin/sh
# A file exactly at a limit is accepted. A longer one is refused, without being read to its end.
set -eu
. "$(dirname "$0")/helpers.sh"

program_bytes=524288
source_bytes=8388608
long_program='instruction 65536: a program holds at most 65,536 instructions (524,288 bytes)'
long_source='a source holds at most 8,388,608 bytes'

# Checks that the command $1 refuses the file $2 with the message $3.
expect_file_refused() { expect_refusal "$2: $3" "$1" "$2"; }

# Checks that the command $1 accepts the file $2, by name and through a pipe, and that one more byte
# gets the message $3.
expect_at_limit() {
  expect_exit 0 "$1" "$2" > out
  cat "$2" | "$PROGRAM" "$1" /dev/stdin | cmp - out
  { cat "$2"; printf '\377'; } > longer
  expect_file_refused "$1" longer "$3"
  cat longer | expect_file_refused "$1" /dev/stdin "$3"
}

# Checks that the command $1 refuses a huge file with the message $2. The pipe stands for an endless
# one. It does end, so that a program that reads it all fails this test and doesn't fill the memory.
expect_huge_refused() {
  { head -c $((2 * source_bytes)) /dev/zero 2> /dev/null && touch drained; } \
    | expect_file_refused "$1" /dev/stdin "$2"
  [ ! -e drained ] || fail "$1 read the whole pipe"
  expect_file_refused "$1" huge "$2"
}

dd if=/dev/null of=huge bs=1 seek=2147483648 2> /dev/null  # It takes no room on the disk.
head -c $program_bytes /dev/zero > program
for command in run list; do
  expect_at_limit $command program "$long_program"
  expect_huge_refused $command "$long_program"
done

expect_huge_refused assemble "line 1: $long_source"

# This is at both limits: 65,536 instructions, on lines of 128 bytes.
yes "$(printf '%-127s' halt)" | head -n 65536 > source
"$PROGRAM" assemble source | cmp - program
expect_at_limit assemble source "line 65537: $long_source"

head -c $source_bytes /dev/zero | tr '\0' '\r' > source
expect_at_limit assemble source "line 8388609: $long_source"

{ echo 'top:  # Neither a label nor a comment counts.'; yes halt | head -n 65537; } > source
expect_file_refused assemble source 'line 65538: a program holds at most 65,536 instructions'
