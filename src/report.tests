// Every number in a report is read back, and compared with the one that it stands for.

const separators = ascii_set(" =()\n")

// Returns the decimal and hexadecimal numbers in the text, in order.
fn numbers_in(text: Str) -> List<Int> {
  text.replace(",", "").split_in(separators).filter_map(word => {
    if word.strip_prefix("0x") is some(digits) { digits.parse_digits(16) } else { word.to_int() }
  })
}

test "a summary gives its own numbers, in full" (summary: Summary) {
  var numbers: List<Int> = [summary.pulses, summary.measurements]
  if summary.smallest is some(margin) {
    numbers.extend([margin.ticks, margin.address, margin.tick])
  }

  expect numbers_in(summary_text(summary)) == numbers
}

test "a line of the schedule gives its own numbers, in full" (address: Size, event: Event) {
  var line = ""
  add_event(edit line, address, event)
  asked: List<Int> = match event.request {
    :pulse(amplitude, length) => [amplitude, length]
    :measure(number) | :set_frequency(number) | :rotate(number) => [number]
    :set_phase(_) => []
    :acquire(bin, length) => [bin, length]
    :set_weight(weight) => [weight]
  }

  expect numbers_in(line)
    == [event.tick] + asked + [event.phase, event.tick - event.arrival, address]
}

test "a line of the sums gives its own numbers, with no commas" (number: BinNumber, bin: Bin) {
  var line = ""
  add_bin(edit line, number, bin)
  expect numbers_in(line) == [number, bin.sum, bin.count] and not line.has(',')
}

test "the reason for a stop gives its own numbers, in full" (address: Size, stop: Stop) {
  reason: List<Int> = match stop {
    :late(late) => [late.tick, late.arrival]
    :bad_length(ticks) => [ticks]
    :bad_bin(bin) => [bin, 0, 16_383]
    :sum_overflow(bin) => [bin, 64]
    :wide_sum(bin) => [bin, 32]
    :out_of_time | :no_result | :no_halt | :step_limit => []
  }

  expect numbers_in(stop_text(stop, [], address)) == [address] + reason
}
