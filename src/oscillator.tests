const quarter_turn: Phase = 0x4000_0000

test "the phase follows the ticks and the changes" {
  var oscillator = Oscillator {}
  expect oscillator.phase_at(1000) == 0

  oscillator.set_frequency(10, quarter_turn)
  expect oscillator.phase_at(10) == 0
  expect oscillator.phase_at(15) == quarter_turn

  oscillator.rotate(15, quarter_turn)
  oscillator.set_frequency(15, 3)
  expect oscillator.phase_at(17) == 2 * quarter_turn + 6

  oscillator.set_phase(20, 1)
  expect oscillator.phase_at(21) == 4
}

test "the phase is exact after any number of ticks" (frequency: Phase, start: Tick, end: Tick) {
  var oscillator = Oscillator {}
  oscillator.set_frequency(min(start, end), frequency)
  turned = i128(frequency) * i128((end - start).abs())
  expect i128(oscillator.phase_at(max(start, end))) == turned % (1 << 32)
}
