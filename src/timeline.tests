test "an event that arrives on its own tick is on time, and one tick later is late" {
  var timeline = Timeline {}
  timeline.wait(10)
  expect timeline.submit(:pulse(1, 5), 10).margin() == 0
  expect timeline.submit(:pulse(1, 5), 16) fails Late { tick: 15, arrival: 16 }
}

test "a slot comes free when its event starts" {
  var timeline = Timeline {}
  timeline.wait(100)
  for arrival in 1..=8 {
    expect timeline.queue.room_at() == 0
    _ = timeline.submit(:pulse(1, 10), arrival)
  }

  for count in 0..20 {
    expect timeline.queue.room_at() == 100 + 10 * count
    expect timeline.submit(:pulse(1, 10), 101 + 10 * count).margin() == 79
  }
}

test "a change to the oscillator takes effect on its tick, and not when it arrives" {
  var timeline = Timeline {}
  timeline.wait(100)
  _ = timeline.submit(:set_frequency(3), 1)
  timeline.wait(10)
  expect timeline.submit(:pulse(1, 5), 2).phase == 30
  expect timeline.submit(:rotate(1000), 3).phase == 1045
  expect timeline.submit(:measure(2), 90).phase == 1045
}

test "the clock doesn't wrap" {
  var timeline = Timeline { cursor: clock.last_tick - 5 }
  expect timeline.submit(:pulse(1, 6), 1) fails OutOfTime {}
  timeline.wait(5)
  expect timeline.wait(1) fails OutOfTime {}
}
