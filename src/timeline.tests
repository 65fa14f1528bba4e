const whole = Room { processors: 4, memory_mib: 100, gpus: 2 }
const half = Room { processors: 2, memory_mib: 50, gpus: 1 }

test "a job takes a gap that's exactly as long as it is, and skips a shorter one" {
  var line = Timeline.new(whole)
  line.reserve(whole, Span { from: 0, until: 10 })
  line.reserve(half, Span { from: 15, until: 30 })
  expect line.first_fit(whole, 0, 5) == 10
  expect line.first_fit(whole, 0, 6) == 30
  expect line.first_fit(half, 0, 6) == 10
}

test "reservations that overlap add up" {
  var line = Timeline.new(whole)
  line.reserve(half, Span { from: 0, until: 20 })
  line.reserve(half, Span { from: 10, until: 30 })
  expect line.first_fit(half, 0, 10) == 0
  expect line.first_fit(half, 0, 11) == 20
}

test "memory alone can hold a job up" {
  var line = Timeline.new(whole)
  line.reserve(Room { processors: 1, memory_mib: 51, gpus: 0 }, Span { from: 0, until: 10 })
  expect line.first_fit(half, 0, 1) == 10
}

test "GPUs alone can hold a job up" {
  var line = Timeline.new(whole)
  line.reserve(Room { processors: 1, memory_mib: 1, gpus: 2 }, Span { from: 0, until: 10 })
  expect line.first_fit(half, 0, 1) == 10
  expect line.first_fit(Room { ..half, gpus: 0 }, 0, 1) == 0
}

test "a job never starts if it's too large, or couldn't end before time does" {
  line = Timeline.new(half)
  expect line.first_fit(whole, 0, 1) == end_of_time
  expect line.first_fit(half, end_of_time - 5, 5) == end_of_time - 5
  expect line.first_fit(half, end_of_time - 5, 6) == end_of_time
}
