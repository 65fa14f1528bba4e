part of timeline

spec fn is_in_order(steps: [Step]) -> Bool {
  steps.size > 0 and steps[0].from == start_of_time and every j in 0..steps.size {
    every i in 0..j { steps[i].from < steps[j].from }
  }
}

spec fn step_start(steps: [Step], i: Int) -> Int {
  if 0 <= i < steps.size { steps[i].from } else { end_of_time }
}

// The index of the step that has this second.
spec fn step_at(steps: [Step], second: Second) -> Int {
  claim 0 <= result and (result < steps.size or steps.size == 0)
  claim result == 0 or steps[result].from <= second
  claim every i in result + 1..steps.size { second < steps[i].from }

  last = steps.size - 1
  if last <= 0 {
    0
  } else if steps[last].from <= second {
    last
  } else {
    step_at(steps[..last], second)
  }
}
