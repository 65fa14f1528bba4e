// What one machine has free at each second, kept as the few seconds at which that changes.
part proofs/timeline

import time { Timestamp }

pub const start_of_time = -62_167_219_200  // The year 0 begins.
pub const end_of_time = 253_402_300_799    // The year 9999 ends. As a start, this means never.

// Seconds since 1970, in the range of a Timestamp.
pub type Second = Int where start_of_time <= it <= end_of_time

// A span has the second `from`, and not the second `until`. So one can begin as another ends.
pub data Span { from: Second, until: Second }

// Amounts have 32 bits, since most of the time and memory go on the steps that hold them.
pub data Room { processors: u32, memory_mib: u32, gpus: u32 }

pub const no_room = Room { processors: 0, memory_mib: 0, gpus: 0 }

// A step lasts until the next one begins.
data Step { from: Second, free: Room }

pub type Timeline { steps: List<Step> }
  claim is_in_order(@steps)

pub fn second_of(moment: Timestamp) -> Second { moment.to_parts().0 }

// Rounds up, so that nothing is taken to end before it does.
pub fn ending_second_of(moment: Timestamp) -> Second {
  (second, nanoseconds) = moment.to_parts()
  if nanoseconds > 0 and second < end_of_time { second + 1 } else { second }
}

pub fn timestamp_of(second: Second) -> Timestamp { Timestamp.of(Moment.from_seconds(second)) }

pub fn Span.has(self, second: Second) -> Bool { @from <= second < @until }

pub fn Span.length(self) -> Int { @until - @from }

pub fn Room.holds(self, need: Room) -> Bool {
  need.processors <= @processors and need.memory_mib <= @memory_mib and need.gpus <= @gpus
}

pub spec fn Timeline.free_at(self, second: Second) -> Room { @steps[step_at(@steps, second)].free }

// Whether `need` is free for `length` seconds from `start`.
pub spec fn Timeline.fits(self, need: Room, start: Second, length: Int) -> Bool {
  start + length <= end_of_time
    and every second in start..start + length { @free_at(second).holds(need) }
}

pub spec fn Timeline.is_free_throughout(self, need: Room, span: Span) -> Bool {
  every second in span.from..span.until { @free_at(second).holds(need) }
}

pub fn Timeline.new(capacity: Room) -> Timeline {
  claim every second: Second { result.free_at(second) == capacity }

  Timeline { steps: [Step { from: start_of_time, free: capacity }] }
}

fn Timeline.find_step(self, second: Second) -> Size {
  claim result == step_at(@steps, second)

  @steps.partition_point(step => step.from <= second) - 1
}

// Returns a span in which `need` is free. It begins at the first start, from `earliest` on, that
// leaves `length` seconds, and ends with the step that has the last of them. If there's no such
// start, it's an empty span at `end_of_time`.
pub fn Timeline.first_gap(self, need: Room, earliest: Second, length: Size) -> Span {
  require length > 0
  claim result.from >= earliest and @is_free_throughout(need, result)
  claim result.from == end_of_time or @fits(need, result.from, length)
  claim every start in earliest..result.from { not @fits(need, start, length) }

  var start: Second = earliest
  for i in @find_step(earliest)..@steps.size {
    // There's room from `start` up to this step.
    invariant every second in start..step_start(@steps, i) { @free_at(second).holds(need) }

    // Every earlier start has been ruled out.
    invariant every other in earliest..start { not @fits(need, other, length) }

    step = @steps[i]
    if step.from >= start + length { return Span { from: start, until: step.from } }
    if not step.free.holds(need) {
      // Each start that's skipped would have the job running during this step.
      prove every other in start..step_start(@steps, i + 1) { not @fits(need, other, length) } by {
        prove step_at(@steps, max(other, step.from)) == i
      }

      start = if i + 1 < @steps.size { @steps[i + 1].from } else { end_of_time }
    }
  }

  Span { from: if start + length <= end_of_time { start } else { end_of_time }, until: end_of_time }
}

// Returns the first start, from `earliest` on, at which `need` is free for `length` seconds.
pub fn Timeline.first_fit(self, need: Room, earliest: Second, length: Size) -> Second {
  require length > 0
  claim result >= earliest
  claim result == end_of_time or @fits(need, result, length)
  claim every start in earliest..result { not @fits(need, start, length) }

  @first_gap(need, earliest, length).from
}

// Makes a step begin at `second`, and returns its index.
fn Timeline.split_at(edit self, second: Second) -> Size {
  claim result < @steps.size and @steps[result].from == second
  claim every i, step in old @steps {
    if step.from <= second { i <= result and @steps[i] == step }
  }

  claim every other: Second { @free_at(other) == (old self).free_at(other) }

  at = @find_step(second)
  if @steps[at].from == second { return at }
  @steps.insert(at + 1, Step { from: second, free: @steps[at].free })
  at + 1
}

// Leaves nothing free throughout `span`, which becomes one step.
fn Timeline.close(edit self, span: Span) {
  require span.from < span.until
  claim every second: Second {
    @free_at(second) == if span.has(second) { no_room } else { (old self).free_at(second) }
  }

  first = @split_at(span.from)
  end = @split_at(span.until)
  @steps.remove_range(first + 1, end)
  @steps[first].free = no_room
}

// Leaves nothing free in any of these spans.
pub fn Timeline.close_all(edit self, spans: [Span]) {
  proved require every span in spans { span.from < span.until }
  claim every second: Second {
    @free_at(second)
      == if spans.any(span => span.has(second)) { no_room } else { (old self).free_at(second) }
  }

  // A new step moves all those after it. In the order of their ends, no span leaves any there.
  var by_end = copy spans
  by_end.sort_by_int(span => span.until)
  for done, span in by_end {
    invariant every second: Second {
      @free_at(second)
        == if by_end[..done].any(each => each.has(second)) {
          no_room
        } else {
          (old self).free_at(second)
        }
    }

    @close(span)
  }
}

pub fn Timeline.reserve(edit self, need: Room, span: Span) {
  require span.from < span.until
  proved require @fits(need, span.from, span.until - span.from)
  claim every second: Second {
    before = (old self).free_at(second)
    after = @free_at(second)
    if span.has(second) {
      after.processors == before.processors - need.processors
        and after.memory_mib == before.memory_mib - need.memory_mib
        and after.gpus == before.gpus - need.gpus
    } else {
      after == before
    }
  }

  first = @split_at(span.from)
  end = @split_at(span.until)
  for i in first..end {
    edit free = @steps[i].free
    free.processors -= need.processors
    free.memory_mib -= need.memory_mib
    free.gpus -= need.gpus
  }
}
