import ./clusters { minute }
import ./model { Minute, Model, SmallJob, World }

test "the start is the one that a plain scheduler finds" (
  world: World,
  proposed: SmallJob,
  now: Minute,
) {
  plain = Model(world)
  told = estimate(forecast.check(plain.snapshot).replay(), proposed.request(), now * 60)
  expect told.start == plain.start(proposed.request(), now).map(minute)
  expect (told.obstacle is none) == (told.start == minute(now))
}

test "alternatives are smaller and sooner, and there's one if any job would save a tenth of the wait" (
  world: World,
  proposed: SmallJob,
  now: Minute,
) {
  plain = Model(world)
  job = proposed.request()
  told = estimate(forecast.check(plain.snapshot).replay(), job, now * 60)
  start = plain.start(job, now)
  for Alternative { job: other, start: other_start } in told.alternatives {
    expect other.machines <= job.machines and other.processors <= job.processors
    expect other.memory_mib <= job.memory_mib and other.minutes <= job.minutes
    sooner = plain.start(other, now) else panic("an alternative never starts")
    expect other_start == minute(sooner)
    if start is some(later) { expect sooner < later }
  }

  least = Request { machines: 1, processors: 1, memory_mib: 1, minutes: 1 }
  soonest = plain.start(least, now) else panic("every machine is free in the end")
  could_save = if start is some(later) {
    soonest < later and 10 * (later - soonest) >= later - now
  } else {
    true
  }

  expect told.alternatives.is_empty() == not could_save
}
