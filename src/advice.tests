// Tests of the estimate as a whole. Those of its obstacle are in obstacle.tests, and
// comparison.tests compares all of it with the plain scheduler's.
import random
import ./clusters { cluster_of, hour, job, maintenance, minute, running, second, shutdown }
import ./drawn { Minute, SmallJob, World }
import ./model { Model }
import ./obstacle { Period }
import ./snapshot { Snapshot }

// Asks at the time that the builders in clusters.tests give a snapshot.
pub fn estimate_on(cluster: Snapshot, proposed: Request) -> Estimate {
  estimate(forecast.check(cluster).replay(), proposed, 0)
}

test "the start is the one that a plain scheduler finds" (
  world: World,
  small: SmallJob,
  now: Minute,
) {
  cluster = world.snapshot()
  plain = Model(cluster)
  told = estimate(forecast.check(cluster).replay(), small.request(), now * 60)
  expect told.start == plain.start(small.request(), now * 60).map(second)
  expect (told.obstacle is none) == (told.start == minute(now))
}

test "a job that joins the queue gets the start that it was told, and moves nobody" (seed: u64) {
  var rng = random.new(seed)
  is_split = each(false, true)
  cluster = if is_split { drawn.split_cluster(edit rng) } else { drawn.uneven_cluster(edit rng) }
  proposed = if is_split { drawn.job_on(edit rng, cluster) } else { drawn.job(edit rng) }
  before = forecast.check(cluster).replay()
  after = forecast.check(Snapshot { ..cluster, queued: cluster.queued + [proposed] }).replay()
  ahead = before.with_queue.bookings
  expect after.with_queue.bookings[..ahead.size] == ahead
  expect after.with_queue.bookings.get(ahead.size).map(place => second(place.span.from))
    == estimate(before, proposed, before.taken_at).start
}

test "alternatives are smaller and sooner, and there's one if any job would save a tenth of the wait" (
  world: World,
  small: SmallJob,
  now: Minute,
) {
  cluster = world.snapshot()
  plain = Model(cluster)
  proposed = small.request()
  told = estimate(forecast.check(cluster).replay(), proposed, now * 60)
  start = plain.start(proposed, now * 60)
  for Alternative { job: other, start: other_start } in told.alternatives {
    expect other.machines <= proposed.machines and other.processors <= proposed.processors
    expect other.memory_mib <= proposed.memory_mib and other.minutes <= proposed.minutes
    sooner = plain.start(other, now * 60) else panic("an alternative never starts")
    expect other_start == second(sooner)
    if start is some(later) { expect sooner < later }
  }

  least = Request { machines: 1, processors: 1, memory_mib: 1, minutes: 1 }
  soonest = plain.start(least, now * 60) else panic("every machine is free in the end")
  could_save = if start is some(later) {
    soonest < later and 10 * (later - soonest) >= later - now * 60
  } else {
    true
  }

  expect told.alternatives.is_empty() == not could_save
}

test "of five cuts, only the four soonest are given" {
  // The job fits a. Each other machine would do with one part cut, and b only until its shutdown.
  proposed = job(2, hour, memory_mib: 8192, gpus: 2)
  var cluster = Snapshot {
    ..clusters.cluster_of("abcde", gpus: 2),
    running: [running("c", 1, processors: 4)],
    maintenance: [maintenance("b", 30, none)],
  }

  cluster.machines[2].processors = 4
  cluster.machines[3].memory_mib = 4096
  cluster.machines[4].gpus = 1
  expect estimate_on(cluster, proposed).alternatives.map(other => other.job) == [
    Request { ..proposed, minutes: 30 },
    Request { ..proposed, machines: 1 },
    Request { ..proposed, memory_mib: 4096 },
    Request { ..proposed, gpus: 1 },
  ]
}

test "a time that's rounded is among the four soonest if its new start is" {
  // As above, but the time that's found only fits b at 2h. Once it's rounded it fits b at once.
  proposed = job(2, 100, memory_mib: 8192, gpus: 2)
  var cluster = Snapshot {
    ..clusters.cluster_of("abcde", gpus: 2),
    maintenance: [maintenance("b", 47, 2 * hour), maintenance("b", 2 * hour + 55, none)],
  }

  cluster.machines[2].processors = 4
  cluster.machines[3].memory_mib = 4096
  cluster.machines[4].gpus = 1
  expect estimate_on(cluster, proposed).alternatives.map(other => other.job) == [
    Request { ..proposed, minutes: 45 },
    Request { ..proposed, machines: 1 },
    Request { ..proposed, processors: 4 },
    Request { ..proposed, memory_mib: 4096 },
  ]
}

test "the largest jobs get an estimate, even at the end of the calendar" (seed: u64) {
  var rng = random.new(seed)
  for _ in 0..10 {
    checked = forecast.check(drawn.extreme_cluster(edit rng)) catch _ { continue }
    latest = checked.replay()
    for _ in 0..6 {
      told = estimate(latest, drawn.extreme_job(edit rng), 0)
      expect (told.obstacle is none) == (told.start == second(max(latest.taken_at, 0)))
      for other in told.alternatives { expect estimate(latest, other.job, 0).start == other.start }
    }
  }
}

test "the largest jobs get an estimate with partitions and GPUs too" (seed: u64) {
  var rng = random.new(seed)
  amounts = [0, 1, 2, request.max_amount]
  for _ in 0..10 {
    var cluster = drawn.with_partitions(edit rng, drawn.extreme_cluster(edit rng))
    for edit machine in cluster.machines { machine.gpus = amounts[rng.below(4)] }

    for edit queued in cluster.queued { queued.gpus = amounts[rng.below(4)] }

    checked = forecast.check(cluster) catch _ { continue }
    latest = checked.replay()
    for _ in 0..6 {
      proposed = Request { ..drawn.extreme_job(edit rng), gpus: amounts[rng.below(4)] }
      told = estimate(latest, drawn.in_any_partition(edit rng, cluster, proposed), 0)
      expect (told.obstacle is none) == (told.start == second(max(latest.taken_at, 0)))
      for other in told.alternatives { expect estimate(latest, other.job, 0).start == other.start }
    }
  }
}

test "a job waits for the next of 5,000 nightly periods, in whatever order they're listed" {
  var nights = List.filled_by(5000, days => {
    from = (10 - 24 * days) * hour
    shutdown(from, from + 30, name: "nightly")
  })

  var rng = random.new(1)
  match each("newest first", "oldest first", "shuffled") {
    "oldest first" => nights.reverse()
    "shuffled" => rng.shuffle(edit nights)
    else => {}
  }

  cluster = Snapshot { ..cluster_of("a"), maintenance: nights }
  told = estimate_on(cluster, job(1, 11 * hour))
  expect told.start == minute(10 * hour + 30)
  expect told.obstacle == :maintenance(Period { name: "nightly", until: told.start })
  expect told.alternatives == [Alternative { job: job(1, 10 * hour), start: minute(0) }]
}
