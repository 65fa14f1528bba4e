import random
import time { Timestamp }
import ./clusters { cluster_of, hour, job, maintenance, minute, running, second, shutdown }
import ./drawn { Minute, SmallJob, World }
import ./model { Model }
import ./obstacle { Obstacle, Period, Shortage }
import ./snapshot { Machine, Maintenance, RunningJob, Snapshot }

test "the start is the one that a plain scheduler finds" (
  world: World,
  small: SmallJob,
  now: Minute,
) {
  cluster = world.snapshot()
  plain = Model(cluster)
  told = estimate(forecast.check(cluster).replay(), small.request(), now * 60)
  expect told.start == plain.start(small.request(), now * 60).map(second)
  expect (told.obstacle is none) == (told.start == minute(now))
}

test "a job that joins the queue gets the start that it was told, and moves nobody" (seed: u64) {
  var rng = random.new(seed)
  is_split = each(false, true)
  cluster = if is_split { drawn.split_cluster(edit rng) } else { drawn.uneven_cluster(edit rng) }
  proposed = if is_split { drawn.job_on(edit rng, cluster) } else { drawn.job(edit rng) }
  before = forecast.check(cluster).replay()
  after = forecast.check(Snapshot { ..cluster, queued: cluster.queued + [proposed] }).replay()
  ahead = before.with_queue.bookings
  expect after.with_queue.bookings[..ahead.size] == ahead
  expect after.with_queue.bookings.get(ahead.size).map(place => second(place.span.from))
    == estimate(before, proposed, before.taken_at).start
}

test "alternatives are smaller and sooner, and there's one if any job would save a tenth of the wait" (
  world: World,
  small: SmallJob,
  now: Minute,
) {
  cluster = world.snapshot()
  plain = Model(cluster)
  proposed = small.request()
  told = estimate(forecast.check(cluster).replay(), proposed, now * 60)
  start = plain.start(proposed, now * 60)
  for Alternative { job: other, start: other_start } in told.alternatives {
    expect other.machines <= proposed.machines and other.processors <= proposed.processors
    expect other.memory_mib <= proposed.memory_mib and other.minutes <= proposed.minutes
    sooner = plain.start(other, now * 60) else panic("an alternative never starts")
    expect other_start == second(sooner)
    if start is some(later) { expect sooner < later }
  }

  least = Request { machines: 1, processors: 1, memory_mib: 1, minutes: 1 }
  soonest = plain.start(least, now * 60) else panic("every machine is free in the end")
  could_save = if start is some(later) {
    soonest < later and 10 * (later - soonest) >= later - now * 60
  } else {
    true
  }

  expect told.alternatives.is_empty() == not could_save
}

test "the largest jobs get an estimate, even at the end of the calendar" (seed: u64) {
  var rng = random.new(seed)
  for _ in 0..10 {
    checked = forecast.check(drawn.extreme_cluster(edit rng)) catch _ { continue }
    latest = checked.replay()
    for _ in 0..6 {
      told = estimate(latest, drawn.extreme_job(edit rng), 0)
      expect (told.obstacle is none) == (told.start == second(max(latest.taken_at, 0)))
      for other in told.alternatives { expect estimate(latest, other.job, 0).start == other.start }
    }
  }
}

test "the largest jobs get an estimate with partitions and GPUs too" (seed: u64) {
  var rng = random.new(seed)
  amounts = [0, 1, 2, request.max_amount]
  for _ in 0..10 {
    var cluster = drawn.with_partitions(edit rng, drawn.extreme_cluster(edit rng))
    for edit machine in cluster.machines { machine.gpus = amounts[rng.below(4)] }

    for edit queued in cluster.queued { queued.gpus = amounts[rng.below(4)] }

    checked = forecast.check(cluster) catch _ { continue }
    latest = checked.replay()
    for _ in 0..6 {
      proposed = Request { ..drawn.extreme_job(edit rng), gpus: amounts[rng.below(4)] }
      told = estimate(latest, drawn.in_any_partition(edit rng, cluster, proposed), 0)
      expect (told.obstacle is none) == (told.start == second(max(latest.taken_at, 0)))
      for other in told.alternatives { expect estimate(latest, other.job, 0).start == other.start }
    }
  }
}

const processors = Shortage { short_of: :processors }
const memory = Shortage { short_of: :memory }

fn power_work_until(until: Int?) -> Obstacle {
  :maintenance(Period { name: "power work", until: until.map(minute) })
}

fn estimate_on(cluster: Snapshot, proposed: Request) -> Estimate {
  estimate(forecast.check(cluster).replay(), proposed, 0)
}

test "a shutdown is blamed, and not the short job that takes the last gap before it" {
  until = each<Int?>(170 * hour, none)
  cluster = Snapshot {
    ..cluster_of("a"),
    queued: [job(1, hour)],
    maintenance: [shutdown(2 * hour + 10, until)],
  }

  told = estimate_on(cluster, job(1, 2 * hour))
  expect told.start == until.map(minute)
  expect told.alternatives == [Alternative { job: job(1, hour), start: minute(hour) }]
  expect told.obstacle == power_work_until(until)
}

test "a shutdown is blamed when a queued job goes first after it" {
  cluster = Snapshot {
    ..cluster_of("a"),
    queued: [job(1, hour), job(1, 4 * hour)],
    maintenance: [shutdown(2 * hour + 10, 170 * hour)],
  }

  told = estimate_on(cluster, job(1, 2 * hour))
  expect told.start == minute(174 * hour)
  expect told.obstacle == power_work_until(170 * hour)
}

test "a shutdown is blamed, and not a broken machine that the job can do without" {
  bad_disk = maintenance("b", -hour, none, name: "bad disk")
  periods = [bad_disk, shutdown(2 * hour + 10, 170 * hour)]
  cluster = Snapshot { ..cluster_of("ab"), queued: [job(1, hour)], maintenance: periods }
  told = estimate_on(cluster, job(1, 2 * hour))
  expect told.start == minute(170 * hour)
  expect told.obstacle == power_work_until(170 * hour)
}

test "a long queue is blamed despite a short shutdown" {
  cluster = Snapshot {
    ..cluster_of("a"),
    queued: [job(1, 2 * hour), job(1, 20 * hour)],
    maintenance: [shutdown(2 * hour, 3 * hour)],
  }

  told = estimate_on(cluster, job(1, hour))
  expect told.start == minute(23 * hour)
  expect told.obstacle == :queued_jobs(processors)
}

test "the time that's too close to a shutdown for the job to finish counts for the shutdown" {
  (until, blamed) = each(
    (2 * hour + 59, Obstacle.queued_jobs(processors)),
    (3 * hour + 1, power_work_until(3 * hour + 1)),
  )

  cluster = Snapshot {
    ..cluster_of("a"),
    queued: [job(1, 2 * hour)],
    maintenance: [shutdown(2 * hour + 30, until)],
  }

  told = estimate_on(cluster, job(1, hour))
  expect told.start == minute(until)
  expect told.obstacle == blamed
}

test "a running job is blamed for all of its time, even during a shutdown" {
  cluster = Snapshot {
    ..cluster_of("a"),
    maintenance: [shutdown(0, 9 * hour)],
    running: [running("a", 10 * hour)],
  }

  told = estimate_on(cluster, job(1, hour))
  expect told.start == minute(10 * hour)
  expect told.obstacle == :running_jobs(processors)
}

const half_machine = job(1, hour, processors: 4, memory_mib: 4096)

// Two jobs fill machine a. One has most of its processors, and the other most of its memory.
fn filling_a(processors_until: Int, memory_until: Int) -> List<RunningJob> {
  [
    running("a", processors_until, processors: 7),
    running("a", memory_until, processors: 1, memory_mib: 7168),
  ]
}

test "a week's wait for memory is blamed on memory, though processors are short for a minute" {
  cluster = Snapshot { ..cluster_of("a"), running: filling_a(1, 168 * hour) }
  told = estimate_on(cluster, half_machine)
  expect told.start == minute(168 * hour)
  expect told.alternatives
    == [Alternative { job: Request { ..half_machine, memory_mib: 1024 }, start: minute(1) }]
  expect told.obstacle == :running_jobs(memory)
}

test "a week's wait for processors is blamed on them, though memory is short for a minute" {
  cluster = Snapshot { ..cluster_of("a"), running: filling_a(168 * hour, 1) }
  told = estimate_on(cluster, half_machine)
  expect told.start == minute(168 * hour)
  expect told.obstacle == :running_jobs(processors)
}

test "a tie goes to processors, and one second more to memory" {
  (ends_at, named) = each((minute(4 * hour), processors), (second(4 * hour * 60 + 1), memory))
  var cluster = Snapshot { ..cluster_of("a"), running: filling_a(2 * hour, 4 * hour) }
  cluster.running[1].ends_at = ends_at
  told = estimate_on(cluster, half_machine)
  expect told.start == ends_at
  expect told.obstacle == :running_jobs(named)
}

test "memory is blamed if a machine with too little of it is free much sooner" {
  var cluster = Snapshot {
    ..cluster_of("ab"),
    running: [running("a", hour), running("b", 10 * hour)],
  }

  cluster.machines[1].memory_mib = 65_536
  told = estimate_on(cluster, Request { ..half_machine, memory_mib: 32_768 })
  expect told.start == minute(10 * hour)
  expect told.obstacle == :running_jobs(memory)
}

test "time counts for processors until they're free on enough machines" {
  cluster = Snapshot {
    ..cluster_of("ab"),
    running: filling_a(hour, 10 * hour) + [running("b", 6 * hour)],
  }

  told = estimate_on(cluster, Request { ..half_machine, machines: 2 })
  expect told.start == minute(10 * hour)
  expect told.obstacle == :running_jobs(processors)
}

fn memory_job(minutes: Int) -> Request { job(1, minutes, processors: 1, memory_mib: 7168) }

test "the queue is short of memory if it holds that for longer than the processors" {
  queued = [job(1, hour, processors: 7), memory_job(10 * hour)]
  cluster = Snapshot { ..cluster_of("a"), queued }
  told = estimate_on(cluster, half_machine)
  expect told.start == minute(10 * hour)
  expect told.obstacle == :queued_jobs(memory)
}

test "a shutdown in the queue's part doesn't count for processors" {
  cluster = Snapshot {
    ..cluster_of("a"),
    queued: [job(1, 2 * hour), memory_job(4 * hour)],
    maintenance: [shutdown(2 * hour, 5 * hour)],
  }

  told = estimate_on(cluster, half_machine)
  expect told.start == minute(9 * hour)
  expect told.obstacle == :queued_jobs(memory)
}

test "a shutdown in the queue's part doesn't count for memory" {
  cluster = Snapshot {
    ..cluster_of("a"),
    queued: [job(1, 3 * hour), memory_job(2 * hour)],
    maintenance: [shutdown(5 * hour, 7 * hour)],
  }

  told = estimate_on(cluster, half_machine)
  expect told.start == minute(7 * hour)
  expect told.obstacle == :queued_jobs(processors)
}

test "of five cuts, only the four soonest are given" {
  // The job fits a. Each other machine would do with one part cut, and b only until its shutdown.
  proposed = job(2, hour, memory_mib: 8192, gpus: 2)
  var cluster = Snapshot {
    ..clusters.cluster_of("abcde", gpus: 2),
    running: [running("c", 1, processors: 4)],
    maintenance: [maintenance("b", 30, none)],
  }

  cluster.machines[2].processors = 4
  cluster.machines[3].memory_mib = 4096
  cluster.machines[4].gpus = 1
  expect estimate_on(cluster, proposed).alternatives.map(other => other.job) == [
    Request { ..proposed, minutes: 30 },
    Request { ..proposed, machines: 1 },
    Request { ..proposed, memory_mib: 4096 },
    Request { ..proposed, gpus: 1 },
  ]
}

test "a time that's rounded is among the four soonest if its new start is" {
  // As above, but the time that's found only fits b at 2h. Once it's rounded it fits b at once.
  proposed = job(2, 100, memory_mib: 8192, gpus: 2)
  var cluster = Snapshot {
    ..clusters.cluster_of("abcde", gpus: 2),
    maintenance: [maintenance("b", 47, 2 * hour), maintenance("b", 2 * hour + 55, none)],
  }

  cluster.machines[2].processors = 4
  cluster.machines[3].memory_mib = 4096
  cluster.machines[4].gpus = 1
  expect estimate_on(cluster, proposed).alternatives.map(other => other.job) == [
    Request { ..proposed, minutes: 45 },
    Request { ..proposed, machines: 1 },
    Request { ..proposed, processors: 4 },
    Request { ..proposed, memory_mib: 4096 },
  ]
}

fn disk(from: Int, until: Int?) -> Maintenance { maintenance("c", from, until, name: "disk") }

// Of machines a, b and c, a job fills the first two until 10h.
fn busy_but_for_c(periods: [Maintenance]) -> Snapshot {
  Snapshot { ..cluster_of("abc"), running: [running("ab", 10 * hour)], maintenance: periods }
}

test "running jobs are blamed, and not a machine that's closed until after the start" {
  until = each<Timestamp?>(none, minute(168 * hour), second(10 * hour * 60 + 1))
  told = estimate_on(busy_but_for_c([Maintenance { ..disk(0, none), until }]), job(1, hour))
  expect told.start == minute(10 * hour)
  expect told.obstacle == :running_jobs(processors)
}

test "running jobs are blamed when a queued job goes first, and not a broken machine" {
  queued = [job(2, 2 * hour)]
  cluster = Snapshot { ..busy_but_for_c([disk(0, none)]), queued }
  told = estimate_on(cluster, job(1, hour))
  expect told.start == minute(12 * hour)
  expect told.obstacle == :running_jobs(processors)
}

test "memory is blamed, and not a machine that's closed until after the start" {
  cluster = Snapshot {
    ..busy_but_for_c([disk(0, none)]),
    running: [running("ab", 10 * hour, processors: 1, memory_mib: 8192)],
  }

  told = estimate_on(cluster, job(1, hour, processors: 1))
  expect told.start == minute(10 * hour)
  expect told.obstacle == :running_jobs(memory)
}

test "a period is blamed if it ends by the start, begins during the wait, or leaves no start" {
  (period, machines, start) = each<(Maintenance, Int, Int?)>(
    (disk(0, 5 * hour), 1, 5 * hour),
    (disk(0, 10 * hour), 1, 10 * hour),
    (disk(30, none), 1, 10 * hour),
    (disk(0, none), 3, none),
  )

  told = estimate_on(busy_but_for_c([period]), job(machines, hour))
  expect told.start == start.map(minute)
  expect told.obstacle == :maintenance(Period { name: "disk", until: period.until })
}

test "a broken machine adds nothing to a shutdown's part of the wait" {
  (until, blamed) =
    each((12 * hour, Obstacle.running_jobs(processors)), (30 * hour, power_work_until(30 * hour)))

  told = estimate_on(busy_but_for_c([disk(0, none), shutdown(10 * hour, until)]), job(1, hour))
  expect told.start == minute(until)
  expect told.obstacle == blamed
}

test "a machine is left out if it's closed by now, or by the snapshot's time if that's later" {
  for (closes, now) in [(30, 30), (0, -30)] {
    latest = forecast.check(busy_but_for_c([disk(closes, none)])).replay()
    expect estimate(latest, job(1, hour), now * 60).obstacle == :running_jobs(processors)
  }
}

test "a machine isn't left out if it takes two periods to close it throughout the wait" {
  told = estimate_on(busy_but_for_c([disk(0, 5 * hour), disk(5 * hour, none)]), job(1, hour))
  expect told.obstacle == :maintenance(Period { name: "disk", until: minute(5 * hour) })
}

test "a job waits for the next of 5,000 nightly periods, in whatever order they're listed" {
  var nights = List.filled_by(5000, days => {
    from = (10 - 24 * days) * hour
    shutdown(from, from + 30, name: "nightly")
  })

  var rng = random.new(1)
  match each("newest first", "oldest first", "shuffled") {
    "oldest first" => nights.reverse()
    "shuffled" => rng.shuffle(edit nights)
    else => {}
  }

  cluster = Snapshot { ..cluster_of("a"), maintenance: nights }
  told = estimate_on(cluster, job(1, 11 * hour))
  expect told.start == minute(10 * hour + 30)
  expect told.obstacle == :maintenance(Period { name: "nightly", until: told.start })
  expect told.alternatives == [Alternative { job: job(1, 10 * hour), start: minute(0) }]
}
