import random
import time { Timestamp }
import ./advice { estimate_on }
import ./clusters {
  cluster_of, hour, job, maintenance, minute, partition, running, second, shutdown,
}
import ./drawn
import ./model { Model }
import ./protocol { Alternative }
import ./request { Amount }
import ./snapshot { Machine, Maintenance, RunningJob, Snapshot }

const processors = Shortage { short_of: :processors }
const memory = Shortage { short_of: :memory }
const gpus = Shortage { short_of: :gpus }

fn obstacle_on(cluster: Snapshot, proposed: Request) -> Obstacle? {
  main_obstacle(forecast.check(cluster).replay(), proposed, 0)
}

fn work_on_a(until: Int?) -> Obstacle {
  :maintenance(Period { name: "work on a", until: until.map(minute) })
}

fn power_work_until(until: Int?) -> Obstacle {
  :maintenance(Period { name: "power work", until: until.map(minute) })
}

// Jobs that don't wait, or don't fit.

test "a job that starts at once has no obstacle" {
  cluster = Snapshot { ..cluster_of("ab"), running: [running("a", 30)], queued: [job(2, 60)] }
  expect obstacle_on(cluster, job(1, 30)) is none
}

test "a job that's too large is told how many machines would do" {
  expect obstacle_on(cluster_of("ab"), job(3, 1))
    is some(:too_large(TooLarge { machines_large_enough: 2, partition: none }))
  expect obstacle_on(cluster_of("ab"), job(1, 1, memory_mib: 8193))
    is some(:too_large(TooLarge { machines_large_enough: 0, partition: none }))
  expect obstacle_on(cluster_of("ab", gpus: 1), job(1, 1, gpus: 2))
    is some(:too_large(TooLarge { machines_large_enough: 0, partition: none }))
}

test "a job may be too large for its partition, or else too long" {
  cluster = Snapshot { ..cluster_of("abc"), partitions: [partition("x", "bc", max_minutes: 60)] }
  expect obstacle_on(cluster, job(2, 60)) is none
  expect obstacle_on(cluster, job(2, 61)) == :too_long(TooLong { partition: "x", max_minutes: 60 })
  expect obstacle_on(cluster, job(3, each(60, 61)))
    == :too_large(TooLarge { machines_large_enough: 2, partition: "x" })
}

// Which part of the wait is blamed.

// The job waits for each of the three in turn, for these many minutes.
fn obstacle_of_waits(for_running: Int, for_maintenance: Int, for_queue: Amount) -> Obstacle? {
  cluster = Snapshot {
    ..cluster_of("a"),
    running: [running("a", for_running)],
    maintenance: [maintenance("a", for_running, for_running + for_maintenance)],
    queued: [job(1, for_queue)],
  }

  obstacle_on(cluster, job(1, 5))
}

test "the obstacle is the longest part of the wait, and the earlier part in a tie" {
  expect obstacle_of_waits(10, 10, 10) is some(:running_jobs(_))
  expect obstacle_of_waits(10, 11, 11) is some(:maintenance(_))
  expect obstacle_of_waits(10, 11, 12) is some(:queued_jobs(_))
}

test "a shutdown is blamed, and not the short job that takes the last gap before it" {
  until = each<Int?>(170 * hour, none)
  cluster = Snapshot {
    ..cluster_of("a"),
    queued: [job(1, hour)],
    maintenance: [shutdown(2 * hour + 10, until)],
  }

  told = estimate_on(cluster, job(1, 2 * hour))
  expect told.start == until.map(minute)
  expect told.alternatives == [Alternative { job: job(1, hour), start: minute(hour) }]
  expect told.obstacle == power_work_until(until)
}

test "a shutdown is blamed when a queued job goes first after it" {
  cluster = Snapshot {
    ..cluster_of("a"),
    queued: [job(1, hour), job(1, 4 * hour)],
    maintenance: [shutdown(2 * hour + 10, 170 * hour)],
  }

  told = estimate_on(cluster, job(1, 2 * hour))
  expect told.start == minute(174 * hour)
  expect told.obstacle == power_work_until(170 * hour)
}

test "a long queue is blamed despite a short shutdown" {
  cluster = Snapshot {
    ..cluster_of("a"),
    queued: [job(1, 2 * hour), job(1, 20 * hour)],
    maintenance: [shutdown(2 * hour, 3 * hour)],
  }

  told = estimate_on(cluster, job(1, hour))
  expect told.start == minute(23 * hour)
  expect told.obstacle == :queued_jobs(processors)
}

test "a job array is blamed, though maintenance closes one of its machines for a while" {
  cluster = Snapshot {
    ..cluster_of("ab"),
    queued: List.filled(5, job(1, hour)),
    maintenance: [maintenance("a", hour + 30, 3 * hour)],
  }

  told = estimate_on(cluster, job(1, hour))
  expect told.start == minute(3 * hour)
  expect told.obstacle == :queued_jobs(processors)
  expect told.alternatives == [Alternative { job: job(1, 30), start: minute(hour) }]
}

test "the time that's too close to a shutdown for the job to finish counts for the shutdown" {
  (until, blamed) = each(
    (2 * hour + 59, Obstacle.queued_jobs(processors)),
    (3 * hour + 1, power_work_until(3 * hour + 1)),
  )

  cluster = Snapshot {
    ..cluster_of("a"),
    queued: [job(1, 2 * hour)],
    maintenance: [shutdown(2 * hour + 30, until)],
  }

  told = estimate_on(cluster, job(1, hour))
  expect told.start == minute(until)
  expect told.obstacle == blamed
}

test "a running job is blamed for all of its time, even during a shutdown" {
  cluster = Snapshot {
    ..cluster_of("a"),
    maintenance: [shutdown(0, 9 * hour)],
    running: [running("a", 10 * hour)],
  }

  told = estimate_on(cluster, job(1, hour))
  expect told.start == minute(10 * hour)
  expect told.obstacle == :running_jobs(processors)
}

test "the seconds that the queue loses may put running jobs ahead, or behind" {
  // The queue's part is 30 minutes, and all but its first second counts for maintenance.
  for (for_maintenance, is_running) in [(0, true), (1, false)] {
    opens = 30 + for_maintenance
    cluster = Snapshot {
      ..cluster_of("a"),
      running: [running("a", 30)],
      maintenance: [maintenance("a", 29, opens), maintenance("a", opens + 10, opens + 30)],
      queued: [job(1, 5)],
    }

    expect obstacle_on(cluster, job(1, 10))
      == if is_running { :running_jobs(processors) } else { work_on_a(opens + 30) }
  }

  shorter_run = Snapshot {
    ..cluster_of("a"),
    running: [running("a", 30)],
    maintenance: [maintenance("a", 55, 70)],
    queued: [job(1, 20)],
  }

  expect obstacle_on(shorter_run, job(1, 10)) == :running_jobs(processors)
}

test "the end of the calendar isn't taken for maintenance" {
  // Each job is for 1,901 years, so a fifth couldn't end within the year 9999.
  longest = job(1, request.max_amount)
  cluster = Snapshot { ..cluster_of("a"), queued: List.filled(4, longest) }
  expect obstacle_on(cluster, longest) == :queued_jobs(processors)
}

test "a job that couldn't end within the year 9999 is told of running jobs, even with none" {
  late = Snapshot { ..cluster_of("a", gpus: 1), taken_at: second(end_of_time - 60) }
  latest = forecast.check(late).replay()
  expect main_obstacle(latest, job(1, 2), latest.taken_at) == :running_jobs(processors)
  expect main_obstacle(latest, job(1, 2, gpus: 1), latest.taken_at) == :running_jobs(gpus)
}

// What running or queued jobs are short of.

test "other jobs may hold the processors, or only the memory" {
  busy = Snapshot {
    ..cluster_of("a"),
    running: [running("a", 30, processors: 4, memory_mib: 8192)],
  }

  expect obstacle_on(busy, job(1, 1, processors: 5)) == :running_jobs(processors)
  expect obstacle_on(busy, job(1, 1, processors: 4)) == :running_jobs(memory)

  queued = Snapshot { ..cluster_of("a"), queued: [job(1, 30, processors: 4, memory_mib: 8192)] }
  expect obstacle_on(queued, job(1, 1, processors: 5)) == :queued_jobs(processors)
  expect obstacle_on(queued, job(1, 1, processors: 4)) == :queued_jobs(memory)
}

const half_machine = job(1, hour, processors: 4, memory_mib: 4096)

// Two jobs fill machine a. One has most of its processors, and the other most of its memory.
fn filling_a(processors_until: Int, memory_until: Int) -> List<RunningJob> {
  [
    running("a", processors_until, processors: 7),
    running("a", memory_until, processors: 1, memory_mib: 7168),
  ]
}

test "a week's wait for memory is blamed on memory, though processors are short for a minute" {
  cluster = Snapshot { ..cluster_of("a"), running: filling_a(1, 168 * hour) }
  told = estimate_on(cluster, half_machine)
  expect told.start == minute(168 * hour)
  expect told.alternatives
    == [Alternative { job: Request { ..half_machine, memory_mib: 1024 }, start: minute(1) }]
  expect told.obstacle == :running_jobs(memory)
}

test "a week's wait for processors is blamed on them, though memory is short for a minute" {
  cluster = Snapshot { ..cluster_of("a"), running: filling_a(168 * hour, 1) }
  told = estimate_on(cluster, half_machine)
  expect told.start == minute(168 * hour)
  expect told.obstacle == :running_jobs(processors)
}

test "a tie goes to processors, and one second more to memory" {
  (ends_at, named) = each((minute(4 * hour), processors), (second(4 * hour * 60 + 1), memory))
  var cluster = Snapshot { ..cluster_of("a"), running: filling_a(2 * hour, 4 * hour) }
  cluster.running[1].ends_at = ends_at
  told = estimate_on(cluster, half_machine)
  expect told.start == ends_at
  expect told.obstacle == :running_jobs(named)
}

test "memory is blamed if a machine with too little of it is free much sooner" {
  var cluster = Snapshot {
    ..cluster_of("ab"),
    running: [running("a", hour), running("b", 10 * hour)],
  }

  cluster.machines[1].memory_mib = 65_536
  told = estimate_on(cluster, Request { ..half_machine, memory_mib: 32_768 })
  expect told.start == minute(10 * hour)
  expect told.obstacle == :running_jobs(memory)
}

test "time counts for processors until they're free on enough machines" {
  cluster = Snapshot {
    ..cluster_of("ab"),
    running: filling_a(hour, 10 * hour) + [running("b", 6 * hour)],
  }

  told = estimate_on(cluster, Request { ..half_machine, machines: 2 })
  expect told.start == minute(10 * hour)
  expect told.obstacle == :running_jobs(processors)
}

fn memory_job(minutes: Int) -> Request { job(1, minutes, processors: 1, memory_mib: 7168) }

test "the queue is short of memory if it holds that for longer than the processors" {
  queued = [job(1, hour, processors: 7), memory_job(10 * hour)]
  cluster = Snapshot { ..cluster_of("a"), queued }
  told = estimate_on(cluster, half_machine)
  expect told.start == minute(10 * hour)
  expect told.obstacle == :queued_jobs(memory)
}

test "a shutdown in the queue's part doesn't count for processors" {
  cluster = Snapshot {
    ..cluster_of("a"),
    queued: [job(1, 2 * hour), memory_job(4 * hour)],
    maintenance: [shutdown(2 * hour, 5 * hour)],
  }

  told = estimate_on(cluster, half_machine)
  expect told.start == minute(9 * hour)
  expect told.obstacle == :queued_jobs(memory)
}

test "a shutdown in the queue's part doesn't count for memory" {
  cluster = Snapshot {
    ..cluster_of("a"),
    queued: [job(1, 3 * hour), memory_job(2 * hour)],
    maintenance: [shutdown(5 * hour, 7 * hour)],
  }

  told = estimate_on(cluster, half_machine)
  expect told.start == minute(7 * hour)
  expect told.obstacle == :queued_jobs(processors)
}

test "only the queue's own part of the wait is searched for a start with no memory" {
  // With no memory the job would start at once. The queue's part begins at 60, and it has every
  // processor from then on.
  cluster = Snapshot {
    ..cluster_of("a"),
    running: [running("a", 60, processors: 1, memory_mib: 7168)],
    queued: [job(1, 600)],
  }

  expect obstacle_on(cluster, job(1, 60, processors: 4, memory_mib: 4096))
    == :queued_jobs(processors)
}

test "GPUs are named for half of the wait or more, whether processors or memory have the rest" {
  (other, named) = each(
    (running("a", 60, processors: 7), processors),
    (running("a", 60, processors: 1, memory_mib: 7168), memory),
  )

  for (gpus_until, expected) in [(29, named), (30, gpus), (60, gpus)] {
    cluster = Snapshot {
      ..cluster_of("a", gpus: 1),
      running: [running("a", gpus_until, processors: 1, gpus: 1), other],
    }

    expect obstacle_on(cluster, job(1, 5, processors: 4, memory_mib: 4096, gpus: 1))
      == :running_jobs(expected)
  }
}

test "GPUs aren't short if they're free on a machine that's otherwise full, or too small" {
  var cluster = Snapshot { ..cluster_of("a", gpus: 1), running: [running("a", 60, gpus: 1)] }
  cluster.machines.push(Machine { name: "b", processors: each(1, 8), memory_mib: 1024, gpus: 1 })
  cluster.running.push(running("b", 60, processors: 1))
  expect obstacle_on(cluster, job(1, 5, gpus: 1)) == :running_jobs(processors)
}

test "GPUs aren't free on a machine that's in maintenance" {
  cluster = Snapshot {
    ..cluster_of("ab", gpus: 1),
    maintenance: [maintenance("b", 0, 90)],
    queued: [job(1, 60, processors: 1, gpus: 1)],
  }

  expect obstacle_on(cluster, job(1, 5, processors: 1, gpus: 1)) == :queued_jobs(gpus)
}

test "a shutdown in the queue's part counts neither for GPUs nor against them" {
  gpu_job = job(1, 60, processors: 1, gpus: 1)
  proposed = job(1, 10, gpus: 1)
  cluster = cluster_of("a", gpus: 1)

  // The GPUs are taken for 60 minutes, and come free as the shutdown ends.
  shut_first = Snapshot {
    ..cluster,
    maintenance: [maintenance("a", 60, 120)],
    queued: [gpu_job, job(1, 80)],
  }

  expect obstacle_on(shut_first, proposed) == :queued_jobs(processors)

  shut_later = Snapshot {
    ..cluster,
    maintenance: [maintenance("a", 100, 160)],
    queued: [gpu_job, job(1, 40)],
  }

  expect obstacle_on(shut_later, proposed) == :queued_jobs(gpus)
}

test "only the queue's own part of the wait is searched for a start with only GPUs" {
  // With only its GPU the job would start at once. The queue has that from 60 on.
  cluster = Snapshot {
    ..cluster_of("a", gpus: 1),
    running: [running("a", 60)],
    queued: [job(1, 600, processors: 1, gpus: 1)],
  }

  expect obstacle_on(cluster, job(1, 60, processors: 1, gpus: 1)) == :queued_jobs(gpus)
}

// Which period is named.

test "the maintenance that's named is the one that the job waits out" {
  periods = [maintenance("a", 0, none), maintenance("bc", 10, 50)]
  cluster = Snapshot { ..cluster_of("abc"), maintenance: periods }
  expect obstacle_on(cluster, job(2, 20))
    == :maintenance(Period { name: "work on bc", until: minute(50) })
  expect obstacle_on(cluster, job(3, 20)) == :maintenance(Period { name: "work on a", until: none })
}

test "maintenance is the obstacle when it sends the job to a busy machine" {
  cluster = Snapshot {
    ..cluster_of("ab"),
    running: [running("b", 30)],
    maintenance: [maintenance("a", 1, 90)],
  }

  expect obstacle_on(cluster, job(1, 5))
    == :maintenance(Period { name: "work on a", until: minute(90) })
}

// A queued job has machine a for the first five minutes, and the proposed one is for ten.
fn obstacle_behind_queue(periods: [Maintenance], cluster: Snapshot = cluster_of("a")) -> Obstacle? {
  obstacle_on(Snapshot { ..cluster, queued: [job(1, 5)], maintenance: periods }, job(1, 10))
}

test "a gap that's too short for the job doesn't break a run" {
  expect obstacle_behind_queue([maintenance("a", 10, 90), maintenance("a", 99, 100)])
    == work_on_a(100)
}

test "the period that's named closes the longest run, or the earliest if they tie" {
  // A queued job takes the gap from 40 to 50, whose first second is between the two runs.
  for (second_ends, named) in [(79, 40), (80, 40), (81, 81)] {
    cluster = Snapshot {
      ..cluster_of("a"),
      queued: [job(1, 10), job(1, 10)],
      maintenance: [maintenance("a", 50, second_ends), maintenance("a", 10, 40)],
    }

    expect obstacle_on(cluster, job(1, 10)) == work_on_a(named)
  }
}

test "of the periods that end a run, the first on a large enough machine is named" {
  until = each<Int?>(90, none)
  var cluster = cluster_of("a")
  cluster.machines.push(Machine { name: "s", processors: 1, memory_mib: 8192 })
  periods = [
    maintenance("s", 10, until),
    maintenance("a", 10, 80),
    maintenance("a", 20, until),
    maintenance("as", 10, until),
  ]

  expect obstacle_behind_queue(periods, cluster) == work_on_a(until)
}

test "a machine that's outside the partition, or has no GPUs, neither helps nor gives the name" {
  var cluster = Snapshot { ..cluster_of("as", gpus: 1), queued: [job(1, 5)] }
  if each(true, false) {
    cluster.partitions = [partition("x", "a")]
  } else {
    cluster.machines[1].gpus = 0
  }

  // Machine s is open while the queue pushes the job into a's maintenance.
  cluster.maintenance = [maintenance("s", 80, 90), maintenance("a", 10, 90)]
  expect obstacle_on(cluster, job(1, 10, gpus: 1)) == work_on_a(90)
}

test "maintenance that's the longest part before any runs are counted keeps its name" {
  // The job waits 100 minutes for the first period, and then as long for the queue and the second.
  for (second_ends, named) in [(200, 100), (201, 201)] {
    expect obstacle_behind_queue([maintenance("a", 0, 100), maintenance("a", 110, second_ends)])
      == work_on_a(named)
  }
}

test "if only the runs put maintenance ahead of running jobs, the period that closes one is named" {
  cluster = Snapshot { ..cluster_of("a"), running: [running("a", 30)] }
  expect obstacle_behind_queue([maintenance("a", 30, 60), maintenance("a", 70, 80)], cluster)
    == work_on_a(80)
}

// Machines that are out of service.

fn disk(from: Int, until: Int?) -> Maintenance { maintenance("c", from, until, name: "disk") }

// Of machines a, b and c, a job fills the first two until 10h.
fn busy_but_for_c(periods: [Maintenance]) -> Snapshot {
  Snapshot { ..cluster_of("abc"), running: [running("ab", 10 * hour)], maintenance: periods }
}

test "running jobs are blamed, and not a machine that's closed until after the start" {
  until = each<Timestamp?>(none, minute(168 * hour), second(10 * hour * 60 + 1))
  told = estimate_on(busy_but_for_c([Maintenance { ..disk(0, none), until }]), job(1, hour))
  expect told.start == minute(10 * hour)
  expect told.obstacle == :running_jobs(processors)
}

test "running jobs are blamed when a queued job goes first, and not a broken machine" {
  queued = [job(2, 2 * hour)]
  cluster = Snapshot { ..busy_but_for_c([disk(0, none)]), queued }
  told = estimate_on(cluster, job(1, hour))
  expect told.start == minute(12 * hour)
  expect told.obstacle == :running_jobs(processors)
}

test "memory is blamed, and not a machine that's closed until after the start" {
  cluster = Snapshot {
    ..busy_but_for_c([disk(0, none)]),
    running: [running("ab", 10 * hour, processors: 1, memory_mib: 8192)],
  }

  told = estimate_on(cluster, job(1, hour, processors: 1))
  expect told.start == minute(10 * hour)
  expect told.obstacle == :running_jobs(memory)
}

test "GPUs are blamed, and not a machine that's closed until after the start" {
  cluster = Snapshot {
    ..cluster_of("ab", gpus: 2),
    running: [running("a", 10 * hour, processors: 1, gpus: 2)],
    maintenance: [maintenance("b", 0, none, name: "disk")],
  }

  told = estimate_on(cluster, job(1, hour, processors: 1, gpus: 1))
  expect told.start == minute(10 * hour)
  expect told.obstacle == :running_jobs(gpus)
  expect told.alternatives.is_empty()
}

test "running jobs are blamed, and not a broken machine, though another partition is idle" {
  cluster = Snapshot {
    ..cluster_of("abc"),
    partitions: [partition("main", "ab"), partition("spare", "c")],
    running: [running("a", 10 * hour)],
    maintenance: [maintenance("b", 0, none, name: "disk")],
  }

  told = estimate_on(cluster, job(1, hour))
  expect told.start == minute(10 * hour)
  expect told.obstacle == :running_jobs(processors)
  expect told.alternatives
    == [Alternative { job: job(1, hour, in_partition: "spare"), start: minute(0) }]
}

test "a shutdown is blamed, and not a broken machine that the job can do without" {
  bad_disk = maintenance("b", -hour, none, name: "bad disk")
  periods = [bad_disk, shutdown(2 * hour + 10, 170 * hour)]
  cluster = Snapshot { ..cluster_of("ab"), queued: [job(1, hour)], maintenance: periods }
  told = estimate_on(cluster, job(1, 2 * hour))
  expect told.start == minute(170 * hour)
  expect told.obstacle == power_work_until(170 * hour)
}

test "a broken machine adds nothing to a shutdown's part of the wait" {
  (until, blamed) =
    each((12 * hour, Obstacle.running_jobs(processors)), (30 * hour, power_work_until(30 * hour)))

  told = estimate_on(busy_but_for_c([disk(0, none), shutdown(10 * hour, until)]), job(1, hour))
  expect told.start == minute(until)
  expect told.obstacle == blamed
}

test "a period is blamed if it ends by the start, begins during the wait, or leaves no start" {
  (period, machines, start) = each<(Maintenance, Int, Int?)>(
    (disk(0, 5 * hour), 1, 5 * hour),
    (disk(0, 10 * hour), 1, 10 * hour),
    (disk(30, none), 1, 10 * hour),
    (disk(0, none), 3, none),
  )

  told = estimate_on(busy_but_for_c([period]), job(machines, hour))
  expect told.start == start.map(minute)
  expect told.obstacle == :maintenance(Period { name: "disk", until: period.until })
}

test "a machine is left out if it's closed by now, or by the snapshot's time if that's later" {
  for (closes, now) in [(30, 30), (0, -30)] {
    latest = forecast.check(busy_but_for_c([disk(closes, none)])).replay()
    expect advice.estimate(latest, job(1, hour), now * 60).obstacle == :running_jobs(processors)
  }
}

test "a machine isn't left out if it takes two periods to close it throughout the wait" {
  told = estimate_on(busy_but_for_c([disk(0, 5 * hour), disk(5 * hour, none)]), job(1, hour))
  expect told.obstacle == :maintenance(Period { name: "disk", until: minute(5 * hour) })
}

test "adding a machine that's always closed never changes why a job that starts has to wait" (
  seed: u64,
) {
  var rng = random.new(seed)
  for _ in 0..10 {
    cluster = drawn.even_cluster(edit rng)
    var larger = copy cluster
    larger.machines.insert(rng.below(5), cluster_of("z").machines[0])
    for edit period in larger.maintenance {
      if edit period.machines is some(names) and rng.below(2) == 0 { names.push("z") }
    }

    larger.maintenance.insert(rng.below(larger.maintenance.size + 1), maintenance("z", 0, none))
    proposed = drawn.job(edit rng)
    if Model(cluster).start(proposed, 0) is not none {
      expect obstacle_on(larger, proposed) == obstacle_on(cluster, proposed)
    }
  }
}
