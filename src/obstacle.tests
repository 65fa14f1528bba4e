import random
import ./clusters { cluster_of, job, maintenance, minute, partition, running }
import ./drawn
import ./model { Model }
import ./request { Amount }
import ./snapshot { Machine, Maintenance, Snapshot }

const processors = Shortage { short_of: :processors }
const memory = Shortage { short_of: :memory }
const gpus = Shortage { short_of: :gpus }

fn obstacle_on(cluster: Snapshot, proposed: Request) -> Obstacle? {
  main_obstacle(forecast.check(cluster).replay(), proposed, 0)
}

test "a job that starts at once has no obstacle" {
  cluster = Snapshot { ..cluster_of("ab"), running: [running("a", 30)], queued: [job(2, 60)] }
  expect obstacle_on(cluster, job(1, 30)) is none
}

test "a job that's too large is told how many machines would do" {
  expect obstacle_on(cluster_of("ab"), job(3, 1))
    is some(:too_large(TooLarge { machines_large_enough: 2, partition: none }))
  expect obstacle_on(cluster_of("ab"), job(1, 1, memory_mib: 8193))
    is some(:too_large(TooLarge { machines_large_enough: 0, partition: none }))
  expect obstacle_on(cluster_of("ab", gpus: 1), job(1, 1, gpus: 2))
    is some(:too_large(TooLarge { machines_large_enough: 0, partition: none }))
}

test "a job may be too large for its partition, or else too long" {
  cluster = Snapshot { ..cluster_of("abc"), partitions: [partition("x", "bc", max_minutes: 60)] }
  expect obstacle_on(cluster, job(2, 60)) is none
  expect obstacle_on(cluster, job(2, 61)) == :too_long(TooLong { partition: "x", max_minutes: 60 })
  expect obstacle_on(cluster, job(3, each(60, 61)))
    == :too_large(TooLarge { machines_large_enough: 2, partition: "x" })
}

test "other jobs may hold the processors, or only the memory" {
  busy = Snapshot {
    ..cluster_of("a"),
    running: [running("a", 30, processors: 4, memory_mib: 8192)],
  }

  expect obstacle_on(busy, job(1, 1, processors: 5)) == :running_jobs(processors)
  expect obstacle_on(busy, job(1, 1, processors: 4)) == :running_jobs(memory)

  queued = Snapshot { ..cluster_of("a"), queued: [job(1, 30, processors: 4, memory_mib: 8192)] }
  expect obstacle_on(queued, job(1, 1, processors: 5)) == :queued_jobs(processors)
  expect obstacle_on(queued, job(1, 1, processors: 4)) == :queued_jobs(memory)
}

test "only the queue's own part of the wait is searched for a start with no memory" {
  // With no memory the job would start at once. The queue's part begins at 60, and it has every
  // processor from then on.
  cluster = Snapshot {
    ..cluster_of("a"),
    running: [running("a", 60, processors: 1, memory_mib: 7168)],
    queued: [job(1, 600)],
  }

  expect obstacle_on(cluster, job(1, 60, processors: 4, memory_mib: 4096))
    == :queued_jobs(processors)
}

test "GPUs are named for half of the wait or more, whether processors or memory have the rest" {
  (other, named) = each(
    (running("a", 60, processors: 7), processors),
    (running("a", 60, processors: 1, memory_mib: 7168), memory),
  )

  for (gpus_until, expected) in [(29, named), (30, gpus), (60, gpus)] {
    cluster = Snapshot {
      ..cluster_of("a", gpus: 1),
      running: [running("a", gpus_until, processors: 1, gpus: 1), other],
    }

    expect obstacle_on(cluster, job(1, 5, processors: 4, memory_mib: 4096, gpus: 1))
      == :running_jobs(expected)
  }
}

test "GPUs aren't short if they're free on a machine that's otherwise full, or too small" {
  var cluster = Snapshot { ..cluster_of("a", gpus: 1), running: [running("a", 60, gpus: 1)] }
  cluster.machines.push(Machine { name: "b", processors: each(1, 8), memory_mib: 1024, gpus: 1 })
  cluster.running.push(running("b", 60, processors: 1))
  expect obstacle_on(cluster, job(1, 5, gpus: 1)) == :running_jobs(processors)
}

test "GPUs aren't free on a machine that's in maintenance" {
  cluster = Snapshot {
    ..cluster_of("ab", gpus: 1),
    maintenance: [maintenance("b", 0, 90)],
    queued: [job(1, 60, processors: 1, gpus: 1)],
  }

  expect obstacle_on(cluster, job(1, 5, processors: 1, gpus: 1)) == :queued_jobs(gpus)
}

test "a shutdown in the queue's part counts neither for GPUs nor against them" {
  gpu_job = job(1, 60, processors: 1, gpus: 1)
  proposed = job(1, 10, gpus: 1)
  cluster = cluster_of("a", gpus: 1)

  // The GPUs are taken for 60 minutes, and come free as the shutdown ends.
  shut_first = Snapshot {
    ..cluster,
    maintenance: [maintenance("a", 60, 120)],
    queued: [gpu_job, job(1, 80)],
  }

  expect obstacle_on(shut_first, proposed) == :queued_jobs(processors)

  shut_later = Snapshot {
    ..cluster,
    maintenance: [maintenance("a", 100, 160)],
    queued: [gpu_job, job(1, 40)],
  }

  expect obstacle_on(shut_later, proposed) == :queued_jobs(gpus)
}

test "only the queue's own part of the wait is searched for a start with only GPUs" {
  // With only its GPU the job would start at once. The queue has that from 60 on.
  cluster = Snapshot {
    ..cluster_of("a", gpus: 1),
    running: [running("a", 60)],
    queued: [job(1, 600, processors: 1, gpus: 1)],
  }

  expect obstacle_on(cluster, job(1, 60, processors: 1, gpus: 1)) == :queued_jobs(gpus)
}

// The job waits for each of the three in turn, for these many minutes.
fn obstacle_of_waits(for_running: Int, for_maintenance: Int, for_queue: Amount) -> Obstacle? {
  cluster = Snapshot {
    ..cluster_of("a"),
    running: [running("a", for_running)],
    maintenance: [maintenance("a", for_running, for_running + for_maintenance)],
    queued: [job(1, for_queue)],
  }

  obstacle_on(cluster, job(1, 5))
}

test "the obstacle is the longest part of the wait, and the earlier part in a tie" {
  expect obstacle_of_waits(10, 10, 10) is some(:running_jobs(_))
  expect obstacle_of_waits(10, 11, 11) is some(:maintenance(_))
  expect obstacle_of_waits(10, 11, 12) is some(:queued_jobs(_))
}

test "the maintenance that's named is the one that the job waits out" {
  periods = [maintenance("a", 0, none), maintenance("bc", 10, 50)]
  cluster = Snapshot { ..cluster_of("abc"), maintenance: periods }
  expect obstacle_on(cluster, job(2, 20))
    == :maintenance(Period { name: "work on bc", until: minute(50) })
  expect obstacle_on(cluster, job(3, 20)) == :maintenance(Period { name: "work on a", until: none })
}

test "maintenance is the obstacle when it sends the job to a busy machine" {
  cluster = Snapshot {
    ..cluster_of("ab"),
    running: [running("b", 30)],
    maintenance: [maintenance("a", 1, 90)],
  }

  expect obstacle_on(cluster, job(1, 5))
    == :maintenance(Period { name: "work on a", until: minute(90) })
}

fn work_on_a(until: Int?) -> Obstacle {
  :maintenance(Period { name: "work on a", until: until.map(minute) })
}

// A queued job has machine a for the first five minutes, and the proposed one is for ten.
fn obstacle_behind_queue(periods: [Maintenance], cluster: Snapshot = cluster_of("a")) -> Obstacle? {
  obstacle_on(Snapshot { ..cluster, queued: [job(1, 5)], maintenance: periods }, job(1, 10))
}

test "a gap that's too short for the job doesn't break a run" {
  expect obstacle_behind_queue([maintenance("a", 10, 90), maintenance("a", 99, 100)])
    == work_on_a(100)
}

test "the period that's named closes the longest run, or the earliest if they tie" {
  // A queued job takes the gap from 40 to 50, whose first second is between the two runs.
  for (second_ends, named) in [(79, 40), (80, 40), (81, 81)] {
    cluster = Snapshot {
      ..cluster_of("a"),
      queued: [job(1, 10), job(1, 10)],
      maintenance: [maintenance("a", 50, second_ends), maintenance("a", 10, 40)],
    }

    expect obstacle_on(cluster, job(1, 10)) == work_on_a(named)
  }
}

test "of the periods that end a run, the first on a large enough machine is named" {
  until = each<Int?>(90, none)
  var cluster = cluster_of("a")
  cluster.machines.push(Machine { name: "s", processors: 1, memory_mib: 8192 })
  periods = [
    maintenance("s", 10, until),
    maintenance("a", 10, 80),
    maintenance("a", 20, until),
    maintenance("as", 10, until),
  ]

  expect obstacle_behind_queue(periods, cluster) == work_on_a(until)
}

test "a machine that's outside the partition, or has no GPUs, neither helps nor gives the name" {
  var cluster = Snapshot { ..cluster_of("as", gpus: 1), queued: [job(1, 5)] }
  if each(true, false) {
    cluster.partitions = [partition("x", "a")]
  } else {
    cluster.machines[1].gpus = 0
  }

  // Machine s is open while the queue pushes the job into a's maintenance.
  cluster.maintenance = [maintenance("s", 80, 90), maintenance("a", 10, 90)]
  expect obstacle_on(cluster, job(1, 10, gpus: 1)) == work_on_a(90)
}

test "maintenance that's the longest part before any runs are counted keeps its name" {
  // The job waits 100 minutes for the first period, and then as long for the queue and the second.
  for (second_ends, named) in [(200, 100), (201, 201)] {
    expect obstacle_behind_queue([maintenance("a", 0, 100), maintenance("a", 110, second_ends)])
      == work_on_a(named)
  }
}

test "the seconds that the queue loses may put running jobs ahead, or behind" {
  // The queue's part is 30 minutes, and all but its first second counts for maintenance.
  for (for_maintenance, is_running) in [(0, true), (1, false)] {
    opens = 30 + for_maintenance
    cluster = Snapshot {
      ..cluster_of("a"),
      running: [running("a", 30)],
      maintenance: [maintenance("a", 29, opens), maintenance("a", opens + 10, opens + 30)],
      queued: [job(1, 5)],
    }

    expect obstacle_on(cluster, job(1, 10))
      == if is_running { :running_jobs(processors) } else { work_on_a(opens + 30) }
  }

  shorter_run = Snapshot {
    ..cluster_of("a"),
    running: [running("a", 30)],
    maintenance: [maintenance("a", 55, 70)],
    queued: [job(1, 20)],
  }

  expect obstacle_on(shorter_run, job(1, 10)) == :running_jobs(processors)
}

test "if only the runs put maintenance ahead of running jobs, the period that closes one is named" {
  cluster = Snapshot { ..cluster_of("a"), running: [running("a", 30)] }
  expect obstacle_behind_queue([maintenance("a", 30, 60), maintenance("a", 70, 80)], cluster)
    == work_on_a(80)
}

test "the end of the calendar isn't taken for maintenance" {
  // Each job is for 1,901 years, so a fifth couldn't end within the year 9999.
  longest = job(1, request.max_amount)
  cluster = Snapshot { ..cluster_of("a"), queued: List.filled(4, longest) }
  expect obstacle_on(cluster, longest) == :queued_jobs(processors)
}

test "a job that couldn't end within the year 9999 is told of running jobs, even with none" {
  late = Snapshot { ..cluster_of("a", gpus: 1), taken_at: clusters.second(end_of_time - 60) }
  latest = forecast.check(late).replay()
  expect main_obstacle(latest, job(1, 2), latest.taken_at) == :running_jobs(processors)
  expect main_obstacle(latest, job(1, 2, gpus: 1), latest.taken_at) == :running_jobs(gpus)
}

test "adding a machine that's always closed never changes why a job that starts has to wait" (
  seed: u64,
) {
  var rng = random.new(seed)
  for _ in 0..10 {
    cluster = drawn.even_cluster(edit rng)
    var larger = copy cluster
    larger.machines.insert(rng.below(5), cluster_of("z").machines[0])
    for edit period in larger.maintenance {
      if edit period.machines is some(names) and rng.below(2) == 0 { names.push("z") }
    }

    larger.maintenance.insert(rng.below(larger.maintenance.size + 1), maintenance("z", 0, none))
    proposed = drawn.job(edit rng)
    if Model(cluster).start(proposed, 0) is not none {
      expect obstacle_on(larger, proposed) == obstacle_on(cluster, proposed)
    }
  }
}
