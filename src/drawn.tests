// Makes up clusters and jobs, on which the real code is compared with the plain scheduler.
import random { Rng }
import time { Timestamp }
import ./clusters { minute }
import ./model
import ./request { Request }
import ./snapshot { Machine, Maintenance, Partition, RunningJob, Snapshot }
import ./timeline

// The amounts are small, so that jobs often compete and often tie.
type Few = Int where 1 <= it <= 4
type Minutes = Int where 1 <= it <= 12
pub type Minute = Int where 0 <= it <= 30

pub data SmallMachine { processors: Few, memory_mib: Few }
pub data SmallJob { machines: Few, processors: Few, memory_mib: Few, minutes: Minutes }
pub data SmallRun { machine: Few, processors: Few, memory_mib: Few, ends: Minute }
pub data SmallStop { machine: Few, from: Minute, minutes: Minutes }

// A test takes this as a parameter, so that a failure is shrunk to a small cluster.
pub data World {
  machines: [SmallMachine; 4],
  running: List<SmallRun>,
  maintenance: List<SmallStop>,
  queued: List<SmallJob>,
}

pub fn SmallJob.request(self) -> Request {
  Request {
    machines: @machines,
    processors: @processors,
    memory_mib: @memory_mib,
    minutes: @minutes,
  }
}

// A job that wouldn't fit is left out, since the server refuses such a snapshot.
fn run_if_it_fits(edit cluster: Snapshot, job: RunningJob) {
  running = cluster.running + [job]
  if model.plan(Snapshot { ..cluster, running, queued: [] }) is not none {
    cluster.running = running
  }
}

pub fn World.snapshot(self) -> Snapshot {
  var cluster = Snapshot {
    taken_at: minute(0),
    machines: [],
    queued: @queued.map(job => job.request()),
  }

  for i, SmallMachine { processors, memory_mib } in @machines {
    cluster.machines.push(Machine { name: "m{i + 1}", processors, memory_mib })
  }

  for SmallRun { machine, processors, memory_mib, ends } in @running {
    job = RunningJob { machines: ["m{machine}"], processors, memory_mib, ends_at: minute(ends) }
    run_if_it_fits(edit cluster, job)
  }

  for i, stop in @maintenance {
    cluster.maintenance.push(Maintenance {
      name: "stop {i}",
      machines: ["m{stop.machine}"],
      from: minute(stop.from),
      until: minute(stop.from + stop.minutes),
    })
  }

  cluster
}

pub fn job(edit rng: Rng) -> Request {
  Request {
    machines: rng.between(1, 3),
    processors: rng.between(1, 3),
    memory_mib: rng.between(1, 3),
    minutes: rng.between(1, 8),
  }
}

// A job that may need several halvings, or several of its parts cut, before it starts sooner.
pub fn large_job(edit rng: Rng) -> Request {
  Request {
    machines: rng.between(1, 5),
    processors: rng.between(1, 6),
    memory_mib: rng.between(1, 6),
    minutes: rng.between(1, 40),
  }
}

// A World seldom has its queue push a job into maintenance, and these often do. Stops fall on even
// minutes, so that they often end together, and runs often tie.
pub fn even_cluster(edit rng: Rng) -> Snapshot {
  names: List<Text> = ["m1", "m2", "m3", "m4"]
  var cluster = Snapshot {
    taken_at: minute(0),
    machines: names.map(name => Machine {
      name,
      processors: rng.between(2, 4),
      memory_mib: rng.between(2, 4),
    }),
    queued: List.filled_by(rng.below(10), _ => job(edit rng)),
  }

  for _ in 0..rng.below(5) {
    run_if_it_fits(edit cluster, RunningJob {
      machines: rng.sample(names, 1),
      processors: rng.between(1, 3),
      memory_mib: rng.between(1, 3),
      ends_at: minute(rng.between(0, 12)),
    })
  }

  for i in 0..rng.below(7) {
    from = 2 * rng.between(-1, 20)
    cluster.maintenance.push(Maintenance {
      name: "stop {i}",
      machines: names.filter(_ => rng.below(3) > 0),
      from: minute(from),
      until: if rng.below(12) == 0 { none } else { minute(from + 2 * rng.between(1, 5)) },
    })
  }

  cluster
}

// A moment from `least` to `most` minutes after `base`, which is a second. It's often on the minute
// or just beside it, so that a job often fits exactly or only just doesn't.
fn moment(edit rng: Rng, base: Int, least: Int, most: Int) -> Timestamp {
  seconds = [0, 0, 0, 1, -1, rng.below(60)][rng.below(6)]
  nanoseconds = [0, 0, 0, 1, 500_000_000, 999_999_999][rng.below(6)]
  Timestamp.from_nanos(
    (base + 60 * rng.between(least, most) + seconds) * 1_000_000_000 + nanoseconds
  )
}

// Has what the others leave out: any number of machines, listed in any order, jobs that run on
// several, maintenance for the whole cluster, and times that aren't on the minute or the second.
pub fn uneven_cluster(edit rng: Rng) -> Snapshot {
  var names: List<Text> = rng.sample(clusters.names("abcdef"), rng.between(1, 6))
  rng.shuffle(edit names)
  base = rng.between(-2_000_000_000, 2_000_000_000)
  var cluster = Snapshot {
    taken_at: moment(edit rng, base, 0, 0),
    machines: names.map(name => Machine {
      name,
      processors: rng.between(2, 5),
      memory_mib: rng.between(2, 5),
    }),
    queued: List.filled_by(rng.below(10), _ => job(edit rng)),
  }

  for _ in 0..rng.below(7) {
    rng.shuffle(edit names)
    run_if_it_fits(edit cluster, RunningJob {
      machines: names[..rng.between(1, names.size)],
      processors: rng.between(1, 3),
      memory_mib: rng.between(1, 3),
      ends_at: moment(edit rng, base, -1, 8),
    })
  }

  for i in 0..rng.below(6) {
    rng.shuffle(edit names)
    begins = rng.between(-6, 24)
    from = moment(edit rng, base, begins, begins)
    until = moment(edit rng, base, begins, begins + 8)
    cluster.maintenance.push(Maintenance {
      name: "stop {i}",
      machines: if rng.below(4) == 0 { none } else { copy names[..rng.between(0, names.size)] },
      from,
      until: if until > from { until } else { none },
    })
  }

  cluster
}

// The second at which a question is asked, which is before the snapshot's time as often as after.
pub fn now(edit rng: Rng, cluster: Snapshot) -> Int {
  moment(edit rng, cluster.taken_at.to_parts().0, -5, 5).to_parts().0
}

// A moment that's near the start of 1970, or near the end of the calendar. An export may well write
// the last day of 9999 for "no limit".
fn far_moment(edit rng: Rng) -> Timestamp {
  last = timeline.end_of_time
  if rng.below(2) == 0 { return moment(edit rng, 0, 0, 10) }
  clusters.second(last - [0, 1, 59, 60, 61, 600, 86_399, 60 * request.max_amount][rng.below(8)])
}

// A job whose parts are often the most that can be asked for.
pub fn extreme_job(edit rng: Rng) -> Request {
  amounts = List.filled_by(4, _ => [1, 1, 2, 3, request.max_amount][rng.below(5)])
  Request {
    machines: amounts[0],
    processors: amounts[1],
    memory_mib: amounts[2],
    minutes: amounts[3],
  }
}

// Its work and its maintenance often run into the end of the calendar. It may have a flaw.
pub fn extreme_cluster(edit rng: Rng) -> Snapshot {
  names = clusters.names("abc")
  var cluster = Snapshot {
    taken_at: far_moment(edit rng),
    machines: names.map(name => {
      size = [2, 3, request.max_amount][rng.below(3)]
      Machine { name, processors: size, memory_mib: size }
    }),
    running: List.filled_by(rng.below(3), _ => RunningJob {
      machines: rng.sample(names, rng.between(1, 3)),
      processors: 1,
      memory_mib: 1,
      ends_at: far_moment(edit rng),
    }),
    queued: List.filled_by(rng.below(10), _ => extreme_job(edit rng)),
  }

  for i in 0..rng.below(5) {
    from = far_moment(edit rng)
    until = far_moment(edit rng)
    cluster.maintenance.push(Maintenance {
      name: "stop {i}",
      machines: rng.sample(names, rng.between(0, 3)),
      from,
      until: if until > from { until } else { none },
    })
  }

  cluster
}

// Gives GPUs to most of a cluster's machines, and to many of its jobs.
pub fn with_gpus(edit rng: Rng, cluster: Snapshot) -> Snapshot {
  var equipped = Snapshot { ..cluster, running: [] }
  for edit machine in equipped.machines { machine.gpus = [0, 1, 2, 2, 3, 4][rng.below(6)] }

  for edit queued in equipped.queued { queued.gpus = rng.below(3) }

  for run in cluster.running {
    run_if_it_fits(edit equipped, RunningJob { ..run, gpus: rng.below(3) })
  }

  equipped
}

// Closes one or two machines, each from about the snapshot's time and often for good.
pub fn with_broken_machines(edit rng: Rng, cluster: Snapshot) -> Snapshot {
  var broken = cluster
  base = cluster.taken_at.to_parts().0
  for i in 0..rng.between(1, 2) {
    broken.maintenance.insert(rng.below(broken.maintenance.size + 1), Maintenance {
      name: "disk {i}",
      machines: [cluster.machines[rng.below(cluster.machines.size)].name],
      from: moment(edit rng, base, -2, 1),
      until: if rng.below(2) == 0 { none } else { moment(edit rng, base, 3, 20) },
    })
  }

  broken
}

// Turns the queued jobs into arrays: each is followed by up to five copies of itself.
pub fn with_arrays(edit rng: Rng, cluster: Snapshot) -> Snapshot {
  queued = cluster.queued.flat_map(first => List.filled(rng.between(1, 6), first))
  Snapshot { ..cluster, queued }
}

// Splits a cluster into partitions, which may share machines or have none, and spreads its queue
// over them.
pub fn with_partitions(edit rng: Rng, cluster: Snapshot) -> Snapshot {
  var split = cluster, names = cluster.machines.map(machine => machine.name)
  for i in 0..rng.between(1, 4) {
    rng.shuffle(edit names)
    split.partitions.push(Partition {
      name: "p{i}",
      machines: names.filter(_ => rng.below(4) > 0),
      max_minutes: if rng.below(3) == 0 { rng.between(1, 8) } else { none },
      suggest: rng.below(4) > 0,
    })
  }

  split.queued = cluster.queued.map(queued => in_any_partition(edit rng, split, queued))
  split
}

// The same job, in one of the cluster's partitions or naming none.
pub fn in_any_partition(edit rng: Rng, cluster: Snapshot, asked: Request) -> Request {
  chosen = cluster.partitions.get(rng.below(cluster.partitions.size + 1))
  Request { ..asked, partition: chosen?.name }
}

// Any kind of cluster above that has no flaw, with partitions and often with GPUs.
pub fn split_cluster(edit rng: Rng) -> Snapshot {
  var cluster = if rng.below(2) == 0 { even_cluster(edit rng) } else { uneven_cluster(edit rng) }
  if rng.below(3) > 0 { cluster = with_gpus(edit rng, cluster) }
  with_partitions(edit rng, cluster)
}

pub fn job_on(edit rng: Rng, cluster: Snapshot) -> Request {
  var asked = if rng.below(4) == 0 { large_job(edit rng) } else { job(edit rng) }
  if cluster.machines.any(machine => machine.gpus > 0) { asked.gpus = rng.below(4) }
  in_any_partition(edit rng, cluster, asked)
}

// The same cluster with everything lasting `factor` times as long. The gaps in those above are
// seldom as long as a quarter hour.
pub fn stretched(cluster: Snapshot, factor: Int) -> Snapshot {
  var slow = cluster
  for edit run in slow.running { run.ends_at = further(cluster.taken_at, run.ends_at, factor) }

  for edit queued in slow.queued { queued.minutes *= factor }

  for edit each in slow.partitions {
    if each.max_minutes is some(limit) { each.max_minutes = limit * factor }
  }

  for edit period in slow.maintenance {
    period.from = further(cluster.taken_at, period.from, factor)
    period.until = period.until.map(until => further(cluster.taken_at, until, factor))
  }

  slow
}

// The moment that's `factor` times as far from `base`.
fn further(base: Timestamp, stamp: Timestamp, factor: Int) -> Timestamp {
  Timestamp.from_nanos(nanos_of(base) + (nanos_of(stamp) - nanos_of(base)) * factor)
}

fn nanos_of(stamp: Timestamp) -> Int { stamp.to_parts().0 * 1_000_000_000 + stamp.to_parts().1 }
