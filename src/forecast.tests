import time { Timestamp }
import ./clusters { cluster_of, job, maintenance, partition, running }
import ./request { Request }

// In seconds after the snapshot, or none for never.
fn start_on(cluster: Snapshot, proposed: Request) -> Second? {
  start = check(cluster).replay().with_queue.start_of(proposed, 0)
  if start < end_of_time { start } else { none }
}

test "a running job holds its share of each machine until its limit" {
  cluster = Snapshot { ..cluster_of("abc"), running: [running("ab", until: 10, processors: 6)] }
  expect start_on(cluster, job(3, 60, processors: 2)) == 0
  expect start_on(cluster, job(2, 60, processors: 3)) == 600
}

test "running and queued jobs hold their GPUs, which other jobs may do without" {
  cluster = Snapshot {
    ..cluster_of("a", gpus: 3),
    running: [running("a", until: 10, processors: 1, gpus: 1)],
    queued: [job(1, 20, processors: 1, gpus: 1)],
  }

  for gpus, minute in [0, 0, 10, 20] {
    expect start_on(cluster, job(1, 60, processors: 1, gpus: gpus)) == minute * 60
  }

  expect start_on(cluster, job(1, 60, processors: 1, gpus: 4)) is none
}

test "a job that's past its limit is given one more minute" {
  cluster = Snapshot { ..cluster_of("a"), running: [running("a", until: each(-5, 0))] }
  expect start_on(cluster, job(1, 1)) == 60
}

test "an end that's partway through a second is rounded up" {
  ends_at = Timestamp.parse("1970-01-01T00:00:07.2Z")
  cluster = Snapshot { ..cluster_of("a"), running: [RunningJob { ..running("a", 0), ends_at }] }
  expect start_on(cluster, job(1, 1)) == 8
}

test "a job is past its limit even if that ran out in the snapshot's own second" {
  taken_at = Timestamp.parse("1970-01-01T00:00:00.5Z")
  for (limit, start) in [("00.2", 60), ("00.5", 60), ("00.6", 1)] {
    run = RunningJob { ..running("a", 0), ends_at: Timestamp.parse("1970-01-01T00:00:{limit}Z") }
    expect start_on(Snapshot { ..cluster_of("a"), taken_at, running: [run] }, job(1, 1)) == start
  }
}

test "maintenance has to end after it begins, even within one second" {
  from = Timestamp.parse("1970-01-01T00:00:00.5Z")
  for (end, is_after) in [("00.2", false), ("00.5", false), ("00.6", true)] {
    until = Timestamp.parse("1970-01-01T00:00:{end}Z")
    period = Maintenance { ..maintenance("a", 0, 1), from, until }
    cluster = Snapshot { ..cluster_of("a"), maintenance: [period] }
    if is_after {
      expect start_on(cluster, job(1, 1)) == 1
    } else {
      expect check(cluster) fails :ends_too_soon(_)
    }
  }
}

test "a job ends by the time maintenance begins, or waits until it's over" {
  cluster = Snapshot { ..cluster_of("ab"), maintenance: [maintenance("a", 30, 50)] }
  expect start_on(cluster, job(2, 30)) == 0
  expect start_on(cluster, job(2, 31)) == 50 * 60
  expect start_on(cluster, job(1, 31)) == 0
}

test "maintenance that names no machines is for all of them" {
  everywhere = Maintenance { ..maintenance("", 0, 50), machines: none }
  expect start_on(Snapshot { ..cluster_of("ab"), maintenance: [everywhere] }, job(1, 1)) == 50 * 60
}

test "periods of maintenance may overlap each other, and running jobs" {
  cluster = Snapshot {
    ..cluster_of("a"),
    running: [running("a", until: 70)],
    maintenance: [maintenance("a", 40, 60), maintenance("a", -10, 50)],
  }

  expect start_on(cluster, job(1, 1)) == 70 * 60
}

test "no job starts after maintenance that has no end, or that lasts as long as the calendar" {
  until = each<Timestamp?>(none, Timestamp.parse("9999-12-31T23:59:00.5Z"))
  period = Maintenance { ..maintenance("a", 30, none), until }
  cluster = Snapshot { ..cluster_of("a"), maintenance: [period] }
  expect start_on(cluster, job(1, 30)) == 0
  expect start_on(cluster, job(1, 31)) is none
}

test "a proposed job takes the gap before a wide queued job only if it would end in time" {
  cluster = Snapshot {
    ..cluster_of("ab"),
    running: [running("a", until: 30)],
    queued: [job(2, 60)],
  }

  expect start_on(cluster, job(1, 30)) == 0
  expect start_on(cluster, job(1, 31)) == 90 * 60
}

test "a job that's deep in the queue isn't pushed back either" {
  cluster = Snapshot {
    ..cluster_of("abc"),
    running: [running("ab", until: 30)],
    queued: [job(2, 30), job(3, 30)],
  }

  expect start_on(cluster, job(1, 60)) == 0
  expect start_on(cluster, job(1, 61)) == 90 * 60
}

test "a queued job that can never start holds nobody up" {
  expect start_on(Snapshot { ..cluster_of("a"), queued: [job(2, 60), job(1, 5)] }, job(1, 1))
    == 5 * 60
}

test "a job keeps to its partition, which is the first if it names none" {
  cluster = Snapshot {
    ..cluster_of("ab"),
    partitions: [partition("x", "b"), partition("y", "ab"), partition("empty", "")],
    running: [running("b", until: 10)],
  }

  expect start_on(cluster, job(1, 5)) == 600
  expect start_on(cluster, job(1, 5, in_partition: "y")) == 0
  expect start_on(cluster, job(2, 5, in_partition: "x")) is none
  expect start_on(cluster, job(1, 5, in_partition: "empty")) is none
}

test "a job takes machines in the snapshot's order, and not its partition's" {
  cluster = Snapshot {
    ..cluster_of("abcd"),
    partitions: [partition("x", "dcb")],
    queued: [job(2, 5)],
  }

  expect check(cluster).replay().with_queue.bookings.map(each => each.machines) == [[1, 2]]
}

test "a job that's longer than its partition allows never starts, and holds nobody up" {
  cluster = Snapshot {
    ..cluster_of("a"),
    partitions: [partition("x", "a", max_minutes: 30)],
    queued: [job(1, 31), job(1, 30)],
  }

  expect start_on(cluster, job(1, 30)) == 30 * 60
  expect start_on(cluster, job(1, 31)) is none
}

test "a job doesn't push back one that's queued in another partition on the same machines" {
  cluster = Snapshot {
    ..cluster_of("ab"),
    partitions: [partition("x", "b"), partition("y", "ab")],
    running: [running("a", until: 30)],
    queued: [job(2, 60, in_partition: "y")],
  }

  expect start_on(cluster, job(1, 30)) == 0
  expect start_on(cluster, job(1, 31)) == 90 * 60
}

test "a snapshot whose partitions can't be right is refused" {
  two = cluster_of("ab")
  x = partition("x", "a")
  expect check(Snapshot {
    ..two,
    partitions: [x, partition("y", "a"), partition("x", "b")],
  }) fails :repeated_partition("x")

  expect check(Snapshot { ..two, partitions: [partition("x", "az")] }) fails :unknown_machine(
    _,
    "z",
  )
  expect check(Snapshot { ..two, partitions: [partition("x", "aba")] }) fails :repeated_machine(
    _,
    "a",
  )

  stray = Snapshot { ..two, queued: [job(1, 1), job(1, 1, in_partition: "X")] }
  expect check(stray) fails :unknown_partition(_, "X")
  expect check(Snapshot { ..stray, partitions: [x] }) fails :unknown_partition(_, "X")
}

test "a snapshot that can't be right is refused" {
  two = cluster_of("ab")
  expect check(cluster_of("aba")) fails :repeated_machine(_, "a")
  expect check(Snapshot { ..two, running: [running("bb", 1)] }) fails :repeated_machine(_, "b")
  expect check(Snapshot { ..two, running: [running("z", 1)] }) fails :unknown_machine(_, "z")

  too_many_processors = [running("ab", 9), running("b", 1, processors: 1)]
  expect check(Snapshot { ..two, running: too_many_processors }) fails :overloaded("b")
  too_much_memory = [running("a", 1, memory_mib: 8193)]
  expect check(Snapshot { ..two, running: too_much_memory }) fails :overloaded("a")
  too_many_gpus = List.filled(2, running("a", 1, processors: 1, gpus: 1))
  expect check(Snapshot { ..cluster_of("a", gpus: 1), running: too_many_gpus }) fails :overloaded(
    "a"
  )

  stray = [maintenance("z", 1, 2)]
  expect check(Snapshot { ..two, maintenance: stray }) fails :unknown_machine(_, "z")
  expect check(Snapshot { ..two, maintenance: [maintenance("a", 2, 2)] }) fails :ends_too_soon(_)

  last_second = Timestamp.parse("9999-12-31T23:59:59Z")
  expect check(Snapshot { ..two, taken_at: last_second }) fails :too_late
}
