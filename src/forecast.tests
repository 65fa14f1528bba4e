import time { Timestamp }
import ./clusters { cluster_of, job, running }
import ./request { Request }

// In seconds after the snapshot.
fn start_on(cluster: Snapshot, proposed: Request) -> Second? {
  replay(cluster).with_running.find_place(proposed, 0)?.span.from
}

test "a running job holds its share of each machine until its limit" {
  cluster = Snapshot { ..cluster_of("abc"), running: [running("ab", until: 10, processors: 6)] }
  expect start_on(cluster, job(3, 60, processors: 2)) == 0
  expect start_on(cluster, job(2, 60, processors: 3)) == 600
}

test "a job that's past its limit is given one more minute" {
  cluster = Snapshot { ..cluster_of("a"), running: [running("a", until: each(-5, 0))] }
  expect start_on(cluster, job(1, 1)) == 60
}

test "an end that's partway through a second is rounded up" {
  ends_at = Timestamp.parse("1970-01-01T00:00:07.2Z")
  cluster = Snapshot { ..cluster_of("a"), running: [RunningJob { ..running("a", 0), ends_at }] }
  expect start_on(cluster, job(1, 1)) == 8
}

test "a snapshot that can't be right is refused" {
  two = cluster_of("ab")
  expect replay(cluster_of("aba")) fails :repeated_machine(_, "a")
  expect replay(Snapshot { ..two, running: [running("bb", 1)] }) fails :repeated_machine(_, "b")
  expect replay(Snapshot { ..two, running: [running("z", 1)] }) fails :unknown_machine(_, "z")
  expect replay(Snapshot {
    ..two,
    running: [running("ab", 9), running("b", 1, processors: 1)],
  }) fails :overloaded("b")

  expect replay(Snapshot { ..two, running: [running("a", 1, memory_mib: 8001)] }) fails :overloaded(
    "a"
  )
  expect replay(Snapshot {
    ..two,
    taken_at: Timestamp.parse("9999-12-31T23:59:59Z"),
  }) fails :too_late
}
