// Builds small snapshots for tests. Times are in minutes after the snapshot.
import time { Timestamp }
import ./request { Amount, Gpus, Request }
import ./snapshot { Machine, Maintenance, Partition, RunningJob, Snapshot }

pub const hour = 60

pub fn second(n: Int) -> Timestamp { Timestamp.of(Moment.from_seconds(n)) }

pub fn minute(n: Int) -> Timestamp { second(n * 60) }

// Each letter names a machine, which has 8 processors, 8,192 MiB and this many GPUs.
pub fn cluster_of(letters: Str, gpus: Gpus = 0) -> Snapshot {
  machines = names(letters).map(name => Machine { name, processors: 8, memory_mib: 8192, gpus })
  Snapshot { taken_at: minute(0), machines }
}

// The same cluster, in a snapshot that's taken this long after minute 0.
pub fn taken(offset: Duration, cluster: Snapshot) -> Snapshot {
  Snapshot { ..cluster, taken_at: Timestamp.of(Moment.epoch() + offset) }
}

pub fn names(letters: Str) -> List<Text> { letters.char_list().map(letter => "{letter}") }

pub fn partition(name: Str, letters: Str, max_minutes: Amount? = none) -> Partition {
  Partition { name, machines: names(letters), max_minutes }
}

pub fn running(
  letters: Str,
  until: Int,
  processors: Amount = 8,
  memory_mib: Amount = 1024,
  gpus: Gpus = 0,
) -> RunningJob {
  RunningJob { machines: names(letters), processors, memory_mib, gpus, ends_at: minute(until) }
}

// Maintenance for the whole cluster.
pub fn shutdown(from: Int, until: Int?, name: Str = "power work") -> Maintenance {
  Maintenance { name, machines: none, from: minute(from), until: until.map(minute) }
}

pub fn maintenance(letters: Str, from: Int, until: Int?, name: Text? = none) -> Maintenance {
  Maintenance { ..shutdown(from, until, name else "work on {letters}"), machines: names(letters) }
}

pub fn job(
  machines: Amount,
  minutes: Amount,
  processors: Amount = 8,
  memory_mib: Amount = 1024,
  gpus: Gpus = 0,
  in_partition: Text? = none,
) -> Request {
  Request { machines, processors, memory_mib, minutes, gpus, partition: in_partition }
}
