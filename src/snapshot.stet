// The operator's file, which describes the cluster at one moment.
import json { Json }
import settings
import time { Timestamp }
import ./request { Amount, Gpus, Request }

const max_file_size = 64 << 20

pub data Machine { name: Text, processors: Amount, memory_mib: Amount, gpus: Gpus = 0 }

// The amounts are for each machine. `ends_at` is when its time limit runs out.
pub data RunningJob {
  machines: List<Text>,
  processors: Amount,
  memory_mib: Amount,
  gpus: Gpus = 0,
  ends_at: Timestamp,
}

// Researchers are shown this, so it has to fit in a reply and be safe on a terminal.
pub type MaintenanceName = Text
  where 1 <= it.size <= 100 and not it.chars.any(c => c.is_unsafe_to_print()),
    "must be 1 to 100 bytes of printable text"

// Without `machines` it's for the whole cluster, and without `until` it has no planned end.
pub data Maintenance {
  name: MaintenanceName,
  machines: List<Text>?,
  from: Timestamp,
  until: Timestamp?,
}

// A reply may have this five times, and has to fit in a datagram.
pub type PartitionName = Text
  where 1 <= it.size <= 24 and it.bytes.all(c => c.is_letter() or c.is_digit() or c is '-' | '_'),
    "must be 1 to 24 ASCII letters, digits, - or _"

// `suggest` says whether a job in another partition may be told to move to this one.
pub data Partition {
  name: PartitionName,
  machines: List<Text>,
  max_minutes: Amount? = none,
  suggest: Bool = true,
}

pub data Snapshot {
  taken_at: Timestamp,
  machines: List<Machine>,
  partitions: List<Partition> = [],
  running: List<RunningJob> = [],
  maintenance: List<Maintenance> = [],
  queued: List<Request> = [],  // The job with the highest priority is first.
}

pub Snapshot is Json

pub fn read(file: Path) -> Snapshot { settings.json_file<Snapshot>(file, max_file_size) }
