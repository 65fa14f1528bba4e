// The operator's file, which describes the cluster at one moment.
import json { Json }
import settings
import time { Timestamp }
import ./request { Amount }

const max_file_size = 64 << 20

pub data Machine { name: Text, processors: Amount, memory_mib: Amount }
pub data Snapshot { taken_at: Timestamp, machines: List<Machine> }

pub Snapshot is Json

pub fn read(file: Path) -> Snapshot { settings.json_file<Snapshot>(file, max_file_size) }
