// Writes a test's cluster as the scheduler's export would. The builders in clusters.tests count
// from minute 0, which in a file is 08:00 on 2030-03-01. The members are spelled out here, and not
// taken from Snapshot, so that the tests notice if the server stops reading the documented format.
import json { Json, RawJson, Writer }
import time { Timestamp }
import ./request { Gpus, Request }
import ./snapshot { Machine, Maintenance, Partition, RunningJob, Snapshot }

pub fn at(clock: Str) -> Timestamp {
  Timestamp.parse("2030-03-01T{clock}:00Z") catch _ { panic("{clock} isn't a time of day") }
}

pub fn after(length: Duration) -> Timestamp { Timestamp.of(at("08:00").moment() + length) }

pub fn file_of(cluster: Snapshot) -> Text { finish_file(json.object(), cluster) }

// The same, but with one member given as JSON, for what a Snapshot can't hold.
pub fn file_with(cluster: Snapshot, member: Str, value: Str) -> Text {
  finish_file(json.object().raw(member, value), cluster)  // A name keeps its first value.
}

fn finish_file(take begun: Writer, cluster: Snapshot) -> Text {
  var file = begun.put("taken_at", dated(cluster.taken_at))
  for (name, items) in [
    ("machines", cluster.machines.map(machine_json)),
    ("partitions", cluster.partitions.map(partition_json)),
    ("running", cluster.running.map(running_json)),
    ("maintenance", cluster.maintenance.map(maintenance_json)),
    ("queued", cluster.queued.map(queued_json)),
  ] {
    if not items.is_empty() { file = file.json_list(name, items) }
  }

  file.finish()
}

fn dated(stamp: Timestamp) -> Timestamp { after(stamp.moment() - Moment.epoch()) }

fn amounts(processors: Int, memory_mib: Int, gpus: Gpus) -> Writer {
  object = json.object().put("processors", processors).put("memory_mib", memory_mib)
  if gpus > 0 { object.put("gpus", gpus) } else { object }
}

fn machine_json(machine: Machine) -> RawJson {
  amounts(machine.processors, machine.memory_mib, machine.gpus)
    .put("name", machine.name)
    .finish_raw()
}

fn partition_json(listed: Partition) -> RawJson {
  var object = json.object().text("name", listed.name).put("machines", listed.machines)
  if listed.max_minutes is some(limit) { object = object.int("max_minutes", limit) }
  if not listed.suggest { object = object.put("suggest", false) }
  object.finish_raw()
}

fn running_json(job: RunningJob) -> RawJson {
  amounts(job.processors, job.memory_mib, job.gpus)
    .put("machines", job.machines)
    .put("ends_at", dated(job.ends_at))
    .finish_raw()
}

fn maintenance_json(period: Maintenance) -> RawJson {
  var object = json.object().text("name", period.name).put("from", dated(period.from))
  if period.until is some(until) { object = object.put("until", dated(until)) }
  if period.machines is some(names) { object = object.put("machines", names) }
  object.finish_raw()
}

fn queued_json(job: Request) -> RawJson {
  var object = amounts(job.processors, job.memory_mib, job.gpus)
    .int("machines", job.machines)
    .int("minutes", job.minutes)
  if job.partition is some(name) { object = object.put("partition", name) }
  object.finish_raw()
}
