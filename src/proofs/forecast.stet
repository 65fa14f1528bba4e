part of forecast

// Whether `after` uses `need` more than `before` on these machines during `span`, and else the
// same.
spec fn adds_use(
  before: [layout.Booking],
  after: [layout.Booking],
  machines: [Size],
  need: Room,
  span: Span,
) -> Bool {
  every machine: Size {
    every second: Int {
      is_added = machines.has(machine) and span.from <= second < span.until
      added = if is_added { need } else { timeline.no_room }
      layout.processors_used(after, machine, second)
          == layout.processors_used(before, machine, second) + added.processors
        and layout.memory_used(after, machine, second)
          == layout.memory_used(before, machine, second) + added.memory_mib
        and layout.gpus_used(after, machine, second)
          == layout.gpus_used(before, machine, second) + added.gpus
    }
  }
}

// If a machine has just the earlier running jobs, and no room for the one at `index`, then the
// snapshot overloads it.
proof fn no_room_is_a_flaw(
  cluster: Snapshot,
  index: Int,
  plan: Layout,
  at: Size,
  need: Room,
  span: Span,
) {
  require 0 <= index < cluster.running.size, at < cluster.machines.size

  spec job = cluster.running[index]
  spec machine = cluster.machines[at]
  spec earlier = cluster.running[..index]

  require has_machines(plan, cluster.machines), plan.closures.is_empty()
  require job.machines.has(machine.name)
  require need.processors == job.processors,
    need.memory_mib == job.memory_mib,
    need.gpus == job.gpus
  require span.from == rounded_down(cluster.taken_at),
    span.until == end_of_run(job, cluster.taken_at)
  require every second: Int {
    layout.processors_used(plan.bookings, at, second)
        == meaning.processors_running(earlier, cluster.taken_at, machine, second)
      and layout.memory_used(plan.bookings, at, second)
        == meaning.memory_running(earlier, cluster.taken_at, machine, second)
      and layout.gpus_used(plan.bookings, at, second)
        == meaning.gpus_running(earlier, cluster.taken_at, machine, second)
  }

  claim if meaning.is_sound_running(cluster) {
    plan.is_free(at, need, span.from, span.until - span.from)
  }
}

proof fn free_is_available(latest: Forecast, machine: Int, job: Request, start: Int) {
  spec cluster = latest.source
  spec need = Room {
    processors: u32(job.processors),
    memory_mib: u32(job.memory_mib),
    gpus: u32(job.gpus),
  }

  require latest.with_queue.layout().is_free(machine, need, start, job.minutes * 60)

  claim machine < cluster.machines.size
    and meaning.is_available(cluster, cluster.machines[machine], job, start)
}

pub proof fn start_is_available(latest: Forecast, job: Request, start: Int) {
  spec cluster = latest.source
  claim if latest.with_queue.could_start(job, start) { meaning.is_possible(cluster, job, start) }

  spec need = Room {
    processors: u32(job.processors),
    memory_mib: u32(job.memory_mib),
    gpus: u32(job.gpus),
  }

  prove every i, machine in cluster.machines {
    if latest.with_queue.layout().is_free(i, need, start, job.minutes * 60) {
      meaning.is_available(cluster, machine, job, start)
    }
  } by {
    free_is_available(latest, i, job, start)
  }
}
