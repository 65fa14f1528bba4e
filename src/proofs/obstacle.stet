part of obstacle

proof fn too_large_never_starts(latest: Forecast, job: Request, start: Int) {
  claim if latest.with_queue.could_start(job, start) {
    latest.source.machines.count(machine => is_suitable(latest.source, job, machine))
        >= job.machines
      and not meaning.is_too_long(latest.source, job)
  }

  forecast.start_is_available(latest, job, start)
  prove every machine in latest.source.machines {
    if meaning.is_available(latest.source, machine, job, start) {
      meaning.is_large_enough(machine, job)
    }
  } by {
    prove meaning.processors_running(latest.source.running, latest.source.taken_at, machine, start)
      >= 0
  }
}

proof fn placed_machines_are_suitable(plan: Schedule, job: Request, earliest: Int, place: Booking) {
  require plan.layout().is_first_place(job, earliest, place)
  claim every machine in place.machines { plan.layout().suits(job, machine) }

  prove every machine in place.machines {
    schedule.processors_used(plan.bookings, machine, place.span.from) >= 0
      and schedule.memory_used(plan.bookings, machine, place.span.from) >= 0
  }
}

proof fn closure_could_hinder(
  latest: Forecast,
  closure: Closure,
  job: Request,
  earliest: Int,
  named: Period,
) {
  spec plan = latest.with_maintenance

  require any each in plan.closures { each == closure }
  require any machine in closure.machines { plan.layout().suits(job, machine) }

  require named.name == closure.name
  require closure.span.until
    == if named.until is some(until) { meaning.rounded_down(until) } else { end_of_time }

  claim if closure.span.until > earliest { could_hinder(named, latest.source, job, earliest) }
}

// A job that needs only its GPUs starts no later than one that needs only no memory, so the two
// rules never both hold.
proof fn first_start_decides_gpus(
  plan: Schedule,
  job: Request,
  from: Second,
  first: Second,
  until: Second,
) {
  require job.gpus > 0, from <= first, from <= until
  require until == end_of_time or plan.could_start(job, until)
  require first == end_of_time or plan.could_start_with_only_gpus(job, first)
  require every sooner in from..first { not plan.could_start_with_only_gpus(job, sooner) }

  spec waited = first - from - seconds_shut_out(plan, job, from, first)
  spec spared = until - first - seconds_shut_out(plan, job, first, until)

  claim is_half_for_gpus(plan, job, from, until) == (waited >= spared)
  claim if waited >= spared { not is_mostly_for_memory(plan, job, from, until) }

  prove every sooner in from..until {
    if plan.could_start_without_memory(job, sooner) { plan.could_start_with_only_gpus(job, sooner) }
  }

  prove every later in first..=until {
    later - from - seconds_shut_out(plan, job, from, later) >= waited
      and until - later - seconds_shut_out(plan, job, later, until) <= spared
  } by {
    shutout.seconds_add_up(plan, job, from, first, later)
  }
}
