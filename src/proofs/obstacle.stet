part of obstacle

proof fn too_large_never_starts(latest: Forecast, job: Request, start: Int) {
  claim if latest.with_queue.could_start(job, start) {
    latest.source.machines.count(machine => is_suitable(latest.source, job, machine))
        >= job.machines
      and not meaning.is_too_long(latest.source, job)
  }

  forecast.start_is_available(latest, job, start)
  prove every machine in latest.source.machines {
    if meaning.is_available(latest.source, machine, job, start) {
      meaning.is_large_enough(machine, job)
    }
  } by {
    prove meaning.processors_running(latest.source.running, latest.source.taken_at, machine, start)
      >= 0
  }
}

proof fn placed_machines_are_suitable(plan: Schedule, job: Request, earliest: Int, place: Booking) {
  require plan.layout().is_first_place(job, earliest, place)
  claim every machine in place.machines { plan.layout().suits(job, machine) }

  prove every machine in place.machines {
    schedule.processors_used(plan.bookings, machine, place.span.from) >= 0
      and schedule.memory_used(plan.bookings, machine, place.span.from) >= 0
  }
}

proof fn closure_could_hinder(
  latest: Forecast,
  closure: Closure,
  job: Request,
  earliest: Int,
  named: Period,
) {
  spec plan = latest.with_maintenance

  require any each in plan.closures { each == closure }
  require any machine in closure.machines { plan.layout().suits(job, machine) }

  require named.name == closure.name
  require closure.span.until
    == if named.until is some(until) { meaning.rounded_down(until) } else { end_of_time }

  claim if closure.span.until > earliest { could_hinder(named, latest.source, job, earliest) }
}
