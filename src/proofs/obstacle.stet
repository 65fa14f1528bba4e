part of obstacle

proof fn too_large_never_starts(latest: Forecast, job: Request, start: Int) {
  claim if latest.with_queue.could_start(job, start) { is_allowed(latest.source, job) }

  forecast.start_is_available(latest, job, start)
  prove every machine in latest.source.machines {
    if meaning.is_available(latest.source, machine, job, start) {
      meaning.is_large_enough(machine, job)
    }
  } by {
    prove meaning.processors_running(latest.source.running, latest.source.taken_at, machine, start)
      >= 0
  }
}

// Once maintenance is counted in, the job couldn't use a machine that's out of service anyway. So
// leaving those out doesn't change its start.
proof fn starts_in_service(
  latest: Forecast,
  machines: [Size],
  job: Request,
  earliest: Second,
  start: Second,
) {
  require latest.with_queue.is_first_start(job, earliest, start)
  require are_in_service(machines, latest, job, Span { from: earliest, until: start })

  spec plan = latest.with_maintenance
  claim plan.start_on(machines, job, need_of(job), earliest) == plan.start_of(job, earliest)

  prove every moment in earliest..=start {
    plan.could_start(job, moment)
      == plan.layout().could_start_on(machines, job, need_of(job), moment)
  } by {
    schedule.counts_only_allowed(
      plan.layout(),
      job,
      machines,
      need_of(job),
      moment,
      plan.capacities.size,
    )
  }

  queue_frees_nothing(latest, job, start)
}

proof fn queue_frees_nothing(latest: Forecast, job: Request, start: Int) {
  claim if latest.with_queue.could_start(job, start) {
    latest.with_maintenance.could_start(job, start)
  }

  prove every machine in 0..latest.with_queue.capacities.size {
    if latest.with_queue.layout().is_free(machine, need_of(job), start, job.minutes * 60) {
      latest.with_maintenance.layout().is_free(machine, need_of(job), start, job.minutes * 60)
    }
  }
}

proof fn placed_machines_are_large_enough(plan: Schedule, job: Request, place: Booking) {
  require place.grants(job), plan.layout().has_room_for(place)
  claim every machine in place.machines {
    machine < plan.capacities.size and plan.capacities[machine].holds(need_of(job))
  }
}

proof fn closures_could_hinder(latest: Forecast, machines: [Size], job: Request, wait: Span) {
  require are_in_service(machines, latest, job, wait)
  claim every named: Period {
    if named.end() > wait.from and closes_one_of(named, latest.with_maintenance, machines, job) {
      could_hinder(named, latest.source, job, wait)
    }
  }
}

// A job that needs only its GPUs starts no later than one that needs only no memory, so the two
// rules never both hold.
proof fn first_start_decides_gpus(
  plan: Schedule,
  machines: [Size],
  job: Request,
  from: Second,
  first: Second,
  until: Second,
) {
  require job.gpus > 0, from <= first, from <= until
  require first == end_of_time or plan.layout().could_start_on(machines, job, only_gpus(job), first)
  require every sooner in from..first {
    not plan.layout().could_start_on(machines, job, only_gpus(job), sooner)
  }

  spec waited = first - from - seconds_shut_out(plan, job, from, first)
  spec spared = until - first - seconds_shut_out(plan, job, first, until)

  claim is_half_for_gpus(plan, machines, job, from, until) == (waited >= spared)
  claim if waited >= spared { not is_mostly_for_memory(plan, machines, job, from, until) }

  prove every sooner in from..until {
    if plan.layout().could_start_on(machines, job, without_memory(job), sooner) {
      plan.layout().could_start_on(machines, job, only_gpus(job), sooner)
    }
  }
}
