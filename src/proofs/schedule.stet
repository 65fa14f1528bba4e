part of schedule

spec fn is_index_of(
  line: Timeline,
  machine: Int,
  capacity: Room,
  bookings: [Booking],
  closures: [Closure],
) -> Bool {
  every second: Second {
    free = line.free_at(second)
    if is_closed(closures, machine, second) {
      free == no_room
    } else {
      free.processors == capacity.processors - processors_used(bookings, machine, second)
        and free.memory_mib == capacity.memory_mib - memory_used(bookings, machine, second)
        and free.gpus == capacity.gpus - gpus_used(bookings, machine, second)
    }
  }
}

// Whether none of these is empty, and they have just the seconds at which the machine is closed.
spec fn are_spans_of(spans: [Span], machine: Size, closures: [Closure]) -> Bool {
  (every span in spans { span.from < span.until }) and every second: Second {
    spans.any(span => span.has(second)) == is_closed(closures, machine, second)
  }
}

spec fn is_first_fit(line: Timeline, need: Room, length: Int, from: Second, fit: Second) -> Bool {
  fit >= from
    and (fit == end_of_time or line.fits(need, fit, length))
    and every start in from..fit { not line.fits(need, start, length) }
}

spec fn are_first_fits(
  lines: [Timeline],
  machines: [Size],
  need: Room,
  length: Int,
  from: Second,
  fits: [Second],
) -> Bool {
  fits.size == machines.size and every i, machine in machines {
    machine < lines.size and is_first_fit(lines[machine], need, length, from, fits[i])
  }
}

// Whether each machine has room throughout its gap, which begins no later than its fit.
spec fn are_in_gaps(
  lines: [Timeline],
  machines: [Size],
  need: Room,
  fits: [Second],
  gaps: [Span],
) -> Bool {
  gaps.size == machines.size and fits.size == machines.size and every i, machine in machines {
    machine < lines.size
      and gaps[i].from <= fits[i]
      and lines[machine].is_free_throughout(need, gaps[i])
  }
}

// Whether every start that the search has passed is ruled out, and its fits and gaps are up to
// date.
spec fn Schedule.is_search(
  self,
  search: Search,
  machines: [Size],
  job: Request,
  need: Room,
) -> Bool {
  search.start >= search.earliest
    and (every start in search.earliest..search.start {
      not @layout().could_start_on(machines, job, need, start)
    })
    and (search.start == end_of_time
      or (job.machines <= machines.size
        and are_first_fits(@timelines, machines, need, job.minutes * 60, search.start, search.fits)
        and are_in_gaps(@timelines, machines, need, search.fits, search.gaps)))
}

// Whether this is a search of the job's partition, that's up to date with the schedule.
spec fn Schedule.is_search_for(self, search: Search, job: Request, earliest: Int) -> Bool {
  search.earliest == earliest and @is_search(search, @machines_for(job), job, need_of(job))
}

// Whether a search has reached a start that would do, or found that there's none.
spec fn Schedule.has_found(
  self,
  search: Search,
  machines: [Size],
  job: Request,
  need: Room,
) -> Bool {
  @is_search(search, machines, job, need)
    and (search.start == end_of_time
      or (@layout().could_start_on(machines, job, need, search.start)
        and search.fits.count(fit => fit == search.start) >= job.machines))
}

// Whether the fit and the gap at this position are right for the machine.
spec fn Schedule.is_up_to_date(self, search: Search, at: Int, machine: Size, job: Request) -> Bool {
  0 <= at < min(search.fits.size, search.gaps.size)
    and machine < @timelines.size
    and is_first_fit(
      @timelines[machine],
      need_of(job),
      job.minutes * 60,
      search.start,
      search.fits[at],
    )
    and search.gaps[at].from <= search.fits[at]
    and @timelines[machine].is_free_throughout(need_of(job), search.gaps[at])
}

proof fn fits_if_free(schedule: Schedule, machine: Int, need: Room, start: Second, length: Int) {
  require 0 <= machine < schedule.timelines.size, need != no_room
  claim schedule.timelines[machine].fits(need, start, length)
    == schedule.layout().is_free(machine, need, start, length)
}

// Among the first `size` machines, the free ones that the job may use are those in the list.
pub proof fn counts_only_allowed(
  plan: Layout,
  job: Request,
  machines: [Size],
  need: Room,
  start: Int,
  size: Size,
) {
  require every machine in 0..size {
    if plan.is_free(machine, need, start, job.minutes * 60) {
      machines.has(machine) == plan.may_use(job, machine)
    }
  }

  require are_in_order(machines, size)
  claim range_list(0, size).count(machine => {
    plan.may_use(job, machine) and plan.is_free(machine, need, start, job.minutes * 60)
  }) == machines.count(machine => plan.is_free(machine, need, start, job.minutes * 60))

  decreases size

  if size > 0 {
    if machines.last() == size - 1 {
      counts_only_allowed(plan, job, machines[..machines.size - 1], need, start, size - 1)
    } else {
      counts_only_allowed(plan, job, machines, need, start, size - 1)
    }
  }
}

proof fn starts_on_its_own_machines(plan: Layout, job: Request, machines: [Size]) {
  claim if plan.are_machines_for(job, machines) {
    every start: Int {
      plan.could_start(job, start) == plan.could_start_on(machines, job, need_of(job), start)
    }
  }

  if plan.are_machines_for(job, machines) {
    prove every start: Int {
      plan.could_start(job, start) == plan.could_start_on(machines, job, need_of(job), start)
    } by {
      counts_only_allowed(plan, job, machines, need_of(job), start, plan.capacities.size)
    }
  }
}

proof fn enough_are_free(
  schedule: Schedule,
  job: Request,
  machines: [Size],
  need: Room,
  start: Second,
  fits: [Second],
) {
  require are_first_fits(schedule.timelines, machines, need, job.minutes * 60, start, fits)
  require need != no_room, start < end_of_time, fits.count(fit => fit <= start) >= job.machines
  claim schedule.layout().could_start_on(machines, job, need, start)

  prove every i, machine in machines {
    if fits[i] <= start {
      schedule.layout().is_free(machine, need, start, job.minutes * 60)
    }
  }
}

// A machine is only free at `start` if its first fit is no later.
proof fn too_few_are_free(
  schedule: Schedule,
  job: Request,
  machines: [Size],
  need: Room,
  from: Second,
  fits: [Second],
  start: Second,
) {
  require are_first_fits(schedule.timelines, machines, need, job.minutes * 60, from, fits)
  require need != no_room, from <= start, fits.count(fit => fit <= start) < job.machines
  claim not schedule.layout().could_start_on(machines, job, need, start)

  prove every i, machine in machines {
    if schedule.layout().is_free(machine, need, start, job.minutes * 60) { fits[i] <= start }
  } by {
    fits_if_free(schedule, machine, need, start, job.minutes * 60)
  }
}

proof fn booking_frees_nothing(
  before: Layout,
  added: Booking,
  after: Layout,
  machines: [Size],
  job: Request,
) {
  require after.bookings == before.bookings + [added]
  require after.capacities == before.capacities, after.closures == before.closures
  claim every start: Int {
    if after.could_start_on(machines, job, need_of(job), start) {
      before.could_start_on(machines, job, need_of(job), start)
    }
  }

  prove every start: Int {
    every machine in machines {
      if after.is_free(machine, need_of(job), start, job.minutes * 60) {
        before.is_free(machine, need_of(job), start, job.minutes * 60)
      }
    }
  }
}
