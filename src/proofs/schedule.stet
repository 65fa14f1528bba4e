part of schedule

spec fn is_index_of(
  line: Timeline,
  machine: Int,
  capacity: Room,
  bookings: [Booking],
  closures: [Closure],
) -> Bool {
  every second: Second {
    free = line.free_at(second)
    if is_closed(closures, machine, second) {
      free == no_room
    } else {
      free.processors == capacity.processors - processors_used(bookings, machine, second)
        and free.memory_mib == capacity.memory_mib - memory_used(bookings, machine, second)
        and free.gpus == capacity.gpus - gpus_used(bookings, machine, second)
    }
  }
}

spec fn is_first_fit(line: Timeline, need: Room, length: Int, from: Second, fit: Second) -> Bool {
  fit >= from
    and (fit == end_of_time or line.fits(need, fit, length))
    and every start in from..fit { not line.fits(need, start, length) }
}

spec fn are_first_fits(
  lines: [Timeline],
  need: Room,
  length: Int,
  from: Second,
  fits: [Second],
) -> Bool {
  fits.size == lines.size
    and every i in 0..fits.size { is_first_fit(lines[i], need, length, from, fits[i]) }
}

// Whether each machine has room throughout its gap, which begins no later than its fit.
spec fn are_in_gaps(lines: [Timeline], need: Room, fits: [Second], gaps: [Span]) -> Bool {
  gaps.size == lines.size and fits.size == lines.size and every i, gap in gaps {
    gap.from <= fits[i] and lines[i].is_free_throughout(need, gap)
  }
}

proof fn fits_if_free(schedule: Schedule, machine: Int, need: Room, start: Second, length: Int) {
  require 0 <= machine < schedule.timelines.size, need != no_room
  claim schedule.timelines[machine].fits(need, start, length)
    == schedule.layout().is_free(machine, need, start, length)
}

// A machine is only free at `start` if its first fit is no later.
proof fn too_few_are_free(
  schedule: Schedule,
  job: Request,
  need: Room,
  from: Second,
  fits: [Second],
  start: Second,
) {
  require are_first_fits(schedule.timelines, need, job.minutes * 60, from, fits)
  require need != no_room, from <= start, fits.count(fit => fit <= start) < job.machines
  claim not schedule.layout().could_start_with(job, need, start)

  prove every machine in 0..fits.size {
    if schedule.layout().is_free(machine, need, start, job.minutes * 60) { fits[machine] <= start }
  } by {
    fits_if_free(schedule, machine, need, start, job.minutes * 60)
  }
}
