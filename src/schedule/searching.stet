// Finds when a job could start. Every search is begun by `begin_search`, and finished by
// `finish_search`.
part of schedule

// How far the search for a job's start has got. Every start from `earliest` up to `start` is ruled
// out. For each machine that's searched, it has the first fit from then on, and the gap it's in.
type Search { earliest: ProofOnly<Second>, start: Second, fits: List<Second>, gaps: List<Span> }

// Returns `end_of_time` if the job would never start.
pub fn Schedule.start_of(self, job: Request, earliest: Second) -> Second {
  claim @is_first_start(job, earliest, result)
  claim never panics
  claim terminates

  proof starts_on_its_own_machines(@layout(), job, @machines_for(job))
  @start_on(@machines_for(job), job, need_of(job), earliest)
}

// The same, if the job's partition had just these machines, and the job took `need` on each.
pub fn Schedule.start_on(
  self,
  machines: [Size],
  job: Request,
  need: Room,
  earliest: Second,
) -> Second {
  proved require are_in_order(machines, @capacities.size), need != no_room
  claim result >= earliest
  claim result == end_of_time or @layout().could_start_on(machines, job, need, result)
  claim every sooner in earliest..result {
    not @layout().could_start_on(machines, job, need, sooner)
  }

  @finish_search(@begin_search(machines, job, need, earliest), machines, job, need).start
}

// Finds the job's earliest place among these machines, from `earliest` on, and doesn't book it.
// This only serves to name a period that's in the job's way.
pub fn Schedule.find_place(self, machines: [Size], job: Request, earliest: Second) -> Booking? {
  proved require are_in_order(machines, @capacities.size)

  begun = @begin_search(machines, job, need_of(job), earliest)
  @place_at(@finish_search(begun, machines, job, need_of(job)), machines, job)
}

// Begins to search these machines for the job's start, if it took `need` on each.
fn Schedule.begin_search(
  self,
  machines: [Size],
  job: Request,
  need: Room,
  earliest: Second,
) -> Search {
  proved require are_in_order(machines, @capacities.size)
  claim result.earliest == earliest and @is_search(result, machines, job, need)

  if job.machines > machines.size {
    return Search { earliest: proof_only(earliest), start: end_of_time, fits: [], gaps: [] }
  }

  gaps = machines.map(machine => @timelines[machine].first_gap(need, earliest, job.minutes * 60))
  Search { earliest: proof_only(earliest), start: earliest, fits: gaps.map(gap => gap.from), gaps }
}

// Moves a search on to the job's start behind all that's booked, or to `end_of_time` if it has
// none.
fn Schedule.finish_search(
  self,
  take search: Search,
  machines: [Size],
  job: Request,
  need: Room,
) -> Search {
  proved require @is_search(search, machines, job, need)
  proved require need != no_room  // That's what keeps it off a machine that's closed.
  claim result.earliest == old search.earliest and @has_found(result, machines, job, need)

  if search.start == end_of_time { return search }
  length = job.minutes * 60
  earliest = search.earliest
  var start = search.start, fits = take search.fits, gaps = take search.gaps
  loop {
    decreases end_of_time - start

    // Each fit is its machine's first from `start` on.
    invariant start >= earliest and are_first_fits(@timelines, machines, need, length, start, fits)
    invariant are_in_gaps(@timelines, machines, need, fits, gaps)

    // Every earlier start has been ruled out.
    invariant every other in earliest..start {
      not @layout().could_start_on(machines, job, need, other)
    }

    // Too few machines are free before `next`. But by then, some of those may be taken again.
    next = next_chance(fits, start, job.machines)
    prove every other in start..next {
      not @layout().could_start_on(machines, job, need, other)
    } by {
      too_few_are_free(self, job, machines, need, start, fits, other)
    }

    prove if next == start and start < end_of_time {
      @layout().could_start_on(machines, job, need, start)
    } by {
      enough_are_free(self, job, machines, need, start, fits)
    }

    if next == start or next == end_of_time { return Search { earliest, start: next, fits, gaps } }
    start = next
    for at in 0..fits.size {
      invariant every i in 0..at {
        is_first_fit(@timelines[machines[i]], need, length, start, fits[i])
      }

      if fits[at] >= start { continue }

      // The start may move in many small steps, through which most machines keep the same gap.
      if start + length > gaps[at].until {
        gaps[at] = @timelines[machines[at]].first_gap(need, start, length)
      }

      fits[at] = max(gaps[at].from, start)
    }
  }
}

// The first moment, from `start` on, by which this many machines have had their fit. Often nearly
// all of them fit at `start`, so only the others are sorted.
fn next_chance(fits: [Second], start: Second, machines: Int) -> Second {
  require 1 <= machines <= fits.size
  proved require every fit in fits { fit >= start }
  claim result >= start
  claim fits.count(fit => fit < result) < machines <= fits.count(fit => fit <= result)

  later = fits.filter(fit => fit > start)
  missing = machines - (fits.size - later.size)
  if missing <= 0 { start } else { nth_earliest(later, missing) }
}

// Counts from 1.
fn nth_earliest(starts: [Second], n: Int) -> Second {
  require 1 <= n <= starts.size
  claim starts.count(start => start < result) < n <= starts.count(start => start <= result)

  var in_order = copy starts
  in_order.sort_by_int(start => start)
  in_order[n - 1]
}

// The place at the start that was found, on the first of the `allowed` machines that are free then.
fn Schedule.place_at(self, found: Search, allowed: [Size], job: Request) -> Booking? {
  proved require are_in_order(allowed, @capacities.size)
  proved require @has_found(found, allowed, job, need_of(job))
  claim if @layout().are_machines_for(job, allowed) {
    @layout().is_first_place(job, found.earliest, result)
  }

  claim if result is some(place) {
    found.start < end_of_time
      and place.grants(job)
      and @layout().has_room_for(place)
      and every machine in place.machines { allowed.has(machine) }
  }

  // The job is never on a machine during any of that machine's maintenance.
  claim if result is some(place) {
    every closure in @closures { not overlaps(place, closure) }
  }

  proof starts_on_its_own_machines(@layout(), job, allowed)
  Search { start, fits, .. } = found
  if start == end_of_time { return none }
  var machines = List<Size>()
  for at, fit in fits {
    invariant machines.size == min(job.machines, fits[..at].count(each => each == start))
    invariant every chosen in machines {
      any i in 0..at { allowed[i] == chosen and fits[i] == start }
    }

    invariant every i in 0..at {
      if fits[i] == start and not machines.has(allowed[i]) {
        machines.size == job.machines and every chosen in machines { chosen < allowed[i] }
      }
    }

    if fit == start and machines.size < job.machines { machines.push(allowed[at]) }
  }

  prove every i, machine in allowed {
    @layout().is_free(machine, need_of(job), start, job.minutes * 60) == (fits[i] == start)
  } by {
    fits_if_free(self, machine, need_of(job), start, job.minutes * 60)
  }

  Booking {
    machines,
    need: need_of(job),
    span: Span { from: start, until: start + job.minutes * 60 },
  }
}
