// Gives running and queued jobs their places.
part of schedule

// Books a job that already has its machine and its time. Returns false if there's no room for it.
pub fn Schedule.try_book(edit self, machine: Size, need: Room, span: Span) -> Bool {
  require machine < @capacities.size, span.from < span.until, need.processors > 0
  claim result == (old self).layout().is_free(machine, need, span.from, span.until - span.from)
  claim @capacities == old @capacities and @closures == old @closures
  claim @partitions.all == old @partitions.all
  claim if result {
    @bookings == old @bookings + [Booking { machines: [machine], need, span }]
  } else {
    @bookings == old @bookings
  }

  length = span.until - span.from
  proof fits_if_free(self, machine, need, span.from, length)
  if @timelines[machine].first_fit(need, span.from, length) != span.from { return false }
  @book(Booking { machines: [machine], need, span })
  true
}

// This is backfilling: each job in turn takes the earliest gap that the jobs ahead of it have left.
// One that can never start holds nothing up.
pub fn Schedule.book_queue(edit self, queue: [Request], now: Second) {
  claim is_replay((old self).layout(), queue, now, @layout())

  // No job is moved once it has its place, and none is placed in maintenance.
  claim (old @bookings).is_prefix_of(@bookings) and @closures == old @closures
  claim every i in old @bookings.size..@bookings.size {
    every closure in @closures { not overlaps(@bookings[i], closure) }
  }

  first = queue.first() else return
  var search = @begin_search(@machines_for(first), first, need_of(first), now)
  for done, job in queue {
    // The jobs ahead have their places, and the search is that of the last of them.
    invariant is_replay((old self).layout(), queue[..done], now, @layout())
    invariant @is_search_for(search, queue[max(done - 1, 0)], now)

    // The jobs of an array share one search.
    if done > 0 and job != queue[done - 1] {
      search = @begin_search(@machines_for(job), job, need_of(job), now)
    }

    search = @book_next(search, job)
  }
}

// Books the job at its earliest place, if it has one. A copy of the job can't start any sooner, and
// finds only those machines changed, so it can go on with the search that's returned.
fn Schedule.book_next(edit self, take search: Search, job: Request) -> Search {
  proved require @is_search_for(search, job, search.earliest)
  claim @is_search_for(result, job, old search.earliest)
  claim (old self).layout().adds_job(job, old search.earliest, @layout())

  var found = @finish_search(search, @machines_for(job), job, need_of(job))
  place = @place_at(found, @machines_for(job), job) else return found
  spec before = self
  @book(place)
  proof booking_frees_nothing(before.layout(), place, @layout(), @machines_for(job), job)
  @refit(edit found, @machines_for(job), job, place.machines)
  found
}

// Brings a search of `machines` up to date, when those that are `taken` have changed.
fn Schedule.refit(self, edit search: Search, machines: [Size], job: Request, taken: [Size]) {
  proved require are_in_order(machines, @capacities.size),
    every machine in taken { machines.has(machine) }
  proved require search.fits.size == machines.size, search.gaps.size == machines.size
  proved require every at, machine in machines {
    taken.has(machine) or @is_up_to_date(search, at, machine, job)
  }

  claim search.earliest == old search.earliest and search.start == old search.start
  claim are_first_fits(
    @timelines,
    machines,
    need_of(job),
    job.minutes * 60,
    search.start,
    search.fits,
  )
  claim are_in_gaps(@timelines, machines, need_of(job), search.fits, search.gaps)

  for done, machine in taken {
    invariant every at, each in machines {
      (taken.has(each) and not taken[..done].has(each)) or @is_up_to_date(search, at, each, job)
    }

    at = machines.partition_point(each => each < machine)
    prove at < machines.size and machines[at] == machine
    search.gaps[at] = @timelines[machine].first_gap(need_of(job), search.start, job.minutes * 60)
    search.fits[at] = search.gaps[at].from
  }
}

fn Schedule.book(edit self, take job: Booking) {
  proved require @layout().has_room_for(job)
  claim @bookings == old @bookings + [job] and @capacities == old @capacities
  claim @closures == old @closures and @partitions.all == old @partitions.all
  claim every machine, line in old @timelines {
    job.machines.has(machine) or identical(@timelines[machine], line)
  }

  spec lines = @timelines
  prove every machine in job.machines {
    lines[machine].fits(job.need, job.span.from, job.span.until - job.span.from)
  } by {
    fits_if_free(self, machine, job.need, job.span.from, job.span.until - job.span.from)
  }

  for done, machine in job.machines {
    invariant @timelines.size == lines.size
    invariant every i in 0..lines.size {
      if job.machines[..done].has(i) {
        is_index_of(@timelines[i], i, @capacities[i], @bookings + [job], @closures)
      } else {
        identical(@timelines[i], lines[i])
      }
    }

    @timelines[machine].reserve(job.need, job.span)
  }

  @bookings.push(job)
}
