// The projected schedule: which jobs hold which machines, and when another job could start.
// Machines are known by their positions in the snapshot.
part proofs/schedule

import ./layout {
  Booking, Closure, Layout, are_closures_on, gpus_used, is_closed, is_replay, memory_used, need_of,
  overlaps, processors_used,
}
import ./partition { Partition, Partitions, are_in_order }
import ./request { Request }
import ./timeline { Room, Second, Span, Timeline, end_of_time, no_room }

pub type Schedule {
  pub readonly capacities: List<Room>,
  pub readonly partitions: Partitions,
  pub readonly bookings: List<Booking>,
  pub readonly closures: List<Closure>,
  timelines: List<Timeline>,
}
  // No machine ever uses more processors, memory or GPUs than it has.
  claim every machine, capacity in @capacities {
    every second: Second {
      processors_used(@bookings, machine, second) <= capacity.processors
        and memory_used(@bookings, machine, second) <= capacity.memory_mib
        and gpus_used(@bookings, machine, second) <= capacity.gpus
    }
  }
  claim every closure in @closures { closure.span.from < closure.span.until }
  claim every each in @partitions.all { are_in_order(each.machines, @capacities.size) }
  // The timelines are only an index, which says what the bookings and closures leave free.
  claim @timelines.size == @capacities.size
  claim every machine, line in @timelines {
    is_index_of(line, machine, @capacities[machine], @bookings, @closures)
  }

// How far the search for a job's start has got. Every start from `earliest` up to `start` is ruled
// out. For each machine that's searched, it has the first fit from then on, and the gap it's in.
type Search { earliest: ProofOnly<Second>, start: Second, fits: List<Second>, gaps: List<Span> }

pub spec fn Schedule.layout(self) -> Layout {
  Layout {
    capacities: @capacities,
    partitions: @partitions.all,
    bookings: @bookings,
    closures: @closures,
  }
}

pub spec fn Schedule.could_start(self, job: Request, start: Int) -> Bool {
  @layout().could_start(job, start)
}

// Whether `start` is the first, from `earliest` on, at which the job could start.
pub spec fn Schedule.is_first_start(self, job: Request, earliest: Int, start: Int) -> Bool {
  start >= earliest
    and (start == end_of_time or @could_start(job, start))
    and every sooner in earliest..start { not @could_start(job, sooner) }
}

pub fn Schedule.new(capacities: [Room], take partitions: Partitions) -> Schedule {
  proved require every each in partitions.all { are_in_order(each.machines, capacities.size) }
  claim result.capacities == capacities
    and result.partitions.all == partitions.all
    and result.bookings.is_empty()
    and result.closures.is_empty()

  Schedule {
    capacities,
    partitions,
    bookings: [],
    closures: [],
    timelines: capacities.map(room => Timeline.new(room)),
  }
}

// Copies one timeline at a time, so that a server with one core can answer questions in between.
pub fn Schedule.duplicate(self) -> Schedule {
  claim result.layout() == @layout()

  Schedule { ..self, timelines: @timelines.map(line => copy line) }
}

// Returns none if the job names a partition that there isn't.
pub fn Schedule.partition_of(self, job: Request) -> read Partition? {
  @partitions.all[try @partitions.find(job.partition)]
}

// The machines that the job may use, in order.
pub fn Schedule.machines_for(self, job: Request) -> [Size] {
  claim @layout().are_machines_for(job, result)

  if @partition_of(job) is some(own) and own.allows(job.minutes) { own.machines } else { [] }
}

// Says of each machine whether it's in the job's partition, and large enough for it.
pub fn Schedule.suitable_for(self, job: Request) -> List<Bool> {
  claim result.size == @capacities.size
  claim every machine, is_suitable in result { is_suitable == @layout().suits(job, machine) }

  var suitable = List.filled(@capacities.size, false)
  own = @partition_of(job) else return suitable
  for machine in own.machines { suitable[machine] = @capacities[machine].holds(need_of(job)) }

  suitable
}

// Counts from 1.
fn nth_earliest(starts: [Second], n: Int) -> Second {
  require 1 <= n <= starts.size
  claim starts.count(start => start < result) < n <= starts.count(start => start <= result)

  var in_order = copy starts
  in_order.sort_by_int(start => start)
  in_order[n - 1]
}

// The first moment, from `start` on, by which this many machines have had their fit. Often nearly
// all of them fit at `start`, so only the others are sorted.
fn next_chance(fits: [Second], start: Second, machines: Int) -> Second {
  require 1 <= machines <= fits.size
  proved require every fit in fits { fit >= start }
  claim result >= start
  claim fits.count(fit => fit < result) < machines <= fits.count(fit => fit <= result)

  later = fits.filter(fit => fit > start)
  missing = machines - (fits.size - later.size)
  if missing <= 0 { start } else { nth_earliest(later, missing) }
}

// Begins to search these machines for the job's start, if it took `need` on each.
fn Schedule.begin_search(
  self,
  machines: [Size],
  job: Request,
  need: Room,
  earliest: Second,
) -> Search {
  proved require are_in_order(machines, @capacities.size)
  claim result.earliest == earliest and @is_search(result, machines, job, need)

  if job.machines > machines.size {
    return Search { earliest: proof_only(earliest), start: end_of_time, fits: [], gaps: [] }
  }

  gaps = machines.map(machine => @timelines[machine].first_gap(need, earliest, job.minutes * 60))
  Search { earliest: proof_only(earliest), start: earliest, fits: gaps.map(gap => gap.from), gaps }
}

// Moves a search on to the job's start behind all that's booked, or to `end_of_time` if it has
// none.
fn Schedule.finish_search(
  self,
  take search: Search,
  machines: [Size],
  job: Request,
  need: Room,
) -> Search {
  proved require @is_search(search, machines, job, need)
  proved require need != no_room  // That's what keeps it off a machine that's closed.
  claim result.earliest == old search.earliest and @has_found(result, machines, job, need)

  if search.start == end_of_time { return search }
  length = job.minutes * 60
  earliest = search.earliest
  var start = search.start, fits = take search.fits, gaps = take search.gaps
  loop {
    decreases end_of_time - start

    // Each fit is its machine's first from `start` on.
    invariant start >= earliest and are_first_fits(@timelines, machines, need, length, start, fits)
    invariant are_in_gaps(@timelines, machines, need, fits, gaps)

    // Every earlier start has been ruled out.
    invariant every other in earliest..start {
      not @layout().could_start_on(machines, job, need, other)
    }

    // Too few machines are free before `next`. But by then, some of those may be taken again.
    next = next_chance(fits, start, job.machines)
    prove every other in start..next {
      not @layout().could_start_on(machines, job, need, other)
    } by {
      too_few_are_free(self, job, machines, need, start, fits, other)
    }

    prove if next == start and start < end_of_time {
      @layout().could_start_on(machines, job, need, start)
    } by {
      enough_are_free(self, job, machines, need, start, fits)
    }

    if next == start or next == end_of_time { return Search { earliest, start: next, fits, gaps } }
    start = next
    for at in 0..fits.size {
      invariant every i in 0..at {
        is_first_fit(@timelines[machines[i]], need, length, start, fits[i])
      }

      if fits[at] >= start { continue }

      // The start may move in many small steps, through which most machines keep the same gap.
      if start + length > gaps[at].until {
        gaps[at] = @timelines[machines[at]].first_gap(need, start, length)
      }

      fits[at] = max(gaps[at].from, start)
    }
  }
}

// The place at the start that was found, on the first of the `allowed` machines that are free then.
fn Schedule.place_at(self, found: Search, allowed: [Size], job: Request) -> Booking? {
  proved require are_in_order(allowed, @capacities.size)
  proved require @has_found(found, allowed, job, need_of(job))
  claim if @layout().are_machines_for(job, allowed) {
    @layout().is_first_place(job, found.earliest, result)
  }

  claim if result is some(place) {
    found.start < end_of_time
      and place.grants(job)
      and @layout().has_room_for(place)
      and every machine in place.machines { allowed.has(machine) }
  }

  // The job is never on a machine during any of that machine's maintenance.
  claim if result is some(place) {
    every closure in @closures { not overlaps(place, closure) }
  }

  proof starts_on_its_own_machines(@layout(), job, allowed)
  Search { start, fits, .. } = found
  if start == end_of_time { return none }
  var machines = List<Size>()
  for at, fit in fits {
    invariant machines.size == min(job.machines, fits[..at].count(each => each == start))
    invariant every chosen in machines {
      any i in 0..at { allowed[i] == chosen and fits[i] == start }
    }

    invariant every i in 0..at {
      if fits[i] == start and not machines.has(allowed[i]) {
        machines.size == job.machines and every chosen in machines { chosen < allowed[i] }
      }
    }

    if fit == start and machines.size < job.machines { machines.push(allowed[at]) }
  }

  prove every i, machine in allowed {
    @layout().is_free(machine, need_of(job), start, job.minutes * 60) == (fits[i] == start)
  } by {
    fits_if_free(self, machine, need_of(job), start, job.minutes * 60)
  }

  Booking {
    machines,
    need: need_of(job),
    span: Span { from: start, until: start + job.minutes * 60 },
  }
}

// Finds the job's earliest place among these machines, from `earliest` on, and doesn't book it.
// This only serves to name a period that's in the job's way.
pub fn Schedule.find_place(self, machines: [Size], job: Request, earliest: Second) -> Booking? {
  proved require are_in_order(machines, @capacities.size)

  begun = @begin_search(machines, job, need_of(job), earliest)
  @place_at(@finish_search(begun, machines, job, need_of(job)), machines, job)
}

// Returns `end_of_time` if the job would never start.
pub fn Schedule.start_of(self, job: Request, earliest: Second) -> Second {
  claim @is_first_start(job, earliest, result)
  claim never panics
  claim terminates

  proof starts_on_its_own_machines(@layout(), job, @machines_for(job))
  @start_on(@machines_for(job), job, need_of(job), earliest)
}

// The same, if the job's partition had just these machines, and the job took `need` on each.
pub fn Schedule.start_on(
  self,
  machines: [Size],
  job: Request,
  need: Room,
  earliest: Second,
) -> Second {
  proved require are_in_order(machines, @capacities.size), need != no_room
  claim result >= earliest
  claim result == end_of_time or @layout().could_start_on(machines, job, need, result)
  claim every sooner in earliest..result {
    not @layout().could_start_on(machines, job, need, sooner)
  }

  @finish_search(@begin_search(machines, job, need, earliest), machines, job, need).start
}

// Books a job that already has its machine and its time. Returns false if there's no room for it.
pub fn Schedule.try_book(edit self, machine: Size, need: Room, span: Span) -> Bool {
  require machine < @capacities.size, span.from < span.until, need.processors > 0
  claim result == (old self).layout().is_free(machine, need, span.from, span.until - span.from)
  claim @capacities == old @capacities and @closures == old @closures
  claim @partitions.all == old @partitions.all
  claim if result {
    @bookings == old @bookings + [Booking { machines: [machine], need, span }]
  } else {
    @bookings == old @bookings
  }

  length = span.until - span.from
  proof fits_if_free(self, machine, need, span.from, length)
  if @timelines[machine].first_fit(need, span.from, length) != span.from { return false }
  @book(Booking { machines: [machine], need, span })
  true
}

fn Schedule.book(edit self, take job: Booking) {
  proved require @layout().has_room_for(job)
  claim @bookings == old @bookings + [job] and @capacities == old @capacities
  claim @closures == old @closures and @partitions.all == old @partitions.all
  claim every machine, line in old @timelines {
    job.machines.has(machine) or identical(@timelines[machine], line)
  }

  spec lines = @timelines
  prove every machine in job.machines {
    lines[machine].fits(job.need, job.span.from, job.span.until - job.span.from)
  } by {
    fits_if_free(self, machine, job.need, job.span.from, job.span.until - job.span.from)
  }

  for done, machine in job.machines {
    invariant @timelines.size == lines.size
    invariant every i in 0..lines.size {
      if job.machines[..done].has(i) {
        is_index_of(@timelines[i], i, @capacities[i], @bookings + [job], @closures)
      } else {
        identical(@timelines[i], lines[i])
      }
    }

    @timelines[machine].reserve(job.need, job.span)
  }

  @bookings.push(job)
}

// This is backfilling: each job in turn takes the earliest gap that the jobs ahead of it have left.
// One that can never start holds nothing up.
pub fn Schedule.book_queue(edit self, queue: [Request], now: Second) {
  claim is_replay((old self).layout(), queue, now, @layout())

  // No job is moved once it has its place, and none is placed in maintenance.
  claim (old @bookings).is_prefix_of(@bookings) and @closures == old @closures
  claim every i in old @bookings.size..@bookings.size {
    every closure in @closures { not overlaps(@bookings[i], closure) }
  }

  first = queue.first() else return
  var search = @begin_search(@machines_for(first), first, need_of(first), now)
  for done, job in queue {
    // The jobs ahead have their places, and the search is that of the last of them.
    invariant is_replay((old self).layout(), queue[..done], now, @layout())
    invariant @is_search_for(search, queue[max(done - 1, 0)], now)

    // The jobs of an array share one search.
    if done > 0 and job != queue[done - 1] {
      search = @begin_search(@machines_for(job), job, need_of(job), now)
    }

    search = @book_next(search, job)
  }
}

// Books the job at its earliest place, if it has one. A copy of the job can't start any sooner, and
// finds only those machines changed, so it can go on with the search that's returned.
fn Schedule.book_next(edit self, take search: Search, job: Request) -> Search {
  proved require @is_search_for(search, job, search.earliest)
  claim @is_search_for(result, job, old search.earliest)
  claim (old self).layout().adds_job(job, old search.earliest, @layout())

  var found = @finish_search(search, @machines_for(job), job, need_of(job))
  place = @place_at(found, @machines_for(job), job) else return found
  spec before = self
  @book(place)
  proof booking_frees_nothing(before.layout(), place, @layout(), @machines_for(job), job)
  @refit(edit found, @machines_for(job), job, place.machines)
  found
}

// Brings a search of `machines` up to date, when those that are `taken` have changed.
fn Schedule.refit(self, edit search: Search, machines: [Size], job: Request, taken: [Size]) {
  proved require are_in_order(machines, @capacities.size),
    every machine in taken { machines.has(machine) }
  proved require search.fits.size == machines.size, search.gaps.size == machines.size
  proved require every at, machine in machines {
    taken.has(machine) or @is_up_to_date(search, at, machine, job)
  }

  claim search.earliest == old search.earliest and search.start == old search.start
  claim are_first_fits(
    @timelines,
    machines,
    need_of(job),
    job.minutes * 60,
    search.start,
    search.fits,
  )
  claim are_in_gaps(@timelines, machines, need_of(job), search.fits, search.gaps)

  for done, machine in taken {
    invariant every at, each in machines {
      (taken.has(each) and not taken[..done].has(each)) or @is_up_to_date(search, at, each, job)
    }

    at = machines.partition_point(each => each < machine)
    prove at < machines.size and machines[at] == machine
    search.gaps[at] = @timelines[machine].first_gap(need_of(job), search.start, job.minutes * 60)
    search.fits[at] = search.gaps[at].from
  }
}

// What's already booked stays, since a job may be running when its machine's maintenance begins.
pub fn Schedule.close(edit self, take closures: List<Closure>) {
  proved require @closures.is_empty(), are_closures_on(closures, @capacities.size)
  claim @closures == old closures and @capacities == old @capacities
  claim @bookings == old @bookings and @partitions.all == old @partitions.all

  // It's several times quicker to finish one machine's timeline before beginning the next.
  for machine, spans in spans_by_machine(closures, @capacities.size) {
    invariant @timelines.size == @capacities.size and every i, line in @timelines {
      is_index_of(
        line,
        i,
        @capacities[i],
        @bookings,
        if i < machine { closures } else { @closures },
      )
    }

    @timelines[machine].close_all(spans)
  }

  @closures = closures
}

// For each machine, the spans in which it's closed.
fn spans_by_machine(closures: [Closure], cluster_size: Size) -> List<List<Span>> {
  proved require are_closures_on(closures, cluster_size)
  claim result.size == cluster_size
  claim every machine, spans in result { are_spans_of(spans, machine, closures) }

  var all = List.filled(cluster_size, List<Span>())
  for gathered, closure in closures {
    invariant all.size == cluster_size
      and every i, spans in all { are_spans_of(spans, i, closures[..gathered]) }

    for done, machine in closure.machines {
      invariant all.size == cluster_size and every i, spans in all {
        are_spans_of(spans, i, closures[..gathered + Int(closure.machines[..done].has(i))])
      }

      all[machine].push(closure.span)
    }
  }

  all
}
