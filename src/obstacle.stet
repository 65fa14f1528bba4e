// Says what a job mainly waits for. It's tried against the running jobs alone, then with the
// maintenance too, and then with the queue. Whichever adds most to its wait is the obstacle. But of
// the time that the queue adds, any at which maintenance shuts the job out counts for maintenance.
// Only the machines in the job's partition count.
part proofs/obstacle

import json { Json }
import time { Timestamp }
import ./forecast { Forecast }
import ./meaning { is_suitable }
import ./request { Amount, Request }
import ./schedule { Booking, Closure, Schedule }
import ./shutout { seconds_shut_out }
import ./snapshot { MaintenanceName, Snapshot }
import ./timeline { Second, Span, end_of_time, timestamp_of }

pub type Obstacle =
  | too_large(TooLarge)
  | too_long(TooLong)
  | running_jobs(Shortage)
  | maintenance(Period)
  | queued_jobs(Shortage)

pub data TooLarge { machines_large_enough: Size, partition: Text? = none }
pub data TooLong { partition: Text, max_minutes: Amount }
pub data Shortage { short_of: Resource }
pub type Resource = processors | memory | gpus
pub data Period { name: MaintenanceName, until: Timestamp? }

pub Obstacle is Json { tag = :member("type") }

// Whether needing no memory would let the job start within this part of its wait, and spare it more
// than half of the seconds there at which maintenance doesn't shut it out.
spec fn is_mostly_for_memory(plan: Schedule, job: Request, from: Int, until: Int) -> Bool {
  any sooner in from..until {
    plan.could_start_without_memory(job, sooner)
      and 2 * (until - sooner - seconds_shut_out(plan, job, sooner, until))
        > until - from - seconds_shut_out(plan, job, from, until)
  }
}

// Whether a job with GPUs, if it needed nothing else, would still wait through at least half of the
// seconds in this part of its wait at which maintenance doesn't shut it out.
spec fn is_half_for_gpus(plan: Schedule, job: Request, from: Int, until: Int) -> Bool {
  job.gpus > 0 and every sooner in from..until {
    if plan.could_start_with_only_gpus(job, sooner) {
      2 * (sooner - from - seconds_shut_out(plan, job, from, sooner))
        >= until - from - seconds_shut_out(plan, job, from, until)
    }
  }
}

// Whether GPUs and memory are each named just when this part of the wait calls for it.
spec fn explains(cause: Shortage, plan: Schedule, job: Request, from: Int, until: Int) -> Bool {
  (cause.short_of == :gpus) == is_half_for_gpus(plan, job, from, until)
    and (cause.short_of == :memory) == is_mostly_for_memory(plan, job, from, until)
}

// Whether this is one of the snapshot's periods, with its own name and end, that's on a machine
// that suits the job and isn't over by `earliest`.
spec fn could_hinder(named: Period, cluster: Snapshot, job: Request, earliest: Int) -> Bool {
  end = if named.until is some(until) { meaning.rounded_down(until) } else { end_of_time }
  end > earliest and any period in cluster.maintenance {
    period.name == named.name
      and meaning.end_of_period(period) == end
      and any machine in cluster.machines {
        meaning.covers(period, machine) and is_suitable(cluster, job, machine)
      }
  }
}

// Whether a period with this name and end closes a machine that suits the job, and that isn't out
// of service for all of its wait.
spec fn is_on_machine_in_service(
  named: Period,
  cluster: Snapshot,
  job: Request,
  earliest: Int,
  start: Int,
) -> Bool {
  end = if named.until is some(until) { meaning.rounded_down(until) } else { end_of_time }
  any period in cluster.maintenance {
    period.name == named.name
      and meaning.end_of_period(period) == end
      and any machine in cluster.machines {
        meaning.covers(period, machine)
          and is_suitable(cluster, job, machine)
          and not meaning.is_out_of_service(cluster, machine, earliest, start)
      }
  }
}

// Whether this is the name of the job's partition, or none if the snapshot has no partitions.
spec fn is_name_of(name: Text?, cluster: Snapshot, job: Request) -> Bool {
  if cluster.partitions.is_empty() { return name is none }
  any i, listed in cluster.partitions {
    meaning.is_chosen(listed, i, job.partition) and name == listed.name
  }
}

spec fn is_limit_of(limit: TooLong, cluster: Snapshot, job: Request) -> Bool {
  any i, listed in cluster.partitions {
    meaning.is_chosen(listed, i, job.partition)
      and limit.partition == listed.name
      and listed.max_minutes == limit.max_minutes
  }
}

// The seconds of `span` that count against other jobs, since maintenance doesn't shut the job out.
fn seconds_counted(plan: Schedule, job: Request, span: Span) -> Int {
  claim result == span.length() - seconds_shut_out(plan, job, span.from, span.until)

  span.length() - shutout.runs_within(plan, job, span).sum(run => run.length())
}

// Whether starting at `sooner` would spare the job more than half of what counts of `wait`.
fn spares_most(plan: Schedule, job: Request, wait: Span, sooner: Second) -> Bool {
  seconds_counted(plan, job, Span { from: sooner, until: wait.until })
    > seconds_counted(plan, job, Span { from: wait.from, until: sooner })
}

// GPUs are short if needing only them wouldn't spare the job most of this part of its wait, and
// memory is if needing none would. The part has to end with the job's start in `plan`.
fn shortage(plan: Schedule, job: Request, wait: Span) -> Shortage {
  proved require wait.from <= wait.until
  proved require wait.until == end_of_time or plan.could_start(job, wait.until)
  claim explains(result, plan, job, wait.from, wait.until)

  if job.gpus > 0 {
    sooner = plan.start_with_only_gpus(job, wait.from)
    proof first_start_decides_gpus(plan, job, wait.from, sooner, wait.until)
    if not spares_most(plan, job, wait, sooner) { return Shortage { short_of: :gpus } }
  }

  sooner = plan.start_without_memory(job, wait.from)
  Shortage { short_of: if spares_most(plan, job, wait, sooner) { :memory } else { :processors } }
}

fn clashes(closure: Closure, place: Booking) -> Bool {
  taken = Set.of(place.machines)
  closure.span.from < place.span.until
    and place.span.from < closure.span.until
    and closure.machines.any(machine => taken.has(machine))
}

fn period_of(closure: Closure) -> Period {
  until = closure.span.until
  Period { name: closure.name, until: if until < end_of_time { timestamp_of(until) } else { none } }
}

// The first closure that ends at `moment` on a machine that suits the job. At `end_of_time`, that's
// one with no end.
fn closure_ending(plan: Schedule, job: Request, moment: Second) -> read Closure? {
  suitable = plan.suitable_for(job)
  plan.closures.first_where(each => {
    each.span.until == moment and each.machines.any(machine => suitable[machine])
  })
}

// The period that the job waits out, or else the first that keeps it from the place that it would
// have had with no maintenance.
fn period_in_the_way(latest: Forecast, job: Request, earliest: Second, start: Second) -> Period {
  claim if start > earliest { could_hinder(result, latest.source, job, earliest) }

  plan = latest.with_maintenance
  wanted = latest.with_running.find_place(job, earliest) else panic("maintenance delayed the job")
  closure = closure_ending(plan, job, start)
    else plan.closures.first_where(each => clashes(each, wanted))
    else panic("only a closure can take that place away")
  proof placed_machines_are_suitable(latest.with_running, job, earliest, wanted)
  named = period_of(closure)
  proof closure_could_hinder(latest, closure, job, earliest, named)
  named
}

// The period whose end closes the longest run, or the earliest of the longest.
fn period_closing_longest(latest: Forecast, job: Request, runs: [Span]) -> Period {
  claim every earliest: Second {
    if runs.all(run => run.until > earliest) { could_hinder(result, latest.source, job, earliest) }
  }

  longest = runs.max_by(run => run.length()) else panic("maintenance shut the job out")
  closure = closure_ending(latest.with_maintenance, job, longest.until)
    else panic("a run ends when a closure does")
  proof closure_could_hinder(latest, closure, job, longest.until - 1, period_of(closure))
  period_of(closure)
}

// Returns none if the job would start at `earliest`.
pub fn main_obstacle(latest: Forecast, job: Request, earliest: Second) -> Obstacle? {
  spec cluster = latest.source
  spec large_enough = cluster.machines.count(machine => is_suitable(cluster, job, machine))
  spec queue_from = latest.with_maintenance.start_of(job, earliest)
  spec start = latest.with_queue.start_of(job, earliest)
  spec moved = seconds_shut_out(latest.with_queue, job, queue_from, start)
  spec running_part = latest.with_running.start_of(job, earliest) - earliest
  spec maintenance_part = queue_from - earliest - running_part + moved
  spec queue_part = start - queue_from - moved

  // The largest part is blamed, and the queue's has no second at which maintenance shuts the job
  // out.
  claim match result {
    some(:running_jobs(_)) => running_part >= max(maintenance_part, queue_part)
    some(:maintenance(_)) => maintenance_part > running_part and maintenance_part >= queue_part
    some(:queued_jobs(_)) => queue_part > max(running_part, maintenance_part)
    some(:too_large(size)) =>
      size.machines_large_enough == large_enough and is_name_of(size.partition, cluster, job)
    some(:too_long(limit)) => is_limit_of(limit, cluster, job)
    none => start == earliest
  }

  claim (result is some(:too_large(_))) == (large_enough < job.machines)
  claim (result is some(:too_long(_)))
    == (large_enough >= job.machines and meaning.is_too_long(cluster, job))
  claim if result is some(:too_large(_) | :too_long(_)) {
    every moment: Second { not latest.with_queue.could_start(job, moment) }
  }

  claim if latest.with_queue.could_start(job, earliest) { result is none }

  // Memory is named just when needing none would spare more than half of the blamed jobs' part, and
  // GPUs just when needing only them would leave at least half of it.
  claim if result is some(:running_jobs(cause)) {
    explains(cause, latest.with_running, job, earliest, earliest + running_part)
  }

  claim if result is some(:queued_jobs(cause)) {
    explains(cause, latest.with_queue, job, queue_from, start)
  }

  claim if result is some(:maintenance(named)) { could_hinder(named, cluster, job, earliest) }

  // A machine that's out of service for all of the wait is never the reason that's given.
  claim if result is some(:maintenance(named)) {
    is_on_machine_in_service(named, cluster, job, earliest, start)
  }

  prove every moment: Second {
    if latest.with_queue.could_start(job, moment) {
      large_enough >= job.machines and not meaning.is_too_long(cluster, job)
    }
  } by {
    too_large_never_starts(latest, job, moment)
  }

  own = latest.with_queue.partition_of(job) else panic("the server refuses an unknown partition")
  machines_large_enough = latest.with_queue.suitable_for(job).count(each => each)
  if machines_large_enough < job.machines {
    return :too_large(TooLarge { machines_large_enough, partition: own.name })
  }

  if own.max_minutes is some(max_minutes) and job.minutes > max_minutes {
    partition = own.name else panic("only a partition with a name has a limit")
    return :too_long(TooLong { partition, max_minutes })
  }

  after_running = latest.with_running.start_of(job, earliest)
  after_maintenance = latest.with_maintenance.start_of(job, earliest)
  after_queue = latest.with_queue.start_of(job, earliest)
  if after_queue == earliest { return none }

  queue_wait = Span { from: after_maintenance, until: after_queue }
  runs = shutout.runs_within(latest.with_queue, job, queue_wait)
  shut_out = runs.sum(run => run.length())

  for_running = after_running - earliest
  before_queue = after_maintenance - after_running
  for_maintenance = before_queue + shut_out
  for_queue = queue_wait.length() - shut_out
  if for_running >= max(for_maintenance, for_queue) {
    :running_jobs(shortage(latest.with_running, job, Span { from: earliest, until: after_running }))
  } else if for_queue > for_maintenance {
    :queued_jobs(shortage(latest.with_queue, job, queue_wait))
  } else if before_queue > for_running and before_queue >= queue_wait.length() {
    // Maintenance would be the obstacle even without the runs.
    :maintenance(period_in_the_way(latest, job, earliest, after_maintenance))
  } else {
    :maintenance(period_closing_longest(latest, job, runs))
  }
}
