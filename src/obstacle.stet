// Says what a job mainly waits for. Its wait is explained by just the machines that are in service:
// those in its partition that no single period closes from the beginning of the wait until after
// the start. It's tried on them against the running jobs alone, then with the maintenance too, and
// then with the queue. Whichever adds most to its wait is the obstacle. But of the time that the
// queue adds, any at which maintenance shuts the job out counts for maintenance.
part proofs/obstacle

import json { Json }
import time { Timestamp }
import ./forecast { Forecast }
import ./layout { Booking, Closure, need_of }
import ./meaning { is_suitable }
import ./partition { are_in_order }
import ./request { Amount, Request }
import ./schedule { Schedule }
import ./shutout { seconds_shut_out }
import ./snapshot { MaintenanceName, Snapshot }
import ./timeline { Room, Second, Span, end_of_time, no_room, timestamp_of }

pub type Obstacle =
  | too_large(TooLarge)
  | too_long(TooLong)
  | running_jobs(Shortage)
  | maintenance(Period)
  | queued_jobs(Shortage)

pub data TooLarge { machines_large_enough: Size, partition: Text? = none }
pub data TooLong { partition: Text, max_minutes: Amount }
pub data Shortage { short_of: Resource }
pub type Resource = processors | memory | gpus
pub data Period { name: MaintenanceName, until: Timestamp? }

pub Obstacle is Json { tag = :member("type") }

// A job's wait, as the three stages that running jobs, maintenance and the queue add in turn.
data Stages {
  in_service: List<Size>,
  earliest: Second,
  after_running: Second,      // The job would start then among the running jobs alone.
  after_maintenance: Second,  // It would start then with the maintenance too.
  start: Second,
  shut_out_runs: List<Span>,  // Maintenance shuts it out for these, in the queue's stage.
}

type Cause = running_jobs | maintenance | queued_jobs

spec fn without_memory(job: Request) -> Room {
  Room { processors: u32(job.processors), memory_mib: 0, gpus: u32(job.gpus) }
}

spec fn only_gpus(job: Request) -> Room {
  Room { processors: 0, memory_mib: 0, gpus: u32(job.gpus) }
}

// Whether needing no memory would let the job start within this part of its wait, and spare it more
// than half of the seconds there at which maintenance doesn't shut it out.
spec fn is_mostly_for_memory(
  plan: Schedule,
  machines: [Size],
  job: Request,
  from: Int,
  until: Int,
) -> Bool {
  any sooner in from..until {
    plan.layout().could_start_on(machines, job, without_memory(job), sooner)
      and 2 * (until - sooner - seconds_shut_out(plan, job, sooner, until))
        > until - from - seconds_shut_out(plan, job, from, until)
  }
}

// Whether a job with GPUs, if it needed nothing else, would still wait through at least half of the
// seconds in this part of its wait at which maintenance doesn't shut it out.
spec fn is_half_for_gpus(
  plan: Schedule,
  machines: [Size],
  job: Request,
  from: Int,
  until: Int,
) -> Bool {
  job.gpus > 0 and every sooner in from..until {
    if plan.layout().could_start_on(machines, job, only_gpus(job), sooner) {
      2 * (sooner - from - seconds_shut_out(plan, job, from, sooner))
        >= until - from - seconds_shut_out(plan, job, from, until)
    }
  }
}

// Whether GPUs and memory are each named just when this part of the wait calls for it.
spec fn explains(
  cause: Shortage,
  plan: Schedule,
  machines: [Size],
  job: Request,
  from: Int,
  until: Int,
) -> Bool {
  (cause.short_of == :gpus) == is_half_for_gpus(plan, machines, job, from, until)
    and (cause.short_of == :memory) == is_mostly_for_memory(plan, machines, job, from, until)
}

spec fn Period.end(self) -> Int {
  if @until is some(until) { meaning.rounded_down(until) } else { end_of_time }
}

// Whether this is one of the snapshot's periods, with its own name and end, that isn't over when
// the wait begins, and is on a machine that suits the job and is in service.
spec fn could_hinder(named: Period, cluster: Snapshot, job: Request, wait: Span) -> Bool {
  named.end() > wait.from and any period in cluster.maintenance {
    period.name == named.name
      and meaning.end_of_period(period) == named.end()
      and any machine in cluster.machines {
        meaning.covers(period, machine)
          and is_suitable(cluster, job, machine)
          and not meaning.is_out_of_service(cluster, machine, wait.from, wait.until)
      }
  }
}

// Whether these are just the machines that the job may use, and that are in service for this wait.
spec fn are_in_service(machines: [Size], latest: Forecast, job: Request, wait: Span) -> Bool {
  plan = latest.with_maintenance.layout()
  are_in_order(machines, plan.capacities.size) and every i, machine in latest.source.machines {
    machines.has(i)
      == (plan.may_use(job, i)
        and not meaning.is_out_of_service(latest.source, machine, wait.from, wait.until))
  }
}

// Whether this has the name and end of a closure on one of these machines that's large enough for
// the job.
spec fn closes_one_of(named: Period, plan: Schedule, machines: [Size], job: Request) -> Bool {
  any closure in plan.closures {
    named.name == closure.name
      and closure.span.until == named.end()
      and any machine in closure.machines {
        machines.has(machine)
          and machine < plan.capacities.size
          and plan.capacities[machine].holds(need_of(job))
      }
  }
}

// Whether this is the name of the job's partition, or none if the snapshot has no partitions.
spec fn is_name_of(name: Text?, cluster: Snapshot, job: Request) -> Bool {
  if cluster.partitions.is_empty() { return name is none }
  any i, listed in cluster.partitions {
    meaning.is_chosen(listed, i, job.partition) and name == listed.name
  }
}

spec fn is_limit_of(limit: TooLong, cluster: Snapshot, job: Request) -> Bool {
  any i, listed in cluster.partitions {
    meaning.is_chosen(listed, i, job.partition)
      and limit.partition == listed.name
      and listed.max_minutes == limit.max_minutes
  }
}

spec fn count_large_enough(cluster: Snapshot, job: Request) -> Int {
  cluster.machines.count(machine => is_suitable(cluster, job, machine))
}

// Whether the job is neither too large nor too long for its partition.
spec fn is_allowed(cluster: Snapshot, job: Request) -> Bool {
  count_large_enough(cluster, job) >= job.machines and not meaning.is_too_long(cluster, job)
}

// Whether this rightly calls the job too large, or else too long.
spec fn is_misfit(given: Obstacle, cluster: Snapshot, job: Request) -> Bool {
  large_enough = count_large_enough(cluster, job)
  match given {
    :too_large(size) => large_enough < job.machines
      and size.machines_large_enough == large_enough
      and is_name_of(size.partition, cluster, job)
    :too_long(limit) => large_enough >= job.machines
      and meaning.is_too_long(cluster, job)
      and is_limit_of(limit, cluster, job)
    :running_jobs(_) | :maintenance(_) | :queued_jobs(_) => false
  }
}

// Whether this has the largest part of the wait, and rightly says what's short or names a period.
// The queue's part has no second at which maintenance shuts the job out, and a machine that's out
// of service is never the reason that's given.
spec fn is_to_blame(
  given: Obstacle,
  latest: Forecast,
  job: Request,
  earliest: Second,
  start: Second,
) -> Bool {
  wait = Span { from: earliest, until: start }
  in_service = machines_in_service(latest, job, wait)
  after_running = latest.with_running.start_on(in_service, job, need_of(job), earliest)
  after_maintenance = latest.with_maintenance.start_of(job, earliest)
  shut_out = seconds_shut_out(latest.with_queue, job, after_maintenance, start)

  running_part = after_running - earliest
  maintenance_part = after_maintenance - after_running + shut_out
  queue_part = start - after_maintenance - shut_out
  match given {
    :running_jobs(short) => running_part >= max(maintenance_part, queue_part)
      and explains(short, latest.with_running, in_service, job, earliest, after_running)
    :maintenance(named) => maintenance_part > running_part
      and maintenance_part >= queue_part
      and could_hinder(named, latest.source, job, wait)
    :queued_jobs(short) => queue_part > max(running_part, maintenance_part)
      and explains(short, latest.with_queue, in_service, job, after_maintenance, start)
    :too_large(_) | :too_long(_) => false
  }
}

// The machines that the job may use, but for any that a single period closes from the beginning of
// its wait until after its start. No period outlasts the wait of a job that never starts.
fn machines_in_service(latest: Forecast, job: Request, wait: Span) -> List<Size> {
  claim are_in_service(result, latest, job, wait)

  plan = latest.with_maintenance
  var is_out = List.filled(plan.capacities.size, false)
  for done, closure in plan.closures {
    invariant is_out.size == plan.capacities.size and every machine, out in is_out {
      out == any each in plan.closures[..done] {
        each.machines.has(machine) and each.span.from <= wait.from and wait.until < each.span.until
      }
    }

    if closure.span.from <= wait.from and wait.until < closure.span.until {
      spec was_out = is_out
      for marked, machine in closure.machines {
        invariant is_out.size == was_out.size
          and every i, out in is_out { out == (was_out[i] or closure.machines[..marked].has(i)) }

        is_out[machine] = true
      }
    }
  }

  prove every i, machine in latest.source.machines {
    is_out[i] == meaning.is_out_of_service(latest.source, machine, wait.from, wait.until)
  }

  plan.machines_for(job).filter(machine => not is_out[machine])
}

fn stages_of(latest: Forecast, job: Request, earliest: Second, start: Second) -> Stages {
  proved require latest.with_queue.is_first_start(job, earliest, start)

  in_service = machines_in_service(latest, job, Span { from: earliest, until: start })
  after_running = latest.with_running.start_on(in_service, job, need_of(job), earliest)
  after_maintenance = latest.with_maintenance.start_on(in_service, job, need_of(job), earliest)
  proof starts_in_service(latest, in_service, job, earliest, start)
  shut_out_runs =
    shutout.runs_within(latest.with_queue, job, Span { from: after_maintenance, until: start })
  Stages { in_service, earliest, after_running, after_maintenance, start, shut_out_runs }
}

fn Stages.running(self) -> Span { Span { from: @earliest, until: @after_running } }

fn Stages.maintenance(self) -> Span { Span { from: @after_running, until: @after_maintenance } }

fn Stages.queue(self) -> Span { Span { from: @after_maintenance, until: @start } }

// `shut_out` seconds of the queue's stage count for maintenance. A tie goes to the earlier part.
fn Stages.largest_part(self, shut_out: Int) -> Cause {
  running_part = @running().length()
  maintenance_part = @maintenance().length() + shut_out
  queue_part = @queue().length() - shut_out
  if running_part >= max(maintenance_part, queue_part) { return :running_jobs }
  if maintenance_part >= queue_part { :maintenance } else { :queued_jobs }
}

// The seconds of `span` that count against other jobs, since maintenance doesn't shut the job out.
fn seconds_counted(plan: Schedule, job: Request, span: Span) -> Int {
  claim result == span.length() - seconds_shut_out(plan, job, span.from, span.until)

  span.length() - shutout.runs_within(plan, job, span).sum(run => run.length())
}

// Whether starting at `sooner` would spare the job more than half of what counts of `wait`.
fn spares_most(plan: Schedule, job: Request, wait: Span, sooner: Second) -> Bool {
  seconds_counted(plan, job, Span { from: sooner, until: wait.until })
    > seconds_counted(plan, job, Span { from: wait.from, until: sooner })
}

// GPUs are short if needing only them wouldn't spare the job most of this part of its wait, and
// memory is if needing none would.
fn shortage(plan: Schedule, machines: [Size], job: Request, wait: Span) -> Shortage {
  proved require wait.from <= wait.until
  proved require are_in_order(machines, plan.capacities.size)
  claim explains(result, plan, machines, job, wait.from, wait.until)

  if job.gpus > 0 {
    sooner = plan.start_on(machines, job, Room { ..no_room, gpus: u32(job.gpus) }, wait.from)
    proof first_start_decides_gpus(plan, machines, job, wait.from, sooner, wait.until)
    if not spares_most(plan, job, wait, sooner) { return Shortage { short_of: :gpus } }
  }

  sooner = plan.start_on(machines, job, Room { ..need_of(job), memory_mib: 0 }, wait.from)
  Shortage { short_of: if spares_most(plan, job, wait, sooner) { :memory } else { :processors } }
}

fn clashes(closure: Closure, place: Booking) -> Bool {
  taken = Set.of(place.machines)
  closure.span.from < place.span.until
    and place.span.from < closure.span.until
    and closure.machines.any(machine => taken.has(machine))
}

fn period_of(closure: Closure) -> Period {
  until = closure.span.until
  Period { name: closure.name, until: if until < end_of_time { timestamp_of(until) } else { none } }
}

// The first closure that ends at `moment` on one of these machines that suits the job. At
// `end_of_time`, that's one with no end.
fn closure_ending(plan: Schedule, machines: [Size], job: Request, moment: Second) -> read Closure? {
  suitable = Set.of(machines.filter(machine => plan.capacities[machine].holds(need_of(job))))
  plan.closures.first_where(each => {
    each.span.until == moment and each.machines.any(machine => suitable.has(machine))
  })
}

// The period that the job waits out, or else the first that keeps it from the place that it would
// have had with no maintenance.
fn period_in_the_way(latest: Forecast, job: Request, stages: Stages) -> Period {
  proved require are_in_order(stages.in_service, latest.with_running.capacities.size)
  claim closes_one_of(result, latest.with_maintenance, stages.in_service, job)
  claim if stages.after_maintenance > stages.earliest { result.end() > stages.earliest }

  plan = latest.with_maintenance
  wanted = latest.with_running.find_place(stages.in_service, job, stages.earliest)
    else panic("maintenance delayed the job")
  closure = closure_ending(plan, stages.in_service, job, stages.after_maintenance)
    else plan.closures.first_where(each => clashes(each, wanted))
    else panic("only a closure can take that place away")
  proof placed_machines_are_large_enough(latest.with_running, job, wanted)
  period_of(closure)
}

// The period whose end closes the longest run, or the earliest of the longest.
fn period_closing_longest(plan: Schedule, machines: [Size], job: Request, runs: [Span]) -> Period {
  claim closes_one_of(result, plan, machines, job)
  claim any run in runs { result.end() == run.until }

  longest = runs.max_by(run => run.length()) else panic("maintenance shut the job out")
  period_of(
    closure_ending(plan, machines, job, longest.until) else panic("a run ends when a closure does")
  )
}

// Which period is named depends on whether maintenance would be the obstacle even without the runs.
fn period_to_blame(latest: Forecast, job: Request, stages: Stages) -> Period {
  proved require are_in_order(stages.in_service, latest.with_running.capacities.size)

  if stages.largest_part(shut_out: 0) is :maintenance {
    period_in_the_way(latest, job, stages)
  } else {
    period_closing_longest(latest.with_maintenance, stages.in_service, job, stages.shut_out_runs)
  }
}

// Names the cause that has the largest part of the wait from `earliest` until the job's `start`.
fn cause_of_wait(latest: Forecast, job: Request, earliest: Second, start: Second) -> Obstacle {
  proved require latest.with_queue.is_first_start(job, earliest, start)
  claim is_to_blame(result, latest, job, earliest, start)

  stages = stages_of(latest, job, earliest, start)
  in_service = stages.in_service
  proof closures_could_hinder(latest, in_service, job, Span { from: earliest, until: start })
  match stages.largest_part(shut_out: stages.shut_out_runs.sum(run => run.length())) {
    :running_jobs => :running_jobs(shortage(latest.with_running, in_service, job, stages.running()))
    :maintenance => :maintenance(period_to_blame(latest, job, stages))
    :queued_jobs => :queued_jobs(shortage(latest.with_queue, in_service, job, stages.queue()))
  }
}

// Returns none unless the job is too large or too long for its partition.
fn misfit(latest: Forecast, job: Request) -> Obstacle? {
  claim (result is none) == is_allowed(latest.source, job)
  claim if result is some(given) { is_misfit(given, latest.source, job) }

  own = latest.with_queue.partition_of(job) else panic("the server refuses an unknown partition")
  large_enough = latest.with_queue.suitable_for(job).count(each => each)
  prove large_enough == count_large_enough(latest.source, job)
  if large_enough < job.machines {
    return :too_large(TooLarge { machines_large_enough: large_enough, partition: own.name })
  }

  if own.max_minutes is some(max_minutes) and job.minutes > max_minutes {
    name = own.name else panic("only a partition with a name has a limit")
    return :too_long(TooLong { partition: name, max_minutes })
  }

  none
}

// Returns none if the job would start at `earliest`.
pub fn main_obstacle(latest: Forecast, job: Request, earliest: Second) -> Obstacle? {
  // A job that's too large or too long is told which, and could indeed never start.
  claim if not is_allowed(latest.source, job) {
    (result is some(given) and is_misfit(given, latest.source, job))
      and every moment: Second { not latest.with_queue.could_start(job, moment) }
  }

  // Any other job is told what's to blame, unless it starts at once.
  claim if is_allowed(latest.source, job) {
    start = latest.with_queue.start_of(job, earliest)
    if result is some(given) {
      is_to_blame(given, latest, job, earliest, start)
    } else {
      start == earliest
    }
  }

  claim if latest.with_queue.could_start(job, earliest) { result is none }

  prove every moment: Second {
    if latest.with_queue.could_start(job, moment) { is_allowed(latest.source, job) }
  } by {
    too_large_never_starts(latest, job, moment)
  }

  if misfit(latest, job) is some(given) { return given }
  start = latest.with_queue.start_of(job, earliest)
  if start == earliest { none } else { cause_of_wait(latest, job, earliest, start) }
}
