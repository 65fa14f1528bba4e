// A slow, plain scheduler to compare with, which keeps a list of what's used and looks through all
// of it for every question. It's written from SPEC.md, README.md and NOTES.md, and calls none of
// the real code. Times are in seconds, and machines are known by their names.
import time { Timestamp }
import ./clusters { second }
import ./obstacle { Obstacle, Period, Shortage, TooLarge, TooLong }
import ./protocol { Alternative }
import ./request { Request }
import ./snapshot { Machine, Maintenance, Partition, RunningJob, Snapshot }

const never_starts = 253_402_300_799  // The second at which the year 9999 ends.

data Use { machine: Text, from: Int, until: Int, processors: Int, memory_mib: Int, gpus: Int }
data Stop { period: Maintenance, from: Int, until: Int }

pub type Model {
  taken_at: Int,
  machines: List<Machine>,
  partitions: List<Partition>,
  stops: List<Stop>,
  uses: List<Use> = [],
  running_uses: Size = 0,  // These come first in `uses`.
}

fn rounded_down(moment: Timestamp) -> Int { moment.to_parts().0 }

fn rounded_up(moment: Timestamp) -> Int { moment.to_parts().0 + Int(moment.to_parts().1 > 0) }

fn Stop.covers(self, machine: Str) -> Bool {
  names = @period.machines else return true
  names.any(name => name == machine)
}

fn Stop.meets(self, use: Use) -> Bool {
  @from < use.until and use.from < @until and @covers(use.machine)
}

// A machine's load only rises when a use begins, so those are the moments to look at.
fn Model.has_room(self, use: Use) -> Bool {
  machine = @machines.first_where(each => each.name == use.machine) else panic("no such machine")
  all = @uses.filter(other => other.machine == use.machine) + [use]
  all.map(each => each.from).filter(now => use.from <= now < use.until).all(now => {
    active = all.filter(each => each.from <= now < each.until)
    active.sum(each => each.processors) <= machine.processors
      and active.sum(each => each.memory_mib) <= machine.memory_mib
      and active.sum(each => each.gpus) <= machine.gpus
  })
}

// Returns none if the snapshot has no partitions.
fn Model.partition_of(self, job: Request) -> read Partition? {
  name = job.partition else return @partitions.first()
  @partitions.first_where(each => each.name == name)
}

fn Model.machines_of(self, job: Request) -> List<Machine> {
  own = @partition_of(job) else return @machines
  @machines.filter(machine => own.machines.has(machine.name))
}

fn Model.is_too_long(self, job: Request) -> Bool {
  @partition_of(job)?.max_minutes is some(limit) and job.minutes > limit
}

// What the job would use on each machine that's free for it, if it started at `from`.
fn Model.free_uses(self, job: Request, from: Int) -> List<Use> {
  Request { processors, memory_mib, gpus, .. } = job
  until = from + job.minutes * 60
  @machines_of(job)
    .map(each => Use { machine: each.name, from, until, processors, memory_mib, gpus })
    .filter(use => not @stops.any(stop => stop.meets(use)) and @has_room(use))
}

// A job that can't start at once starts when something else ends.
fn Model.place(self, job: Request, now: Int) -> List<Use>? {
  if @is_too_long(job) { return none }
  earliest = max(now, @taken_at)
  ends = @uses.map(use => use.until) + @stops.map(stop => stop.until)
  for from in [earliest] + ends.filter(end => earliest < end < never_starts).sorted() {
    free = @free_uses(job, from)
    if free.size >= job.machines { return copy free[..job.machines] }
  }

  none
}

// The second at which a proposed job starts.
pub fn Model.start(self, job: Request, now: Int) -> Int? { (try @place(job, now))[0].from }

fn is_large_enough(machine: Machine, job: Request) -> Bool {
  machine.processors >= job.processors
    and machine.memory_mib >= job.memory_mib
    and machine.gpus >= job.gpus
}

// The unbroken runs of seconds, from one start to the other, at which maintenance keeps the job
// from starting with no other jobs about.
fn Model.runs_kept_out(self, job: Request, from: Int, until: Int) -> List<(Int, Int)> {
  idle = Model { ..self, uses: [] }

  // The answer can only change within a second of where the job would touch a stop.
  var edges: List<Int> = [from, until]
  for stop in @stops {
    for near in -1..=1 {
      edges.extend([stop.from - job.minutes * 60 + near, stop.until + near])
    }
  }

  edges = edges.filter(edge => from <= edge <= until).sorted()
  edges.dedup()
  var runs = List<(Int, Int)>()
  for i in 1..edges.size {
    if idle.free_uses(job, edges[i - 1]).size >= job.machines { continue }
    if edit runs.last() is some(run) and run.1 == edges[i - 1] {
      run.1 = edges[i]
    } else {
      runs.push((edges[i - 1], edges[i]))
    }
  }

  runs
}

// The seconds from one start to the other that count against other jobs.
fn Model.seconds_counted(self, job: Request, from: Int, until: Int) -> Int {
  until - from - @runs_kept_out(job, from, until).sum(run => run.1 - run.0)
}

// What's short in the part of the wait from one start to the other.
fn Model.shortage(self, job: Request, from: Int, until: Int) -> Shortage {
  // Every machine has 1 processor and 1 MiB, so with none used that's the same as needing none.
  only_gpus_used = Model {
    ..self,
    uses: @uses.map(use => Use { ..use, processors: 0, memory_mib: 0 }),
  }

  gpus_free =
    only_gpus_used.start(Request { ..job, processors: 1, memory_mib: 1 }, from) else never_starts
  for_gpus = @seconds_counted(job, from, min(gpus_free, until))
  if job.gpus > 0 and 2 * for_gpus >= @seconds_counted(job, from, until) {
    return Shortage { short_of: :gpus }
  }

  no_memory_used = Model { ..self, uses: @uses.map(use => Use { ..use, memory_mib: 0 }) }
  first = no_memory_used.start(Request { ..job, memory_mib: 1 }, from) else never_starts
  turn = min(first, until)

  var for_processors = turn - from, for_memory = until - turn
  for (begins, ends) in @runs_kept_out(job, from, until) {
    for_processors -= max(min(ends, turn) - begins, 0)
    for_memory -= max(ends - max(begins, turn), 0)
  }

  Shortage { short_of: if for_memory > for_processors { :memory } else { :processors } }
}

// The first stop that ends at this second, on a large enough machine in the job's partition.
fn Model.stop_ending(self, job: Request, end: Int) -> Int? {
  @stops.find_where(stop => {
    stop.until == end
      and @machines_of(job)
        .any(machine => stop.covers(machine.name) and is_large_enough(machine, job))
  })
}

// A job that starts is treated as if there were no machine that one stop closes from the beginning
// of its wait until after its start. Other jobs keep their places.
pub fn Model.obstacle(self, job: Request, now: Int) -> Obstacle? {
  start = @start(job, now) else return @obstacle_with_every_machine(job, now)
  lasting = @stops.filter(stop => stop.from <= max(now, @taken_at) and stop.until > start)
  machines = @machines.filter(machine => not lasting.any(stop => stop.covers(machine.name)))
  Model { ..self, machines }.obstacle_with_every_machine(job, now)
}

fn Model.obstacle_with_every_machine(self, job: Request, now: Int) -> Obstacle? {
  large = @machines_of(job).count(machine => is_large_enough(machine, job))
  if large < job.machines {
    return :too_large(TooLarge {
      machines_large_enough: large,
      partition: @partition_of(job)?.name,
    })
  }

  if @is_too_long(job) {
    own = @partition_of(job) else panic("there's no partition")
    max_minutes = own.max_minutes else panic("there's no limit")
    return :too_long(TooLong { partition: own.name, max_minutes })
  }

  earliest = max(now, @taken_at)
  if @start(job, now) == earliest { return none }

  no_queue = Model { ..self, uses: @uses[..@running_uses] }
  only_running = Model { ..no_queue, stops: [] }
  after_running = only_running.start(job, now) else never_starts
  after_stops = no_queue.start(job, now) else never_starts
  after_queue = @start(job, now) else never_starts
  runs = @runs_kept_out(job, after_stops, after_queue)
  moved = runs.sum(run => run.1 - run.0)

  plain_parts = [after_running - earliest, after_stops - after_running, after_queue - after_stops]
  parts = [plain_parts[0], plain_parts[1] + moved, plain_parts[2] - moved]
  largest = position_of_largest(parts)
  if largest == 0 {
    return :running_jobs(only_running.shortage(job, earliest, after_running))
  }

  if largest == 2 {
    return :queued_jobs(@shortage(job, after_stops, after_queue))
  }

  found = if position_of_largest(plain_parts) == 1 {
    wanted = only_running.place(job, now) else panic("running jobs end")
    @stop_ending(job, after_stops)
      else @stops.find_where(stop => wanted.any(use => stop.meets(use)))
  } else {
    @stop_ending(job, runs[position_of_largest(runs.map(run => run.1 - run.0))].1)
  }

  stop = @stops[found else panic("there's no period to name")]
  :maintenance(Period {
    name: stop.period.name,
    until: stop.period.until.map(_ => second(stop.until)),
  })
}

// The first one wins a tie.
fn position_of_largest(amounts: [Int]) -> Int {
  amounts.find_where(amount => amounts.all(other => other <= amount)) else panic("there are none")
}

// The amounts are a job's time, machines, processors, memory and GPUs, in that order.
fn request_of(amounts: [Int], partition: Text?) -> Request {
  Request {
    minutes: amounts[0],
    machines: amounts[1],
    processors: amounts[2],
    memory_mib: amounts[3],
    gpus: amounts[4],
    partition,
  }
}

// Halves the amounts at these positions until that saves a tenth of the wait. Then it raises each
// in turn, by one at a time, while the start stays the same.
fn Model.cut(self, job: Request, positions: [Int], now: Int) -> Alternative? {
  first_start = @start(job, now) else never_starts
  wait = first_start - max(now, @taken_at)
  asked: List<Int> = [job.minutes, job.machines, job.processors, job.memory_mib, job.gpus]
  var amounts = copy asked, start = first_start
  while start == first_start or 10 * (first_start - start) < wait {
    if positions.all(at => amounts[at] <= 1) { return none }
    for at in positions { amounts[at] = (amounts[at] + 1) / 2 }

    start = @start(request_of(amounts, job.partition), now) else never_starts
  }

  for at in positions {
    while amounts[at] < asked[at] {
      amounts[at] += 1
      if @start(request_of(amounts, job.partition), now) != start {
        amounts[at] -= 1
        break
      }
    }
  }

  Alternative { job: request_of(amounts, job.partition), start: second(start) }
}

fn Model.cuts(self, job: Request, now: Int) -> List<Alternative> {
  parts: List<Int> = if job.gpus > 0 { [0, 1, 2, 3, 4] } else { [0, 1, 2, 3] }
  single = parts.filter_map(at => @cut(job, [at], now))
  if single.is_empty() and @cut(job, parts, now) is some(several) { return [several] }
  single
}

// A time that's cut becomes the last quarter hour that's no longer, or else the first. But nothing
// may ask for more than the job did, or start no sooner.
fn Model.in_quarter_hours(self, job: Request, cut: Alternative, now: Int) -> Alternative {
  if cut.job.minutes == job.minutes { return cut }
  var round = Request { ..cut.job, minutes: 15 }
  while round.minutes + 15 <= cut.job.minutes { round.minutes += 15 }

  start = @start(round, now) else never_starts
  if round.minutes > job.minutes or start >= (@start(job, now) else never_starts) { return cut }
  Alternative { job: round, start: second(start) }
}

// The job in each other partition that may be offered, if that saves a tenth of the wait.
fn Model.moves(self, job: Request, now: Int) -> List<Alternative> {
  first_start = @start(job, now) else never_starts
  wait = first_start - max(now, @taken_at)
  @partitions
    .filter(other => other.suggest and other.name != @partition_of(job)?.name)
    .filter_map(other => {
      moved = Request { ..job, partition: other.name }
      start = try @start(moved, now)
      if start == first_start or 10 * (first_start - start) < wait { return none }
      Alternative { job: moved, start: second(start) }
    })
}

pub fn Model.alternatives(self, job: Request, now: Int) -> List<Alternative> {
  moves = @moves(job, now).sorted_by(each => each.start)
  cuts = @cuts(job, now).map(cut => @in_quarter_hours(job, cut, now))
  (moves.first_items(1) + cuts).sorted_by(each => each.start).first_items(4)
}

// Returns none if the running jobs overload a machine.
pub fn plan(cluster: Snapshot) -> Model? {
  taken_at = rounded_down(cluster.taken_at)
  stops = cluster.maintenance.map(period => Stop {
    period,
    from: rounded_down(period.from),
    until: period.until.map(rounded_up) else never_starts,
  })

  var model = Model { taken_at, machines: cluster.machines, partitions: cluster.partitions, stops }
  for RunningJob { machines, processors, memory_mib, gpus, ends_at } in cluster.running {
    until = if ends_at <= cluster.taken_at { taken_at + 60 } else { rounded_up(ends_at) }
    for machine in machines {
      use = Use { machine, from: taken_at, until, processors, memory_mib, gpus }
      if not model.has_room(use) { return none }
      model.uses.push(use)
    }
  }

  model.running_uses = model.uses.size
  for job in cluster.queued {
    if model.place(job, taken_at) is some(uses) { model.uses.append(uses) }
  }

  model
}

pub fn Model.new(cluster: Snapshot) -> Model { plan(cluster) else panic("a machine is overloaded") }
