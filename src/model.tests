// A slow, plain scheduler to compare with, which looks at every minute of every machine. It's
// written from SPEC.md and NOTES.md, and calls none of the real code.
import ./clusters { minute }
import ./obstacle { Obstacle, Period, Shortage, TooLarge }
import ./request { Request }
import ./snapshot { Machine, Maintenance, RunningJob, Snapshot }

const never_starts = 253_402_300_799  // The second at which the year 9999 ends.

// The amounts are small, so that jobs often compete and often tie.
type Few = Int where 1 <= it <= 4
type Minutes = Int where 1 <= it <= 12
pub type Minute = Int where 0 <= it <= 30

pub data SmallMachine { processors: Few, memory_mib: Few }
pub data SmallJob { machines: Few, processors: Few, memory_mib: Few, minutes: Minutes }
pub data SmallRun { machine: Few, processors: Few, memory_mib: Few, ends: Minute }
pub data SmallStop { machine: Few, from: Minute, minutes: Minutes }

pub data World {
  machines: [SmallMachine; 4],
  running: List<SmallRun>,
  maintenance: List<SmallStop>,
  queued: List<SmallJob>,
}

// Maintenance on any of the machines, which are counted from 0. It may have no end.
pub data Stop { machines: List<Int>, from: Int, until: Int? }

data Use { machine: Int, from: Int, until: Int, processors: Int, memory_mib: Int }

// The same cluster twice: as the real code reads it, and as the model has planned it.
pub type Model {
  pub readonly snapshot: Snapshot,
  stops: List<Stop>,
  uses: List<Use> = [],
  running_uses: Size = 0,  // These come first in `uses`.
}

pub fn SmallJob.request(self) -> Request {
  Request {
    machines: @machines,
    processors: @processors,
    memory_mib: @memory_mib,
    minutes: @minutes,
  }
}

fn Model.has_room(self, use: Use) -> Bool {
  machine = @snapshot.machines[use.machine]
  for now in use.from..use.until {
    var processors = use.processors, memory_mib = use.memory_mib
    for other in @uses {
      if other.machine == use.machine and other.from <= now < other.until {
        processors += other.processors
        memory_mib += other.memory_mib
      }
    }

    if processors > machine.processors or memory_mib > machine.memory_mib { return false }
  }

  true
}

fn Stop.meets(self, use: Use) -> Bool {
  @machines.has(use.machine) and @from < use.until and use.from < (@until else use.until)
}

fn Model.is_in_maintenance(self, use: Use) -> Bool { @stops.any(stop => stop.meets(use)) }

// The minute from which nothing changes any more.
fn Model.settled(self, earliest: Int) -> Int {
  ends = @uses.map(use => use.until) + @stops.map(stop => stop.until else stop.from)
  max(ends.max() else earliest, earliest)
}

// What the job would use on each machine that's free for it, if it started at `from`.
fn Model.free_uses(self, job: Request, from: Int) -> List<Use> {
  until = from + job.minutes
  List
    .filled_by(@snapshot.machines.size, machine => {
      Use { machine, from, until, processors: job.processors, memory_mib: job.memory_mib }
    })
    .filter(use => @has_room(use) and not @is_in_maintenance(use))
}

fn Model.place(self, job: Request, earliest: Int) -> List<Use>? {
  for from in earliest..=@settled(earliest) {
    free = @free_uses(job, from)
    if free.size >= job.machines { return copy free[..job.machines] }
  }

  none
}

// The minute at which a proposed job starts.
pub fn Model.start(self, job: Request, now: Int) -> Int? { (try @place(job, now))[0].from }

fn Model.start_second(self, job: Request, now: Int) -> Int {
  @start(job, now).map(start => start * 60) else never_starts
}

fn Model.is_large_enough(self, machine: Int, job: Request) -> Bool {
  size = @snapshot.machines[machine]
  size.processors >= job.processors and size.memory_mib >= job.memory_mib
}

fn Model.shortage(self, job: Request, from: Int) -> Shortage {
  no_memory_used = Model { ..self, uses: @uses.map(use => Use { ..use, memory_mib: 0 }) }
  enough = no_memory_used.free_uses(Request { ..job, memory_mib: 1 }, from).size >= job.machines
  Shortage { short_of: if enough { :memory } else { :processors } }
}

// The unbroken runs of seconds, from one start to the other, at which maintenance keeps the job
// from starting with no other jobs about.
fn Model.runs_kept_out(self, job: Request, from: Int, until: Int) -> List<(Int, Int)> {
  idle = Model { ..self, uses: [] }
  settled = @settled(from / 60)

  // A job that starts after a minute's first second reaches into one more minute.
  longer = Request { ..job, minutes: job.minutes + 1 }
  var runs = List<(Int, Int)>()
  for now in from / 60..min(until / 60, settled + 1) {
    end = if now == settled { until } else { now * 60 + 60 }
    for (tried, first, last) in [(job, now * 60, now * 60 + 1), (longer, now * 60 + 1, end)] {
      if idle.free_uses(tried, now).size >= job.machines { continue }
      if edit runs.last() is some(run) and run.1 == first {
        run.1 = last
      } else {
        runs.push((first, last))
      }
    }
  }

  runs
}

// The first stop that ends at this second, on a machine that's large enough for the job.
fn Model.stop_ending(self, job: Request, second: Int) -> Int? {
  @stops.find_where(stop => {
    (stop.until.map(until => until * 60) else never_starts) == second
      and stop.machines.any(machine => @is_large_enough(machine, job))
  })
}

pub fn Model.obstacle(self, job: Request, now: Int) -> Obstacle? {
  large = [0, 1, 2, 3].count(machine => @is_large_enough(machine, job))
  if large < job.machines { return :too_large(TooLarge { machines_large_enough: large }) }
  if @start(job, now) == now { return none }

  no_queue = Model { ..self, uses: @uses[..@running_uses] }
  only_running = Model { ..no_queue, stops: [] }
  first = only_running.start_second(job, now)
  second = no_queue.start_second(job, now)
  third = @start_second(job, now)
  runs = if second < third { @runs_kept_out(job, second, third) } else { [] }
  moved = runs.sum(run => run.1 - run.0)

  plain_parts = [first - now * 60, second - first, third - second]
  parts = [plain_parts[0], plain_parts[1] + moved, plain_parts[2] - moved]
  largest = position_of_largest(parts)
  if largest == 0 { return :running_jobs(only_running.shortage(job, now)) }
  if largest == 2 { return :queued_jobs(@shortage(job, second / 60)) }

  found = if position_of_largest(plain_parts) == 1 {
    wanted = only_running.place(job, now) else panic("running jobs end")
    @stop_ending(job, second) else @stops.find_where(stop => wanted.any(use => stop.meets(use)))
  } else {
    @stop_ending(job, runs[position_of_largest(runs.map(run => run.1 - run.0))].1)
  }

  period = @snapshot.maintenance[found else panic("there's no period to name")]
  :maintenance(Period { name: period.name, until: period.until })
}

// The first one wins a tie.
fn position_of_largest(amounts: [Int]) -> Int {
  amounts.find_where(amount => amounts.all(other => other <= amount)) else panic("there are none")
}

pub fn Model.new(world: World) -> Model {
  stops = world.maintenance.map(stop => {
    Stop { machines: [stop.machine - 1], from: stop.from, until: stop.from + stop.minutes }
  })

  Model.with_stops(world, stops)
}

// The stops take the place of the world's own maintenance. A running job that wouldn't fit is left
// out, since the server refuses such a snapshot.
pub fn Model.with_stops(world: World, stops: [Stop]) -> Model {
  machines = List.filled_by(4, i => {
    Machine {
      name: "m{i + 1}",
      processors: world.machines[i].processors,
      memory_mib: world.machines[i].memory_mib,
    }
  })

  maintenance = List.filled_by(stops.size, i => {
    Maintenance {
      name: "stop {i}",
      machines: stops[i].machines.map(machine => "m{machine + 1}"),
      from: minute(stops[i].from),
      until: stops[i].until.map(minute),
    }
  })

  queued = world.queued.map(job => job.request())
  var model = Model {
    snapshot: Snapshot { taken_at: minute(0), machines, maintenance, queued },
    stops,
  }

  for run in world.running {
    SmallRun { machine, processors, memory_mib, ends } = run
    use = Use { machine: machine - 1, from: 0, until: max(ends, 1), processors, memory_mib }
    if not model.has_room(use) { continue }
    model.uses.push(use)
    model.snapshot.running.push(RunningJob {
      machines: ["m{machine}"],
      processors,
      memory_mib,
      ends_at: minute(ends),
    })
  }

  model.running_uses = model.uses.size
  for job in queued {
    if model.place(job, 0) is some(uses) { model.uses.append(uses) }
  }

  model
}
