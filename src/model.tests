// A slow, plain scheduler to compare with, which looks at every minute of every machine. It's
// written from SPEC.md and NOTES.md, and calls none of the real code.
import ./clusters { minute }
import ./request { Request }
import ./snapshot { Machine, Maintenance, RunningJob, Snapshot }

// The amounts are small, so that jobs often compete and often tie.
type Few = Int where 1 <= it <= 4
type Minutes = Int where 1 <= it <= 12
pub type Minute = Int where 0 <= it <= 30

pub data SmallMachine { processors: Few, memory_mib: Few }
pub data SmallJob { machines: Few, processors: Few, memory_mib: Few, minutes: Minutes }
pub data SmallRun { machine: Few, processors: Few, memory_mib: Few, ends: Minute }
pub data SmallStop { machine: Few, from: Minute, minutes: Minutes }

pub data World {
  machines: [SmallMachine; 4],
  running: List<SmallRun>,
  maintenance: List<SmallStop>,
  queued: List<SmallJob>,
}

data Use { machine: Int, from: Int, until: Int, processors: Int, memory_mib: Int }

// The same cluster twice: as the real code reads it, and as the model has planned it.
pub type Model { pub readonly snapshot: Snapshot, stops: List<SmallStop>, uses: List<Use> = [] }

pub fn SmallJob.request(self) -> Request {
  Request {
    machines: @machines,
    processors: @processors,
    memory_mib: @memory_mib,
    minutes: @minutes,
  }
}

fn Model.has_room(self, use: Use) -> Bool {
  machine = @snapshot.machines[use.machine]
  for now in use.from..use.until {
    var processors = use.processors, memory_mib = use.memory_mib
    for other in @uses {
      if other.machine == use.machine and other.from <= now < other.until {
        processors += other.processors
        memory_mib += other.memory_mib
      }
    }

    if processors > machine.processors or memory_mib > machine.memory_mib { return false }
  }

  true
}

fn Model.is_in_maintenance(self, use: Use) -> Bool {
  @stops.any(stop => {
    stop.machine - 1 == use.machine
      and stop.from < use.until
      and use.from < stop.from + stop.minutes
  })
}

fn Model.place(self, job: Request, earliest: Int) -> List<Use>? {
  // Once all else has ended, waiting longer can't help.
  ends = @uses.map(use => use.until) + @stops.map(stop => stop.from + stop.minutes) + [earliest]
  for from in earliest..=(ends.max() else earliest) {
    until = from + job.minutes
    free = List
      .filled_by(@snapshot.machines.size, machine => {
        Use { machine, from, until, processors: job.processors, memory_mib: job.memory_mib }
      })
      .filter(use => @has_room(use) and not @is_in_maintenance(use))
    if free.size >= job.machines { return copy free[..job.machines] }
  }

  none
}

// The minute at which a proposed job starts.
pub fn Model.start(self, job: Request, now: Int) -> Int? { (try @place(job, now))[0].from }

// A running job that wouldn't fit is left out, since the server refuses such a snapshot.
pub fn Model.new(world: World) -> Model {
  machines = List.filled_by(4, i => {
    Machine {
      name: "m{i + 1}",
      processors: world.machines[i].processors,
      memory_mib: world.machines[i].memory_mib,
    }
  })

  maintenance = world.maintenance.map(stop => {
    only: List<Text> = ["m{stop.machine}"]
    Maintenance {
      name: "stop",
      machines: only,
      from: minute(stop.from),
      until: minute(stop.from + stop.minutes),
    }
  })

  queued = world.queued.map(job => job.request())
  var model = Model {
    snapshot: Snapshot { taken_at: minute(0), machines, maintenance, queued },
    stops: world.maintenance,
  }

  for run in world.running {
    SmallRun { machine, processors, memory_mib, ends } = run
    use = Use { machine: machine - 1, from: 0, until: max(ends, 1), processors, memory_mib }
    if not model.has_room(use) { continue }
    model.uses.push(use)
    model.snapshot.running.push(RunningJob {
      machines: ["m{machine}"],
      processors,
      memory_mib,
      ends_at: minute(ends),
    })
  }

  for job in queued {
    if model.place(job, 0) is some(uses) { model.uses.append(uses) }
  }

  model
}
