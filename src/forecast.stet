// Replays a snapshot into a schedule. That's done once, and then every question only reads it.
import time { Timestamp }
import ./request { Request }
import ./schedule { Closure, Layout, Schedule }
import ./snapshot { Machine, Maintenance, RunningJob, Snapshot }
import ./timeline { Room, Second, Span, end_of_time, ending_second_of, second_of }

// A job that's past its limit and still running is given this many seconds to be cleaned up.
const overdue_grace = 60

// Each schedule adds to the one before. The first two only serve to explain a wait.
pub type Forecast {
  pub readonly taken_at: Second,
  pub readonly with_running: Schedule,
  pub readonly with_maintenance: Schedule,
  pub readonly with_queue: Schedule,
}

// A snapshot that has no flaw, and whose queue is still to be replayed.
pub type Checked {
  taken_at: Second,
  with_running: Schedule,
  with_maintenance: Schedule,
  queued: List<Request>,
}

// Why a snapshot can't be right. `entry` says where, as in "running[3]".
pub type Flaw =
  | too_late
  | repeated_machine(entry: LogLine, name: Text)
  | unknown_machine(entry: LogLine, name: Text)
  | overloaded(name: Text)
  | ends_too_soon(entry: LogLine)

pub Flaw is Shown {
  fn text(self) -> LogLine {
    match self {
      :too_late => "taken_at is at the very end of the calendar"
      :repeated_machine(entry, name) => "{entry} has the machine {name} twice"
      :unknown_machine(entry, name) => "{entry} names the unknown machine {name}"
      :overloaded(name) => "the jobs running on {name} use more processors or memory than it has"
      :ends_too_soon(entry) => "{entry} has to end after it begins"
    }
  }
}

type Directory { positions: Map<Text, Size> }

fn Directory.new(machines: [Machine]) -> Directory {
  var positions = Map<Text, Size>()
  for position, machine in machines {
    if positions.has(machine.name) { fail Flaw.repeated_machine("machines", machine.name) }
    positions[machine.name] = position
  }

  Directory { positions }
}

fn Directory.look_up(self, names: [Text], entry: LogLine) -> List<Size> {
  var found = Set<Size>()
  for name in names {
    position = @positions.get(name) else fail Flaw.unknown_machine(entry, name)
    if not found.add(position) { fail Flaw.repeated_machine(entry, name) }
  }

  found.keys()
}

fn remaining_span(job: RunningJob, taken_at: Timestamp) -> Span {
  require second_of(taken_at) <= end_of_time - overdue_grace

  from = second_of(taken_at)
  is_overdue = job.ends_at <= taken_at
  Span {
    from,
    until: if is_overdue { from + overdue_grace } else { ending_second_of(job.ends_at) },
  }
}

fn closure_of(period: Maintenance, directory: Directory, entry: LogLine) -> Closure {
  from = second_of(period.from)
  until = period.until.map(ending_second_of) else end_of_time
  is_backward = period.until is some(end) and end <= period.from  // Rounding could hide this.
  if is_backward or from == end_of_time { fail Flaw.ends_too_soon(entry) }
  machines = if period.machines is some(names) {
    directory.look_up(names, entry)
  } else {
    directory.positions.values()
  }

  Closure { name: period.name, machines, span: Span { from, until } }
}

// Whether `after` is `before` with the queue added: each job in turn at its first place behind
// those ahead of it, and left out only if it has none.
pub spec fn is_replay(before: Layout, queue: [Request], now: Int, after: Layout) -> Bool {
  job = queue.last() else return after == before
  ahead = queue[..queue.size - 1]
  if is_replay(before, ahead, now, after) and after.is_first_place(job, now, none) { return true }
  place = after.bookings.last() else return false
  earlier = Layout { ..after, bookings: after.bookings[..after.bookings.size - 1] }
  is_replay(before, ahead, now, earlier) and earlier.is_first_place(job, now, place)
}

// This is backfilling: each job in turn takes the earliest gap that the jobs ahead of it have left.
// One that can never start holds nothing up.
fn book_queue(edit plan: Schedule, queue: [Request], now: Second) {
  claim is_replay((old plan).layout(), queue, now, plan.layout())

  // No job is moved once it has its place, and none is placed in maintenance.
  claim (old plan.bookings).is_prefix_of(plan.bookings) and plan.closures == old plan.closures
  claim every i in old plan.bookings.size..plan.bookings.size {
    every closure in plan.closures { not schedule.overlaps(plan.bookings[i], closure) }
  }

  for done, job in queue {
    invariant is_replay((old plan).layout(), queue[..done], now, plan.layout())

    if plan.find_place(job, now) is some(place) { plan.book(place) }
  }
}

pub fn check(cluster: Snapshot) -> Checked fails Flaw {
  taken_at = second_of(cluster.taken_at)
  if taken_at > end_of_time - overdue_grace { fail :too_late }
  directory = Directory.new(cluster.machines)
  var plan = Schedule.new(cluster.machines.map(each => Room {
    processors: each.processors,
    memory_mib: each.memory_mib,
  }))

  for index, job in cluster.running {
    need = Room { processors: job.processors, memory_mib: job.memory_mib }
    for machine in directory.look_up(job.machines, "running[{index}]") {
      if not plan.try_book(machine, need, remaining_span(job, cluster.taken_at)) {
        fail :overloaded(cluster.machines[machine].name)
      }
    }
  }

  with_running = plan
  for index, period in cluster.maintenance {
    plan.close(closure_of(period, directory, "maintenance[{index}]"))
  }

  Checked { taken_at, with_running, with_maintenance: plan, queued: cluster.queued }
}

pub fn Checked.replay(self) -> Forecast {
  var with_queue = @with_maintenance
  book_queue(edit with_queue, @queued, @taken_at)
  Forecast {
    taken_at: @taken_at,
    with_running: @with_running,
    with_maintenance: @with_maintenance,
    with_queue,
  }
}
