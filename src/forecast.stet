// Replays a snapshot into a schedule. That's done once, and then every question only reads it.
part proofs/forecast

import time { Timestamp }
import ./layout { Closure, Layout, is_replay }
import ./meaning {
  are_closures_of, end_of_run, has_machines, has_running, is_before_queue, rounded_down,
}
import ./partition { Partition, Partitions, are_in_order }
import ./request { Request }
import ./schedule { Schedule }
import ./snapshot { Machine, Maintenance, RunningJob, Snapshot }
import ./timeline { Room, Second, Span, end_of_time, ending_second_of, second_of }

// A job that's past its limit and still running is given this many seconds to be cleaned up.
const overdue_grace = 60

// Each schedule adds to the one before. The first two only serve to explain a wait.
pub type Forecast {
  pub readonly source: ProofOnly<Snapshot>,
  pub readonly taken_at: Second,
  pub readonly with_running: Schedule,
  pub readonly with_maintenance: Schedule,
  pub readonly with_queue: Schedule,
}
  // It has all of its snapshot's machines, partitions, running jobs, maintenance and queue, and
  // nothing else.
  claim @taken_at == rounded_down(@source.taken_at)
  claim is_before_queue(@with_running.layout(), @source, [])
  claim is_before_queue(@with_maintenance.layout(), @source, @source.maintenance)
  claim is_replay(@with_maintenance.layout(), @source.queued, @taken_at, @with_queue.layout())

// A snapshot that has no flaw, and whose maintenance and queue are still to be replayed.
pub type Checked {
  pub readonly source: ProofOnly<Snapshot>,
  pub readonly taken_at: Second,
  with_running: Schedule,
  closures: List<Closure>,
  queued: List<Request>,
}
  claim @taken_at == rounded_down(@source.taken_at)
  claim is_before_queue(@with_running.layout(), @source, [])
  claim are_closures_of(@closures, @source, @source.maintenance)
  claim layout.are_closures_on(@closures, @source.machines.size)
  claim @queued == @source.queued

// Why a snapshot can't be right. `entry` says where, as in "running[3]".
pub type Flaw =
  | too_late
  | repeated_machine(entry: LogLine, name: Text)
  | unknown_machine(entry: LogLine, name: Text)
  | repeated_partition(name: Text)
  | unknown_partition(entry: LogLine, name: Text)
  | overloaded(name: Text)
  | ends_too_soon(entry: LogLine)

pub Flaw is Shown {
  fn text(self) -> LogLine {
    match self {
      :too_late => "taken_at is at the very end of the calendar"
      :repeated_machine(entry, name) => "{entry} has the machine {name} twice"
      :unknown_machine(entry, name) => "{entry} names the unknown machine {name}"
      :repeated_partition(name) => "there are two partitions named {name}"
      :unknown_partition(entry, name) => "{entry} names the unknown partition {name}"
      :overloaded(name) =>
        "the jobs running on {name} use more processors, memory or GPUs than it has"
      :ends_too_soon(entry) => "{entry} has to end after it begins"
    }
  }
}

type Directory { positions: Map<Text, Size> }
  claim every name, i in @positions {
    every other, j in @positions { i != j or name == other }
  }

// Whether it has the position of each of these machines, and no others.
spec fn Directory.lists(self, machines: [Machine]) -> Bool {
  @positions.size == machines.size
    and (every i, machine in machines { @positions.get(machine.name) == i })
    and every name, i in @positions { i < machines.size and machines[i].name == name }
}

fn Directory.new(machines: [Machine]) -> Directory {
  claim succeeds == meaning.has_no_repeats(machines)
  claim if succeeds { result.lists(machines) }

  var positions = Map<Text, Size>()
  for position, machine in machines {
    invariant Directory { positions }.lists(machines[..position])

    if positions.has(machine.name) { fail Flaw.repeated_machine("machines", machine.name) }
    positions[machine.name] = position
  }

  Directory { positions }
}

fn Directory.look_up(self, names: [Text], entry: LogLine) -> List<Size> {
  claim succeeds == every j, name in names {
    @positions.has(name) and every i in 0..j { names[i] != name }
  }

  claim if succeeds {
    result.size == names.size
      and (every i, name in names { @positions.get(name) == result[i] })
      and every j in 0..result.size {
        every i in 0..j { result[i] != result[j] }
      }
  }

  var found = Set<Size>()
  for done, name in names {
    invariant found.size == done
      and every i in 0..done { @positions.get(names[i]) == found.keys()[i] }

    position = @positions.get(name) else fail Flaw.unknown_machine(entry, name)
    if not found.add(position) { fail Flaw.repeated_machine(entry, name) }
  }

  found.keys()
}

fn partitions_of(cluster: Snapshot, directory: Directory) -> Partitions {
  proved require directory.lists(cluster.machines)
  claim succeeds == meaning.are_sound_partitions(cluster.partitions, cluster.machines)
  claim if succeeds {
    meaning.are_partitions_of(result.all, cluster)
      and every each in result.all { are_in_order(each.machines, cluster.machines.size) }
  }

  if cluster.partitions.is_empty() { return Partitions.whole_cluster(cluster.machines.size) }
  var partitions = Partitions.new()
  for index, listed in cluster.partitions {
    invariant partitions.all.size == index and every i, each in partitions.all {
      meaning.is_read_from(each, cluster.partitions[i], cluster.machines)
        and are_in_order(each.machines, cluster.machines.size)
    }

    invariant meaning.are_sound_partitions(cluster.partitions[..index], cluster.machines)

    var machines = directory.look_up(listed.machines, "partitions[{index}]")
    machines.sort_by_int(machine => machine)
    added = Partition {
      name: listed.name,
      machines,
      max_minutes: listed.max_minutes,
      suggest: listed.suggest,
    }

    if not partitions.try_add(added) { fail Flaw.repeated_partition(listed.name) }
  }

  partitions
}

fn check_queue(cluster: Snapshot, partitions: Partitions) {
  proved require meaning.are_partitions_of(partitions.all, cluster)
  claim succeeds == every job in cluster.queued { meaning.has_known_partition(cluster, job) }

  for index, job in cluster.queued {
    if job.partition is some(name) and partitions.find(name) is none {
      fail Flaw.unknown_partition("queued[{index}]", name)
    }
  }
}

fn remaining_span(job: RunningJob, taken_at: Timestamp) -> Span {
  require second_of(taken_at) <= end_of_time - overdue_grace
  claim result.from == rounded_down(taken_at) and result.until == end_of_run(job, taken_at)
  claim result.from < result.until

  from = second_of(taken_at)
  is_overdue = job.ends_at <= taken_at
  Span {
    from,
    until: if is_overdue { from + overdue_grace } else { ending_second_of(job.ends_at) },
  }
}

fn closure_of(period: Maintenance, directory: Directory, entry: LogLine) -> Closure {
  from = second_of(period.from)
  until = period.until.map(ending_second_of) else end_of_time
  is_backward = period.until is some(end) and end <= period.from  // Rounding could hide this.
  if is_backward or from == end_of_time { fail Flaw.ends_too_soon(entry) }
  machines = if period.machines is some(names) {
    directory.look_up(names, entry)
  } else {
    directory.positions.values()
  }

  Closure { name: period.name, machines, span: Span { from, until } }
}

fn book_running(edit plan: Schedule, cluster: Snapshot, directory: Directory) {
  proved require directory.lists(cluster.machines) and has_machines(plan.layout(), cluster.machines)
  proved require plan.bookings.is_empty() and plan.closures.is_empty()
  proved require rounded_down(cluster.taken_at) <= end_of_time - overdue_grace
  claim plan.capacities == old plan.capacities and plan.closures == old plan.closures
  claim plan.partitions.all == old plan.partitions.all
  claim succeeds == meaning.is_sound_running(cluster)
  claim if succeeds { has_running(plan.layout(), cluster, cluster.running) }

  for index, job in cluster.running {
    invariant plan.capacities == old plan.capacities and plan.closures == old plan.closures
    invariant has_running(plan.layout(), cluster, cluster.running[..index])
    invariant every earlier in cluster.running[..index] {
      meaning.are_machines(earlier.machines, cluster.machines)
    }

    need = Room {
      processors: u32(job.processors),
      memory_mib: u32(job.memory_mib),
      gpus: u32(job.gpus),
    }

    span = remaining_span(job, cluster.taken_at)
    machines = directory.look_up(job.machines, "running[{index}]")
    prove every i, machine in cluster.machines { machines.has(i) == job.machines.has(machine.name) }
    spec before = plan.bookings
    for done, machine in machines {
      invariant plan.capacities == old plan.capacities and plan.closures == old plan.closures
      invariant adds_use(before, plan.bookings, machines[..done], need, span)

      if not plan.try_book(machine, need, span) {
        prove not machines[..done].has(machine) and job.machines.has(cluster.machines[machine].name)
        proof no_room_is_a_flaw(cluster, index, plan.layout(), machine, need, span)
        fail Flaw.overloaded(cluster.machines[machine].name)
      }
    }
  }
}

fn closures_of(cluster: Snapshot, directory: Directory) -> List<Closure> {
  proved require directory.lists(cluster.machines)
  claim succeeds
    == every period in cluster.maintenance { meaning.is_sound_period(period, cluster.machines) }
  claim if succeeds { are_closures_of(result, cluster, cluster.maintenance) }

  var closures = List<Closure>()
  for index, period in cluster.maintenance {
    invariant are_closures_of(closures, cluster, cluster.maintenance[..index])
    invariant every earlier in cluster.maintenance[..index] {
      meaning.is_sound_period(earlier, cluster.machines)
    }

    closures.push(closure_of(period, directory, "maintenance[{index}]"))
  }

  closures
}

pub fn check(cluster: Snapshot) -> Checked fails Flaw {
  claim succeeds == meaning.is_sound(cluster)
  claim if succeeds { result.source == cluster }
  claim never panics  // A panic during a reload would end the server.

  taken_at = second_of(cluster.taken_at)
  if taken_at > end_of_time - overdue_grace { fail :too_late }
  directory = Directory.new(cluster.machines)
  partitions = partitions_of(cluster, directory)
  check_queue(cluster, partitions)
  capacities = cluster.machines.map(each => Room {
    processors: u32(each.processors),
    memory_mib: u32(each.memory_mib),
    gpus: u32(each.gpus),
  })

  var with_running = Schedule.new(capacities, partitions)
  book_running(edit with_running, cluster, directory)
  Checked {
    source: proof_only(cluster),
    taken_at,
    with_running,
    closures: closures_of(cluster, directory),
    queued: cluster.queued,
  }
}

pub fn Checked.replay(self) -> Forecast {
  claim result.source == @source and result.taken_at == @taken_at
  claim never panics
  claim terminates

  var with_maintenance = @with_running.duplicate()
  with_maintenance.close(@closures)
  var with_queue = with_maintenance.duplicate()
  with_queue.book_queue(@queued, @taken_at)
  Forecast {
    source: @source,
    taken_at: @taken_at,
    with_running: @with_running.duplicate(),
    with_maintenance,
    with_queue,
  }
}

// The partition that a job names, if the snapshot doesn't have it.
pub fn Forecast.unknown_partition(self, job: Request) -> Text? {
  claim result == if meaning.has_known_partition(@source, job) { none } else { job.partition }

  if @with_queue.partition_of(job) is none { job.partition } else { none }
}
