// What a snapshot says, for claims to use. It's written from README.md and NOTES.md, and calls none
// of the code that reads a snapshot into a schedule.
import time { Timestamp }
import ./layout { Closure, Layout, gpus_used, memory_used, processors_used }
import ./partition
import ./request { Request }
import ./snapshot { Machine, Maintenance, Partition, RunningJob, Snapshot }
import ./timeline { end_of_time }

pub spec fn rounded_down(moment: Timestamp) -> Int { moment.to_parts().0 }

spec fn rounded_up(moment: Timestamp) -> Int {
  min(moment.to_parts().0 + Int(moment.to_parts().1 > 0), end_of_time)
}

spec fn is_before(first: Timestamp, second: Timestamp) -> Bool {
  first.to_parts() < second.to_parts()
}

// A job that's at or past its limit is taken to end a minute after the snapshot.
pub spec fn end_of_run(job: RunningJob, taken_at: Timestamp) -> Int {
  if is_before(taken_at, job.ends_at) {
    rounded_up(job.ends_at)
  } else {
    rounded_down(taken_at) + 60
  }
}

pub spec fn runs_on(job: RunningJob, taken_at: Timestamp, machine: Machine, second: Int) -> Bool {
  job.machines.has(machine.name) and rounded_down(taken_at) <= second < end_of_run(job, taken_at)
}

pub spec fn processors_running(
  jobs: [RunningJob],
  taken_at: Timestamp,
  machine: Machine,
  second: Int,
) -> Int {
  jobs.sum(job => if runs_on(job, taken_at, machine, second) { job.processors } else { 0 })
}

pub spec fn memory_running(
  jobs: [RunningJob],
  taken_at: Timestamp,
  machine: Machine,
  second: Int,
) -> Int {
  jobs.sum(job => if runs_on(job, taken_at, machine, second) { job.memory_mib } else { 0 })
}

pub spec fn gpus_running(
  jobs: [RunningJob],
  taken_at: Timestamp,
  machine: Machine,
  second: Int,
) -> Int {
  jobs.sum(job => if runs_on(job, taken_at, machine, second) { job.gpus } else { 0 })
}

pub spec fn covers(period: Maintenance, machine: Machine) -> Bool {
  names = period.machines else return true
  names.has(machine.name)
}

pub spec fn is_large_enough(machine: Machine, job: Request) -> Bool {
  job.processors <= machine.processors
    and job.memory_mib <= machine.memory_mib
    and job.gpus <= machine.gpus
}

// Whether a job that gives this name, or none, is in the partition at position `i`.
pub spec fn is_chosen(listed: Partition, i: Int, name: Text?) -> Bool {
  if name is some(given) { listed.name == given } else { i == 0 }
}

pub spec fn has_known_partition(cluster: Snapshot, job: Request) -> Bool {
  name = job.partition else return true
  any listed in cluster.partitions { listed.name == name }
}

// With no partitions, a job may use any machine.
pub spec fn is_in_partition(cluster: Snapshot, job: Request, machine: Machine) -> Bool {
  if cluster.partitions.is_empty() { return job.partition is none }
  any i, listed in cluster.partitions {
    is_chosen(listed, i, job.partition) and listed.machines.has(machine.name)
  }
}

pub spec fn is_suitable(cluster: Snapshot, job: Request, machine: Machine) -> Bool {
  is_in_partition(cluster, job, machine) and is_large_enough(machine, job)
}

pub spec fn is_too_long(cluster: Snapshot, job: Request) -> Bool {
  any i, listed in cluster.partitions {
    is_chosen(listed, i, job.partition)
      and listed.max_minutes is some(limit)
      and job.minutes > limit
  }
}

pub spec fn end_of_period(period: Maintenance) -> Int {
  if period.until is some(until) { rounded_up(until) } else { end_of_time }
}

// Whether a single period closes the machine from the beginning of a wait until after its `start`.
pub spec fn is_out_of_service(
  cluster: Snapshot,
  machine: Machine,
  earliest: Int,
  start: Int,
) -> Bool {
  any period in cluster.maintenance {
    covers(period, machine)
      and rounded_down(period.from) <= earliest
      and start < end_of_period(period)
  }
}

// Whether a job could have this machine from `start`, if there were no queue.
pub spec fn is_available(cluster: Snapshot, machine: Machine, job: Request, start: Int) -> Bool {
  every second in start..start + job.minutes * 60 {
    processors_running(cluster.running, cluster.taken_at, machine, second) + job.processors
        <= machine.processors
      and memory_running(cluster.running, cluster.taken_at, machine, second) + job.memory_mib
        <= machine.memory_mib
      and gpus_running(cluster.running, cluster.taken_at, machine, second) + job.gpus
        <= machine.gpus
      and every period in cluster.maintenance {
        not (covers(period, machine)
          and rounded_down(period.from) <= second < end_of_period(period))
      }
  }
}

// Whether the job's partition allows it, and would have enough machines from `start` if there were
// no queue.
pub spec fn is_possible(cluster: Snapshot, job: Request, start: Int) -> Bool {
  not is_too_long(cluster, job)
    and cluster.machines.count(machine => {
      is_in_partition(cluster, job, machine) and is_available(cluster, machine, job, start)
    }) >= job.machines
}

pub spec fn has_machines(plan: Layout, machines: [Machine]) -> Bool {
  plan.capacities.size == machines.size and every i, machine in machines {
    plan.capacities[i].processors == machine.processors
      and plan.capacities[i].memory_mib == machine.memory_mib
      and plan.capacities[i].gpus == machine.gpus
  }
}

pub spec fn is_read_from(
  planned: partition.Partition,
  listed: Partition,
  machines: [Machine],
) -> Bool {
  planned.name == listed.name
    and planned.max_minutes == listed.max_minutes
    and planned.suggest == listed.suggest
    and every i, machine in machines {
      planned.machines.has(i) == listed.machines.has(machine.name)
    }
}

// With no partitions, there's one with no name and no limit, which has every machine.
pub spec fn are_partitions_of(planned: [partition.Partition], cluster: Snapshot) -> Bool {
  if cluster.partitions.is_empty() {
    planned.size == 1
      and planned[0].name is none
      and planned[0].max_minutes is none
      and every i in 0..cluster.machines.size { planned[0].machines.has(i) }
  } else {
    planned.size == cluster.partitions.size and every i, listed in cluster.partitions {
      is_read_from(planned[i], listed, cluster.machines)
    }
  }
}

// Whether the bookings use just what these jobs do, on every machine and at every second.
pub spec fn has_running(plan: Layout, cluster: Snapshot, jobs: [RunningJob]) -> Bool {
  every i, machine in cluster.machines {
    every second: Int {
      processors_used(plan.bookings, i, second)
          == processors_running(jobs, cluster.taken_at, machine, second)
        and memory_used(plan.bookings, i, second)
          == memory_running(jobs, cluster.taken_at, machine, second)
        and gpus_used(plan.bookings, i, second)
          == gpus_running(jobs, cluster.taken_at, machine, second)
    }
  }
}

pub spec fn is_closure_of(closure: Closure, period: Maintenance, machines: [Machine]) -> Bool {
  closure.name == period.name
    and closure.span.from == rounded_down(period.from)
    and closure.span.until == end_of_period(period)
    and (every i in closure.machines { i < machines.size })
    and every i, machine in machines { closure.machines.has(i) == covers(period, machine) }
}

pub spec fn are_closures_of(
  closures: [Closure],
  cluster: Snapshot,
  periods: [Maintenance],
) -> Bool {
  closures.size == periods.size
    and every i, period in periods { is_closure_of(closures[i], period, cluster.machines) }
}

// Whether a plan has the snapshot's machines, partitions and running jobs, and these periods, and
// nothing else.
pub spec fn is_before_queue(plan: Layout, cluster: Snapshot, periods: [Maintenance]) -> Bool {
  has_machines(plan, cluster.machines)
    and are_partitions_of(plan.partitions, cluster)
    and has_running(plan, cluster, cluster.running)
    and are_closures_of(plan.closures, cluster, periods)
}

pub spec fn has_no_repeats(machines: [Machine]) -> Bool {
  every j in 0..machines.size {
    every i in 0..j { machines[i].name != machines[j].name }
  }
}

// Whether each of these names is a machine's, and none is given twice.
pub spec fn are_machines(names: [Text], machines: [Machine]) -> Bool {
  every j, name in names {
    machines.any(machine => machine.name == name) and every i in 0..j { names[i] != name }
  }
}

// Every running job is running at the snapshot's time, so that's when a machine's load is highest.
pub spec fn is_sound_running(cluster: Snapshot) -> Bool {
  now = rounded_down(cluster.taken_at)
  (every job in cluster.running { are_machines(job.machines, cluster.machines) })
    and every machine in cluster.machines {
      processors_running(cluster.running, cluster.taken_at, machine, now) <= machine.processors
        and memory_running(cluster.running, cluster.taken_at, machine, now) <= machine.memory_mib
        and gpus_running(cluster.running, cluster.taken_at, machine, now) <= machine.gpus
    }
}

pub spec fn is_sound_period(period: Maintenance, machines: [Machine]) -> Bool {
  rounded_down(period.from) < end_of_time
    and (if period.until is some(until) { is_before(period.from, until) } else { true })
    and if period.machines is some(names) { are_machines(names, machines) } else { true }
}

pub spec fn are_sound_partitions(partitions: [Partition], machines: [Machine]) -> Bool {
  every j, listed in partitions {
    are_machines(listed.machines, machines)
      and every i in 0..j { partitions[i].name != listed.name }
  }
}

// Whether a snapshot has none of the flaws for which it's refused.
pub spec fn is_sound(cluster: Snapshot) -> Bool {
  rounded_down(cluster.taken_at) + 60 <= end_of_time
    and has_no_repeats(cluster.machines)
    and are_sound_partitions(cluster.partitions, cluster.machines)
    and (every job in cluster.queued { has_known_partition(cluster, job) })
    and is_sound_running(cluster)
    and every period in cluster.maintenance { is_sound_period(period, cluster.machines) }
}
