part of forecast

// What some of the running jobs use at any second is no more than all of them use at first.
proof fn load_is_highest_at_first(cluster: Snapshot, count: Int, machine: Machine, second: Int) {
  spec jobs = cluster.running
  spec now = rounded_down(cluster.taken_at)

  require 0 <= count <= jobs.size

  claim meaning.processors_running(jobs[..count], cluster.taken_at, machine, second)
    <= meaning.processors_running(jobs, cluster.taken_at, machine, now)
  claim meaning.memory_running(jobs[..count], cluster.taken_at, machine, second)
    <= meaning.memory_running(jobs, cluster.taken_at, machine, now)
}

proof fn free_is_available(latest: Forecast, machine: Int, job: Request, start: Int) {
  spec cluster = latest.source
  spec need = Room { processors: job.processors, memory_mib: job.memory_mib }

  require latest.with_queue.layout().is_free(machine, need, start, job.minutes * 60)

  claim machine < cluster.machines.size
    and meaning.is_available(cluster, cluster.machines[machine], job, start)
}

pub proof fn start_is_available(latest: Forecast, job: Request, start: Int) {
  spec cluster = latest.source
  claim if latest.with_queue.could_start(job, start) {
    cluster.machines.count(machine => meaning.is_available(cluster, machine, job, start))
      >= job.machines
  }

  spec need = Room { processors: job.processors, memory_mib: job.memory_mib }
  prove every i, machine in cluster.machines {
    if latest.with_queue.layout().is_free(i, need, start, job.minutes * 60) {
      meaning.is_available(cluster, machine, job, start)
    }
  } by {
    free_is_available(latest, i, job, start)
  }
}
