part of forecast

// What some of the running jobs use at any second is no more than all of them use at first.
proof fn load_is_highest_at_first(cluster: Snapshot, count: Int, machine: Machine, second: Int) {
  spec jobs = cluster.running
  spec now = rounded_down(cluster.taken_at)

  require 0 <= count <= jobs.size

  claim meaning.processors_running(jobs[..count], cluster.taken_at, machine, second)
    <= meaning.processors_running(jobs, cluster.taken_at, machine, now)
  claim meaning.memory_running(jobs[..count], cluster.taken_at, machine, second)
    <= meaning.memory_running(jobs, cluster.taken_at, machine, now)
}
