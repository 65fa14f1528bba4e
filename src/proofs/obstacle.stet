part of obstacle

proof fn too_large_never_starts(latest: Forecast, job: Request, start: Int) {
  claim if latest.with_queue.could_start(job, start) {
    latest.source.machines.count(machine => is_large_enough(machine, job)) >= job.machines
  }

  forecast.start_is_available(latest, job, start)
  prove every machine in latest.source.machines {
    if meaning.is_available(latest.source, machine, job, start) { is_large_enough(machine, job) }
  } by {
    prove meaning.processors_running(latest.source.running, latest.source.taken_at, machine, start)
      >= 0
    prove meaning.memory_running(latest.source.running, latest.source.taken_at, machine, start) >= 0
  }
}
