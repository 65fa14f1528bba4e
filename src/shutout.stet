// The seconds at which maintenance alone shuts a job out: it couldn't start then, even on a cluster
// with no other jobs.
import ./request { Request }
import ./schedule { Schedule, is_closed, need_of }

// Whether a machine is large enough for the job, and has no maintenance before the job would end.
spec fn is_usable(plan: Schedule, machine: Int, job: Request, start: Int) -> Bool {
  0 <= machine < plan.capacities.size
    and plan.capacities[machine].holds(need_of(job))
    and every second in start..start + job.minutes * 60 {
      not is_closed(plan.closures, machine, second)
    }
}

spec fn is_shut_out(plan: Schedule, job: Request, start: Int) -> Bool {
  range_list(0, plan.capacities.size).count(machine => is_usable(plan, machine, job, start))
    < job.machines
}

pub spec fn seconds_shut_out(plan: Schedule, job: Request, from: Int, until: Int) -> Int {
  range_list(from, until).count(start => is_shut_out(plan, job, start))
}
