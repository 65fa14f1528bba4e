part of shutout

// What a change adds to a machine's hindrances.
spec fn Change.effect_on(self, machine: Int) -> Int {
  times = @machines.count(each => each == machine)
  if @begins { times } else { -times }
}

// The same, if the change has happened by `start`.
spec fn Change.effect_by(self, start: Int, machine: Int) -> Int {
  if @at <= start { @effect_on(machine) } else { 0 }
}

// Whether the job would miss all of a machine's maintenance.
spec fn is_clear(closures: [Closure], machine: Size, job: Request, start: Int) -> Bool {
  every closure in closures {
    not (closure.machines.has(machine)
      and closure.span.from - job.minutes * 60 < start < closure.span.until)
  }
}

spec fn is_tally_of(tally: Tally, plan: Schedule, job: Request, changes: [Change]) -> Bool {
  tally.hindrances.size == plan.capacities.size and every machine in 0..plan.capacities.size {
    tally.hindrances[machine]
      == Int(not plan.layout().suits(job, machine))
        + changes.sum(change => change.effect_on(machine))
  }
}

proof fn usable_if_clear(plan: Schedule, machine: Int, job: Request, start: Int) {
  require 0 <= machine < plan.capacities.size
  claim is_usable(plan, machine, job, start)
    == (plan.layout().suits(job, machine) and is_clear(plan.closures, machine, job, start))
}

proof fn effects_so_far(changes: [Change], done: Int, start: Int, machine: Int) {
  require 0 <= done <= changes.size
  require every i, change in changes { (change.at <= start) == (i < done) }
  claim changes.sum(change => change.effect_by(start, machine))
    == changes[..done].sum(change => change.effect_on(machine))
}

proof fn tally_is_right(
  tally: Tally,
  plan: Schedule,
  job: Request,
  changes: [Change],
  done: Int,
  start: Int,
) {
  require 0 <= done <= changes.size, is_tally_of(tally, plan, job, changes[..done])
  require every i, change in changes { (change.at <= start) == (i < done) }
  require every machine: Size {
    in_the_way = changes.sum(change => change.effect_by(start, machine))
    in_the_way >= 0 and (in_the_way == 0) == is_clear(plan.closures, machine, job, start)
  }

  claim is_shut_out(plan, job, start) == (tally.usable < job.machines)

  prove every machine in 0..plan.capacities.size {
    is_usable(plan, machine, job, start) == (tally.hindrances[machine] == 0)
  } by {
    usable_if_clear(plan, machine, job, start)
    effects_so_far(changes, done, start, machine)
  }
}

proof fn counts_a_stretch(
  plan: Schedule,
  job: Request,
  from: Int,
  now: Int,
  next: Int,
  is_out: Bool,
) {
  require from <= now <= next
  require every start in now..next { is_shut_out(plan, job, start) == is_out }
  claim seconds_shut_out(plan, job, from, next)
    == seconds_shut_out(plan, job, from, now) + if is_out { next - now } else { 0 }
}
