// The seconds at which maintenance alone shuts a job out: it couldn't start then, even on a cluster
// with no other jobs.
part proofs/shutout

import ./layout { Closure, is_closed }
import ./request { Request }
import ./schedule { Schedule }
import ./timeline { Second, Span }

// For a job that starts from `at` on, a closure is in the way on these machines, or no longer is.
data Change { at: Second, begins: Bool, machines: [Size] }

// How many things keep the job off each machine, and on how many machines nothing does.
type Tally { hindrances: List<Int>, usable: Int }
  claim @usable == @hindrances.count(each => each == 0)

// Whether a machine suits the job, and has no maintenance before the job would end.
spec fn is_usable(plan: Schedule, machine: Int, job: Request, start: Int) -> Bool {
  plan.layout().suits(job, machine) and every second in start..start + job.minutes * 60 {
    not is_closed(plan.closures, machine, second)
  }
}

spec fn is_shut_out(plan: Schedule, job: Request, start: Int) -> Bool {
  range_list(0, plan.capacities.size).count(machine => is_usable(plan, machine, job, start))
    < job.machines
}

pub spec fn seconds_shut_out(plan: Schedule, job: Request, from: Int, until: Int) -> Int {
  range_list(from, until).count(start => is_shut_out(plan, job, start))
}

// A machine that's too small, or outside the partition, has one hindrance that never goes away.
fn Tally.new(plan: Schedule, job: Request) -> Tally {
  hindrances = plan.suitable_for(job).map(is_suitable => Int(not is_suitable))
  Tally { hindrances, usable: hindrances.count(each => each == 0) }
}

fn Tally.apply(edit self, change: Change) {
  claim @hindrances.size == old @hindrances.size
  claim every machine, before in old @hindrances {
    @hindrances[machine] == before + change.effect_on(machine)
  }

  for machine in change.machines {
    if @hindrances[machine] == 0 { @usable -= 1 }
    @hindrances[machine] += if change.begins { 1 } else { -1 }
    if @hindrances[machine] == 0 { @usable += 1 }
  }
}

// The changes within `span`, in order. A closure is in the way from the first start at which the
// job couldn't finish before it.
fn changes_within(closures: [Closure], job: Request, span: Span) -> List<Change> {
  proved require every closure in closures { closure.span.from < closure.span.until }
  claim every change in result { change.at <= span.until }
  claim every j in 0..result.size {
    every i in 0..j { result[i].at <= result[j].at }
  }

  claim every start in span.from..span.until {
    every machine: Size {
      in_the_way = result.sum(change => change.effect_by(start, machine))
      in_the_way >= 0 and (in_the_way == 0) == is_clear(closures, machine, job, start)
    }
  }

  var changes = List<Change>()
  for done, closure in closures {
    invariant every change in changes { change.at <= span.until }
    invariant every start in span.from..span.until {
      every machine: Size {
        in_the_way = changes.sum(change => change.effect_by(start, machine))
        in_the_way >= 0 and (in_the_way == 0) == is_clear(closures[..done], machine, job, start)
      }
    }

    from = max(closure.span.from - job.minutes * 60 + 1, span.from)
    until = min(closure.span.until, span.until)
    if from < until {
      changes.push(Change { at: from, begins: true, machines: closure.machines })
      changes.push(Change { at: until, begins: false, machines: closure.machines })
    }
  }

  changes.sort_by_int(change => change.at)
  changes
}

// Returns the unbroken runs of seconds within `span` at which the job is shut out, in order.
pub fn runs_within(plan: Schedule, job: Request, span: Span) -> List<Span> {
  claim result.sum(run => run.length()) == seconds_shut_out(plan, job, span.from, span.until)
  claim every run in result { run.until > span.from }

  changes = changes_within(plan.closures, job, span)
  var runs = List<Span>(), tally = Tally(plan, job), now = span.from, done = 0
  while now < span.until {
    invariant span.from <= now <= max(span.from, span.until)

    // The runs have just the seconds before `now` at which the job is shut out.
    invariant runs.sum(run => run.length()) == seconds_shut_out(plan, job, span.from, now)
    invariant 0 <= done <= changes.size and every i in 0..done { changes[i].at <= now }

    // The tally has the changes that are done, so it stays right until the next one.
    invariant is_tally_of(tally, plan, job, changes[..done])

    while done < changes.size and changes[done].at <= now {
      tally.apply(changes[done])
      done += 1
    }

    next = changes.get(done)?.at else span.until
    prove every start in now..next {
      is_shut_out(plan, job, start) == (tally.usable < job.machines)
    } by {
      tally_is_right(tally, plan, job, changes, done, start)
    }

    proof counts_a_stretch(plan, job, span.from, now, next, tally.usable < job.machines)
    if tally.usable < job.machines {
      if edit runs.last() is some(run) and run.until == now {
        run.until = next
      } else {
        runs.push(Span { from: now, until: next })
      }
    }

    now = next
  }

  runs
}
