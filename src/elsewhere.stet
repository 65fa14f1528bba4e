// Finds another partition in which the same job would start sooner.
import ./partition { Partition }
import ./request { Request }
import ./schedule { Schedule }
import ./smaller { Suggestion, starts_after }
import ./timeline { Second }

// Whether the job would start after `deadline` in each of these partitions that may be offered.
spec fn are_no_use(
  plan: Schedule,
  partitions: [Partition],
  job: Request,
  earliest: Int,
  deadline: Int,
) -> Bool {
  every other in partitions {
    if other.suggest {
      starts_after(plan, Request { ..job, partition: other.name }, earliest, deadline)
    }
  }
}

// Whether it's the same job in one of these partitions that may be offered, with its own first
// start. No other is sooner, and none that's listed before it is as soon.
spec fn is_soonest_of(
  plan: Schedule,
  partitions: [Partition],
  job: Request,
  earliest: Int,
  found: Suggestion,
) -> Bool {
  plan.is_first_start(found.job, earliest, found.start)
    and are_no_use(plan, partitions, job, earliest, found.start - 1)
    and any i, chosen in partitions {
      chosen.suggest
        and found.job == Request { ..job, partition: chosen.name }
        and are_no_use(plan, partitions[..i], job, earliest, found.start)
    }
}

// `start` is the job's start where it is. Its own partition saves nothing, so is never returned.
pub fn best_move(plan: Schedule, job: Request, earliest: Second, start: Second) -> Suggestion? {
  proved require start >= earliest

  spec last_worthwhile = earliest + 9 * (start - earliest) / 10

  // It saves a tenth of the wait, and there's one if any partition that may be offered would.
  claim if result is some(found) {
    found.start < start
      and found.start <= last_worthwhile
      and is_soonest_of(plan, plan.partitions.all, job, earliest, found)
  } else {
    start == earliest or are_no_use(plan, plan.partitions.all, job, earliest, last_worthwhile)
  }

  claim never panics
  claim terminates

  if start == earliest { return none }
  var best: Suggestion? = none, deadline = smaller.deadline_for(start, earliest)
  for done, other in plan.partitions.all {
    invariant if best is some(found) {
      found.start <= last_worthwhile
        and deadline == found.start - 1
        and is_soonest_of(plan, plan.partitions.all[..done], job, earliest, found)
    } else {
      deadline == last_worthwhile
    }

    invariant are_no_use(plan, plan.partitions.all[..done], job, earliest, deadline)

    if not other.suggest { continue }
    tried = smaller.try_out(plan, Request { ..job, partition: other.name }, earliest)
    if tried.start <= deadline {
      deadline = tried.start - 1
      best = tried
    }
  }

  best
}
