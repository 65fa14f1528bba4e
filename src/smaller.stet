// Finds smaller requests that would start sooner.
part proofs/smaller

import ./request { Request, max_amount }
import ./schedule { Schedule }
import ./timeline { Second, end_of_time }

const quarter_hour = 15  // In minutes.

pub data Suggestion { job: Request, start: Second }

type Part = minutes | machines | processors | memory | gpus

// A job that has GPUs keeps at least one, and a cut stays in the job's partition.
pub spec fn is_within(smaller: Request, job: Request) -> Bool {
  smaller.machines <= job.machines
    and smaller.processors <= job.processors
    and smaller.memory_mib <= job.memory_mib
    and smaller.minutes <= job.minutes
    and min(job.gpus, 1) <= smaller.gpus <= job.gpus
    and smaller.partition == job.partition
}

// Whether `smaller` is the job with no other parts cut than these.
spec fn cuts_only(smaller: Request, job: Request, parts: [Part]) -> Bool {
  is_within(smaller, job)
    and (parts.has(:minutes) or smaller.minutes == job.minutes)
    and (parts.has(:machines) or smaller.machines == job.machines)
    and (parts.has(:processors) or smaller.processors == job.processors)
    and (parts.has(:memory) or smaller.memory_mib == job.memory_mib)
    and (parts.has(:gpus) or smaller.gpus == job.gpus)
}

// Whether `other` has twice as much of each part as `smaller`, or else all that the job asked for.
spec fn is_double(other: Request, smaller: Request, job: Request) -> Bool {
  other.minutes == min(2 * smaller.minutes, job.minutes)
    and other.machines == min(2 * smaller.machines, job.machines)
    and other.processors == min(2 * smaller.processors, job.processors)
    and other.memory_mib == min(2 * smaller.memory_mib, job.memory_mib)
    and other.gpus == min(2 * smaller.gpus, job.gpus)
    and other.partition == job.partition
}

pub spec fn starts_after(plan: Schedule, job: Request, earliest: Int, deadline: Int) -> Bool {
  every start in earliest..=deadline { not plan.could_start(job, start) }
}

// Whether no more of the job could be kept without a later start.
spec fn is_fully_raised(plan: Schedule, found: Suggestion, job: Request, earliest: Int) -> Bool {
  every larger: Request {
    if is_within(found.job, larger) and is_within(larger, job) and larger != found.job {
      starts_after(plan, larger, earliest, found.start)
    }
  }
}

// Whether it wasn't halved once more than it had to be, to start by `deadline`.
spec fn is_halved_no_further(
  plan: Schedule,
  smaller: Request,
  job: Request,
  earliest: Int,
  deadline: Int,
) -> Bool {
  every double: Request {
    if is_double(double, smaller, job) { starts_after(plan, double, earliest, deadline) }
  }
}

// Whether the job starts after `deadline` however far these parts are cut.
spec fn is_no_use_to_cut(
  plan: Schedule,
  job: Request,
  parts: [Part],
  earliest: Int,
  deadline: Int,
) -> Bool {
  every smaller: Request {
    if cuts_only(smaller, job, parts) { starts_after(plan, smaller, earliest, deadline) }
  }
}

// Whether 15m would be more than the job asked for, or would keep this cut from starting before
// `start`.
spec fn is_15m_too_long(
  plan: Schedule,
  smaller: Request,
  job: Request,
  earliest: Int,
  start: Int,
) -> Bool {
  job.minutes < 15 or starts_after(plan, Request { ..smaller, minutes: 15 }, earliest, start - 1)
}

// Whether `given` is the cut that was found, with nothing changed but a time that was cut. Rounding
// that down never delays the start.
spec fn is_rounding_of(
  plan: Schedule,
  given: Suggestion,
  found: Suggestion,
  job: Request,
  earliest: Int,
  start: Int,
) -> Bool {
  given.job == Request { ..found.job, minutes: given.job.minutes }
    and if found.job.minutes == job.minutes {
      given == found
    } else if found.job.minutes >= 15 {
      given.job.minutes % 15 == 0
        and found.job.minutes - 15 < given.job.minutes <= found.job.minutes
        and given.start <= found.start
    } else if is_15m_too_long(plan, found.job, job, earliest, start) {
      given == found
    } else {
      given.job.minutes == 15
    }
}

// Whether `other` has the job's own time or whole quarter hours, or else less than 15m because that
// would be too long.
pub spec fn has_round_time(
  plan: Schedule,
  other: Request,
  job: Request,
  earliest: Int,
  start: Int,
) -> Bool {
  other.minutes == job.minutes
    or other.minutes % 15 == 0
    or (other.minutes < 15 and is_15m_too_long(plan, other, job, earliest, start))
}

fn amount_of(job: Request, which: Part) -> Size {
  match which {
    :minutes => job.minutes
    :machines => job.machines
    :processors => job.processors
    :memory => job.memory_mib
    :gpus => job.gpus
  }
}

fn with_amount(job: Request, which: Part, amount: Size) -> Request {
  match which {
    :minutes => Request { ..job, minutes: amount }
    :machines => Request { ..job, machines: amount }
    :processors => Request { ..job, processors: amount }
    :memory => Request { ..job, memory_mib: amount }
    :gpus => Request { ..job, gpus: amount }
  }
}

// Rounds up, so no part goes below 1, and a job with no GPUs still has none.
fn divided(job: Request, parts: [Part], divisor: Int) -> Request {
  require divisor >= 1
  claim cuts_only(result, job, parts)
  claim every which in parts {
    amount_of(result, which) == amount_of(job, which).ceil_div(divisor)
  }

  var smaller = job
  for which in parts {
    smaller = with_amount(smaller, which, amount_of(job, which).ceil_div(divisor))
  }

  smaller
}

pub fn try_out(plan: Schedule, job: Request, earliest: Second) -> Suggestion {
  claim result.job == job and plan.is_first_start(job, earliest, result.start)

  Suggestion { job, start: plan.start_of(job, earliest) }
}

// The last start that saves a tenth of the wait. A smaller gain isn't worth changing the job for.
pub fn deadline_for(start: Second, earliest: Second) -> Int {
  start - (start - earliest).ceil_div(10)
}

// Gives back as much of one part as can be had with no later start.
fn regrow(
  plan: Schedule,
  found: Suggestion,
  which: Part,
  job: Request,
  earliest: Second,
) -> Suggestion {
  proved require is_within(found.job, job) and plan.is_first_start(found.job, earliest, found.start)
  claim is_within(result.job, job) and plan.is_first_start(result.job, earliest, result.start)
  claim result.start <= found.start and cuts_only(found.job, result.job, [which])
  claim has_most_of(plan, result.job, which, job, earliest, found.start)

  var best = found, most: Int = amount_of(job, which)
  while amount_of(best.job, which) < most {
    invariant is_within(best.job, job) and most <= amount_of(job, which)
    invariant cuts_only(found.job, best.job, [which]) and amount_of(best.job, which) <= most
    invariant every other: Request {
      if is_within(found.job, other) and is_within(other, job) and amount_of(other, which) > most {
        starts_after(plan, other, earliest, found.start)
      }
    }

    amount = (amount_of(best.job, which) + most).ceil_div(2)
    larger = try_out(plan, with_amount(best.job, which, amount), earliest)
    if larger.start <= found.start { best = larger } else { most = amount - 1 }
  }

  best
}

// Halves these parts until the job would start by `deadline`. That keeps the suggestion close to
// what was asked for, where the very soonest start would usually be for a uselessly small job.
fn shrink(
  plan: Schedule,
  job: Request,
  parts: [Part],
  earliest: Second,
  deadline: Int,
) -> Suggestion? {
  proved require starts_after(plan, job, earliest, deadline) and deadline < end_of_time
  claim if result is some(found) {
    cuts_only(found.job, job, parts)
      and plan.is_first_start(found.job, earliest, found.start)
      and found.start <= deadline
      and is_halved_no_further(plan, found.job, job, earliest, deadline)
      and is_fully_raised(plan, found, job, earliest)
  } else {
    is_no_use_to_cut(plan, job, parts, earliest, deadline)
  }

  // Asking for less never delays a job, so the least that can be asked says whether any cut helps.
  least = divided(job, parts, max_amount)
  if least == job or plan.start_of(least, earliest) > deadline { return none }
  spec var too_late = job
  var found = try_out(plan, divided(job, parts, 2), earliest)
  while found.start > deadline {
    decreases found.job.minutes
      + found.job.machines
      + found.job.processors
      + found.job.memory_mib
      + found.job.gpus
    invariant cuts_only(too_late, job, parts) and cuts_only(found.job, too_late, parts)
    invariant starts_after(plan, too_late, earliest, deadline)
    invariant every which in parts {
      amount_of(too_late, which) <= 2 * amount_of(found.job, which)
    }

    invariant plan.is_first_start(found.job, earliest, found.start)

    prove is_within(least, found.job) and found.job != least
    prove any which in parts { amount_of(found.job, which) > 1 }
    spec too_late = found.job
    found = try_out(plan, divided(found.job, parts, 2), earliest)
  }

  spec halved = found
  for done, which in parts {
    invariant cuts_only(found.job, job, parts) and is_within(halved.job, found.job)
    invariant found.start <= halved.start and plan.is_first_start(found.job, earliest, found.start)
    invariant every raised in parts[..done] {
      has_most_of(plan, found.job, raised, job, earliest, found.start)
    }

    found = regrow(plan, found, which, job, earliest)
  }

  proof more_is_never_sooner(plan, too_late, earliest, deadline)
  found
}

// Returns a cut for each part that's worth cutting by itself, in the order of the parts. If none
// is, it tries cutting them all together. `start` is the job's own.
fn find_cuts(plan: Schedule, job: Request, earliest: Second, start: Second) -> List<Suggestion> {
  proved require plan.is_first_start(job, earliest, start)

  spec wait = start - earliest
  spec last_worthwhile = earliest + 9 * wait / 10

  claim every found in result {
    is_within(found.job, job)
      and plan.is_first_start(found.job, earliest, found.start)
      and found.start < start
  }

  // Each saves a tenth of the wait, wasn't halved again once it did, and keeps all that it can with
  // that start.
  claim every found in result {
    found.start <= last_worthwhile
      and is_halved_no_further(plan, found.job, job, earliest, last_worthwhile)
      and is_fully_raised(plan, found, job, earliest)
  }

  // There's one for each part that's enough by itself, and there's one if any cut at all is enough.
  claim every which: Part {
    wait == 0
      or result.count(found => cuts_only(found.job, job, [which]))
        == Int(not is_no_use_to_cut(plan, job, [which], earliest, last_worthwhile))
  }

  claim result.is_empty()
    == (wait == 0 or is_no_use_to_cut(plan, job, Part.all, earliest, last_worthwhile))

  // Several parts are cut only if no one is enough.
  claim every found in result {
    (any which: Part { cuts_only(found.job, job, [which]) })
      or (result.size == 1 and every which: Part {
        is_no_use_to_cut(plan, job, [which], earliest, last_worthwhile)
      })
  }

  claim result.size <= 5

  claim never panics
  claim terminates

  if start == earliest { return [] }
  deadline = deadline_for(start, earliest)
  var all = List<Suggestion>()
  prove deadline == last_worthwhile
  for done, which in Part.all {
    invariant every cut: Part {
      all.count(found => cuts_only(found.job, job, [cut]))
        == Int(Int(cut) < done and not is_no_use_to_cut(plan, job, [cut], earliest, deadline))
    }

    if shrink(plan, job, [which], earliest, deadline) is some(found) { all.push(found) }
  }

  if all.is_empty() and shrink(plan, job, Part.all, earliest, deadline) is some(found) {
    all.push(found)
  }

  all
}

// Rounds a time that was cut down to quarter hours, with one as the least. Raising it to that may
// ask for more than the job did, or start no sooner than `start`, and then the cut is left as it
// is.
fn rounded(
  plan: Schedule,
  found: Suggestion,
  job: Request,
  earliest: Second,
  start: Second,
) -> Suggestion {
  proved require is_within(found.job, job) and plan.is_first_start(found.job, earliest, found.start)
  proved require found.start < start

  // Rounding never asks for more than the job did, or loses all of the gain.
  claim is_within(result.job, job) and result.start < start
  claim plan.is_first_start(result.job, earliest, result.start)
  claim is_rounding_of(plan, result, found, job, earliest, start)

  if found.job.minutes == job.minutes { return found }
  minutes = max(found.job.minutes / quarter_hour, 1) * quarter_hour
  if minutes > job.minutes { return found }
  tried = try_out(plan, Request { ..found.job, minutes }, earliest)
  proof more_is_never_sooner(plan, tried.job, earliest, found.start)
  if tried.start < start { tried } else { found }
}

// Returns the cuts with their times rounded, and the soonest first. They're only sorted after
// rounding, so that those which then tie are in the order of their parts.
pub fn suggestions(plan: Schedule, job: Request, earliest: Second) -> List<Suggestion> {
  spec own_start = plan.start_of(job, earliest)
  spec cuts = find_cuts(plan, job, earliest, own_start)

  // No cut is lost or added, so all that's claimed of finding them holds here.
  claim result.size == cuts.size
  claim every found in cuts {
    any given in result { is_rounding_of(plan, given, found, job, earliest, own_start) }
  }

  claim every given in result {
    any found in cuts { is_rounding_of(plan, given, found, job, earliest, own_start) }
  }

  claim every found in result { has_round_time(plan, found.job, job, earliest, own_start) }
  claim every found in result {
    is_within(found.job, job)
      and plan.is_first_start(found.job, earliest, found.start)
      and found.start < end_of_time
      and every start in earliest..=found.start { not plan.could_start(job, start) }
  }

  claim result.size <= 5 and every i in 1..result.size { result[i - 1].start <= result[i].start }

  claim never panics
  claim terminates

  start = plan.start_of(job, earliest)
  var all =
    find_cuts(plan, job, earliest, start).map(found => rounded(plan, found, job, earliest, start))
  all.sort_by_int(found => found.start)
  all
}
