// Finds smaller requests that would start sooner.
import ./request { Amount, Request, max_amount }
import ./schedule { Schedule }
import ./timeline { Second, end_of_time }

pub data Suggestion { job: Request, start: Second }

type Part = minutes | machines | processors | memory

pub spec fn is_within(smaller: Request, job: Request) -> Bool {
  smaller.machines <= job.machines
    and smaller.processors <= job.processors
    and smaller.memory_mib <= job.memory_mib
    and smaller.minutes <= job.minutes
}

fn amount_of(job: Request, which: Part) -> Amount {
  match which {
    :minutes => job.minutes
    :machines => job.machines
    :processors => job.processors
    :memory => job.memory_mib
  }
}

fn with_amount(job: Request, which: Part, amount: Amount) -> Request {
  match which {
    :minutes => Request { ..job, minutes: amount }
    :machines => Request { ..job, machines: amount }
    :processors => Request { ..job, processors: amount }
    :memory => Request { ..job, memory_mib: amount }
  }
}

// Rounds up, so no part goes below 1.
fn divided(job: Request, parts: [Part], divisor: Int) -> Request {
  require divisor >= 1
  claim is_within(result, job)

  var smaller = job
  for which in parts {
    smaller = with_amount(smaller, which, amount_of(job, which).ceil_div(divisor))
  }

  smaller
}

fn try_out(plan: Schedule, job: Request, earliest: Second) -> Suggestion {
  claim result.job == job and plan.is_first_start(job, earliest, result.start)

  Suggestion { job, start: plan.start_of(job, earliest) }
}

// Gives back as much of one part as can be had with no later start.
fn regrow(
  plan: Schedule,
  found: Suggestion,
  which: Part,
  job: Request,
  earliest: Second,
) -> Suggestion {
  proved require is_within(found.job, job) and plan.is_first_start(found.job, earliest, found.start)
  claim is_within(result.job, job) and plan.is_first_start(result.job, earliest, result.start)
  claim result.start <= found.start

  var best = found, most: Int = amount_of(job, which)
  while amount_of(best.job, which) < most {
    invariant is_within(best.job, job) and most <= amount_of(job, which)

    amount = (amount_of(best.job, which) + most).ceil_div(2)
    larger = try_out(plan, with_amount(best.job, which, amount), earliest)
    if larger.start <= found.start { best = larger } else { most = amount - 1 }
  }

  best
}

// Halves these parts until the job would start by `deadline`. That keeps the suggestion close to
// what was asked for, where the very soonest start would usually be for a uselessly small job.
fn shrink(
  plan: Schedule,
  job: Request,
  parts: [Part],
  earliest: Second,
  deadline: Int,
) -> Suggestion? {
  claim if result is some(found) {
    is_within(found.job, job)
      and plan.is_first_start(found.job, earliest, found.start)
      and found.start <= deadline
  }

  // Asking for less never delays a job, so the least that can be asked says whether any cut helps.
  if plan.start_of(divided(job, parts, max_amount), earliest) > deadline { return none }
  var divisor = 2, found = try_out(plan, divided(job, parts, 2), earliest)
  while found.start > deadline {
    divisor *= 2
    found = try_out(plan, divided(job, parts, divisor), earliest)
  }

  for which in parts { found = regrow(plan, found, which, job, earliest) }

  found
}

// Returns a suggestion for each part that's worth cutting by itself, with the soonest first. If
// none is, it tries cutting them all together.
pub fn suggestions(plan: Schedule, job: Request, earliest: Second) -> List<Suggestion> {
  claim every found in result {
    is_within(found.job, job)
      and plan.is_first_start(found.job, earliest, found.start)
      and found.start < end_of_time
      and every start in earliest..=found.start { not plan.could_start(job, start) }
  }

  start = plan.start_of(job, earliest)
  if start == earliest { return [] }
  deadline = start - (start - earliest).ceil_div(10)  // A smaller gain isn't worth a smaller job.
  var all = List<Suggestion>()
  for which in Part.all {
    if shrink(plan, job, [which], earliest, deadline) is some(found) { all.push(found) }
  }

  if all.is_empty() and shrink(plan, job, Part.all, earliest, deadline) is some(found) {
    all.push(found)
  }

  all.sort_by_int(found => found.start)
  all
}
