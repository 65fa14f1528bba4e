part of smaller

// Whether any more of this part would make `smaller` start after `deadline`.
spec fn has_most_of(
  plan: Schedule,
  smaller: Request,
  which: Part,
  job: Request,
  earliest: Int,
  deadline: Int,
) -> Bool {
  every other: Request {
    if is_within(smaller, other)
        and is_within(other, job)
        and amount_of(other, which) > amount_of(smaller, which) {
      starts_after(plan, other, earliest, deadline)
    }
  }
}

proof fn more_is_never_sooner(plan: Schedule, job: Request, earliest: Int, deadline: Int) {
  claim every larger: Request {
    if is_within(job, larger) and starts_after(plan, job, earliest, deadline) {
      starts_after(plan, larger, earliest, deadline)
    }
  }
}
