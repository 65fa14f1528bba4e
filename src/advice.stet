// Tries a proposed job against a forecast, and works out what to tell the researcher.
import ./forecast { Forecast }
import ./obstacle
import ./protocol { Alternative, Estimate }
import ./request { Request }
import ./smaller
import ./timeline { Second, timestamp_of }

pub fn estimate(latest: Forecast, job: Request, now: Second) -> Estimate {
  earliest = max(now, latest.taken_at)
  place = latest.with_queue.find_place(job, earliest)
  Estimate {
    now: timestamp_of(now),
    snapshot_at: timestamp_of(latest.taken_at),
    start: place.map(found => timestamp_of(found.span.from)),
    obstacle: obstacle.main_obstacle(latest, job, earliest),
    alternatives: smaller.suggestions(latest.with_queue, job, earliest)
      .map(each => Alternative { job: each.job, start: timestamp_of(each.start) }),
  }
}
