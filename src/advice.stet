// Tries a proposed job against a forecast, and works out what to tell the researcher.
import ./elsewhere
import ./forecast { Forecast }
import ./meaning
import ./obstacle
import ./protocol { Alternative, Estimate, max_alternatives }
import ./request { Request }
import ./shutout { seconds_shut_out }
import ./smaller { Suggestion }
import ./timeline { Second, end_of_time, second_of, timestamp_of }

// The soonest four of the cuts and the move. The cuts are in order, and the move goes first in a
// tie.
fn soonest(take cuts: List<Suggestion>, take move: Suggestion?) -> List<Suggestion> {
  proved require every i in 1..cuts.size { cuts[i - 1].start <= cuts[i].start }
  claim result.size == min(cuts.size + Int(move is not none), 4)
  claim every i in 1..result.size { result[i - 1].start <= result[i].start }
  claim every i, given in result {
    if move is some(moved) and not (i < cuts.size and cuts[i].start < moved.start) {
      given == if i == 0 or cuts[i - 1].start < moved.start { moved } else { cuts[i - 1] }
    } else {
      given == cuts[i]
    }
  }

  claim never panics
  claim terminates

  var all = cuts
  if move is some(moved) {
    all.insert(all.partition_point(cut => cut.start < moved.start), moved)
  }

  all.truncate(max_alternatives)
  all
}

pub fn estimate(latest: Forecast, job: Request, now: Second) -> Estimate {
  spec cluster = latest.source
  spec plan = latest.with_queue
  spec from = max(now, latest.taken_at)
  spec told = if result.start is some(moment) { second_of(moment) } else { end_of_time }

  // The start is the first at which enough machines are open and have room beside every other job.
  claim plan.is_first_start(job, from, told)

  // The command works out the wait, and warns of an old snapshot, from these two.
  claim second_of(result.now) == now
    and second_of(result.snapshot_at) == meaning.rounded_down(cluster.taken_at)

  // Going by the snapshot itself, nobody is told a start that their partition doesn't allow, that
  // would overload a machine beside its running jobs, or that would run into its maintenance.
  claim if told < end_of_time { meaning.is_possible(cluster, job, told) }

  // Each alternative has its own first start too. It asks for no more, or for just the same in
  // another partition, and starts sooner.
  claim every other in result.alternatives {
    plan.is_first_start(other.job, from, second_of(other.start))
      and (smaller.is_within(other.job, job)
        or other.job == Request { ..job, partition: other.job.partition })
      and meaning.is_possible(cluster, other.job, second_of(other.start))
      and second_of(other.start) < told
  }

  // A time that's changed is in quarter hours, unless even one would be more or no sooner.
  claim every other in result.alternatives {
    smaller.has_round_time(plan, other.job, job, from, told)
  }

  // They're the soonest of the cuts and the move for this job and this time, so what's claimed of
  // those holds here.
  spec suggested =
    soonest(smaller.suggestions(plan, job, from), elsewhere.best_move(plan, job, from, told))
  claim result.alternatives.size == suggested.size and every i, other in result.alternatives {
    other.job == suggested[i].job and second_of(other.start) == suggested[i].start
  }

  // The obstacle is the one for this job and this time, so all that's claimed of it holds here.
  claim result.obstacle == obstacle.main_obstacle(latest, job, from)

  // A job that starts at once has no obstacle, and one that waits always has. One that's called too
  // large or too long is never given a start.
  claim if from < end_of_time { (result.obstacle is none) == (told == from) }
  claim if result.obstacle is some(:too_large(_) | :too_long(_)) { result.start is none }

  // The queue is never blamed if maintenance alone shuts the job out for two thirds of its wait.
  claim if result.obstacle is some(:queued_jobs(_)) {
    3 * seconds_shut_out(plan, job, from, told) < 2 * (told - from)
  }

  earliest = max(now, latest.taken_at)
  start = latest.with_queue.start_of(job, earliest)
  cuts = smaller.suggestions(latest.with_queue, job, earliest)
  move = elsewhere.best_move(latest.with_queue, job, earliest, start)
  proof forecast.start_is_available(latest, job, start)
  Estimate {
    now: timestamp_of(now),
    snapshot_at: timestamp_of(latest.taken_at),
    start: if start < end_of_time { timestamp_of(start) } else { none },
    obstacle: obstacle.main_obstacle(latest, job, earliest),
    alternatives: soonest(cuts, move)
      .map(each => Alternative { job: each.job, start: timestamp_of(each.start) }),
  }
}
