import ./clusters { cluster_of, job, partition, running }
import ./forecast
import ./snapshot { Snapshot }

// Partitions a, b and c each have the machine of that name, which is busy until this minute.
fn busy_until(a: Int, b: Int, c: Int) -> Snapshot {
  Snapshot {
    ..cluster_of("abc"),
    partitions: [partition("a", "a"), partition("b", "b"), partition("c", "c")],
    running: [running("a", a), running("b", b), running("c", c)],
  }
}

// The partition that's offered, and the minute at which the job would start there.
fn offered(cluster: Snapshot, proposed: Request = job(1, 60)) -> (Text?, Int)? {
  plan = forecast.check(cluster).replay().with_queue
  found = try best_move(plan, proposed, 0, plan.start_of(proposed, 0))
  (found.job.partition, found.start / 60)
}

test "the move is to the partition with the soonest start, and the first listed in a tie" {
  expect offered(busy_until(100, 50, 49)) == ("c", 49)
  expect offered(busy_until(100, 50, 50)) == ("b", 50)
  expect offered(busy_until(50, 50, 100), job(1, 60, in_partition: "c")) == ("a", 50)
}

test "a move has to save a tenth of the wait" {
  expect offered(busy_until(100, 91, 90)) == ("c", 90)
  expect offered(busy_until(100, 91, 91)) is none
}

test "a job that starts at once isn't moved" {
  expect offered(Snapshot { ..busy_until(1, 1, 1), running: [] }) is none
}

test "a partition isn't offered if it says so, or if the job is too long for it" {
  var cluster = busy_until(100, 10, 20)
  if each(true, false) {
    cluster.partitions[1].suggest = false
  } else {
    cluster.partitions[1].max_minutes = 59
  }

  expect offered(cluster) == ("c", 20)
}
