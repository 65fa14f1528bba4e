import ./clusters { cluster_of, job, maintenance, partition, running }
import ./snapshot { Snapshot }
import ./forecast

// Each suggestion, with the minute at which it starts.
fn suggested(cluster: Snapshot, proposed: Request) -> List<(Request, Int)> {
  suggestions(forecast.check(cluster).replay().with_queue, proposed, 0)
    .map(each => (each.job, each.start / 60))
}

test "a job that starts at once needs no suggestions" {
  expect suggested(cluster_of("ab"), job(2, 60)).is_empty()
}

// One machine, which is closed from each pair's first minute until its second.
fn closed(periods: [(Int, Int)]) -> Snapshot {
  Snapshot {
    ..cluster_of("a"),
    maintenance: periods.map(((from, until)) => maintenance("a", from, until)),
  }
}

test "the time limit is cut to the quarter hours that fit before maintenance" {
  for (gap, minutes) in [(15, 15), (29, 15), (30, 30), (44, 30), (47, 45), (119, 105)] {
    expect suggested(closed([(gap, 600)]), job(1, 120)) == [(job(1, minutes), 0)]
  }
}

test "a time that's cut to under 15m is raised to that, if it still starts sooner at all" {
  second_gap = each(100, 584)
  cluster = closed([(10, second_gap), (second_gap + 15, 600)])
  expect suggested(cluster, job(1, 16)) == [(job(1, 15), second_gap)]
}

test "a time isn't raised to 15m if that would start no sooner" {
  expect suggested(closed([(10, 600)]), job(1, each(15, 16, 60))) == [(job(1, 10), 0)]

  limited = Snapshot { ..cluster_of("ab"), partitions: [partition("x", "ab", max_minutes: 10)] }
  expect suggested(limited, job(1, 60)) == [(job(1, 10), 0)]
  expect suggested(limited, job(3, 60)) == [(job(2, 10), 0)]
}

test "a time isn't raised to more than was asked for, even if that would start sooner" {
  for (asked, minutes, start) in [(14, 5, 0), (15, 15, 600), (16, 15, 600)] {
    expect suggested(closed([(5, 600)]), job(4, asked, processors: 32))
      == [(job(1, minutes), start)]
  }
}

test "the other parts aren't raised again once the time is rounded" {
  // The time is halved to 20m, which only fits a. Both machines have room for 15m.
  cluster = Snapshot {
    ..cluster_of("ab"),
    maintenance: [maintenance("a", 20, none), maintenance("b", 15, none)],
  }

  expect suggested(cluster, job(2, 40)) == [(job(2, 15), 0)]
  expect suggested(cluster, job(2, 40, processors: 16)) == [(job(1, 15), 0)]
}

test "a time that ties with another cut once it's rounded goes first" {
  // The cut that's found is 55m at minute 120, which is later than the cut in processors.
  cluster = Snapshot {
    ..cluster_of("ab"),
    running: [running("b", 600, processors: 4)],
    maintenance: [maintenance("a", 47, 120), maintenance("a", 175, 600)],
  }

  expect suggested(cluster, job(1, 100)) == [(job(1, 45), 0), (job(1, 100, processors: 4), 0)]
}

test "each part that helps gets a suggestion, and the soonest is first" {
  cluster = Snapshot {
    ..cluster_of("abc"),
    running: [running("bc", 100, processors: 3), running("a", 20, processors: 1)],
  }

  expect suggested(cluster, job(3, 60)) == [(job(3, 60, processors: 5), 0), (job(1, 60), 20)]
}

test "a job that's too large is cut to what the cluster has" {
  expect suggested(cluster_of("abc"), job(10, 60)) == [(job(3, 60), 0)]
  expect suggested(cluster_of("abc"), job(1, 60, memory_mib: 9000))
    == [(job(1, 60, memory_mib: 8192), 0)]
}

test "several parts are cut if no one part is enough" {
  huge = job(request.max_amount, 60, processors: request.max_amount)
  expect suggested(cluster_of("abc"), huge) == [(job(3, 60), 0)]
}

test "a suggestion has to save a tenth of the wait" {
  worthwhile = Snapshot { ..cluster_of("ab"), running: [running("a", 90), running("b", 100)] }
  expect suggested(worthwhile, job(2, 60)) == [(job(1, 60), 90)]
  too_little = Snapshot { ..cluster_of("ab"), running: [running("a", 91), running("b", 100)] }
  expect suggested(too_little, job(2, 60)).is_empty()
}

test "GPUs are cut, but never to none" {
  for (taken, count) in [(1, 1), (4, 0)] {
    cluster = Snapshot {
      ..cluster_of("a", gpus: 4),
      running: [running("a", 100, processors: 1, gpus: taken)],
    }

    expect suggested(cluster, job(1, 60, processors: 1, gpus: 4))
      == List.filled(count, (job(1, 60, processors: 1, gpus: 3), 0))
  }
}

test "GPUs are among the parts that are cut together" {
  expect suggested(cluster_of("abc", gpus: 3), job(10, 60, gpus: request.max_amount))
    == [(job(3, 60, gpus: 3), 0)]
}
