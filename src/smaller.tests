import ./clusters { cluster_of, job, maintenance, running }
import ./snapshot { Snapshot }
import ./forecast

// Each suggestion, with the minute at which it starts.
fn suggested(cluster: Snapshot, proposed: Request) -> List<(Request, Int)> {
  suggestions(forecast.check(cluster).replay().with_queue, proposed, 0)
    .map(each => (each.job, each.start / 60))
}

test "a job that starts at once needs no suggestions" {
  expect suggested(cluster_of("ab"), job(2, 60)).is_empty()
}

test "the time limit is cut to just what fits before maintenance" {
  cluster = Snapshot { ..cluster_of("a"), maintenance: [maintenance("a", 47, 600)] }
  expect suggested(cluster, job(1, 120)) == [(job(1, 47), 0)]
}

test "each part that helps gets a suggestion, and the soonest is first" {
  cluster = Snapshot {
    ..cluster_of("abc"),
    running: [running("bc", 100, processors: 3), running("a", 20, processors: 1)],
  }

  expect suggested(cluster, job(3, 60)) == [(job(3, 60, processors: 5), 0), (job(1, 60), 20)]
}

test "a job that's too large is cut to what the cluster has" {
  expect suggested(cluster_of("abc"), job(10, 60)) == [(job(3, 60), 0)]
  expect suggested(cluster_of("abc"), job(1, 60, memory_mib: 9000))
    == [(job(1, 60, memory_mib: 8000), 0)]
}

test "several parts are cut if no one part is enough" {
  huge = job(request.max_amount, 60, processors: request.max_amount)
  expect suggested(cluster_of("abc"), huge) == [(job(3, 60), 0)]
}

test "a suggestion has to save a tenth of the wait" {
  worthwhile = Snapshot { ..cluster_of("ab"), running: [running("a", 90), running("b", 100)] }
  expect suggested(worthwhile, job(2, 60)) == [(job(1, 60), 90)]
  too_little = Snapshot { ..cluster_of("ab"), running: [running("a", 91), running("b", 100)] }
  expect suggested(too_little, job(2, 60)).is_empty()
}

test "GPUs are cut, but never to none" {
  for (taken, count) in [(1, 1), (4, 0)] {
    cluster = Snapshot {
      ..cluster_of("a", gpus: 4),
      running: [running("a", 100, processors: 1, gpus: taken)],
    }

    expect suggested(cluster, job(1, 60, processors: 1, gpus: 4))
      == List.filled(count, (job(1, 60, processors: 1, gpus: 3), 0))
  }
}

test "GPUs are among the parts that are cut together" {
  expect suggested(cluster_of("abc", gpus: 3), job(10, 60, gpus: request.max_amount))
    == [(job(3, 60, gpus: 3), 0)]
}
