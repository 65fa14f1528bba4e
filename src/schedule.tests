import ./request { Amount }

fn cluster_of(machines: Size) -> Schedule {
  Schedule.new(
    List.filled(machines, Room { processors: 4, memory_mib: 100, gpus: 0 }),
    Partitions.whole_cluster(machines),
  )
}

fn whole(machines: Amount, minutes: Amount) -> Request {
  Request { machines, processors: 4, memory_mib: 100, minutes }
}

// Books the job, and returns the minute at which it starts and its machines.
fn Schedule.submit(edit self, job: Request, earliest: Second = 0) -> (Int, List<Size>) {
  ahead = @bookings.size
  @book_queue([job], earliest)
  place = @bookings.get(ahead) else panic("the job never starts")
  (place.span.from / 60, place.machines)
}

test "a short job slips into a gap, and one that's a minute too long waits" {
  var plan = cluster_of(2)
  expect plan.submit(whole(1, 30)) == (0, [0])
  expect plan.submit(whole(2, 60)) == (30, [0, 1])
  expect plan.submit(whole(1, 31)) == (90, [0])
  expect plan.submit(whole(1, 30)) == (0, [1])
}

test "small jobs share a machine" {
  var plan = cluster_of(1)
  half = Request { machines: 1, processors: 2, memory_mib: 50, minutes: 10 }
  expect [plan.submit(half).0, plan.submit(half).0, plan.submit(half).0] == [0, 0, 10]
}

test "a job's machines have to be free at the same time" {
  var plan = cluster_of(2)
  expect plan.submit(whole(1, 10)) == (0, [0])
  expect plan.submit(whole(1, 20), earliest: 5 * 60) == (5, [1])
  expect plan.submit(whole(1, 20), earliest: 15 * 60) == (15, [0])
  expect plan.submit(whole(2, 5)) == (35, [0, 1])
}

test "a job that's larger than the cluster has no place" {
  for (machines, job) in [
    (0, whole(1, 1)),
    (2, whole(3, 1)),
    (2, Request { ..whole(1, 1), memory_mib: 101 }),
  ] {
    var plan = cluster_of(machines)
    expect plan.start_of(job, 0) == end_of_time
    plan.book_queue([job], 0)
    expect plan.bookings.is_empty()
  }
}
