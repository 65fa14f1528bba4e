import ./clusters { job, minute, second }
import ./obstacle { Period, TooLarge, TooLong }
import ./protocol { Alternative }
import ./request { Amount }

fn at_once() -> Estimate {
  Estimate {
    now: minute(0),
    snapshot_at: minute(0),
    start: minute(0),
    obstacle: none,
    alternatives: [],
  }
}

test "a job that waits is shown its obstacle, and the options to change" {
  told = Estimate {
    ..at_once(),
    start: minute(1590),
    obstacle: :maintenance(Period { name: "cooling", until: minute(1590) }),
    alternatives: [
      Alternative { job: job(4, 90), start: minute(0) },
      Alternative { job: job(2, 600, processors: 3, memory_mib: 999), start: minute(45) },
    ],
  }

  expect text(job(4, 600), told).lines() == [
    "Start:     in 1d2h30m (1970-01-02 02:30 UTC)",
    "Obstacle:  maintenance (cooling, until 1970-01-02 02:30 UTC)",
    "Sooner:    now with --time 1h30m",
    "Sooner:    in 45m with --machines 2 --processors 3 --memory 999M",
    "Snapshot:  1970-01-01 00:00 UTC",
  ]
}

test "a job that's too large never starts" {
  told = Estimate {
    ..at_once(),
    start: none,
    obstacle: :too_large(TooLarge { machines_large_enough: 1 }),
  }

  expect text(job(4, 600), told)
    .starts_with("Start:     never\nObstacle:  the cluster has 1 machine of that size\n")
}

test obstacle_text {
  :running_jobs(Shortage { short_of: :memory })                     => "running jobs (there are processors to spare, but too little memory beside them)"
  :queued_jobs(Shortage { short_of: :processors })                  => "jobs ahead in the queue (too few processors are free)"
  :queued_jobs(Shortage { short_of: :gpus })                        => "jobs ahead in the queue (too few GPUs are free)"
  :too_large(TooLarge { machines_large_enough: 2, partition: "x" }) => "partition x has 2 machines of that size"
  :too_long(TooLong { partition: "x", max_minutes: 90 })            => "partition x allows at most 1h30m"
  :maintenance(Period { name: "bad disk", until: none })            => "maintenance (bad disk, with no planned end)"
}

test "a wait is rounded up to a minute" {
  expect [0, 1, 60, 61].map(n => wait_text(second(n), second(0)))
    == ["now", "in 1m", "in 1m", "in 2m"]
}

test "a snapshot that's over 15 minutes from now comes with a warning" {
  expect not snapshot_text(Estimate { ..at_once(), snapshot_at: minute(each(-15, 15)) })
    .contains("careful")
  expect snapshot_text(Estimate { ..at_once(), snapshot_at: minute(-16) }).ends_with("16m old)")
  expect snapshot_text(Estimate { ..at_once(), snapshot_at: minute(16) }).ends_with("future)")
}

test "a suggested time limit reads back as a duration" (minutes: Amount) {
  expect time.parse_duration(length_text(minutes)) == 1m * minutes
}

expect changes(job(1, 60, gpus: 2), job(1, 60, gpus: 1)) == "--gpus 1"
expect changes(job(1, 60), job(1, 60, in_partition: "short")) == "--partition short"
expect changes(job(1, 60, in_partition: "x"), job(1, 30, in_partition: "x")) == "--time 30m"
expect changes(job(1, 60), job(1, 60, in_partition: "-x")) == "--partition=-x"
expect memory_text(2048) == "2G" and memory_text(2049) == "2049M"
