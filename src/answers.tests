// Scenes of what a researcher is told, from the snapshot's file to the command's output.
import server/scenarios { run_command, wait }
import ./clusters {
  cluster_of, hour, job, maintenance, minute, partition, running, second, shutdown,
}
import ./exports { at }
import ./main { ask_command, busy, campus, estimate_for, export, idle, with_server }
import ./protocol { Alternative }
import ./request { Request }
import ./snapshot { RunningJob, Snapshot }

with scenarios

// What the command prints, but for the snapshot's time. It asks for 4 processors for 1h by default.
fn printed(options: Str) -> List<Text> {
  ended = run_command("ask --server 127.0.0.1:8090 --processors 4 --time 1h {options}".trim())
  expect ended.exit_code == 0
  ended.stdout.lines().filter(line => not line.starts_with("Snapshot:")).map(line => "{line}")
}

test "the command prints the server's estimate" {
  with_server(busy, () => {
    ended = run_command(ask_command)
    expect ended.exit_code == 0
    expect ended.stdout.lines() == [
      "Start:     in 2h (2030-03-01 10:00 UTC)",
      "Obstacle:  running jobs (too few processors are free)",
      "Sooner:    now with --machines 1",
      "Sooner:    now with --processors 4",
      "Snapshot:  2030-03-01 08:00 UTC",
    ]
  })
}

test "the command names a shutdown that the queue pushes the job into" {
  cluster = Snapshot {
    ..idle,
    queued: [job(2, hour)],
    maintenance: [shutdown(2 * hour + 10, 170 * hour)],
  }

  with_server(cluster, () => {
    expect run_command("ask --server 127.0.0.1:8090 --processors 8 --time 2h").stdout.lines() == [
      "Start:     in 7d2h (2030-03-08 10:00 UTC)",
      "Obstacle:  maintenance (power work, until 2030-03-08 10:00 UTC)",
      "Sooner:    in 1h with --time 1h",
      "Snapshot:  2030-03-01 08:00 UTC",
    ]
  })
}

// Partitions and GPUs.

test "a job that waits for a GPU is told so, and offered fewer" {
  cluster = Snapshot { ..campus, running: [running("g", 10 * hour, processors: 1, gpus: 1)] }
  with_server(cluster, () => {
    expect printed("--gpus 2 --partition gpu --time 3h") == [
      "Start:     in 10h (2030-03-01 18:00 UTC)",
      "Obstacle:  running jobs (too few GPUs are free)",
      "Sooner:    now with --gpus 1",
    ]
  })
}

test "a job is offered another partition, if that allows it and may be suggested" {
  with_server(Snapshot { ..campus, running: [running("ab", 10 * hour)] }, () => {
    waits: List<Text> = [
      "Start:     in 10h (2030-03-01 18:00 UTC)",
      "Obstacle:  running jobs (too few processors are free)",
    ]

    expect printed("") == waits + ["Sooner:    now with --partition short"]
    expect printed("--time 3h") == waits
  })
}

test "a job that's too long or too large for its partition never starts" {
  with_server(campus, () => {
    expect printed("--time 30h") == [
      "Start:     never",
      "Obstacle:  partition batch allows at most 1d",
      "Sooner:    now with --time 1d",
    ]

    expect printed("--time 30h --machines 3") == [
      "Start:     never",
      "Obstacle:  partition batch has 2 machines of that size",
      "Sooner:    now with --machines 2 --time 1d",
    ]

    expect printed("--gpus 1") == [
      "Start:     never",
      "Obstacle:  partition batch has 0 machines of that size",
      "Sooner:    now with --partition short",
    ]
  })
}

test "a job waits for one that's queued in another partition, unless that can never start" {
  cluster = Snapshot {
    ..campus,
    running: [running("ab", hour)],
    queued: [job(3, 2 * hour, in_partition: "short")],
  }

  with_server(cluster, () => {
    expect printed("--gpus 1 --partition gpu --time 2h") == [
      "Start:     in 3h (2030-03-01 11:00 UTC)",
      "Obstacle:  jobs ahead in the queue (too few processors are free)",
      "Sooner:    now with --time 1h",
    ]

    export(Snapshot { ..cluster, queued: [job(3, 3 * hour, in_partition: "short")] })
    wait(5s)
    expect printed("--gpus 1 --partition gpu --time 2h")
      == ["Start:     now (2030-03-01 08:00 UTC)"]
  })
}

test "GPUs are named for just half of the wait, and processors for a second more" {
  (ends_at, wait_text, short_of) =
    each((minute(4 * hour), "4h", "GPUs"), (second(4 * hour * 60 + 1), "4h1m", "processors"))

  jobs = [
    running("g", 2 * hour, processors: 1, gpus: 2),
    RunningJob { ..running("g", 0, processors: 7), ends_at },
  ]
  with_server(Snapshot { ..campus, running: jobs }, () => {
    expect printed("--gpus 1 --partition gpu --time 3h") == [
      "Start:     in {wait_text} (2030-03-01 12:00 UTC)",
      "Obstacle:  running jobs (too few {short_of} are free)",
      "Sooner:    in 2h with --processors 1",
    ]
  })
}

test "the maintenance that's named is in the job's partition" {
  periods = [
    maintenance("ab", 0, 5 * hour, name: "new disks"),
    maintenance("g", 0, 5 * hour, name: "new drivers"),
  ]
  with_server(Snapshot { ..campus, maintenance: periods }, () => {
    expect printed("--partition gpu --time 3h") == [
      "Start:     in 5h (2030-03-01 13:00 UTC)",
      "Obstacle:  maintenance (new drivers, until 2030-03-01 13:00 UTC)",
    ]
  })
}

test "the move goes first in a tie, and a fifth alternative is left out" {
  var cluster = Snapshot {
    ..cluster_of("abcde", gpus: 2),
    partitions: [partition("main", "abcd"), partition("spare", "ae")],
  }

  cluster.machines[1].processors = 4
  cluster.machines[2].memory_mib = 4096
  cluster.machines[3].gpus = 1
  with_server(cluster, () => {
    expect printed("--machines 2 --processors 8 --memory 8G --gpus 2") == [
      "Start:     never",
      "Obstacle:  partition main has 1 machine of that size",
      "Sooner:    now with --partition spare",
      "Sooner:    now with --machines 1",
      "Sooner:    now with --processors 4",
      "Sooner:    now with --memory 4G",
    ]
  })
}

// Rounding to quarter hours.

// Both machines are closed from this minute until two days after the snapshot.
fn closed_from(begins: Int) -> Snapshot {
  Snapshot { ..idle, maintenance: [maintenance("ab", begins, 48 * hour, name: "work")] }
}

const until_shutdown_ends: List<Text> = [
  "Start:     in 2d (2030-03-03 08:00 UTC)",
  "Obstacle:  maintenance (work, until 2030-03-03 08:00 UTC)",
]

test "a shorter time is rounded down to a quarter hour, in the reply as in the command" {
  (begins, minutes, time_text) = each(
    (13 * hour + 17, 795, "13h15m"),
    (13 * hour + 29, 795, "13h15m"),
    (13 * hour + 30, 810, "13h30m"),
  )
  with_server(closed_from(begins), () => {
    expect printed("--processors 8 --time 24h")
      == until_shutdown_ends + ["Sooner:    now with --time {time_text}"]

    proposed = job(1, 24 * hour)
    expect estimate_for(proposed).alternatives
      == [Alternative { job: Request { ..proposed, minutes }, start: at("08:00") }]
  })
}

test "the job's own time isn't rounded" {
  with_server(closed_from(13 * hour + 17), () => {
    expect printed("--processors 8 --time 13h17m") == ["Start:     now (2030-03-01 08:00 UTC)"]
    expect printed("--processors 8 --time 13h18m")
      == until_shutdown_ends + ["Sooner:    now with --time 13h15m"]
  })
}

test "a gap of 29m is offered as 15m, and a queued job's time isn't rounded" {
  cluster = Snapshot { ..idle, running: [running("a", 29)], queued: [job(2, 67)] }
  with_server(cluster, () => {
    expect printed("--processors 8 --time 1h") == [
      "Start:     in 1h36m (2030-03-01 09:36 UTC)",
      "Obstacle:  jobs ahead in the queue (too few processors are free)",
      "Sooner:    now with --time 15m",
    ]
  })
}

test "a gap of under 15m is offered to the minute, if 15m would be more or no sooner" {
  with_server(closed_from(7), () => {
    for asked in ["10m", "15m", "1h"] {
      expect printed("--time {asked}") == until_shutdown_ends + ["Sooner:    now with --time 7m"]
    }
  })
}

test "a cut in processors keeps the time that was asked for" {
  with_server(Snapshot { ..idle, running: [running("ab", 10 * hour, processors: 4)] }, () => {
    expect printed("--processors 8 --time 1h40m") == [
      "Start:     in 10h (2030-03-01 18:00 UTC)",
      "Obstacle:  running jobs (too few processors are free)",
      "Sooner:    now with --processors 4",
    ]
  })
}

test "a move keeps the time that was asked for, and a cut to the partition's limit is rounded" {
  partitions = [partition("batch", "a", max_minutes: 100), partition("long", "b")]
  with_server(Snapshot { ..idle, partitions }, () => {
    expect printed("--processors 8 --time 3h10m") == [
      "Start:     never",
      "Obstacle:  partition batch allows at most 1h40m",
      "Sooner:    now with --partition long",
      "Sooner:    now with --time 1h30m",
    ]
  })
}

test "when several parts are cut, the time is rounded only if it's one of them" {
  partitions = [partition("batch", "ab", max_minutes: 100)]
  with_server(Snapshot { ..idle, partitions }, () => {
    expect printed("--machines 3 --processors 8 --time 3h") == [
      "Start:     never",
      "Obstacle:  partition batch has 2 machines of that size",
      "Sooner:    now with --machines 2 --time 1h30m",
    ]

    expect printed("--machines 3 --processors 16 --time 1h35m") == [
      "Start:     never",
      "Obstacle:  partition batch has 0 machines of that size",
      "Sooner:    now with --machines 2 --processors 8",
    ]
  })
}

test "the alternatives are ordered by the starts of the rounded jobs" {
  var cluster = Snapshot {
    ..idle,
    running: [running("b", hour, processors: 4)],
    maintenance: [
      maintenance("a", 47, 2 * hour, name: "work"),
      maintenance("a", 2 * hour + 55, 10 * hour, name: "work"),
    ],
  }

  cluster.machines[1].processors = 4
  with_server(cluster, () => {
    expect printed("--processors 8 --time 1h40m") == [
      "Start:     in 10h (2030-03-01 18:00 UTC)",
      "Obstacle:  maintenance (work, until 2030-03-01 18:00 UTC)",
      "Sooner:    now with --time 45m",
      "Sooner:    in 1h with --processors 4",
    ]
  })
}
