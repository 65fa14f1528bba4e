// These tests run the real main on a simulated network and clock.
import json
import random
import tasks
import time { Timestamp }
import server/scenarios {
  checkpoint, move_clock, reload_config, run_command, send_sigterm, start_command, udp_connect_to,
  udp_listen_at, wait, write_bytes, write_file,
}
import ./clusters {
  cluster_of, hour, job, maintenance, minute, partition, running, second, shutdown,
}
import ./exports { after, at, file_of, file_with }
import ./obstacle { Period }
import ./protocol { Alternative, Answer, Estimate, Question, Refusal, Reply }
import ./request { Request }
import ./snapshot { Partition, RunningJob, Snapshot }

with scenarios

const idle = cluster_of("ab")

// A job has half of machine a's processors until this minute.
fn half_of_a_until(until: Int) -> Snapshot {
  Snapshot { ..idle, running: [running("a", until, processors: 4)] }
}

const busy = half_of_a_until(2 * hour)
const with_unknown_machine = Snapshot { ..idle, running: [running("z", 2 * hour)] }

const one_hour = job(2, hour)

// Starts the server, and sets the clock to 08:00.
fn with_file(contents: Str, scenario: fn()) {
  scenarios.run(
    main,
    settings: ["serve", "--listen", "127.0.0.1:8090", "--snapshot", "cluster.json"],
    files: [("cluster.json", contents)],
    () => {
      move_clock(at("08:00").moment() - Clock.now().round_down(1ms))  // It moves by whole ms.
      scenario()
    },
  )
}

fn with_server(cluster: Snapshot, scenario: fn()) { with_file(file_of(cluster), scenario) }

fn export(cluster: Snapshot) { write_file("cluster.json", file_of(cluster)) }

// Sends a datagram, and returns the next one that arrives within a second.
fn send(client: Str, bytes: [u8]) -> Text {
  udp_connect_to(client, 8090)
  write_bytes(client, bytes, 1s).bytes().utf8_lossy()
}

fn estimate_for(proposed: Request, client: Str = "client") -> Estimate {
  reply = json.try_decode<Reply>(send(client, protocol.encode_question(7, proposed)))
  Reply { id: 7, answer: :estimate(estimate) } = reply else panic("there was no estimate")
  estimate
}

test "a job starts at once on an idle cluster, unless it's too large" {
  with_server(idle, () => {
    expect estimate_for(one_hour).start == at("08:00")
    expect estimate_for(Request { ..one_hour, machines: 3 }).start is none
    expect estimate_for(Request { ..one_hour, processors: 9 }).start is none
    expect estimate_for(Request { ..one_hour, memory_mib: 8193 }).start is none
  })
}

test "a job waits for running work, but is never told to start in the past" {
  with_server(busy, () => {
    expect estimate_for(one_hour).start == at("10:00")
    expect estimate_for(one_hour).obstacle is some(:running_jobs(_))
    move_clock(3h)
    expect estimate_for(one_hour).start == at("11:00")
  })
}

test "a reply has the start, the obstacle and the alternatives" {
  with_server(busy, () => {
    reply = send("client", protocol.encode_question(7, one_hour))
    expected = `
      {"id": 7, "answer": {
        "type": "estimate", "now": "2030-03-01T08:00:00Z", "snapshot_at": "2030-03-01T08:00:00Z",
        "start": "2030-03-01T10:00:00Z",
        "obstacle": {"type": "running_jobs", "short_of": "processors"},
        "alternatives": [
          {"job": {"machines": 1, "processors": 8, "memory_mib": 1024, "minutes": 60},
           "start": "2030-03-01T08:00:00Z"},
          {"job": {"machines": 2, "processors": 4, "memory_mib": 1024, "minutes": 60},
           "start": "2030-03-01T08:00:00Z"}
        ]
      }}
      `
    expect reply == expected.words().list().join("")
  })
}

test "a new snapshot is taken up, and a bad one leaves the last good one in use" {
  with_server(idle, () => {
    export(taken(1m, busy))
    wait(5s)
    expect estimate_for(one_hour).start == at("10:00")

    for bad in ["", "\{", file_of(with_unknown_machine)] {
      since = checkpoint()
      write_file("cluster.json", bad)
      wait(10s)
      told = estimate_for(one_hour)
      expect told.start == at("10:00") and told.snapshot_at == at("08:01")
      expect not since.log_lines().is_empty()
    }

    export(half_of_a_until(hour))
    wait(5s)
    expect estimate_for(one_hour).start == at("09:00")
  })
}

test "researchers who ask at once all get the same place, and the snapshot is left alone" {
  with_server(busy, () => {
    starts =
      simulate(only: [], () => tasks.map_index(5, i => estimate_for(one_hour, "client-{i}").start))
    expect starts.all(start => start == at("10:00"))
    expect estimate_for(one_hour).start == at("10:00")
    expect scenarios.read_file("cluster.json") == file_of(busy)
  })
}

test "researchers who ask during a reload each get their own answer, from one snapshot" {
  with_server(taken(-1m, busy), () => {
    export(half_of_a_until(hour))
    var histories = simulate(only: [], () => tasks.map_index(4, i => {
      proposed = Request { ..one_hour, minutes: 60 + i }
      List.filled_by(5, _ => {
        _ = tasks.sleep(1s)  // A file that is written in place is read at the second check.
        told = estimate_for(proposed, "client-{i}")
        expect told.alternatives.map(other => other.job.minutes)
          == [proposed.minutes, proposed.minutes]
        (told.snapshot_at, told.start)
      })
    }))

    for edit history in histories {
      history.dedup()
      expect history == [(at("07:59"), at("10:00")), (at("08:00"), at("09:00"))]
    }
  })
}

test "a job is never told to start before the snapshot's time" {
  with_server(idle, () => {
    export(taken(1h, idle))
    wait(5s)
    told = estimate_for(one_hour)
    expect told.start == at("09:00") and told.obstacle is none
  })
}

test "a bad job is refused with the reason" {
  with_server(idle, () => {
    question = `{"id":3,"job":{"machines":0,"processors":1,"memory_mib":1,"minutes":1}}`
    expect send("client", question.pad_end(1200))
      == `{"id":3,"answer":{"type":"refused","reason":"\"machines\": must be 1 to 1000000000"}}`
  })
}

test "a job that asks for something unknown is refused" {
  with_server(idle, () => {
    question = `{"id":3,"job":{"machines":1,"processors":1,"memory_mib":1,"minutes":1,"disks":4}}`
    expect send("client", question.pad_end(1200)).starts_with(`{"id":3,"answer":{"type":"refused"`)
  })
}

fn partition_named(name: Str) -> Text {
  file_with(busy, "partitions", `[{"name": "` + name + `", "machines": ["b"]}]`)
}

test "a job in an unknown partition is refused by that name, whatever it is" {
  contents = each(file_of(idle), file_with(idle, "partitions", "[]"), partition_named("batch"))
  with_file(contents, () => {
    for name in ["gpus", "Batch", "", "two words", "x".repeat(1100)] {
      reply = send("client", protocol.encode_question(7, Request { ..one_hour, partition: name }))
      expect json.decode<Reply>(reply).answer
        == :refused(Refusal { reason: "there's no partition named {name}" })
    }
  })
}

test "a partition has a name of 1 to 24 ASCII letters, digits, - or _" {
  longest = "aZ09-_".repeat(4)
  with_file(partition_named(longest), () => {
    expect estimate_for(Request { ..one_hour, machines: 1, partition: longest }).start
      == at("08:00")
    for name in ["", longest + "x", "a b", "a.b", "é"] {
      write_file("bad.json", partition_named(name))
      ended = run_command("serve --listen 127.0.0.1:8091 --snapshot bad.json")
      expect ended.exit_code == 2 and ended.stderr.contains("must be 1 to 24 ASCII letters")
    }
  })
}

test "a reply is never larger than its question" {
  with_server(idle, () => {
    expect send("client", protocol.encode_question(1, one_hour).trim())
      == `{"id":1,"answer":{"type":"refused","reason":"pad to 1200 bytes"}}`
    expect send("client", `{"id":1,"job":0}`) == ""

    question = protocol.encode_question(1, one_hour)
    reply = send("client", question)
    expect send("client", question[..reply.size]) == reply
    expect send("client", question[..reply.size - 1]).contains("pad to 1200 bytes")
  })
}

test "a datagram that isn't a question gets no reply" {
  with_server(idle, () => {
    question = protocol.encode_question(1, one_hour)
    reply = send("client", question)
    expect send("client", reply.pad_end(1200)) == ""
    expect send("client", List.filled(1200, u8(255))) == ""
    expect send("client", question + " ") == ""
    expect estimate_for(one_hour).start is not none
  })
}

const with_typo = """
  \{
    "taken_at": "2030-03-01T08:00:00Z",
    "machines": [],
    "queu": []
  }
  """

test "the server doesn't start without a good snapshot" {
  scenarios.run(
    main,
    autostart: false,
    files: [("typo.json", with_typo), ("stray.json", file_of(with_unknown_machine))],
    () => {
      for (file, reason) in [
        ("typo.json", `"typo.json":4`),
        ("stray.json", "running[0] names the unknown machine"),
        ("missing.json", "missing.json"),
      ] {
        ended = run_command("serve --listen 127.0.0.1:8090 --snapshot {file}")
        expect ended.exit_code == 2 and ended.stderr.contains(reason)
      }
    },
  )
}

fn maintenance_named(name: Str) -> Text {
  file_with(idle, "maintenance", `[{"name": "` + name + `", "from": "2030-03-01T08:00:00Z"}]`)
}

test "maintenance has a name of 1 to 100 printable bytes" {
  longest = "é".repeat(50)
  with_file(maintenance_named(longest), () => {
    expect estimate_for(one_hour).obstacle == :maintenance(Period { name: longest, until: none })
    for name in ["", longest + "x", `a\nb`, `\u001b[2J`] {
      write_file("bad.json", maintenance_named(name))
      ended = run_command("serve --listen 127.0.0.1:8091 --snapshot bad.json")
      expect ended.exit_code == 2 and ended.stderr.contains("must be 1 to 100 bytes")
    }
  })
}

test "SIGTERM stops the server cleanly" {
  with_server(idle, () => {
    since = checkpoint()
    send_sigterm()
    expect since.exit_codes() == [0]
  })
}

const ask_command = "ask --server 127.0.0.1:8090 --machines 2 --processors 8 --time 1h"

test "the command prints the server's estimate" {
  with_server(busy, () => {
    ended = run_command(ask_command)
    expect ended.exit_code == 0
    expect ended.stdout.lines() == [
      "Start:     in 2h (2030-03-01 10:00 UTC)",
      "Obstacle:  running jobs (too few processors are free)",
      "Sooner:    now with --machines 1",
      "Sooner:    now with --processors 4",
      "Snapshot:  2030-03-01 08:00 UTC",
    ]
  })
}

test "the command names a shutdown that the queue pushes the job into" {
  cluster = Snapshot {
    ..idle,
    queued: [job(2, hour)],
    maintenance: [shutdown(2 * hour + 10, 170 * hour)],
  }

  with_server(cluster, () => {
    expect run_command("ask --server 127.0.0.1:8090 --processors 8 --time 2h").stdout.lines() == [
      "Start:     in 7d2h (2030-03-08 10:00 UTC)",
      "Obstacle:  maintenance (power work, until 2030-03-08 10:00 UTC)",
      "Sooner:    in 1h with --time 1h",
      "Snapshot:  2030-03-01 08:00 UTC",
    ]
  })
}

test "the command refuses an amount that makes no sense" {
  scenarios.run(main, autostart: false, () => {
    for option in [
      "--memory 64", "--memory 0G", "--memory 9P", "--time 0s", "--machines 0", "--gpus -1",
      "--gpus 1000000001", "--partition a.b",
    ] {
      ended = run_command("{ask_command} {option}")
      expect ended.exit_code == 2 and ended.stderr.contains(option.cut(' ').0)
    }
  })
}

// Plays the server: sends a datagram, unless it's empty, and returns the next question.
fn next_question(reply: Str) -> Question {
  bytes = write_bytes("server", reply, 2s).bytes()
  json.decode<Question>(bytes) catch _ { panic("there was no question") }
}

test "the command asks again after a loss, a stray reply or a busy one" {
  scenarios.run(main, autostart: false, () => {
    udp_listen_at("server", 8090)
    command = start_command("{ask_command} --memory 1.5k --time 61s")
    first = next_question("")
    expect first.job.decode<Request>() == Request { ..one_hour, memory_mib: 1, minutes: 2 }

    refused = Answer.refused(Refusal { reason: "no" })
    for reply in [
      "",
      "not JSON",
      json.encode(Reply { id: first.id +% 1, answer: refused }),
      json.encode(Reply { id: first.id, answer: :busy }),
    ] {
      expect next_question(reply).id == first.id
    }

    _ = write_bytes("server", json.encode(Reply { id: first.id, answer: refused }), 100ms)
    expect command.wait_for_exit(100ms) == 1
  })
}

test "the command asks for 1 machine, 1 processor and 1G, unless it's told otherwise" {
  (option, memory_mib) = each(("", 1024), (" --memory 3G", 3072), (" --memory 1025k", 2))
  scenarios.run(main, autostart: false, () => {
    udp_listen_at("server", 8090)
    _command = start_command("ask --server 127.0.0.1:8090 --time 1h{option}")
    expect next_question("").job.decode<Request>()
      == Request { machines: 1, processors: 1, memory_mib, minutes: 60 }
  })
}

test "the command sends its GPUs and its partition, unless there are none" {
  (option, member) = each(
    ("", ""),
    (" --gpus 0", ""),
    (" --gpus 2", `,"gpus":2`),
    (" --partition short", `,"partition":"short"`),
    (" --partition=-x", `,"partition":"-x"`),
  )
  scenarios.run(main, autostart: false, () => {
    udp_listen_at("server", 8090)
    _command = start_command(ask_command + option)
    expect next_question("").job.text()
      == `{"machines":2,"processors":8,"memory_mib":1024,"minutes":60` + member + "}"
  })
}

test "the command says so if the server was only ever busy" {
  scenarios.run(main, autostart: false, () => {
    udp_listen_at("server", 8090)
    command = start_command(ask_command)
    _ = next_question(json.encode(Reply { id: next_question("").id, answer: :busy }))
    expect command.wait_for_exit(12s) == 1
    expect command.stderr() == "whenstart: the server is too busy, so try again later\n"
  })
}

test "the command gives up after ten seconds with no server" {
  scenarios.run(main, autostart: false, () => {
    since = checkpoint()
    ended = run_command(ask_command)
    expect ended.exit_code == 1 and ended.stderr == "whenstart: the server didn't answer\n"
    expect 10_000 <= checkpoint().at - since.at < 11_100
  })
}

const campus = Snapshot {
  ..idle,
  machines: idle.machines + cluster_of("g", gpus: 2).machines,
  partitions: [
    partition("batch", "ab", max_minutes: 24 * hour),
    partition("short", "abg", max_minutes: 2 * hour),
    Partition { ..partition("gpu", "g"), suggest: false },
  ],
}

// What the command prints, but for the snapshot's time. It asks for 4 processors for 1h by default.
fn printed(options: Str) -> List<Text> {
  ended = run_command("ask --server 127.0.0.1:8090 --processors 4 --time 1h {options}".trim())
  expect ended.exit_code == 0
  ended.stdout.lines().filter(line => not line.starts_with("Snapshot:")).map(line => "{line}")
}

test "a job that waits for a GPU is told so, and offered fewer" {
  cluster = Snapshot { ..campus, running: [running("g", 10 * hour, processors: 1, gpus: 1)] }
  with_server(cluster, () => {
    expect printed("--gpus 2 --partition gpu --time 3h") == [
      "Start:     in 10h (2030-03-01 18:00 UTC)",
      "Obstacle:  running jobs (too few GPUs are free)",
      "Sooner:    now with --gpus 1",
    ]
  })
}

test "a job is offered another partition, if that allows it and may be suggested" {
  with_server(Snapshot { ..campus, running: [running("ab", 10 * hour)] }, () => {
    waits: List<Text> = [
      "Start:     in 10h (2030-03-01 18:00 UTC)",
      "Obstacle:  running jobs (too few processors are free)",
    ]

    expect printed("") == waits + ["Sooner:    now with --partition short"]
    expect printed("--time 3h") == waits
  })
}

test "a job that's too long or too large for its partition never starts" {
  with_server(campus, () => {
    expect printed("--time 30h") == [
      "Start:     never",
      "Obstacle:  partition batch allows at most 1d",
      "Sooner:    now with --time 1d",
    ]

    expect printed("--time 30h --machines 3") == [
      "Start:     never",
      "Obstacle:  partition batch has 2 machines of that size",
      "Sooner:    now with --machines 2 --time 1d",
    ]

    expect printed("--gpus 1") == [
      "Start:     never",
      "Obstacle:  partition batch has 0 machines of that size",
      "Sooner:    now with --partition short",
    ]
  })
}

test "a job waits for one that's queued in another partition, unless that can never start" {
  cluster = Snapshot {
    ..campus,
    running: [running("ab", hour)],
    queued: [job(3, 2 * hour, in_partition: "short")],
  }

  with_server(cluster, () => {
    expect printed("--gpus 1 --partition gpu --time 2h") == [
      "Start:     in 3h (2030-03-01 11:00 UTC)",
      "Obstacle:  jobs ahead in the queue (too few processors are free)",
      "Sooner:    now with --time 1h",
    ]

    export(Snapshot { ..cluster, queued: [job(3, 3 * hour, in_partition: "short")] })
    wait(5s)
    expect printed("--gpus 1 --partition gpu --time 2h")
      == ["Start:     now (2030-03-01 08:00 UTC)"]
  })
}

test "GPUs are named for just half of the wait, and processors for a second more" {
  (ends_at, wait_text, short_of) =
    each((minute(4 * hour), "4h", "GPUs"), (second(4 * hour * 60 + 1), "4h1m", "processors"))

  jobs = [
    running("g", 2 * hour, processors: 1, gpus: 2),
    RunningJob { ..running("g", 0, processors: 7), ends_at },
  ]
  with_server(Snapshot { ..campus, running: jobs }, () => {
    expect printed("--gpus 1 --partition gpu --time 3h") == [
      "Start:     in {wait_text} (2030-03-01 12:00 UTC)",
      "Obstacle:  running jobs (too few {short_of} are free)",
      "Sooner:    in 2h with --processors 1",
    ]
  })
}

test "the maintenance that's named is in the job's partition" {
  periods = [
    maintenance("ab", 0, 5 * hour, name: "new disks"),
    maintenance("g", 0, 5 * hour, name: "new drivers"),
  ]
  with_server(Snapshot { ..campus, maintenance: periods }, () => {
    expect printed("--partition gpu --time 3h") == [
      "Start:     in 5h (2030-03-01 13:00 UTC)",
      "Obstacle:  maintenance (new drivers, until 2030-03-01 13:00 UTC)",
    ]
  })
}

test "the move goes first in a tie, and a fifth alternative is left out" {
  var cluster = Snapshot {
    ..cluster_of("abcde", gpus: 2),
    partitions: [partition("main", "abcd"), partition("spare", "ae")],
  }

  cluster.machines[1].processors = 4
  cluster.machines[2].memory_mib = 4096
  cluster.machines[3].gpus = 1
  with_server(cluster, () => {
    expect printed("--machines 2 --processors 8 --memory 8G --gpus 2") == [
      "Start:     never",
      "Obstacle:  partition main has 1 machine of that size",
      "Sooner:    now with --partition spare",
      "Sooner:    now with --machines 1",
      "Sooner:    now with --processors 4",
      "Sooner:    now with --memory 4G",
    ]
  })
}

test "an unknown partition refuses a question or a snapshot, as other flaws do" {
  with_server(campus, () => {
    refused = run_command("{ask_command} --partition gpus")
    expect refused.exit_code == 1 and refused.stderr.contains("no partition named gpus")

    var stray_job = copy campus
    var repeated = copy campus
    var stray_machine = copy campus
    var overloaded = copy campus
    stray_job.queued = [job(3, hour, in_partition: "gpus")]
    repeated.partitions[1].name = "batch"
    stray_machine.partitions[2].machines = ["z"]
    overloaded.running = [running("a", hour, processors: 1, gpus: 1)]
    for (bad, reason) in [
      (stray_job, "queued[0] names the unknown partition gpus"),
      (repeated, "there are two partitions named batch"),
      (stray_machine, "partitions[2] names the unknown machine z"),
      (overloaded, "or GPUs than it has"),
    ] {
      write_file("bad.json", file_of(bad))
      ended = run_command("serve --listen 127.0.0.1:8091 --snapshot bad.json")
      expect ended.exit_code == 2 and ended.stderr.contains(reason)
    }
  })
}

test "an alternative has gpus only if it has some, and a partition only if it's named or moved to" {
  proposed = job(1, 30 * hour, processors: 4)
  too_long = `{"type":"too_long","partition":"batch","max_minutes":1440}`
  too_large = `{"type":"too_large","machines_large_enough":0,"partition":"batch"}`
  with_server(campus, () => {
    for (asked, cause, rest) in [
      (proposed, too_long, `"minutes":1440`),
      (Request { ..proposed, partition: "batch" }, too_long, `"minutes":1440,"partition":"batch"`),
      (
        Request { ..proposed, minutes: 60, gpus: 1 },
        too_large,
        `"minutes":60,"gpus":1,"partition":"short"`,
      ),
    ] {
      expect send("client", protocol.encode_question(7, asked)).ends_with(
        `"obstacle":`
          + cause
          + `,"alternatives":[{"job":{"machines":1,"processors":4,"memory_mib":1024,`
          + rest
          + `},"start":"2030-03-01T08:00:00Z"}]}}`
      )
    }
  })
}

test "researchers who ask while their partition is removed are answered, and then refused" {
  proposed = Request { ..one_hour, partition: "short" }
  with_server(campus, () => {
    var renamed = copy campus
    renamed.partitions[1].name = "brief"
    export(renamed)

    // Each has what it was told, with none for an estimate.
    var histories = simulate(only: [], () => tasks.map_index(4, i => List.filled_by(5, _ => {
      _ = tasks.sleep(1s)
      reply = json.try_decode<Reply>(send("client-{i}", protocol.encode_question(7, proposed)))
      answer = reply?.answer else panic("there was no reply")
      if answer is :estimate(_) { none } else { copy answer }
    })))

    for edit history in histories {
      history.dedup()
      expect history == [none, :refused(Refusal { reason: "there's no partition named short" })]
    }
  })
}

// Both machines are closed from this minute until two days after the snapshot.
fn closed_from(begins: Int) -> Snapshot {
  Snapshot { ..idle, maintenance: [maintenance("ab", begins, 48 * hour, name: "work")] }
}

const until_shutdown_ends: List<Text> = [
  "Start:     in 2d (2030-03-03 08:00 UTC)",
  "Obstacle:  maintenance (work, until 2030-03-03 08:00 UTC)",
]

test "a shorter time is rounded down to a quarter hour, in the reply as in the command" {
  (begins, minutes, time_text) = each(
    (13 * hour + 17, 795, "13h15m"),
    (13 * hour + 29, 795, "13h15m"),
    (13 * hour + 30, 810, "13h30m"),
  )
  with_server(closed_from(begins), () => {
    expect printed("--processors 8 --time 24h")
      == until_shutdown_ends + ["Sooner:    now with --time {time_text}"]

    proposed = job(1, 24 * hour)
    expect estimate_for(proposed).alternatives
      == [Alternative { job: Request { ..proposed, minutes }, start: at("08:00") }]
  })
}

test "the job's own time isn't rounded" {
  with_server(closed_from(13 * hour + 17), () => {
    expect printed("--processors 8 --time 13h17m") == ["Start:     now (2030-03-01 08:00 UTC)"]
    expect printed("--processors 8 --time 13h18m")
      == until_shutdown_ends + ["Sooner:    now with --time 13h15m"]
  })
}

test "a gap of 29m is offered as 15m, and a queued job's time isn't rounded" {
  cluster = Snapshot { ..idle, running: [running("a", 29)], queued: [job(2, 67)] }
  with_server(cluster, () => {
    expect printed("--processors 8 --time 1h") == [
      "Start:     in 1h36m (2030-03-01 09:36 UTC)",
      "Obstacle:  jobs ahead in the queue (too few processors are free)",
      "Sooner:    now with --time 15m",
    ]
  })
}

test "a cut in processors keeps the time that was asked for" {
  with_server(Snapshot { ..idle, running: [running("ab", 10 * hour, processors: 4)] }, () => {
    expect printed("--processors 8 --time 1h40m") == [
      "Start:     in 10h (2030-03-01 18:00 UTC)",
      "Obstacle:  running jobs (too few processors are free)",
      "Sooner:    now with --processors 4",
    ]
  })
}

test "a move keeps the time that was asked for, and a cut to the partition's limit is rounded" {
  partitions = [partition("batch", "a", max_minutes: 100), partition("long", "b")]
  with_server(Snapshot { ..idle, partitions }, () => {
    expect printed("--processors 8 --time 3h10m") == [
      "Start:     never",
      "Obstacle:  partition batch allows at most 1h40m",
      "Sooner:    now with --partition long",
      "Sooner:    now with --time 1h30m",
    ]
  })
}

test "when several parts are cut, the time is rounded only if it's one of them" {
  partitions = [partition("batch", "ab", max_minutes: 100)]
  with_server(Snapshot { ..idle, partitions }, () => {
    expect printed("--machines 3 --processors 8 --time 3h") == [
      "Start:     never",
      "Obstacle:  partition batch has 2 machines of that size",
      "Sooner:    now with --machines 2 --time 1h30m",
    ]

    expect printed("--machines 3 --processors 16 --time 1h35m") == [
      "Start:     never",
      "Obstacle:  partition batch has 0 machines of that size",
      "Sooner:    now with --machines 2 --processors 8",
    ]
  })
}

test "the alternatives are ordered by the starts of the rounded jobs" {
  var cluster = Snapshot {
    ..idle,
    running: [running("b", hour, processors: 4)],
    maintenance: [
      maintenance("a", 47, 2 * hour, name: "work"),
      maintenance("a", 2 * hour + 55, 10 * hour, name: "work"),
    ],
  }

  cluster.machines[1].processors = 4
  with_server(cluster, () => {
    expect printed("--processors 8 --time 1h40m") == [
      "Start:     in 10h (2030-03-01 18:00 UTC)",
      "Obstacle:  maintenance (work, until 2030-03-01 18:00 UTC)",
      "Sooner:    now with --time 45m",
      "Sooner:    in 1h with --processors 4",
    ]
  })
}

test "a gap of under 15m is offered to the minute, if 15m would be more or no sooner" {
  with_server(closed_from(7), () => {
    for asked in ["10m", "15m", "1h"] {
      expect printed("--time {asked}") == until_shutdown_ends + ["Sooner:    now with --time 7m"]
    }
  })
}

// The same cluster, in a snapshot that's taken this long after 08:00.
fn taken(offset: Duration, cluster: Snapshot) -> Snapshot {
  Snapshot { ..cluster, taken_at: Timestamp.of(Moment.epoch() + offset) }
}

// Replaces the file, and asks once the server has had time to read it.
fn estimate_after_export(cluster: Snapshot) -> Estimate {
  export(cluster)
  wait(5s)
  estimate_for(job(1, hour))
}

test "an older snapshot is logged and left, and one from the same time is taken up" {
  with_server(taken(-1m, Snapshot { ..idle, running: [running("ab", 10 * hour - 1)] }), () => {
    since = checkpoint()
    kept = estimate_after_export(taken(-10m, idle))
    expect kept.start == after(10h - 1m) and kept.snapshot_at == after(-1m)
    expect since.was_logged("earlier than that of the snapshot in use")

    told = estimate_after_export(taken(-1m, idle))
    expect told.start == told.now
  })
}

test "a snapshot that's dated in the future doesn't lock out a good one" {
  with_server(taken(24h, idle), () => {
    told = estimate_after_export(taken(-1m, idle))
    expect told.start == told.now and told.snapshot_at == after(-1m)
  })
}

test "snapshots' times are compared in whole seconds" {
  (offset, is_taken_up) = each((-1m, true), (-1m - 1ms, false))
  with_server(taken(-1m + 900ms, Snapshot { ..idle, running: [running("ab", 10 * hour)] }), () => {
    told = estimate_after_export(taken(offset, idle))
    expect told.start == if is_taken_up { told.now } else { after(10h) }
  })
}

test "whatever is exported, the server only goes back from a snapshot that's in the future" (
  seed: u64,
) {
  var rng = random.new(seed)
  with_server(taken(0s, idle), () => {
    var in_use = at("08:00")
    for _ in 0..8 {
      // The clock goes both ways, and its second is often that of a snapshot.
      clock = after(1s * rng.between(-2, 3))
      move_clock(clock.moment() - Clock.now().round_down(1ms))
      offset = 1s * rng.between(-3, 3)
      reload_config([("cluster.json", file_of(taken(offset + 1ms * rng.below(1000), idle)))])
      if after(offset) >= in_use or in_use > clock { in_use = after(offset) }
      expect estimate_for(one_hour).snapshot_at == in_use
    }
  })
}

const job_member = `"job": {"machines": 1, "processors": 8, "memory_mib": 1024, "minutes": 60}`

const refused_for_member =
  `{"id":1,"answer":{"type":"refused","reason":"a question may have only \"id\" and \"job\""}}`

// Sends an object with these members, padded as a question is.
fn send_members(members: [Text]) -> Text {
  text = "\{{members.join(", ")}}"
  send("client", text + " ".repeat(1200 - text.size))
}

test "a question with a member beside its job is refused" {
  cluster = Snapshot {
    ..idle,
    partitions: [partition("small", "a"), partition("big", "b")],
    running: [running("b", 10 * hour)],
  }

  with_server(cluster, () => {
    for beside in [`"partition": "big"`, `"gpus": 2`] {
      expect send_members([`"id": 1`, job_member, beside]) == refused_for_member
    }

    expect estimate_for(job(1, hour, in_partition: "big")).start == after(10h)
    expect send_members([`"id": 1`, `"answer": {"type": "refused", "reason": "x"}`]) == ""
  })
}

test "any other members have a question refused, and never make one of what isn't" (
  name: Text,
  seed: u64,
) {
  var rng = random.new(seed)
  names = [
    json.quote("{name.first_bytes(20)}_"),
    `""`,
    `"ID"`,
    `"answer"`,
    `"\ud800"`,
    json.quote("x".repeat(300)),
  ]
  values = ["null", "0", `"big"`, "[]", `{"id": 2, "id": 3}`]
  others = List.filled_by(rng.between(1, 3), _ => "{names[rng.below(6)]}: {values[rng.below(5)]}")
  with_server(idle, () => {
    for own in [[`"id": 1`, job_member][..], [`"id": 1`][..], [job_member][..]] {
      var members = others + own.map(member => "{member}")
      rng.shuffle(edit members)
      expect send_members(members) == if own.size == 2 { refused_for_member } else { "" }
    }
  })
}

test "a question with no other member is answered, however it's written" {
  with_server(idle, () => {
    for id in [`"id": 1`, `"id": 1.0`, `"\u0069d": 1`] {
      expect send_members([job_member, id]).starts_with(`{"id":1,"answer":{"type":"estimate"`)
    }
  })
}
