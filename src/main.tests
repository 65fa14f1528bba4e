// A scene runs the real main on a simulated network and clock. This file has what the scenes share,
// and those of starting and stopping. The others are in latest.tests (reloading), server.tests (the
// protocol), client.tests (the command) and answers.tests (what a researcher is told).
import json
import time { Timestamp }
import server/scenarios {
  checkpoint, move_clock, run_command, send_sigterm, udp_connect_to, write_bytes, write_file,
}
import ./clusters { cluster_of, hour, job, partition, running }
import ./exports { after, at, file_of, file_with }
import ./obstacle { Obstacle, Period }
import ./protocol { Estimate, Reply }
import ./request { Request }
import ./snapshot { Partition, Snapshot }

with scenarios

pub const idle = cluster_of("ab")

// A job has half of machine a's processors until this minute.
pub fn half_of_a_until(until: Int) -> Snapshot {
  Snapshot { ..idle, running: [running("a", until, processors: 4)] }
}

pub const busy = half_of_a_until(2 * hour)
pub const with_unknown_machine = Snapshot { ..idle, running: [running("z", 2 * hour)] }

pub const campus = Snapshot {
  ..idle,
  machines: idle.machines + cluster_of("g", gpus: 2).machines,
  partitions: [
    partition("batch", "ab", max_minutes: 24 * hour),
    partition("short", "abg", max_minutes: 2 * hour),
    Partition { ..partition("gpu", "g"), suggest: false },
  ],
}

pub const one_hour = job(2, hour)

pub const ask_command = "ask --server 127.0.0.1:8090 --machines 2 --processors 8 --time 1h"

// Starts the server, and sets the clock to 08:00.
pub fn with_file(contents: Str, scenario: fn()) {
  scenarios.run(
    main,
    settings: ["serve", "--listen", "127.0.0.1:8090", "--snapshot", "cluster.json"],
    files: [("cluster.json", contents)],
    () => {
      move_clock(at("08:00").moment() - Clock.now().round_down(1ms))  // It moves by whole ms.
      scenario()
    },
  )
}

pub fn with_server(cluster: Snapshot, scenario: fn()) { with_file(file_of(cluster), scenario) }

pub fn without_server(scenario: fn()) { scenarios.run(main, autostart: false, scenario) }

pub fn export(cluster: Snapshot) { write_file("cluster.json", file_of(cluster)) }

// Sends a datagram, and returns the next one that arrives within a second.
pub fn send(client: Str, bytes: [u8]) -> Text {
  udp_connect_to(client, 8090)
  write_bytes(client, bytes, 1s).bytes().utf8_lossy()
}

pub fn estimate_for(proposed: Request, client: Str = "client") -> Estimate {
  reply = json.try_decode<Reply>(send(client, protocol.encode_question(7, proposed)))
  Reply { id: 7, answer: :estimate(estimate) } = reply else panic("there was no estimate")
  estimate
}

const with_typo = """
  \{
    "taken_at": "2030-03-01T08:00:00Z",
    "machines": [],
    "queu": []
  }
  """

test "the server doesn't start without a good snapshot" {
  scenarios.run(
    main,
    autostart: false,
    files: [("typo.json", with_typo), ("stray.json", file_of(with_unknown_machine))],
    () => {
      for (file, reason) in [
        ("typo.json", `"typo.json":4`),
        ("stray.json", "running[0] names the unknown machine"),
        ("missing.json", "missing.json"),
      ] {
        ended = run_command("serve --listen 127.0.0.1:8090 --snapshot {file}")
        expect ended.exit_code == 2 and ended.stderr.contains(reason)
      }
    },
  )
}

test "an unknown partition refuses a question or a snapshot, as other flaws do" {
  with_server(campus, () => {
    refused = run_command("{ask_command} --partition gpus")
    expect refused.exit_code == 1 and refused.stderr.contains("no partition named gpus")

    var stray_job = copy campus
    var repeated = copy campus
    var stray_machine = copy campus
    var overloaded = copy campus
    stray_job.queued = [job(3, hour, in_partition: "gpus")]
    repeated.partitions[1].name = "batch"
    stray_machine.partitions[2].machines = ["z"]
    overloaded.running = [running("a", hour, processors: 1, gpus: 1)]
    for (bad, reason) in [
      (stray_job, "queued[0] names the unknown partition gpus"),
      (repeated, "there are two partitions named batch"),
      (stray_machine, "partitions[2] names the unknown machine z"),
      (overloaded, "or GPUs than it has"),
    ] {
      write_file("bad.json", file_of(bad))
      ended = run_command("serve --listen 127.0.0.1:8091 --snapshot bad.json")
      expect ended.exit_code == 2 and ended.stderr.contains(reason)
    }
  })
}

fn partition_named(name: Str) -> Text {
  file_with(busy, "partitions", `[{"name": "` + name + `", "machines": ["b"]}]`)
}

test "a partition has a name of 1 to 24 ASCII letters, digits, - or _" {
  longest = "aZ09-_".repeat(4)
  with_file(partition_named(longest), () => {
    expect estimate_for(Request { ..one_hour, machines: 1, partition: longest }).start
      == at("08:00")
    for name in ["", longest + "x", "a b", "a.b", "é"] {
      write_file("bad.json", partition_named(name))
      ended = run_command("serve --listen 127.0.0.1:8091 --snapshot bad.json")
      expect ended.exit_code == 2 and ended.stderr.contains("must be 1 to 24 ASCII letters")
    }
  })
}

fn maintenance_named(name: Str) -> Text {
  file_with(idle, "maintenance", `[{"name": "` + name + `", "from": "2030-03-01T08:00:00Z"}]`)
}

test "maintenance has a name of 1 to 100 printable bytes" {
  longest = "é".repeat(50)
  with_file(maintenance_named(longest), () => {
    expect estimate_for(one_hour).obstacle == :maintenance(Period { name: longest, until: none })
    for name in ["", longest + "x", `a\nb`, `\u001b[2J`] {
      write_file("bad.json", maintenance_named(name))
      ended = run_command("serve --listen 127.0.0.1:8091 --snapshot bad.json")
      expect ended.exit_code == 2 and ended.stderr.contains("must be 1 to 100 bytes")
    }
  })
}

test "maintenance closes no machine if its list is empty, and all of them if that's null" {
  work = Period { name: "work", until: after(10h) }
  (machines, start, blamed) = each<(Str, Timestamp, Obstacle?)>(
    ("[]", after(0s), none),
    ("null", after(10h), :maintenance(work)),
  )

  period = json.object()
    .text("name", "work")
    .raw("machines", machines)
    .put("from", after(0s))
    .put("until", after(10h))
  with_file(file_with(idle, "maintenance", "[{period.finish()}]"), () => {
    told = estimate_for(job(1, hour))
    expect told.start == start and told.obstacle == blamed
  })
}

test "a snapshot's times may be in any zone, and a reply's are in UTC" {
  contents = `
    {
      "taken_at": "2030-03-01T10:00:00+02:00",
      "machines": [
        {"name": "a", "processors": 8, "memory_mib": 8192},
        {"name": "b", "processors": 8, "memory_mib": 8192}
      ],
      "running": [
        {"machines": ["a", "b"], "processors": 8, "memory_mib": 1024, "gpus": 0,
         "ends_at": "2030-03-01T05:00:00-05:00"}
      ]
    }
    `
  with_file(contents, () => {
    reply = send("client", protocol.encode_question(7, job(1, hour)))
    expect reply.contains(`"snapshot_at":"2030-03-01T08:00:00Z","start":"2030-03-01T10:00:00Z"`)
  })
}

test "SIGTERM stops the server cleanly" {
  with_server(idle, () => {
    since = checkpoint()
    send_sigterm()
    expect since.exit_codes() == [0]
  })
}
