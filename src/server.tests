// Scenes of the protocol: what each kind of datagram gets in reply.
import random
import server/scenarios { move_clock, wait }
import ./clusters { hour, job, partition, running, taken }
import ./exports { after, at, file_of, file_with }
import ./main { busy, campus, estimate_for, export, idle, one_hour, send, with_file, with_server }
import ./snapshot { Snapshot }

with scenarios

const job_member = `"job": {"machines": 1, "processors": 8, "memory_mib": 1024, "minutes": 60}`

// Sends an object with these members, padded as a question is.
fn send_members(members: [Text]) -> Text {
  text = "\{{members.join(", ")}}"
  send("client", text + " ".repeat(1200 - text.size))
}

// Estimates.

test "a reply has the start, the obstacle and the alternatives" {
  with_server(busy, () => {
    reply = send("client", protocol.encode_question(7, one_hour))
    expected = `
      {"id": 7, "answer": {
        "type": "estimate", "now": "2030-03-01T08:00:00Z", "snapshot_at": "2030-03-01T08:00:00Z",
        "start": "2030-03-01T10:00:00Z",
        "obstacle": {"type": "running_jobs", "short_of": "processors"},
        "alternatives": [
          {"job": {"machines": 1, "processors": 8, "memory_mib": 1024, "minutes": 60},
           "start": "2030-03-01T08:00:00Z"},
          {"job": {"machines": 2, "processors": 4, "memory_mib": 1024, "minutes": 60},
           "start": "2030-03-01T08:00:00Z"}
        ]
      }}
      `
    expect reply == expected.words().list().join("")
  })
}

test "an alternative has gpus only if it has some, and a partition only if it's named or moved to" {
  proposed = job(1, 30 * hour, processors: 4)
  too_long = `{"type":"too_long","partition":"batch","max_minutes":1440}`
  too_large = `{"type":"too_large","machines_large_enough":0,"partition":"batch"}`
  with_server(campus, () => {
    for (asked, cause, rest) in [
      (proposed, too_long, `"minutes":1440`),
      (Request { ..proposed, partition: "batch" }, too_long, `"minutes":1440,"partition":"batch"`),
      (
        Request { ..proposed, minutes: 60, gpus: 1 },
        too_large,
        `"minutes":60,"gpus":1,"partition":"short"`,
      ),
    ] {
      expect send("client", protocol.encode_question(7, asked)).ends_with(
        `"obstacle":`
          + cause
          + `,"alternatives":[{"job":{"machines":1,"processors":4,"memory_mib":1024,`
          + rest
          + `},"start":"2030-03-01T08:00:00Z"}]}}`
      )
    }
  })
}

test "a job starts at once on an idle cluster, unless it's too large" {
  with_server(idle, () => {
    expect estimate_for(one_hour).start == at("08:00")
    expect estimate_for(Request { ..one_hour, machines: 3 }).start is none
    expect estimate_for(Request { ..one_hour, processors: 9 }).start is none
    expect estimate_for(Request { ..one_hour, memory_mib: 8193 }).start is none
  })
}

test "a job waits for running work, but is never told to start in the past" {
  with_server(busy, () => {
    expect estimate_for(one_hour).start == at("10:00")
    expect estimate_for(one_hour).obstacle is some(:running_jobs(_))
    move_clock(3h)
    expect estimate_for(one_hour).start == at("11:00")
  })
}

test "a job is never told to start before the snapshot's time" {
  with_server(idle, () => {
    export(taken(1h, idle))
    wait(5s)
    told = estimate_for(one_hour)
    expect told.start == at("09:00") and told.obstacle is none
  })
}

test "researchers who ask at once all get the same place, and the snapshot is left alone" {
  with_server(busy, () => {
    starts =
      simulate(only: [], () => tasks.map_index(5, i => estimate_for(one_hour, "client-{i}").start))
    expect starts.all(start => start == at("10:00"))
    expect estimate_for(one_hour).start == at("10:00")
    expect scenarios.read_file("cluster.json") == file_of(busy)
  })
}

test "a question with no other member is answered, however it's written" {
  with_server(idle, () => {
    for id in [`"id": 1`, `"id": 1.0`, `"\u0069d": 1`] {
      expect send_members([job_member, id]).starts_with(`{"id":1,"answer":{"type":"estimate"`)
    }
  })
}

// Refusals.

test "a bad job is refused with the reason" {
  with_server(idle, () => {
    question = `{"id":3,"job":{"machines":0,"processors":1,"memory_mib":1,"minutes":1}}`
    expect send("client", question.pad_end(1200))
      == `{"id":3,"answer":{"type":"refused","reason":"\"machines\": must be 1 to 1000000000"}}`
  })
}

test "a job that asks for something unknown is refused" {
  with_server(idle, () => {
    question = `{"id":3,"job":{"machines":1,"processors":1,"memory_mib":1,"minutes":1,"disks":4}}`
    expect send("client", question.pad_end(1200)).starts_with(`{"id":3,"answer":{"type":"refused"`)
  })
}

test "a job in an unknown partition is refused by that name, whatever it is" {
  with_batch = Snapshot { ..idle, partitions: [partition("batch", "b")] }
  contents = each(file_of(idle), file_with(idle, "partitions", "[]"), file_of(with_batch))
  with_file(contents, () => {
    for name in ["gpus", "Batch", "", "two words", "x".repeat(1100)] {
      reply = send("client", protocol.encode_question(7, Request { ..one_hour, partition: name }))
      expect json.decode<Reply>(reply).answer
        == :refused(Refusal { reason: "there's no partition named {name}" })
    }
  })
}

const refused_for_member =
  `{"id":1,"answer":{"type":"refused","reason":"a question may have only \"id\" and \"job\""}}`

test "a question with a member beside its job is refused" {
  cluster = Snapshot {
    ..idle,
    partitions: [partition("small", "a"), partition("big", "b")],
    running: [running("b", 10 * hour)],
  }

  with_server(cluster, () => {
    for beside in [`"partition": "big"`, `"gpus": 2`] {
      expect send_members([`"id": 1`, job_member, beside]) == refused_for_member
    }

    expect estimate_for(job(1, hour, in_partition: "big")).start == after(10h)
    expect send_members([`"id": 1`, `"answer": {"type": "refused", "reason": "x"}`]) == ""
  })
}

test "any other members have a question refused, and never make one of what isn't" (
  name: Text,
  seed: u64,
) {
  var rng = random.new(seed)
  names = [
    json.quote("{name.first_bytes(20)}_"),
    `""`,
    `"ID"`,
    `"answer"`,
    `"\ud800"`,
    json.quote("x".repeat(300)),
  ]
  values = ["null", "0", `"big"`, "[]", `{"id": 2, "id": 3}`]
  others = List.filled_by(rng.between(1, 3), _ => "{names[rng.below(6)]}: {values[rng.below(5)]}")
  with_server(idle, () => {
    for own in [[`"id": 1`, job_member][..], [`"id": 1`][..], [job_member][..]] {
      var members = others + own.map(member => "{member}")
      rng.shuffle(edit members)
      expect send_members(members) == if own.size == 2 { refused_for_member } else { "" }
    }
  })
}

test "a bad amount is refused first, then a member beside the job, and then an unknown partition" {
  with_server(idle, () => {
    for (machines, beside, reason) in [
      ("0", `, "x": 1`, `"machines": must be 1 to 1000000000`),
      ("1", `, "x": 1`, `a question may have only "id" and "job"`),
      ("1", "", "there's no partition named big"),
    ] {
      rest = `"processors": 8, "memory_mib": 1024, "minutes": 60, "partition": "big"`
      reply = send_members([`"id": 1` + beside, "\"job\": \{\"machines\": {machines}, {rest}}"])
      expect json.decode<Reply>(reply).answer == :refused(Refusal { reason })
    }
  })
}

// Replies that are held back.

test "a reply is never larger than its question" {
  with_server(idle, () => {
    expect send("client", protocol.encode_question(1, one_hour).trim())
      == `{"id":1,"answer":{"type":"refused","reason":"pad to 1200 bytes"}}`
    expect send("client", `{"id":1,"job":0}`) == ""

    question = protocol.encode_question(1, one_hour)
    reply = send("client", question)
    expect send("client", question[..reply.size]) == reply
    expect send("client", question[..reply.size - 1]).contains("pad to 1200 bytes")
  })
}

test "a datagram that isn't a question gets no reply" {
  with_server(idle, () => {
    question = protocol.encode_question(1, one_hour)
    reply = send("client", question)
    expect send("client", reply.pad_end(1200)) == ""
    expect send("client", List.filled(1200, u8(255))) == ""
    expect send("client", question + " ") == ""
    expect estimate_for(one_hour).start is not none
  })
}

test "a question gets no reply unless its id is a whole number from 0 to 4,294,967,295" {
  with_server(idle, () => {
    for id in ["0", "4294967295"] {
      reply = send_members([`"id": ` + id, job_member])
      expect reply.starts_with(`{"id":` + id + `,"answer":{"type":"estimate"`)
    }

    for id in ["4294967296", "-1", "1.5", `"7"`] {
      expect send_members([`"id": ` + id, job_member]) == ""
    }
  })
}
