// Scenes of the command: what it sends, and what it does if no estimate comes.
import server/scenarios { checkpoint, run_command, start_command, udp_listen_at, write_bytes }
import ./main { ask_command, one_hour, without_server }
import ./protocol { Question, Refusal }

with scenarios

// Plays the server: sends a datagram, unless it's empty, and returns the next question.
fn next_question(reply: Str) -> Question {
  bytes = write_bytes("server", reply, 2s).bytes()
  json.decode<Question>(bytes) catch _ { panic("there was no question") }
}

test "the command asks for 1 machine, 1 processor and 1G, unless it's told otherwise" {
  (option, memory_mib) = each(("", 1024), (" --memory 3G", 3072), (" --memory 1025k", 2))
  without_server(() => {
    udp_listen_at("server", 8090)
    _command = start_command("ask --server 127.0.0.1:8090 --time 1h{option}")
    expect next_question("").job.decode<Request>()
      == Request { machines: 1, processors: 1, memory_mib, minutes: 60 }
  })
}

test "the command sends its GPUs and its partition, unless there are none" {
  (option, member) = each(
    ("", ""),
    (" --gpus 0", ""),
    (" --gpus 2", `,"gpus":2`),
    (" --partition short", `,"partition":"short"`),
    (" --partition=-x", `,"partition":"-x"`),
  )
  without_server(() => {
    udp_listen_at("server", 8090)
    _command = start_command(ask_command + option)
    expect next_question("").job.text()
      == `{"machines":2,"processors":8,"memory_mib":1024,"minutes":60` + member + "}"
  })
}

test "the command refuses an amount that makes no sense" {
  without_server(() => {
    for option in [
      "--memory 64", "--memory 0G", "--memory 9P", "--time 0s", "--machines 0", "--gpus -1",
      "--gpus 1000000001", "--partition a.b",
    ] {
      ended = run_command("{ask_command} {option}")
      expect ended.exit_code == 2 and ended.stderr.contains(option.cut(' ').0)
    }
  })
}

test "the command asks again after a loss, a stray reply or a busy one" {
  without_server(() => {
    udp_listen_at("server", 8090)
    command = start_command("{ask_command} --memory 1.5k --time 61s")
    first = next_question("")
    expect first.job.decode<Request>() == Request { ..one_hour, memory_mib: 1, minutes: 2 }

    refused = Answer.refused(Refusal { reason: "no" })
    for reply in [
      "",
      "not JSON",
      json.encode(Reply { id: first.id +% 1, answer: refused }),
      json.encode(Reply { id: first.id, answer: :busy }),
    ] {
      expect next_question(reply).id == first.id
    }

    _ = write_bytes("server", json.encode(Reply { id: first.id, answer: refused }), 100ms)
    expect command.wait_for_exit(100ms) == 1
  })
}

test "the command says so if the server was only ever busy" {
  without_server(() => {
    udp_listen_at("server", 8090)
    command = start_command(ask_command)
    _ = next_question(json.encode(Reply { id: next_question("").id, answer: :busy }))
    expect command.wait_for_exit(12s) == 1
    expect command.stderr() == "whenstart: the server is too busy, so try again later\n"
  })
}

test "the command gives up after ten seconds with no server" {
  without_server(() => {
    since = checkpoint()
    ended = run_command(ask_command)
    expect ended.exit_code == 1 and ended.stderr == "whenstart: the server didn't answer\n"
    expect 10_000 <= checkpoint().at - since.at < 11_100
  })
}
