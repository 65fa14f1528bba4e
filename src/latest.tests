// Scenes in which the snapshot is replaced while the server runs.
import json
import random
import tasks
import server/scenarios { checkpoint, move_clock, reload_config, run_command, wait, write_file }
import ./clusters { hour, job, running, shutdown, taken }
import ./exports { after, at, file_of }
import ./main {
  busy, campus, estimate_for, export, half_of_a_until, idle, one_hour, send, with_server,
  with_unknown_machine,
}
import ./protocol { Estimate, Refusal, Reply }
import ./request { Request }
import ./snapshot { Snapshot }

with scenarios

test "a new snapshot is taken up, and a bad one leaves the last good one in use" {
  with_server(idle, () => {
    export(taken(1m, busy))
    wait(5s)
    expect estimate_for(one_hour).start == at("10:00")

    for bad in ["", "\{", file_of(with_unknown_machine)] {
      since = checkpoint()
      write_file("cluster.json", bad)
      wait(10s)
      told = estimate_for(one_hour)
      expect told.start == at("10:00") and told.snapshot_at == at("08:01")
      expect not since.log_lines().is_empty()
    }

    export(half_of_a_until(hour))
    wait(5s)
    expect estimate_for(one_hour).start == at("09:00")
  })
}

test "researchers who ask during a reload each get their own answer, from one snapshot" {
  with_server(taken(-1m, busy), () => {
    export(half_of_a_until(hour))
    var histories = simulate(only: [], () => tasks.map_index(4, i => {
      proposed = Request { ..one_hour, minutes: 60 + i }
      List.filled_by(5, _ => {
        _ = tasks.sleep(1s)  // A file that is written in place is read at the second check.
        told = estimate_for(proposed, "client-{i}")
        expect told.alternatives.map(other => other.job.minutes)
          == [proposed.minutes, proposed.minutes]
        (told.snapshot_at, told.start)
      })
    }))

    for edit history in histories {
      history.dedup()
      expect history == [(at("07:59"), at("10:00")), (at("08:00"), at("09:00"))]
    }
  })
}

test "researchers who ask while their partition is removed are answered, and then refused" {
  proposed = Request { ..one_hour, partition: "short" }
  with_server(campus, () => {
    var renamed = copy campus
    renamed.partitions[1].name = "brief"
    export(renamed)

    // Each has what it was told, with none for an estimate.
    var histories = simulate(only: [], () => tasks.map_index(4, i => List.filled_by(5, _ => {
      _ = tasks.sleep(1s)
      reply = json.try_decode<Reply>(send("client-{i}", protocol.encode_question(7, proposed)))
      answer = reply?.answer else panic("there was no reply")
      if answer is :estimate(_) { none } else { copy answer }
    })))

    for edit history in histories {
      history.dedup()
      expect history == [none, :refused(Refusal { reason: "there's no partition named short" })]
    }
  })
}

// Replaces the file, and asks once the server has had time to read it.
fn estimate_after_export(cluster: Snapshot) -> Estimate {
  export(cluster)
  wait(5s)
  estimate_for(job(1, hour))
}

test "an older snapshot is logged and left, and one from the same time is taken up" {
  with_server(taken(-1m, Snapshot { ..idle, running: [running("ab", 10 * hour - 1)] }), () => {
    since = checkpoint()
    kept = estimate_after_export(taken(-10m, idle))
    expect kept.start == after(10h - 1m) and kept.snapshot_at == after(-1m)
    expect since.was_logged("earlier than that of the snapshot in use")

    told = estimate_after_export(taken(-1m, idle))
    expect told.start == told.now
  })
}

test "an older file with two flaws is refused for the first, at startup as in a reload" {
  bad = taken(-10m, Snapshot { ..with_unknown_machine, maintenance: [shutdown(2 * hour, hour)] })
  reason = "running[0] names the unknown machine z"
  with_server(taken(-1m, idle), () => {
    since = checkpoint()
    told = estimate_after_export(bad)
    expect told.start == told.now and told.snapshot_at == after(-1m)
    expect since.was_logged(reason) and not since.was_logged("earlier than")

    ended = run_command("serve --listen 127.0.0.1:8091 --snapshot cluster.json")
    expect ended.exit_code == 2 and ended.stderr.contains(reason)
  })
}

test "a snapshot that's dated in the future doesn't lock out a good one" {
  with_server(taken(24h, idle), () => {
    told = estimate_after_export(taken(-1m, idle))
    expect told.start == told.now and told.snapshot_at == after(-1m)
  })
}

test "snapshots' times are compared in whole seconds" {
  (offset, is_taken_up) = each((-1m, true), (-1m - 1ms, false))
  with_server(taken(-1m + 900ms, Snapshot { ..idle, running: [running("ab", 10 * hour)] }), () => {
    told = estimate_after_export(taken(offset, idle))
    expect told.start == if is_taken_up { told.now } else { after(10h) }
  })
}

test "whatever is exported, the server only goes back from a snapshot that's in the future" (
  seed: u64,
) {
  var rng = random.new(seed)
  with_server(taken(0s, idle), () => {
    var in_use = at("08:00")
    for _ in 0..8 {
      // The clock goes both ways, and its second is often that of a snapshot.
      clock = after(1s * rng.between(-2, 3))
      move_clock(clock.moment() - Clock.now().round_down(1ms))
      offset = 1s * rng.between(-3, 3)
      reload_config([("cluster.json", file_of(taken(offset + 1ms * rng.below(1000), idle)))])
      if after(offset) >= in_use or in_use > clock { in_use = after(offset) }
      expect estimate_for(one_hour).snapshot_at == in_use
    }
  })
}
