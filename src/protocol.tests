import ./obstacle { Period }
import ./request { max_amount }

test "the longest estimate fits in a datagram" {
  late = Timestamp.parse("9999-12-31T23:59:58Z")
  job = Request {
    machines: max_amount,
    processors: max_amount,
    memory_mib: max_amount,
    minutes: max_amount,
    gpus: max_amount,
    partition: "x".repeat(24),
  }

  estimate = Estimate {
    now: late,
    snapshot_at: late,
    start: late,
    obstacle: :maintenance(Period { name: `"`.repeat(100), until: late }),
    alternatives: List.filled(max_alternatives, Alternative { job, start: late }),
  }

  reply = Reply { id: u32.max_value(), answer: :estimate(estimate) }
  expect encode_reply(reply, datagram_size) == json.encode(reply)
}
