// The researcher's command, which sends a proposed job and waits for the estimate.
import backoff
import cli
import json
import net
import settings { SizeBase }
import tasks
import ./protocol { Answer, Estimate, Reply }
import ./request { Amount, Gpus, Request }
import ./snapshot { PartitionName }

const resend_after = 1s
const pause_when_busy = 200ms

pub data Ask {
  server: settings.Peer,      // the cluster's whenstart server
  machines: Amount = 1,       // how many machines
  processors: Amount = 1,     // processors on each machine
  memory: Text = "1G",        // memory on each machine, such as 500M or 64G
  gpus: Gpus = 0,             // GPUs on each machine
  partition: PartitionName?,  // the partition, if it isn't the cluster's first
  time: Duration,             // the time limit, such as 90m, 12h or 2d
}

pub Ask is cli.Cli {
  memory as "--memory SIZE"
  partition as "--partition NAME"
}

pub type Failure = unreachable | no_answer | too_busy | refused(Text)

pub Failure is Shown {
  fn text(self) -> LogLine {
    match self {
      :unreachable => "the server can't be reached"
      :no_answer => "the server didn't answer"
      :too_busy => "the server is too busy, so try again later"
      :refused(reason) => "the server refused the job: {reason}"
    }
  }
}

// A unit is needed, since a bare number means bytes to some tools and MiB to others.
fn mib_of(size: Str) -> Amount? {
  if not (try size.bytes.last()).is_letter() { return none }
  Amount.of((try SizeBase.binary.parse_size(size)).ceil_div(1 << 20))
}

// Memory is rounded up to a MiB, and time to a minute.
pub fn Ask.request(self) -> Request {
  memory_mib = mib_of(@memory)
    else fail cli.invalid("whenstart", "--memory has to be a size with a unit, such as 500M or 64G")
  minutes = Amount.of(@time.micros().ceil_div(1m.micros()))
    else fail cli.invalid("whenstart", "--time has to be above zero, and under 1,900 years")
  Request {
    machines: @machines,
    processors: @processors,
    memory_mib,
    minutes,
    gpus: @gpus,
    partition: @partition,
  }
}

// Skips whatever isn't a reply to this question, including the network's word that nothing is
// listening, since the server may only be restarting.
fn wait_for_answer(socket: net.Socket, id: u32) -> Answer? {
  tasks.limit_waits(resend_after, () => {
    loop {
      var bytes = List<u8>()
      match Udp.receive(socket, edit bytes, protocol.datagram_size) {
        :ok(_, _) => {}
        :refused => continue
        :closed | :timed_out | :canceled | :malformed => return none
      }

      reply = json.decode<Reply>(bytes) catch _ { continue }
      if reply.id == id { return reply.answer }
    }
  })
}

// Asking changes nothing, so a question that may have been lost is simply sent again.
pub fn ask(server: settings.Peer, job: Request) -> Estimate fails Failure {
  :ok(socket) = Udp.connect(server.host, server.port) else fail :unreachable
  id = u32(Random.below(1 << 32))
  question = protocol.encode_question(id, job)
  deadline = Clock.monotonic() + protocol.patience
  var failure = Failure.no_answer
  while Clock.monotonic() < deadline and not tasks.is_canceled() {
    if Udp.write(socket, question) is :closed { fail :unreachable }
    match wait_for_answer(socket, id) else continue {
      :estimate(estimate) => return estimate
      :refused(refusal) => fail :refused(refusal.reason)
      :busy => {
        failure = :too_busy
        _ = tasks.sleep(backoff.with_jitter(pause_when_busy, Random.below(1 << 32)))
      }
    }
  }

  fail failure
}
