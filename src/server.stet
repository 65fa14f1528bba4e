// Receives questions, and replies to each in a task of its own.
import json
import net
import tasks
import time { Timestamp }
import ./protocol { Answer, Estimate, Question, Refusal, Reply }
import ./request { Request }
import ./snapshot { Snapshot }

data Datagram { sender: net.Peer, bytes: List<u8> }

fn answer(snapshot: Snapshot, question: Question) -> Answer {
  job = question.job.decode<Request>() catch e { return :refused(Refusal { reason: "{e}" }) }
  now = Timestamp.of(Clock.now().round_down(1s))
  large_enough = snapshot.machines.count(machine => {
    machine.processors >= job.processors and machine.memory_mib >= job.memory_mib
  })

  start = if large_enough >= job.machines { now } else { none }
  :estimate(Estimate { now, snapshot_at: snapshot.taken_at, start })
}

fn handle_datagram(socket: net.Socket, snapshot: Snapshot, datagram: Datagram) {
  // Reply only to questions. Two servers that refused each other's replies would never stop.
  question = json.decode<Question>(datagram.bytes) catch _ { return }
  reply = Reply { id: question.id, answer: answer(snapshot, question) }
  text = protocol.encode_reply(reply, datagram.bytes.size) else return
  _ = Udp.reply(socket, datagram.sender, text)  // If it's lost, the client asks again.
}

fn next_datagram(socket: net.Socket) -> tasks.Next<Datagram> {
  var bytes = List<u8>()
  match Udp.receive(socket, edit bytes, protocol.datagram_size) {
    :ok(_, sender) => :ok(Datagram { sender, bytes })
    :refused | :timed_out => :not_yet
    :closed | :canceled | :malformed => :done
  }
}

// Returns when it's canceled, or when the socket fails.
pub fn answer_questions(socket: net.Socket, snapshot: Snapshot) {
  tasks.workers<Datagram>(
    limits: tasks.request_limits,
    () => next_datagram(socket),
    datagram => handle_datagram(socket, snapshot, datagram),
  )
}
