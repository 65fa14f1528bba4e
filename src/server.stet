// Receives questions, and replies to each in a task of its own.
import cores
import json
import net
import tasks
import time { Timestamp }
import ./advice
import ./latest { Latest }
import ./meaning
import ./protocol { Answer, Question, Refusal, Reply }
import ./request { Request }
import ./timeline
import ./turns { Asked, Turns }

const max_in_progress = 256

data Datagram { sender: net.Peer, bytes: List<u8> }

// Returns none for a copy of a question that's in progress, since one reply will do for both.
fn answer(question: Question, datagram: Datagram) -> Answer? {
  // An estimate is for the job that was sent, on the forecast that's in use, at the clock's time.
  claim if result is some(:estimate(told)) {
    any advice.estimate returned made { identical(made, told) }
  }

  claim before advice.estimate(used, asked, second) {
    (json.decode_strict<Request>(question.job.text()) returns sent and asked == sent)
      and meaning.has_known_partition(used.source, asked)
      and (last Latest.get() returned held and identical(used, held.value))
      and (last Clock.now() returned moment and second == timeline.second_of(Timestamp.of(moment)))
  }

  // An estimate that ignored a part of the job, such as its licenses, would mislead.
  job = json.decode_strict<Request>(question.job.text()) catch e {
    return :refused(Refusal { reason: "{e}" })
  }

  // So would one that ignored a part that was put beside the job.
  json.parse(datagram.bytes).deny_unknown_names(["id", "job"]) catch _ {
    return :refused(Refusal { reason: `a question may have only "id" and "job"` })
  }

  current = Latest.get()
  if current.unknown_partition(job) is some(name) {
    return :refused(Refusal { reason: "there's no partition named {name}" })
  }

  endpoint = datagram.sender.endpoint() else panic("a UDP sender has an address")
  _turn = match Turns.begin(Asked { sender: endpoint, id: question.id, job }) {
    :granted(turn) => turn
    :already_begun => return none
    :all_taken => return :busy
  }

  now = timeline.second_of(Timestamp.of(Clock.now()))

  // The pool's limit is only for each time slice, so it would never stop this.
  estimate = tasks.limit_waits(protocol.patience, () => {
    cores.compute(() => advice.estimate(current.value, job, now))
  }) else return :busy

  :estimate(estimate)
}

fn handle_datagram(socket: net.Socket, datagram: Datagram) {
  // Asking changes neither the forecast nor the snapshot.
  claim never uses Latest except [Latest.get]
  claim never uses files

  // A forged sender is never sent more than was received.
  claim Udp.reply.calls.size <= 1
  claim before Udp.reply(_, _, bytes) { bytes.size <= datagram.bytes.size }

  // Reply only to questions. Two servers that refused each other's replies would never stop.
  question = json.decode<Question>(datagram.bytes) catch _ { return }
  told = answer(question, datagram) else return
  reply = Reply { id: question.id, answer: told }
  text = protocol.encode_reply(reply, datagram.bytes.size) else return
  _ = Udp.reply(socket, datagram.sender, text)  // If it's lost, the client asks again.
}

fn next_datagram(socket: net.Socket) -> tasks.Next<Datagram> {
  var bytes = List<u8>()
  match Udp.receive(socket, edit bytes, protocol.datagram_size) {
    :ok(_, sender) => :ok(Datagram { sender, bytes })
    :refused | :timed_out => :not_yet
    :closed | :canceled | :malformed => :done
  }
}

// Returns true if it was canceled, and false if the socket failed.
pub fn answer_questions(socket: net.Socket) -> Bool {
  with Turns = turns.new() {
    tasks.workers<Datagram>(
      max_tasks: max_in_progress,
      limits: tasks.request_limits,
      () => next_datagram(socket),
      datagram => handle_datagram(socket, datagram),
    )
  }

  tasks.is_canceled()
}
