// Receives questions, and replies to each in a task of its own.
import json
import net
import tasks
import time { Timestamp }
import ./advice
import ./forecast { Forecast }
import ./protocol { Answer, Question, Refusal, Reply }
import ./request { Request }
import ./timeline

data Datagram { sender: net.Peer, bytes: List<u8> }

fn answer(forecast: Forecast, question: Question) -> Answer {
  job = question.job.decode<Request>() catch e { return :refused(Refusal { reason: "{e}" }) }
  :estimate(advice.estimate(forecast, job, timeline.second_of(Timestamp.of(Clock.now()))))
}

fn handle_datagram(socket: net.Socket, forecast: Forecast, datagram: Datagram) {
  // Reply only to questions. Two servers that refused each other's replies would never stop.
  question = json.decode<Question>(datagram.bytes) catch _ { return }
  reply = Reply { id: question.id, answer: answer(forecast, question) }
  text = protocol.encode_reply(reply, datagram.bytes.size) else return
  _ = Udp.reply(socket, datagram.sender, text)  // If it's lost, the client asks again.
}

fn next_datagram(socket: net.Socket) -> tasks.Next<Datagram> {
  var bytes = List<u8>()
  match Udp.receive(socket, edit bytes, protocol.datagram_size) {
    :ok(_, sender) => :ok(Datagram { sender, bytes })
    :refused | :timed_out => :not_yet
    :closed | :canceled | :malformed => :done
  }
}

// Returns when it's canceled, or when the socket fails.
pub fn answer_questions(socket: net.Socket, forecast: Forecast) {
  tasks.workers<Datagram>(
    limits: tasks.request_limits,
    () => next_datagram(socket),
    datagram => handle_datagram(socket, forecast, datagram),
  )
}
