// A question is one datagram of JSON, and so is its reply.
import json { Json, RawJson }
import time { Timestamp }
import ./obstacle { Obstacle }
import ./request { Request }

// This fits in one packet on any usual network.
pub const datagram_size = 1200

// An estimate has room for this many.
pub const max_alternatives = 4

// The command waits this long for an estimate, so the server works on one for no longer.
pub const patience = 10s

// The reply repeats `id`. The job is decoded later, so that a bad one can be refused by its id.
pub data Question { id: u32, job: RawJson }
pub data Reply { id: u32, answer: Answer }
pub type Answer = estimate(Estimate) | refused(Refusal) | busy

// `start` is none if the job would never start, and `obstacle` is none if it would start at once.
pub data Estimate {
  now: Timestamp,
  snapshot_at: Timestamp,
  start: Timestamp?,
  obstacle: Obstacle?,
  alternatives: List<Alternative>,
}

pub data Alternative { job: Request, start: Timestamp }
pub data Refusal { reason: Text }

pub Question is Json
pub Reply is Json
pub Answer is Json { tag = :member("type") }

// Pads the question with spaces, since the server never sends more bytes than it received.
pub fn encode_question(id: u32, job: Request) -> Text {
  json.encode(Question { id, job: json.encode_raw(job) }).pad_end(datagram_size)
}

// Returns the reply if it fits in the size of its question, or else a refusal if that fits. A
// sender's address can be forged, so larger replies could be used to flood someone else.
pub fn encode_reply(reply: Reply, question_size: Int) -> Text? {
  claim if result is some(text) { text.size <= question_size }

  whole = json.encode(reply)
  if whole.size <= question_size { return whole }
  reason = "pad to {datagram_size} bytes"
  refusal = json.encode(Reply { id: reply.id, answer: :refused(Refusal { reason }) })
  if refusal.size <= question_size { refusal } else { none }
}
