// Limits how many questions one address has in progress, so that a script in a tight loop can't
// put every other address behind its backlog.
import addr { Addr, Endpoint }
import ./request { Request }

// Many researchers may share a login machine, and their commands ask again if they're turned away.
pub const max_per_address = 8

pub shared port Turns = InProgress { begin, end }

// A question that's sent again has all of these the same.
pub data Asked { sender: Endpoint, id: u32, job: Request }

pub unique type Turn { asked: Asked } cleanup Turns.end(asked)

pub type Admission = granted(Turn) | already_begun | all_taken

pub type InProgress { by_address: Map<Addr, Set<Asked>> = Map() }
  claim every _, questions in @by_address { 1 <= questions.size <= max_per_address }

pub fn new() -> InProgress { InProgress {} }

pub fn InProgress.begin(edit self, asked: Asked) -> Admission {
  edit questions = @by_address.get_or_insert(asked.sender.address, Set())
  if questions.has(asked) { return :already_begun }
  if questions.size >= max_per_address { return :all_taken }
  questions.add(asked)
  :granted(Turn { asked })
}

pub fn InProgress.end(edit self, asked: Asked) {
  address = asked.sender.address
  edit questions = @by_address.get(address) else panic("only a turn that has begun can end")
  questions.swap_remove(asked)
  if questions.is_empty() { @by_address.swap_remove(address) }
}
