// Limits how many questions one address has in progress, so that a script in a tight loop can't
// put everybody else behind its backlog.
import addr { Addr }

// Many researchers may share a login machine, and their commands ask again if they're turned away.
pub const max_per_address = 8

pub shared port Turns = Counts { begin, end }

pub unique type Turn { address: Addr } cleanup Turns.end(address)

pub type Counts { in_progress: Map<Addr, Int> = Map() }
  claim every _, count in @in_progress { 1 <= count <= max_per_address }

pub fn new() -> Counts { Counts {} }

pub fn Counts.begin(edit self, address: Addr) -> Turn? {
  count = @in_progress.get(address) else 0
  if count >= max_per_address { return none }
  @in_progress[address] = count + 1
  Turn { address }
}

pub fn Counts.end(edit self, address: Addr) {
  count = @in_progress.get(address) else panic("only a turn that has begun can end")
  if count > 1 { @in_progress[address] = count - 1 } else { @in_progress.swap_remove(address) }
}
