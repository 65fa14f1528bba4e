import ./clusters { job }

fn asked_by(address: u32, id: u32) -> Asked {
  Asked { sender: Endpoint { address: :v4(address), port: 5000 }, id, job: job(1, 60) }
}

fn turn_for(asked: Asked) -> Turn {
  :granted(turn) = Turns.begin(asked) else panic("no turn")
  turn
}

test "an address that has all its turns waits for one to end, and others don't" with Turns = new() {
  var held = List<Turn>()
  for id in 0..8 { held.push(turn_for(asked_by(1, u32(id)))) }

  expect Turns.begin(asked_by(1, 8)) is :all_taken
  expect Turns.begin(asked_by(2, 8)) is :granted(_)
  _ = held.pop()
  expect Turns.begin(asked_by(1, 8)) is :granted(_)
}

test "a question that's sent again gets no other turn until its own has ended" with Turns = new() {
  var held = List<Turn>()
  for id in 0..each(1, 8) { held.push(turn_for(asked_by(1, u32(id)))) }

  expect Turns.begin(asked_by(1, 0)) is :already_begun
  held.clear()
  expect Turns.begin(asked_by(1, 0)) is :granted(_)
}
