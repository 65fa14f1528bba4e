test "an address that has all its turns waits for one to end, and others don't" with Turns = new() {
  busy = Addr.v4(1)
  var held = List<Turn>()
  for _ in 0..8 { held.push(Turns.begin(busy) else panic("no turn")) }

  expect Turns.begin(busy) is none
  expect Turns.begin(:v4(2)) is not none
  _ = held.pop()
  expect Turns.begin(busy) is not none
}
