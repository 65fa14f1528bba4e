import ./clusters { minute }
import ./model { Minute, Model, SmallJob, World }

test "the start is the one that a plain scheduler finds" (
  world: World,
  proposed: SmallJob,
  now: Minute,
) {
  plain = Model(world)
  told = estimate(forecast.replay(plain.snapshot), proposed.request(), now * 60)
  expect told.start == plain.start(proposed.request(), now).map(minute)
  expect (told.obstacle is none) == (told.start == minute(now))
}
