// Holds the forecast for the latest good snapshot, and replaces it when the file changes.
import cores
import settings
import time { Timestamp }
import ./forecast { Checked, Flaw, Forecast }
import ./snapshot
import ./timeline { Second, second_of, timestamp_of }

const check_interval = 2s

// A question keeps the forecast that it began with, even if a new one arrives meanwhile.
pub shared port Latest = Holder { get, set }

pub type Holder { current: Frozen<Forecast> }

pub fn Holder.get(self) -> Frozen<Forecast> { @current }

pub fn Holder.set(edit self, take next: Frozen<Forecast>) { @current = next }

fn refusal(reason: LogLine) -> settings.Invalid { settings.invalid("--snapshot", reason) }

// Checks the file on another thread, so that questions are answered meanwhile. Returns none if it's
// canceled.
fn read_checked(file: Path) -> Frozen<Checked>? {
  claim if succeeds and result is some(checked) {
    last snapshot.read(file) returned cluster and checked.source == cluster
  }

  cluster = snapshot.read(file)
  cores.compute(() => Frozen.of(forecast.check(cluster))) catch Flaw(flaw) {
    fail refusal("{flaw}")
  }
}

pub fn load(file: Path) -> Holder {
  claim if succeeds {
    last snapshot.read(file) returned cluster and result.current.source == cluster
  }

  checked = forecast.check(snapshot.read(file)) catch Flaw(flaw) { fail refusal("{flaw}") }
  Holder { current: Frozen.of(checked.replay()) }
}

// A slow export may finish after a later one. But any file may replace a snapshot that's dated in
// the future, so that a wrong date can't lock good files out.
fn check_not_older(taken_at: Second) {
  in_use = Latest.get().taken_at
  now = second_of(Timestamp.of(Clock.now()))
  if taken_at < in_use <= now {
    fail refusal("taken_at is earlier than that of the snapshot in use, {timestamp_of(in_use)}")
  }
}

// This is on another thread too, and returns none if it's canceled.
fn replay(checked: Checked) -> Frozen<Forecast>? {
  claim if result is some(next) { next.taken_at == checked.taken_at }

  next = try cores.compute(() => Frozen.of(checked.replay()))
  prove next.source == checked.source
  next
}

// Runs until it's canceled. A reload fails if the file changes during its read, so the replay comes
// after that. Otherwise a queue that takes longer to replay than to export would never be taken up.
pub fn follow(file: Path) {
  // It never goes back to an older snapshot, unless the one in use is dated in the future.
  claim before Latest.set(next) {
    last Latest.get() returned held
      and (next.taken_at >= held.taken_at
        or (last Clock.now() returned moment and held.taken_at > second_of(Timestamp.of(moment))))
  }

  settings.on_reload(
    [file],
    check_interval,
    _ => {
      found = read_checked(file)
      if found is some(checked) { check_not_older(checked.taken_at) }
      found
    },
    found => {
      if found is some(checked) and replay(checked.value) is some(next) { Latest.set(next) }
    },
  )
}
