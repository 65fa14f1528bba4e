// Holds the forecast for the latest good snapshot, and replaces it when the file changes.
import cores
import settings
import time { Timestamp }
import ./forecast { Checked, Flaw, Forecast }
import ./snapshot
import ./timeline { second_of }

const check_interval = 2s

// A question keeps the forecast that it began with, even if a new one arrives meanwhile.
pub shared port Latest = Holder { get, set }

pub type Holder { current: Frozen<Forecast> }

pub fn Holder.get(self) -> Frozen<Forecast> { @current }

pub fn Holder.set(edit self, take next: Frozen<Forecast>) { @current = next }

fn refusal(reason: LogLine) -> settings.Invalid { settings.invalid("--snapshot", reason) }

// Checks the file on another thread, so that questions are answered meanwhile. Returns none if it's
// canceled.
fn read_checked(file: Path) -> Frozen<Checked>? {
  claim if succeeds and result is some(checked) {
    last snapshot.read(file) returned cluster and checked.source == cluster
  }

  cluster = snapshot.read(file)
  cores.compute(() => Frozen.of(forecast.check(cluster))) catch Flaw(flaw) {
    fail refusal("{flaw}")
  }
}

pub fn load(file: Path) -> Holder {
  claim if succeeds {
    last snapshot.read(file) returned cluster and result.current.source == cluster
  }

  checked = forecast.check(snapshot.read(file)) catch Flaw(flaw) { fail refusal("{flaw}") }
  Holder { current: Frozen.of(checked.replay()) }
}

// Runs until it's canceled. A reload fails if the file changes during its read, so the replay comes
// after that. Otherwise a queue that takes longer to replay than to export would never be taken up.
pub fn follow(file: Path) {
  // It never goes back to an older snapshot, unless the one in use is dated in the future.
  claim before Latest.set(next) {
    last Latest.get() returned held
      and (next.taken_at >= held.taken_at
        or (last Clock.now() returned moment and held.taken_at > second_of(Timestamp.of(moment))))
  }

  settings.on_reload(
    [file],
    check_interval,
    _ => read_checked(file),
    found => {
      checked = found else return
      if cores.compute(() => Frozen.of(checked.replay())) is some(next) { Latest.set(next) }
    },
  )
}
