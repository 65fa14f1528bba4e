// Holds the forecast for the latest good snapshot, and replaces it when the file changes.
import cores
import settings
import ./forecast { Checked, Flaw, Forecast }
import ./snapshot

const check_interval = 2s

// A question keeps the forecast that it began with, even if a new one arrives meanwhile.
pub shared port Latest = Holder { get, set }

pub type Holder { current: Frozen<Forecast> }

pub fn Holder.get(self) -> Frozen<Forecast> { @current }

pub fn Holder.set(edit self, take next: Frozen<Forecast>) { @current = next }

fn read_checked(file: Path) -> Checked {
  claim if succeeds {
    last snapshot.read(file) returned cluster and result.source == cluster
  }

  forecast.check(snapshot.read(file)) catch Flaw(flaw) {
    fail settings.invalid("--snapshot", "{flaw}")
  }
}

pub fn load(file: Path) -> Holder {
  claim if succeeds {
    last snapshot.read(file) returned cluster and result.current.source == cluster
  }

  Holder { current: Frozen.of(read_checked(file).replay()) }
}

// Runs until it's canceled. A reload fails if the file changes during its read, so the replay comes
// after that. Otherwise a queue that takes longer to replay than to export would never be taken up.
pub fn follow(file: Path) {
  settings.on_reload(
    [file],
    check_interval,
    _ => read_checked(file),
    checked => {
      if cores.compute(() => Frozen.of(checked.replay())) is some(next) { Latest.set(next) }
    },
  )
}
