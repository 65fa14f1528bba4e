// Holds the forecast for the latest good snapshot, and replaces it when the file changes.
import cores
import settings
import time { Timestamp }
import ./forecast { Checked, Flaw, Forecast }
import ./snapshot
import ./timeline { Second, second_of, timestamp_of }

const check_interval = 2s

// A question keeps the forecast that it began with, even if a new one arrives meanwhile.
pub shared port Latest = Holder { get, set }

pub type Holder { current: Frozen<Forecast> }

pub fn Holder.get(self) -> Frozen<Forecast> { @current }

pub fn Holder.set(edit self, take next: Frozen<Forecast>) { @current = next }

// A reload works on a helper thread, so that questions are answered meanwhile. At startup there are
// none, and the main thread takes less time and memory.
type Thread = main | helper

fn refusal(reason: LogLine) -> settings.Invalid { settings.invalid("--snapshot", reason) }

// Returns none if the server is stopped meanwhile, which only interrupts a helper.
fn Thread.run<T: Copy + Owned, E: Copy>(self, work: pure fn() -> T fails E) -> Frozen<T>? fails E {
  match self {
    :main => Frozen.of(work())
    :helper => cores.compute(() => Frozen.of(work()))
  }
}

fn read_checked(file: Path, thread: Thread) -> Frozen<Checked>? {
  claim if succeeds and result is some(checked) {
    last snapshot.read(file) returned cluster and checked.source == cluster
  }

  cluster = snapshot.read(file)
  thread.run(() => forecast.check(cluster)) catch Flaw(flaw) { fail refusal("{flaw}") }
}

fn replay(found: Frozen<Checked>?, thread: Thread) -> Frozen<Forecast>? {
  claim if result is some(next) {
    found is some(checked) and next.source == checked.source and next.taken_at == checked.taken_at
  }

  checked = try found
  thread.run(() => checked.replay())
}

pub fn load(file: Path) -> Holder {
  claim if succeeds {
    last snapshot.read(file) returned cluster and result.current.source == cluster
  }

  current = replay(read_checked(file, :main), :main) else panic("only a helper is interrupted")
  Holder { current }
}

// A slow export may finish after a later one. But any file may replace a snapshot that's dated in
// the future, so that a wrong date can't lock good files out.
fn read_unless_older(file: Path) -> Frozen<Checked>? {
  checked = try read_checked(file, :helper)
  in_use = Latest.get().taken_at
  now = second_of(Timestamp.of(Clock.now()))
  if checked.taken_at < in_use <= now {
    fail refusal("taken_at is earlier than that of the snapshot in use, {timestamp_of(in_use)}")
  }

  checked
}

// Runs until it's canceled. A reload fails if the file changes during its read, so the replay comes
// after that. Otherwise a queue that takes longer to replay than to export would never be taken up.
pub fn follow(file: Path) {
  // It never goes back to an older snapshot, unless the one in use is dated in the future.
  claim before Latest.set(next) {
    last Latest.get() returned held
      and (next.taken_at >= held.taken_at
        or (last Clock.now() returned moment and held.taken_at > second_of(Timestamp.of(moment))))
  }

  settings.on_reload(
    [file],
    check_interval,
    _ => read_unless_older(file),
    found => {
      if replay(found, :helper) is some(next) { Latest.set(next) }
    },
  )
}
