// Words an estimate for the researcher.
import time { Timestamp }
import unicode
import ./obstacle { Obstacle, Shortage }
import ./protocol { Estimate }
import ./request { Request }
import ./timeline { second_of }

const stale_after = 15 * 60

// Writes a length of time in a form that --time accepts, such as 1d2h30m.
fn length_text(minutes: Int) -> Text {
  var text = ""
  for (count, unit) in [(minutes / 1440, "d"), (minutes / 60 % 24, "h"), (minutes % 60, "m")] {
    if count > 0 { text.add("{count}{unit}") }
  }

  text
}

fn memory_text(mib: Int) -> Text {
  if mib % 1024 == 0 { "{mib / 1024}G" } else { "{mib}M" }
}

fn clock_text(stamp: Timestamp) -> Text {
  clock = time.time_of_day(stamp.moment())
  "{time.date(stamp.moment())} {clock.hour.zero_pad(2)}:{clock.minute.zero_pad(2)} UTC"
}

fn wait_text(start: Timestamp, now: Timestamp) -> Text {
  seconds = second_of(start) - second_of(now)
  if seconds <= 0 { "now" } else { "in {length_text(seconds.ceil_div(60))}" }
}

fn shortage_text(shortage: Shortage) -> Str {
  match shortage.short_of {
    :processors => "too few processors are free"
    :memory => "there are processors to spare, but too little memory beside them"
    :gpus => "too few GPUs are free"
  }
}

fn obstacle_text(cause: Obstacle) -> Text {
  match cause {
    :too_large(size) => {
      place = if size.partition is some(name) { "partition {name}" } else { "the cluster" }
      "{place} has {size.machines_large_enough.with_noun("machine", "machines")} of that size"
    }
    :too_long(limit) => {
      "partition {limit.partition} allows at most {length_text(limit.max_minutes)}"
    }
    :running_jobs(shortage) => "running jobs ({shortage_text(shortage)})"
    :queued_jobs(shortage) => "jobs ahead in the queue ({shortage_text(shortage)})"
    :maintenance(period) => {
      end = if period.until is some(until) {
        "until {clock_text(until)}"
      } else {
        "with no planned end"
      }

      "maintenance ({period.name}, {end})"
    }
  }
}

// The options that turn the job into the other one.
fn changes(job: Request, other: Request) -> Text {
  var options = List<Text>()
  if other.machines != job.machines { options.push("--machines {other.machines}") }
  if other.processors != job.processors { options.push("--processors {other.processors}") }
  if other.memory_mib != job.memory_mib { options.push("--memory {memory_text(other.memory_mib)}") }
  if other.gpus != job.gpus { options.push("--gpus {other.gpus}") }
  if other.minutes != job.minutes { options.push("--time {length_text(other.minutes)}") }
  if other.partition != job.partition and other.partition is some(name) {
    // A name that begins with a dash would be taken for another option.
    options.push(if name.starts_with("-") { "--partition={name}" } else { "--partition {name}" })
  }

  options.join(" ")
}

// A snapshot from the future is as doubtful as an old one, since somebody's clock is wrong.
fn snapshot_text(told: Estimate) -> Text {
  age = second_of(told.now) - second_of(told.snapshot_at)
  taken = clock_text(told.snapshot_at)
  if age > stale_after {
    "{taken} (careful: that's {length_text(age / 60)} old)"
  } else if age < -stale_after {
    "{taken} (careful: that's in the future)"
  } else {
    taken
  }
}

pub fn text(job: Request, told: Estimate) -> Text {
  start = if told.start is some(at) {
    "{wait_text(at, told.now)} ({clock_text(at)})"
  } else {
    "never"
  }

  var rows: List<List<Text>> = [["Start:", start]]
  if told.obstacle is some(cause) { rows.push(["Obstacle:", obstacle_text(cause)]) }
  for other in told.alternatives {
    rows.push(["Sooner:", "{wait_text(other.start, told.now)} with {changes(job, other.job)}"])
  }

  rows.push(["Snapshot:", snapshot_text(told)])
  unicode.format_table(rows, [])
}
