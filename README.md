# When Would My Job Start

This program tells a researcher when a job would start on a cluster, before they submit it. It also
names the main obstacle, and suggests up to four alternatives that would start sooner. An operator
runs it as a UDP server, which replays the cluster's queue from a snapshot. Researchers run the same
program as a command, to ask that server. Asking never changes the queue.

## Asking about a job

Give the command your server's address and your job's time limit. If you have no server yet,
[try it out](#trying-it-out) with one of your own.

```
$ whenstart ask --server 127.0.0.1:7411 --machines 2 --processors 32 --memory 64G --time 16h
Start:     in 1d12h (2027-01-09 02:46 UTC)
Obstacle:  maintenance (new cooling, until 2027-01-09 02:46 UTC)
Sooner:    in 7h with --time 5h
Sooner:    in 7h with --machines 1
Snapshot:  2027-01-07 14:46 UTC
```

This job would wait a day and a half, mostly for maintenance. Each `Sooner` line is a separate
alternative: a smaller request, or the same one in another partition. The last line says when the
cluster was last seen, and warns you if that's over 15 minutes from now, either way.

| Option | What it asks for | Default |
|-|-|-|
| `--time` | A time limit, such as `90m` or `2d`, rounded up to a minute | It's required |
| `--machines` | A number of machines | 1 |
| `--processors` | Processors on each machine | 1 |
| `--memory` | Memory on each machine, rounded up to a MiB. It needs a unit, in powers of 1,024 | `1G` |
| `--gpus` | GPUs on each machine | 0 |
| `--partition` | A partition, which is a named group of machines | The first |

The command exits with 0 if it got an estimate, with 1 if it was refused or got none in ten seconds,
and with 2 for a bad option.

The start is only an estimate. Your job goes last in the queue, and slips into an earlier gap only
if that delays nobody ahead of it. The server assumes that every job uses its whole time limit, that
no new job is put ahead, and that a job that's still running at or past its limit ends a minute
after the snapshot.

## Running the server

**Keep the server on the cluster's own network, behind a firewall.** It takes no credentials, and
knows only addresses, which can be forged. Replies name no job and no user, but anyone who can reach
it can learn how busy the cluster is and what maintenance is planned. A steady flood from a few
dozen addresses leaves everybody without an answer, and a script that keeps 8 slow questions in
progress turns away others on its login machine.

### Trying it out

Run this in the project's folder. It builds the program, writes a small snapshot and serves it.

```sh
stet build
mkdir -p tmp/demo && cp tmp/main tmp/demo/whenstart
export PATH="$PWD/tmp/demo:$PATH"

at() { date -u -d "$1" +%FT%TZ; }  # This needs GNU date.
cat > tmp/demo/cluster.json <<END
{
  "taken_at": "$(at now)",
  "machines": [
    {"name": "a", "processors": 32, "memory_mib": 131072},
    {"name": "b", "processors": 32, "memory_mib": 131072},
    {"name": "c", "processors": 32, "memory_mib": 131072}
  ],
  "running": [
    {"machines": ["a"], "processors": 24, "memory_mib": 65536, "ends_at": "$(at '3 hours')"}
  ],
  "queued": [{"machines": 3, "processors": 16, "memory_mib": 65536, "minutes": 240}],
  "maintenance": [
    {"name": "new cooling", "machines": ["b", "c"],
     "from": "$(at '12 hours')", "until": "$(at '36 hours')"}
  ]
}
END
whenstart serve --listen 127.0.0.1:7411 --snapshot tmp/demo/cluster.json
```

The server prints `listening on 127.0.0.1:7411`, and keeps the terminal until you press Ctrl-C. So
open a second terminal in the same folder, and ask from there:

```sh
export PATH="$PWD/tmp/demo:$PATH"
whenstart ask --server 127.0.0.1:7411 --machines 2 --processors 32 --memory 64G --time 16h
```

You'll get the answer at the top of this page. Your dates will differ, and the waits get shorter as
time passes.

### The snapshot

Have the scheduler's export write a new file and rename it over the old one. The server looks every
two seconds, and answers from the last good snapshot until it has replayed the new one. If a new
file is bad, it logs why and keeps the one in use. It does the same if the file's `taken_at` is in
an earlier second than that of the snapshot in use, unless that one is dated later than the server's
clock. If the file is bad at startup, the server says why and exits with 2.

- `queued` is in order of priority, across all partitions. `minutes` and `ends_at` are time limits.
- A job's amounts are for each of its machines. A machine or a job may also have `gpus`, which are
  shared out like processors. It has none unless it says so.
- A job takes the first free machines of its partition, in the order of the snapshot's own
  `machines`. So list the scarce ones last, such as those with GPUs.
- Maintenance closes the whole cluster if its `machines` is left out or `null`, but an empty list,
  `[]`, closes nothing. Without `until`, it has no end.
- List the periods that close the most machines first. Of several that end together or have no end,
  the first is named, so one machine's "bad disk" could otherwise hide the cluster's "power work".
- Amounts are from 1 to 1,000,000,000 (GPUs from 0), and the file may have 64 MiB.

With no `partitions`, a job may use any machine. Otherwise a queued job may name its `partition`,
and is in the first if it doesn't. Running jobs have no partition.

```json
"partitions": [
  {"name": "batch", "machines": ["a", "b"], "max_minutes": 1440},
  {"name": "short", "machines": ["a", "b", "c"], "max_minutes": 120},
  {"name": "gpu", "machines": ["c"], "suggest": false}
]
```

A name has 1 to 24 ASCII letters, digits, - or _. Partitions may share machines. A job that's longer
than `max_minutes` never starts. Nobody is told to move to a partition whose `suggest` is false,
though anyone may ask about it.

### Time and memory

The queue is replayed once for each snapshot, and most questions then take well under a second.
Each period of maintenance costs time and memory for each of its machines, so leave out those that
are over, or years away. These figures are for 1,000 machines, unless a row says otherwise.

| The snapshot has | Replay | Slowest question | Memory |
|-|-|-|-|
| 5,000 queued jobs | 1.5 s | | |
| 20,000 queued jobs, on 2,000 machines | 21 s | 0.3 s | 55 MB |
| 860,000 identical jobs in a row, as in an array | 3 s | | |
| 100,000 periods, each for one machine | | 4 s | |
| 5,000 periods for the whole cluster | 1 s | 7 s | 630 MB, and 1.8 GB after reloads |
| As many partitions as the file can hold | | 2 s | 1.4 GB |

## Fine points of an answer

[NOTES.md](NOTES.md) has the remaining rules, such as those for ties.

**Rounding.** A shorter time is suggested in whole quarter hours, rounded down, with 15m as the
least. But if 15m would be more than you asked for, or wouldn't start any sooner than your own job,
you're given the shorter time to the minute. A time that isn't cut stays as you asked for it.

**The obstacle** is the largest of three parts of the wait: running jobs, maintenance and the queue.
If the queue pushes a job into maintenance, or too close to it to finish, that time counts for the
maintenance. Only one cause is named, and the job might still wait without it.

**What's short.** Running jobs or the queue leave too few GPUs if your job has some, and would still
wait through at least half of their part of the wait if it needed nothing else. Memory is named if
needing none would spare it more than half, and otherwise processors are. The others may be short
too.

**A machine is out of service** if a single period closes it from the beginning of your wait (or
earlier) until after your start. The obstacle is then worked out as if your partition didn't have
it, though other jobs keep their places. Your wait begins now, or at the snapshot's time if that's
later. If your job never starts, no machine is left out.

## The protocol

A question is one datagram of JSON, padded with spaces to 1,200 bytes. The reply is never larger
than the question, and repeats its `id`. Send it again if no reply comes. Copies that arrive while
it's being worked on share its one reply.

```json
{"id": 7, "job": {"machines": 2, "processors": 32, "memory_mib": 65536, "minutes": 960}}
```

The `id` is a whole number from 0 to 4,294,967,295. A question with any other, such as `-1`, `1.5`
or `"7"`, gets no reply. The job may also have `gpus` and `partition`. It's `refused` if the
snapshot has no such partition, or if there's any other member, in the job or beside it.

The reply is `{"id": 7, "answer": {"type": …}}`, and its times are in UTC.

| An answer's `type` | Its other members |
|-|-|
| `estimate` | `now`, `snapshot_at`, `start` (absent for never), `obstacle` (absent if there's no wait), and `alternatives`, each with a `job` and a `start` |
| `refused` | `reason` |
| `busy` | None. Ask again shortly |

| An obstacle's `type` | Its other members |
|-|-|
| `too_large` | `machines_large_enough`, and `partition` if the snapshot has any |
| `too_long` | `partition` and `max_minutes` |
| `maintenance` | `name`, and `until` if it ends |
| `running_jobs`, `queued_jobs` | `short_of`: `processors`, `memory` or `gpus` |

An alternative's job has `gpus` only if it has some, and `partition` only if the question named one
or it's a move to another. So with no partitions or GPUs, a reply has nothing about them.

## What's proved, and what's only tested

The proofs hold for every snapshot and question, from when they've been read from JSON until the
estimate is ready to be written. They're about the projected schedule, and not what the cluster will
really do, and they assume that memory doesn't run out. These things are proved:

- **The snapshot** is refused just when its machines, partitions, running jobs or times have one of
  the flaws in NOTES.md. Checking it never panics.
- **The schedule** gives each queued job in turn its earliest start, on the first free machines of
  its partition. It never moves a job that has its place, places one in maintenance or for longer
  than its partition allows, or uses more processors, memory or GPUs than a machine has.
- **Your start** is the earliest that those same rules allow, with every other job left where it is.
  "Never" means that no start would do.
- **Each alternative** asks for no more than you did, and has its own earliest start, which is
  sooner. It saves at least a tenth of the wait, unless its time was raised to 15m. Each amount whose
  cut could save that much is cut. If none could alone, several are cut together, if that would do.
  A move is to the soonest partition that may be suggested, and is found if it saves that much.
  Times are rounded as described above, and the four soonest are given, in order.
- **The obstacle** calls a job too large or too long just when it is. Any other job has an obstacle
  just when it waits, and the part that's blamed and what's short follow the rules above. A period
  that's named is one of the snapshot's, isn't over, and is on a machine that suits the job and is
  in service.
- **The server** estimates the job that was sent, on the snapshot in use, at the clock's time, and
  never for an unknown partition. Answering can't change the schedule or touch a file. A datagram
  gets at most one reply, which is no larger. The server only goes back to an older snapshot from
  one that's dated in the future.
- **The work always ends without a panic** for the replay, the start and the alternatives.

These things are only tested:

- A good question gets a reply, which takes its id and its estimate back to whoever asked.
- Working out the obstacle ends without a panic. The server checks each time that there's a period
  to name, and if there weren't, that one question would get no reply.
- The right period is named when several could be, and cuts have the right amounts and order. Whole
  estimates are compared with those of a slow, separate scheduler, on generated clusters.
- The JSON is read and written as described, with its limits and its reasons for a refusal.
- A new snapshot is taken up, a bad one is left, and the reason for leaving any is logged.
- The command's options, wording and retries work, as do the server's limits on each address, on
  copies of a question and on a question's time.
- Large job arrays and long calendars are replayed within ten seconds, and easy questions are
  answered within one while a calendar is read. Estimates on large snapshots come within ten.

To check all of this, run `stet prove --thorough` and then `stet test --thorough --scripts`.
[AGENTS.md](AGENTS.md) says where the code and the tests are.
