# When Would My Job Start

A UDP server that estimates when a proposed job would start on a cluster. It replays the queue with
backfilling, and replies with a start, the main obstacle and up to four alternatives that would
start sooner: smaller requests, or the same one in another partition. One program is both the server
and the researcher's command.

## Running it

Build it with `stet build`, and copy tmp/main onto your PATH as `whenstart`. Then save a snapshot
of the cluster, and serve it:

```sh
at() { date -u -d "$1" +%FT%TZ; }
cat > cluster.json <<END
{
  "taken_at": "$(at now)",
  "machines": [
    {"name": "a", "processors": 32, "memory_mib": 131072},
    {"name": "b", "processors": 32, "memory_mib": 131072},
    {"name": "c", "processors": 32, "memory_mib": 131072}
  ],
  "running": [
    {"machines": ["a"], "processors": 24, "memory_mib": 65536, "ends_at": "$(at '3 hours')"}
  ],
  "queued": [{"machines": 3, "processors": 16, "memory_mib": 65536, "minutes": 240}],
  "maintenance": [
    {"name": "new cooling", "machines": ["b", "c"],
     "from": "$(at '12 hours')", "until": "$(at '36 hours')"}
  ]
}
END
whenstart serve --listen 127.0.0.1:7411 --snapshot cluster.json
```

```
$ whenstart ask --server 127.0.0.1:7411 --machines 2 --processors 32 --memory 64G --time 16h
Start:     in 1d12h (2027-01-09 02:46 UTC)
Obstacle:  maintenance (new cooling, until 2027-01-09 02:46 UTC)
Sooner:    in 7h with --time 5h
Sooner:    in 7h with --machines 1
Snapshot:  2027-01-07 14:46 UTC
```

`--processors`, `--memory` and `--gpus` are for each machine. `--partition NAME` asks about another
partition than the first. The command exits with 0 if it got an estimate, with 1 if it was refused
or got none in ten seconds, and with 2 for a bad option.

A shorter time is suggested in whole quarter hours, rounded down, with 15m as the least. But if 15m
would be more than you asked for, or wouldn't start any sooner than your own job, you're given the
shorter time to the minute. A time that isn't cut stays as you asked for it.

The obstacle is the largest of three parts of the wait: running jobs, maintenance and the queue. If
the queue pushes a job into maintenance, or too close to it to finish, that time counts for the
maintenance. Only one cause is named, and the job might still wait without it.

If a single period closes a machine from the beginning of your wait (or earlier) until after your
estimated start, that machine is *out of service*, and the obstacle is worked out as if your job's
partition didn't have it. Your wait begins now, or at the snapshot's time if that's later. Other
jobs keep their places. If your job never starts, no machine is left out.

Running jobs and the queue are said to be short of GPUs if the job has some, and would still wait
through half of their part of the wait if it needed nothing else. They're short of memory if needing
none would spare it more than half, and otherwise of processors. Only one of the three is named, and
the others may be short too.

Keep the server on the cluster's own network, behind a firewall. It takes no credentials, and knows
only addresses, which can be forged. So anyone who can reach it can learn how busy the cluster is
and what maintenance is planned, and a steady flood from a few dozen addresses leaves everybody
without an answer while it lasts. Nor does it tell researchers apart: a script that keeps 8 slow
questions in progress turns away others on its login machine.

## The snapshot

Have the scheduler's export write a new file and rename it over the old one. The server looks every
two seconds, and answers from the last good snapshot until it has replayed the new one. If a new
file is bad, it logs why and keeps the one in use. It does the same if the file's `taken_at` is in
an earlier second than that of the snapshot in use, unless that one is dated later than the server's
clock.

- `queued` is in order of priority, across all partitions, and `minutes` and `ends_at` are time
  limits.
- A machine, a running job or a queued job may have `gpus`, for each machine.
- A job takes the first free machines of its partition, in the order of the snapshot's own
  `machines`. So list the scarce ones last, such as those with GPUs.
- Maintenance without `machines` is for the whole cluster, and without `until` it has no end.
- List the periods that close the most machines first. Of several that end together or have no end,
  the first is named, so one machine's "bad disk" could otherwise hide the cluster's "power work".
- Amounts are from 1 to 1,000,000,000 (GPUs from 0), and the file may have 64 MiB.

With no `partitions`, a job may use any machine. Otherwise a queued job may name its `partition`,
and is in the first if it doesn't:

```json
"partitions": [
  {"name": "batch", "machines": ["a", "b"], "max_minutes": 1440},
  {"name": "short", "machines": ["a", "b", "c"], "max_minutes": 120},
  {"name": "gpu", "machines": ["c"], "suggest": false}
]
```

A name has 1 to 24 ASCII letters, digits, - or _. Partitions may share machines. A job that's longer
than `max_minutes` never starts. Nobody is told to move to a partition whose `suggest` is false,
though anyone may ask about it. Running jobs have no partition.

The queue is replayed once for each snapshot. That took 1.5 s for 1,000 machines and 5,000 queued
jobs, and 21 s and 55 MB for 2,000 machines and 20,000 jobs. The slowest question took 0.3 s.
Identical jobs in a row, as in a job array, are much quicker: on 1,000 machines, 300,000 took 1 s
and 860,000 took 3 s.
Each period of maintenance costs time and memory for each of its machines. On 1,000 machines,
100,000 periods of one machine each made a question take up to 4 s. With 5,000 for the whole cluster
it took 7 s. Those are replayed in under a second, in any order, but the server used 630 MB, and up
to 1.8 GB once it had reloaded. So leave out those that are over, or years away.
A job that waits is tried in every partition that may be suggested. With 1,000 partitions of 1,000
machines a question took 0.3 s. With a file full of partitions it took 2 s, and the server used up
to 1.4 GB.

## The protocol

A question is one datagram of JSON, padded with spaces to 1,200 bytes. The reply is never larger
than the question, and repeats its `id`. Send it again if no reply comes. Copies that arrive while
it's being worked on share its one reply.

```json
{"id": 7, "job": {"machines": 2, "processors": 32, "memory_mib": 65536, "minutes": 960}}
```

The job may also have `gpus` and `partition`. It's `refused` if the snapshot has no such
partition, or if there's any other member, in the job or beside it.

The reply is `{"id": 7, "answer": {"type": …}}`, with one of these types:

| Type | Other members |
|-|-|
| `estimate` | `now`, `snapshot_at`, `start` (absent for never), `obstacle` (absent if there's no wait), and `alternatives`, each with a `job` and a `start` |
| `refused` | `reason` |
| `busy` | None. Ask again shortly |

An obstacle's `type` is one of these:

| Type | Other members |
|-|-|
| `too_large` | `machines_large_enough`, and `partition` if the snapshot has any |
| `too_long` | `partition` and `max_minutes` |
| `maintenance` | `name`, and `until` if it ends |
| `running_jobs`, `queued_jobs` | `short_of`: `processors`, `memory` or `gpus` |

An alternative's job has `gpus` only if it has some, and `partition` only if the question named one
or it's a move to another.

## What's proved, and what's tested

The proofs begin once a snapshot or a question has been read from JSON, and end at the estimate,
before it's written as JSON. They go by src/meaning.stet for what a snapshot means, and assume that
the server's memory doesn't run out.

They're about the projected schedule, and not what the cluster will really do. The schedule assumes
that every job uses its whole time limit, that no new job is put ahead, and that a job that's
already past its limit ends a minute after the snapshot, however long it has been stuck.

**Proved of the schedule,** for every snapshot:

- A snapshot is refused just when it has one of the flaws in NOTES.md that concern its machines,
  partitions, running jobs and times. Checking it never panics, and its replay always ends without a
  panic.
- The schedule has the snapshot's machines, partitions, running jobs and maintenance. Then each
  queued job in turn has its earliest start from the snapshot's time on, on the first machines of
  its partition that are free. One is left out only if it can never start. Nothing else is added.
- Replaying the queue never moves a job that has its place, or places one in maintenance, outside
  its partition or for longer than that allows.
- The schedule never uses more processors, memory or GPUs than a machine has.

**Proved of the start:**

- At the estimated start, enough machines in the job's partition have room for its whole time limit,
  with every other job of every partition left where it is, and none of them is in maintenance
  during that time. The partition allows a job that long.
- No earlier start from now on (or from the snapshot's time, if that's later) would do, and
  "never" means that no start would.
- The estimate gives the time of the question and that of the snapshot, to the second.
- Working out the start and the alternatives always ends without a panic.

**Proved of the alternatives.** A *cut* asks for less time, or fewer machines, processors or GPUs,
or less memory. The *move* is the same job in another partition. Either *helps* if it saves at least
a tenth of the wait.

- Each alternative has its own earliest start, by the rules above. It asks for no more of anything,
  and starts sooner. It helps, unless its time was raised to 15m.
- A cut stays in the job's partition, and keeps at least one GPU if the job has any.
- If cutting just one thing would help, one such cut is found for each thing that would. Otherwise
  several things are cut together, if that would help.
- Before its time is rounded, a cut couldn't ask for any more without starting later, and wouldn't
  help if the amounts that were cut were doubled (up to what was asked for).
- A time that's cut to 15m or more is rounded down to the quarter hour, which never delays its
  start. Rounding changes nothing but a time that was cut, and drops no cut.
- A time that's cut to under 15m is raised to 15m, which may cost nearly all of the gain. But it's
  left as it is if 15m is more than was asked for, or would start no sooner than the job itself.
- The move is to the partition where the job starts soonest, of those that may be suggested, and the
  first listed in a tie. There's no move only if none of them would help.
- Of the rounded cuts and the move, the four soonest are given, in order, with the move first in a
  tie.

**Proved of the obstacle:**

- A job is called too large just when too few of its partition's machines are large enough, and it's
  told how many are, and in which partition. Otherwise it's called too long just when it's over that
  partition's limit, and it's told the limit. Any other job has an obstacle just when it has to
  wait.
- When running jobs, maintenance or the queue is blamed, its part of the wait is the largest. The
  running jobs' part, and what either kind of job is short of, leave out just the machines that are
  out of service.
- Time in which maintenance alone would keep the job from starting is never counted against the
  queue, or for what the queue is short of.
- When running jobs or the queue is blamed, GPUs are named just when the job has some, and would
  still wait through at least half of that part of its wait if it needed only them. Memory is named
  just when needing none would let the job start within that part, and spare it more than half of
  it. In both, the lighter job may use a machine that's too small for the real one.
- When maintenance is blamed, the period that's named is one of the snapshot's, with its own end. It
  isn't over, and it's on a machine in the job's partition that's large enough for the job, and
  isn't out of service. The job might wait just as long without it.

**Proved of the server:**

- An estimate is for the job that was sent, on the schedule that's in use, at the clock's time.
  A job in an unknown partition never gets one.
- Answering a question can't replace the schedule or touch a file.
- The schedule in use is never replaced by that of an older snapshot, unless it was dated later than
  the clock when that file was read.
- A datagram gets at most one reply, which is no larger than it was.

**Only tested:**

- That a good question gets a reply at all, and that the reply takes its id and its estimate back to
  whoever asked.
- That working out the obstacle ends without a panic. When maintenance is blamed, the server checks
  each time that there's a period to name. If there weren't, that one question would get no reply.
- Which period is named if several could be, the exact amounts of a cut within the limits above, and
  the order of cuts that tie. Starts, obstacles and alternatives are all compared, to the second,
  with a slow, separate scheduler's on generated clusters, with and without partitions and GPUs.
- The JSON, with its limits on names, amounts and size, the members that it leaves out, and the
  reason that names an unknown partition.
- That a question with an unknown member is refused.
- That a new snapshot is taken up, that a bad one leaves the last good one in use, and that the
  reason for leaving a bad or an older one is logged.
- That large job arrays and 5,000 periods of maintenance are replayed within ten seconds, and that
  easy questions are answered within a second while those periods are read.
- The command's options, wording and retries, and the limit on each address.
- That a question that's sent again takes no second turn, that an estimate comes within ten seconds
  on large snapshots, and that its work is dropped if it doesn't.
