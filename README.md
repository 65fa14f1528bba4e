# When Would My Job Start

A UDP server that estimates when a proposed job would start on a cluster. It replays the queue with
backfilling, and replies with a start, the main obstacle and up to four smaller requests that would
start sooner. One program is both the server and the researcher's command.

## Running it

Build it with `stet build`, and copy tmp/main onto your PATH as `whenstart`. Then save a snapshot
of the cluster, and serve it:

```sh
at() { date -u -d "$1" +%FT%TZ; }
cat > cluster.json <<END
{
  "taken_at": "$(at now)",
  "machines": [
    {"name": "a", "processors": 32, "memory_mib": 131072},
    {"name": "b", "processors": 32, "memory_mib": 131072},
    {"name": "c", "processors": 32, "memory_mib": 131072}
  ],
  "running": [
    {"machines": ["a"], "processors": 24, "memory_mib": 65536, "ends_at": "$(at '3 hours')"}
  ],
  "queued": [{"machines": 3, "processors": 16, "memory_mib": 65536, "minutes": 240}],
  "maintenance": [
    {"name": "new cooling", "machines": ["b", "c"],
     "from": "$(at '12 hours')", "until": "$(at '36 hours')"}
  ]
}
END
whenstart serve --listen 127.0.0.1:7411 --snapshot cluster.json
```

```
$ whenstart ask --server 127.0.0.1:7411 --machines 2 --processors 32 --memory 64G --time 16h
Start:     in 1d12h (2027-01-09 02:46 UTC)
Obstacle:  maintenance (new cooling, until 2027-01-09 02:46 UTC)
Sooner:    in 7h with --time 5h
Sooner:    in 7h with --machines 1
Snapshot:  2027-01-07 14:46 UTC
```

`--processors` and `--memory` are for each machine. The command exits with 0 if it got an estimate,
with 1 if it got none in ten seconds, and with 2 for a bad option.

The obstacle is the largest of three parts of the wait: running jobs, maintenance and the queue. If
the queue pushes a job into maintenance, or too close to it to finish, that time counts for the
maintenance. Only one cause is named, and the job might still wait without it.

## The snapshot

Have the scheduler's export write a new file and rename it over the old one. The server looks every
two seconds. If a new file is bad, it logs why and keeps the last good one.

- `queued` is in order of priority, and `minutes` and `ends_at` are time limits.
- A job takes the first free machines in `machines`, so list the scarce ones last.
- Maintenance without `machines` is for the whole cluster, and without `until` it has no end.
- Amounts are from 1 to 1,000,000,000, and the file may have 64 MiB.

The queue is replayed once for each snapshot. That took 1.5 s for 1,000 machines and 5,000 queued
jobs, and 21 s and 55 MB for 2,000 machines and 20,000 jobs. The slowest question took 0.14 s.

## The protocol

A question is one datagram of JSON, padded with spaces to 1,200 bytes. The reply is never larger
than the question, and repeats its `id`. Send it again if no reply comes.

```json
{"id": 7, "job": {"machines": 2, "processors": 32, "memory_mib": 65536, "minutes": 960}}
```

The reply is `{"id": 7, "answer": {"type": …}}`, with one of these types:

| Type | Other members |
|-|-|
| `estimate` | `now`, `snapshot_at`, `start` (absent for never), `obstacle` (absent if there's no wait), and `alternatives`, each with a `job` and a `start` |
| `refused` | `reason` |
| `busy` | None. Ask again shortly |

An obstacle's `type` is `too_large` (with `machines_large_enough`), `maintenance` (with `name`, and
`until` if it ends), or `running_jobs` or `queued_jobs` (with `short_of`: `processors` or `memory`).

## What's proved, and what's tested

Proved, for every projected schedule and every proposed job:

- The schedule never uses more processors or memory than a machine has.
- At the estimated start, enough machines have room for the job's whole time limit, with every
  other job left where it is, and none of them is in maintenance during that time.
- No earlier start from now on (or from the snapshot's time, if that's later) would do, and
  "never" means that no start would.
- The same holds for each alternative, which asks for no more of anything and starts sooner.
- Time in which maintenance alone would keep the job from starting is never counted against the
  queue. When running jobs, maintenance or the queue is blamed, its part of the wait is the largest.
- Replaying the queue never moves a job that has its place, or places one in maintenance.
- Answering a question can't replace the schedule or touch a file.
- A reply is encoded in no more bytes than the size that's given for its question.

Only tested:

- That the schedule has all the snapshot's machines, jobs and maintenance, with the queue in order.
  Starts are compared with a slow, separate scheduler's on generated clusters.
- That the wait is measured against the right schedules: running jobs alone, and then with the
  maintenance. Also when a job is called too large, which period is named, and whether processors or
  memory are blamed. Obstacles are compared with the slow scheduler's too.
- The choice of the alternatives.
- The JSON, the command's wording and retries, reloading, and the limit on each address.

An estimate assumes that every job uses its whole time limit, and that no new job is put ahead.
