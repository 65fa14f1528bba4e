# Reviews

## 2027-01-07, at 0824e8c

One bug, which is of speed. I found no wrong answer, lost data or panic.

### What I tried
All of it was on the built program, over the loopback address.

- 36,000 questions on 2,400 generated clusters, with partitions, GPUs, overdue jobs and many ties.
  Every start, obstacle and alternative matched a scheduler that I wrote from NOTES.md.
- Odd times, sizes and names, dates in the years 0 and 9999, and time zones. Bad, repeated and
  unknown members, 3,000 damaged datagrams, and a reply with the longest names (1,152 bytes).
- A snapshot that's cut short, empty, doubled, rewritten in place, removed and put back, or reached
  through a link that's then swapped.
- 32 callers at once during a reload, a second server on the port, and a restart during a question.
- Up to 860,000 queued jobs (63 MiB), and 10,000 periods of maintenance.

I didn't try a server on a machine with several network addresses.

### Bug: a large job array takes minutes to replay
**Input.** 1,000 machines, each with 64 processors and 256,000 MiB. Each runs 64 jobs of 1 processor
and 2,000 MiB, which end at random seconds in the next four hours. The queue has 300,000 copies of
`{"machines": 1, "processors": 1, "memory_mib": 2000, "minutes": 240}`, as one parameter sweep
would. That's 19 hours of work for the cluster, in a file of 25 MiB. Ask for one more such job.

**Right answer.** The estimate, within seconds of starting the server or replacing the file. It's
well within the limit of 64 MiB, and a few lines of Python work out the same start for this queue in
0.1 s.

**What it did.** The start was right, but the server took 151 s to begin listening, and `ask` gives
up after ten. As a reload it took 161 s. Meanwhile the old snapshot, which had an idle cluster, went
on giving a start with no wait in place of one of 19 hours. An old snapshot isn't warned of until
it's 15 minutes old.

| Queued jobs | File | Time until it listens |
|-|-|-|
| 75,000 | 10 MiB | 23 s |
| 150,000 | 15 MiB | 56 s |
| 300,000 | 25 MiB | 151 s |
| 860,000 | 63 MiB | Over 8 minutes, when I stopped it |

On 200 machines, 50,000 such jobs took 2 s and 200,000 took 31 s. A mix of arrays took about as long.

### For the owner to decide
Each of these follows NOTES.md, but could mislead a researcher. Machines have 8 processors and 8,192
MiB unless it says otherwise, and the question is `--time 1h`.

1. **One broken machine is blamed for a busy cluster.** Jobs fill a and b until 10h, and "disk"
   closes c with no end. The job starts in 10h, when those jobs end, but the obstacle is
   "maintenance (disk, with no planned end)". Most clusters always have such a machine.
2. **Raising a time to 15m can hide a start at once.** The cluster is closed from 10m until 10h, and
   from 10h20m until 10h30m. The job starts in 10h30m, and the one alternative is "in 10h with
   --time 15m", though 9m would start now. If the second period begins at 10h10m, it's "now with
   --time 10m". This is the second open question in NOTES.md.
3. **A stuck job is taken to have ended.** A job that fills the cluster is a week past its limit, in
   a snapshot that's two minutes old. The answer is "Start: now", with no warning.
4. **Memory is named when a busy machine's processors are the cause.** Machine a has 64 GiB, nearly
   all free, and its processors are all taken until 10h. Machine b is idle, and has 1 GiB. With
   `--memory 4G`, "there are processors to spare, but too little memory beside them".
5. **A wide queued job vanishes while a machine is down with no end.** A 10h job for both machines
   is queued, and a is closed with no end. Mine starts now on b, and nothing says that a job ahead
   was left out.
6. **An empty list closes nothing.** Maintenance with `"machines": []` is accepted and has no effect,
   while leaving `machines` out closes the whole cluster. An export could easily write the first for
   the second.
7. **A cut may be too small to be of use.** With 1 MiB free beside a running job, `--memory 4G` is
   offered "now with --memory 1M". With maintenance in two minutes, `--time 24h` is offered "now with
   --time 2m".
8. **The smaller of two periods is named.** "bad disk" closes a, and "power work", listed after it,
   closes everything, both with no end. The obstacle is "bad disk". README.md warns of this.

## 2027-01-07, second review, at dcd8ec8

One new bug, which stops the server from answering. I found no wrong answer, lost data or panic. The
code hasn't changed since the review above, so its bug is still open.

### What I tried
I looked where that review didn't, on the built program and over the loopback address.

- A snapshot that's a pipe, whose folder is removed and made again, or that's reached through a link
  to a folder that's then swapped. One that's replaced by a pipe, a folder or an older snapshot.
- SIGHUP, SIGINT, and SIGTERM during a replay. IPv6, and a server that's given by name.
- Questions during a long replay, and a reload while 16 callers keep asking, on 1, 2 and 4 cores.
- 400 reloads among 100,000 questions, each from its own address. Memory stayed at about 15 MiB.
- 60 commands at once, through a relay that lost, repeated, delayed, cut and misdirected datagrams.
  Each got its own answer.
- The time of 23,000 questions, on up to 5,000 machines and 100,000 queued jobs, with wide jobs,
  arrays and rolling reboots. The slowest took 0.6 s. I didn't check their answers.
- The same maintenance in different orders, names for it in other scripts, and a leap second.

I didn't try a server that listens on every address, or a clock that jumps.

### Bug: the server stops answering while it reads maintenance that's listed newest first
**Input.** 1,000 idle machines, each with 64 processors and 256,000 MiB. `maintenance` has a half
hour each night for the whole cluster, as `{"name": "nightly", "from": …, "until": …}`. It begins
with the next one, in 10 hours, and goes back a day at a time, as an export of a calendar's history
might. Rename that file over the snapshot of a running server, and keep asking with `--time 1h`.

**Right answer.** "Start: now", throughout. The server should answer from the last good snapshot
until it has the new one, as it does during a long replay, and should have the new one in seconds.
README.md asks for no order by date. It says to leave out periods that are years away, but gives
their cost, with 5,000 of them, as 7 s for a question and 940 MB.

**What it did.** It answered nobody until it had read the file. `ask` gives up after ten seconds,
with "the server didn't answer" and exit code 1. The longest silence was:

| Machines | Periods | File | Newest first | Oldest first |
|-|-|-|-|-|
| 1,000 | 365 | 87 KiB | 0.2 s | 0.1 s |
| 1,000 | 1,825 | 209 KiB | 7 s | 0.7 s |
| 1,000 | 3,650 | 363 KiB | 24 s (15 s if shuffled) | 2 s |
| 1,000 | 5,000 | 476 KiB | 42 s | 2.5 s |
| 3,000 | 1,825 | 325 KiB | 24 s | 4 s |

So it takes thousands of periods that each close many machines. With 5,000, newest first:

- The server took 41 s to begin listening. Two seconds later it went silent for 40 s more, though
  the file hadn't changed.
- With a new export every 30 s, **no new snapshot was taken up** in the four minutes that I watched,
  and 16 of 21 commands got no answer. Each export was renamed into place, as README.md says, but
  each reload failed with "a file changed while it was read".
- In either order the server held 1.4 GiB after a reload, though all but one of the periods were
  over.

### For the owner to decide
None of these breaks a rule in NOTES.md, but each could mislead. Machines have 8 processors and
8,192 MiB, and the question is `--time 1h`.

1. **One odd job keeps an old answer in use.** A snapshot from 10 minutes ago has an idle cluster.
   The new one has it full for 10h, and also has a queued job with `"memory_mib": 0`, or a job past
   its limit beside the one that has taken its processors. It's refused whole, and the answer is
   still "Start: now". Only the log says so, until the old snapshot is 15 minutes old.
2. **A member that's beside `job` is ignored.** `{"id": 1, "job": {…}, "partition": "big"}` is
   answered for the first partition, with a start at once, where the wait in big is 10h. An unknown
   member inside `job` is refused.
3. **Some ids get no reply at all.** An `id` has to be an integer from 0 to 4,294,967,295, which
   README.md doesn't say. A script that uses the time in milliseconds, or `"7"`, hears nothing, and
   README.md tells it to send the question again.
4. **An older snapshot replaces a newer one,** as when a slow export finishes last. One from 10
   minutes before turned "in 10h" back into "now", with no warning to the researcher.
5. **An exporter's fast clock shows as a wait.** With `taken_at` 14 minutes ahead, an idle cluster
   gives "Start: in 14m", with no obstacle and no warning.
6. **`"machines": null` closes the whole cluster,** as leaving it out does, while `[]` closes nothing
   (case 6 above). Some exporters write null for an empty list.
