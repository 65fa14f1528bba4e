# Reviews

## 2027-01-07, at 0824e8c

One bug, which is of speed. I found no wrong answer, lost data or panic.

### What I tried
All of it was on the built program, over the loopback address.

- 36,000 questions on 2,400 generated clusters, with partitions, GPUs, overdue jobs and many ties.
  Every start, obstacle and alternative matched a scheduler that I wrote from NOTES.md.
- Odd times, sizes and names, dates in the years 0 and 9999, and time zones. Bad, repeated and
  unknown members, 3,000 damaged datagrams, and a reply with the longest names (1,152 bytes).
- A snapshot that's cut short, empty, doubled, rewritten in place, removed and put back, or reached
  through a link that's then swapped.
- 32 callers at once during a reload, a second server on the port, and a restart during a question.
- Up to 860,000 queued jobs (63 MiB), and 10,000 periods of maintenance.

I didn't try a server on a machine with several network addresses.

### Bug: a large job array takes minutes to replay
**Input.** 1,000 machines, each with 64 processors and 256,000 MiB. Each runs 64 jobs of 1 processor
and 2,000 MiB, which end at random seconds in the next four hours. The queue has 300,000 copies of
`{"machines": 1, "processors": 1, "memory_mib": 2000, "minutes": 240}`, as one parameter sweep
would. That's 19 hours of work for the cluster, in a file of 25 MiB. Ask for one more such job.

**Right answer.** The estimate, within seconds of starting the server or replacing the file. It's
well within the limit of 64 MiB, and a few lines of Python work out the same start for this queue in
0.1 s.

**What it did.** The start was right, but the server took 151 s to begin listening, and `ask` gives
up after ten. As a reload it took 161 s. Meanwhile the old snapshot, which had an idle cluster, went
on giving a start with no wait in place of one of 19 hours. An old snapshot isn't warned of until
it's 15 minutes old.

| Queued jobs | File | Time until it listens |
|-|-|-|
| 75,000 | 10 MiB | 23 s |
| 150,000 | 15 MiB | 56 s |
| 300,000 | 25 MiB | 151 s |
| 860,000 | 63 MiB | Over 8 minutes, when I stopped it |

On 200 machines, 50,000 such jobs took 2 s and 200,000 took 31 s. A mix of arrays took about as long.

### For the owner to decide
Each of these follows NOTES.md, but could mislead a researcher. Machines have 8 processors and 8,192
MiB unless it says otherwise, and the question is `--time 1h`.

1. **One broken machine is blamed for a busy cluster.** Jobs fill a and b until 10h, and "disk"
   closes c with no end. The job starts in 10h, when those jobs end, but the obstacle is
   "maintenance (disk, with no planned end)". Most clusters always have such a machine.
2. **Raising a time to 15m can hide a start at once.** The cluster is closed from 10m until 10h, and
   from 10h20m until 10h30m. The job starts in 10h30m, and the one alternative is "in 10h with
   --time 15m", though 9m would start now. If the second period begins at 10h10m, it's "now with
   --time 10m". This is the second open question in NOTES.md.
3. **A stuck job is taken to have ended.** A job that fills the cluster is a week past its limit, in
   a snapshot that's two minutes old. The answer is "Start: now", with no warning.
4. **Memory is named when a busy machine's processors are the cause.** Machine a has 64 GiB, nearly
   all free, and its processors are all taken until 10h. Machine b is idle, and has 1 GiB. With
   `--memory 4G`, "there are processors to spare, but too little memory beside them".
5. **A wide queued job vanishes while a machine is down with no end.** A 10h job for both machines
   is queued, and a is closed with no end. Mine starts now on b, and nothing says that a job ahead
   was left out.
6. **An empty list closes nothing.** Maintenance with `"machines": []` is accepted and has no effect,
   while leaving `machines` out closes the whole cluster. An export could easily write the first for
   the second.
7. **A cut may be too small to be of use.** With 1 MiB free beside a running job, `--memory 4G` is
   offered "now with --memory 1M". With maintenance in two minutes, `--time 24h` is offered "now with
   --time 2m".
8. **The smaller of two periods is named.** "bad disk" closes a, and "power work", listed after it,
   closes everything, both with no end. The obstacle is "bad disk". README.md warns of this.
