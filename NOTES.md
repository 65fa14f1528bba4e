# Notes

## Open questions
None.

## What must always hold
1. My proposed job never pushes back a job that's ahead of it, even from another partition on the
   same machines.
2. My job is never planned on a machine while that machine is in maintenance.
3. No machine is ever planned to use more processors, memory or GPUs than it has.
4. Asking never changes the queue, or anybody else's answer.
5. I'm told the earliest start at which all that I asked for is free in my job's partition.
6. A suggestion never asks for more than I did, and it really does start sooner.
7. The obstacle never blames the wrong thing. Time in which maintenance alone would keep my job from
   starting is never counted against the queue, whether for processors, memory or GPUs. A machine
   that one period closes from the beginning of my wait until after my start is never the reason.
   Memory is named just when needing none would spare me more than half of the wait that's counted
   against the blamed jobs, by a start within their part of it.
8. No job is ever planned outside its partition, or for longer than that allows.
9. While the server runs, it never goes back to an older snapshot, unless the one in use is dated
   in the future.

## Other rules
These add to what SPEC.md and README.md say.

- **The queue** is replayed from the snapshot's time, however old that is, with no dependencies or
  fair-share. Every queued job holds its place, unless it can never start. A running job may overlap
  maintenance, and keeps its share until its own limit. One with an empty list of `machines` is on
  none.
- **Plans are in whole seconds,** and a job may end at the very second that maintenance or another
  job begins. The clock, the snapshot's time and the beginning of maintenance are rounded down, and
  ends are rounded up. Only whether a job is past its limit, or maintenance ends after it begins, is
  judged before rounding. A snapshot's times may be in any zone.
- **A job that couldn't end within the year 9999** never starts. If that's so even on an empty
  cluster, it's told that running jobs leave too few processors free (or GPUs, if it has any),
  whether or not any are running.
- **A snapshot is refused** whole for any of these flaws. A file that's refused in a reload, whether
  it's bad or only older, is tried again and logged again.
  - It has an unknown key. With STET_UNKNOWN_KEYS=warn, that's only logged, and left out.
  - It has an unknown or repeated machine, or running jobs that overload a machine.
  - It's taken in the last minute of the year 9999.
  - Maintenance doesn't end after it begins, begins in the last second of the year 9999, or has a
    name that isn't 1 to 100 printable bytes.
  - A partition's name is repeated or of the wrong form, or a queued job is in an unknown partition.
- **Partitions** have names that are compared exactly, so case matters. An empty list of them is
  like having none, and then every name is unknown. One with an empty list of `machines` has none.
  An unknown name is sent, and refused with a reason that names it, but one of the wrong form, such
  as "my gpus", is a bad option, and nothing is sent. A name that begins with a dash is asked for,
  and offered, as `--partition=-x`.
- **The obstacle** is that the job is too large, if too few machines in its partition have the
  processors, memory and GPUs for it, or else that it's too long, if it's over the partition's
  limit. Any other job's wait is split in three, on its partition's machines that are in service.
  Periods that only close a machine throughout the wait together don't put it out of service.
  - The running jobs' part ends when the job could start among them alone, maintenance's when it
    could start with no queue, and the queue's at its real start. Each second of the queue's part at
    which maintenance would *shut the job out* of a cluster with no other jobs counts for
    maintenance instead. A tie goes to the earlier part, and "never" is a wait until 9999 ends.
  - To find what's short, the job is tried with only its GPUs, and then with no memory, even on
    machines that are too small for the real job. It's spared the time from its first start within
    the blamed part. Seconds at which the real job is shut out of the queue's part count for nothing.
  - If maintenance would be the obstacle without those seconds, the period that's named is the one
    that the job waits out when there's no queue, or else the first that takes the place it would
    have had. Otherwise it's the one that ends with the longest unbroken run of those seconds (the
    earliest run in a tie), or one with no end if that run has none. Only periods on a machine
    that's large enough for the job count.
- **An alternative** is a cut, which stays in the job's partition, or the one move.
  - A cut is of one of time, machines, processors, memory and GPUs (if it has any). That's halved,
    but never below 1, until it saves at least a tenth of the wait, and then raised as far as keeps
    that start. Several are cut together only if no one of them is enough, and are raised in that
    order. The time is rounded last: the start is that of the rounded job, and nothing is raised
    again.
  - The move is to the other partition where the same job starts soonest (the first listed, in a
    tie), if that saves at least a tenth of the wait. It doesn't change which cuts are found.
  - Of those that start together, the move goes first, and then the cuts in the order above.
- **A question is refused** for the first of these: a bad job, a member beside the job, or an
  unknown partition.
- **A question is answered `busy`** if its address already has 8 in progress, or if its estimate
  isn't ready in ten seconds, when its work is dropped. A copy of one in progress, with the same
  port, id and job, doesn't count.
- **A datagram gets no reply** if it isn't a question, or is over 1,200 bytes. A question that's
  shorter than its reply is told to pad, if even that fits.
