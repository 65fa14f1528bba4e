# Notes

## Open questions
None.

## What must always hold
1. My proposed job never pushes back a job that's ahead of it, even from another partition on the
   same machines.
2. My job is never planned on a machine while that machine is in maintenance.
3. No machine is ever planned to use more processors, memory or GPUs than it has.
4. Asking never changes the queue, or anybody else's answer.
5. I'm told the earliest start at which all that I asked for is free in my job's partition.
6. A suggestion never asks for more than I did, and it really does start sooner.
7. Time in which maintenance alone would keep my job from starting is never counted against the
   queue, whether for processors, for memory or for GPUs.
8. Memory is named just when needing no memory would spare me more than half of the wait that's
   counted against the blamed jobs, by a start within their part of it.
9. No job is ever planned outside its partition, or for longer than that allows.
10. With no partitions or GPUs, a reply has nothing about them.
11. A machine that one period closes from the beginning of my wait until after my start is never the
    reason that I'm given for waiting.
12. While the server runs, it never goes back to an older snapshot, unless the one in use is dated
    in the future.

## Other rules
- Every queued job holds its place (conservative backfilling).
- The snapshot is a JSON file of our own, with no dependencies or fair-share.
- GPUs are shared out like processors, and a machine or a job has none unless it says so.
- There's one queue for all partitions. A job that names no partition is in the first. It takes the
  first free machines of its partition, in the order of the snapshot's own `machines`. One that's
  longer than the partition's `max_minutes` never starts. Running jobs have no partition.
- With no partitions, or an empty list of them, a job may use any machine, and any partition that it
  names is unknown. A partition whose `machines` is an empty list has none.
- Anyone who can reach the port may ask, with no credentials. Replies name no job and no user.
- The queue is replayed from the snapshot's time. A proposed job goes last, and starts no earlier
  than now or that time. An old snapshot is still used, and the command warns if it's over 15
  minutes from now, either way.
- Plans are in whole seconds. The snapshot's time and the beginning of maintenance are rounded down,
  and ends are rounded up. Whether a job is past its limit, or maintenance ends after it begins, is
  judged before rounding.
- A job that's still running at or past its limit is taken to end a minute after the snapshot.
- A running job may overlap maintenance, and keeps its share until its own limit.
- A queued job that can never start holds nobody up.
- A job may end at the very second that maintenance or another job begins.
- A job that couldn't end within the year 9999 never starts. If that's so even on an empty cluster,
  it's told that running jobs leave too few processors free (or GPUs, if it has any), whether or not
  any are running.
- A snapshot is refused whole if it has an unknown key, an unknown or repeated machine, running jobs
  that overload a machine, maintenance that doesn't end after it begins, or a name for maintenance
  that isn't 1 to 100 printable bytes. So is one that's taken in the last minute of the year 9999,
  or has maintenance that begins in its last second. So is one with a queued job in an unknown
  partition, or a name for a partition that's repeated or isn't 1 to 24 ASCII letters, digits, - or
  _. At startup that's exit code 2. If the server is started with STET_UNKNOWN_KEYS=warn, an unknown
  key is only logged, and what's in it is left out.
- Whether a file is older than the snapshot in use, and whether that's in the future, both go by
  whole seconds. A file that's refused for being older is tried again, and logged again, like a bad
  one.
- A running job or maintenance whose `machines` is an empty list is on no machine.
- A job is too large if too few machines in its partition have the processors, memory and GPUs for
  it. If it isn't, but is over the partition's limit, it's too long. The rules below are for any
  other job, and count only the machines in its partition that aren't out of service.
- A machine is out of service for a job if a single period closes it from the beginning of the job's
  wait (or earlier) until after its start, in whole seconds. Periods that only do so together don't
  count, and no machine is out of service for a job that never starts.
- The obstacle is what adds most to the wait, as running jobs, then maintenance, then the queue are
  counted in. In the queue's part, each second at which maintenance would keep the job from starting
  on a cluster with no other jobs counts for maintenance instead, even if the job only couldn't
  finish before it. A tie goes to the earlier part, and "never" is a wait until the year 9999 ends.
- The running jobs' part ends when the job could start among them alone. The queue's runs from when
  it could start with no queue until its real start. The blamed part counts for processors until the
  first second in it at which the job could start if it needed no memory at all, even on a machine
  with too little for the real job. The rest, if any, counts for memory. In the queue's part, the
  seconds that count for maintenance, for the job as it was asked, count for neither. The larger is
  named, and a tie goes to processors.
- GPUs are named before either of those, if the job has any, and would still wait through at least
  half of the blamed part if it needed only them, even on a machine with too few processors or too
  little memory for the real job. The seconds are counted as for memory, and again only a start
  within the blamed part counts.
- If maintenance would be the obstacle without those seconds, the period that's named is the one
  that the job waits out when there's no queue, or else the first that takes the place it would have
  had. Otherwise it's the one that ends with the longest unbroken run of those seconds (the earliest
  run in a tie), or one with no end if that run has none. Of several that end together, or that have
  no end, it's the first in the snapshot that's on a machine large enough for the job. A period
  may be named even if the job would wait just as long without it.
- A cut stays in the job's partition, and is of one of time, machines, processors, memory and GPUs
  (if it has any). That's halved, but never below 1, until it saves at least a tenth of the wait,
  and then raised as far as keeps that start. Several are cut together only if no one of them is
  enough, and are raised in that order.
- Once the cuts are found, a time that was cut is rounded down to whole quarter hours, with 15m as
  the least, and the alternative's start is that of the rounded job. Its other parts aren't raised
  again. A time that's raised to 15m is offered if it starts sooner at all. If 15m would break rule
  6, the cut stays as it was found, to the minute. A time that isn't cut is never rounded.
- There may also be one move: the same job in the other partition where it starts soonest (the first
  listed, in a tie), if that saves at least a tenth of the wait. A partition whose `suggest` is
  false is never offered, though anyone may ask for it. A move doesn't change which cuts are found.
- The four soonest alternatives are given, by their starts after rounding, with the soonest first.
  In a tie the move goes first, and then the cuts in the order above. An alternative's job leaves
  out `gpus` if it has none, and has `partition` only if I named one or it's the move.
- The command asks for 1 machine, 1 processor, 1G and no GPUs unless told otherwise. Memory needs a
  unit, in powers of 1,024, and is rounded up to a MiB. Time is rounded up to a minute.
- A proposed job with a member that the server doesn't know is refused. So is one in an unknown
  partition, with a reason that names it. Names are compared exactly, so case matters.
- A `--partition` that couldn't be a name, such as "my gpus", is a bad option: the command sends
  nothing, and exits with 2. An unknown name of the right form is sent, and exits with 1.
- A partition whose name begins with a dash is asked for, and offered, as `--partition=-x`.
- One address may have 8 questions in progress, and any more are answered `busy`. A copy of one of
  them, with the same port, id and job, doesn't count, and gets no reply of its own.
- A question whose estimate isn't ready in ten seconds is answered `busy`, and its work is dropped.
- A datagram that isn't a question, or is over 1,200 bytes, gets no reply. A question that's shorter
  than its reply is told to pad, if even that fits.
