# Notes

## Open questions
- **Should memory be named if a job with none would start before the queue's part begins?** It isn't
  for that reason today, since the ticket's rule looks only within the part. Say a running job has
  the memory for 1h, and then a queued job has every processor for 10h. I'm told that the queue
  leaves too few processors, though with less memory I'd start at once, as an alternative shows. The
  ticket's "needing no memory would spare me more than half" could be read as naming memory there.

## What must always hold
1. My proposed job never pushes back a job that's ahead of it.
2. My job is never planned on a machine while that machine is in maintenance.
3. No machine is ever planned to use more processors or memory than it has.
4. Asking never changes the queue, or anybody else's answer.
5. I'm told the earliest start at which all that I asked for is free.
6. A suggestion never asks for more than I did, and it really does start sooner.
7. Time in which maintenance alone would keep my job from starting is never counted against the
   queue, whether for processors or for memory.
8. Memory is named just when needing no memory would spare me more than half of the wait that's
   counted against the blamed jobs, by a start within their part of it.

## Other rules
- Every queued job holds its place (conservative backfilling).
- The snapshot is a JSON file of our own, with no partitions, GPUs, dependencies or fair-share.
- Anyone who can reach the port may ask, with no credentials. Replies name no job and no user.
- The queue is replayed from the snapshot's time. A proposed job goes last, and starts no earlier
  than now or that time. An old snapshot is still used, and the command warns if it's over 15
  minutes from now, either way.
- Plans are in whole seconds. The snapshot's time and the beginning of maintenance are rounded down,
  and ends are rounded up. Whether a job is past its limit, or maintenance ends after it begins, is
  judged before rounding.
- A job that's still running at or past its limit is taken to end a minute after the snapshot.
- A running job may overlap maintenance, and keeps its share until its own limit.
- A queued job that can never start holds nobody up.
- A job may end at the very second that maintenance or another job begins.
- A job that couldn't end within the year 9999 never starts. If that's so even on an empty cluster,
  it's told that running jobs leave too few processors free, whether or not any are running.
- A snapshot is refused whole if it has an unknown key, an unknown or repeated machine, running jobs
  that overload a machine, maintenance that doesn't end after it begins, or a name for maintenance
  that isn't 1 to 100 printable bytes. So is one that's taken in the last minute of the year 9999,
  or has maintenance that begins in its last second. At startup that's exit code 2. If the server is
  started with STET_UNKNOWN_KEYS=warn, an unknown key is only logged, and what's in it is left out.
- A running job or maintenance whose `machines` is an empty list is on no machine.
- The obstacle is what adds most to the wait, as running jobs, then maintenance, then the queue are
  counted in. In the queue's part, each second at which maintenance would keep the job from starting
  on a cluster with no other jobs counts for maintenance instead, even if the job only couldn't
  finish before it. A tie goes to the earlier part, and "never" is a wait until the year 9999 ends.
- The running jobs' part ends when the job could start among them alone. The queue's runs from when
  it could start with no queue until its real start. The blamed part counts for processors until the
  first second in it at which the job could start if it needed no memory at all, even on a machine
  with too little for the real job. The rest, if any, counts for memory. In the queue's part, the
  seconds that count for maintenance, for the job as it was asked, count for neither. The larger is
  named, and a tie goes to processors.
- If maintenance would be the obstacle without those seconds, the period that's named is the one
  that the job waits out when there's no queue, or else the first that takes the place it would have
  had. Otherwise it's the one that ends with the longest unbroken run of those seconds (the earliest
  run in a tie), or one with no end if that run has none. Of several that end together, or that have
  no end, it's the first in the snapshot that's on a machine large enough for the job. A period
  may be named even if the job would wait just as long without it.
- An alternative cuts one of time, machines, processors and memory. That's halved until it saves at
  least a tenth of the wait, and then raised as far as keeps that start. Several are cut together
  only if no one of them is enough, and are raised in that order. The soonest alternative is first,
  and a tie goes by that order too.
- The command asks for 1 machine, 1 processor and 1G unless told otherwise. Memory needs a unit, in
  powers of 1,024, and is rounded up to a MiB. Time is rounded up to a minute.
- A proposed job with a member that the server doesn't know is refused.
- One address may have 8 questions in progress, and any more are answered `busy`. A copy of one of
  them, with the same port, id and job, doesn't count, and gets no reply of its own.
- A question whose estimate isn't ready in ten seconds is answered `busy`, and its work is dropped.
- A datagram that isn't a question, or is over 1,200 bytes, gets no reply. A question that's shorter
  than its reply is told to pad, if even that fits.
