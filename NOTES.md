# Notes

## Open questions
- **Which kind of backfilling?** SPEC.md says that nobody ahead is delayed, so every queued job
  holds its place (conservative backfilling). A cluster that protects only the first job in its
  queue may start jobs at other times.
- **Where does the snapshot come from?** SPEC.md names no scheduler, so it's a JSON file that the
  operator's own export replaces. It has no partitions, GPUs, dependencies or fair-share priority.
- **Who may ask?** Anyone who can reach the port. Replies name no job and no user.

## What must always hold
1. My proposed job never pushes back a job that's ahead of it.
2. My job is never planned on a machine while that machine is in maintenance.
3. No machine is ever planned to use more processors or memory than it has.
4. Asking never changes the queue, or anybody else's answer.
5. I'm told the earliest start at which all that I asked for is free.
6. A suggestion never asks for more than I did, and it really does start sooner.
