# Notes

## Open questions about the spec
Each has the answer that the program gives today.
- **Must the schedule outlive the server?** The spec doesn't ask to save it, so one process is one run, and a restart begins again at step 1 with the first rate. A worker that carries on with the old run's steps is refused only if the new run hasn't reached that step. Otherwise it's taken for one of the new run's, and may see its rate rise. Saving the history, or naming the run in the protocol, would prevent that.
- **Is the threshold absolute or relative?** It's absolute. A step improves if its mean is below the best by at least the threshold.
- **Does a gain that's under the threshold become the best?** No. Small gains add up until together they reach the threshold, so slow, steady progress isn't taken for a plateau.
- **Which step makes the cut?** With a patience of 3, it's the third in a row without improvement. PyTorch would wait for a fourth.
- **Who is live?** A worker is live from when it joins until its connection ends or it has been silent for too long. So one that keeps sending heartbeats and never reports holds up the step without limit. The alternative is a deadline for each step.
- **How long may a job take to start?** Without limit. If fewer than `--workers` ever join, step 1 never ends. That includes a job that's larger than the server has room for, since it starts anyway, and tells the extra workers `busy`. Each connection needs a file descriptor and 128 KB of the memory limit. It could instead give up after `--timeout`, or refuse to start.
- **May a new connection take over a name?** No. A name stays taken until its connection ends or times out, so if a worker's machine dies, its replacement and the others may wait for `--timeout`. A takeover would be quicker, but two workers that were given one name would then drop each other.
- **Who may connect?** The spec has no sign-in, so anyone who can reach the port may join, or read the history. Nothing limits one client's share, so it can take every connection, or use enough memory that other connections are ended.

## Rules that must always hold
1. Every worker gets the same rate for a given step, whatever order their reports arrive in.
2. The rate never rises, and never goes below the floor.
3. The rate is cut when the loss hasn't improved for the patience, and only then. After a cut, there's no other until the cooldown has passed and the patience has run out again.
4. A step's rate depends only on the reports for earlier steps. Once it's been given, nothing changes it.
5. No step ends before every live worker has reported it, and nobody's loss is counted twice.
6. A worker that has gone doesn't hold up the others.
7. Neither a shutdown nor a full history ends a step with only some of its losses.

## Other rules that a user would notice
- A step's rate is decided when the step before it ends, so the step's own losses only affect later rates.
- Each worker's loss has the same weight in the mean.
- A loss that a worker reported still counts if it leaves before the step ends.
- `--workers` counts the different names that have joined, even those that have left since.
- A worker that joins late is waited for from the open step on.
- A report for a step that has ended changes nothing, and gets the rate that followed that step.
- The first finite mean is an improvement. One that's infinite or NaN never is, and counts against the patience.
- An improvement during a cooldown becomes the best, and doesn't shorten the cooldown.
- At the floor there are no more cuts, and steps that don't improve are `stalled`.
- Numbers are 64-bit floats, and round as those do. So 0.1 cut by 0.1 is 0.010000000000000002, a gain of exactly the threshold can fall just short, and losses whose sum overflows have an infinite mean.
- Any input restarts a worker's `--timeout`, even part of a line, so `status` can be a heartbeat in a long step. The time doesn't run while it waits for the others.
- A worker that stops reading a long reply is dropped after `--timeout` too, with no error line.
- A worker that closes its sending side while it waits has left, and gets no rate.
- When memory runs short, a step that already has a loss is finished. Every report for the next is refused, even if memory is freed later, and the history can still be read.
- Once a shutdown has begun, every report is answered `error stopping`, unless it's refused for another reason. A worker that goes after that still counts as live, so no step ends without it.
