# Notes

## Open questions about the spec
None.

## Rules that must always hold
1. Every worker gets the same rate for a given step, whatever order their reports arrive in.
2. The rate never rises, and never goes below the floor.
3. From step `--window` on, the rate is cut when the window's average hasn't improved for the patience, and only then. After a cut, there's no other until the cooldown has passed and the patience has run out again.
4. A step's rate depends only on the reports for earlier steps. Once it's been given, nothing changes it.
5. No step ends without the loss of a worker that's connected, or whose connection ended less than 3 seconds ago, unless it timed out or rule 15 dropped it. Nobody's loss is counted twice.
6. Once the wait for `--workers` is over, a worker that has gone for good holds up the others for just 3 seconds.
7. Neither a shutdown nor a full history ends a step with only some of its losses.
8. With `--data`, once anyone has been told a step's rate or its line of history, no stop and restart on the same folder changes or loses it.
9. With `--data`, and given the same losses for each step, a run with restarts has exactly the rates and history of a run with none.
10. Neither a stop nor a restart ends a step without a live worker's loss, or counts a loss twice.
11. A refused start leaves the saved run as it was.
12. A `warming` step never sets the best, counts against the patience or brings a cut.
13. With `--window 1`, which is the default, each step is judged by exactly its own mean.
14. With `--data`, stopping the server and its workers within 3 seconds of each other, in any order, never saves a step with only some of its losses.
15. When the last connected worker goes, in any way, that ends no step. At once nobody is live, the open step's reports are dropped, and the wait for `--workers` begins again from no names.
16. Before its memory is full, a restarted run gets as far as one with no restart, and a higher limit as far as a lower one, each to within 1%.

## Other rules that a user would notice
- A step's rate is decided when the step before it ends, so the step's own losses only affect later rates.
- The threshold is absolute. A step improves if its window's average is below the best by at least the threshold.
- A gain that's under the threshold doesn't become the best, so small gains add up until together they reach it.
- With a patience of 3, the third step in a row without improvement makes the cut. PyTorch would wait for a fourth.
- Each worker's loss has the same weight in a step's mean.
- A window's means are added from the oldest, and each has the same weight, however many workers its step had.
- Neither a cut nor a restart empties the window.
- A loss that a worker reported still counts if it leaves before the step ends, so long as some worker is always connected.
- A worker is live from when it joins until 3 seconds after its connection ends, or until it has been silent for too long. So one that keeps sending heartbeats and never reports holds up the step without limit.
- A connection that the server closes after an error, other than `timed_out`, leaves its worker the same 3 seconds as one that broke.
- A worker counts toward a step's 10,000 during its 3 seconds, and can take its place again even if the step is full.
- A name stays taken until its connection ends or times out. So if a worker's machine dies, its replacement and the others may wait for `--timeout`.
- `--workers` counts the different names that have joined since nobody was connected, even those that have left since. A join that's refused isn't counted.
- If fewer than `--workers` ever join, step 1 never ends, even after a restart. That includes a job that's larger than the server has room for, since it starts anyway, and tells the extra workers `busy`. Each connection needs a file descriptor and 128 KB of the memory limit.
- At a later step, the wait for `--workers` is also over once `--timeout` has passed since its first join, even if that worker has left, so long as others are still connected. It doesn't run out during a shutdown.
- `join NAME STEP` makes the worker live at once, so the open step waits while it replays the earlier ones.
- The seven options that belong to a run are compared by value, so 1 and 1.0 are the same. A refused start names each one that differs.
- A start that then can't listen is still a run's first start, and saves its options. To change them before any step has ended, remove the folder.
- A connection that has joined gets `already_joined` for any second join, even at a step that the run hasn't reached.
- Without `--data`, a worker that carries on after a restart is refused only if the new run hasn't reached its step. Otherwise it's taken for one of the new run's, and may see its rate rise.
- If a step can't be saved, the server exits at once, with no error line to its clients. The step may still be there after a restart, with all its losses.
- A worker that joins late is waited for from the open step on.
- A report for a step that has ended changes nothing, and gets the rate that followed that step.
- A mean that's infinite or NaN keeps its place in the window, but is left out of the average. Its own step never improves, and counts against the patience unless it's `warming` or `cooling`.
- The first step that's judged, and whose mean and average are finite, is an improvement.
- An improvement during a cooldown becomes the best, and doesn't shorten the cooldown.
- At the floor there are no more cuts, and steps that don't improve are `stalled`.
- Numbers are 64-bit floats, and round as those do. So 0.1 cut by 0.1 is 0.010000000000000002, a gain of exactly the threshold can fall just short, and losses whose sum overflows have an infinite mean. So does a window whose sum overflows, and its step doesn't improve.
- Any input restarts a worker's `--timeout`, even part of a line, so `status` can be a heartbeat in a long step. The time doesn't run while it waits for the others.
- A worker that stops reading a long reply is dropped after `--timeout` too, with no error line.
- A worker that closes its sending side while it waits has ended its connection, and gets no rate.
- When memory runs short, a step that already has a loss is finished, unless its whole job goes. Every report for the next is refused until a restart, even if memory is freed sooner, and the history can still be read.
- Memory is taken in large pieces, so a slightly higher limit may give no more steps. Open connections use the same memory, so a run with more of them is full sooner.
- Once a shutdown has begun, every report is answered `error stopping`, unless it's refused for another reason. A worker that goes after that, or whose 3 seconds weren't yet up, still counts as live, so no step ends without it.
- Anyone who can reach the port may join, or read the history. Nothing limits one client's share, so it can take every connection, or use enough memory that other connections are ended.
