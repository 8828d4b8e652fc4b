# Reviews

## 2027-01-07, second review, at 06903a5
One new bug. The code is as it was at the first review, below, so that one's bug is still there too.

### Bug: stopping the server together with its workers saves a step with only some of its losses
**Input.** Start `tmp/main --listen 127.0.0.1:7400 --rate 1 --factor 0.5 --patience 1 --workers 2 --data run` on a new folder. ann and bo join from separate processes, and both report 5 for step 1. ann sends `report 2 6`, while bo is still training. Then run `kill SERVER_PID BO_PID`, which sends SIGTERM to the server first. Start the server again in the same way. Both workers join at step 2, and report 6 and 0.

**Right answer.** ann gets `error stopping`, and step 2 stays open. After the restart it's `step 2 rate 1 loss 3 workers 2 improved`, and both get `rate 3 1`. That's what happens if only the server is stopped, or if it gets SIGKILL. Rules 7 and 10 of NOTES.md say that a shutdown ends no step with only some of its losses. NOTES.md also says that a worker which goes once a shutdown has begun still counts as live.

**What it did.** After the signal, it told ann `rate 3 0.5`, in 30 tries of 30, and exited with 0 and no warning. It saved `step 2 rate 1 loss 6 workers 1 cut`. After the restart, bo's 0 was ignored, and the cut stood for good.

| How the job was stopped | Tries that saved the step without bo |
|-|-|
| One SIGTERM to the process group of the server and both workers | 50 of 50 |
| `kill SERVER_PID ANN_PID BO_PID` | 48 of 50 |
| SIGTERM to a paused server, then to the workers 0.2 s later, and then SIGCONT | 20 of 20 |
| SIGTERM to the server, and to the workers 1, 5 or 20 ms later | 0 of 60 |
| SIGTERM to the server, and the workers killed once it has exited | 0 of 50 |

So a worker has to go within about a millisecond of the signal, but that's just what happens when a whole job is preempted. In a running job of four workers whose group got SIGTERM at a random time, the last saved step had fewer than four losses in 18 tries of 40. SIGINT does it too, if the worker's connection closes as quickly.

Unlike item 2 of the first review, the server had been told to stop before any worker went.

### For the owner to decide
README.md or NOTES.md allows each of these. Each was seen, and could hurt a user.
1. **`--workers` doesn't protect a job that restarts while the server stays up.** With `--workers 2 --patience 1` and a best of 5, both workers left between steps. ann came back first, reported 6, and ended step 2 alone with a cut. bo's 0 got a rate, but wasn't counted. README.md suggests this way of going back to a checkpoint. Should the wait begin again once nobody is live?
2. **A connection that drops for a moment loses its worker's loss.** In the same setup, ann had reported 6 when bo's connection closed. He joined again at once and reported 0, but the step had ended with a cut. Nothing told him. Should a worker have a short time to come back?
3. **One worker's NaN outweighs all the others.** With `--patience 2`, one worker reported `nan` while the other's losses fell from 9 to 5. No step improved, and there were two cuts. Neither `status` nor `history` says which worker it was.
4. **Small losses never improve under the default threshold.** Losses that began at 0.000072 and fell by a fifth at every step brought three cuts in 40 steps, since the threshold is an absolute 0.0001.
5. **With the default floor, the rate reaches exactly 0.** With `--rate 0.1` and a flat loss, that was at step 3,232. It can never rise again, and workers get no warning.

### What else was tried
All of it was on the built server, and showed nothing wrong.
- 300 starts of a saved run of 100,000 steps, each stopped at a random time by SIGKILL, SIGTERM or SIGHUP. The history and status were the same afterward.
- Four first starts at once on one new folder, 40 times. One won each time, and its options were the saved ones.
- A run passed between this build and the one from before `--window`, in both directions.
- `--data` as an empty word, `-`, `.` or a device, and a folder with someone else's `run.0` or `run.1`. Someone else's `run.count` is written over, though.
- `touch`, `chmod`, and backups by copy or by hard link, while the folder was in use.
- Saving steps while other clients took every connection, with as few as 32 file descriptors.
- 60,000 workers that joined and were reset, one after another, under a limit of 16M.
- A worker that sent 200,000 reports ahead of a slow one, one that closed with input unread while it waited, and ones that hung with histories of several sizes unread.
- Names that look like paths, URLs or the protocol's own words, such as `/job:worker/task:0`.
- A run that filled a gigabyte, without `--data`. It stopped cleanly after 10,369,283 steps, and its whole history could be read.

## 2027-01-07, at b1a2460
One bug, which only a run that's near its memory limit meets. No wrong rate was seen.

### Bug: after a restart, a run stops for memory well before the same run with no restart
**Input.** Start `STET_MEMORY=22M tmp/main --listen 127.0.0.1:7400 --rate 1 --data run` on a new folder. Send `join ann`, and then `report N 1` for each N from 1 to 200,000. Stop the server with SIGTERM, start it in the same way, join, and carry on from step 200,001.

**Right answer.** The run goes on to about step 264,000, as it does with the same options and limit and no restart. Rule 9 of NOTES.md says that a run with restarts has exactly the rates and history of a run with none.

**What it did.** It took one step, and answered the next report with `error out_of_memory`. Each further restart gave one more step, so the job couldn't go on under that limit.

| `STET_MEMORY` | Last step with no restart | Restarted after step | Last step then |
|-|-|-|-|
| 22M | 264,433 | 200,000 | 200,001 |
| 96M | 1,141,216 | 800,000 | 938,800 |

A higher limit can also make it worse. One saved run of 260,000 steps went on to step 323,617 with 26M, and stopped after one step with 28M or 30M. No saved step was lost. At a gigabyte it would take millions of steps to meet this, and that wasn't tried.

### For the owner to decide
README.md, NOTES.md or the ticket allows each of these. Each was seen, and could hurt a user.
1. **With `--workers` left at 1, a restart drops losses without warning.** ann and bo ran step 1 together. After a restart, ann came back first and ended step 2 alone. bo's report got a rate, but wasn't counted. Should a restart wait for as many workers as the last saved step had?
2. **A job that dies in the middle of a step fixes that step with only some of its losses.** With `--workers 2 --patience 1` and a best of 5, ann reported 6, and both workers then went. That ended the step, and cut the rate. They came back and reported 6 and 0, which would have improved, but the cut stood. Should a step stay open when nobody is left?
3. **A stranger can spoil a run for good.** One joined, reported -1e300 and left. The best became -5e+299, so the real worker's falling losses brought a cut every two steps. With `--data`, that's saved, and no command undoes it.
4. **Some damage loses steps that workers were told, and the server still starts.** After a kill, a log that was cut inside its last step lost that step. With `run.count` gone too, a log of 20 steps that was cut to 300 bytes opened at step 8. The only sign was a line on standard error about 3 bytes.
5. **A job can hang with no error to those that wait.** With `--workers 200` and 16M, the server started, told 72 workers `busy`, and left the other 128 waiting past `--timeout`. A worker that sends `status` and never reports holds up the rest too.
6. **One spike in a window can bring several cuts.** With `--window 5 --patience 2`, the losses 10, 9, 8, 7, 6, 1e6, 4, 3, 2 and 1 brought two cuts. Each loss after the spike was the lowest so far. A NaN would have been left out.
7. **NaNs can let one lucky step set the best again.** With `--window 5 --patience 2`, four NaNs and then 1 gave a best of 1, from that step alone. The next losses, 5, 4, 3 and 2, brought two cuts.
8. **Without `--data`, a restart raises the rate.** A worker that had been told 0.01 joined again, and got `rate 1 1`.

### What else was tried
All of it was on the built server.
- 150 random runs of 60 steps, with up to four workers, windows, ties, NaN, infinite and huge losses, and 900 kills and shutdowns in the middle of a step. Every rate, line of history and final best matched a separate model.
- Four copies of README.md's worker that carries on, through 48 restarts. Their rates and history were those of a run with none.
- 10,000 workers with the longest names, through SIGTERM, SIGINT and a kill with one report missing.
- The edges of the options, odd losses, names and step numbers, a report with no end of line, and a server that was paused past `--timeout`.
- Each saved file cut short, changed at a byte or removed, after shutdowns and kills. Apart from item 4, the run came back whole, or was refused and left as it was.
- A folder that was removed, moved or copied over while in use, reached through a link or `..`, or inside another run's, and a write that fails.
- Thousands of clients that flood the server and read nothing, until their connections were ended for memory. The run went on, and none stayed live once it had gone.

### What's called proved
Two sentences of README.md said more than their claims do. In a scratch copy, each of these slips left every claim proved:
- `Run.has_started` ends the wait for `--workers` one worker early.
- `serve_commands` doesn't pass on a report whose loss isn't finite.
