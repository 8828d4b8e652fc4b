# Plateau reduction server

A TCP server that decides the learning rate for data-parallel training workers. Each worker reports its loss for a step, and gets the rate for the next one. Once every live worker has reported, the server averages their losses, and cuts the rate if that mean, or its average over the last `--window` steps, has stopped improving.

    stet build
    tmp/main --listen 127.0.0.1:7400 --rate 0.1 --factor 0.5 --patience 2

| Option | Default | Meaning |
|-|-|-|
| `--listen` | | HOST:PORT. There's no sign-in, so keep it on a network that you trust |
| `--rate` | | The rate for step 1 |
| `--floor` | 0 | The lowest rate |
| `--factor` | 0.1 | What a cut multiplies the rate by |
| `--threshold` | 0.0001 | How far below the best the window's average loss has to be to improve on it |
| `--patience` | 10 | How many steps in a row without improvement bring a cut |
| `--cooldown` | 0 | How many steps after a cut don't count against the patience |
| `--window` | 1 | How many steps' mean losses are averaged to judge the latest, from 1 to 1,000 |
| `--workers` | 1 | How many workers have to join, after each start and whenever all of them have gone, before a step can end. Set it to the size of your job, or the first to connect runs ahead |
| `--timeout` | 10m | How long a worker may be silent before it's dropped. Set it above your slowest step. It also limits the wait for `--workers`, except at step 1 |
| `--data` | | The folder that keeps the run through a restart. It's created if it's missing |

One process serves one run. Without `--data`, nothing is saved, and a restart begins a new run.

## A worker
```python
import socket

server = socket.create_connection(("127.0.0.1", 7400)).makefile("rw")

def ask(line):
    print(line, file=server, flush=True)
    word, *rest = server.readline().split()
    assert word == "rate", rest
    return int(rest[0]), float(rest[1])

step, rate = ask("join ann")
for loss in [0.9, 0.5, 0.5, 0.5]:  # Train one step at `rate` here.
    step, rate = ask(f"report {step} {loss}")
print(step, rate)  # 5 0.05
```

## Noisy losses
Use `--window` when each report is the loss of one minibatch. Those are noisy, so one lucky step sets a best that the next ones can't beat, and the rate is cut while training is still going well. The sign is early cuts in `history`, with losses that jump about but are still falling. If each report is already smooth, such as a validation loss for an epoch, leave it at 1.

With `--window N`, a step is judged by the average of the last N steps' mean losses, including its own. That average has to beat the best by the threshold, and is what `status` shows as `best`. The `loss` in the history is still the step's own mean. Steps before step N aren't judged, and are `warming`.

A larger window smooths more, but takes about N steps longer to notice a plateau. A cut doesn't empty it, so for a while it still holds losses from the old rate. A `--cooldown` of about N lets those pass before the patience counts again.

## Workers that go
The server can't know whether a worker will come back, so it follows two rules.

**A worker whose connection ends stays live for 3 more seconds,** in `status` too. The open step waits for it, and a join under its name takes its place. Otherwise it then leaves, and the others go on without it. One that's dropped for `--timeout` leaves at once.

**When the last connected worker goes, in any way, that ends no step.** At once nobody is live, the open step's reports are dropped, and the wait for `--workers` begins again from no names. That wait is also over `--timeout` after the first new join, except at step 1. This needs no `--data`.

The rules have limits:
- The 3 seconds are fixed, and the others go on about 10 ms after them. A worker that takes longer to come back may find that its step has ended without its loss, and isn't told so.
- They start when the server sees the connection end. If a worker's machine dies without closing it, the others wait for `--timeout`, and its name stays taken until then.
- A job only counts as gone if there's a moment when none of its workers is connected. If they go more than 3 seconds apart, or one comes back before the last has gone, a step can end without those that are away for longer than that.
- If every connection drops at once, even for a moment, the reports are dropped, and workers have to send them again. Only `--workers` then keeps the first one back from ending steps alone, so set it to the size of your job.
- A job that comes back with fewer than `--workers` waits for `--timeout`, or at step 1 without limit.
- With `--data`, you can stop the server and its workers in any order, so long as that's within 3 seconds. If it may take longer, stop the server first.

## Keeping the run
    tmp/main --listen 127.0.0.1:7400 --rate 0.1 --factor 0.5 --patience 2 --data runs/one

Started again on that folder, after a shutdown, a kill or a power failure, the server carries on at the open step. It has the same history, rate, best loss, window of losses, patience used and cooldown left. Each step is synced to disk before any reply shows that it has ended. Reports for the open step aren't kept, so workers send them again. To begin a new run, use another folder.

After a restart nobody is live, and the open step waits until `--workers` different names have joined. If the run has an ended step, that wait is also over once `--timeout` has passed since the first join. Step 1 waits without limit.

`--rate`, `--floor`, `--factor`, `--threshold`, `--patience`, `--cooldown` and `--window` belong to the run from its first start. If one differs later, even by being left to its default, the server gives its saved value and exits with code 2. The other options may change.

A run that was saved before `--window` existed has a window of 1. A build from before then can't open a run that this one began.

### Carrying on after a restart, or from a checkpoint
This worker joins at the step that it's on, and repeats its report until it gets a rate. That's safe whether or not the step had ended.

```python
import socket, time

server = None

def ask(line):
    print(line, file=server, flush=True)
    reply = server.readline()
    if not reply.endswith("\n") or reply.split()[1] in ("stopping", "name_taken"):
        raise ConnectionError(reply)
    word, *rest = reply.split()
    assert word == "rate", rest
    return float(rest[1])

def get_rate(step, loss=None):
    """Returns the rate for `step`, or, given that step's loss, for the next one."""
    global server
    while True:
        try:
            if server is None:
                server = socket.create_connection(("127.0.0.1", 7400)).makefile("rw")
                rate = ask(f"join ann {step}")
                if loss is None:
                    return rate
            return ask(f"report {step} {loss}")
        except OSError:
            server = None
            time.sleep(1)

first_step = 1  # From a checkpoint that was taken after step 2, this is 3.
rate = get_rate(first_step)
for step in range(first_step, 5):
    loss = [0.9, 0.5, 0.5, 0.5][step - 1]  # Train one step at `rate` here.
    rate = get_rate(step, loss)
print(rate)  # 0.05
```

A job that goes back to a checkpoint gets the same rates as before, whatever losses it now reports, until it reaches the open step. That also works without `--data`, for as long as the server runs.

### Failures
The server says why and exits with code 1, before it listens, if another server is using the folder, if it can't read or write the folder, or if the saved run is damaged or doesn't fit in memory. A refused start leaves the saved run as it was. If a step can't be saved, as on a full disk, nobody is shown it, and the server says why and exits with code 1.

A last write that a crash cut short isn't damage, and is dropped. Some damage can't be told from that:
- After a kill or a power failure, a last step that's damaged or missing may be taken for such a write. That step is then open again, even if workers were told the rate that followed it.
- Losing more steps than that is noticed by a count in `run.count`, which isn't synced. If that file is gone or spoiled, or a power failure has left it out of date, damage that runs to the end of the log can lose the steps that it doesn't count.

Copy or restore the folder whole, while no server is using it.

## The protocol
A command is one line. Steps are numbered from 1.

| Command | Reply |
|-|-|
| `join NAME` | `rate STEP RATE`, for the step to run now. A name is up to 128 printable ASCII characters, with no spaces |
| `join NAME STEP` | The same, but for STEP, which may be the open step or one that has ended |
| `report STEP LOSS` | `rate STEP+1 RATE`, once that step has ended. The loss is a decimal number, `inf` or `nan` |
| `status` | The open step, as in `status step 5 rate 0.05 best 0.5 live 2 reported 1 awaiting bo`. It names up to ten workers |
| `history` or `history STEP` | A line for each step that has ended, from step 1 or from STEP, and then `end` |

After the worker above, `history` gives:

    step 1 rate 0.1 loss 0.9 workers 1 improved
    step 2 rate 0.1 loss 0.5 workers 1 improved
    step 3 rate 0.1 loss 0.5 workers 1 stalled
    step 4 rate 0.1 loss 0.5 workers 1 cut
    end

A step in a cooldown that doesn't improve is `cooling`, and one before step `--window` is `warming`.

A worker leaves 3 seconds after it closes its connection. If it loses the connection, it can join again under the same name and repeat its last report, which is never counted twice. It gets `name_taken` until the server has seen the old connection end, so it should try again.

Any other reply is `error WORD`, and the server then closes the connection:

| Word | Meaning |
|-|-|
| `bad_command` | The line isn't one of those above, or is over 1,024 bytes |
| `not_joined`, `already_joined` | A connection joins once, before it reports |
| `name_taken` | Another connection has that name |
| `future_step` | The run hasn't reached that step |
| `timed_out` | The client was silent for `--timeout`, or for a minute if it hadn't joined |
| `too_many_workers`, `busy` | The step already has 10,000 workers, or there's no room for another connection |
| `out_of_memory` | The history is full, so the run takes no more steps. Each gigabyte of the machine's memory, or of `STET_MEMORY`, holds about twelve million steps |
| `stopping` | The server is shutting down |

## What's proved
These are about the task that owns the schedule, for any options, any losses and any requests.
- The rate never rises, and never goes below the floor.
- The steps before step `--window` are `warming`, and no others are. They set no best, bring no cut and don't count against the patience.
- A later step is judged by the average of its window's finite means, added from the oldest. With a window of 1, that's the step's own mean, to the last bit.
- That step improves exactly when its mean and that average are finite, and the average beats the best, if there is one, by the threshold. The average is then the best.
- The rate is multiplied by the factor, as far as the floor, exactly when `--patience` steps in a row haven't improved. The count starts after warming, and again after each cut's cooldown. So two cuts are at least the cooldown plus the patience apart.
- A step's rate depends only on the options and the mean losses of earlier steps. It's the one that the plain rule in src/plain_rule.stet gives for those.
- Once a step's rate is decided, no later report, join or departure changes it, and a request for it always gets it.
- A join that's accepted gets the rate for the step that it names, or else for the open step. One at a step that the run hasn't reached is refused as `future_step`.
- A step ends exactly when every live worker has reported it, at least one worker has, and the wait for `--workers` is over. When that wait is over is only tested.
- No step ends without the loss of a worker that's connected, or that's within its 3 seconds, unless it timed out or was dropped with its whole job. The end of a connection never ends a step.
- A worker whose connection ends, while another is connected, has exactly 3 seconds, and a join under its name isn't refused as taken or for lack of room. Once the task is told that they're up, it has left. Telling it the time, and which connections have ended or timed out, is only tested.
- When the last connected worker goes, no step ends, nobody is live, no report is kept, and no name counts toward `--workers`. No step ends while nobody is connected.
- A second report under one name changes no loss, and nor does a report for a step that has ended.
- The same reports for a step give the same mean, to the last bit, in any order.
- A join never drops another worker or changes a reported loss, and nor does a departure, except the last connected worker's. A request that's refused changes nothing itself, but its connection is then closed.
- A connected worker's report for a step that the run has reached is refused only for lack of memory. Then nobody's loss has been taken for that step, and no more steps end. Telling when memory is short is only tested.
- A step that has ended is never changed, and a page of the history holds the steps that were asked for.
- No index or number goes out of range as that task answers a request.

These are about `--data`.
- The task appends each step that has ended to the log, once and in order, and that has succeeded before it replies or wakes a waiting worker. That an append survives a crash is the promise of Stet's `server/wal`.
- A step's record reads back with the same loss and number of workers, and restoring it adds just that step to the history.
- The options and the losses are enough to give the same rate, best loss, patience used and cooldown left.

One thing is proved about a connection: any report that it passes to that task has the step and loss that were read, and the only rate that it then asks for is the next step's. That it passes on every report, under the right worker's name, is only tested.

The proofs stop there. They cover each request by itself, and say nothing of the text on the wire, or of a restart as a whole.

## What's only tested
- That a step's mean is the average of its workers' losses.
- The options: their defaults, and that they reach the schedule. Their ranges are checked when the server starts.
- The loop that hands each request to the one run, and each reply to its connection.
- The protocol: reading commands, the error words, and writing rates, the status and the history, whose numbers read back exactly. Also that the history's pages join up, which steps it calls `cooling` and which `stalled`, and the counts and names in the status.
- That a worker which disconnects leaves 3 seconds later, that one which falls silent or stops reading leaves at `--timeout`, and that waiting workers are woken.
- That workers which drop out, come back and repeat their reports are told just what a plain model says, and that what concurrent workers are told fits some order of their calls in that model.
- Shutdown, and that it ends no step by dropping workers, even those that went up to 3 seconds before it, or if the server was paused in between.
- That a restart gives the same rates and history as a run with none, and that a step which anyone was told of survives a kill, a power failure or a failing disk at any write.
- That the wait for `--workers` lasts until so many different names have joined. Also when it runs out, after a restart or once every worker has gone, and that it doesn't at step 1 or during a shutdown.
- Refusing a start for changed options, a folder that's in use, damage or lack of memory, and leaving the saved run as it was.
- That a run which was saved before `--window` existed still opens.
- The built server restoring 100,000 steps, with the smallest window and the largest, and a run that filled its memory.
- That a restarted run gets as far as one with no restart, and a higher memory limit as far as a lower one, to within 1%, for limits from 16M to 32M.
- The built server with 10,000 workers and their heartbeats, with a full history and with no room for another connection.

`stet test --scripts` runs all of those. One more check fills several saved runs with every step synced, and takes a few minutes:

    stet build
    PROGRAM=tmp/main PORT=7400 stet run slow/full_runs.stet
