# Notes

## Open questions about the spec
Each has the answer that the program gives today.
- **Must the schedule outlive the server?** The spec doesn't ask to save it, so one process is one run, and a restart begins again at step 1 with the first rate. A worker that carries on with the old run's steps is refused.
- **Is the threshold absolute or relative?** It's absolute. A step improves if its mean is below the best by at least the threshold.
- **Does a gain that's under the threshold become the best?** No. Small gains add up until together they reach the threshold, so slow, steady progress isn't taken for a plateau.
- **Which step makes the cut?** With a patience of 3, it's the third in a row without improvement. PyTorch would wait for a fourth.
- **Who is live?** A worker is live from when it joins until its connection ends or it has been silent for too long.
- **Who may connect?** The spec has no sign-in, so anyone who can reach the port may join, or read the history.

## Rules that must always hold
1. Every worker gets the same rate for a given step, whatever order their reports arrive in.
2. The rate never rises, and never goes below the floor.
3. The rate is cut when the loss hasn't improved for the patience, and only then. After a cut, there's no other until the cooldown has passed and the patience has run out again.
4. A step's rate depends only on the reports for earlier steps. Once it's been given, nothing changes it.
5. No step ends before every live worker has reported it, and nobody's loss is counted twice.
6. A worker that has gone doesn't hold up the others.
