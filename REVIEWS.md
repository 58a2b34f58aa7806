# Reviews

## 2027-01-07, of b661347
I found one small bug, in the fakes, and none in the scheduler.

### What I tried
- README.md's examples, from a project that added the package as README.md says.
- 473,000 generated shows with bursts of key events, ties, panicking steps, stalls and outages of
  the matrix and the lamps. Each settled on the right routes and lamps, and was cleared at its end.
- Two runs at once, empty and odd names, the largest duck and priority, and a retry that falls due
  among key events which change nothing.
- On the real clock: a step that overflows the stack, one that runs out of memory, lamps that always
  panic, and SIGINT, SIGTERM and SIGHUP to the demo while keys are held.
- Size: 100,000 routes, mutes, interrupts or steps that panic, on one key, take under a second.
  Memory stays flat over 400,000 presses. Only unlikely layouts were slow: 20,000 keys on one
  crosspoint took 13 s to go down and up, and one key that piles up interrupts a step at a time
  slows as they grow.

### Bug: a rehearsal's `wait` can return before the steps that are due have fired
- **Input.** One key has five steps, each `after(200us, …)`, and each opens a route of its own. In
  `rehearse`, press it and `wait(1ms)`.
- **Right answer.** All five routes are on. intercom.fakes says that `wait` "returns once the matrix
  and the lamps have heard of each step that fell due".
- **What it did.** Two were on, with the clock at 1 ms. A `release` then canceled the other three.
- It also happens with longer delays. Four keys fade a standing route each over a second, in `n`
  steps of `1s / n` that duck by 1 to `n` dB, for `n` of 3, 6, 12 and 30. Press them all and
  `wait(1s)`: the first route is `:ducked(2)`, and only a further `wait(0s)` makes it `:ducked(3)`.
  Steps that are overdue behind a slow one are missed too.
- So an importer's test can fail on a good layout, or pass without seeing a route open. A real run
  isn't affected.

### For the owner to decide
These are gaps that README.md or NOTES.md names. I saw each, and each could hurt a user. The worst
is first.
1. **A matrix that restarts doesn't get its routes back.** It went down for 5 s, answering
   `:unconfirmed`, and came back with everything off. Only the change that it had missed was sent
   again. An hour later, commentator to air and program to presenter were still off, and the run
   then succeeded with them off. A driver has no way to ask for every level again.
2. **The commentator can be on air while he talks to the producer,** and his lamp stays dark. That
   happens if:
   - another held key routes him to air (the open question in NOTES.md);
   - the mute is misspelled, as `mute("Commentator", "air")`, which is never reported;
   - the matrix refuses the mute alone, for as long as it does;
   - the mute's step panics, and a later step opens the route.
3. **A takeover that the matrix half refuses leaves nobody heard.** With the director's crosspoint
   refused, the producer was cut and his lamp lit. She was off for the whole minute, with hers dark.
4. **A panic in the matrix's driver leaves everything as it was.** The commentator stayed off air
   and open to the producer after his release. After `:not_cleared`, a second run put him back on
   air, but left him open to the producer, and succeeded.
5. **A release can lose to an overdue step.** With a driver that takes 12 turns to pass it on, and a
   stall of 1 s, the released key's route was sent as on, and then as off.
6. **A release cuts a route that was made by hand,** if the key's macro also routes it.

One more isn't promised to importers. A comment in mirror.stet says that a call lists a cut before
the route that takes over. After an unconfirmed call it may not: one listed commentator to air on
before commentator to producer off. That matters only to a matrix that sets them one at a time.

### What's called proved
In a scratch copy, each of these slips left every claim proved, and only tests failed. README.md now
says which parts are only tested.
- Counting changes as confirmed with no call to the matrix, during a run or at its end.
- Failing with an empty `:not_cleared`, in place of the list that was worked out.
- Firing only one key's steps of those that fall due together.
- Taking up another key's press after a step panics.

## 2027-01-07, a second review, of 0d8eac8
The code is the same as above, so those findings stand. This review looked mostly at real drivers on
the real clock. I found one bug, which needs a slow matrix.

### What I tried
- A built program that imports the package, with its panels and its matrix on TCP connections. The
  panels were read both directly and through a queue.
- 254 generated shows on that program, with panicking steps and outages, ended by a close or by
  SIGTERM. Each matched a separate model, in its routes and its lamps, and was cleared at its end.
- A release that waits in the socket behind slow steps, or while the process is suspended. It always
  went ahead of the overdue step. A key that chatters a million times in a second didn't delay
  another key's step.
- SIGTERM while the matrix is being cleared, a key that's down before the run starts, and a delay of
  `forever`.
- 200,000 each of presses that panic, takeovers, and routes with new names. Memory stayed near 3 MB.
- Rehearsals with steps that use the importer's own port, steps that two keys share, 5,000 presses,
  and a day's outage. Also `stet release`, and `stet prove deps` in the importer. All passed.

### Bug: one change too large for a slow matrix jams the run for good, with microphones open
- **Input.** The matrix is healthy, and takes 50 ms for each crosspoint. Its driver sets them in the
  order given, and returns `:unconfirmed` if its time runs out. The director's key routes her to 25
  beltpacks at once, and to 25 more after 2 s, so each of those calls succeeds. She lets go at 4 s.
- **Right answer.** All 50 routes are off within a few seconds, and the other keys go on working. By
  SPEC.md a release removes its press's routes, and by rule 5 no microphone is left open.
- **What it did.** A minute later she was still open to the last 10 beltpacks. The commentator's key
  then took him off air, but never opened his route to the producer. Nothing was logged until the
  panels closed, when the run failed with `:not_cleared`, and left those 10 open.
- No key has to be large. In rehearsals with that matrix, a key pressed afterward was still unheard
  an hour later, both with 50 standing routes, and after an outage in which 45 one-route keys were
  tapped.
- With a driver that sends each call whole, in order on one connection, her routes did go off. But
  the matrix then fell steadily further behind. Two minutes on, the commentator's mute took 18 s.
- README.md does ask a driver to answer within 2 s, but the package chooses how much is in a call. A
  driver that watches the clock, and returns the rest as `:refused`, got all 50 off. Nothing tells
  importers that they need to do that.

### For the owner to decide
I saw each of these. The worst is first.
1. **A panels' driver that ignores a cancel keeps the matrix from being cleared.** Mine tried its
   read again every second, whatever the error. After SIGTERM, the healthy matrix was sent nothing,
   and 5 s later the program ended with `:not_cleared`. The commentator was left off air and open to
   the producer. README.md asks only the lamps' driver to return promptly.
2. **A step that panics in a shared value's editing method ends the process,** as README.md says. An
   overflowing counter on one key left the commentator, on another, off air and open to the
   producer.
3. **A lamp driver that blocks holds up the takeover itself.** With one that computes for 1 s, the
   matrix was called only after it, and a mute pressed meanwhile waited too. README.md warns of such
   drivers, but tests/lamps.tests has "a takeover reaches the matrix first, even if the lamps'
   driver blocks every task". That isn't so on the real clock, and the test can't show it, since
   `Machine.stall` in a lamp driver doesn't move the simulated one.
4. **A lamp that a run couldn't darken stays lit in the next run.** The first run succeeded. In the
   second, the producer was heard for an hour with his busy lamp lit. README.md says that lamps are
   taken to start dark, but tells importers to reset only the matrix.
5. **A rehearsal's `wait` rounds up to a whole millisecond.** About thirty waits that added up to 1
   s moved the clock by 1.02 s, so a step that was due at 1,010 ms had already fired.
