# Reviews

## 2027-01-07, of b661347
I found one small bug, in the fakes, and none in the scheduler.

### What I tried
- README.md's examples, from a project that added the package as README.md says.
- 473,000 generated shows with bursts of key events, ties, panicking steps, stalls and outages of
  the matrix and the lamps. Each settled on the right routes and lamps, and was cleared at its end.
- Two runs at once, empty and odd names, the largest duck and priority, and a retry that falls due
  among key events which change nothing.
- On the real clock: a step that overflows the stack, one that runs out of memory, lamps that always
  panic, and SIGINT, SIGTERM and SIGHUP to the demo while keys are held.
- Size: 100,000 routes, mutes, interrupts or steps that panic, on one key, take under a second.
  Memory stays flat over 400,000 presses. Only unlikely layouts were slow: 20,000 keys on one
  crosspoint took 13 s to go down and up, and one key that piles up interrupts a step at a time
  slows as they grow.

### Bug: a rehearsal's `wait` can return before the steps that are due have fired
- **Input.** One key has five steps, each `after(200us, …)`, and each opens a route of its own. In
  `rehearse`, press it and `wait(1ms)`.
- **Right answer.** All five routes are on. intercom.fakes says that `wait` "returns once the matrix
  and the lamps have heard of each step that fell due".
- **What it did.** Two were on, with the clock at 1 ms. A `release` then canceled the other three.
- It also happens with longer delays. Four keys fade a standing route each over a second, in `n`
  steps of `1s / n` that duck by 1 to `n` dB, for `n` of 3, 6, 12 and 30. Press them all and
  `wait(1s)`: the first route is `:ducked(2)`, and only a further `wait(0s)` makes it `:ducked(3)`.
  Steps that are overdue behind a slow one are missed too.
- So an importer's test can fail on a good layout, or pass without seeing a route open. A real run
  isn't affected.

### For the owner to decide
These are gaps that README.md or NOTES.md names. I saw each, and each could hurt a user. The worst
is first.
1. **A matrix that restarts doesn't get its routes back.** It went down for 5 s, answering
   `:unconfirmed`, and came back with everything off. Only the change that it had missed was sent
   again. An hour later, commentator to air and program to presenter were still off, and the run
   then succeeded with them off. A driver has no way to ask for every level again.
2. **The commentator can be on air while he talks to the producer,** and his lamp stays dark. That
   happens if:
   - another held key routes him to air (the open question in NOTES.md);
   - the mute is misspelled, as `mute("Commentator", "air")`, which is never reported;
   - the matrix refuses the mute alone, for as long as it does;
   - the mute's step panics, and a later step opens the route.
3. **A takeover that the matrix half refuses leaves nobody heard.** With the director's crosspoint
   refused, the producer was cut and his lamp lit. She was off for the whole minute, with hers dark.
4. **A panic in the matrix's driver leaves everything as it was.** The commentator stayed off air
   and open to the producer after his release. After `:not_cleared`, a second run put him back on
   air, but left him open to the producer, and succeeded.
5. **A release can lose to an overdue step.** With a driver that takes 12 turns to pass it on, and a
   stall of 1 s, the released key's route was sent as on, and then as off.
6. **A release cuts a route that was made by hand,** if the key's macro also routes it.

One more isn't promised to importers. A comment in mirror.stet says that a call lists a cut before
the route that takes over. After an unconfirmed call it may not: one listed commentator to air on
before commentator to producer off. That matters only to a matrix that sets them one at a time.

### What's called proved
In a scratch copy, each of these slips left every claim proved, and only tests failed. README.md now
says which parts are only tested.
- Counting changes as confirmed with no call to the matrix, during a run or at its end.
- Failing with an empty `:not_cleared`, in place of the list that was worked out.
- Firing only one key's steps of those that fall due together.
- Taking up another key's press after a step panics.
