# Notes

## Open questions
- Has a call run out of time if its driver gives up just short of the 2 s, and answers
  `:unconfirmed`? Rule 16 needs that, so for now any call counts that has no answer after more than
  1 s. The price is that a driver which is that slow to report an outage gets smaller calls too.

## What must always hold
1. Releasing my key takes down what my press set up, and nothing else.
2. An ordinary route stays up for as long as any held key holds it.
3. A step that hasn't fired when I release my key never fires, even if I press the key again. No
   release comes in the middle of a step.
4. While I hold my key, each of its steps fires once, in order, and never early.
5. Once things settle, no microphone is left open, and no audio left ducked, by a key that's up,
   whichever steps have panicked.
6. Ducking never opens a route or cuts one.
7. A step that panics never cuts or changes what any other step sets up.
8. An interrupt is heard whenever nothing outranks it. While something does, it's heard only if
   something else holds that same crosspoint up.
9. An interrupt whose key I've released never comes on later, and never keeps anyone else out.
10. Once things settle, my lamp is lit exactly when my key is busy.
11. A lamp driver that's slow, down or panics never delays or changes the audio, a step or a
    release, and never ends the run or makes it fail. A slow driver is one that waits.
12. A standing route that I've muted comes back once no held key mutes it.
13. A mute never opens a route, and changes no other crosspoint.
14. A mute lifts only the standing route. So a key that routes the commentator to air puts him on
    air, even while he's keying the producer. README.md has to warn importers of that.
15. Whatever turns a crosspoint off goes ahead of whatever opens one, within a call and across
    calls, though a refused crosspoint holds nothing up.
16. If the matrix can set one crosspoint in a call's time, every change that's still wanted and
    isn't refused gets through. The same goes for the lamps, until the run ends.
17. Sending things again never opens a route that's been released or muted since.
18. Once a driver reports a restart, each route that should be up is sent again at its present
    level, also in a run that's ending. No step runs again.
19. A panic in a protected matrix driver is logged, and counts as a call with no answer. The run
    goes on, so one such panic leaves no microphone open.
20. Clearing starts as soon as a run is canceled, whatever the panels' driver goes on waiting for.
    Nothing that it reports afterward opens a route.
21. A rehearsal's wait returns only once every step that's due has fired, even those that are
    overdue behind a slow one.

## Other rules
- A press shares a route that's already up, and the last key to let go takes it down.
- A route with no key is protected only if the layout declares it. So a release cuts a route that
  someone made by hand, if the key's macro also routes it.
- A run doesn't read the matrix. The importer resets it first.
- A step that panics counts as fired, sets up nothing, and isn't tried again in that press. All else
  goes on as if it had returned no actions. A step that runs out of memory ends the run instead.
- A step's delay counts from when the step before it fell due, so lateness doesn't add up.
- A key counts as released once the package is told. That cancels even a step that's overdue.
- Steps that fall due at the same moment fire together. Before each such moment, the panels and the
  matrix get a few turns, so a release that's waiting goes first, however far behind the steps are.
- The steps that are due at once fire at the press, so even the briefest tap runs their code.
- Pressing a key that's held, releasing one that's up, and pressing one with no macro do nothing.
- If a press ducks one crosspoint twice, the later depth replaces the earlier. A duck on a
  crosspoint that's off applies once something routes it.
- Assigning a key again replaces its macro. A layout can't change during a run, though a step's code
  can choose different actions each time.
- The matrix is sent only the latest levels. One step's changes go in one call, and a route that
  comes and goes while the matrix is busy is never sent.
- A missed change is sent again after 250 ms, or sooner with the next change. A run that's ending
  keeps trying for 4 s.
- After a call has run out of time, what's waiting goes in calls of half its size, even changes that
  the other rules put in one call. They double after an answer within 1 s, and go whole again once a
  call has had an answer for all that was waiting. No other fault splits a call.
- Those smaller calls follow each other at once while they're answered. Cuts go first, and the rest
  take turns, starting from the end of the call that ran out of time. A refused crosspoint goes to
  the back, even if it's a cut.
- A restart counts as a missed change to all that was up, and to all that was in its call. So those
  go again after 250 ms, as off if they're no longer wanted, and are in doubt until they're
  confirmed.
- If the matrix couldn't be cleared, the run fails with `:not_cleared`, whatever else went wrong.
  A step's panic is reported as `:crashed` when the run ends, unless there's another error.
- A press that's reported after a cancel fires no step. The run doesn't return until the panels'
  driver has. If Stet has to stop the driver, for spinning on canceled waits, that's `:crashed`.
- Standing routes are put up when a run starts, and left up when it ends. That puts back the muted
  ones, and one that the matrix won't confirm is reported as `:not_cleared`.
- A mute turns a standing route off from when its step fires until its key's release, however it's
  ducked. The ducks are kept, so it comes back at the deepest that's still held.
- Muting twice in one press is the same as once. Muting a crosspoint that has no standing route does
  nothing, even if a key routes it.
- A mute goes in the same call as its step's other changes, and ends in the same call as the rest of
  its key's release.
- A muted crosspoint is still up while a held key has an ordinary route there, or an interrupt that
  isn't outranked.
- An interrupt's priority is a whole number from 1 up. It's outranked while any held key, even its
  own, holds a higher one into the same destination. Equals are heard together.
- An interrupt ranks from when its step fires until its key's release, whatever the matrix has
  confirmed. An outranked key keeps its interrupt, its ducks and mutes apply, and its steps go on
  firing.
- When the winner lets go, the highest that are still held come on, and no step runs again. A
  takeover or a handback is one call to the matrix. The end of a run hands nothing back.
- Ordinary routes, standing routes and mutes have no rank. An ordinary route, or a standing one that
  isn't muted, keeps up a crosspoint whose interrupt is outranked.
- If a press interrupts on one crosspoint twice, the later priority replaces the earlier.
- A key is busy while it holds an outranked interrupt whose crosspoint is therefore off. That
  includes one on a standing route that's muted. A mute alone makes nobody busy.
- All tasks share a thread. So a lamp driver that computes or blocks holds up the show, and one that
  ignores a cancel holds up the run's end. README.md has to warn importers of that.
- Lamps start dark, and are sent only their latest states. As with the matrix, a call has 2 s, and a
  missed change is sent again after 250 ms, or sooner with the next change. A driver's panic is
  logged, and counts as a call with no answer. Slow lamps get smaller calls, as a slow matrix does.
- A run that's ending tries once, in one call of up to 2 s, to darken the lamps that may be lit. It
  does so while it clears the matrix, and doesn't report a lamp that it couldn't darken.
- The matrix's driver is protected only if the importer asks, since one that edits itself can't be.
  A panic in one that isn't leaves the matrix and the lamps as they were.
