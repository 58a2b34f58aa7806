# Notes

## What must always hold
1. Releasing my key takes down what my press set up, and nothing else. An ordinary route stays up
   for as long as any held key holds it.
2. While I hold my key, each of its steps fires once, in order, and never early. One that hasn't
   fired when I release the key never fires, even if I press it again. No release comes in the
   middle of a step.
3. Once things settle, no microphone is left open, and no audio left ducked, by a key that's up,
   whichever steps have panicked.
4. A step that panics never cuts or changes what any other step sets up.
5. Ducking never opens a route or cuts one.
6. An interrupt is heard whenever nothing outranks it. While something does, it's heard only if
   something else holds that same crosspoint up. Once I've released its key, it never comes on, and
   never keeps anyone else out.
7. A mute lifts only the standing route that it names, which comes back once no held key mutes it.
   It never opens a route, and changes no other crosspoint. So a held key's ordinary route there, or
   an interrupt that isn't outranked, puts the commentator on air even while he's keying the
   producer. README.md has to warn importers of that.
8. Once things settle, my lamp is lit exactly when my key is busy.
9. A lamp driver that's slow, down or panics never delays or changes the audio, a step or a release,
   and never ends the run or makes it fail. A slow driver is one that waits. README.md has to warn
   importers of one that computes, blocks or ignores a cancel.
10. Whatever turns a crosspoint off goes ahead of whatever opens one, within a call and across
    calls, though a refused crosspoint holds nothing up.
11. If the matrix can set one crosspoint in a call's time, every change that's still wanted and
    isn't refused gets through. The same goes for the lamps, until the run ends.
12. Sending things again never opens a route that's been released or muted since.
13. Once a driver reports a restart, each route that should be up is sent again at its present
    level, also in a run that's ending. No step runs again.
14. A panic in a protected matrix driver is logged, and counts as a call with no answer. The run
    goes on, so one such panic leaves no microphone open.
15. Clearing starts as soon as a run is canceled, whatever the panels' driver goes on waiting for.
    Nothing that it reports afterward fires a step or opens a route.
16. A rehearsal's wait returns only once every step that's due has fired, even those that are
    overdue behind a slow one.

## Other rules
### Keys and steps
- Pressing a key that's held, releasing one that's up, and pressing one with no macro do nothing.
- The steps that are due at once fire at the press, so even the briefest tap runs their code.
- A step's delay counts from when the step before it fell due, so lateness doesn't add up.
- However far behind the steps are, the matrix gets a few turns before each moment's steps fire.
- A layout can't change during a run, though a step's code can choose different actions each time.
- If a press ducks one crosspoint twice, the later depth replaces the earlier. A duck on a
  crosspoint that's off applies once something routes it.
- An interrupt ranks whatever the matrix has confirmed. The end of a run hands nothing back.
- An outranked interrupt on a standing route that's muted makes its key busy. A mute alone makes
  nobody busy.

### Calls to the matrix and the lamps
- A change that comes and goes while a device is busy is never sent.
- A missed change doesn't wait for its retry if there's a new change to send.
- A call that's canceled hasn't run out of time, and nor has one that reports a restart within its
  2 s. One that's slow to report an outage has, since it ends with no answer after more than 1 s.
- After a call has run out of time, what's waiting goes in calls of half its size. They double after
  an answer within 1 s, and go whole again once a call has had an answer for all that was waiting.
- Those smaller calls follow each other at once while they're answered. Cuts go first, and the rest
  take turns, starting from the end of the call that ran out of time. A refused crosspoint goes to
  the back, even if it's a cut.
- A restart counts as a missed change to all that was up, and to all that was in its call. So those
  go again after 250 ms, as off if they're no longer wanted, and are in doubt until they're
  confirmed.
- A run that's ending darkens its lamps in one call, however small the calls before it were.
