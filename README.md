# intercom
A Stet package that runs the macros on an intercom's panel keys. Pressing a key starts its macro,
whose steps route, duck and mute audio in a crosspoint matrix, at once or after a delay. Releasing
the key cancels the steps that haven't fired, and takes down whatever no other key still holds. An
urgent interrupt can take over an earpiece, and a busy lamp shows whoever it cuts out.

Add it to your program with `stet add PATH_TO_THIS_FOLDER crew/intercom`, and put the line
`may use Clock, tasks` below its entry in your package.stet.

## Write a layout
```stet
// studio.stet
import crew/intercom { Layout, PanelKey, after, at_once, duck, route }

pub const all_call = PanelKey { panel: "director", number: 1 }
pub const interrupt = PanelKey { panel: "producer", number: 1 }

pub fn studio() -> Layout {
  var layout = Layout.new()
  layout.keep_up("program", "presenter")  // A standing route, which needs no key.
  layout.assign(all_call, [
    at_once(() => ["cameras", "sound", "lights"].map(channel => route("director", channel))),
  ])

  layout.assign(interrupt, [
    after(200ms, () => [route("producer", "presenter")]),
    after(50ms, () => [duck("program", "presenter", 12)]),  // By 12 dB, 250 ms after the press.
  ])

  layout
}
```
A step's code runs when the step fires, so it can use your own ports, say to ask who's on air. It
can't wait or fail, and a release undoes only the actions that it returned. Keep it quick,
since no key is heard while it runs. If it panics, the step counts as fired and sets up nothing, and
all else goes on as if it had returned no actions.

The package never reads the matrix. Declare with `keep_up` each route that's up without a key, if a
macro ducks it, mutes it or also routes it.

## Rank the interrupts
An `interrupt` is a route with a priority, from 1 up. With these keys, the director takes over the
presenter's earpiece from the producer, and he comes back on when she lets go.
```stet
// gallery.stet
import crew/intercom { Layout, PanelKey, after, at_once, duck, interrupt }

pub const producer = PanelKey { panel: "producer", number: 1 }
pub const director = PanelKey { panel: "director", number: 1 }

pub fn gallery() -> Layout {
  var layout = Layout.new()
  layout.keep_up("program", "presenter")
  layout.assign(producer, [
    at_once(() => [interrupt("producer", "presenter", 1), duck("program", "presenter", 12)]),
  ])

  layout.assign(director, [after(200ms, () => [interrupt("director", "presenter", 2)])])
  layout
}
```
- An interrupt is *outranked* while any held key, even its own, has a higher one into the same
  destination. Equals are heard together. It ranks from when its step fires until its key's release.
- An outranked interrupt doesn't hold its crosspoint up. But its key keeps it, and that key's ducks,
  mutes and later steps carry on. A takeover or a handback is one call to the matrix, and runs no
  step again.
- Ordinary and standing routes have no rank. They cut nobody, and no interrupt cuts them.
- If a press interrupts on one crosspoint twice, the later priority replaces the earlier.

A key is *busy* while it holds an outranked interrupt whose crosspoint is therefore off. Its busy
lamp is lit for that long, if you [provide a driver](#light-the-busy-lamps).

## Mute a standing route
A `mute` turns a standing route off, from when its step fires until its key's release. With this
key, the commentator talks to the producer, and the viewers don't hear it.
```stet
// booth.stet
import crew/intercom { Layout, PanelKey, at_once, mute, route }

pub const talkback = PanelKey { panel: "commentator", number: 1 }

pub fn booth() -> Layout {
  var layout = Layout.new()
  layout.keep_up("commentator", "air")
  layout.assign(talkback, [
    at_once(() => [mute("commentator", "air"), route("commentator", "producer")]),
  ])

  layout
}
```
- Put the mute and the route in one step. They then reach the matrix in one call, with the cut
  first, as they do again at the release. If the matrix refuses the mute alone, he's on air until a
  retry gets through.
- Several keys may mute a route, and it comes back when the last of them lets go. Muting it twice in
  one press is the same as once.
- A muted route is off however it's ducked. It comes back at the deepest duck that's still held.
- A mute has no rank, and applies even while its key is outranked.
- **A mute takes away only the standing route.** If a held key has an ordinary route on that same
  crosspoint, or an interrupt that isn't outranked, it's still heard. So don't give any key a route
  from the commentator to air.
- Muting a crosspoint that has no standing route does nothing, and isn't an error. So a misspelled
  name leaves him on air: rehearse the key.

## Test it
The package ships a fake matrix, fake panels and fake lamps. Time is simulated.
```stet
// studio.tests
import crew/intercom { Matrix, press, rehearse, release, wait }

test "the interrupt feed ducks the program" with intercom {
  rehearse(studio, () => {
    press(interrupt)
    wait(250ms)
    expect Matrix.level("producer", "presenter") == :on
    expect Matrix.level("program", "presenter") == :ducked(12)

    release(interrupt)
    expect Matrix.level("producer", "presenter") == :off
    expect Matrix.level("program", "presenter") == :on
  })
}
```
A rehearsal has lamps too.
```stet
// gallery.tests
import crew/intercom { Lamps, Matrix, press, rehearse, wait }

test "the director cuts out the producer, whose lamp shows it" with intercom {
  rehearse(gallery, () => {
    press(producer)
    press(director)
    wait(200ms)
    expect Matrix.level("producer", "presenter") == :off
    expect Lamps.is_lit(producer) and not Lamps.is_lit(director)
  })
}
```
A `wait` returns once every step that's due has fired. Each one rounds up to whole milliseconds, so
thirty waits of `1s / 30` take 1.02 s.

To try a faulty matrix, set `Matrix.is_down`, add a crosspoint to `Matrix.refuses`, or call
`Matrix.restart()`. To take the lamps down, set `Lamps.is_down`. Under `simulate`, a rehearsal can
fail with any `RunError`, since the faults include panics and cancels.

## Run it
Provide two ports, and call `intercom.run(studio)`. [demo/main.stet](demo/main.stet) is a whole
program to start from, which `stet run demo/main.stet` builds and runs. Like it, call `run`
inside `sockets.until_signal`, or Ctrl-C will leave the held keys' microphones open, and their
muted routes off.

| Port | What your provider does |
|-|-|
| `Panels.next()` | Waits for a key, and returns `:pressed(key)` or `:released(key)`, or `:closed` to end the run. If a panel drops out, it reports that panel's keys as released. |
| `Matrix.set(levels)` | Sets each crosspoint to `:off`, `:on` or `:ducked(decibels)` within 2 s, together or else in the order given. It returns `:done`, `:refused(crosspoints)`, `:unconfirmed` or `:restarted`. A call that timed out or was canceled mustn't take effect after a later one. |

A change that the matrix misses is sent again for as long as it's still wanted. When the panels
close or the task is canceled, every key counts as released, which puts the muted routes back up. If
the matrix won't confirm that, `run` fails with `:not_cleared` and the crosspoints in doubt. If a
call to the panels breaks, it releases every key and fails with `:panels_broke`. If your driver for
the panels panics, or it or a step runs out of memory, that's logged, and it releases every key and
fails with `:crashed`.

Clearing starts at the cancel, and has 4 s, even if your driver for the panels goes on waiting.
Nothing that it reports afterward opens a route, but `run` doesn't return until it has. If it keeps
retrying its canceled waits, Stet stops it after 5 s, which counts as a panic. The matrix gets
one call at a time, so its own driver does hold up the clearing if it ignores a cancel.

A step's panic is logged too, but the show goes on. The run fails with `:crashed` when it does end,
unless it has another error to report. In a flood of panics, Stet's log leaves some out.

The matrix and the lamps are left as they were if the process dies, or if a panic comes from
`make_layout` or from a driver for the matrix that isn't protected. A panic in a method that edits a
shared value ends the process, even if a step called it. A new run won't take down what an earlier
one left, after those or after `:not_cleared`, so have your driver reset the matrix before each run.

### Protect the show from the matrix's driver
Provide `ProtectedMatrix` after your driver, as the demo does.
```text
with Matrix = MyDriver {}, Matrix = intercom.ProtectedMatrix {} { intercom.run(studio) }
```
A panic in the driver is then logged, and counts as a call with no answer, and the show goes on. Any
driver can have this unless it edits itself (`fn set(edit self, …)`), which won't compile here. A
`shared type` that edits itself does compile, but a panic in that method still ends the process. So
keep such a driver's state behind a shared port of its own, and keep what may panic out of that.

### If the matrix is slow
Once a call has run out of time, what's waiting goes in smaller calls, until the matrix has caught
up. So every change gets through, if the matrix can set one crosspoint in 2 s and doesn't refuse it.
That's the only time that changes which belong together are split. Whatever turns a crosspoint off
goes ahead of whatever opens one, within a call and across calls, though a refused crosspoint holds
nothing up.

A call has run out of time if it ends with no answer after more than 1 s. If your driver has a
shorter limit of its own, have it return `:timed_out`. A run that's ending still has only 4 s, so it
can fail with `:not_cleared` if there's more to change than one call has time for.

### If the matrix restarts
Have your driver answer one call with `:restarted`, whether or not it made that call's changes. Each
route that should be up is then sent again at its present level, even in a run that's ending, and no
step runs again.

**A restart is noticed only at the next call,** and the package calls only when something has to
change. Until then the routes stay off, and a run that ends with nothing to change still succeeds.

### Light the busy lamps
Provide a third port, and call `intercom.run_with_lamps(studio)` in place of `run`, as the demo
does. `run` itself never calls a lamp driver.

| Port | What your provider does |
|-|-|
| `Lamps.set(lamps)` | Sets each key's lamp to `:lit` or `:dark` within 2 s, and returns `:done`, `:refused(keys)` or `:unconfirmed`. A call that timed out or was canceled must return promptly, and mustn't take effect after a later one. |

The package takes every lamp to start dark. Like the matrix, the lamps get only their latest states,
and a change that they miss is sent again for as long as it's still wanted, in smaller calls if
they're slow. A driver that's slow or down, or that panics, doesn't delay the audio, end the run or
make it fail. Its panic is logged. A run that's ending tries once, for up to 2 s, to darken each
lamp that may be lit, while it clears the matrix.

Your driver shares a thread with the show, so it has to be slow by waiting, as on a connection. One
that computes or blocks for long holds up everything, and one that ignores a cancel holds up the
run's end. Keep what may panic out of a shared type's editing methods, where it ends the process.

## What's proved
The package keeps a record of the held keys, and of the level that each crosspoint should have.
These hold for that record, whatever the keys do:
- A crosspoint is up exactly if it has a standing route that no held key mutes, a held key's
  ordinary route, or an interrupt that isn't outranked.
- A release takes away all that its key set up, and nothing of another key's. It changes no other
  crosspoint, except to bring on the interrupts that it outranked.
- No crosspoint ever has an owner whose key is up. With every key up, just the standing routes are
  on, none is ducked, and no step is waiting.
- A step can fire only while its key is held, once, in its macro's order, and when its time has
  come. A release discards the rest. Pressing the key again brings back nothing of the last press.
- Of the steps that are waiting, the earliest is next.
- An interrupt cuts no ordinary route, nor a standing one that isn't muted. It changes nothing in
  another destination.
- A duck never opens or cuts a route, and the deepest duck among the held keys applies.
- A mute turns off the standing route that it names, unless a key holds that crosspoint up. It opens
  nothing, and changes no other crosspoint. The route is back once no held key mutes it.
- No change is overlooked. Whatever was missed before, the matrix is at the record's levels once it
  has confirmed the changes that are waiting. Likewise, just the busy keys' lamps are then lit.

These hold for the code that runs the show, whatever your drivers answer:
- Assigning a key replaces its macro and no other. A press gets its own key's steps, each due its
  delay after the one before. The first counts from no earlier than when the press was reported.
- Each press or release is recorded, for that key alone, before the panels are asked for the next.
  Once a release is reported, no step fires ahead of it, even one that's overdue.
- No step fires early, even after a panic.
- When a step fires, its key comes to own just the actions that it returned. No release can come in
  the middle of that.
- Each call to the matrix or the lamps has only changes that they haven't confirmed, and has all of
  those unless calls are being split. A retry during the show has the latest ones. A call's changes
  count as made only if its answer says so.
- No call to the matrix lists a route that it may open ahead of one that it cuts. Nor does it open
  one while a cut is left for a later call, unless that crosspoint is noted as refused.
- Once a driver reports a restart, no route counts as up until it's confirmed again, and the levels
  that are wanted stay as they were.
- A run succeeds only if, by its notes of what the matrix has confirmed, the standing routes are at
  full level and all else is off.

### Where the proofs stop
- **They take your drivers at their word.** They assume that the matrix and the lamps start with
  everything off, that calls take effect in order, and that nothing else changes them, except for a
  restart that's reported.
- **They don't show that anything happens in time, or at all:** that a step fires, that a call is
  made, or that a run ends. That's only tested.
- **The second list is proved a function at a time,** and how those fit together is only tested.
  That includes that they share one record, with your layout's standing routes, and that nothing but
  a driver's answer ever counts as confirming a change. So it's only tested that a run which
  succeeds has really cleared the matrix, and that `:not_cleared` lists the right crosspoints.

## What's checked at run time
A negative delay, a duck of less than 1 dB, or a priority below 1, panics. In a step, that loses all
of the step's actions. So if a step works out a depth, have it leave out a duck of 0 dB. The package
also checks that a step which fires belongs to its key's macro, and that the key is held.

## What's only tested
- That a step fires on time, and that each change then reaches the matrix. On the real clock,
  test/load.stet requires that within 20 ms, with 2,000 standing routes or 2,000 keys down, of a
  takeover that cuts out 200 or 2,000 keys, and of a step that mutes 500 routes.
- That changes which belong together reach the matrix in one call: those of one step, of steps that
  fall due together, of a release, and of a takeover or a handback. That includes their mutes.
- That every change gets through to a slow matrix or slow lamps, that calls are split only after one
  has run out of time, and that they then go whole again.
- That a protected driver's panic costs only its call.
- That a cancel clears the matrix without waiting for the panels' driver, and that nothing which it
  reports afterward opens a route. test/stopping.stet tries the clearing on the real clock.
- That faulty lamps leave the audio and the run's result alone, and that a run's end darkens them.
- That a step's panic changes nothing else: the other steps still fire, and no press or release is
  lost.
- That a release which is waiting to be reported is heard before an overdue step fires. The package
  gives your drivers 8 turns for that, once the step is due, and can't see a release that they
  haven't passed on by then.
- The times: a retry after 250 ms, 2 s for a call, and 4 s to clear the matrix, however a run ends.
- That `after`, `at_once`, `route`, `duck`, `interrupt` and `mute` build what they're given, and
  that firing a step runs that step's own code.
- When a run fails with `:panels_broke` or `:crashed`.
- The fakes and the demo.

The tests compare generated layouts and key presses on two panels with a plain model, also on a slow
matrix that makes only some changes, restarts or panics, and on erratic lamps. They play generated
shows on matrices that take up to 1.9 s for each crosspoint. They simulate lost calls, outages, a
stalled machine, slow steps and several keys at once. They also compare shows whose steps panic with
the same shows without the panics.
