# intercom
A Stet package that runs the macros on an intercom's panel keys. Pressing a key starts its macro,
whose steps route, duck and mute audio in a crosspoint matrix, at once or after a delay. Releasing
the key cancels the steps that haven't fired, and takes down whatever no other key still holds. An
urgent interrupt can take over an earpiece, and a busy lamp shows whoever it cuts out.

Add it to your program with `stet add PATH_TO_THIS_FOLDER crew/intercom`, and put the line
`may use Clock, tasks` below its entry in your package.stet.

## Write a layout
```stet
// studio.stet
import crew/intercom { Layout, PanelKey, after, at_once, duck, route }

pub const all_call = PanelKey { panel: "director", number: 1 }
pub const interrupt = PanelKey { panel: "producer", number: 1 }

pub fn studio() -> Layout {
  var layout = Layout.new()
  layout.keep_up("program", "presenter")  // A standing route, which needs no key.
  layout.assign(all_call, [
    at_once(() => ["cameras", "sound", "lights"].map(channel => route("director", channel))),
  ])

  layout.assign(interrupt, [
    after(200ms, () => [route("producer", "presenter")]),
    after(50ms, () => [duck("program", "presenter", 12)]),  // By 12 dB, 250 ms after the press.
  ])

  layout
}
```
A step's code runs when the step fires, so it can use your own ports, say to ask who's on air. It
can't wait or fail, and a release undoes only the actions that it returned. Keep it quick,
since no key is heard while it runs. If it panics, the step counts as fired and sets up nothing, and
all else goes on as if it had returned no actions.

The package never reads the matrix. Declare with `keep_up` each route that's up without a key, if a
macro ducks it, mutes it or also routes it.

## Rank the interrupts
An `interrupt` is a route with a priority, from 1 up. With these keys, the director takes over the
presenter's earpiece from the producer, and he comes back on when she lets go.
```stet
// gallery.stet
import crew/intercom { Layout, PanelKey, after, at_once, duck, interrupt }

pub const producer = PanelKey { panel: "producer", number: 1 }
pub const director = PanelKey { panel: "director", number: 1 }

pub fn gallery() -> Layout {
  var layout = Layout.new()
  layout.keep_up("program", "presenter")
  layout.assign(producer, [
    at_once(() => [interrupt("producer", "presenter", 1), duck("program", "presenter", 12)]),
  ])

  layout.assign(director, [after(200ms, () => [interrupt("director", "presenter", 2)])])
  layout
}
```
- An interrupt is *outranked* while any held key, even its own, has a higher one into the same
  destination. Equals are heard together. It ranks from when its step fires until its key's release.
- An outranked interrupt doesn't hold its crosspoint up. But its key keeps it, and that key's ducks,
  mutes and later steps carry on. A takeover or a handback is one call to the matrix, and runs no
  step again.
- Ordinary and standing routes have no rank. They cut nobody, and no interrupt cuts them.
- If a press interrupts on one crosspoint twice, the later priority replaces the earlier.

A key is *busy* while it holds an outranked interrupt whose crosspoint is therefore off. Its busy
lamp is lit for that long, if you [provide a driver](#light-the-busy-lamps).

## Mute a standing route
A `mute` turns a standing route off, from when its step fires until its key's release. With this
key, the commentator talks to the producer, and the viewers don't hear it.
```stet
// booth.stet
import crew/intercom { Layout, PanelKey, at_once, mute, route }

pub const talkback = PanelKey { panel: "commentator", number: 1 }

pub fn booth() -> Layout {
  var layout = Layout.new()
  layout.keep_up("commentator", "air")
  layout.assign(talkback, [
    at_once(() => [mute("commentator", "air"), route("commentator", "producer")]),
  ])

  layout
}
```
- Put the mute and the route in one step. They then reach the matrix in one call, as they do again
  at the release. If the matrix refuses the mute alone, he's on air until a retry gets through.
- Several keys may mute a route, and it comes back when the last of them lets go. Muting it twice in
  one press is the same as once.
- A muted route is off however it's ducked. It comes back at the deepest duck that's still held.
- A mute has no rank, and applies even while its key is outranked.
- **A mute takes away only the standing route.** If a held key has an ordinary route on that same
  crosspoint, or an interrupt that isn't outranked, it's still heard. So don't give any key a route
  from the commentator to air.
- Muting a crosspoint that has no standing route does nothing, and isn't an error. So a misspelled
  name leaves him on air: rehearse the key.

## Test it
The package ships a fake matrix, fake panels and fake lamps. Time is simulated.
```stet
// studio.tests
import crew/intercom { Matrix, press, rehearse, release, wait }

test "the interrupt feed ducks the program" with intercom {
  rehearse(studio, () => {
    press(interrupt)
    wait(250ms)
    expect Matrix.level("producer", "presenter") == :on
    expect Matrix.level("program", "presenter") == :ducked(12)

    release(interrupt)
    expect Matrix.level("producer", "presenter") == :off
    expect Matrix.level("program", "presenter") == :on
  })
}
```
A rehearsal has lamps too.
```stet
// gallery.tests
import crew/intercom { Lamps, Matrix, press, rehearse, wait }

test "the director cuts out the producer, whose lamp shows it" with intercom {
  rehearse(gallery, () => {
    press(producer)
    press(director)
    wait(200ms)
    expect Matrix.level("producer", "presenter") == :off
    expect Lamps.is_lit(producer) and not Lamps.is_lit(director)
  })
}
```
To try a faulty matrix, set `Matrix.is_down`, or add a crosspoint to `Matrix.refuses`. To take the
lamps down, set `Lamps.is_down`. Under `simulate`, a rehearsal can fail with any `RunError`, since
the faults include panics and cancels.

## Run it
Provide two ports, and call `intercom.run(studio)`. [demo/main.stet](demo/main.stet) is a whole
program to start from, which `stet run demo/main.stet` builds and runs. Like it, call `run`
inside `sockets.until_signal`, or Ctrl-C will leave the held keys' microphones open, and their
muted routes off.

| Port | What your provider does |
|-|-|
| `Panels.next()` | Waits for a key, and returns `:pressed(key)` or `:released(key)`, or `:closed` to end the run. If a panel drops out, it reports that panel's keys as released. |
| `Matrix.set(levels)` | Sets each crosspoint to `:off`, `:on` or `:ducked(decibels)` within 2 s, and returns `:done`, `:refused(crosspoints)` or `:unconfirmed`. A call that timed out or was canceled mustn't take effect after a later one. |

A change that the matrix misses is sent again for as long as it's still wanted. When the panels
close or the task is canceled, every key counts as released, which puts the muted routes back up. If
the matrix won't confirm that, `run` fails with `:not_cleared` and the crosspoints in doubt. If a
call to the panels breaks, it releases every key and fails with `:panels_broke`. If your driver for
the panels panics, or it or a step runs out of memory, that's logged, and it releases every key and
fails with `:crashed`.

A step's panic is logged too, but the show goes on. The run fails with `:crashed` when it does end,
unless it has another error to report. In a flood of panics, Stet's log leaves some out.

The matrix and the lamps are left as they were if the process dies, or if a panic comes from
`make_layout` or your driver for the matrix. A panic in a method that edits a shared value ends the
process, even if a step called it. A new run won't take down what an earlier one left, after those
or after `:not_cleared`, so have your driver reset the matrix before each run.

### Light the busy lamps
Provide a third port, and call `intercom.run_with_lamps(studio)` in place of `run`, as the demo
does. `run` itself never calls a lamp driver.

| Port | What your provider does |
|-|-|
| `Lamps.set(lamps)` | Sets each key's lamp to `:lit` or `:dark` within 2 s, and returns `:done`, `:refused(keys)` or `:unconfirmed`. A call that timed out or was canceled must return promptly, and mustn't take effect after a later one. |

The package takes every lamp to start dark. Like the matrix, the lamps get only their latest states,
and a change that they miss is sent again for as long as it's still wanted. A driver that's slow or
down, or that panics, doesn't delay the audio, end the run or make it fail. Its panic is logged. A
run that's ending tries once, for up to 2 s, to darken each lamp that may be lit, while it clears
the matrix.

Your driver shares a thread with the show, so it has to be slow by waiting, as on a connection. One
that computes or blocks for long holds up everything, and one that ignores a cancel holds up the
run's end. Keep what may panic out of a shared type's editing methods, where it ends the process.

## What's proved
These hold for the package's record of keys and crosspoints, whatever the keys do:
- A crosspoint is up exactly if it's standing and no held key mutes it, or a held key has an
  ordinary route there, or an interrupt that isn't outranked. An interrupt cuts no ordinary route,
  nor a standing one that isn't muted, and changes nothing in another destination.
- After a release, that goes by the other keys alone, and pressing the key again brings nothing
  back. A crosspoint that the key never touched keeps its level, unless it was off and the key had
  interrupted its destination.
- No crosspoint ever has an owner whose key is up. With every key up, only the standing routes are
  on, none is ducked, and no step is waiting.
- A step is only handed out to fire while its key is held, once, in its macro's order, and when its
  time has come. A release discards the rest, and pressing the key again doesn't bring them back.
- A duck never opens or cuts a route, and the deepest duck among the held keys applies.
- A mute turns off the standing route that it names, unless a key holds that crosspoint up. It opens
  nothing, and changes no other crosspoint. The route is back once no held key mutes it.
- The step that's found to be next is one that falls due first.
- Each crosspoint whose level changes is noted until the matrix's task takes it. If that task passes
  on all that it takes, the changes worked out for the matrix are exactly the crosspoints that it
  hasn't confirmed to be at their right level.
- The same goes for the lamps: after one confirmed update, a key's lamp is lit exactly if it's busy.

These hold for the code around that record, whatever the panels and the matrix answer:
- Assigning a key replaces its macro and no other. A press gets its own key's steps, each due its
  delay after the one before, counted from no earlier than when the press was reported.
- Each press or release that the panels report is recorded for that key alone, before they're asked
  again. Once a release is reported, no step fires ahead of it, even one that's overdue.
- No step fires before the clock has reached its time, even when the rest of a press or a moment is
  taken up after a panic. The time that's kept for that is read back as it was stored.
- A press fires no step of an earlier press. Timed steps fire one moment's worth at a time.
- Each step that's handed out is fired once, and its key comes to own just the actions that
  it returned. The compiler refuses a wait in the middle of that, so no release can come there.
- The matrix's task passes on each level that it takes, and takes them again before a retry. Each
  call to the matrix has just the levels that it lacks. A change counts as made only if the matrix
  gave a whole answer that says so. All of that holds for the lamps too.
- A run succeeds only once the matrix has confirmed that the standing routes are at full level, and
  that all else it was sent is off. `:not_cleared` lists exactly the crosspoints that it hasn't.

### Where the proofs stop
- They take the matrix and the lamps at their word. They assume that each starts with everything
  off, that nothing else changes it, and that your driver keeps its calls in order.
- They don't show that a task wakes when it should, or that a run ends. Nor do they say that the
  rest of a press or a moment does fire after a panic, or what's left on the matrix, which is only
  tested.
- The second list is proved a function at a time. That the tasks share one record, that its standing
  routes are the layout's, and that the end of a run remembers what the matrix was sent before, is
  only tested.

## What's checked at run time
A negative delay, a duck of less than 1 dB, or a priority below 1, panics. In a step, that loses all
of the step's actions. So if a step works out a depth, have it leave out a duck of 0 dB. The package
also checks that a step which fires belongs to its key's macro, and that the key is held.

## What's only tested
- That a step fires on time, and that each change then reaches the matrix. On the real clock,
  test/load.stet requires that within 20 ms, with 2,000 standing routes or 2,000 keys down, of a
  takeover that cuts out 200 or 2,000 keys, and of a step that mutes 500 routes.
- That a takeover or a handback is one call to the matrix, and that a mute begins in the same call
  as the rest of its step, and ends in the same call as the rest of its release.
- That faulty lamps leave the audio and the run's result alone, and that a run's end darkens them.
- That a step's panic changes nothing else, and loses no press or release.
- That a release which is waiting to be reported is heard before an overdue step fires. The package
  gives your drivers 8 turns for that, once the step is due, and can't see a release that they
  haven't passed on by then.
- The times: a retry after 250 ms, 2 s for a call, and 4 s to clear the matrix, however a run ends.
- That `after`, `at_once`, `route`, `duck`, `interrupt` and `mute` build what they're given, and
  that firing a step runs that step's own code.
- When a run fails with `:panels_broke` or `:crashed`.
- The fakes and the demo.

The tests compare generated layouts and key presses on two panels with a plain model, also on a slow
matrix that makes only some changes, and on erratic lamps. They simulate lost calls, outages, a
stalled machine, slow steps and several keys at once. They also compare shows whose steps panic with
the same shows without the panics.
