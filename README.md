# intercom
This Stet package runs the macros on an intercom's panel keys. An intercom's audio goes through a
matrix, in which each *crosspoint* can send one source to one destination. Pressing a key starts its
macro, whose steps route, duck and mute that audio, at once or after a delay. Releasing the key
cancels the steps that haven't fired, and takes down whatever no other key still holds. An urgent
interrupt can take over an earpiece, and a busy lamp shows whoever it cuts out.

You write a layout of keys, and drivers for your panels and your matrix, and the package does the
rest. Its rules about who is heard are [proved](#whats-proved), and its timing is
[only tested](#whats-only-tested).

## Run it
Make a program with `stet new DIR tool empty`. In its folder, add this package with
`stet add PATH_TO_THIS_FOLDER crew/intercom`, and put the line `may use Clock, tasks` below the
package's entry in package.stet. Then save this as src/main.stet.
```stet
// src/main.stet
import queue
import sockets
import tasks
import crew/intercom { Crosspoint, Layout, Level, Matrix, PanelKey, Panels, ProtectedMatrix }
import crew/intercom { after, duck, route }

const talk = PanelKey { panel: "producer", number: 1 }

fn show() -> Layout {
  var layout = Layout.new()
  layout.keep_up("program", "presenter")  // A standing route, which needs no key.
  layout.assign(talk, [
    after(200ms, () => [route("producer", "presenter")]),
    after(50ms, () => [duck("program", "presenter", 12)]),
  ])

  layout
}

// The panels' driver reads key events from a queue, which any of your tasks can add to.
shared port Inbox = queue.Queue<Panels.next> { handle }

fn inbox(take request: queue.Request<Panels.next>) -> queue.Response<Panels.next> {
  Inbox.handle(request)
}

type QueuedPanels {}

QueuedPanels is Panels {
  fn next(self) -> Panels.next {
    :ok(event) = queue.pop(inbox) else return :closed
    event
  }
}

// A real driver for the matrix would send these levels to the hardware.
type PrintingMatrix {}

PrintingMatrix is Matrix {
  fn set(self, levels: Map<Crosspoint, Level>) -> Matrix.set {
    for path, level in levels {
      Console.print("{path.source} to {path.destination}: {level}")
    }

    :done
  }
}

fn work_the_key() {
  events: List<Panels.next> = [:pressed(talk), :released(talk), :closed]
  for event in events {
    if tasks.sleep(500ms) is :woke { _ = queue.put(inbox, event) }
  }
}

fn run_show() {
  with Inbox = queue.Queue<Panels.next>.new(64), Panels = QueuedPanels {} {
    with Matrix = PrintingMatrix {}, Matrix = ProtectedMatrix {} {
      _ = tasks.all(() => intercom.run(show), work_the_key)
    }
  }
}

fn main() {
  (_, received) = sockets.until_signal([:int, :term, :hup], 5s, run_show)
  if received is some(signal) { Signals.exit_with_signal(signal) }
}
```
`stet run src/main.stet` prints these lines, as the producer holds his key for half a second and
lets go.
```text
program to presenter: on
producer to presenter: on
program to presenter: ducked(12)
program to presenter: on
producer to presenter: off
```
[demo/main.stet](demo/main.stet) is a longer show, with interrupts, mutes and lamps. To play it, run
`stet run demo/main.stet` in this package's folder.

Do these two things in every program:
- **Call `run` inside `sockets.until_signal`,** or Ctrl-C will leave the held keys' microphones
  open, and their muted routes off.
- **Have your drivers reset the matrix and the lamps before each run.** A run takes every crosspoint
  to start off, and every lamp dark. It won't take down a route, or darken a lamp, that an earlier
  run left.

## How a run ends
A run puts up the standing routes, and goes on until the panels close or its task is canceled. Every
key then counts as released, and the run has 4 s to clear the matrix. That leaves just the standing
routes up, including any that were muted.

A run can fail in three ways. It tries to clear the matrix in each of them.

| Error | When `run` fails with it |
|-|-|
| `:not_cleared(crosspoints)` | The matrix didn't confirm these crosspoints in the 4 s, so they may still be open or muted. This is reported whatever else went wrong. |
| `:panels_broke` | A call to the panels broke, so a release may have been missed. The run ends at once. |
| `:crashed` | Your driver for the panels panicked, or it or a step ran out of memory. That's logged, and the run ends at once. |

A step's panic is logged too, but the show goes on. The run fails with `:crashed` when it does end,
unless it has another error to report. In a flood of panics, Stet's log leaves some out.

**Nothing is cleared** if the process dies, or if a panic comes from the function that makes your
layout, or from a driver for the matrix that isn't
[protected](#protect-the-show-from-the-matrixs-driver). The matrix and the lamps are then left as
they were. A panic in a method that edits a shared value ends the process, even if a step called it.

## Write a layout
A layout gives each key a macro, which is a list of steps, and names the routes that need no key.
```stet
// studio.stet
import crew/intercom { Layout, PanelKey, after, at_once, duck, route }

pub const all_call = PanelKey { panel: "director", number: 1 }
pub const feed = PanelKey { panel: "producer", number: 1 }

pub fn studio() -> Layout {
  var layout = Layout.new()
  layout.keep_up("program", "presenter")  // A standing route, which needs no key.
  layout.assign(all_call, [
    at_once(() => ["cameras", "sound", "lights"].map(channel => route("director", channel))),
  ])

  layout.assign(feed, [
    after(200ms, () => [route("producer", "presenter")]),
    after(50ms, () => [duck("program", "presenter", 12)]),  // By 12 dB, 250 ms after the press.
  ])

  layout
}
```
A step's code runs when the step fires, so it can use your own ports, say to ask who's on air. It
can't wait or fail, and a release undoes only the actions that it returned. Keep it quick,
since no key is heard while it runs. If it panics, the step counts as fired and sets up nothing, and
all else goes on as if it had returned no actions.

The package never reads the matrix. Declare with `keep_up` each route that's up without a key, if a
macro ducks it, mutes it or also routes it. Otherwise a release cuts a route that someone made by
hand, if that key's macro routes it too.

A negative delay, a duck of less than 1 dB, or a priority below 1, panics. In a step, that loses all
of the step's actions. So if a step works out a depth, have it leave out a duck of 0 dB.

## Rank the interrupts
An `interrupt` is a route with a priority, from 1 up. With these keys, the director takes over the
presenter's earpiece from the producer, and he comes back on when she lets go.
```stet
// gallery.stet
import crew/intercom { Layout, PanelKey, after, at_once, duck, interrupt }

pub const producer = PanelKey { panel: "producer", number: 1 }
pub const director = PanelKey { panel: "director", number: 1 }

pub fn gallery() -> Layout {
  var layout = Layout.new()
  layout.keep_up("program", "presenter")
  layout.assign(producer, [
    at_once(() => [interrupt("producer", "presenter", 1), duck("program", "presenter", 12)]),
  ])

  layout.assign(director, [after(200ms, () => [interrupt("director", "presenter", 2)])])
  layout
}
```
- An interrupt is *outranked* while any held key, even its own, has a higher one into the same
  destination. Equals are heard together. It ranks from when its step fires until its key's release.
- An outranked interrupt doesn't hold its crosspoint up. But its key keeps it, and that key's ducks,
  mutes and later steps carry on. A takeover or a handback is one call to the matrix, and runs no
  step again.
- Ordinary and standing routes have no rank. They cut nobody, and no interrupt cuts them.
- If a press interrupts on one crosspoint twice, the later priority replaces the earlier.

A key is *busy* while it holds an outranked interrupt whose crosspoint is therefore off. Its busy
lamp is lit for that long, if you [provide a driver](#light-the-busy-lamps).

## Mute a standing route
A `mute` turns a standing route off, from when its step fires until its key's release. With this
key, the commentator talks to the producer, and the viewers don't hear it.
```stet
// booth.stet
import crew/intercom { Layout, PanelKey, at_once, mute, route }

pub const talkback = PanelKey { panel: "commentator", number: 1 }

pub fn booth() -> Layout {
  var layout = Layout.new()
  layout.keep_up("commentator", "air")
  layout.assign(talkback, [
    at_once(() => [mute("commentator", "air"), route("commentator", "producer")]),
  ])

  layout
}
```
- Put the mute and the route in one step. They then reach the matrix in one call, with the cut
  first, as they do again at the release. If the matrix refuses the mute alone, he's on air until a
  retry gets through.
- Several keys may mute a route, and it comes back when the last of them lets go. Muting it twice in
  one press is the same as once.
- A muted route is off however it's ducked. It comes back at the deepest duck that's still held.
- A mute has no rank, and applies even while its key is outranked.
- **A mute takes away only the standing route.** If a held key has an ordinary route on that same
  crosspoint, or an interrupt that isn't outranked, it's still heard. So don't give any key a route
  from the commentator to air.
- Muting a crosspoint that has no standing route does nothing, and isn't an error. So a misspelled
  name leaves him on air: rehearse the key.

## Test your layout
The package ships a fake matrix, fake panels and fake lamps. Time is simulated.
```stet
// studio.tests
import crew/intercom { Matrix, press, rehearse, release, wait }

test "the interrupt feed ducks the program" with intercom {
  rehearse(studio, () => {
    press(feed)
    wait(250ms)
    expect Matrix.level("producer", "presenter") == :on
    expect Matrix.level("program", "presenter") == :ducked(12)

    release(feed)
    expect Matrix.level("producer", "presenter") == :off
    expect Matrix.level("program", "presenter") == :on
  })
}
```
A rehearsal has lamps too.
```stet
// gallery.tests
import crew/intercom { Lamps, Matrix, press, rehearse, wait }

test "the director cuts out the producer, whose lamp shows it" with intercom {
  rehearse(gallery, () => {
    press(producer)
    press(director)
    wait(200ms)
    expect Matrix.level("producer", "presenter") == :off
    expect Lamps.is_lit(producer) and not Lamps.is_lit(director)
  })
}
```
A `wait` returns once every step that's due has fired. Each one rounds up to whole milliseconds, so
thirty waits of `1s / 30` take 1.02 s.

To try a faulty matrix, set `Matrix.is_down`, add a crosspoint to `Matrix.refuses`, or call
`Matrix.restart()`. To take the lamps down, set `Lamps.is_down`. Under `simulate`, a rehearsal can
fail with any `RunError`, since the faults include panics and cancels.

## Write the drivers
`intercom.run` needs you to provide two ports.

`Panels.next()` waits for a key, and returns `:pressed(key)` or `:released(key)`, or `:closed` to
end the run. If a panel drops out, it reports that panel's keys as released.

`Matrix.set(levels)` sets each crosspoint to `:off`, `:on` or `:ducked(decibels)` within 2 s,
together or else in the order given. It returns `:done`, `:refused(crosspoints)`, `:unconfirmed` or
`:restarted`. A call that timed out or was canceled mustn't take effect after a later one. The
matrix gets only the latest levels, and a change that it misses is sent again after 250 ms, for as
long as it's still wanted.

### If a driver ignores a cancel
Clearing starts at the cancel, even if your driver for the panels goes on waiting. Nothing that it
reports afterward opens a route, but `run` doesn't return until it has. If it keeps retrying its
canceled waits, Stet stops it after 5 s, which counts as a panic. The matrix gets one call at a
time, so its own driver does hold up the clearing if it ignores a cancel.

### Protect the show from the matrix's driver
Provide `ProtectedMatrix` after your driver, as the first program does.
```text
with Matrix = MyDriver {}, Matrix = intercom.ProtectedMatrix {} { intercom.run(studio) }
```
A panic in the driver is then logged, and counts as a call with no answer, and the show goes on. Any
driver can have this unless it edits itself (`fn set(edit self, …)`), which won't compile here. A
`shared type` that edits itself does compile, but a panic in that method still ends the process. So
keep such a driver's state behind a shared port of its own, and keep what may panic out of that.

### If the matrix is slow
Once a call has run out of time, what's waiting goes in smaller calls, until the matrix has caught
up. So every change gets through, if the matrix can set one crosspoint in 2 s and doesn't refuse it.
That's the only time that changes which belong together are split. Whatever turns a crosspoint off
goes ahead of whatever opens one, within a call and across calls, though a refused crosspoint holds
nothing up.

A call has run out of time if it ends with no answer after more than 1 s. If your driver has a
shorter limit of its own, have it return `:timed_out`. A run that's ending still has only 4 s, so it
can fail with `:not_cleared` if there's more to change than one call has time for.

### If the matrix restarts
Have your driver answer one call with `:restarted`, whether or not it made that call's changes. Each
route that should be up is then sent again at its present level, even in a run that's ending, and no
step runs again.

**A restart is noticed only at the next call,** and the package calls only when something has to
change. Until then the routes stay off, and a run that ends with nothing to change still succeeds.

### Light the busy lamps
Provide a third port, and call `intercom.run_with_lamps(studio)` in place of `run`, as the demo
does. `run` itself never calls a lamp driver.

`Lamps.set(lamps)` sets each key's lamp to `:lit` or `:dark` within 2 s, and returns `:done`,
`:refused(keys)` or `:unconfirmed`. A call that timed out or was canceled must return promptly, and
mustn't take effect after a later one.

The package takes every lamp to start dark. Like the matrix, the lamps get only their latest states,
and a change that they miss is sent again after 250 ms, for as long as it's still wanted, in smaller
calls if they're slow. A driver that's slow or down, or that panics, doesn't delay the audio, end
the run or make it fail. Its panic is logged, and counts as a call with no answer.

A run that's ending tries once, for up to 2 s, to darken each lamp that may be lit, while it clears
the matrix. It doesn't report a lamp that it couldn't darken, and that lamp stays lit in the next
run unless you reset it.

Your driver shares a thread with the show, so it has to be slow by waiting, as on a connection. One
that computes or blocks for long holds up everything, even a takeover, and one that ignores a cancel
holds up the run's end. Keep what may panic out of a shared type's editing methods, where it ends
the process.

## What's proved
The package keeps a record of the held keys, and of the level that each crosspoint should have.
These hold for that record, whatever the keys do:
- A crosspoint is up exactly if it has a standing route that no held key mutes, a held key's
  ordinary route, or an interrupt that isn't outranked.
- A release takes away all that its key set up, and nothing of another key's. It changes no other
  crosspoint, except to bring on the interrupts that it outranked.
- No crosspoint ever has an owner whose key is up. With every key up, just the standing routes are
  on, none is ducked, and no step is waiting.
- A step can fire only while its key is held, once, in its macro's order, and when its time has
  come. A release discards the rest. Pressing the key again brings back nothing of the last press.
- Of the steps that are waiting, the earliest is next.
- An interrupt cuts no ordinary route, nor a standing one that isn't muted. It changes nothing in
  another destination.
- A duck never opens or cuts a route, and the deepest duck among the held keys applies.
- A mute turns off the standing route that it names, unless a key holds that crosspoint up. It opens
  nothing, and changes no other crosspoint. The route is back once no held key mutes it.
- No change is overlooked. Whatever was missed before, the matrix is at the record's levels once it
  has confirmed the changes that are waiting. Likewise, just the busy keys' lamps are then lit.

These hold for the code that runs the show, whatever your drivers answer:
- Assigning a key replaces its macro and no other. A press gets its own key's steps, each due its
  delay after the one before. The first counts from no earlier than when the press was reported.
- Each press or release is recorded, for that key alone, before the panels are asked for the next.
  Once a release is reported, no step fires ahead of it, even one that's overdue.
- No step fires early, even after a panic.
- When a step fires, its key comes to own just the actions that it returned. No release can come in
  the middle of that.
- Each call to the matrix or the lamps has only changes that they haven't confirmed, and has all of
  those unless calls are being split. A retry during the show has the latest ones. A call's changes
  count as made only if its answer says so.
- No call to the matrix lists a route that it may open ahead of one that it cuts. Nor does it open
  one while a cut is left for a later call, unless that crosspoint is noted as refused.
- Once a driver reports a restart, no route counts as up until it's confirmed again, and the levels
  that are wanted stay as they were.
- A run succeeds only if, by its notes of what the matrix has confirmed, the standing routes are at
  full level and all else is off.

### Where the proofs stop
- **They take your drivers at their word.** They assume that the matrix and the lamps start with
  everything off, that calls take effect in order, and that nothing else changes them, except for a
  restart that's reported.
- **They don't show that anything happens in time, or at all:** that a step fires, that a call is
  made, or that a run ends. That's only tested.
- **The second list is proved a function at a time,** and how those fit together is only tested.
  That includes that they share one record, with your layout's standing routes, and that nothing but
  a driver's answer ever counts as confirming a change. So it's only tested that a run which
  succeeds has really cleared the matrix, and that `:not_cleared` lists the right crosspoints.

## What's checked at run time
The package checks each delay, depth and priority that you give it. It also checks that a step which
fires belongs to its key's macro, and that the key is held. It panics if a check fails.

## What's only tested
The tests check each of these, and no proof covers it:
- A step fires on time, and each change then reaches the matrix. On the real clock,
  test/load.stet requires that within 20 ms, with 2,000 standing routes or 2,000 keys down, of a
  takeover that cuts out 200 or 2,000 keys, and of a step that mutes 500 routes.
- Changes which belong together reach the matrix in one call: those of one step, of steps that
  fall due together, of a release, and of a takeover or a handback. That includes their mutes.
- Every change gets through to a slow matrix or slow lamps. Calls are split only after one has run
  out of time, and they then go whole again.
- A protected driver's panic costs only its call.
- A cancel clears the matrix without waiting for the panels' driver, and nothing which it
  reports afterward opens a route. test/stopping.stet tries the clearing on the real clock.
- Faulty lamps leave the audio and the run's result alone, and a run's end darkens them.
- A step's panic changes nothing else: the other steps still fire, and no press or release is
  lost.
- A release which is waiting to be reported is heard before an overdue step fires. The package
  gives your drivers 8 turns for that, once the step is due, and can't see a release that they
  haven't passed on by then.
- A retry comes after 250 ms, a call has 2 s, and clearing the matrix has 4 s, however a run ends.
- `after`, `at_once`, `route`, `duck`, `interrupt` and `mute` build what they're given, and
  firing a step runs that step's own code.
- A run fails with `:panels_broke` or `:crashed` when this page says so.
- The fakes and the demo work as they're described.

The tests compare generated layouts and key presses on two panels with a plain model, also on a slow
matrix that makes only some changes, restarts or panics, and on erratic lamps. They play generated
shows on matrices that take up to 1.9 s for each crosspoint. They simulate lost calls, outages, a
stalled machine, slow steps and several keys at once. They also compare shows whose steps panic with
the same shows without the panics.

## Find your way in the code
To check a change, run `stet prove --thorough` and then `stet test --thorough --scripts`. NOTES.md
has the rules that must always hold.
- run.stet starts a run's tasks, and ending.stet says how they end.
- panels.stet follows the keys, and scheduler.stet fires their steps.
- board.stet records the presses, and levels.stet works out what's heard. watched.stet and busy.stet
  note what the matrix and the lamps have yet to hear of that.
- device.stet keeps either of those up to date, with mirror.stet for what it has confirmed and
  pace.stet for the size of its calls. matrix.stet and lamps.stet have what's special to each.
- proved.stet states the harms that must never happen.
- Each file in tests/ begins by saying what belongs in it, and tests/helpers has what they share.
