// How the package hears of the keys.

part of intercom

// Your driver for the panels. It's called from a task of its own, so it can't be a provider that
// edits itself. Have it read a queue, as the demo's does. Once it's canceled it should return, or
// the run ends late, though the matrix is cleared meanwhile.
pub port Panels {
  // Waits until a key on any panel goes down or up. If a panel drops out, report its keys as
  // released. `closed` ends the run.
  next() within forever -> pressed(PanelKey) | released(PanelKey) | closed
}

// Records each press and release, until the panels close, or a call breaks or is canceled.
fn follow_panels(layout: Layout, changed: Notify) -> Outcome {
  // A key goes down or up only when the panels have just said so of that very key.
  claim before Desk.press(key, _) { last Panels.next returned :pressed(key) }
  claim before Desk.release(key) { last Panels.next returned :released(key) }

  // A press gets its own key's cues, timed from no earlier than when it was reported.
  claim before Desk.press(key, cues) { last Layout.cues(_, key, _) returned cues }
  claim before Layout.cues(_, _, pressed_at) {
    after Panels.next returned _ { Clock.monotonic returned pressed_at }
  }

  // A press fires no step of an earlier press, since that one's release may be the next report.
  claim before fire_step(_, key, _) { last Panels.next returned :pressed(key) }
  claim before fire_step(_, key, _) { last Desk.press(key, _) returned true }

  // Nothing that the panels report is dropped, or put off until after the next report.
  claim before Panels.next { is_each_press_recorded() and is_each_release_recorded() }

  // Once a release has been reported, no step fires ahead of it, even one that's overdue.
  claim before Desk.take_due(_, _) { is_each_release_recorded() }

  // Nor does another task get to fire one first, since this waits for nothing but the panels.
  claim never uses tasks except [Panels.next, Layout.run_step, Notify.wake_all, tasks.is_canceled]
  claim never uses Matrix except [Panels.next]

  loop {
    match Panels.next() {
      // Every key counts as released by now, so this ends as any other canceled call does.
      :pressed(_) if tasks.is_canceled() => return :panels_broke
      :pressed(key) => {
        now = Clock.monotonic()
        if Desk.press(key, layout.cues(key, now)) { fire_press(layout, key, now) }
      }
      :released(key) => Desk.release(key)
      :closed => return :stopped
      :canceled | :timed_out | :malformed => return :panels_broke
    }

    changed.wake_all()
  }
}

spec fn is_each_press_recorded() -> Bool {
  after Panels.next returned :pressed(key) { Desk.press(key, _) called }
}

spec fn is_each_release_recorded() -> Bool {
  after Panels.next returned :released(key) { Desk.release(key) called }
}
