// Fires each step when it falls due: at its key's press, or later by the clock.

part of intercom

// How many turns the other tasks get before a timed step fires. A release takes one for each task
// that it passes through, such as a driver's that reads a connection.
const turns_for_drivers = 8

fn is_firing_a_press() -> Bool { Firing.press() is not none }

fn is_firing_a_moment() -> Bool { Firing.moment() is not none }

// These two fire the rest of a batch, if a step's panic has cut one short.
fn resume_press(layout: Layout, changed: Notify) {
  if Firing.press() is some((key, pressed_at)) {
    fire_press(layout, key, resuming_time(pressed_at))
  }

  changed.wake_all()
}

fn resume_moment(layout: Layout, changed: Notify) {
  if Firing.moment() is some(moment) { fire_moment(layout, resuming_time(moment)) }
  changed.wake_all()
}

// Only the clock can make a step due. So a batch that's taken up after a panic goes by the time
// that was kept for it only as far as the clock agrees.
fn resuming_time(kept: MonotonicTime) -> MonotonicTime { min(kept, Clock.monotonic()) }

// Fires the steps that are due at a key's press. They reach the matrix together.
fn fire_press(layout: Layout, key: PanelKey, pressed_at: MonotonicTime) {
  // If one of them panics, it's this press that's taken up again.
  claim before fire_due_steps(_, fired, time) {
    fired == key and time == pressed_at and Firing.begin_press(key, pressed_at) called
  }

  Firing.begin_press(key, pressed_at)
  fire_due_steps(layout, key, pressed_at)
  Firing.end_press()
}

// Fires the timed steps as they fall due, until the task is canceled.
fn keep_time(layout: Layout, changed: Notify) {
  // However far behind the steps are, the other tasks get their turns before any more are fired.
  claim before fire_moment(_, _) {
    last give_way returned true and after fire_moment(_, _) returned _ { give_way called }
  }

  // Those turns come once the steps are due, and so after any stall that made them overdue.
  claim before fire_moment(_, moment) {
    last Clock.monotonic returned now
      and moment <= now
      and after Clock.monotonic returned _ { give_way called }
  }

  claim never uses fire_due_steps except [fire_moment]

  while not tasks.is_canceled() {
    next = Desk.next_cue()
    now = Clock.monotonic()
    if next is some((_, cue)) and cue.due <= now {
      if give_way() { fire_moment(layout, cue.due) }
      changed.wake_all()
    } else {
      timeout = if next is some((_, cue)) { cue.due - now } else { forever }
      _ = changed.wait_until(timeout, () => Desk.next_cue() != next)
    }
  }
}

// Lets the other tasks catch up, which a wait for an overdue cue doesn't. It passes no time, and
// returns false if this task has been canceled.
fn give_way() -> Bool {
  _ = tasks.sleep(0s)  // A driver that's behind this task in line only gets its event now.
  for _ in 0..turns_for_drivers { _ = tasks.sleep(0s) }
  not tasks.is_canceled()
}

// Fires the steps that fell due at the earliest moment. They reach the matrix together.
fn fire_moment(layout: Layout, moment: MonotonicTime) {
  // Steps are fired by the time that they fell due, which is the same for all of them.
  claim before fire_due_steps(_, key, time) {
    time == moment and last Desk.next_cue returned some((key, cue)) and cue.due == time
  }

  Firing.begin_moment(moment)
  while Desk.next_cue() is some((key, cue)) and cue.due == moment {
    fire_due_steps(layout, key, moment)
  }

  Firing.end_moment()
}

// Fires each of a key's steps that's due by the given time.
fn fire_due_steps(layout: Layout, key: PanelKey, time: MonotonicTime) {
  // A step fires only for the cue that was just taken, and once for each.
  claim before fire_step(_, fired, cue) { last Desk.take_due(fired, _) returned some(cue) }
  claim before fire_step(_, _, _) { fire_step.calls.size + 1 == Desk.take_due.calls.size }
  claim before Desk.take_due(_, _) { fire_step.calls.size == Desk.take_due.calls.size }

  // Just this key's cues are taken, until none is due.
  claim before Desk.take_due(taken, due_by) { taken == key and due_by == time }
  claim last Desk.take_due returned none

  // A wait would let a key be released between taking its cue and applying its actions.
  without_waiting(() => {
    while Desk.take_due(key, time) is some(cue) { fire_step(layout, key, cue) }
  })
}

fn fire_step(layout: Layout, key: PanelKey, cue: Cue) {
  // The step's code runs once, and its key comes to own just what that asked for, in order.
  claim Layout.run_step.calls.size == 1
  claim last Layout.run_step(_, key, cue) returned actions
    and Desk.apply.calls.map(call => call.args.action) == actions
  claim before Desk.apply(owner, _) { owner == key }

  actions = layout.run_step(key, cue)
  for done, action in actions {
    invariant Desk.apply.calls.map(call => call.args.action) == actions[..done]

    Desk.apply(key, action)
  }
}

// Has the compiler check that `work` can't wait, so that no other task runs in the middle of it.
fn without_waiting(work: nonblocking fn()) { work() }
