// Runs a layout. Four tasks share a Board: one follows the panels, one fires steps on time, one
// keeps the matrix up to date, and one the lamps. So a slow matrix delays neither a release nor a
// step, and slow lamps delay nothing.

part of intercom

// How many turns the other tasks get before a timed step fires. A release takes one for each task
// that it passes through, such as a driver's that reads a connection.
const turns_for_drivers = 8

// Your driver for the panels. It's called from a task of its own, so it can't be a provider that
// edits itself. Have it read a queue, as the demo's does. Once it's canceled it should return, or
// the run ends late, though the matrix is cleared meanwhile.
pub port Panels {
  // Waits until a key on any panel goes down or up. If a panel drops out, report its keys as
  // released. `closed` ends the run.
  next() within forever -> pressed(PanelKey) | released(PanelKey) | closed
}

pub type RunError =
  | not_cleared(List<Crosspoint>)  // The matrix didn't confirm these, so they may be open or muted.
  | panels_broke                   // A call to the panels broke, so a release may have been missed.
  | crashed                        // A step or the panels' driver panicked, or ran out of memory.

RunError is Shown {
  fn text(self) -> Text {
    match self {
      :not_cleared(crosspoints) => {
        paths = crosspoints.map(path => "{path.source} to {path.destination}")
        "the matrix didn't confirm {paths.join(", ")}"
      }
      :panels_broke => "a call to the panels broke, so every key was released"
      :crashed => "a step or the panels' driver crashed"
    }
  }
}

shared port Desk = Board { press, release, apply, take_due, next_cue, take_touched, take_lamps }

// Builds a layout, and runs its macros until the panels close or the task is canceled. Every key
// then counts as released, and only the standing routes are left up.
//
// Call it inside the `with` that provides Panels, Matrix and any ports that the steps use.
pub fn run(make_layout: scope fn() -> Layout) fails RunError uses Clock, Matrix, Panels, tasks {
  // So all that's claimed of that holds of this too.
  claim run_with_lamps.calls.size == 1
  claim if succeeds { run_with_lamps never failed }

  with Lamps = NoLamps {} { run_with_lamps(make_layout) }
}

// Does what `run` does, and also lights the lamp of each key that's busy, which is one that holds
// an outranked interrupt whose crosspoint is therefore off. Provide Lamps as well.
pub fn run_with_lamps(make_layout: scope fn() -> Layout) fails RunError
    uses Clock, Lamps, Matrix, Panels, tasks {
  // Only the panels work the keys.
  claim never uses Desk.press except [follow_panels]
  claim never uses Desk.release except [follow_panels]

  // Steps fire in only one way.
  claim never uses Desk.take_due except [fire_due_steps]
  claim never uses fire_step except [fire_due_steps]
  claim never uses Layout.run_step except [fire_step]
  claim never uses Desk.apply except [fire_step]

  // No cue is taken by a time that the clock hasn't reached.
  claim before Desk.take_due(_, time) { has_come(time) }
  claim before Firing.begin_press(_, time) { has_come(time) }
  claim before Firing.begin_moment(time) { has_come(time) }

  // Each device is called from just one place, and so is the news for it taken.
  claim never uses Matrix except [set_matrix, make_layout, Panels.next, Lamps.set]
  claim never uses set_matrix except [run_matrix]
  claim never uses Desk.take_touched except [run_matrix]
  claim never uses Lamps except [set_lamps, make_layout, Panels.next, Matrix.set]
  claim never uses set_lamps except [run_lamps]
  claim never uses Desk.take_lamps except [run_lamps]

  // However a run ends, it clears all but the standing routes, or else it fails.
  claim clear_matrix called
  claim if succeeds { clear_matrix never failed }
  claim before clear_matrix(_, levels) {
    last Board.new(standing) returned _ and every crosspoint: Crosspoint {
      (levels.get(crosspoint) else :off) == if standing.has(crosspoint) { :on } else { :off }
    }
  }

  runs.keeping(() => {
    layout = make_layout()
    idle = Board.new(layout.standing)
    changed = Notify.new()
    ended = Notify.new()
    with Desk = copy idle, Firing = Batches.new() {
      // None of these waits for another before it cleans up, so no other driver can keep the matrix
      // from being cleared. They start from the last, so only the first could miss the end.
      (_, problem, _) = ended.watch(
        end => tasks.all(
          () => run_matrix(idle, changed, ended, end.was_woken()),
          () => {
            problem = tasks.cancel_on_wake(ended, () => run_macros(layout, changed, ended))
            ended.wake_all()
            problem
          },
          () => run_lamps(changed, ended),
        )
      )

      if problem is some(error) { fail error }
    }
  })
}

spec fn has_come(time: MonotonicTime) -> Bool {
  any Clock.monotonic returned now { time <= now }
}

// Only the clock can make a step due. So a batch that's taken up after a panic goes by the time
// that was kept for it only as far as the clock agrees.
fn resuming_time(kept: MonotonicTime) -> MonotonicTime { min(kept, Clock.monotonic()) }

// Follows the keys and fires their steps, and returns what went wrong, if anything did. It's
// isolated so that a panic in the importer's code leaves the mirror, to clear the matrix by.
//
// A step that panics at a press stops all of this, between two calls to the panels, and it starts
// again. The timer stops with it, so nothing overdue fires while a release couldn't be heard.
fn run_macros(layout: Layout, changed: Notify, ended: Notify) -> RunError? {
  var problem: RunError? = none
  loop {
    (timer, did_close) = tasks.isolated(() => {
      tasks.race(
        () => {
          end = run_timer(layout, changed)
          if end == :gave_up { ended.wake_all() }  // The race may wait long for the panels' driver.
          end
        },
        () => {
          if Firing.press() is some((key, pressed_at)) {
            fire_press(layout, key, resuming_time(pressed_at))
          }

          changed.wake_all()
          follow_panels(layout, changed)
        },
      )
    }) catch report {
      // If the run was canceled before this began, it's reported as a stop too.
      if report.reason == :canceled and tasks.is_canceled() { return problem }

      // The panels' driver may have lost a release, and a lack of memory may have split a step.
      if Firing.press() is none or report.reason != :panic { return :crashed }
      problem = :crashed
      continue
    }

    if timer == :gave_up { return :crashed }
    if not did_close and not tasks.is_canceled() { return :panels_broke }
    return if timer == :outlasted_a_panic { :crashed } else { problem }
  }
}

type TimerEnd = untroubled | outlasted_a_panic | gave_up

// Fires timed steps until it's canceled, and starts again if one panics. They're isolated from the
// panels' driver, which could lose an event if it were stopped in the middle of a call.
fn run_timer(layout: Layout, changed: Notify) -> TimerEnd {
  var end = TimerEnd.untroubled
  while not tasks.is_canceled() {
    tasks.isolated(() => {
      if Firing.moment() is some(moment) { fire_moment(layout, resuming_time(moment)) }
      changed.wake_all()
      keep_time(layout, changed)
    }) catch report {
      if report.reason == :canceled and tasks.is_canceled() { break }
      if Firing.moment() is none or report.reason != :panic { return :gave_up }
      end = :outlasted_a_panic
    }
  }

  end
}

// Returns true if the panels closed, and false if a call broke or was canceled.
fn follow_panels(layout: Layout, changed: Notify) -> Bool {
  // A key goes down or up only when the panels have just said so of that very key.
  claim before Desk.press(key, _) { last Panels.next returned :pressed(key) }
  claim before Desk.release(key) { last Panels.next returned :released(key) }

  // A press gets its own key's cues, timed from no earlier than when it was reported.
  claim before Desk.press(key, cues) { last Layout.cues(_, key, _) returned cues }
  claim before Layout.cues(_, _, pressed_at) {
    after Panels.next returned _ { Clock.monotonic returned pressed_at }
  }

  // A press fires no step of an earlier press, since that one's release may be the next report.
  claim before fire_step(_, key, _) { last Panels.next returned :pressed(key) }
  claim before fire_step(_, key, _) { last Desk.press(key, _) returned true }

  // Nothing that the panels report is dropped, or put off until after the next report.
  claim before Panels.next { is_each_press_recorded() and is_each_release_recorded() }

  // Once a release has been reported, no step fires ahead of it, even one that's overdue.
  claim before Desk.take_due(_, _) { is_each_release_recorded() }

  // Nor does another task get to fire one first, since this waits for nothing but the panels.
  claim never uses tasks except [Panels.next, Layout.run_step, Notify.wake_all, tasks.is_canceled]
  claim never uses Matrix except [Panels.next]

  loop {
    match Panels.next() {
      :pressed(_) if tasks.is_canceled() => return false  // Every key counts as released by now.
      :pressed(key) => {
        now = Clock.monotonic()
        if Desk.press(key, layout.cues(key, now)) { fire_press(layout, key, now) }
      }
      :released(key) => Desk.release(key)
      :closed => return true
      :canceled | :timed_out | :malformed => return false
    }

    changed.wake_all()
  }
}

spec fn is_each_press_recorded() -> Bool {
  after Panels.next returned :pressed(key) { Desk.press(key, _) called }
}

spec fn is_each_release_recorded() -> Bool {
  after Panels.next returned :released(key) { Desk.release(key) called }
}

// Fires the steps that are due at a key's press. They reach the matrix together.
fn fire_press(layout: Layout, key: PanelKey, pressed_at: MonotonicTime) {
  // If one of them panics, it's this press that's taken up again.
  claim before fire_due_steps(_, fired, time) {
    fired == key and time == pressed_at and Firing.begin_press(key, pressed_at) called
  }

  Firing.begin_press(key, pressed_at)
  fire_due_steps(layout, key, pressed_at)
  Firing.end_press()
}

fn keep_time(layout: Layout, changed: Notify) {
  // However far behind the steps are, the other tasks get their turns before any more are fired.
  claim before fire_moment(_, _) {
    last give_way returned true and after fire_moment(_, _) returned _ { give_way called }
  }

  // Those turns come once the steps are due, and so after any stall that made them overdue.
  claim before fire_moment(_, moment) {
    last Clock.monotonic returned now
      and moment <= now
      and after Clock.monotonic returned _ { give_way called }
  }

  claim never uses fire_due_steps except [fire_moment]

  while not tasks.is_canceled() {
    next = Desk.next_cue()
    now = Clock.monotonic()
    if next is some((_, cue)) and cue.due <= now {
      if give_way() { fire_moment(layout, cue.due) }
      changed.wake_all()
    } else {
      timeout = if next is some((_, cue)) { cue.due - now } else { forever }
      _ = changed.wait_until(timeout, () => Desk.next_cue() != next)
    }
  }
}

// Lets the other tasks catch up, which a wait for an overdue cue doesn't. It passes no time, and
// returns false if this task has been canceled.
fn give_way() -> Bool {
  _ = tasks.sleep(0s)  // A driver that's behind this task in line only gets its event now.
  for _ in 0..turns_for_drivers { _ = tasks.sleep(0s) }
  not tasks.is_canceled()
}

// Fires the steps that fell due at the earliest moment. They reach the matrix together.
fn fire_moment(layout: Layout, moment: MonotonicTime) {
  // Steps are fired by the time that they fell due, which is the same for all of them.
  claim before fire_due_steps(_, key, time) {
    time == moment and last Desk.next_cue returned some((key, cue)) and cue.due == time
  }

  Firing.begin_moment(moment)
  while Desk.next_cue() is some((key, cue)) and cue.due == moment {
    fire_due_steps(layout, key, moment)
  }

  Firing.end_moment()
}

// Fires each of a key's steps that's due by the given time.
fn fire_due_steps(layout: Layout, key: PanelKey, time: MonotonicTime) {
  // A step fires only for the cue that was just taken, and once for each.
  claim before fire_step(_, fired, cue) { last Desk.take_due(fired, _) returned some(cue) }
  claim before fire_step(_, _, _) { fire_step.calls.size + 1 == Desk.take_due.calls.size }
  claim before Desk.take_due(_, _) { fire_step.calls.size == Desk.take_due.calls.size }

  // Just this key's cues are taken, until none is due.
  claim before Desk.take_due(taken, due_by) { taken == key and due_by == time }
  claim last Desk.take_due returned none

  // A wait would let a key be released between taking its cue and applying its actions.
  without_waiting(() => {
    while Desk.take_due(key, time) is some(cue) { fire_step(layout, key, cue) }
  })
}

fn fire_step(layout: Layout, key: PanelKey, cue: Cue) {
  // The step's code runs once, and its key comes to own just what that asked for, in order.
  claim Layout.run_step.calls.size == 1
  claim last Layout.run_step(_, key, cue) returned actions
    and Desk.apply.calls.map(call => call.args.action) == actions
  claim before Desk.apply(owner, _) { owner == key }

  actions = layout.run_step(key, cue)
  for done, action in actions {
    invariant Desk.apply.calls.map(call => call.args.action) == actions[..done]

    Desk.apply(key, action)
  }
}

// Has the compiler check that `work` can't wait, so that no other task runs in the middle of it.
fn without_waiting(work: nonblocking fn()) { work() }
