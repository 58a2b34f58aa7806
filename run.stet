// Runs a layout. Four tasks share a Board: one follows the panels, one fires steps on time, one
// keeps the matrix up to date, and one the lamps. So a slow matrix delays neither a release nor a
// step, and slow lamps delay nothing.

part of intercom

pub type RunError =
  | not_cleared(List<Crosspoint>)  // The matrix didn't confirm these, so they may be open or muted.
  | panels_broke                   // A call to the panels broke, so a release may have been missed.
  | crashed                        // A step or the panels' driver panicked, or ran out of memory.

RunError is Shown {
  fn text(self) -> Text {
    match self {
      :not_cleared(crosspoints) => {
        paths = crosspoints.map(path => "{path.source} to {path.destination}")
        "the matrix didn't confirm {paths.join(", ")}"
      }
      :panels_broke => "a call to the panels broke, so every key was released"
      :crashed => "a step or the panels' driver crashed"
    }
  }
}

shared port Desk = Board { press, release, apply, take_due, next_cue, take_touched, take_lamps }

// Builds a layout, and runs its macros until the panels close or the task is canceled. Every key
// then counts as released, and only the standing routes are left up.
//
// Call it inside the `with` that provides Panels, Matrix and any ports that the steps use.
pub fn run(make_layout: scope fn() -> Layout) fails RunError uses Clock, Matrix, Panels, tasks {
  // So all that's claimed of that holds of this too.
  claim run_with_lamps.calls.size == 1
  claim if succeeds { run_with_lamps never failed }

  with Lamps = NoLamps {} { run_with_lamps(make_layout) }
}

// Does what `run` does, and also lights the lamp of each key that's busy, which is one that holds
// an outranked interrupt whose crosspoint is therefore off. Provide Lamps as well.
pub fn run_with_lamps(make_layout: scope fn() -> Layout) fails RunError
    uses Clock, Lamps, Matrix, Panels, tasks {
  // Only the panels work the keys.
  claim never uses Desk.press except [follow_panels]
  claim never uses Desk.release except [follow_panels]

  // Steps fire in only one way.
  claim never uses Desk.take_due except [fire_due_steps]
  claim never uses fire_step except [fire_due_steps]
  claim never uses Layout.run_step except [fire_step]
  claim never uses Desk.apply except [fire_step]

  // No cue is taken by a time that the clock hasn't reached.
  claim before Desk.take_due(_, time) { has_come(time) }
  claim before Firing.begin_press(_, time) { has_come(time) }
  claim before Firing.begin_moment(time) { has_come(time) }

  // Each device is called from just one place, and so is the news for it taken.
  claim never uses Matrix except [set_matrix, make_layout, Panels.next, Lamps.set]
  claim never uses set_matrix except [run_matrix]
  claim never uses Desk.take_touched except [run_matrix]
  claim never uses Lamps except [set_lamps, make_layout, Panels.next, Matrix.set]
  claim never uses set_lamps except [run_lamps]
  claim never uses Desk.take_lamps except [run_lamps]

  // However a run ends, it clears all but the standing routes, or else it fails.
  claim clear_matrix called
  claim if succeeds { clear_matrix never failed }
  claim before clear_matrix(_, levels) {
    last Board.new(standing) returned _ and every crosspoint: Crosspoint {
      (levels.get(crosspoint) else :off) == if standing.has(crosspoint) { :on } else { :off }
    }
  }

  runs.keeping(() => {
    layout = make_layout()
    idle = Board.new(layout.standing)
    changed = Notify.new()
    ended = Notify.new()
    with Desk = copy idle, Firing = Batches.new() {
      // None of these waits for another before it cleans up, so no other driver can keep the matrix
      // from being cleared. They start from the last, so only the first could miss the end.
      (_, problem, _) = ended.watch(
        end => tasks.all(
          () => run_matrix(idle, changed, ended, end.was_woken()),
          () => {
            problem = tasks.cancel_on_wake(ended, () => run_macros(layout, changed, ended))
            ended.wake_all()
            problem
          },
          () => run_lamps(changed, ended),
        )
      )

      if problem is some(error) { fail error }
    }
  })
}

spec fn has_come(time: MonotonicTime) -> Bool {
  any Clock.monotonic returned now { time <= now }
}

// Follows the keys and fires their steps, and returns what went wrong, if anything did. It's
// isolated so that a panic in the importer's code leaves the mirror, to clear the matrix by.
//
// A step that panics at a press stops all of this, between two calls to the panels, and it starts
// again. The timer stops with it, so nothing overdue fires while a release couldn't be heard.
fn run_macros(layout: Layout, changed: Notify, ended: Notify) -> RunError? {
  var problem: RunError? = none
  loop {
    (timer, did_close) = tasks.isolated(() => {
      tasks.race(
        () => {
          end = run_timer(layout, changed)
          if end == :gave_up { ended.wake_all() }  // The race may wait long for the panels' driver.
          end
        },
        () => {
          if Firing.press() is some((key, pressed_at)) {
            fire_press(layout, key, resuming_time(pressed_at))
          }

          changed.wake_all()
          follow_panels(layout, changed)
        },
      )
    }) catch report {
      // If the run was canceled before this began, it's reported as a stop too.
      if report.reason == :canceled and tasks.is_canceled() { return problem }

      // The panels' driver may have lost a release, and a lack of memory may have split a step.
      if Firing.press() is none or report.reason != :panic { return :crashed }
      problem = :crashed
      continue
    }

    if timer == :gave_up { return :crashed }
    if not did_close and not tasks.is_canceled() { return :panels_broke }
    return if timer == :outlasted_a_panic { :crashed } else { problem }
  }
}

type TimerEnd = untroubled | outlasted_a_panic | gave_up

// Fires timed steps until it's canceled, and starts again if one panics. They're isolated from the
// panels' driver, which could lose an event if it were stopped in the middle of a call.
fn run_timer(layout: Layout, changed: Notify) -> TimerEnd {
  var end = TimerEnd.untroubled
  while not tasks.is_canceled() {
    tasks.isolated(() => {
      if Firing.moment() is some(moment) { fire_moment(layout, resuming_time(moment)) }
      changed.wake_all()
      keep_time(layout, changed)
    }) catch report {
      if report.reason == :canceled and tasks.is_canceled() { break }
      if Firing.moment() is none or report.reason != :panic { return :gave_up }
      end = :outlasted_a_panic
    }
  }

  end
}
