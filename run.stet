// Runs a layout. Four tasks share a Desk: one follows the panels, one fires steps on time, one
// keeps the matrix up to date, and one the lamps. So a slow matrix delays neither a release nor a
// step, and slow lamps delay nothing.

part of intercom

shared port Desk = WatchedBoard {
  press,
  release,
  apply,
  take_due,
  next_cue,
  take_levels,
  take_lamps,
}

// Builds a layout, and runs its macros until the panels close or the task is canceled. Every key
// then counts as released, and only the standing routes are left up.
//
// Call it inside the `with` that provides Panels, Matrix and any ports that the steps use.
pub fn run(make_layout: scope fn() -> Layout) fails RunError uses Clock, Matrix, Panels, tasks {
  // So all that's claimed of that holds of this too.
  claim run_with_lamps.calls.size == 1
  claim if succeeds { run_with_lamps never failed }

  with Lamps = NoLamps {} { run_with_lamps(make_layout) }
}

// Does what `run` does, and also lights the lamp of each key that's busy, which is one that holds
// an outranked interrupt whose crosspoint is therefore off. Provide Lamps as well.
pub fn run_with_lamps(make_layout: scope fn() -> Layout) fails RunError
    uses Clock, Lamps, Matrix, Panels, tasks {
  // Only the panels work the keys.
  claim never uses Desk.press except [follow_panels]
  claim never uses Desk.release except [follow_panels]

  // Steps fire in only one way.
  claim never uses Desk.take_due except [fire_due_steps]
  claim never uses fire_step except [fire_due_steps]
  claim never uses Layout.run_step except [fire_step]
  claim never uses Desk.apply except [fire_step]

  // No cue is taken by a time that the clock hasn't reached.
  claim before Desk.take_due(_, time) { has_come(time) }
  claim before Firing.begin_press(_, time) { has_come(time) }
  claim before Firing.begin_moment(time) { has_come(time) }

  // Each device is called from just one place, and so is the news for it taken.
  claim never uses Matrix except [set_matrix, make_layout, Panels.next, Lamps.set]
  claim never uses set_matrix except [run_matrix]
  claim never uses Desk.take_levels except [run_matrix]
  claim never uses Lamps except [set_lamps, make_layout, Panels.next, Matrix.set]
  claim never uses set_lamps except [run_lamps]
  claim never uses Desk.take_lamps except [run_lamps]

  // However a run ends, it clears all but the standing routes, or else it fails.
  claim clear_matrix called
  claim if succeeds { clear_matrix never failed }
  claim before clear_matrix(_, levels) {
    last WatchedBoard.new(standing) returned _ and every crosspoint: Crosspoint {
      (levels.get(crosspoint) else :off) == if standing.has(crosspoint) { :on } else { :off }
    }
  }

  runs.keeping(() => run_layout(make_layout()))
}

fn run_layout(layout: Layout) fails RunError {
  idle = WatchedBoard.new(layout.standing)
  changed = Notify.new()
  with Desk = copy idle, Firing = Batches.new(), Ending = Reports.new() {
    // None of these waits for another before it cleans up, so no other driver can keep the matrix
    // from being cleared. The first runs in this task, which lets the matrix's driver edit itself.
    _ = tasks.all(
      () => run_matrix(idle.board, changed),
      () => run_keys(layout, changed),
      () => run_lamps(changed),
    )

    if Ending.error() is some(error) { fail error }
  }
}

spec fn has_come(time: MonotonicTime) -> Bool {
  any Clock.monotonic returned now { time <= now }
}

// Follows the panels and fires the steps, until the run ends. A panic in the importer's code stops
// only this, so the matrix can still be cleared.
//
// A step that panics at a press stops all of this, between two calls to the panels, and it starts
// again. The timer stops with it, so nothing overdue fires while a release couldn't be heard.
fn run_keys(layout: Layout, changed: Notify) {
  until_the_end(() => {
    outcome = outlast_step_panics(is_firing_a_press, () => race_timer_and_panels(layout, changed))

    // A call that the run's own end canceled isn't the panels' fault.
    if outcome == :panels_broke and not tasks.is_canceled() { Ending.report(:panels_broke) }
  })

  Ending.report(:stopped)
}

fn race_timer_and_panels(layout: Layout, changed: Notify) -> Outcome {
  (_, outcome) = tasks.race(
    () => run_timer(layout, changed),
    () => {
      resume_press(layout, changed)
      follow_panels(layout, changed)
    },
  )

  outcome
}

// Fires the timed steps. Their panics are kept from the panels' driver, which could lose an event
// if it were stopped in the middle of a call.
fn run_timer(layout: Layout, changed: Notify) {
  _ = outlast_step_panics(is_firing_a_moment, () => {
    resume_moment(layout, changed)
    keep_time(layout, changed)
  })
}
