// Runs a layout. Three tasks share a Board: one follows the panels, one fires steps on time, and
// one keeps the matrix up to date. So a slow matrix delays neither a release nor a step.

part of intercom

// How long the matrix is left alone after it has missed a change, unless there's a new one.
const retry_delay = 250ms

// Your driver for the panels.
pub port Panels {
  // Waits until a key on any panel goes down or up. If a panel drops out, report its keys as
  // released. `closed` ends the run.
  next() within forever -> pressed(PanelKey) | released(PanelKey) | closed
}

shared port Desk = Board { press, release, apply, take_due, next_cue, levels }

// Builds a layout, and runs its macros until the panels close. Call it inside the `with` that
// provides Panels, Matrix and any ports that the steps use.
pub fn run(make_layout: scope fn() -> Layout) uses Clock, Matrix, Panels, tasks {
  runs.keeping(() => {
    layout = make_layout()
    changed = Notify.new()
    var mirror = Mirror.new()
    with Desk = Board.new(layout.standing) {
      _ = tasks.race(
        () => drive_matrix(edit mirror, changed),
        () => keep_time(layout, changed),
        () => follow_panels(layout, changed),
      )
    }
  })
}

fn follow_panels(layout: Layout, changed: Notify) {
  loop {
    match Panels.next() {
      :pressed(key) => {
        Desk.press(key, layout.cues(key, Clock.monotonic()))
        fire_due_steps(layout)
      }
      :released(key) => Desk.release(key)
      :closed | :canceled | :timed_out | :malformed => return
    }

    changed.wake_all()
  }
}

fn keep_time(layout: Layout, changed: Notify) {
  while not tasks.is_canceled() {
    fire_due_steps(layout)
    changed.wake_all()

    next = Desk.next_cue()
    timeout = if next is some((_, cue)) { cue.due - Clock.monotonic() } else { forever }
    _ = changed.wait_until(timeout, () => Desk.next_cue() != next)
  }
}

// This mustn't wait, or a key could be released between taking its cue and applying its actions.
fn fire_due_steps(layout: Layout) {
  now = Clock.monotonic()
  while Desk.take_due(now) is some((key, cue)) {
    for action in layout.run_step(key, cue) { Desk.apply(key, action) }
  }
}

fn drive_matrix(edit mirror: Mirror, changed: Notify) {
  while not tasks.is_canceled() {
    wanted = Desk.levels()
    timeout = if update_matrix(edit mirror, wanted) { forever } else { retry_delay }
    _ = changed.wait_until(timeout, () => Desk.levels() != wanted)
  }
}
