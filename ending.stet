// How a run ends. Whatever ends it or goes wrong in it is reported to Ending, which stops the tasks
// and remembers the worst. Only a matrix that can't be cleared is found out later than that.

part of intercom

pub type RunError =
  | not_cleared(List<Crosspoint>)  // The matrix didn't confirm these, so they may be open or muted.
  | panels_broke                   // A call to the panels broke, so a release may have been missed.
  | crashed                        // A step or the panels' driver panicked, or ran out of memory.

RunError is Shown {
  fn text(self) -> Text {
    match self {
      :not_cleared(crosspoints) => {
        paths = crosspoints.map(path => "{path.source} to {path.destination}")
        "the matrix didn't confirm {paths.join(", ")}"
      }
      :panels_broke => "a call to the panels broke, so every key was released"
      :crashed => "a step or the panels' driver crashed"
    }
  }
}

// These go from the best to the worst. A run has stopped if the panels closed or it was canceled.
table Outcome   | ends_the_run: Bool | error: RunError? {
  stopped       | true               | none
  step_panicked | false              | :crashed
  panels_broke  | true               | :panels_broke
  crashed       | true               | :crashed
}

shared port Ending = Reports { report, has_ended, signal, error }

type Reports { worst: Outcome = :stopped, is_over: Bool = false, ended: Notify }

fn Reports.new() -> Reports { Reports { ended: Notify.new() } }

fn Reports.report(edit self, outcome: Outcome) {
  if Int(outcome) > Int(@worst) { @worst = outcome }
  if outcome.ends_the_run {
    @is_over = true
    @ended.wake_all()
  }
}

fn Reports.has_ended(self) -> Bool { @is_over }

fn Reports.signal(self) -> Notify { @ended }

fn Reports.error(self) -> RunError? { @worst.error }

// Does `work`, and cancels it when the run ends. A task that starts too late skips it.
fn until_the_end(work: fn()) {
  if not Ending.has_ended() { tasks.cancel_on_wake(Ending.signal(), work) }
}

// Does `work`, and starts it again whenever one of the steps that it fires panics. `is_firing` says
// whether it was firing any. Returns none if it crashed, or was canceled before it could begin.
fn outlast_step_panics<R: Copy + Owned>(is_firing: fn() -> Bool, work: concurrent fn() -> R) -> R? {
  loop {
    return tasks.isolated(work) catch stop {
      if stop.reason == :canceled and tasks.is_canceled() { return none }

      // Only a step's panic is safe to go on from. A panic in the panels' driver may have lost a
      // release, and a lack of memory may have split a step.
      is_step_panic = stop.reason == :panic and is_firing()
      Ending.report(if is_step_panic { :step_panicked } else { :crashed })
      if is_step_panic { continue } else { return none }
    }
  }
}
