// How the package talks to the crosspoint matrix.

part of intercom

// How long a run that's ending tries to clear the matrix. A canceled task only has 5 s to clean up.
const clearing_time = 4s

// Your driver for the matrix. The package makes one call at a time.
pub port Matrix {
  // Sets each crosspoint to its level, together if the matrix can, or else in the order given. It
  // may be there already.
  //
  // `refused` lists the crosspoints that were left as they were, and says that the rest were set.
  // `unconfirmed` is for when you can't tell, as after a lost connection. Either way the package
  // tries again. After a call has run out of time, it sends what's waiting in smaller ones.
  //
  // `restarted` says, once, that the matrix has restarted with everything off. It doesn't matter
  // whether you made this call's changes, since they're sent again with each route that should be
  // up.
  //
  // A call that timed out or was canceled must not take effect after a later one, or it could
  // reopen a microphone. Sending the calls in order on one connection is enough.
  set(levels: Map<Crosspoint, Level>) within 2s
    -> done | refused(Set<Crosspoint>) | unconfirmed | restarted
}

// Protects the run from a panic in your driver, which is logged, and counts as `unconfirmed`.
// Provide it after the driver, as in `with Matrix = MyDriver {}, Matrix = ProtectedMatrix {}`.
//
// It calls the driver from a task of its own, so that can't be a provider that edits itself, unless
// it's shared. That's why `run` doesn't do this unasked.
pub data ProtectedMatrix {}

pub ProtectedMatrix is Matrix {
  fn set(self, levels: Map<Crosspoint, Level>) -> Matrix.set uses Matrix, tasks {
    tasks.isolated(() => Matrix.set(levels)) catch _ { :unconfirmed }
  }
}

type MatrixDevice = Device<Crosspoint, Level>

// Keeps the matrix up to date until the run ends, and then clears it.
fn run_matrix(idle: Board, changed: Notify) fails RunError {
  // The device hears of all that the keys have changed, and never in the middle of a batch.
  claim before Desk.take_levels { last Firing.is_idle returned true }
  claim Desk.take_levels.calls.size == Device.want.calls.size
  claim before MatrixDevice.want(_, levels) {
    last Desk.take_levels returned news and identical(news, levels)
  }

  // The driver gets just the calls that were chosen for it, and each of its answers is recorded.
  claim set_matrix.calls.size == Device.record.calls.size
  claim before set_matrix(levels) {
    last MatrixDevice.next_call returned call and identical(call, levels)
  }

  claim before MatrixDevice.record(_, call) {
    last set_matrix returned answer and identical(answer, call.answer)
  }

  var matrix = MatrixDevice.new()
  until_the_end(() => matrix.follow_keys(changed, Desk.take_levels, set_matrix))
  Ending.report(:stopped)
  as_cleanup(() => clear_matrix(edit matrix, idle.levels()))
}

// Unlike the lamps, the matrix can restart. A driver says so only once, so that counts even if it's
// late.
fn set_matrix(levels: Map<Crosspoint, Level>) -> Answer<Crosspoint> {
  claim Matrix.set.calls.size == 1
  claim before Matrix.set(sent) { identical(sent, levels) }
  claim match result {
    :confirmed(refused) => last Matrix.set returned :refused(refused)
      or (last Matrix.set returned :done and refused.is_empty())
    :restarted | :restarted_late => has_restarted()
    :unconfirmed | :timed_out => not (has_restarted()
      or last Matrix.set returned :done
      or last Matrix.set returned :refused(_))
  }

  match Matrix.set(levels) {
    :done => :confirmed(Set())
    :refused(crosspoints) => :confirmed(crosspoints)
    :restarted => :restarted
    :cut_short(:restarted) => :restarted_late
    :timed_out => :timed_out
    :unconfirmed | :canceled | :malformed | :cut_short(_) => :unconfirmed
  }
}

spec fn has_restarted() -> Bool {
  last Matrix.set returned :restarted or last Matrix.set returned :cut_short(:restarted)
}

// Brings the matrix back to just the standing routes, or fails once its time is up.
fn clear_matrix(edit matrix: MatrixDevice, standing: Map<Crosspoint, Level>) fails RunError {
  // It reports exactly the crosspoints that may be wrong, if there are any.
  claim succeeds == every crosspoint: Crosspoint {
    matrix.mirror.level(crosspoint) == (standing.get(crosspoint) else :off)
  }

  claim if fails problem {
    problem is :not_cleared(reported) and every crosspoint: Crosspoint {
      reported.has(crosspoint)
        == (matrix.mirror.level(crosspoint) != (standing.get(crosspoint) else :off))
    }
  }

  matrix.want_only(standing)
  tasks.limit_waits(clearing_time, () => {
    while not matrix.update(set_matrix) {
      if tasks.sleep(matrix.pace.pause()) is not :woke {
        fail RunError.not_cleared(matrix.mirror.changes().keys())
      }
    }
  })
}
