// Tests when the matrix is tried again, and when a run that's ending gives up on it. The times are
// those of NOTES.md and README.md, written out so that a change to the code's own is noticed.

import intercom { Crosspoint, Level, Matrix, press, rehearse, wait }
import tasks
import ./helpers/calls { matrix_calls_since, times_of }
import ./helpers/drivers { FaultyMatrix, MatrixFault }
import ./helpers/endings { Ending, run_until }
import ./helpers/layouts { all_call, cameras, studio }

with intercom

test "a missed change is sent again every 250 ms, until it's made" {
  from = Clock.monotonic() + 1s
  with Matrix = FaultyMatrix { fault: each(:unconfirmed, :refused), from, outage: 600ms } {
    rehearse(studio, () => {
      wait(1s)
      press(cameras)
      wait(1h)
      expect times_of(matrix_calls_since(from)) == [0ms, 250ms, 500ms, 750ms]
    })
  }
}

test "a missed change goes sooner with the next change" {
  from = Clock.monotonic() + 1s
  with Matrix = FaultyMatrix { fault: :unconfirmed, from, outage: 50ms } {
    rehearse(studio, () => {
      wait(1s)
      press(cameras)
      wait(100ms)
      press(all_call)
      wait(1h)
      expect times_of(matrix_calls_since(from)) == [0ms, 100ms]
    })
  }

  expect Matrix.set.calls[1].args.levels.size == 3
}

test "a matrix that doesn't answer is given 2 s" {
  from = Clock.monotonic() + 1s
  with Matrix = FaultyMatrix { fault: :silent, from, outage: 1s } {
    rehearse(studio, () => {
      wait(1s)
      press(cameras)
      wait(1h)
      expect times_of(matrix_calls_since(from)) == [0ms, 2250ms]
    })
  }
}

test "however a run ends, it tries the matrix for 4 s, and then reports what's still open" {
  from = Clock.monotonic() + 1s
  fault = each(MatrixFault.all)
  with Matrix = FaultyMatrix { fault, from, outage: 1h } {
    expect run_until(each(Ending.all), studio, [cameras]) fails :not_cleared([
      Crosspoint { source: "director", destination: "cameras" },
    ])
  }

  expect Clock.monotonic() - from == 4s
  expect times_of(matrix_calls_since(from))
    == if fault == :silent { [0ms, 2250ms] } else { List.filled_by(16, n => 250ms * n) }
}

test "however a run ends, its last try can still clear the matrix" {
  ending = each(Ending.all)
  with Matrix = FaultyMatrix { fault: :unconfirmed, from: Clock.monotonic() + 1s, outage: 3750ms } {
    run_until(ending, studio, [cameras])
  }

  expect Matrix.level("director", "cameras") == :off
  expect Matrix.level("program", "presenter") == :on
}

// Never answers, and takes 3 s to return from the first call that's interrupted.
type LingeringMatrix { from: MonotonicTime }

LingeringMatrix is Matrix {
  fn set(self, _levels: Map<Crosspoint, Level>) -> Matrix.set {
    _ = tasks.sleep(forever)
    if Clock.monotonic() == @from { _ = as_cleanup(() => tasks.sleep(3s)) }
    :timed_out
  }
}

test "when the panels close, a call that's slow to stop doesn't use up the 4 s" {
  from = Clock.monotonic() + 1s
  with Matrix = LingeringMatrix { from } {
    expect run_until(:closed, studio, [cameras]) fails :not_cleared(_)
  }

  expect Clock.monotonic() - from == 3s + 4s
}
