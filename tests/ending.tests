// However a run ends, it takes down what its keys set up, or says what it couldn't. The times are
// those of README.md, written out so that a change to the code's own is noticed.

import intercom { Crosspoint, KeyEvents, Level, Matrix, press, rehearse, run, wait }
import tasks
import ./helpers/calls { matrix_calls_since, times_of }
import ./helpers/drivers { FaultyMatrix, MatrixFault }
import ./helpers/endings { Ending, run_until }
import ./helpers/hearing { has_only_the_program }
import ./helpers/layouts { cameras, feed, studio }

with intercom

test "closing the panels releases the keys that are still held" {
  held_for = each(0ms, 220ms, 1s)
  rehearse(studio, () => {
    press(cameras)
    press(feed)
    wait(held_for)
  })

  expect has_only_the_program()
}

test "a cancel or a deadline releases them too" {
  KeyEvents.send(:pressed(feed))
  if each(true, false) {
    tasks.cancel_when(() => run(studio), () => wait(1s))
  } else {
    tasks.limit_waits(1s, () => run(studio))
  }

  expect Matrix.set.calls.any(call => call.args.levels.values().has(:ducked(12)))
  expect has_only_the_program()
}

test "a run that's canceled before it begins succeeds, and puts up the standing routes" {
  tasks.limit_waits(0s, () => run(studio))
  expect has_only_the_program()
}

test "a broken call to the panels releases them, and is reported" {
  expect rehearse(studio, () => {
    press(cameras)
    KeyEvents.send(:malformed)
  }) fails :panels_broke

  expect has_only_the_program()
}

test "a run that's ending waits out a short outage of the matrix" {
  _ = tasks.all(
    () => rehearse(studio, () => {
      press(cameras)
      Matrix.is_down = true
    }),
    () => {
      wait(3s)
      Matrix.is_down = false
    },
  )

  expect has_only_the_program()
}

test "a route that can't be taken down is reported" {
  stuck = Crosspoint { source: "director", destination: "cameras" }
  rehearse(studio, () => {
    press(cameras)
    Matrix.refuses.add(stuck)
  }) catch e {
    expect e == :not_cleared([stuck])
    expect "{e}" == "the matrix didn't confirm director to cameras"
    return
  }

  panic("the run should have failed")
}

test "a route that's stuck is reported even if the panels broke too" {
  stuck = Crosspoint { source: "director", destination: "cameras" }
  expect rehearse(studio, () => {
    press(cameras)
    Matrix.refuses.add(stuck)
    KeyEvents.send(:malformed)
  }) fails :not_cleared([stuck])
}

test "a duck that can't be lifted is reported, and what was cleared isn't" {
  program = Crosspoint { source: "program", destination: "presenter" }
  expect rehearse(studio, () => {
    press(feed)
    wait(250ms)
    Matrix.refuses.add(program)
  }) fails :not_cleared([program])

  expect Matrix.level("producer", "presenter") == :off
}

test "however a run ends, it tries the matrix for 4 s, and then reports what's still open" {
  from = Clock.monotonic() + 1s
  fault = each(MatrixFault.all)
  with Matrix = FaultyMatrix { fault, from, outage: 1h } {
    expect run_until(each(Ending.all), studio, [cameras]) fails :not_cleared([
      Crosspoint { source: "director", destination: "cameras" },
    ])
  }

  expect Clock.monotonic() - from == 4s
  expect times_of(matrix_calls_since(from))
    == if fault == :silent { [0ms, 2250ms] } else { List.filled_by(16, n => 250ms * n) }
}

test "however a run ends, its last try can still clear the matrix" {
  ending = each(Ending.all)
  with Matrix = FaultyMatrix { fault: :unconfirmed, from: Clock.monotonic() + 1s, outage: 3750ms } {
    run_until(ending, studio, [cameras])
  }

  expect Matrix.level("director", "cameras") == :off
  expect Matrix.level("program", "presenter") == :on
}

// Never answers, and takes 3 s to return from the first call that's interrupted.
type LingeringMatrix { from: MonotonicTime }

LingeringMatrix is Matrix {
  fn set(self, _levels: Map<Crosspoint, Level>) -> Matrix.set {
    _ = tasks.sleep(forever)
    if Clock.monotonic() == @from { _ = as_cleanup(() => tasks.sleep(3s)) }
    :timed_out
  }
}

test "when the panels close, a call that's slow to stop doesn't use up the 4 s" {
  from = Clock.monotonic() + 1s
  with Matrix = LingeringMatrix { from } {
    expect run_until(:closed, studio, [cameras]) fails :not_cleared(_)
  }

  expect Clock.monotonic() - from == 3s + 4s
}
