// However a run ends, it takes down what its keys set up, or says what it couldn't.

import intercom { Crosspoint, KeyEvents, Matrix, press, rehearse, run, wait }
import tasks
import ./helpers/hearing { has_only_the_program }
import ./helpers/layouts { cameras, feed, studio }

with intercom

test "closing the panels releases the keys that are still held" {
  held_for = each(0ms, 220ms, 1s)
  rehearse(studio, () => {
    press(cameras)
    press(feed)
    wait(held_for)
  })

  expect has_only_the_program()
}

test "a cancel or a deadline releases them too" {
  KeyEvents.send(:pressed(feed))
  if each(true, false) {
    tasks.cancel_when(() => run(studio), () => wait(1s))
  } else {
    tasks.limit_waits(1s, () => run(studio))
  }

  expect Matrix.set.calls.any(call => call.args.levels.values().has(:ducked(12)))
  expect has_only_the_program()
}

test "a run that's canceled before it begins succeeds, and puts up the standing routes" {
  tasks.limit_waits(0s, () => run(studio))
  expect has_only_the_program()
}

test "a broken call to the panels releases them, and is reported" {
  expect rehearse(studio, () => {
    press(cameras)
    KeyEvents.send(:malformed)
  }) fails :panels_broke

  expect has_only_the_program()
}

test "a run that's ending waits out a short outage of the matrix" {
  _ = tasks.all(
    () => rehearse(studio, () => {
      press(cameras)
      Matrix.is_down = true
    }),
    () => {
      wait(3s)
      Matrix.is_down = false
    },
  )

  expect has_only_the_program()
}

test "a route that can't be taken down is reported" {
  stuck = Crosspoint { source: "director", destination: "cameras" }
  rehearse(studio, () => {
    press(cameras)
    Matrix.refuses.add(stuck)
  }) catch e {
    expect e == :not_cleared([stuck])
    expect "{e}" == "the matrix didn't confirm director to cameras"
    return
  }

  panic("the run should have failed")
}

test "a route that's stuck is reported even if the panels broke too" {
  stuck = Crosspoint { source: "director", destination: "cameras" }
  expect rehearse(studio, () => {
    press(cameras)
    Matrix.refuses.add(stuck)
    KeyEvents.send(:malformed)
  }) fails :not_cleared([stuck])
}

test "a duck that can't be lifted is reported, and what was cleared isn't" {
  program = Crosspoint { source: "program", destination: "presenter" }
  expect rehearse(studio, () => {
    press(feed)
    wait(250ms)
    Matrix.refuses.add(program)
  }) fails :not_cleared([program])

  expect Matrix.level("producer", "presenter") == :off
}
