// A matrix that's down, or that refuses a change, is sent it again for as long as it's wanted. The
// times are those of README.md, written out so that a change to the code's own is noticed.

import intercom { Crosspoint, Level, Matrix, press, rehearse, release, wait }
import ./helpers/calls { matrix_calls_since, times_of }
import ./helpers/drivers { FaultyMatrix }
import ./helpers/hearing { all_up, listed, path, to_presenter }
import ./helpers/layouts { all_call, booth, cameras, commentator, feed, ranked_booth, studio }

with intercom

test "a missed change is sent again every 250 ms, until it's made" {
  from = Clock.monotonic() + 1s
  with Matrix = FaultyMatrix { fault: each(:unconfirmed, :refused), from, outage: 600ms } {
    rehearse(studio, () => {
      wait(1s)
      press(cameras)
      wait(1h)
      expect times_of(matrix_calls_since(from)) == [0ms, 250ms, 500ms, 750ms]
    })
  }
}

test "a missed change goes sooner with the next change" {
  from = Clock.monotonic() + 1s
  with Matrix = FaultyMatrix { fault: :unconfirmed, from, outage: 50ms } {
    rehearse(studio, () => {
      wait(1s)
      press(cameras)
      wait(100ms)
      press(all_call)
      wait(1h)
      expect times_of(matrix_calls_since(from)) == [0ms, 100ms]
    })
  }

  expect Matrix.set.calls[1].args.levels.size == 3
}

test "a matrix that doesn't answer is given 2 s" {
  from = Clock.monotonic() + 1s
  with Matrix = FaultyMatrix { fault: :silent, from, outage: 1s } {
    rehearse(studio, () => {
      wait(1s)
      press(cameras)
      wait(1h)
      expect times_of(matrix_calls_since(from)) == [0ms, 2250ms]
    })
  }
}

test "a route that's released during an outage is never opened afterward" {
  rehearse(studio, () => {
    Matrix.is_down = true
    press(feed)
    wait(1s)
    release(feed)
    calls = Matrix.set.calls.size
    Matrix.is_down = false
    wait(1s)

    opened = to_presenter("producer")
    expect Matrix.set.calls[calls..].map(call => call.args.levels.get(opened)) == [some(Level.off)]
    expect Matrix.level("program", "presenter") == :on
  })
}

// A matrix may set a call's crosspoints one at a time, so whatever turns one off has to come first.
test "after an outage, the commentator is cut from the producer before he's put back on air" {
  rehearse(booth, () => {
    Matrix.is_down = true
    press(commentator)
    release(commentator)
    earlier = Matrix.set.calls.size
    Matrix.is_down = false
    wait(1s)
    expect Matrix.set.calls[earlier..].map(call => listed(call.args.levels))
      == [["commentator to producer off", "commentator to air on"]]
  })
}

test "a crosspoint that's always refused doesn't delay a release" {
  rehearse(studio, () => {
    Matrix.refuses.add(Crosspoint { source: "director", destination: "cameras" })
    press(cameras)
    press(all_call)
    expect Matrix.level("director", "sound") == :on

    release(all_call)
    expect Matrix.level("director", "sound") == :off
  })
}

test "the commentator stays on air for as long as the matrix refuses his mute" {
  rehearse(ranked_booth, () => {
    Matrix.refuses.add(path("commentator", "air"))
    press(commentator)
    wait(1m)
    expect all_up() == ["commentator to air on", "commentator to producer on"]

    Matrix.refuses = Set()
    wait(250ms)
    expect all_up() == ["commentator to producer on"]
  })
}
