// Tests when a step's code runs, which the matrix alone doesn't show.

import intercom { Layout, Matrix, Panels, after, press, rehearse, release, route }
import sim { Sim }
import ./studio { cameras, interrupt }

with intercom

port Tally {
  light(step: Int, at: MonotonicTime)
}

// The interrupt key gets a step for each delay, which lights the tally and opens a route.
fn with_delays(delays: [Duration]) -> Layout {
  var layout = Layout.new()
  steps = List.filled_by(delays.size, step => {
    after(delays[step], () => {
      Tally.light(step, Clock.monotonic())
      [route("producer", "channel {step}")]
    })
  })

  layout.assign(interrupt, steps)
  layout
}

// Returns each step that has fired, and how long after `start` it did.
fn fired_since(start: MonotonicTime) -> List<(Int, Duration)> {
  Tally.light.calls.map(call => (call.args.step, call.args.at - start))
}

// Holds up every task, as a busy machine would.
port Machine {
  stall(time: Duration)
}

type BusyMachine {}

BusyMachine is Machine {
  fn stall(self, time: Duration) { Sim.delay(time.ms()) }
}

with Machine = BusyMachine {}

// Panels that stall just before they report anything but a press, so that steps are overdue by
// then.
type StallingPanels {}

StallingPanels is Panels {
  fn next(self) -> Panels.next {
    event = Panels.next()
    if event is not :pressed(_) { Machine.stall(1s) }
    event
  }
}

test "a release cancels a step that's overdue, and so does the end of the run" {
  start = Clock.monotonic()
  is_released = each(true, false)
  with Panels = StallingPanels {} {
    rehearse(
      () => with_delays([200ms]),
      () => {
        press(interrupt)
        if is_released { release(interrupt) }
      },
    )
  }

  expect Clock.monotonic() - start >= 1s
  expect Tally.light never called
  expect Matrix.set never called
}

test "a release leaves another key's overdue step to fire" {
  start = Clock.monotonic()
  with Panels = StallingPanels {} {
    rehearse(
      () => with_delays([200ms]),
      () => {
        press(interrupt)
        press(cameras)
        release(cameras)
        expect fired_since(start) == [(0, 1s)]
      },
    )
  }
}
