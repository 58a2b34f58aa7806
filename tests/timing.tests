// Tests when a step's code runs, which the matrix alone doesn't show.

import intercom { KeyEvents, Layout, Matrix, Panels, after, press, rehearse, release, route, wait }
import ./helpers/layouts { cameras, feed }
import ./helpers/machine { BusyMachine, Machine }
import ./helpers/tally { Tally, light_tally }

with intercom
with Machine = BusyMachine {}

// The feed key gets a step for each delay, which lights the tally and opens a route.
fn with_delays(delays: [Duration]) -> Layout {
  var layout = Layout.new()
  steps = List.filled_by(delays.size, step => {
    after(delays[step], () => {
      light_tally(step: step)
      [route("producer", "channel {step}")]
    })
  })

  layout.assign(feed, steps)
  layout
}

// Returns each step that has fired, and how long after `start` it did.
fn fired_since(start: MonotonicTime) -> List<(Int, Duration)> {
  Tally.light.calls.map(call => (call.args.step, call.args.at - start))
}

test "each step fires once, in order and on time, however often its key is reported down" {
  start = Clock.monotonic()
  rehearse(
    () => with_delays([0s, 200ms, 0s, 50ms]),
    () => {
      for _ in 0..4 {
        press(feed)
        wait(100ms)
      }
    },
  )

  expect fired_since(start) == [(0, 0s), (1, 200ms), (2, 200ms), (3, 250ms)]
}

test "the briefest tap fires the steps that are due at once, and no other" {
  start = Clock.monotonic()
  rehearse(
    () => with_delays([0s, 0s, 1us]),
    () => {
      KeyEvents.send(:pressed(feed))
      release(feed)
      wait(1s)
    },
  )

  expect fired_since(start) == [(0, 0s), (1, 0s)]
  expect Matrix.levels.is_empty()
}

test "a step can wait for years, and delays too long to add up never fall due" {
  year = 24h * 365
  start = Clock.monotonic()
  rehearse(
    () => with_delays([year, forever, forever, 0s]),
    () => {
      press(feed)
      wait(year * 10)
    },
  )

  expect fired_since(start) == [(0, year)]
}

test "a step that fires late doesn't delay the next" {
  start = Clock.monotonic()
  rehearse(
    () => with_delays([200ms, 200ms]),
    () => {
      press(feed)
      Machine.stall(300ms)
      wait(1s)
    },
  )

  expect fired_since(start) == [(0, 300ms), (1, 400ms)]
}

// Panels that stall just before they report anything but a press, so that steps are overdue by
// then.
type StallingPanels {}

StallingPanels is Panels {
  fn next(self) -> Panels.next {
    event = Panels.next()
    if event is not :pressed(_) { Machine.stall(1s) }
    event
  }
}

test "a release cancels a step that's overdue, and so does the end of the run" {
  start = Clock.monotonic()
  is_released = each(true, false)
  with Panels = StallingPanels {} {
    rehearse(
      () => with_delays([200ms]),
      () => {
        press(feed)
        if is_released { release(feed) }
      },
    )
  }

  expect Clock.monotonic() - start >= 1s
  expect Tally.light never called
  expect Matrix.set never called
}

test "a release leaves another key's overdue step to fire" {
  start = Clock.monotonic()
  with Panels = StallingPanels {} {
    rehearse(
      () => with_delays([200ms]),
      () => {
        press(feed)
        press(cameras)
        release(cameras)
        expect fired_since(start) == [(0, 1s)]
      },
    )
  }
}
