// Steps run late if each one's work grows with the size of the show. That work takes no simulated
// time, so it's measured here by what it allocates. test/load.stet uses the real clock.

import intercom { KeyEvents, Layout, Matrix, PanelKey, after, at_once, route }
import intercom { press, rehearse, release, wait }
import sim
import ./studio { interrupt, studio }

with intercom

// What else there's a lot of.
type Crowd = standing_routes | held_routes | waiting_steps

fn key_of(number: Int) -> PanelKey { PanelKey { panel: "crew", number } }

fn with_crowd(crowd: Crowd, size: Size) -> Layout {
  var layout = studio()
  for number in 0..size {
    match crowd {
      :standing_routes => layout.keep_up("program", "listener {number}")
      :held_routes => layout.assign(key_of(number), [at_once(() => [route("crew", "{number}")])])
      :waiting_steps => layout.assign(key_of(number), [after(1h, () => [])])
    }
  }

  layout
}

// Returns the least that a press, its two timed steps and its release allocate. Some tries take
// more, when a table happens to grow.
fn cost_of_an_interrupt(crowd: Crowd, size: Size) -> Int {
  rehearse(
    () => with_crowd(crowd, size),
    () => {
      for number in 0..size { KeyEvents.send(:pressed(key_of(number))) }
      wait(1s)
      for _ in 0..4 { Meter.record(sim.bytes_allocated(use_the_interrupt)) }
    },
  )

  Meter.record.calls.last_items(4).map(call => call.args.bytes).min() else panic("there were tries")
}

port Meter {
  record(bytes: Int)
}

fn use_the_interrupt() {
  press(interrupt)
  wait(200ms)
  wait(50ms)
  expect Matrix.level("program", "presenter") == :ducked(12)
  release(interrupt)
}

test "a key's work doesn't grow with the routes and the keys that are in use" {
  crowd = each(Crowd.all)
  alone = cost_of_an_interrupt(crowd, 0)
  expect cost_of_an_interrupt(crowd, 2000) <= alone + alone / 10
}
