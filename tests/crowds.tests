// Steps run late if each one's work grows with the size of the show. That work takes no simulated
// time, so it's measured here by what it allocates. test/load.stet uses the real clock.

import intercom { KeyEvents, Layout, Matrix }
import intercom { after, at_once, duck, interrupt, press, rehearse, release, route, wait }
import sim
import ./helpers/layouts { crew_key, feed, studio }

with intercom

// What else there's a lot of.
type Crowd = standing_routes | held_routes | waiting_steps

fn with_crowd(crowd: Crowd, size: Size) -> Layout {
  var layout = studio()
  for number in 0..size {
    match crowd {
      :standing_routes => layout.keep_up("program", "listener {number}")
      :held_routes => layout.assign(crew_key(number), [at_once(() => [route("crew", "{number}")])])
      :waiting_steps => layout.assign(crew_key(number), [after(1h, () => [])])
    }
  }

  layout
}

// Returns the least that a press, its two timed steps and its release allocate. Some tries take
// more, when a table happens to grow.
fn cost_of_an_interrupt(make_layout: scope fn() -> Layout, size: Size) -> Int {
  rehearse(make_layout, () => {
    for number in 0..size { KeyEvents.send(:pressed(crew_key(number))) }
    wait(1s)
    for _ in 0..4 { Meter.record(sim.bytes_allocated(use_the_interrupt)) }
  })

  Meter.record.calls.last_items(4).map(call => call.args.bytes).min() else panic("there were tries")
}

port Meter {
  record(bytes: Int)
}

fn use_the_interrupt() {
  press(feed)
  wait(200ms)
  wait(50ms)
  expect Matrix.level("program", "presenter") == :ducked(12)
  release(feed)
}

test "a key's work doesn't grow with the routes and the keys that are in use" {
  crowd = each(Crowd.all)
  alone = cost_of_an_interrupt(() => with_crowd(crowd, 0), 0)
  expect cost_of_an_interrupt(() => with_crowd(crowd, 2000), 2000) <= alone + alone / 10
}

// The crowd interrupts destinations of its own, or has lost the presenter's earpiece, or holds it.
type Rivals = elsewhere | outranked | outranking

fn with_rivals(rivals: Rivals, size: Size) -> Layout {
  var layout = studio()
  for number in 0..size {
    destination = if rivals == :elsewhere { "listener {number}" } else { "presenter" }
    priority = if rivals == :outranking { 4 } else { 1 }
    action = interrupt("crew {number}", destination, priority)
    layout.assign(crew_key(number), [at_once(() => [action])])
  }

  layout.assign(crew_key(size), [at_once(() => [interrupt("floor", "presenter", 2)])])
  layout.assign(feed, [
    after(200ms, () => [interrupt("producer", "presenter", 3)]),
    after(50ms, () => [duck("program", "presenter", 12)]),
  ])

  layout
}

test "nor does an interrupt's, with the interrupts that it leaves as they were" {
  rivals = each(Rivals.all)
  alone = cost_of_an_interrupt(() => with_rivals(rivals, 1), 2)
  expect cost_of_an_interrupt(() => with_rivals(rivals, 2000), 2001) <= alone + alone / 10
}
