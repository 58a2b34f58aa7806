// A panic in the panels' driver ends the run, which still clears the matrix. A step's panic doesn't
// end it, and is in step_panics.tests.

import intercom { Layout, Matrix, Panels, after, duck, press, rehearse, release, route, wait }
import sim
import ./helpers/layouts { Fader, cameras, crew_key, feed, studio_with_a_fader }

with intercom

// The importer's code calls `burn` wherever it runs, and it panics at the call that's `last`.
port Fuse {
  shorten()
}

fn burn(last: Int) {
  Fuse.shorten()
  if Fuse.shorten.calls.size == last { panic("a bug in the importer's code") }
}

type BuggyPanels { last: Int }

BuggyPanels is Panels {
  fn next(self) -> Panels.next {
    event = Panels.next()
    burn(@last)
    event
  }
}

type Number = Int where 0 <= it <= 2
type Event = press(Number) | release(Number) | wait

fn with_buggy_steps(last: Int) -> Layout {
  var layout = Layout.new()
  layout.keep_up("program", "presenter")
  for number in 0..=2 {
    actions = [route("producer", "channel {number}"), duck("program", "presenter", 6)]
    steps = List.filled_by(2, step => {
      after(100ms * step, () => {
        burn(last)
        [actions[step]]
      })
    })

    layout.assign(crew_key(number), steps)
  }

  layout
}

test "wherever a step or the panels' driver panics, the run clears the matrix and fails" (
  events: List<Event>,
  fuse: u8,
) {
  // The panels are asked for each event but a wait, and then for the close, so this call is
  // reached.
  last = 1 + Int(fuse) % (events.count(event => event != :wait) + 1)
  sim.allow_panics(1)
  with Panels = BuggyPanels { last } {
    expect rehearse(
      () => with_buggy_steps(last),
      () => {
        for event in events {
          match event {
            :press(number) => press(crew_key(number))
            :release(number) => release(crew_key(number))
            :wait => wait(100ms)
          }
        }
      },
    ) fails :crashed
  }

  expect Matrix.levels.size == 1 and Matrix.level("program", "presenter") == :on
}

test "a panic in the panels' driver ends the run at once, even after a step's panic" {
  sim.allow_panics(2)
  has_bad_step = each(false, true)
  Fader.depth.answer_next(if has_bad_step { 0 } else { 6 })
  start = Clock.monotonic()
  with Panels = BuggyPanels { last: 3 } {
    expect rehearse(studio_with_a_fader, () => {
      press(cameras)
      press(feed)
      wait(1s)
      expect Matrix.level("director", "cameras") == :on

      press(crew_key(2))
      wait(1h)
    }) fails :crashed
  }

  expect Clock.monotonic() - start == 1s
  expect Matrix.level("director", "cameras") == :off
}
