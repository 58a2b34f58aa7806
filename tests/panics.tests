// A bug in a step's code or in the panels' driver mustn't leave a microphone open.

import intercom { Layout, Matrix, after, duck, press, rehearse, wait }
import sim
import tasks
import ./studio { cameras, interrupt, studio }

with intercom

port Fader {
  depth() -> Int
}

fn with_a_fader() -> Layout {
  var layout = studio()
  layout.assign(interrupt, [after(200ms, () => [duck("program", "presenter", Fader.depth())])])
  layout
}

test "a step that panics leaves no other key's microphone open" {
  sim.allow_panics(1)
  Fader.depth.answer_next(0)
  tasks.isolated(() => rehearse(with_a_fader, () => {
    press(cameras)
    press(interrupt)
    wait(1s)
  })) catch _ {}

  expect Fader.depth called
  expect Matrix.level("director", "cameras") == :off
}
