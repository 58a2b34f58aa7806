// Steps fall behind when their code is slow or the machine stalls. Catching up on them mustn't hold
// up a release.

import intercom { KeyEvents, Layout, Matrix, after, press, rehearse, release, route, wait }
import tasks
import ./machine { BusyMachine, Machine }
import ./studio { cameras, interrupt, studio }

with intercom
with Machine = BusyMachine {}

port Tally {
  light()
}

// The interrupt key's steps are 10 ms apart, and each takes 20 ms, so they're always behind.
fn with_slow_steps() -> Layout {
  var layout = studio()
  steps = List.filled_by(100, step => {
    after(10ms, () => {
      Tally.light()
      Machine.stall(20ms)
      [route("producer", "channel {step}")]
    })
  })

  layout.assign(interrupt, steps)
  layout
}

test "a release stops a macro whose steps are running behind" {
  rehearse(with_slow_steps, () => {
    press(interrupt)
    _ = tasks.sleep(40ms)
    release(interrupt)
    wait(1m)
  })

  // These are the steps that began at 10 ms and 30 ms.
  expect Tally.light.calls.size == 2
}

test "a release cancels an overdue step, even if it's reported behind a press" {
  pressed = each(cameras, interrupt)
  rehearse(with_slow_steps, () => {
    press(interrupt)
    KeyEvents.send(:pressed(pressed))
    KeyEvents.send(:released(interrupt))
    Machine.stall(1s)
    wait(1m)
  })

  expect Tally.light never called
}
