// A panels' driver may go on waiting after a cancel. The matrix is cleared without waiting for it.

import intercom { Matrix, Panels, press, run_with_lamps, wait }
import sim
import tasks
import ./booth { all_up, booth, commentator, path, producer }

with intercom

// Once it's interrupted, it waits this much longer, and then reports an event.
type StubbornPanels { lingers: Duration, report: Panels.next }

StubbornPanels is Panels {
  fn next(self) -> Panels.next {
    event = Panels.next()
    if not tasks.is_canceled() { return event }
    _ = as_cleanup(() => tasks.sleep(@lingers))
    copy @report
  }
}

test "a cancel puts the commentator back on air at once, and a later press opens nothing" {
  sim.set_max_delay(0ms)
  _ = tasks.all(
    () => with Panels = StubbornPanels { lingers: 1s, report: :pressed(producer) } {
      tasks.cancel_when(() => run_with_lamps(booth), () => wait(1s))
    },
    () => {
      press(commentator)
      wait(999ms)
      expect all_up() == ["commentator to producer on"]

      wait(101ms)
      expect all_up() == ["commentator to air on"]
    },
  )

  expect Matrix.set.calls.all(call => not call.args.levels.has(path("producer", "presenter")))
}
