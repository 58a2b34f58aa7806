// A panels' driver may go on waiting after a cancel. The matrix is cleared without waiting for it.

import intercom { Lamps, Layout, Matrix, PanelKey, Panels }
import intercom { after, press, release, route, run_with_lamps, wait }
import sim
import tasks
import ./helpers/hearing { all_up, path }
import ./helpers/layouts { booth, commentator, director, producer }
import ./helpers/tally { Tally, light_tally }

with intercom

// Once it's interrupted, it waits this much longer, and then reports an event.
type StubbornPanels { lingers: Duration, report: Panels.next }

StubbornPanels is Panels {
  fn next(self) -> Panels.next {
    event = Panels.next()
    if not tasks.is_canceled() { return event }
    _ = as_cleanup(() => tasks.sleep(@lingers))
    copy @report
  }
}

test "a cancel puts the commentator back on air at once, and a later press opens nothing" {
  sim.set_max_delay(0ms)
  _ = tasks.all(
    () => with Panels = StubbornPanels { lingers: 1s, report: :pressed(producer) } {
      tasks.cancel_when(() => run_with_lamps(booth), () => wait(1s))
    },
    () => {
      press(commentator)
      wait(999ms)
      expect all_up() == ["commentator to producer on"]

      wait(101ms)
      expect all_up() == ["commentator to air on"]
    },
  )

  expect Matrix.set.calls.all(call => not call.args.levels.has(path("producer", "presenter")))
}

const delayed = PanelKey { panel: "floor", number: 1 }

// One more key has a step at once and a timed one, and each notes when its code runs.
fn with_a_delayed_key() -> Layout {
  var layout = booth()
  layout.assign(delayed, [0ms, 300ms].map(delay => {
    after(delay, () => {
      light_tally()
      [route("floor", "stage after {delay}")]
    })
  }))

  layout
}

type Person = Int where 0 <= it <= 3
type Tenths = Int where 0 <= it <= 45
type Event = press(Person) | release(Person) | wait
type Events = List<Event> where it.size <= 20
type Report = pressed(Person) | released(Person) | closed | broke | canceled

const keys = [commentator, producer, director, delayed]

fn event_of(report: Report) -> Panels.next {
  match report {
    :pressed(person) => :pressed(keys[person])
    :released(person) => :released(keys[person])
    :closed => :closed
    :broke => :malformed
    :canceled => :canceled
  }
}

test "whatever is held, and whatever the driver reports later, a cancel ends the show there" (
  events: Events,
  lingers: Tenths,
  report: Report,
  is_deadline: Bool,
) {
  sim.set_max_delay(0ms)
  length = 100ms * events.count(event => event == :wait) + 50ms
  end = Clock.monotonic() + length
  _ = tasks.all(
    () => with Panels = StubbornPanels { lingers: 100ms * lingers, report: event_of(report) } {
      if is_deadline {
        tasks.limit_waits(length, () => run_with_lamps(with_a_delayed_key))
      } else {
        tasks.cancel_when(
          () => run_with_lamps(with_a_delayed_key),
          () => { _ = tasks.sleep(length) },
        )
      }
    },
    () => {
      for event in events {
        match event {
          :press(person) => press(keys[person])
          :release(person) => release(keys[person])
          :wait => wait(100ms)
        }
      }

      wait(50ms)
      expect all_up() == ["commentator to air on"] and Lamps.lit.is_empty()

      calls = Matrix.set.calls.size + Lamps.set.calls.size
      wait(1m)
      expect Matrix.set.calls.size + Lamps.set.calls.size == calls
    },
  )

  expect Tally.light.calls.all(call => call.args.at < end)
}

test "nor does the driver hold up the clearing when a step that runs out of memory ends the run" {
  sim.set_max_delay(0ms)
  _ = tasks.all(
    () => with Panels = StubbornPanels { lingers: 1s, report: :pressed(producer) } {
      expect simulate(
        replay: "task_panic(Desk.apply, 4)",
        () => run_with_lamps(with_a_delayed_key),
      ) fails :crashed
    },
    () => {
      press(commentator)
      press(delayed)
      wait(300ms)
      expect Tally.light.calls.size == 2 and all_up() == ["commentator to air on"]
    },
  )
}
