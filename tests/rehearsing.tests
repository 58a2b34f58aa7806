// Tests the fakes that importers rehearse their layouts with.

import intercom { KeyEvents, Layout, Matrix, after, duck, press, rehearse, route, wait }
import sim
import ./helpers/layouts { all_call, cameras, crew_key, ranked_booth, studio }
import ./helpers/machine { BusyMachine, Machine }
import ./helpers/tally { Tally, light_tally }

with intercom
with Machine = BusyMachine {}

test "a rehearsal works after one whose run failed" {
  expect rehearse(studio, () => KeyEvents.send(:malformed)) fails :panels_broke

  rehearse(studio, () => {
    press(cameras)
    expect Matrix.level("director", "cameras") == :on
  })
}

type Event = pressed | released | closed | broke

test "nothing that one rehearsal's script sends reaches the next" (events: List<Event>) {
  rehearse(studio, () => {
    for event in events {
      KeyEvents.send(match event {
        :pressed => :pressed(all_call)
        :released => :released(all_call)
        :closed => :closed
        :broke => :malformed
      })
    }
  }) catch :panels_broke {}

  rehearse(studio, () => {
    press(cameras)
    expect Matrix.level("director", "cameras") == :on
    expect Matrix.level("director", "sound") == :off
  })
}

fn with_close_steps() -> Layout {
  var layout = Layout.new()
  layout.assign(
    crew_key(0),
    List.filled_by(5, step => after(200us, () => [route("mic", "{step}")])),
  )
  layout
}

test "a wait fires all of the steps that fell due within one millisecond" {
  rehearse(with_close_steps, () => {
    press(crew_key(0))
    wait(1ms)
    expect Matrix.levels.size == 5
  })
}

const fades = [3, 6, 12, 30]

fn with_fades() -> Layout {
  var layout = Layout.new()
  for steps in fades {
    layout.keep_up("music", "{steps}")
    layout.assign(
      crew_key(steps),
      List.filled_by(steps, step => {
        after(1s / steps, () => [duck("music", "{steps}", step + 1)])
      }),
    )
  }

  layout
}

test "four fades that each take a second have all finished after a wait of one" {
  rehearse(with_fades, () => {
    for steps in fades { press(crew_key(steps)) }
    wait(1s)
    for steps in fades { expect Matrix.level("music", "{steps}") == :ducked(steps) }
  })
}

type Micros = Int where 0 <= it <= 1500
type Millis = Int where 0 <= it <= 3
type Deed = route | nothing | bug

// A step's code takes a while, and then opens a route of its own, or sets up nothing.
data Chore { delay: Micros, takes: Millis, deed: Deed }

type Chores = List<Chore> where it.size <= 20
type Macros = List<Chores> where it.size <= 3
type Waits = List<Millis> where it.size <= 10

// Each macro begins with a step that's due at once, which shows when its key was pressed.
fn layout_of(macros: Macros) -> Layout {
  var layout = Layout.new()
  for number, chores in macros {
    steps = List.filled_by(chores.size + 1, step => {
      chore = if step == 0 {
        Chore { delay: 0, takes: 0, deed: :nothing }
      } else {
        chores[step - 1]
      }

      after(1us * chore.delay, () => {
        light_tally(crew_key(number), step)
        Machine.stall(1ms * chore.takes)
        match chore.deed {
          :route => [route("{number}", "{step}")]
          :nothing => []
          :bug => panic("a bug in the importer's code")
        }
      })
    })

    layout.assign(crew_key(number), steps)
  }

  layout
}

fn expect_just_the_due_steps(macros: Macros) {
  for number, chores in macros {
    fired = Tally.light.calls.filter(call => call.args.key == crew_key(number))
    var due = (fired.first() else continue).args.at
    for at, chore in chores {
      due += 1us * chore.delay
      is_due = due <= Clock.monotonic()
      expect (at + 1 < fired.size) == is_due
      expect (Matrix.level("{number}", "{at + 1}") == :on) == (is_due and chore.deed == :route)
    }
  }
}

test "after each press or wait, just the steps that are due have fired, however close or slow" (
  macros: Macros,
  waits: Waits,
) {
  sim.allow_panics(60)
  rehearse(
    () => layout_of(macros),
    () => {
      for number in 0..macros.size {
        press(crew_key(number))
        expect_just_the_due_steps(macros)
      }

      for millis in waits {
        wait(1ms * millis)
        expect_just_the_due_steps(macros)
      }
    },
  ) catch :crashed {
    expect sim.panic_count() > 0
  }
}

test "each wait rounds up to whole milliseconds" {
  rehearse(ranked_booth, () => {
    start = Clock.monotonic()
    for _ in 0..30 { wait(1s / 30) }
    expect Clock.monotonic() - start == 1020ms
  })
}
