// A matrix that restarts comes back with everything off, and has to be sent its routes again.

import intercom { Action, Layout, Matrix, PanelKey }
import intercom { at_once, duck, interrupt, mute, press, rehearse, release, route, wait }
import ./helpers/calls { TimedMatrix, matrix_calls_since, times_and_sizes_of }
import ./helpers/drivers { LateMatrix }
import ./helpers/hearing { all_up, path }
import ./helpers/layouts { booth, booth_with_program, commentator, producer, ranked, ranked_booth }
import ./helpers/tally { Tally, light_tally }

with intercom

const dimmer = PanelKey { panel: "presenter", number: 1 }

fn assign_with_tally(edit layout: Layout, key: PanelKey, actions: List<Action>) {
  layout.assign(key, [
    at_once(() => {
      light_tally(key)
      actions
    }),
  ])
}

fn with_a_duck() -> Layout {
  var layout = booth()
  layout.keep_up("program", "presenter")
  assign_with_tally(edit layout, dimmer, [duck("program", "presenter", 12)])
  assign_with_tally(edit layout, producer, [interrupt("producer", "presenter", 1)])
  assign_with_tally(edit layout, commentator, [
    mute("commentator", "air"),
    route("commentator", "producer"),
  ])
  layout
}

test "after a restart, each route comes back at its present level, and no step runs again" {
  rehearse(with_a_duck, () => {
    press(dimmer)
    press(commentator)
    Matrix.restart()
    earlier = Matrix.set.calls.size
    press(producer)
    wait(1s)
    expect all_up() == [
      "commentator to producer on",
      "producer to presenter on",
      "program to presenter ducked(12)",
    ]

    wait(1h)
    expect Matrix.set.calls[earlier..].all(
      call => not call.args.levels.has(path("commentator", "air"))
    )
    release(commentator)
    expect Matrix.level("commentator", "air") == :on
  })

  expect Tally.light.calls.map(call => call.args.key)
    == [some(dimmer), some(commentator), some(producer)]
}

test "a run that's ending puts all of the standing routes back" {
  rehearse(with_a_duck, () => {
    for key in each<List<PanelKey>>([dimmer, commentator], [dimmer], [producer]) { press(key) }
    Matrix.restart()
  })

  expect all_up() == ["commentator to air on", "program to presenter on"]
}

test "a matrix that's down for 5 s and restarts gets back more than the change that it missed" {
  rehearse(booth, () => {
    Matrix.is_down = true
    Matrix.restart()
    press(producer)
    wait(5s)
    Matrix.is_down = false
    wait(1s)
    expect all_up() == ["commentator to air on", "producer to presenter on"]
  })
}

fn rehearse_with_a_slow_report(script: concurrent fn()) {
  with Matrix = LateMatrix { takes: 1500ms }, Matrix = TimedMatrix {} {
    rehearse(() => ranked(booth_with_program(79)), script)
  }
}

test "a driver that's slow to report a restart hasn't run out of time" {
  rehearse_with_a_slow_report(() => {
    wait(1s)
    Matrix.restart()
    start = Clock.monotonic()
    press(producer)
    wait(1m)
    expect times_and_sizes_of(matrix_calls_since(start)) == [(0ms, 1), (1750ms, 81)]
  })
}

test "a restart goes unnoticed if nothing has to change, and the run succeeds" {
  rehearse(ranked_booth, () => {
    Matrix.restart()
    wait(1h)
  })

  expect Matrix.set.calls.size == 1 and Matrix.level("commentator", "air") == :off
}
