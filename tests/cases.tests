// Pins down some corners of today's behavior, before the code is reshaped.

import intercom { Crosspoint, Lamps, Layout, Level, Matrix, Step }
import intercom { after, at_once, press, rehearse, release, route, wait }
import sim
import tasks
import ./helpers/calls { TimedMatrix, lamp_calls_since, matrix_calls_since, times_and_sizes_of }
import ./helpers/drivers { Connection, LateMatrix, SlowLamps, SlowMatrix, Wire }
import ./helpers/hearing { all_up, path }
import ./helpers/layouts { booth_with_program, booth_with_rivals, commentator, crew_key, director }
import ./helpers/layouts { producer, ranked, ranked_booth }

with intercom

test "priorities needn't begin at 1" {
  rehearse(ranked_booth, () => {
    press(producer)
    press(director)
    expect all_up() == ["commentator to air on", "director to presenter on"]
    expect Lamps.lit.keys() == [producer]

    release(director)
    expect all_up() == ["commentator to air on", "producer to presenter on"]
    expect Lamps.lit.is_empty()
  })
}

// Takes this long over the producer's press, and then answers as soon as five steps have panicked.
type OvertakenMatrix { takes: Duration }

OvertakenMatrix is Matrix {
  fn set(self, levels: Map<Crosspoint, Level>) -> Matrix.set {
    if levels.get(path("producer", "presenter")) == :on {
      _ = tasks.sleep(@takes)
      while sim.panic_count() < 5 and tasks.sleep(0s) is :woke {}
    }

    Matrix.set(levels)
  }
}

fn with_bad_steps_between_routes(delay: Duration) -> Layout {
  var layout = ranked_booth()
  var steps: List<Step> = [after(delay, () => [route("crew", "left")])]
  for _ in 0..20 {
    steps.push(at_once(() => panic("a bug in the importer's code")))
  }

  steps.push(at_once(() => [route("crew", "right")]))
  layout.assign(crew_key(0), steps)
  layout
}

fn rehearse_overtaken(delay: Duration, script: concurrent fn()) {
  with Matrix = OvertakenMatrix { takes: delay } {
    rehearse(() => with_bad_steps_between_routes(delay), script)
  }
}

test "a matrix that answers in the middle of a batch's panics still gets the batch in one call" {
  sim.allow_panics(20)
  delay = each(0ms, 100ms)
  expect rehearse_overtaken(delay, () => {
    press(producer)
    press(crew_key(0))
    wait(1s)
    expect Matrix.level("crew", "left") == :on and Matrix.level("crew", "right") == :on
  }) fails :crashed

  expect sim.panic_count() == 20
  expect Matrix.set.calls.all(call => {
    call.args.levels.get(path("crew", "left")) == call.args.levels.get(path("crew", "right"))
  })
}

test "calls to the matrix don't grow after a slow answer, and follow it at once" {
  start = Clock.monotonic()
  with Wire = Connection.new(), Matrix = SlowMatrix { takes: 30ms } {
    rehearse(() => ranked(booth_with_program(79)), () => wait(1m))
  }

  expect times_and_sizes_of(matrix_calls_since(start)) == [(0ms, 80), (2250ms, 40), (3450ms, 40)]
  expect Matrix.levels.size == 80
}

test "nor do calls to the lamps" {
  with Lamps = SlowLamps { takes: 30ms } {
    rehearse(
      () => ranked(booth_with_rivals(80)),
      () => {
        for number in 0..80 { press(crew_key(number)) }
        wait(1m)
        start = Clock.monotonic()
        press(director)
        wait(1m)
        expect times_and_sizes_of(lamp_calls_since(start))
          == [(0ms, 80), (2250ms, 40), (3450ms, 40)]
      },
    )
  }
}

fn rehearse_late(script: concurrent fn()) {
  with Matrix = LateMatrix { takes: 1500ms }, Matrix = TimedMatrix {} {
    rehearse(() => ranked(booth_with_program(79)), script)
  }
}

test "a driver that's slow to report a restart hasn't run out of time" {
  rehearse_late(() => {
    wait(1s)
    Matrix.restart()
    start = Clock.monotonic()
    press(producer)
    wait(1m)
    expect times_and_sizes_of(matrix_calls_since(start)) == [(0ms, 1), (1750ms, 81)]
  })
}

test "a restart goes unnoticed if nothing has to change, and the run succeeds" {
  rehearse(ranked_booth, () => {
    Matrix.restart()
    wait(1h)
  })

  expect Matrix.set.calls.size == 1 and Matrix.level("commentator", "air") == :off
}

test "the commentator stays on air for as long as the matrix refuses his mute" {
  rehearse(ranked_booth, () => {
    Matrix.refuses.add(path("commentator", "air"))
    press(commentator)
    wait(1m)
    expect all_up() == ["commentator to air on", "commentator to producer on"]

    Matrix.refuses = Set()
    wait(250ms)
    expect all_up() == ["commentator to producer on"]
  })
}

test "a lamp that one run couldn't darken stays lit in the next" {
  rehearse(ranked_booth, () => {
    press(producer)
    press(director)
    Lamps.is_down = true
  })

  expect Lamps.is_lit(producer)

  Lamps.is_down = false
  rehearse(ranked_booth, () => {
    press(producer)
    wait(1h)
    expect Lamps.is_lit(producer) and Matrix.level("producer", "presenter") == :on
  })
}

test "each wait rounds up to whole milliseconds" {
  rehearse(ranked_booth, () => {
    start = Clock.monotonic()
    for _ in 0..30 { wait(1s / 30) }
    expect Clock.monotonic() - start == 1020ms
  })
}
