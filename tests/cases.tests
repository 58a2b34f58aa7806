// Pins down some corners of today's behavior, before the code is reshaped.

import intercom { Crosspoint, Lamp, Lamps, Layout, Level, Matrix, PanelKey, Step }
import intercom { after, at_once, interrupt, press, rehearse, release, route, wait }
import sim
import tasks
import ./helpers/drivers { Connection, SlowMatrix, Wire }
import ./helpers/hearing { all_up, path }
import ./helpers/layouts { booth, commentator, crew_key, director, producer }

with intercom

fn ranked_booth() -> Layout {
  var layout = booth()
  layout.assign(producer, [at_once(() => [interrupt("producer", "presenter", 4)])])
  layout.assign(director, [at_once(() => [interrupt("director", "presenter", 5)])])
  layout
}

test "priorities needn't begin at 1" {
  rehearse(ranked_booth, () => {
    press(producer)
    press(director)
    expect all_up() == ["commentator to air on", "director to presenter on"]
    expect Lamps.lit.keys() == [producer]

    release(director)
    expect all_up() == ["commentator to air on", "producer to presenter on"]
    expect Lamps.lit.is_empty()
  })
}

// Takes this long over the producer's press, and then answers as soon as five steps have panicked.
type OvertakenMatrix { takes: Duration }

OvertakenMatrix is Matrix {
  fn set(self, levels: Map<Crosspoint, Level>) -> Matrix.set {
    if levels.get(path("producer", "presenter")) == :on {
      _ = tasks.sleep(@takes)
      while sim.panic_count() < 5 and tasks.sleep(0s) is :woke {}
    }

    Matrix.set(levels)
  }
}

fn with_bad_steps_between_routes(delay: Duration) -> Layout {
  var layout = ranked_booth()
  var steps: List<Step> = [after(delay, () => [route("crew", "left")])]
  for _ in 0..20 {
    steps.push(at_once(() => panic("a bug in the importer's code")))
  }

  steps.push(at_once(() => [route("crew", "right")]))
  layout.assign(crew_key(0), steps)
  layout
}

fn rehearse_overtaken(delay: Duration, script: concurrent fn()) {
  with Matrix = OvertakenMatrix { takes: delay } {
    rehearse(() => with_bad_steps_between_routes(delay), script)
  }
}

test "a matrix that answers in the middle of a batch's panics still gets the batch in one call" {
  sim.allow_panics(20)
  delay = each(0ms, 100ms)
  expect rehearse_overtaken(delay, () => {
    press(producer)
    press(crew_key(0))
    wait(1s)
    expect Matrix.level("crew", "left") == :on and Matrix.level("crew", "right") == :on
  }) fails :crashed

  expect sim.panic_count() == 20
  expect Matrix.set.calls.all(call => {
    call.args.levels.get(path("crew", "left")) == call.args.levels.get(path("crew", "right"))
  })
}

port Sizes {
  began(at: MonotonicTime, size: Int)
}

fn sizes_since(start: MonotonicTime) -> List<(Duration, Int)> {
  calls = Sizes.began.calls.filter(call => call.args.at >= start)
  calls.map(call => (call.args.at - start, call.args.size))
}

type TimedMatrix {}

TimedMatrix is Matrix {
  fn set(self, levels: Map<Crosspoint, Level>) -> Matrix.set {
    Sizes.began(Clock.monotonic(), levels.size)
    Matrix.set(levels)
  }
}

fn with_80_standing_routes() -> Layout {
  var layout = ranked_booth()
  for number in 1..80 { layout.keep_up("program", "beltpack {number}") }
  layout
}

test "calls to the matrix don't grow after a slow answer, and follow it at once" {
  start = Clock.monotonic()
  with Wire = Connection.new(), Matrix = SlowMatrix { takes: 30ms }, Matrix = TimedMatrix {} {
    rehearse(with_80_standing_routes, () => wait(1m))
  }

  expect sizes_since(start) == [(0ms, 80), (2250ms, 40), (3450ms, 40)]
  expect Matrix.levels.size == 80
}

type SlowLamps {}

SlowLamps is Lamps {
  fn set(self, lamps: Map<PanelKey, Lamp>) -> Lamps.set {
    Sizes.began(Clock.monotonic(), lamps.size)
    for key, lamp in lamps {
      if tasks.sleep(30ms) is not :woke { return :unconfirmed }
      _ = Lamps.set(Map.of_pairs([(key, lamp)]))
    }

    :done
  }
}

fn with_80_rivals() -> Layout {
  var layout = ranked_booth()
  for number in 0..80 {
    layout.assign(crew_key(number), [at_once(() => [interrupt("crew {number}", "presenter", 1)])])
  }

  layout
}

test "nor do calls to the lamps" {
  with Lamps = SlowLamps {} {
    rehearse(with_80_rivals, () => {
      for number in 0..80 { press(crew_key(number)) }
      wait(1m)
      start = Clock.monotonic()
      press(director)
      wait(1m)
      expect sizes_since(start) == [(0ms, 80), (2250ms, 40), (3450ms, 40)]
    })
  }
}

// Takes this long to report a restart.
type LateMatrix { takes: Duration }

LateMatrix is Matrix {
  fn set(self, levels: Map<Crosspoint, Level>) -> Matrix.set {
    answer = Matrix.set(levels)
    if answer == :restarted { _ = tasks.sleep(@takes) }
    answer
  }
}

fn rehearse_late(script: concurrent fn()) {
  with Matrix = LateMatrix { takes: 1500ms }, Matrix = TimedMatrix {} {
    rehearse(with_80_standing_routes, script)
  }
}

test "a driver that's slow to report a restart hasn't run out of time" {
  rehearse_late(() => {
    wait(1s)
    Matrix.restart()
    start = Clock.monotonic()
    press(producer)
    wait(1m)
    expect sizes_since(start) == [(0ms, 1), (1750ms, 81)]
  })
}

test "a restart goes unnoticed if nothing has to change, and the run succeeds" {
  rehearse(ranked_booth, () => {
    Matrix.restart()
    wait(1h)
  })

  expect Matrix.set.calls.size == 1 and Matrix.level("commentator", "air") == :off
}

test "the commentator stays on air for as long as the matrix refuses his mute" {
  rehearse(ranked_booth, () => {
    Matrix.refuses.add(path("commentator", "air"))
    press(commentator)
    wait(1m)
    expect all_up() == ["commentator to air on", "commentator to producer on"]

    Matrix.refuses = Set()
    wait(250ms)
    expect all_up() == ["commentator to producer on"]
  })
}

test "a lamp that one run couldn't darken stays lit in the next" {
  rehearse(ranked_booth, () => {
    press(producer)
    press(director)
    Lamps.is_down = true
  })

  expect Lamps.is_lit(producer)

  Lamps.is_down = false
  rehearse(ranked_booth, () => {
    press(producer)
    wait(1h)
    expect Lamps.is_lit(producer) and Matrix.level("producer", "presenter") == :on
  })
}

test "each wait rounds up to whole milliseconds" {
  rehearse(ranked_booth, () => {
    start = Clock.monotonic()
    for _ in 0..30 { wait(1s / 30) }
    expect Clock.monotonic() - start == 1020ms
  })
}
