// A step's panic mustn't silence the show. All else goes on as if it had returned no actions.

import intercom { Crosspoint, KeyEvents, Layout, Level, Matrix, Panels, Step }
import intercom { after, at_once, duck, press, rehearse, release, route, run, wait }
import sim
import tasks
import ./helpers/hearing { has_only_the_program, path }
import ./helpers/layouts { Fader }
import ./helpers/layouts { cameras, crew_key, feed, producer, ranked_booth, studio }
import ./helpers/layouts { studio_with_a_fader }
import ./helpers/machine { BusyMachine, Machine }
import ./helpers/tally { Tally, light_tally }

with intercom
with Machine = BusyMachine {}

const to_cameras = Crosspoint { source: "director", destination: "cameras" }

fn bad_step(delay: Duration) -> Step {
  after(delay, () => {
    light_tally()
    panic("a bug in the importer's code")
  })
}

// The producer's key gets these steps.
fn studio_with(take steps: List<Step>) -> Layout {
  var layout = studio()
  layout.assign(feed, steps)
  layout
}

test "a timed step's panic leaves its key's other steps and the director's route alone" {
  sim.allow_panics(1)
  expect rehearse(
    () => studio_with([
      after(200ms, () => [route("producer", "presenter")]),
      bad_step(50ms),
      after(50ms, () => [duck("program", "presenter", 12)]),
    ]),
    () => {
      press(cameras)
      press(feed)
      wait(299ms)
      expect Matrix.level("director", "cameras") == :on
      expect Matrix.level("producer", "presenter") == :on
      expect Matrix.level("program", "presenter") == :on

      wait(1ms)
      expect Matrix.level("program", "presenter") == :ducked(12)

      release(feed)
      expect Matrix.level("producer", "presenter") == :off
      expect Matrix.level("program", "presenter") == :on
      expect Matrix.level("director", "cameras") == :on
      expect Matrix.set.calls.count(call => call.args.levels.has(to_cameras)) == 1
    },
  ) fails :crashed

  expect has_only_the_program()
  expect Tally.light.calls.size == 1 and sim.panic_count() == 1
}

test "a step that panics at the press leaves the next to fire, and is tried once for each press" {
  sim.allow_panics(2)
  expect rehearse(
    () => studio_with([bad_step(0s), at_once(() => [route("producer", "presenter")])]),
    () => {
      press(feed)
      expect Matrix.level("producer", "presenter") == :on

      press(feed)
      expect Tally.light.calls.size == 1

      release(feed)
      expect Matrix.level("producer", "presenter") == :off

      press(feed)
      expect Matrix.level("producer", "presenter") == :on
      expect Tally.light.calls.size == 2

      press(cameras)
      expect Matrix.level("director", "cameras") == :on
    },
  ) fails :crashed
}

test "the other steps of a moment reach the matrix in one call, however many of its steps panic" {
  panics = each(1, 200)
  sim.allow_panics(panics)
  expect rehearse(
    () => {
      var layout = studio()
      layout.assign(crew_key(0), [after(100ms, () => [route("a", "x")])])
      for number in 1..=panics { layout.assign(crew_key(number), [bad_step(100ms)]) }
      layout.assign(crew_key(panics + 1), [after(100ms, () => [route("c", "x")])])
      layout
    },
    () => {
      for number in 0..panics + 2 { press(crew_key(number)) }
      calls = Matrix.set.calls.size
      wait(100ms)
      expect Matrix.level("a", "x") == :on and Matrix.level("c", "x") == :on
      expect Matrix.set.calls.size == calls + 1
    },
  ) fails :crashed

  expect Tally.light.calls.size == panics
}

// Panels that hold each event for 10 ms before they return it.
type SlowPanels {}

SlowPanels is Panels {
  fn next(self) -> Panels.next {
    event = Panels.next()
    _ = tasks.sleep(10ms)
    event
  }
}

test "a release isn't lost if the driver has it in hand when a step panics" {
  sim.allow_panics(1)
  with Panels = SlowPanels {} {
    expect rehearse(
      () => studio_with([bad_step(100ms)]),
      () => {
        press(cameras)
        press(feed)
        wait(115ms)
        release(cameras)
        expect Tally.light never called and Matrix.level("director", "cameras") == :on

        wait(10ms)
        expect Tally.light called and Matrix.level("director", "cameras") == :off
      },
    ) fails :crashed
  }
}

// It lights the tally if the director's microphone is open as it begins.
fn slow_bad_step() -> Step {
  after(10ms, () => {
    if Matrix.level("director", "cameras") == :on { light_tally() }
    Machine.stall(20ms)
    panic("a bug in the importer's code")
  })
}

test "slow steps that all panic don't keep a release from the matrix" {
  sim.allow_panics(100)
  expect rehearse(
    () => studio_with(List.filled_by(100, _ => slow_bad_step())),
    () => {
      press(cameras)
      press(feed)
      _ = tasks.sleep(40ms)
      release(cameras)
      wait(1m)
    },
  ) fails :crashed

  // These are the steps that began at 10 ms and 30 ms.
  expect Tally.light.calls.size == 2 and sim.panic_count() == 100
}

test "a step that would panic does no harm if its key is released first" {
  rehearse(
    () => studio_with([bad_step(200ms)]),
    () => {
      press(feed)
      wait(199ms)
      release(feed)
      wait(801ms)
    },
  )

  expect Tally.light never called
}

test "a matrix that can't be cleared is reported ahead of a step's panic" {
  sim.allow_panics(1)
  delay = each(0ms, 100ms)
  expect rehearse(
    () => studio_with([bad_step(delay)]),
    () => {
      press(feed)
      wait(1s)
      press(cameras)
      Matrix.is_down = true
    },
  ) fails :not_cleared([to_cameras])
}

test "so is a broken call to the panels" {
  sim.allow_panics(1)
  delay = each(0ms, 100ms)
  expect rehearse(
    () => studio_with([bad_step(delay)]),
    () => {
      press(feed)
      wait(1s)
      KeyEvents.send(:malformed)
    },
  ) fails :panels_broke
}

test "a step's panic is reported however soon after it the run is closed or canceled" {
  sim.allow_panics(1)
  sim.set_max_delay(0ms)
  delay = each(0ms, 100ms)
  is_closed = each(true, false)
  KeyEvents.send(:pressed(cameras))
  KeyEvents.send(:pressed(feed))
  expect tasks.cancel_when(
    () => run(() => studio_with([
      bad_step(delay),
      at_once(() => [route("producer", "presenter")]),
    ])),
    () => {
      if delay > 0s { _ = tasks.sleep(delay) }
      while sim.panic_count() == 0 { _ = tasks.sleep(0s) }
      for _ in 0..each(0..8) { _ = tasks.sleep(0s) }
      if is_closed {
        KeyEvents.send(:closed)
        wait(1s)
      }
    },
  ) fails :crashed

  expect has_only_the_program()
}

test "the error's text doesn't say that the keys were released" {
  expect "{intercom.RunError.crashed}" == "a step or the panels' driver crashed"
}

test "running out of memory in the middle of a step still ends the run, so no half of it stays" {
  delay = each(0ms, 100ms)
  start = Clock.monotonic()
  feeds = [route("producer", "presenter"), route("producer", "guest")]
  expect simulate(replay: "task_panic(Desk.apply, 2)", () => {
    rehearse(
      () => studio_with([after(delay, () => feeds)]),
      () => {
        press(feed)
        wait(1h)
      },
    )
  }) fails :crashed

  expect Clock.monotonic() - start == delay
  expect has_only_the_program()
}

test "in any order of tasks, the held keys get their routes, and the released one leaves none" {
  sim.allow_panics(9)
  expect simulate(
    only: [],
    () => rehearse(
      () => {
        var layout = studio()
        for number in 0..3 {
          layout.assign(crew_key(number), [
            bad_step(0s),
            at_once(() => [route("crew {number}", "left")]),
            bad_step(100ms),
            at_once(() => [route("crew {number}", "right")]),
            bad_step(0s),
          ])
        }

        layout
      },
      () => {
        tasks.each_index(3, number => {
          press(crew_key(number))
          _ = tasks.sleep(sim.one_of([0ms, 100ms]))
          if number == 0 { release(crew_key(number)) }
        })

        wait(1s)
        expect Matrix.levels.size == 5
        for number in 1..3 {
          expect ["left", "right"].all(side => Matrix.level("crew {number}", side) == :on)
        }
      },
    ),
  ) fails :crashed

  expect has_only_the_program()
}

test "a step that panics leaves no other key's microphone open" {
  sim.allow_panics(1)
  Fader.depth.answer_next(0)
  expect rehearse(studio_with_a_fader, () => {
    press(cameras)
    press(feed)
    wait(1s)
  }) fails :crashed

  expect Fader.depth called
  expect Matrix.level("director", "cameras") == :off
}

// Takes this long over the producer's press, and then answers as soon as five steps have panicked.
type OvertakenMatrix { takes: Duration }

OvertakenMatrix is Matrix {
  fn set(self, levels: Map<Crosspoint, Level>) -> Matrix.set {
    if levels.get(path("producer", "presenter")) == :on {
      _ = tasks.sleep(@takes)
      while sim.panic_count() < 5 and tasks.sleep(0s) is :woke {}
    }

    Matrix.set(levels)
  }
}

fn with_bad_steps_between_routes(delay: Duration) -> Layout {
  var layout = ranked_booth()
  var steps: List<Step> = [after(delay, () => [route("crew", "left")])]
  for _ in 0..20 {
    steps.push(at_once(() => panic("a bug in the importer's code")))
  }

  steps.push(at_once(() => [route("crew", "right")]))
  layout.assign(crew_key(0), steps)
  layout
}

fn rehearse_overtaken(delay: Duration, script: concurrent fn()) {
  with Matrix = OvertakenMatrix { takes: delay } {
    rehearse(() => with_bad_steps_between_routes(delay), script)
  }
}

test "a matrix that answers in the middle of a batch's panics still gets the batch in one call" {
  sim.allow_panics(20)
  delay = each(0ms, 100ms)
  expect rehearse_overtaken(delay, () => {
    press(producer)
    press(crew_key(0))
    wait(1s)
    expect Matrix.level("crew", "left") == :on and Matrix.level("crew", "right") == :on
  }) fails :crashed

  expect sim.panic_count() == 20
  expect Matrix.set.calls.all(call => {
    call.args.levels.get(path("crew", "left")) == call.args.levels.get(path("crew", "right"))
  })
}
