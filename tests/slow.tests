// However much has to change, it all gets through to a matrix or lamps that are slow.

import intercom { Lamps, Layout, Matrix }
import intercom { after, at_once, mute, press, rehearse, release, route, wait }
import sim
import tasks
import ./helpers/calls { Calls }
import ./helpers/drivers { Driver, SlowLamps, SlowMatrix, rehearse_on }
import ./helpers/hearing { all_up, listed, open_beltpacks, path }
import ./helpers/layouts { beltpack_call, beltpacks, booth, booth_with_program, booth_with_rivals }
import ./helpers/layouts { commentator, crew_key, director, producer }

with intercom

fn with_a_growing_call() -> Layout {
  var layout = booth()
  layout.assign(beltpack_call, [
    at_once(() => beltpacks("director", 0, 25)),
    after(2s, () => beltpacks("director", 25, 50)),
  ])

  layout
}

fn hold_the_beltpack_call() {
  wait(1s)
  press(beltpack_call)
  wait(4s)
  expect open_beltpacks("director") == 50
}

test "a release of 50 routes gets through, and then changes go in one call again" {
  rehearse_on(SlowMatrix { driver: each(Driver.all) }, with_a_growing_call, () => {
    hold_the_beltpack_call()
    release(beltpack_call)
    wait(10s)
    expect all_up() == ["commentator to air on"]

    wait(1m)
    earlier = Calls.to_matrix.calls.size
    press(commentator)
    wait(1s)
    expect all_up() == ["commentator to producer on"]
    expect Calls.to_matrix.calls[earlier..].map(call => listed(call.args.levels))
      == [["commentator to air off", "commentator to producer on"]]
  })
}

test "a crosspoint that's refused holds up neither the other 49 nor the next key" {
  number = each(0, 24, 49)
  rehearse_on(SlowMatrix { driver: each(Driver.all) }, with_a_growing_call, () => {
    hold_the_beltpack_call()
    Matrix.refuses.add(path("director", "beltpack {number}"))
    release(beltpack_call)
    wait(10s)
    expect all_up() == ["commentator to air on", "director to beltpack {number} on"]

    press(commentator)
    wait(10s)
    expect all_up() == ["commentator to producer on", "director to beltpack {number} on"]

    Matrix.refuses = Set()
    wait(1s)
    expect all_up() == ["commentator to producer on"]
  })
}

test "many standing routes all come up, even if a call has time for just one" {
  (takes, count, time) = each((50ms, 50, 10s), (1500ms, 10, 2m))
  rehearse_on(
    SlowMatrix { driver: each(Driver.all), takes },
    () => booth_with_program(count),
    () => {
      wait(time)
      expect open_beltpacks("program") == count and Matrix.level("commentator", "air") == :on
    },
  )
}

fn with_45_keys() -> Layout {
  var layout = booth()
  for number in 0..45 {
    layout.assign(crew_key(number), [at_once(() => [route("crew", "beltpack {number}")])])
  }

  layout
}

test "after an outage in which 45 keys were tapped, the next is heard, and none of those" {
  sim.always(
    () => open_beltpacks("crew") == 0,
    () => rehearse_on(SlowMatrix {}, with_45_keys, () => {
      wait(1s)
      Matrix.is_down = true
      for number in 0..45 {
        press(crew_key(number))
        wait(500ms)
        release(crew_key(number))
      }

      Matrix.is_down = false
      press(producer)
      wait(10s)
      expect all_up() == ["commentator to air on", "producer to presenter on"]
    }),
  )
}

fn with_an_aside() -> Layout {
  var layout = booth()
  layout.assign(crew_key(0), [
    at_once(() => beltpacks("commentator", 0, 50) + [mute("commentator", "air")]),
  ])

  layout
}

test "the commentator is never both on air and open to one of 50 beltpacks" {
  sim.always(
    () => Matrix.level("commentator", "air") == :off or open_beltpacks("commentator") == 0,
    () => rehearse_on(SlowMatrix { driver: each(Driver.all) }, with_an_aside, () => {
      wait(1s)
      press(crew_key(0))
      wait(20s)
      expect open_beltpacks("commentator") == 50

      release(crew_key(0))
      wait(10s)
      expect all_up() == ["commentator to air on"]
    }),
  )
}

test "a run that's ending has 4 s, in which it closes 50 microphones if not all are confirmed" {
  start = Clock.monotonic()
  expect rehearse_on(SlowMatrix {}, with_a_growing_call, hold_the_beltpack_call) fails :not_cleared(
    _
  )
  expect Clock.monotonic() - start == 5s + 4s
  expect all_up() == ["commentator to air on"]
}

test "it does the same if it's canceled" {
  expect tasks.cancel_when(
    () => rehearse_on(SlowMatrix {}, with_a_growing_call, () => {
      hold_the_beltpack_call()
      wait(1h)
    }),
    () => wait(6s),
  ) fails :not_cleared(_)

  expect all_up() == ["commentator to air on"]
}

fn rehearse_on_slow_lamps(make_layout: scope fn() -> Layout, script: concurrent fn()) {
  with Lamps = SlowLamps {} { rehearse(make_layout, script) }
}

test "50 slow lamps all light at a takeover, and all go dark at the handback" {
  rehearse_on_slow_lamps(
    () => booth_with_rivals(50),
    () => {
      for number in 0..50 { press(crew_key(number)) }
      press(director)
      wait(10s)
      expect Lamps.lit.size == 50

      release(director)
      wait(10s)
      expect Lamps.lit.is_empty()
    },
  )
}
