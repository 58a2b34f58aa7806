// However much has to change, it all gets through to a matrix or lamps that are slow. How it's
// split into calls is in call_sizes.tests.

import intercom { Crosspoint, Lamps, Layout, Level, Matrix }
import intercom { after, at_once, mute, press, rehearse, release, route, wait }
import sim
import tasks
import ./helpers/calls { Calls }
import ./helpers/drivers { Driver, SlowLamps, SlowMatrix, rehearse_on }
import ./helpers/hearing { all_up, listed, open_beltpacks, path }
import ./helpers/layouts { beltpack_call, beltpacks, booth, booth_with_program, booth_with_rivals }
import ./helpers/layouts { commentator, crew_key, director, feed, producer, tallied_feed }
import ./helpers/tally { Tally }

with intercom

fn with_a_growing_call() -> Layout {
  var layout = booth()
  layout.assign(beltpack_call, [
    at_once(() => beltpacks("director", 0, 25)),
    after(2s, () => beltpacks("director", 25, 50)),
  ])

  layout
}

fn hold_the_beltpack_call() {
  wait(1s)
  press(beltpack_call)
  wait(4s)
  expect open_beltpacks("director") == 50
}

test "a release of 50 routes gets through, and then changes go in one call again" {
  rehearse_on(SlowMatrix { driver: each(Driver.all) }, with_a_growing_call, () => {
    hold_the_beltpack_call()
    release(beltpack_call)
    wait(10s)
    expect all_up() == ["commentator to air on"]

    wait(1m)
    earlier = Calls.to_matrix.calls.size
    press(commentator)
    wait(1s)
    expect all_up() == ["commentator to producer on"]
    expect Calls.to_matrix.calls[earlier..].map(call => listed(call.args.levels))
      == [["commentator to air off", "commentator to producer on"]]
  })
}

test "a crosspoint that's refused holds up neither the other 49 nor the next key" {
  number = each(0, 24, 49)
  rehearse_on(SlowMatrix { driver: each(Driver.all) }, with_a_growing_call, () => {
    hold_the_beltpack_call()
    Matrix.refuses.add(path("director", "beltpack {number}"))
    release(beltpack_call)
    wait(10s)
    expect all_up() == ["commentator to air on", "director to beltpack {number} on"]

    press(commentator)
    wait(10s)
    expect all_up() == ["commentator to producer on", "director to beltpack {number} on"]

    Matrix.refuses = Set()
    wait(1s)
    expect all_up() == ["commentator to producer on"]
  })
}

test "many standing routes all come up, even if a call has time for just one" {
  (takes, count, time) = each((50ms, 50, 10s), (1500ms, 10, 2m))
  rehearse_on(
    SlowMatrix { driver: each(Driver.all), takes },
    () => booth_with_program(count),
    () => {
      wait(time)
      expect open_beltpacks("program") == count and Matrix.level("commentator", "air") == :on
    },
  )
}

fn with_45_keys() -> Layout {
  var layout = booth()
  for number in 0..45 {
    layout.assign(crew_key(number), [at_once(() => [route("crew", "beltpack {number}")])])
  }

  layout
}

test "after an outage in which 45 keys were tapped, the next is heard, and none of those" {
  sim.always(
    () => open_beltpacks("crew") == 0,
    () => rehearse_on(SlowMatrix {}, with_45_keys, () => {
      wait(1s)
      Matrix.is_down = true
      for number in 0..45 {
        press(crew_key(number))
        wait(500ms)
        release(crew_key(number))
      }

      Matrix.is_down = false
      press(producer)
      wait(10s)
      expect all_up() == ["commentator to air on", "producer to presenter on"]
    }),
  )
}

fn with_an_aside() -> Layout {
  var layout = booth()
  layout.assign(crew_key(0), [
    at_once(() => beltpacks("commentator", 0, 50) + [mute("commentator", "air")]),
  ])

  layout
}

test "the commentator is never both on air and open to one of 50 beltpacks" {
  sim.always(
    () => Matrix.level("commentator", "air") == :off or open_beltpacks("commentator") == 0,
    () => rehearse_on(SlowMatrix { driver: each(Driver.all) }, with_an_aside, () => {
      wait(1s)
      press(crew_key(0))
      wait(20s)
      expect open_beltpacks("commentator") == 50

      release(crew_key(0))
      wait(10s)
      expect all_up() == ["commentator to air on"]
    }),
  )
}

test "a run that's ending has 4 s, in which it closes 50 microphones if not all are confirmed" {
  start = Clock.monotonic()
  expect rehearse_on(SlowMatrix {}, with_a_growing_call, hold_the_beltpack_call) fails :not_cleared(
    _
  )
  expect Clock.monotonic() - start == 5s + 4s
  expect all_up() == ["commentator to air on"]
}

test "it does the same if it's canceled" {
  expect tasks.cancel_when(
    () => rehearse_on(SlowMatrix {}, with_a_growing_call, () => {
      hold_the_beltpack_call()
      wait(1h)
    }),
    () => wait(6s),
  ) fails :not_cleared(_)

  expect all_up() == ["commentator to air on"]
}

fn rehearse_on_slow_lamps(make_layout: scope fn() -> Layout, script: concurrent fn()) {
  with Lamps = SlowLamps {} { rehearse(make_layout, script) }
}

test "50 slow lamps all light at a takeover, and all go dark at the handback" {
  rehearse_on_slow_lamps(
    () => booth_with_rivals(50),
    () => {
      for number in 0..50 { press(crew_key(number)) }
      press(director)
      wait(10s)
      expect Lamps.lit.size == 50

      release(director)
      wait(10s)
      expect Lamps.lit.is_empty()
    },
  )
}

// Takes 1 s over each call, however few changes it has.
type DelayedMatrix {}

DelayedMatrix is Matrix {
  fn set(self, levels: Map<Crosspoint, Level>) -> Matrix.set {
    _ = tasks.sleep(1s)
    Matrix.set(levels)
  }
}

fn with_a_busy_start() -> Layout {
  var layout = tallied_feed()
  layout.keep_up("program", "presenter")  // This keeps a slow matrix busy from the start.
  layout
}

test "while the matrix is busy, a step still fires on time, and a release still cancels it" {
  held_for = each(199ms, 200ms)
  with Matrix = DelayedMatrix {} {
    rehearse(with_a_busy_start, () => {
      press(feed)
      wait(held_for)
      release(feed)
      wait(1m)
    })
  }

  expect Tally.light.calls.size == if held_for == 200ms { 1 } else { 0 }
  expect Matrix.set.calls.size == 1
}

// The rest of this file plays generated shows on generated slow matrices. Each key takes its own
// microphone off air, and routes it to some beltpacks.

type Number = Int where 0 <= it <= 2
type Count = Int where 0 <= it <= 50
type Tenths = Int where 0 <= it <= 50

// The slowest only just sets one crosspoint in a call's time.
table Speed | takes: Duration {
  slow      | 50ms
  slower    | 300ms
  slowest   | 1900ms
}

type Event =
  | press(Number)
  | release(Number)
  | wait(Tenths)
  | outage(Tenths)
  | restart
  | refuse  // The matrix starts or stops refusing the show's bad crosspoints.

type Events = List<Event> where it.size <= 20

// Each key has this many beltpacks, and one in every `bad_every` is bad.
data Show { counts: [Count; 3], bad_every: Count }

fn on_air(number: Int) -> Crosspoint { path("mic {number}", "air") }

fn Show.layout(self) -> Layout {
  var layout = Layout.new()
  for number, count in @counts {
    layout.keep_up("mic {number}", "air")
    actions = beltpacks("mic {number}", 0, count) + [mute("mic {number}", "air")]
    layout.assign(crew_key(number), [at_once(() => actions)])
  }

  layout
}

fn Show.routes_of(self, number: Number) -> List<Crosspoint> {
  List.filled_by(@counts[number], n => path("mic {number}", "beltpack {n}"))
}

fn Show.bad(self) -> Set<Crosspoint> {
  var bad = Set<Crosspoint>()
  for number in 0..3 {
    for n, way in @routes_of(number) {
      if @bad_every > 0 and n % @bad_every == 0 { bad.add(way) }
    }
  }

  bad
}

fn Show.wanted(self, held: Set<Number>) -> Set<Crosspoint> {
  var wanted = Set<Crosspoint>()
  for number in 0..3 {
    if held.has(number) { wanted.extend(@routes_of(number)) } else { wanted.add(on_air(number)) }
  }

  wanted
}

// Plays an event, and checks that no call opens a route that has been released or muted.
fn Show.play(self, event: Event, edit held: Set<Number>) {
  earlier = Calls.to_matrix.calls.size
  before = @wanted(held)
  match event {
    :press(number) => {
      press(crew_key(number))
      held.add(number)
    }
    :release(number) => {
      release(crew_key(number))
      _ = held.swap_remove(number)
    }
    :wait(tenths) => wait(100ms * tenths)
    :outage(tenths) => {
      Matrix.is_down = true
      wait(100ms * tenths)
      Matrix.is_down = false
    }
    :restart => Matrix.restart()
    :refuse => Matrix.refuses = if Matrix.refuses.is_empty() { @bad() } else { Set() }
  }

  allowed = before.union(@wanted(held))
  for call in Calls.to_matrix.calls[earlier..] {
    expect call.args.levels.all((way, level) => level == :off or allowed.has(way))
  }
}

// Waits until every crosspoint that isn't refused is right.
fn Show.settle(self, patience: Duration, edit held: Set<Number>) {
  wanted = @wanted(held).difference(Matrix.refuses)
  deadline = Clock.monotonic() + patience
  while Set.of(Matrix.levels.keys()).difference(Matrix.refuses) != wanted {
    expect Clock.monotonic() < deadline
    @play(:wait(50), edit held)
  }
}

// Nobody who's on air is heard in a beltpack, except by a crosspoint that may have been refused.
fn nothing_leaks(bad: Set<Crosspoint>) -> Bool {
  Matrix.levels.all((way, _) => {
    way.destination == "air" or bad.has(way) or Matrix.level(way.source, "air") == :off
  })
}

test "every change that's wanted and isn't refused gets through, and cuts go first" (
  show: Show,
  events: Events,
  driver: Driver,
  speed: Speed,
) {
  patience = speed.takes * 4000  // A matrix that queues can be a long way behind.
  bad = show.bad()
  sim.always(
    () => nothing_leaks(bad),
    () => rehearse_on(
      SlowMatrix { driver, takes: speed.takes },
      () => show.layout(),
      () => {
        var held = Set<Number>()
        for event in events { show.play(event, edit held) }

        // A restart is noticed only at the next call, so this makes sure that there is one.
        if events.has(:restart) {
          show.play(if held.has(0) { :release(0) } else { :press(0) }, edit held)
        }

        show.settle(patience, edit held)

        Matrix.refuses = Set()
        for number in 0..3 { show.play(:release(number), edit held) }
        wait(patience)
        expect Set.of(Matrix.levels.keys()) == show.wanted(held)
      },
    ),
  )
}
