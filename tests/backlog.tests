// Plays generated shows on generated slow matrices. Each key takes its own microphone off air, and
// routes it to some beltpacks.

import intercom { Crosspoint, Layout, Matrix, at_once, mute, press, release, wait }
import sim
import ./helpers/calls { Calls }
import ./helpers/drivers { Driver, SlowMatrix, rehearse_on }
import ./helpers/hearing { path }
import ./helpers/layouts { beltpacks, crew_key }

with intercom

type Number = Int where 0 <= it <= 2
type Count = Int where 0 <= it <= 50
type Tenths = Int where 0 <= it <= 50

// The slowest only just sets one crosspoint in a call's time.
table Speed | takes: Duration {
  slow      | 50ms
  slower    | 300ms
  slowest   | 1900ms
}

type Event =
  | press(Number)
  | release(Number)
  | wait(Tenths)
  | outage(Tenths)
  | restart
  | refuse  // The matrix starts or stops refusing the show's bad crosspoints.

type Events = List<Event> where it.size <= 20

// Each key has this many beltpacks, and one in every `bad_every` is bad.
data Show { counts: [Count; 3], bad_every: Count }

fn on_air(number: Int) -> Crosspoint { path("mic {number}", "air") }

fn Show.layout(self) -> Layout {
  var layout = Layout.new()
  for number, count in @counts {
    layout.keep_up("mic {number}", "air")
    actions = beltpacks("mic {number}", 0, count) + [mute("mic {number}", "air")]
    layout.assign(crew_key(number), [at_once(() => actions)])
  }

  layout
}

fn Show.routes_of(self, number: Number) -> List<Crosspoint> {
  List.filled_by(@counts[number], n => path("mic {number}", "beltpack {n}"))
}

fn Show.bad(self) -> Set<Crosspoint> {
  var bad = Set<Crosspoint>()
  for number in 0..3 {
    for n, way in @routes_of(number) {
      if @bad_every > 0 and n % @bad_every == 0 { bad.add(way) }
    }
  }

  bad
}

fn Show.wanted(self, held: Set<Number>) -> Set<Crosspoint> {
  var wanted = Set<Crosspoint>()
  for number in 0..3 {
    if held.has(number) { wanted.extend(@routes_of(number)) } else { wanted.add(on_air(number)) }
  }

  wanted
}

// Plays an event, and checks that no call opens a route that has been released or muted.
fn Show.play(self, event: Event, edit held: Set<Number>) {
  earlier = Calls.to_matrix.calls.size
  before = @wanted(held)
  match event {
    :press(number) => {
      press(crew_key(number))
      held.add(number)
    }
    :release(number) => {
      release(crew_key(number))
      _ = held.swap_remove(number)
    }
    :wait(tenths) => wait(100ms * tenths)
    :outage(tenths) => {
      Matrix.is_down = true
      wait(100ms * tenths)
      Matrix.is_down = false
    }
    :restart => Matrix.restart()
    :refuse => Matrix.refuses = if Matrix.refuses.is_empty() { @bad() } else { Set() }
  }

  allowed = before.union(@wanted(held))
  for call in Calls.to_matrix.calls[earlier..] {
    expect call.args.levels.all((way, level) => level == :off or allowed.has(way))
  }
}

// Waits until every crosspoint that isn't refused is right.
fn Show.settle(self, patience: Duration, edit held: Set<Number>) {
  wanted = @wanted(held).difference(Matrix.refuses)
  deadline = Clock.monotonic() + patience
  while Set.of(Matrix.levels.keys()).difference(Matrix.refuses) != wanted {
    expect Clock.monotonic() < deadline
    @play(:wait(50), edit held)
  }
}

// Nobody who's on air is heard in a beltpack, except by a crosspoint that may have been refused.
fn nothing_leaks(bad: Set<Crosspoint>) -> Bool {
  Matrix.levels.all((way, _) => {
    way.destination == "air" or bad.has(way) or Matrix.level(way.source, "air") == :off
  })
}

test "every change that's wanted and isn't refused gets through, and cuts go first" (
  show: Show,
  events: Events,
  driver: Driver,
  speed: Speed,
) {
  patience = speed.takes * 4000  // A matrix that queues can be a long way behind.
  bad = show.bad()
  sim.always(
    () => nothing_leaks(bad),
    () => rehearse_on(
      SlowMatrix { driver, takes: speed.takes },
      () => show.layout(),
      () => {
        var held = Set<Number>()
        for event in events { show.play(event, edit held) }

        // A restart is noticed only at the next call, so this makes sure that there is one.
        if events.has(:restart) {
          show.play(if held.has(0) { :release(0) } else { :press(0) }, edit held)
        }

        show.settle(patience, edit held)

        Matrix.refuses = Set()
        for number in 0..3 { show.play(:release(number), edit held) }
        wait(patience)
        expect Set.of(Matrix.levels.keys()) == show.wanted(held)
      },
    ),
  )
}
