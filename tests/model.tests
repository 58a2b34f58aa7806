// Plays generated key presses on generated layouts, and compares the matrix and the lamps with a
// plain model.

import intercom { Crosspoint, Lamp, Lamps, Layout, Level, Matrix, PanelKey, ProtectedMatrix }
import intercom { after, press, rehearse, release, run_with_lamps, wait }
import sim
import tasks

with intercom

// There are few of everything, so that keys often meet on a crosspoint, and steps on a tick.
const tick = 100ms

// Each key shares its panel with one other, and its number with another.
table Button | panel: Str | number: Int {
  director_1 | "director" | 1
  director_2 | "director" | 2
  producer_1 | "producer" | 1
  producer_2 | "producer" | 2
}

fn Button.key(self) -> PanelKey { PanelKey { panel: @panel, number: @number } }

type Channel = cameras | sound | presenter
type Source = mic | phone
type Ticks = Int where 0 <= it <= 3
type Depth = Int where 1 <= it <= 3
type Rank = Int where 1 <= it <= 3

type Deed =
  | route(Source, Channel)
  | duck(Source, Channel, Depth)
  | interrupt(Source, Channel, Rank)
  | mute(Source, Channel)

type Event = press(Button) | release(Button) | wait(Ticks) | outage(Button) | restart

data Line { button: Button, delay: Ticks, deeds: List<Deed> }

const spare = PanelKey { panel: "spare", number: 1 }

// The only standing route is from the mic to the presenter.
fn layout_of(lines: [Line]) -> Layout {
  var layout = Layout.new()
  layout.keep_up("mic", "presenter")
  layout.assign(spare, [after(0s, () => [intercom.route("spare", "spare")])])
  for button in Button.all {
    steps = lines
      .filter(line => line.button == button)
      .map(line => { after(tick * line.delay, () => line.deeds.map(action_of)) })
    layout.assign(button.key(), steps)
  }

  layout
}

fn action_of(deed: Deed) -> intercom.Action {
  match deed {
    :route(source, channel) => intercom.route(source.name, channel.name)
    :duck(source, channel, depth) => intercom.duck(source.name, channel.name, depth)
    :interrupt(source, channel, rank) => intercom.interrupt(source.name, channel.name, rank)
    :mute(source, channel) => intercom.mute(source.name, channel.name)
  }
}

// What a key has asked of a crosspoint so far. A 0 stands for no duck, or no interrupt.
data Asked { is_routed: Bool = false, duck: Int = 0, rank: Int = 0, is_muted: Bool = false }

// The model keeps no owners and no timers. It only knows how long each key has been held.
fn asked_of(lines: [Line], button: Button, ticks: Int, path: (Source, Channel)) -> Asked {
  var due = 0, asked = Asked {}
  for line in lines.filter(line => line.button == button) {
    due += line.delay
    if due > ticks { break }
    for deed in line.deeds {
      match deed {
        :route(source, channel) => if (source, channel) == path { asked.is_routed = true }
        :duck(source, channel, depth) => if (source, channel) == path { asked.duck = depth }
        :interrupt(source, channel, rank) => if (source, channel) == path { asked.rank = rank }
        :mute(source, channel) => if (source, channel) == path { asked.is_muted = true }
      }
    }
  }

  asked
}

fn is_outranked(lines: [Line], held_for: Map<Button, Int>, channel: Channel, rank: Int) -> Bool {
  held_for.any((button, ticks) => {
    Source.all.any(source => asked_of(lines, button, ticks, (source, channel)).rank > rank)
  })
}

fn expected_level(lines: [Line], held_for: Map<Button, Int>, path: (Source, Channel)) -> Level {
  is_muted = held_for.any((button, ticks) => asked_of(lines, button, ticks, path).is_muted)
  var is_up = path == (:mic, :presenter) and not is_muted, deepest = 0
  for button, ticks in held_for {
    asked = asked_of(lines, button, ticks, path)
    if asked.is_routed { is_up = true }
    if asked.rank > 0 and not is_outranked(lines, held_for, path.1, asked.rank) { is_up = true }
    deepest = max(deepest, asked.duck)
  }

  if not is_up { :off } else if deepest == 0 { :on } else { :ducked(deepest) }
}

fn is_busy(lines: [Line], held_for: Map<Button, Int>, button: Button) -> Bool {
  ticks = held_for.get(button) else return false
  Channel.all.any(channel => Source.all.any(source => {
    rank = asked_of(lines, button, ticks, (source, channel)).rank
    rank > 0
      and is_outranked(lines, held_for, channel, rank)
      and expected_level(lines, held_for, (source, channel)) == :off
  }))
}

// Plays an event, and keeps track of how long each key has been held.
fn play(event: Event, edit held_for: Map<Button, Int>) {
  match event {
    :press(button) => {
      press(button.key())
      _ = held_for.get_or_insert(button, 0)
    }
    :release(button) => {
      release(button.key())
      _ = held_for.swap_remove(button)
    }
    :wait(ticks) => pass_time(ticks, edit held_for)
    // A key is released while the matrix is down, and the retry has time to arrive.
    :outage(button) => {
      Matrix.is_down = true
      play(:release(button), edit held_for)
      Matrix.is_down = false
      pass_time(3, edit held_for)
    }
    // The matrix restarts, and then a tap on the spare key gives it a call to answer.
    :restart => {
      Matrix.restart()
      press(spare)
      release(spare)
      pass_time(3, edit held_for)
    }
  }
}

fn pass_time(ticks: Int, edit held_for: Map<Button, Int>) {
  wait(tick * ticks)
  for button in held_for.keys() { held_for[button] += ticks }
}

fn expect_model_levels(lines: [Line], held_for: Map<Button, Int>) {
  for channel in Channel.all {
    for source in Source.all {
      expected = expected_level(lines, held_for, (source, channel))
      expect Matrix.level(source.name, channel.name) == expected
    }
  }
}

fn expect_model_lamps(lines: [Line], held_for: Map<Button, Int>) {
  for button in Button.all {
    expect Lamps.is_lit(button.key()) == is_busy(lines, held_for, button)
  }
}

fn expect_the_model_throughout(lines: [Line], events: [Event]) {
  rehearse(
    () => layout_of(lines),
    () => {
      var held_for = Map<Button, Int>()
      for event in events {
        play(event, edit held_for)
        expect_model_levels(lines, held_for)
        expect_model_lamps(lines, held_for)
      }
    },
  )

  expect Matrix.levels.size == 1 and Matrix.level("mic", "presenter") == :on
  expect Lamps.lit.is_empty()
}

test "the matrix and the lamps always agree with the model" (
  lines: List<Line>,
  events: List<Event>,
) {
  expect_the_model_throughout(lines, events)
}

// Few generated deeds meet on the standing route, so here each key begins with one that does.
fn standing_contest() -> List<Line> {
  [
    Line { button: :director_1, delay: 0, deeds: [:mute(:mic, :presenter)] },
    Line { button: :director_2, delay: 1, deeds: [:mute(:mic, :presenter)] },
    Line { button: :producer_1, delay: 0, deeds: [:interrupt(:mic, :presenter, 1)] },
    Line { button: :producer_2, delay: 0, deeds: [:interrupt(:phone, :presenter, 2)] },
  ]
}

test "they also do while keys mute and interrupt the standing route" (
  more_lines: List<Line>,
  events: List<Event>,
) {
  presses = Button.all.map(button => Event.press(button))
  expect_the_model_throughout(standing_contest() + more_lines, presses + events)
}

// A call that takes a while, skips some of its changes, and may or may not say which.
data Mishap { takes: Ticks, skipped: List<Channel>, answer: Answer }
type Answer = refused | unconfirmed | silence

// Has one mishap for each call, until they run out. It may panic in place of `unconfirmed`.
type ErraticMatrix { mishaps: List<Mishap>, panics: Bool = false }

ErraticMatrix is Matrix {
  fn set(self, levels: Map<Crosspoint, Level>) -> Matrix.set {
    mishap = @mishaps.get(Matrix.set.calls.size) else return Matrix.set(levels)
    _ = tasks.sleep(tick * mishap.takes)

    var made = copy levels
    made.retain((path, _) => not mishap.skipped.any(channel => channel.name == path.destination))
    answer = Matrix.set(made)
    if answer != :done { return answer }

    match mishap.answer {
      :refused => :refused(Set.of(levels.keys().filter(path => not made.has(path))))
      :unconfirmed => if @panics { panic("a bug in the importer's driver") } else { :unconfirmed }
      :silence => {
        _ = tasks.sleep(forever)
        :timed_out
      }
    }
  }
}

fn expect_the_model_in_the_end(lines: [Line], events: [Event], mishaps: Size, run: fn()) {
  // There's time for every step, and then for every mishap to time out and be retried.
  settling_ticks = 3 * lines.size + 25 * (mishaps + 1)
  sim.set_max_delay(0ms)
  tasks.cancel_when(run, () => {
    var held_for = Map<Button, Int>()
    for event in events { play(event, edit held_for) }
    pass_time(settling_ticks, edit held_for)
    expect_model_levels(lines, held_for)
    expect_model_lamps(lines, held_for)

    for button in Button.all { play(:release(button), edit held_for) }
    pass_time(settling_ticks, edit held_for)
    expect_model_levels(lines, held_for)
    expect_model_lamps(lines, held_for)
  })
}

test "a slow matrix that makes only some changes settles on the model's levels" (
  lines: List<Line>,
  events: List<Event>,
  mishaps: List<Mishap>,
) {
  expect_the_model_in_the_end(lines, events, mishaps.size, () => {
    with Matrix = ErraticMatrix { mishaps } { run_with_lamps(() => layout_of(lines)) }
  })
}

test "so does one whose driver panics partway through its calls" (
  lines: List<Line>,
  events: List<Event>,
  mishaps: List<Mishap>,
) {
  sim.allow_panics(mishaps.size)
  expect_the_model_in_the_end(lines, events, mishaps.size, () => {
    with Matrix = ErraticMatrix { mishaps, panics: true }, Matrix = ProtectedMatrix {} {
      run_with_lamps(() => layout_of(lines))
    }
  })
}

// A call that takes a while and skips some lamps. Then it says which, or panics.
data LampMishap { takes: Ticks, skipped: List<Button>, panics: Bool }

type LampMishaps = List<LampMishap> where it.size <= 20

type ErraticLamps { mishaps: LampMishaps }

ErraticLamps is Lamps {
  fn set(self, lamps: Map<PanelKey, Lamp>) -> Lamps.set {
    mishap = @mishaps.get(Lamps.set.calls.size) else return Lamps.set(lamps)
    _ = tasks.sleep(tick * mishap.takes)

    var made = copy lamps
    made.retain((key, _) => not mishap.skipped.any(button => button.key() == key))
    if Lamps.set(made) is not :done { return :unconfirmed }
    if mishap.panics { panic("a bug in the importer's driver") }
    :refused(Set.of(lamps.keys().filter(key => not made.has(key))))
  }
}

// Every key begins by interrupting the same earpiece, so that most shows have busy keys.
fn contest() -> List<Line> {
  Button.all.map(button => {
    source: Source = if button.panel == "director" { :mic } else { :phone }
    Line { button, delay: 0, deeds: [:interrupt(source, :sound, 1 + Int(button) % 3)] }
  })
}

test "erratic lamps never hold up the matrix, and settle on the model's busy keys" (
  more_lines: List<Line>,
  events: List<Event>,
  mishaps: LampMishaps,
) {
  lines = contest() + more_lines
  sim.allow_panics(mishaps.size)
  sim.set_max_delay(0ms)
  tasks.cancel_when(
    () => with Lamps = ErraticLamps { mishaps } { run_with_lamps(() => layout_of(lines)) },
    () => {
      var held_for = Map<Button, Int>()
      for event in Button.all.map(button => Event.press(button)) + events {
        play(event, edit held_for)
        expect_model_levels(lines, held_for)
      }

      // There's time for every step, and then for every mishap to be retried.
      pass_time(3 * lines.size + 6 * (mishaps.size + 1), edit held_for)
      expect_model_lamps(lines, held_for)
    },
  )
}
