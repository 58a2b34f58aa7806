// Plays generated key presses on generated layouts, and compares the matrix with a plain model.

import intercom { Layout, Level, Matrix, PanelKey, after, press, rehearse, release, wait }

with intercom

// There are few of everything, so that keys often meet on a crosspoint, and steps on a tick.
const tick = 100ms

// Each key shares its panel with one other, and its number with another.
table Button | panel: Str | number: Int {
  director_1 | "director" | 1
  director_2 | "director" | 2
  producer_1 | "producer" | 1
  producer_2 | "producer" | 2
}

type Channel = cameras | sound | presenter
type Ticks = Int where 0 <= it <= 3
type Depth = Int where 1 <= it <= 3
type Deed = route(Channel) | duck(Channel, Depth)
type Event = press(Button) | release(Button) | wait(Ticks) | outage(Button)

data Line { button: Button, delay: Ticks, deeds: List<Deed> }

// Only the presenter has a standing route.
fn layout_of(lines: [Line]) -> Layout {
  var layout = Layout.new()
  layout.keep_up("mic", "presenter")
  for button in Button.all {
    steps = lines
      .filter(line => line.button == button)
      .map(line => { after(tick * line.delay, () => line.deeds.map(action_of)) })
    layout.assign(key_of(button), steps)
  }

  layout
}

fn key_of(button: Button) -> PanelKey { PanelKey { panel: button.panel, number: button.number } }

fn action_of(deed: Deed) -> intercom.Action {
  match deed {
    :route(channel) => intercom.route("mic", channel.name)
    :duck(channel, depth) => intercom.duck("mic", channel.name, depth)
  }
}

// The model keeps no owners and no timers. It only knows how long each key has been held.
fn expected_level(lines: [Line], held_for: Map<Button, Int>, channel: Channel) -> Level {
  var is_up = channel == :presenter, deepest = 0
  for button, ticks in held_for {
    var due = 0, duck = 0
    for line in lines.filter(line => line.button == button) {
      due += line.delay
      if due > ticks { break }
      for deed in line.deeds {
        if deed == :route(channel) { is_up = true }
        if deed is :duck(target, depth) and target == channel { duck = depth }
      }
    }

    deepest = max(deepest, duck)
  }

  if not is_up { :off } else if deepest == 0 { :on } else { :ducked(deepest) }
}

test "the matrix always agrees with the model" (lines: List<Line>, events: List<Event>) {
  rehearse(
    () => layout_of(lines),
    () => {
      var held_for = Map<Button, Int>()
      for event in events {
        match event {
          :press(button) => {
            press(key_of(button))
            _ = held_for.get_or_insert(button, 0)
          }
          :release(button) => {
            release(key_of(button))
            _ = held_for.swap_remove(button)
          }
          :wait(ticks) => {
            wait(tick * ticks)
            for button in held_for.keys() { held_for[button] += ticks }
          }
          // A key is released while the matrix is down, and the retry has time to arrive.
          :outage(button) => {
            Matrix.is_down = true
            release(key_of(button))
            _ = held_for.swap_remove(button)
            Matrix.is_down = false
            wait(tick * 3)
            for other in held_for.keys() { held_for[other] += 3 }
          }
        }

        for channel in Channel.all {
          expect Matrix.level("mic", channel.name) == expected_level(lines, held_for, channel)
        }
      }
    },
  )

  expect Matrix.levels.size == 1 and Matrix.level("mic", "presenter") == :on
}
