// Plays a generated show twice. Its bad steps panic in one, and return no actions in the other. The
// same steps must fire at the same times, and the matrix must get the same calls.

import intercom { Action, Crosspoint, KeyEvents, Layout, Level, Matrix, Step }
import intercom { after, duck, mute, rehearse, route, wait }
import sim
import ./helpers/layouts { crew_key }
import ./helpers/tally { Tally, light_tally }

with intercom

// There are few of everything, so that keys often meet on a crosspoint, and steps on a tick.
const tick = 100ms

type Number = Int where 0 <= it <= 2
type Deed = route(Number) | duck(Number, Number) | mute(Number) | bug

data Line { key: Number, delay: Number, deed: Deed }

// Events that have no wait between them reach the driver together.
type Event = press(Number) | release(Number) | wait(Number)

type Lines = List<Line> where it.size <= 20
type Events = List<Event> where it.size <= 40

fn perform(deed: Deed, bugs_panic: Bool) -> List<Action> {
  match deed {
    :route(channel) => [route("mic", "{channel}")]
    :duck(channel, depth) => [duck("mic", "{channel}", depth + 1)]
    :mute(channel) => [mute("mic", "{channel}")]
    :bug => if bugs_panic { panic("a bug in the importer's code") } else { [] }
  }
}

fn layout_of(lines: Lines, bugs_panic: Bool) -> Layout {
  var layout = Layout.new()
  layout.keep_up("mic", "0")
  for key in 0..=2 {
    var steps = List<Step>()
    for at, line in lines {
      if line.key != key { continue }
      steps.push(after(tick * line.delay, () => {
        light_tally(step: at)
        perform(line.deed, bugs_panic)
      }))
    }

    layout.assign(crew_key(key), steps)
  }

  layout
}

data Record { fired: List<(Int, Duration)>, calls: List<Map<Crosspoint, Level>>, did_crash: Bool }

fn record(lines: Lines, events: Events, bugs_panic: Bool) -> Record {
  Matrix.levels = Map()
  start = Clock.monotonic()
  earlier_steps = Tally.light.calls.size
  earlier_calls = Matrix.set.calls.size
  var did_crash = false
  rehearse(
    () => layout_of(lines, bugs_panic),
    () => {
      for event in events {
        match event {
          :press(key) => KeyEvents.send(:pressed(crew_key(key)))
          :release(key) => KeyEvents.send(:released(crew_key(key)))
          :wait(ticks) => wait(tick * ticks)
        }
      }

      wait(1m)
    },
  ) catch :crashed {
    did_crash = true
  }

  Record {
    fired: Tally.light.calls[earlier_steps..].map(call => (call.args.step, call.args.at - start)),
    calls: Matrix.set.calls[earlier_calls..].map(call => call.args.levels),
    did_crash,
  }
}

test "whichever steps panic, all else goes on as if they had returned no actions" (
  lines: Lines,
  events: Events,
) {
  sim.allow_panics(1000)
  plain = record(lines, events, false)
  bugs = plain.fired.count(((at, _)) => lines[at].deed == :bug)
  expect not plain.did_crash
  expect record(lines, events, true) == Record { ..plain, did_crash: bugs > 0 }
  expect sim.panic_count() == bugs
  expect Matrix.levels.size == 1 and Matrix.level("mic", "0") == :on
}
