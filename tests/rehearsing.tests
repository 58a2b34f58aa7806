// Tests the fakes that importers rehearse their layouts with.

import intercom { KeyEvents, Layout, Matrix, PanelKey, after, duck, route }
import intercom { press, rehearse, wait }
import ./studio { all_call, cameras, studio }

with intercom

test "a rehearsal works after one whose run failed" {
  expect rehearse(studio, () => KeyEvents.send(:malformed)) fails :panels_broke

  rehearse(studio, () => {
    press(cameras)
    expect Matrix.level("director", "cameras") == :on
  })
}

type Event = pressed | released | closed | broke

test "nothing that one rehearsal's script sends reaches the next" (events: List<Event>) {
  rehearse(studio, () => {
    for event in events {
      KeyEvents.send(match event {
        :pressed => :pressed(all_call)
        :released => :released(all_call)
        :closed => :closed
        :broke => :malformed
      })
    }
  }) catch :panels_broke {}

  rehearse(studio, () => {
    press(cameras)
    expect Matrix.level("director", "cameras") == :on
    expect Matrix.level("director", "sound") == :off
  })
}

fn key_of(number: Int) -> PanelKey { PanelKey { panel: "crew", number } }

fn with_close_steps() -> Layout {
  var layout = Layout.new()
  layout.assign(key_of(0), List.filled_by(5, step => after(200us, () => [route("mic", "{step}")])))
  layout
}

test "a wait fires all of the steps that fell due within one millisecond" {
  rehearse(with_close_steps, () => {
    press(key_of(0))
    wait(1ms)
    expect Matrix.levels.size == 5
  })
}

const fades = [3, 6, 12, 30]

fn with_fades() -> Layout {
  var layout = Layout.new()
  for steps in fades {
    layout.keep_up("music", "{steps}")
    layout.assign(
      key_of(steps),
      List.filled_by(steps, step => {
        after(1s / steps, () => [duck("music", "{steps}", step + 1)])
      }),
    )
  }

  layout
}

test "four fades that each take a second have all finished after a wait of one" {
  rehearse(with_fades, () => {
    for steps in fades { press(key_of(steps)) }
    wait(1s)
    for steps in fades { expect Matrix.level("music", "{steps}") == :ducked(steps) }
  })
}
