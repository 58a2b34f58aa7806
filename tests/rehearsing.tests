// Tests the fakes that importers rehearse their layouts with.

import intercom { KeyEvents, Matrix, press, rehearse }
import ./studio { all_call, cameras, studio }

with intercom

test "a rehearsal works after one whose run failed" {
  expect rehearse(studio, () => KeyEvents.send(:malformed)) fails :panels_broke

  rehearse(studio, () => {
    press(cameras)
    expect Matrix.level("director", "cameras") == :on
  })
}

type Event = pressed | released | closed | broke

test "nothing that one rehearsal's script sends reaches the next" (events: List<Event>) {
  rehearse(studio, () => {
    for event in events {
      KeyEvents.send(match event {
        :pressed => :pressed(all_call)
        :released => :released(all_call)
        :closed => :closed
        :broke => :malformed
      })
    }
  }) catch :panels_broke {}

  rehearse(studio, () => {
    press(cameras)
    expect Matrix.level("director", "cameras") == :on
    expect Matrix.level("director", "sound") == :off
  })
}
