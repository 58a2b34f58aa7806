// Tests the fakes that importers rehearse their layouts with.

import intercom { KeyEvents, Matrix, press, rehearse }
import ./studio { cameras, studio }

with intercom

test "a rehearsal works after one whose run failed" {
  expect rehearse(studio, () => KeyEvents.send(:malformed)) fails :panels_broke

  rehearse(studio, () => {
    press(cameras)
    expect Matrix.level("director", "cameras") == :on
  })
}
