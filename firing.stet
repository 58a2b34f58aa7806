// Remembers which steps are being fired together. A panic stops the task that was firing them, and
// this is how the rest of them still get fired, and still reach the matrix in one call.

import ./terms { PanelKey }

pub shared port Firing = Batches {
  is_idle,
  press,
  begin_press,
  end_press,
  moment,
  begin_moment,
  end_moment,
}

pub type Batches {
  press: (PanelKey, MonotonicTime)? = none,  // This key's first steps, with when it was pressed.
  moment: MonotonicTime? = none,             // The timed steps that fell due then.
}
  // What's kept stays as it is until its own batch ends, or another begins.
  claim every method except [begin_press, end_press] { @press == old @press }
  claim every method except [begin_moment, end_moment] { @moment == old @moment }

pub fn Batches.new() -> Batches {
  claim result.press() is none and result.moment() is none

  Batches {}
}

pub fn Batches.is_idle(self) -> Bool { @press is none and @moment is none }

pub fn Batches.press(self) -> (PanelKey, MonotonicTime)? { @press }

pub fn Batches.begin_press(edit self, key: PanelKey, time: MonotonicTime) {
  claim @press() == (key, time)

  @press = (key, time)
}

pub fn Batches.end_press(edit self) {
  claim @press() is none

  @press = none
}

pub fn Batches.moment(self) -> MonotonicTime? { @moment }

pub fn Batches.begin_moment(edit self, moment: MonotonicTime) {
  claim @moment() == moment

  @moment = moment
}

pub fn Batches.end_moment(edit self) {
  claim @moment() is none

  @moment = none
}
