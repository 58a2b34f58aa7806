// Remembers which steps are being fired together. A panic stops the task that was firing them, and
// this is how the rest of them still get fired, and still reach the matrix in one call.

import ./terms { PanelKey }

pub type Batches {
  press: (PanelKey, MonotonicTime)? = none,  // This key's first steps, with when it was pressed.
  moment: MonotonicTime? = none,             // The timed steps that fell due then.
}

pub fn Batches.new() -> Batches { Batches {} }

pub fn Batches.is_idle(self) -> Bool { @press is none and @moment is none }

pub fn Batches.press(self) -> (PanelKey, MonotonicTime)? { @press }

pub fn Batches.begin_press(edit self, key: PanelKey, time: MonotonicTime) { @press = (key, time) }

pub fn Batches.end_press(edit self) { @press = none }

pub fn Batches.moment(self) -> MonotonicTime? { @moment }

pub fn Batches.begin_moment(edit self, moment: MonotonicTime) { @moment = moment }

pub fn Batches.end_moment(edit self) { @moment = none }
