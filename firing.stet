// Remembers which steps are being fired together. A panic stops the task that was firing them, and
// this is how the rest of them still get fired, and still reach the matrix in one call.

pub type Batches {
  moment: MonotonicTime? = none,  // The timer is firing the steps that fell due then.
}

pub fn Batches.new() -> Batches { Batches {} }

pub fn Batches.moment(self) -> MonotonicTime? { @moment }

pub fn Batches.begin_moment(edit self, moment: MonotonicTime) { @moment = moment }

pub fn Batches.end_moment(edit self) { @moment = none }

pub fn Batches.is_idle(self) -> Bool { @moment is none }
