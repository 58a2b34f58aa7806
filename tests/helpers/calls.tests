// Shows the calls that a test's own drivers get, and when. The fakes see only what those pass on.

import intercom { Crosspoint, Lamp, Level, Matrix, PanelKey }

pub port Calls {
  to_matrix(at: MonotonicTime, levels: Map<Crosspoint, Level>)
  to_lamps(at: MonotonicTime, lamps: Map<PanelKey, Lamp>)
}

// Passes each call on as it is.
pub data TimedMatrix {}

pub TimedMatrix is Matrix {
  fn set(self, levels: Map<Crosspoint, Level>) -> Matrix.set {
    Calls.to_matrix(Clock.monotonic(), levels)
    Matrix.set(levels)
  }
}

// These return each call from `start` on, with how long after that it began.
pub fn matrix_calls_since(start: MonotonicTime) -> List<(Duration, Map<Crosspoint, Level>)> {
  calls = Calls.to_matrix.calls.filter(call => call.args.at >= start)
  calls.map(call => (call.args.at - start, copy call.args.levels))
}

pub fn lamp_calls_since(start: MonotonicTime) -> List<(Duration, Map<PanelKey, Lamp>)> {
  calls = Calls.to_lamps.calls.filter(call => call.args.at >= start)
  calls.map(call => (call.args.at - start, copy call.args.lamps))
}

pub fn times_of<Name: Key + Owned, State: Owned>(
  calls: [(Duration, Map<Name, State>)],
) -> List<Duration> {
  calls.map(call => call.0)
}

pub fn times_and_sizes_of<Name: Key + Owned, State: Owned>(
  calls: [(Duration, Map<Name, State>)],
) -> List<(Duration, Int)> {
  calls.map(call => (call.0, call.1.size))
}
