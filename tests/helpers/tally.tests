// Shows when a step's code runs, which the matrix alone doesn't.

import intercom { PanelKey }

pub port Tally {
  light(key: PanelKey?, step: Int, at: MonotonicTime)
}

// A step calls this, and a test reads `Tally.light.calls`. The key and the step are for a test that
// has to tell its steps apart.
pub fn light_tally(key: PanelKey? = none, step: Int = 0) {
  Tally.light(key, step, Clock.monotonic())
}
