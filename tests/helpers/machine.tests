// Lets a test hold up every task, as a busy machine would.

import sim { Sim }

pub port Machine {
  stall(time: Duration)
}

pub data BusyMachine {}

pub BusyMachine is Machine {
  fn stall(self, time: Duration) { Sim.delay(time.ms()) }
}
