// Tests when the matrix is tried again, and when a run that's ending gives up on it. The times are
// those of NOTES.md and README.md, written out so that a change to the code's own is noticed.

import intercom { Crosspoint, KeyEvents, Level, Matrix, press, rehearse, run, wait }
import sim
import tasks
import ./helpers/layouts { all_call, cameras, studio }

with intercom

port Calls {
  began(at: MonotonicTime)
}

type Fault = unconfirmed | refused | silent

// Works until `from`, and then fails every call for as long as the outage lasts.
type FaultyMatrix { fault: Fault, from: MonotonicTime, outage: Duration }

FaultyMatrix is Matrix {
  fn set(self, levels: Map<Crosspoint, Level>) -> Matrix.set {
    now = Clock.monotonic()
    Calls.began(now)
    if not (@from <= now < @from + @outage) { return Matrix.set(levels) }

    match @fault {
      :unconfirmed => :unconfirmed
      :refused => :refused(Set.of(levels.keys()))
      :silent => {
        _ = tasks.sleep(forever)
        :timed_out
      }
    }
  }
}

// Returns how long after `start` each call began, leaving out the earlier ones.
fn calls_since(start: MonotonicTime) -> List<Duration> {
  Calls.began.calls.map(call => call.args.at - start).filter(time => time >= 0s)
}

test "a missed change is sent again every 250 ms, until it's made" {
  from = Clock.monotonic() + 1s
  with Matrix = FaultyMatrix { fault: each(:unconfirmed, :refused), from, outage: 600ms } {
    rehearse(studio, () => {
      wait(1s)
      press(cameras)
      wait(1h)
      expect calls_since(from) == [0ms, 250ms, 500ms, 750ms]
    })
  }
}

test "a missed change goes sooner with the next change" {
  from = Clock.monotonic() + 1s
  with Matrix = FaultyMatrix { fault: :unconfirmed, from, outage: 50ms } {
    rehearse(studio, () => {
      wait(1s)
      press(cameras)
      wait(100ms)
      press(all_call)
      wait(1h)
      expect calls_since(from) == [0ms, 100ms]
    })
  }

  expect Matrix.set.calls[1].args.levels.size == 3
}

test "a matrix that doesn't answer is given 2 s" {
  from = Clock.monotonic() + 1s
  with Matrix = FaultyMatrix { fault: :silent, from, outage: 1s } {
    rehearse(studio, () => {
      wait(1s)
      press(cameras)
      wait(1h)
      expect calls_since(from) == [0ms, 2250ms]
    })
  }
}

type Ending = closed | broke | canceled | deadline

// Runs for 1 s with the cameras key held, and then ends in the given way.
fn run_until(ending: Ending) {
  sim.set_max_delay(0ms)
  KeyEvents.send(:pressed(cameras))
  match ending {
    :closed | :broke => rehearse(studio, () => {
      wait(1s)
      if ending == :broke { KeyEvents.send(:malformed) }
    })
    :canceled => tasks.cancel_when(() => run(studio), () => wait(1s))
    :deadline => tasks.limit_waits(1s, () => run(studio))
  }
}

test "however a run ends, it tries the matrix for 4 s, and then reports what's still open" {
  from = Clock.monotonic() + 1s
  fault = each(Fault.all)
  with Matrix = FaultyMatrix { fault, from, outage: 1h } {
    expect run_until(each(Ending.all)) fails :not_cleared([
      Crosspoint { source: "director", destination: "cameras" },
    ])
  }

  expect Clock.monotonic() - from == 4s
  expect calls_since(from)
    == if fault == :silent { [0ms, 2250ms] } else { List.filled_by(16, n => 250ms * n) }
}

test "however a run ends, its last try can still clear the matrix" {
  ending = each(Ending.all)
  with Matrix = FaultyMatrix { fault: :unconfirmed, from: Clock.monotonic() + 1s, outage: 3750ms } {
    if ending == :broke { expect run_until(ending) fails :panels_broke } else { run_until(ending) }
  }

  expect Matrix.level("director", "cameras") == :off
  expect Matrix.level("program", "presenter") == :on
}

// Never answers, and takes 3 s to return from the first call that's interrupted.
type LingeringMatrix { from: MonotonicTime }

LingeringMatrix is Matrix {
  fn set(self, _levels: Map<Crosspoint, Level>) -> Matrix.set {
    _ = tasks.sleep(forever)
    if Clock.monotonic() == @from { _ = as_cleanup(() => tasks.sleep(3s)) }
    :timed_out
  }
}

test "when the panels close, a call that's slow to stop doesn't use up the 4 s" {
  from = Clock.monotonic() + 1s
  with Matrix = LingeringMatrix { from } { expect run_until(:closed) fails :not_cleared(_) }
  expect Clock.monotonic() - from == 3s + 4s
}
