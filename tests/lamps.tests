// Whatever goes wrong with the lamps, the show is as it would be without them. The times are those
// of README.md, written out so that a change to the code's own is noticed.

import intercom { KeyEvents, Lamp, Lamps, Matrix, PanelKey, Panels }
import intercom { after, at_once, interrupt, press, rehearse, release, run, run_with_lamps, wait }
import sim
import tasks
import ./helpers/calls { Calls, TimedMatrix, lamp_calls_since, matrix_calls_since, times_of }
import ./helpers/endings { Ending, run_until }
import ./helpers/hearing { presenter_hears, to_presenter }
import ./helpers/layouts { director, gallery, producer, ranked_booth, take_over }
import ./helpers/machine { BusyMachine, Machine }

with intercom
with Machine = BusyMachine {}

type LampFault =
  | unconfirmed
  | refused
  | silent
  | panics
  | slow
  | answer_lost
  | slow_to_stop
  | stalls

// Has its fault in every call until the given time.
type FaultyLamps { fault: LampFault, until: MonotonicTime }

FaultyLamps is Lamps {
  fn set(self, lamps: Map<PanelKey, Lamp>) -> Lamps.set {
    now = Clock.monotonic()
    Calls.to_lamps(now, lamps)
    if now >= @until { return Lamps.set(lamps) }

    match @fault {
      :unconfirmed => return :unconfirmed
      :refused => return :refused(Set.of(lamps.keys()))
      :silent => {
        _ = tasks.sleep(forever)
        return :timed_out
      }
      :panics => panic("a bug in the importer's driver")
      :slow => _ = tasks.sleep(1s)
      :answer_lost => {
        _ = Lamps.set(lamps)
        return :unconfirmed
      }
      :slow_to_stop => {
        _ = tasks.sleep(forever)
        _ = as_cleanup(() => tasks.sleep(1s))
        return :timed_out
      }
      :stalls => Machine.stall(1s)
    }

    Lamps.set(lamps)
  }
}

fn take_over_and_hand_back() {
  take_over()
  release(director)
  press(director)
  wait(199ms)
  release(director)
}

test "the matrix gets the same calls at the same times with faulty lamps, or with none" {
  sim.allow_panics(3)
  fault: LampFault? = each(none, :unconfirmed, :refused, :silent, :panics, :slow, :slow_to_stop)
  with Matrix = TimedMatrix {} {
    first = Clock.monotonic()
    rehearse(gallery, take_over_and_hand_back)
    expected = matrix_calls_since(first)
    expect times_of(expected) == [0ms, 0ms, 200ms, 200ms, 399ms]

    wait(1s)
    second = Clock.monotonic()
    if fault is some(kind) {
      with Lamps = FaultyLamps { fault: kind, until: second + 1h } {
        rehearse(gallery, take_over_and_hand_back)
      }
    } else {
      tasks.cancel_when(
        () => run(gallery),
        () => {
          wait(0s)
          take_over_and_hand_back()
        },
      )
    }

    expect matrix_calls_since(second) == expected
  }

  expect sim.panic_count() == if fault == :panics { Calls.to_lamps.calls.size } else { 0 }
}

// This promises no audio. A driver that blocks holds up any call to the matrix that has to wait, as
// a real one does, and the order of tasks may differ on the real clock.
test "in simulated time, a takeover's call to the matrix begins before the lamps' driver blocks" {
  start = Clock.monotonic()
  with Matrix = TimedMatrix {}, Lamps = FaultyLamps { fault: :stalls, until: start + 1s } {
    rehearse(gallery, take_over)
  }

  expect matrix_calls_since(start).filter(call => call.1.get(to_presenter("director")) == :on)[0].0
    == 200ms
}

test "lamps that are down for a second are right within 250 ms of coming back" {
  rehearse(gallery, () => {
    Lamps.is_down = true
    take_over()
    wait(800ms)
    expect not Lamps.is_lit(producer)

    Lamps.is_down = false
    wait(250ms)
    expect Lamps.is_lit(producer) and not Lamps.is_lit(director)
  })
}

test "a missed change is sent again after 250 ms until it's made, and a call is given 2 s" {
  sim.allow_panics(3)
  start = Clock.monotonic() + 200ms
  fault: LampFault = each(:unconfirmed, :refused, :panics, :silent)
  with Lamps = FaultyLamps { fault, until: start + 600ms } {
    rehearse(gallery, () => {
      take_over()
      wait(1h)
      expect times_of(lamp_calls_since(start))
        == if fault == :silent { [0ms, 2250ms] } else { [0ms, 250ms, 500ms, 750ms] }
    })
  }

  expect Lamps.set.calls.map(call => call.args.lamps.get(producer)) == [some(Lamp.lit), some(:dark)]
}

test "a missed change isn't sent again once it's no longer wanted" {
  rehearse(gallery, () => {
    Lamps.is_down = true
    take_over()
    release(each(producer, director))
    calls = Lamps.set.calls.size
    Lamps.is_down = false
    wait(1h)
    expect Lamps.set.calls[calls..].map(call => call.args.lamps.get(producer)) == [some(Lamp.dark)]
  })
}

// The producer is busy from 200 ms, until the run ends at 1 s.
fn stay_busy_until(ending: Ending) {
  run_until(ending, gallery, [producer, director], has_lamps: true)
}

test "however a run ends, it darkens a lamp that's lit or in doubt" {
  end = Clock.monotonic() + 1s
  until = end - each(1s, 1ms)
  with Lamps = FaultyLamps { fault: :answer_lost, until } { stay_busy_until(each(Ending.all)) }
  expect Lamps.set.calls[0].args.lamps.get(producer) == :lit and Lamps.lit.is_empty()
  expect times_of(lamp_calls_since(end)) == [0ms]
}

test "however a run ends, it tries the lamps once, for at most 2 s, and clears the matrix at once" {
  sim.allow_panics(5)
  end = Clock.monotonic() + 1s
  fault: LampFault = each(:unconfirmed, :panics, :silent)
  with Matrix = TimedMatrix {}, Lamps = FaultyLamps { fault, until: end + 1h } {
    stay_busy_until(each(Ending.all))
  }

  expect times_of(lamp_calls_since(end)) == [0ms]
  expect Clock.monotonic() - end == if fault == :silent { 2s } else { 0s }
  expect times_of(matrix_calls_since(end)) == [0ms]
  expect presenter_hears() == ["program"]
}

test "a matrix that can't be cleared doesn't keep the lamps lit" {
  end = Clock.monotonic() + 1s
  ending = each(Ending.all)
  with Lamps = FaultyLamps { fault: :slow, until: end + 1h } {
    Matrix.refuses.add(to_presenter("program"))
    expect stay_busy_until(ending) fails :not_cleared([to_presenter("program")])
  }

  expect times_of(lamp_calls_since(end)) == [0ms] and Clock.monotonic() - end == 4s
  expect Lamps.set.calls.last()?.args.lamps.get(producer) == :dark
}

test "a run that ends as it begins doesn't wait for the lamps, or call them" {
  KeyEvents.send(:closed)
  simulate(only: [], () => run_with_lamps(gallery))
  expect Lamps.set never called
}

test "a lamp driver that runs out of memory doesn't end the run either" {
  simulate(replay: "task_panic(Lamps.set, 1)", () => rehearse(gallery, () => {
    take_over()
    expect not Lamps.is_lit(producer)

    wait(250ms)
    expect Lamps.is_lit(producer)
  }))
}

test "a run that the panels' driver ends by a panic darkens the lamps too" {
  sim.allow_panics(1)
  with Panels = PanickyPanels {} { expect rehearse(gallery, take_over) fails :crashed }
  expect Lamps.set.calls.map(call => call.args.lamps.get(producer)) == [some(Lamp.lit), some(:dark)]
}

type PanickyPanels {}

PanickyPanels is Panels {
  fn next(self) -> Panels.next {
    event = Panels.next()
    if event == :closed { panic("a bug in the importer's driver") }
    event
  }
}

test "the lamps never show half of a batch, even if one of its steps panics" {
  sim.allow_panics(1)
  delay = each(0ms, 100ms)
  expect rehearse(() => {
    var layout = gallery()
    layout.assign(director, [
      after(delay, () => [interrupt("director", "presenter", 2)]),
      at_once(() => panic("a bug in the importer's code")),
      at_once(() => [interrupt("director", "presenter", 1)]),
    ])

    layout
  }, take_over) fails :crashed

  expect Lamps.set never called
}

test "a lamp that one run couldn't darken stays lit in the next" {
  rehearse(ranked_booth, () => {
    press(producer)
    press(director)
    Lamps.is_down = true
  })

  expect Lamps.is_lit(producer)

  Lamps.is_down = false
  rehearse(ranked_booth, () => {
    press(producer)
    wait(1h)
    expect Lamps.is_lit(producer) and Matrix.level("producer", "presenter") == :on
  })
}
