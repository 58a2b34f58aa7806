// README.md promises a driver 8 turns to pass on a release before an overdue step fires. The number
// is written out here, so that a change to the code's own is noticed.

import intercom { KeyEvents, Panels, at_once, press, rehearse, wait }
import sim
import tasks
import ./helpers/layouts { cameras, feed, tallied_feed }
import ./helpers/machine { BusyMachine, Machine }
import ./helpers/tally { Tally }

with intercom
with Machine = BusyMachine {}

fn take_turns(turns: Int) {
  for _ in 0..turns { _ = tasks.sleep(0s) }
}

// Panels that take some turns between getting each event and returning it.
type RelayedPanels { turns: Int }

RelayedPanels is Panels {
  fn next(self) -> Panels.next {
    event = Panels.next()
    take_turns(@turns)
    event
  }
}

test "a driver has 8 turns to pass on a release before an overdue step fires" {
  with Panels = RelayedPanels { turns: each(0..=8) } {
    rehearse(tallied_feed, () => {
      press(feed)
      KeyEvents.send(:released(feed))
      Machine.stall(1s)
      wait(1m)
    })
  }

  expect Tally.light never called
}

test "the driver has all of those turns, however soon after the press the machine stalls" {
  turns = each(0..=8)
  with Panels = RelayedPanels { turns } {
    rehearse(tallied_feed, () => {
      KeyEvents.send(:pressed(feed))
      take_turns(each(0..32))
      KeyEvents.send(:released(feed))
      Machine.stall(1s)
      wait(1m)
    })
  }

  expect Tally.light never called
}

// Panels that take some turns over each event, and panic if it's a release.
type LosingPanels { turns: Int }

LosingPanels is Panels {
  fn next(self) -> Panels.next {
    event = Panels.next()
    take_turns(@turns)
    if event is :released(_) { panic("a bug in the importer's driver") }
    event
  }
}

test "an overdue step doesn't fire once the driver has panicked over its release" {
  sim.allow_panics(1)
  with Panels = LosingPanels { turns: each(0..=8) } {
    expect rehearse(tallied_feed, () => {
      press(feed)
      KeyEvents.send(:released(feed))
      Machine.stall(1s)
      wait(1m)
    }) fails :crashed
  }

  expect Tally.light never called
}

test "a release goes ahead of an overdue step, even if it's behind presses whose steps panic" {
  presses = each(1, 50)
  sim.allow_panics(presses)
  expect rehearse(
    () => {
      var layout = tallied_feed()
      layout.assign(cameras, [at_once(() => panic("a bug in the importer's code"))])
      layout
    },
    () => {
      press(feed)
      for _ in 0..presses {
        KeyEvents.send(:pressed(cameras))
        KeyEvents.send(:released(cameras))
      }

      KeyEvents.send(:released(feed))
      Machine.stall(1s)
      wait(1m)
    },
  ) fails :crashed

  expect sim.panic_count() == presses
  expect Tally.light never called
}
