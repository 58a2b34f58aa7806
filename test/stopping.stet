// Cancels a run on the real clock, while the panels' driver tries its read again whatever the
// error. Its waits then end at once, so it spins, and only the real runtime shows what that does to
// the other tasks. Stet stops the driver after 5 s, and logs that.

import intercom { Crosspoint, Layout, Level, Matrix, PanelKey, Panels, at_once, mute, route }
import tasks

const talkback = PanelKey { panel: "commentator", number: 1 }
const on_air = Crosspoint { source: "commentator", destination: "air" }
const to_producer = Crosspoint { source: "commentator", destination: "producer" }
const pressed_for = 300ms

// The run would take 5 s if it waited for the driver. The rest allows for a busy machine.
const tolerance = 1s

fn talkback_only() -> Layout {
  var layout = Layout.new()
  layout.keep_up("commentator", "air")
  layout.assign(talkback, [
    at_once(() => [mute("commentator", "air"), route("commentator", "producer")]),
  ])

  layout
}

shared port Keys = Pending { take_press }

type Pending { press: PanelKey? }

fn Pending.take_press(edit self) -> PanelKey? { @press.take() }

type RetryingPanels {}

RetryingPanels is Panels {
  fn next(self) -> Panels.next {
    loop {
      if Keys.take_press() is some(key) { return :pressed(key) }
      match tasks.sleep(1s) {
        :woke | :canceled | :timed_out => {}
        :malformed => return :malformed
      }
    }
  }
}

// Takes a moment over each call, as one on a connection would.
type WatchingMatrix { cleared_at: MonotonicTime? = none }

WatchingMatrix is Matrix {
  fn set(edit self, levels: Map<Crosspoint, Level>) -> Matrix.set {
    if tasks.sleep(5ms) is not :woke { return :unconfirmed }
    if levels.get(to_producer) == :off and levels.get(on_air) == :on {
      @cleared_at = Clock.monotonic()
    }

    :done
  }
}

fn main() -> u8 {
  var matrix = WatchingMatrix {}
  canceled_at = Clock.monotonic() + pressed_for
  with Keys = Pending { press: talkback }, Panels = RetryingPanels {}, Matrix = edit matrix {
    tasks.cancel_when(
      () => intercom.run(talkback_only),
      () => { _ = tasks.sleep(pressed_for) },
    ) catch e {
      Console.print("the run failed: {e}")
      if e != :crashed { return 1 }
    }
  }

  cleared_at = matrix.cleared_at else panic("the matrix was never cleared")
  Console.print("cleared {cleared_at - canceled_at} after the cancel")
  if cleared_at - canceled_at <= tolerance { 0 } else { 1 }
}
