// Plays a few seconds of a show, and prints each change that the matrix and the lamps are sent. To
// drive real hardware, replace `play_show`, PrintingMatrix and PrintingLamps.

import intercom { Crosspoint, Lamp, Lamps, Layout, Level, Matrix, PanelKey, Panels }
import intercom { ProtectedMatrix, after, at_once, duck, interrupt, mute, route }
import queue
import sockets
import tasks

const all_call = PanelKey { panel: "director", number: 1 }
const cameras = PanelKey { panel: "director", number: 2 }
const urgent = PanelKey { panel: "director", number: 3 }
const feed = PanelKey { panel: "producer", number: 1 }
const talkback = PanelKey { panel: "commentator", number: 1 }

fn studio() -> Layout {
  var layout = Layout.new()
  layout.keep_up("program", "presenter")
  layout.keep_up("commentator", "air")
  layout.assign(all_call, [
    at_once(() => ["cameras", "sound", "lights"].map(channel => route("director", channel))),
  ])

  layout.assign(cameras, [at_once(() => [route("director", "cameras")])])
  layout.assign(urgent, [at_once(() => [interrupt("director", "presenter", 2)])])
  layout.assign(feed, [
    after(200ms, () => [interrupt("producer", "presenter", 1)]),
    after(50ms, () => [duck("program", "presenter", 12)]),
  ])

  layout.assign(talkback, [
    at_once(() => [mute("commentator", "air"), route("commentator", "producer")]),
  ])

  layout
}

// Any number of tasks can put key events in this queue, such as one for each panel's connection.
shared port Inbox = queue.Queue<Panels.next> { handle }

fn inbox(take request: queue.Request<Panels.next>) -> queue.Response<Panels.next> {
  Inbox.handle(request)
}

type QueuedPanels {}

QueuedPanels is Panels {
  fn next(self) -> Panels.next {
    match queue.pop(inbox) {
      :ok(event) => event
      :done | :not_yet => :closed
    }
  }
}

type PrintingMatrix {}

PrintingMatrix is Matrix {
  fn set(self, levels: Map<Crosspoint, Level>) -> Matrix.set {
    for path, level in levels {
      Console.print("  {path.source} -> {path.destination}: {level}")
    }

    :done
  }
}

type PrintingLamps {}

PrintingLamps is Lamps {
  fn set(self, lamps: Map<PanelKey, Lamp>) -> Lamps.set {
    for key, lamp in lamps {
      Console.print("  busy lamp of {key.panel} {key.number}: {lamp}")
    }

    :done
  }
}

fn play_show() {
  play(100ms, :pressed(all_call), "The director calls everyone.")
  play(100ms, :pressed(cameras), "She holds the cameras key as well.")
  play(100ms, :released(all_call), "She lets go of the all-call.")
  play(100ms, :released(cameras), "She lets go of the cameras key.")
  play(100ms, :pressed(feed), "The producer brushes his key.")
  play(50ms, :released(feed), "He lets go before the feed opens.")
  play(300ms, :pressed(feed), "He presses it again, and holds it.")
  play(600ms, :pressed(urgent), "The director takes over the earpiece.")
  play(300ms, :released(urgent), "She hands it back.")
  play(300ms, :released(feed), "He lets go.")
  play(100ms, :pressed(talkback), "The commentator has a word with the producer.")
  play(300ms, :released(talkback), "He goes back on air.")
  play(100ms, :closed, "The show ends.")
}

fn play(pause: Duration, take event: Panels.next, caption: Str) {
  if tasks.sleep(pause) is :woke and queue.put(inbox, event) { Console.print(caption) }
}

fn run_show() {
  with Inbox = queue.Queue<Panels.next>.new(64), Panels = QueuedPanels {} {
    // With ProtectedMatrix, a panic in the driver before it costs one call, and not the show.
    with Matrix = PrintingMatrix {}, Matrix = ProtectedMatrix {}, Lamps = PrintingLamps {} {
      _ = tasks.all(() => intercom.run_with_lamps(studio), play_show)
    }
  }
}

fn main() {
  // A signal cancels the run, which then has time to close the microphones that are open.
  (_, received) = sockets.until_signal([:int, :term, :hup], 5s, run_show)
  if received is some(signal) { Signals.exit_with_signal(signal) }
}
