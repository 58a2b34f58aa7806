// Times an interrupt key on the real clock while the system is busy. Simulated time can't show
// this, since the package's own work takes none of it.

import intercom { Crosspoint, Layout, Level, Matrix, PanelKey, Panels, Step }
import intercom { after, at_once, route }
import queue
import tasks

const interrupt = PanelKey { panel: "producer", number: 1 }
const feed = Crosspoint { source: "producer", destination: "presenter" }
const delay = 200ms
const tolerance = 20ms

// Another program may hold up one try, but slow code is late in them all.
const tries = 3

// The keys go down together. Each has two routes at once, and then its steps, 20 ms apart. The
// interrupt is pressed after the pause.
data Load { standing: Size, keys: Size, steps: Size, pause: Duration }

const loads = [
  Load { standing: 2000, keys: 50, steps: 12, pause: 0s },
  Load { standing: 0, keys: 2000, steps: 1, pause: 1s },
]

fn key_of(number: Int) -> PanelKey { PanelKey { panel: "crew", number } }

fn layout_of(load: Load) -> Layout {
  var layout = Layout.new()
  for number in 0..load.standing { layout.keep_up("program", "listener {number}") }
  for number in 0..load.keys {
    source = "crew {number}"
    var steps: List<Step> = [at_once(() => [route(source, "left"), route(source, "right")])]
    for step in 0..load.steps {
      steps.push(after(20ms, () => [route(source, "channel {step}")]))
    }

    layout.assign(key_of(number), steps)
  }

  layout.assign(interrupt, [after(delay, () => [:route(feed)])])
  layout
}

shared port Inbox = queue.Queue<Panels.next> { handle }

fn inbox(take request: queue.Request<Panels.next>) -> queue.Response<Panels.next> {
  Inbox.handle(request)
}

type QueuedPanels {}

QueuedPanels is Panels {
  fn next(self) -> Panels.next {
    :ok(event) = queue.pop(inbox) else return :closed
    event
  }
}

// Answers at once, and ends the run when the interrupt's feed opens.
type WatchingMatrix { opened_at: MonotonicTime? = none }

WatchingMatrix is Matrix {
  fn set(edit self, levels: Map<Crosspoint, Level>) -> Matrix.set {
    if levels.get(feed) == :on {
      @opened_at = Clock.monotonic()
      queue.close(inbox)
    }

    :done
  }
}

// Returns when the interrupt was pressed.
fn press_keys(load: Load) -> MonotonicTime {
  _ = tasks.sleep(100ms)  // The run starts in this time.
  for number in 0..load.keys { _ = queue.put(inbox, :pressed(key_of(number))) }
  if load.pause > 0s { _ = tasks.sleep(load.pause) }
  _ = queue.put(inbox, :pressed(interrupt))
  Clock.monotonic()
}

fn lateness_under(load: Load) -> Duration {
  var matrix = WatchingMatrix {}
  (_, pressed_at) = with Inbox = queue.Queue<Panels.next>.new(load.keys + 1) {
    with Panels = QueuedPanels {}, Matrix = edit matrix {
      tasks.limit_waits(1m, () => {
        tasks.all(() => intercom.run(() => layout_of(load)), () => press_keys(load))
      })
    }
  }

  opened_at = matrix.opened_at else panic("the interrupt never reached the matrix")
  opened_at - pressed_at - delay
}

fn is_on_time(load: Load) -> Bool {
  for _ in 0..tries {
    lateness = lateness_under(load)
    Console.print("{load}: {lateness} late")
    if lateness <= tolerance { return lateness >= 0s }
  }

  false
}

fn main() -> u8 {
  if loads.count(is_on_time) == loads.size { 0 } else { 1 }
}
