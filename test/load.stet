// Times an interrupt key on the real clock while the system is busy. Simulated time can't show
// this, since the package's own work takes none of it.

import intercom { Crosspoint, Lamp, Lamps, Layout, Level, Matrix, PanelKey, Panels, Step }
import intercom { after, at_once, interrupt, mute, route }
import queue
import tasks

const urgent = PanelKey { panel: "director", number: 1 }
const feed = Crosspoint { source: "director", destination: "presenter" }
const delay = 200ms
const tolerance = 20ms

// Another program may hold up one try, but slow code is late in them all.
const tries = 3

// The keys go down together. Each has two routes at once, and then its steps, 20 ms apart. The
// interrupt is pressed after the pause. Or, if there are rivals, each key interrupts a destination
// of its own, and the rivals go down with them, and interrupt the presenter until they're cut out.
data Load {
  standing: Size = 0,
  muted: Size = 0,  // The interrupt's step also mutes this many of the standing routes.
  keys: Size,
  steps: Size = 0,
  pause: Duration,
  rivals: Size = 0,
  rivalry: Rivalry = :equals,
}

// Rivals are equals with a source each, or each outranks the last, or they all share one source.
type Rivalry = equals | rising | one_source

const loads = [
  Load { standing: 2000, keys: 50, steps: 12, pause: 0s },
  Load { standing: 2000, muted: 500, keys: 2000, pause: 1s },
  Load { keys: 2000, steps: 1, pause: 1s },
  Load { keys: 2000, pause: 1s, rivals: 200 },
  Load { keys: 0, pause: 300ms, rivals: 2000, rivalry: :rising },
  Load { keys: 0, pause: 300ms, rivals: 2000, rivalry: :one_source },
]

fn crew_key(number: Int) -> PanelKey { PanelKey { panel: "crew", number } }

fn takeover_layout(load: Load) -> Layout {
  var layout = Layout.new()
  for number in 0..load.keys {
    action = interrupt("crew {number}", "listener {number}", 1)
    layout.assign(crew_key(number), [at_once(() => [action])])
  }

  for number in 0..load.rivals {
    source = if load.rivalry == :one_source { "rival" } else { "rival {number}" }
    action = interrupt(source, "presenter", if load.rivalry == :rising { number + 1 } else { 1 })
    layout.assign(crew_key(load.keys + number), [at_once(() => [action])])
  }

  layout.assign(urgent, [after(delay, () => [:interrupt(feed, load.rivals + 1)])])
  layout
}

fn layout_of(load: Load) -> Layout {
  var layout = Layout.new()
  for number in 0..load.standing { layout.keep_up("program", "listener {number}") }
  for number in 0..load.keys {
    source = "crew {number}"
    var steps: List<Step> = [at_once(() => [route(source, "left"), route(source, "right")])]
    for step in 0..load.steps {
      steps.push(after(20ms, () => [route(source, "channel {step}")]))
    }

    layout.assign(crew_key(number), steps)
  }

  mutes = List.filled_by(load.muted, number => mute("program", "listener {number}"))
  layout.assign(urgent, [after(delay, () => mutes + [:route(feed)])])
  layout
}

shared port Inbox = queue.Queue<Panels.next> { handle }

fn inbox(take request: queue.Request<Panels.next>) -> queue.Response<Panels.next> {
  Inbox.handle(request)
}

type QueuedPanels {}

QueuedPanels is Panels {
  fn next(self) -> Panels.next {
    :ok(event) = queue.pop(inbox) else return :closed
    event
  }
}

// Answers at once until the interrupt's feed opens. It then gives the lamps time, and ends the run.
type WatchingMatrix { opened_at: MonotonicTime? = none, programs_cut: Size = 0 }

WatchingMatrix is Matrix {
  fn set(edit self, levels: Map<Crosspoint, Level>) -> Matrix.set {
    if levels.get(feed) == :on {
      @opened_at = Clock.monotonic()
      @programs_cut = levels.count((path, level) => path.source == "program" and level == :off)
      _ = tasks.sleep(100ms)
      queue.close(inbox)
    }

    :done
  }
}

// Remembers each key whose lamp has been lit.
shared port EverLit = KeySet { add, keys }

type KeySet { all: Set<PanelKey> = Set() }

fn KeySet.add(edit self, key: PanelKey) { @all.add(key) }

fn KeySet.keys(self) -> Set<PanelKey> { @all }

type WatchingLamps {}

WatchingLamps is Lamps {
  fn set(self, lamps: Map<PanelKey, Lamp>) -> Lamps.set {
    for key, lamp in lamps {
      if lamp == :lit { EverLit.add(key) }
    }

    :done
  }
}

fn run_under(load: Load) {
  if load.rivals == 0 { return intercom.run(() => layout_of(load)) }

  with EverLit = KeySet {}, Lamps = WatchingLamps {} {
    intercom.run_with_lamps(() => takeover_layout(load))
    rivals = List.filled_by(load.rivals, number => crew_key(load.keys + number))
    if EverLit.keys() != Set.of(rivals) { panic("the lamps that lit weren't just the rivals'") }
  }
}

// Returns when the interrupt was pressed.
fn press_keys(load: Load) -> MonotonicTime {
  _ = tasks.sleep(100ms)  // The run starts in this time.
  for number in 0..load.keys + load.rivals { _ = queue.put(inbox, :pressed(crew_key(number))) }
  if load.pause > 0s { _ = tasks.sleep(load.pause) }
  _ = queue.put(inbox, :pressed(urgent))
  Clock.monotonic()
}

fn lateness_under(load: Load) -> Duration {
  var matrix = WatchingMatrix {}
  (_, pressed_at) = with Inbox = queue.Queue<Panels.next>.new(load.keys + load.rivals + 1) {
    with Panels = QueuedPanels {}, Matrix = edit matrix {
      tasks.limit_waits(1m, () => { tasks.all(() => run_under(load), () => press_keys(load)) })
    }
  }

  opened_at = matrix.opened_at else panic("the interrupt never reached the matrix")
  if matrix.programs_cut != load.muted { panic("the mutes weren't all in the interrupt's call") }
  opened_at - pressed_at - delay
}

fn is_on_time(load: Load) -> Bool {
  for _ in 0..tries {
    lateness = lateness_under(load)
    Console.print("{load}: {lateness} late")
    if lateness <= tolerance { return lateness >= 0s }
  }

  false
}

fn main() -> u8 {
  if loads.count(is_on_time) == loads.size { 0 } else { 1 }
}
