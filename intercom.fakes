// Stand-ins for your tests of a key layout. A test that says `with intercom` gets them.

import sim

with Matrix = replaceable(FakeMatrix {})
with Lamps = replaceable(FakeLamps {})
with KeyEvents = EventQueue { notify: Notify.new() }, Panels = FakePanels {}

// Runs a layout while `script` works the keys, and ends the run when the script returns. Time is
// simulated, so a long wait costs nothing. If the run fails first, the script's waits are canceled.
pub fn rehearse(make_layout: scope fn() -> Layout, script: concurrent fn()) fails RunError {
  sim.set_max_delay(0ms)
  _ = tasks.all(
    () => run_with_lamps(make_layout),
    () => {
      wait(0s)
      script()
      KeyEvents.send(:closed)
    },
  ) catch e {
    drop_unread_events()
    fail e
  }

  drop_unread_events()
}

// A run that ends early leaves some, which the test's next run would take for its own.
fn drop_unread_events() {
  while KeyEvents.next() is not none {}
}

// Presses a key, and returns once the matrix and the lamps have heard of what that did.
pub fn press(key: PanelKey) {
  KeyEvents.send(:pressed(key))
  wait(0s)
}

// Releases a key, and returns once the matrix and the lamps have heard of what that did.
pub fn release(key: PanelKey) {
  KeyEvents.send(:released(key))
  wait(0s)
}

// Lets time pass, rounded up to whole milliseconds. It returns once each step that's due has fired,
// even if slow ones move the clock on meanwhile, and the matrix and the lamps have heard of them.
pub fn wait(time: Duration) {
  _ = tasks.sleep(time)

  // These pass no time, and give the run's few tasks more turns than they need to reach the next
  // steps that are due. So if they reach none, they've caught up.
  loop {
    before = progress()
    for _ in 0..turns_for_drivers + 16 { _ = tasks.sleep(0s) }
    if progress() == before { return }
  }
}

// Goes up whenever a run begins to fire some steps, or has to start again after a panic.
fn progress() -> Int {
  Firing.begin_press.calls.size + Firing.begin_moment.calls.size + sim.panic_count()
}

// A matrix in memory, in which every crosspoint starts off.
pub shared type FakeMatrix {
  pub levels: Map<Crosspoint, Level> = Map(),  // This has only the crosspoints that are up.
  pub refuses: Set<Crosspoint> = Set(),        // These are left as they are.
  pub is_down: Bool = false,                   // While this is true, nothing is set or confirmed.
  pub has_restarted: Bool = false,             // The next answer reports that.
}

pub fn FakeMatrix.level(self, source: Str, destination: Str) -> Level {
  @levels.get(Crosspoint { source, destination }) else :off
}

// Turns everything off, as a power cut would. The next call that it answers sets nothing, and
// reports the restart.
pub fn FakeMatrix.restart(edit self) {
  @levels = Map()
  @has_restarted = true
}

pub FakeMatrix is Matrix {
  fn set(edit self, levels: Map<Crosspoint, Level>) -> Matrix.set {
    if @is_down { return :unconfirmed }
    if replace(edit @has_restarted, false) { return :restarted }

    var refused = Set<Crosspoint>()
    for crosspoint, level in levels {
      if @refuses.has(crosspoint) {
        refused.add(crosspoint)
      } else if level == :off {
        _ = @levels.swap_remove(crosspoint)
      } else {
        @levels[crosspoint] = level
      }
    }

    if refused.is_empty() { :done } else { :refused(refused) }
  }
}

// Busy lamps in memory, which all start dark.
pub shared type FakeLamps {
  pub lit: Set<PanelKey> = Set(),
  pub is_down: Bool = false,  // While this is true, nothing is set or confirmed.
}

pub fn FakeLamps.is_lit(self, key: PanelKey) -> Bool { @lit.has(key) }

pub FakeLamps is Lamps {
  fn set(edit self, lamps: Map<PanelKey, Lamp>) -> Lamps.set {
    if @is_down { return :unconfirmed }

    for key, lamp in lamps {
      if lamp == :lit { @lit.add(key) } else { _ = @lit.swap_remove(key) }
    }

    :done
  }
}

// Panels that report the events in KeyEvents.
pub type FakePanels {}

pub FakePanels is Panels {
  fn next(self) -> Panels.next {
    :ok(event) = KeyEvents.sent().wait_for_item(() => KeyEvents.next()) else return :canceled
    event
  }
}

// A shared fake can't wait, so the events are kept apart from the FakePanels that waits for them.
pub shared port KeyEvents = EventQueue { send, next, sent }

pub type EventQueue { events: Deque<Panels.next> = Deque(), notify: Notify }

fn EventQueue.send(edit self, take event: Panels.next) {
  @events.push_back(event)
  @notify.wake_all()
}

fn EventQueue.next(edit self) -> Panels.next? { @events.pop_front() }

fn EventQueue.sent(self) -> Notify { @notify }
