// The slow and faulty drivers that several tests share.

import intercom { Crosspoint, Lamp, Lamps, Layout, Level, Matrix, PanelKey, rehearse }
import tasks { Notify }
import ./calls { Calls }

with intercom

pub type MatrixFault = unconfirmed | refused | silent

// Works until `from`, and then fails every call for as long as the outage lasts.
pub data FaultyMatrix { fault: MatrixFault, from: MonotonicTime, outage: Duration }

pub FaultyMatrix is Matrix {
  fn set(self, levels: Map<Crosspoint, Level>) -> Matrix.set {
    now = Clock.monotonic()
    Calls.to_matrix(now, levels)
    if not (@from <= now < @from + @outage) { return Matrix.set(levels) }

    match @fault {
      :unconfirmed => :unconfirmed
      :refused => :refused(Set.of(levels.keys()))
      :silent => {
        _ = tasks.sleep(forever)
        :timed_out
      }
    }
  }
}

// Takes this long to report a restart.
pub data LateMatrix { takes: Duration }

pub LateMatrix is Matrix {
  fn set(self, levels: Map<Crosspoint, Level>) -> Matrix.set {
    answer = Matrix.set(levels)
    if answer == :restarted { _ = tasks.sleep(@takes) }
    answer
  }
}

// Takes this long for each lamp, and stops if its call runs out of time.
pub data SlowLamps { takes: Duration = 50ms }

pub SlowLamps is Lamps {
  fn set(self, lamps: Map<PanelKey, Lamp>) -> Lamps.set {
    Calls.to_lamps(Clock.monotonic(), lamps)
    for key, lamp in lamps {
      if tasks.sleep(@takes) is not :woke { return :unconfirmed }
      _ = Lamps.set(Map.of_pairs([(key, lamp)]))
    }

    :done
  }
}

// A slow matrix sets crosspoints in the order given. If a call runs out of time, its driver stops
// there, or it foresees that and gives up early, or the matrix works through the call regardless.
pub type Driver = stops | watches_the_clock | queues

pub data SlowMatrix { driver: Driver = :stops, takes: Duration = 50ms }

pub SlowMatrix is Matrix {
  fn set(self, levels: Map<Crosspoint, Level>) -> Matrix.set {
    Calls.to_matrix(Clock.monotonic(), levels)
    if @driver == :queues { return send_whole(levels) }

    var refused = Set<Crosspoint>()
    for way, level in levels {
      if @driver == :watches_the_clock and tasks.deadline_left() <= @takes { return :unconfirmed }
      if tasks.sleep(@takes) is not :woke { return :unconfirmed }

      answer = Matrix.set(Map.of_pairs([(way, level)]))
      if answer is :refused(_) { refused.add(way) } else if answer != :done { return answer }
    }

    if refused.is_empty() { :done } else { :refused(refused) }
  }
}

// The connection of a driver that queues.
pub shared port Wire = Connection { send, first, finish, answer, moved }

pub type Connection {
  unset: Deque<(Crosspoint, Level)> = Deque(),
  refused: Set<Crosspoint> = Set(),
  trouble: Matrix.set? = none,
  notify: Notify,
}

pub fn Connection.new() -> Connection { Connection { notify: Notify.new() } }

fn Connection.send(edit self, levels: Map<Crosspoint, Level>) {
  for way, level in levels { @unset.push_back((way, level)) }
  @notify.wake_all()
}

fn Connection.first(self) -> (Crosspoint, Level)? { @unset.first() }

fn Connection.finish(edit self, take answer: Matrix.set) {
  (way, _) = @unset.pop_front() else panic("the matrix was working on one")
  if answer is :refused(_) { @refused.add(way) } else { _ = @refused.swap_remove(way) }
  if answer is not (:done | :refused(_)) {
    @unset = Deque()  // What was on its way is lost.
    if @trouble is none | some(:unconfirmed) { @trouble = answer }
  }

  @notify.wake_all()
}

fn Connection.answer(edit self) -> Matrix.set {
  @trouble.take() else if @refused.is_empty() { :done } else { :refused(copy @refused) }
}

fn Connection.moved(self) -> Notify { @notify }

fn send_whole(levels: Map<Crosspoint, Level>) -> Matrix.set {
  Wire.send(levels)
  if not Wire.moved().wait_until(forever, () => Wire.first() is none) { return :unconfirmed }
  Wire.answer()
}

fn work_through_the_wire(takes: Duration) {
  while Wire.moved().wait_for_item(() => Wire.first()) is :ok(change) {
    if tasks.sleep(takes) is :woke { Wire.finish(Matrix.set(Map.of_pairs([change]))) }
  }
}

pub fn rehearse_on(slow: SlowMatrix, make_layout: scope fn() -> Layout, script: concurrent fn()) {
  with Wire = Connection.new() {
    tasks.cancel_when(
      () => with Matrix = slow { rehearse(make_layout, script) },
      () => work_through_the_wire(slow.takes),
    )
  }
}
