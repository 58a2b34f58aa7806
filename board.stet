// Records which keys are held, which steps each press has yet to fire, and which crosspoints it
// owns. It uses no ports, so the package's rules are proved here, and in levels.stet.

// The Board is shared between tasks, so a panic in it would end the whole program.
must only panic explicitly

part levels, proofs/board_lemmas

import idmap { Id, ManyToMany, NamedIdMap }
import sorted { SortedMap }
import ./ranks { Bid, Ranks }
import ./terms { Action, Crosspoint, Decibels, Level, PanelKey, Priority }

// Says when a step of a key's macro falls due. Steps are numbered from 0.
pub data Cue { step: Size, due: MonotonicTime }

// A press lasts from when its key goes down until it's released. Its cues are kept nowhere else, so
// they can't outlive it.
type Press { cues: List<Cue>, fired: Size = 0 } where fired <= cues.size

// When a press's next cue falls due, and its id's number, which tells it from others due then.
type Slot = (MonotonicTime, u64)

// A crosspoint that's in use. Its name and its owners are all that's known about it.
type Point {}

// What one press asks of one crosspoint.
pub data Hold {
  is_routed: Bool = false,  // This is only for an ordinary route.
  duck: Decibels? = none,
  priority: Priority? = none,  // This is its interrupt's, if it has one.
  is_muted: Bool = false,
}

// The hold has an interrupt that's higher than this priority.
pub spec fn Hold.outranks(self, priority: Priority) -> Bool {
  @priority is some(own) and own > priority
}

// What an action or a release did, for whoever passes it on to the devices.
pub data Change {
  crosspoints: List<Crosspoint> = [],  // Any of these may be heard differently now.
  interrupter: PanelKey? = none,       // This key has gained, changed or lost an interrupt.
}

pub type Board {
  pub readonly standing: Set<Crosspoint>,  // These need no owner to be up, but can be muted.
  presses: NamedIdMap<PanelKey, Press> = NamedIdMap.new(),
  points: NamedIdMap<Crosspoint, Point> = NamedIdMap.new(),
  holds: ManyToMany<Press, Point, Hold> = ManyToMany.new(),
  agenda: SortedMap<Slot, Id<Press>> = SortedMap.new(),  // Each press that has a cue left.
  ranks: Ranks = Ranks.new(),                            // Each hold that has an interrupt.
}
  // No crosspoint ever has an owner whose key is up.
  claim @holds.joins(@presses.by_id, @points.by_id)

  // The agenda has just the presses that have a cue left, each at the time of its next.
  claim @agenda.is_valid()
  claim every slot: Slot {
    if @agenda.value_of(slot) is some(press) {
      @presses.has(press) and @presses.at(press).slot(press) == slot
    }
  }

  claim every press: Id<Press> {
    if @presses.has(press) and @presses.at(press).slot(press) is some(slot) {
      @agenda.value_of(slot) == press
    }
  }

  // The ranks have just the interrupts that the keys hold.
  claim every bid: Bid { @ranks.has(bid) == @holds_bid(bid) }

  claim every method { identical(@standing, old @standing) }

pub fn Board.new(take standing: Set<Crosspoint>) -> Board {
  claim result.standing == old standing
  claim every key: PanelKey { not result.is_held(key) }
  claim every crosspoint: Crosspoint {
    result.level(crosspoint) == if result.standing.has(crosspoint) { :on } else { :off }
  }

  Board { standing }
}

pub fn Board.is_held(self, key: PanelKey) -> Bool { @presses.find(key) is not none }

// Starts a press, whose cues are to fire in the order given. If the key is held already, it does
// nothing and returns false.
pub fn Board.press(edit self, key: PanelKey, take cues: List<Cue>) -> Bool {
  claim result != (old self).is_held(key)
  claim @is_held(key)
  claim @waiting(key) == if (old self).is_held(key) { (old self).waiting(key) } else { old cues }
  claim every other: PanelKey { other == key or @has_same_press(old self, other) }
  claim every other: PanelKey { @has_same_holds(old self, other) }
  claim @differs_only_by(old self, Change {})

  press = @presses.add(key, Press { cues }) else return false
  if @presses.at(press).slot(press) is some(slot) { _ = @agenda.put(slot, press) }
  true
}

// Returns the cue that falls due first, with its key, if any press has one left.
pub fn Board.next_cue(self) -> (PanelKey, Cue)? {
  claim if result is some((key, cue)) { @is_held(key) and @waiting(key).first() == cue }
  claim every key: PanelKey {
    if @waiting(key).first() is some(cue) { result is some((_, next)) and next.due <= cue.due }
  }

  first = (try @agenda.first()).value
  (@presses.name_of(first), @presses.at(first).next_cue())
}

fn Press.is_finished(self) -> Bool { @fired == @cues.size }

fn Press.next_cue(self) -> Cue {
  require not @is_finished()

  @cues[@fired]
}

// Returns a press's place in the agenda, unless it's finished.
fn Press.slot(self, id: Id<Press>) -> Slot? {
  if @is_finished() { none } else { (@next_cue().due, id.number()) }
}

// Removes and returns a key's next cue, if it's due. This is the only way for a step to fire.
pub fn Board.take_due(edit self, key: PanelKey, now: MonotonicTime) -> Cue? {
  claim if result is some(cue) {
    @is_held(key) and cue.due <= now and (old self).waiting(key) == [cue] + @waiting(key)
  } else {
    @has_same_press(old self, key) and if @waiting(key).first() is some(cue) { cue.due > now }
  }

  claim @is_held(key) == (old self).is_held(key)
  claim every other: PanelKey { other == key or @has_same_press(old self, other) }
  claim every other: PanelKey { @has_same_holds(old self, other) }
  claim @differs_only_by(old self, Change {})

  id = try @presses.find(key)
  edit press = @presses.at(id)
  if press.is_finished() { return none }
  cue = press.next_cue()
  if cue.due > now { return none }
  _ = @agenda.remove((cue.due, id.number()))
  press.fired += 1
  if press.slot(id) is some(slot) { _ = @agenda.put(slot, id) }
  cue
}

// Adds an action to what a held key's press owns.
pub fn Board.apply(edit self, key: PanelKey, action: Action) -> Change {
  require @is_held(key)
  spec before = (old self).hold_of(key, action.crosspoint())

  claim match action {
    :route(crosspoint) => @hold_of(key, crosspoint) == Hold { ..before, is_routed: true }
    :duck(crosspoint, depth) => @hold_of(key, crosspoint) == Hold { ..before, duck: depth }
    :interrupt(crosspoint, priority) => @hold_of(key, crosspoint) == Hold { ..before, priority }
    :mute(crosspoint) => @hold_of(key, crosspoint) == Hold { ..before, is_muted: true }
  }

  claim every other: PanelKey { @has_same_press(old self, other) }
  claim every other: PanelKey, crosspoint: Crosspoint {
    (other == key and crosspoint == action.crosspoint())
      or @hold_of(other, crosspoint) == (old self).hold_of(other, crosspoint)
  }

  claim @differs_only_by(old self, result)

  press = @presses.find(key) else panic("the key is held")
  point = @points.find_or_add_by(action.crosspoint(), _ => Point {})
  var changed: List<Crosspoint> = [action.crosspoint()]
  _ = @holds.add(press, point, Hold {})
  edit hold = @holds.at(press, point)
  match action {
    :route(_) => hold.is_routed = true
    :duck(_, depth) => hold.duck = depth
    :interrupt(crosspoint, priority) => {
      earlier = replace(edit hold.priority, priority)
      changed.append(@ranks.replace(Bid { key, crosspoint, priority }, earlier))
    }
    :mute(_) => hold.is_muted = true
  }

  // Only this one hold has changed, so the ranks still match the others.
  prove every other: PanelKey, crosspoint: Crosspoint {
    (other == key and crosspoint == action.crosspoint())
      or @hold_of(other, crosspoint) == (old self).hold_of(other, crosspoint)
  }

  prove @hold_of(key, action.crosspoint()).priority
    == if action is :interrupt(_, priority) { some(priority) } else { before.priority }
  proof rest_is_unchanged(old self, self, changed)
  Change { crosspoints: changed, interrupter: if action is :interrupt(_, _) { key } else { none } }
}

// Ends a key's press, with its cues and all that it holds. It does nothing if the key is up.
pub fn Board.release(edit self, key: PanelKey) -> Change {
  claim not @is_held(key)
  claim every other: PanelKey { other == key or @has_same_press(old self, other) }
  claim every other: PanelKey { other == key or @has_same_holds(old self, other) }
  claim @differs_only_by(old self, result)

  press = @presses.find(key) else return Change {}
  points = @holds.rights_of(press)
  bids = if @has_interrupts() { @bids_of(key) } else { [] }
  var changed: List<Crosspoint> = points.map(point => @points.name_of(point))
  prove every crosspoint: Crosspoint {
    changed.has(crosspoint) or @hold_of(key, crosspoint) == Hold {}
  }

  changed.append(@ranks.remove_all(bids))
  prove every bid: Bid {
    @ranks.has(bid) == (bid.key != key and (old self).holds_bid(bid))
  }

  @holds.remove_left(press)
  if @presses.at(press).slot(press) is some(slot) { _ = @agenda.remove(slot) }
  _ = @presses.remove(press)
  for point in points {
    invariant every other: PanelKey, crosspoint: Crosspoint {
      @hold_of(other, crosspoint)
        == if other == key { Hold {} } else { (old self).hold_of(other, crosspoint) }
    }

    if @holds.lefts_of(point).is_empty() { _ = @points.remove(point) }
  }

  proof rest_is_unchanged(old self, self, changed)
  Change { crosspoints: changed, interrupter: if bids.is_empty() { none } else { key } }
}

// Returns false only if no key holds an interrupt.
pub fn Board.has_interrupts(self) -> Bool {
  claim result
    or every key: PanelKey, crosspoint: Crosspoint { @hold_of(key, crosspoint).priority is none }

  prove every key: PanelKey, crosspoint: Crosspoint {
    if @hold_of(key, crosspoint).priority is some(priority) {
      @ranks.has(Bid { key, crosspoint, priority })
    }
  }

  not @ranks.is_empty()
}

// Returns the interrupts that a key holds.
pub fn Board.bids_of(self, key: PanelKey) -> List<Bid> {
  claim every bid: Bid { result.has(bid) == (bid.key == key and @holds_bid(bid)) }

  press = @presses.find(key) else return []
  @holds.rights_of(press).filter_map(point => {
    priority = try @holds.at(press, point).priority
    Bid { key, crosspoint: @points.name_of(point), priority }
  })
}

// Returns the keys that ask anything of a crosspoint.
pub fn Board.owners_of(self, crosspoint: Crosspoint) -> List<PanelKey> {
  claim every key: PanelKey { @hold_of(key, crosspoint) == Hold {} or result.has(key) }

  point = @points.find(crosspoint) else return []
  @holds.lefts_of(point).map(press => @presses.name_of(press))
}

// What a key's press asks of a crosspoint. A key that's up asks nothing.
pub spec fn Board.hold_of(self, key: PanelKey, crosspoint: Crosspoint) -> Hold {
  press = @presses.find(key) else return Hold {}
  point = @points.find(crosspoint) else return Hold {}
  @holds.get(press, point) else Hold {}
}

// Only a change's crosspoints are heard differently than before, and only its key's interrupts
// differ.
pub spec fn Board.differs_only_by(self, before: Board, change: Change) -> Bool {
  (every crosspoint: Crosspoint {
    change.crosspoints.has(crosspoint)
      or (@level(crosspoint) == before.level(crosspoint)
        and @is_silenced(crosspoint) == before.is_silenced(crosspoint))
  })
    and every key: PanelKey, crosspoint: Crosspoint {
      change.interrupter == key
        or @hold_of(key, crosspoint).priority == before.hold_of(key, crosspoint).priority
    }
}

pub spec fn Board.holds_bid(self, bid: Bid) -> Bool {
  @hold_of(bid.key, bid.crosspoint).priority == bid.priority
}

pub spec fn Board.has_same_holds(self, before: Board, key: PanelKey) -> Bool {
  every crosspoint: Crosspoint { @hold_of(key, crosspoint) == before.hold_of(key, crosspoint) }
}

// The cues that a key's press has yet to fire. A key that's up has none.
pub spec fn Board.waiting(self, key: PanelKey) -> [Cue] {
  press = @presses.find(key) else return []
  @presses.at(press).cues[@presses.at(press).fired..]
}

pub spec fn Board.has_same_press(self, before: Board, key: PanelKey) -> Bool {
  @is_held(key) == before.is_held(key) and @waiting(key) == before.waiting(key)
}
