// Records which keys are held, and which crosspoints each press owns. It uses no ports, so the
// package's rules are proved here.

import idmap { ManyToMany, NamedIdMap }
import ./terms { Crosspoint, PanelKey }

// A key's press lasts from when it goes down until it's released.
type Press {}

// A crosspoint that's in use. Its name and its owners are all that's known about it.
type Point {}

// What one press asks of one crosspoint.
pub data Hold { is_routed: Bool = false }

pub type Board {
  presses: NamedIdMap<PanelKey, Press> = NamedIdMap.new(),
  points: NamedIdMap<Crosspoint, Point> = NamedIdMap.new(),
  holds: ManyToMany<Press, Point, Hold> = ManyToMany.new(),
}
  // No crosspoint ever has an owner whose key is up.
  claim @holds.joins(@presses.by_id, @points.by_id)

pub fn Board.new() -> Board {
  claim every key: PanelKey { not result.is_held(key) }

  Board {}
}

pub fn Board.is_held(self, key: PanelKey) -> Bool { @presses.find(key) is not none }

// Starts a press. It does nothing if the key is already held.
pub fn Board.press(edit self, key: PanelKey) {
  claim @is_held(key)
  claim every other: PanelKey { other == key or @is_held(other) == (old self).is_held(other) }
  claim every other: PanelKey { @has_same_holds(old self, other) }

  _ = @presses.add(key, Press {})
}

// Makes a held key's press an owner of a route.
pub fn Board.route(edit self, key: PanelKey, crosspoint: Crosspoint) {
  require @is_held(key)
  claim @hold_of(key, crosspoint).is_routed
  claim every other: PanelKey { @is_held(other) == (old self).is_held(other) }
  claim every other: PanelKey, place: Crosspoint {
    (other == key and place == crosspoint)
      or @hold_of(other, place) == (old self).hold_of(other, place)
  }

  press = @presses.find(key) else panic("the key is held")
  point = @points.find_or_add_by(crosspoint, _ => Point {})
  _ = @holds.add(press, point, Hold {})
  @holds.at(press, point).is_routed = true
}

// Ends a key's press, with all that it holds. It does nothing if the key is up.
pub fn Board.release(edit self, key: PanelKey) {
  claim not @is_held(key)
  claim every other: PanelKey { other == key or @is_held(other) == (old self).is_held(other) }
  claim every other: PanelKey { other == key or @has_same_holds(old self, other) }

  press = @presses.find(key) else return
  points = @holds.rights_of(press)
  @holds.remove_left(press)
  _ = @presses.remove(press)
  for point in points {
    if @holds.lefts_of(point).is_empty() { _ = @points.remove(point) }
  }
}

pub fn Board.is_up(self, crosspoint: Crosspoint) -> Bool {
  claim result == any key: PanelKey { @is_held(key) and @hold_of(key, crosspoint).is_routed }

  point = @points.find(crosspoint) else return false
  owners = @holds.lefts_of(point)
  prove every press in owners {
    @is_held(@presses.name_of(press))
      and @hold_of(@presses.name_of(press), crosspoint) == @holds.at(press, point)
  }

  owners.any(press => @holds.at(press, point).is_routed)
}

// What a key's press asks of a crosspoint. A key that's up asks nothing.
pub spec fn Board.hold_of(self, key: PanelKey, crosspoint: Crosspoint) -> Hold {
  press = @presses.find(key) else return Hold {}
  point = @points.find(crosspoint) else return Hold {}
  @holds.get(press, point) else Hold {}
}

pub spec fn Board.has_same_holds(self, before: Board, key: PanelKey) -> Bool {
  every crosspoint: Crosspoint { @hold_of(key, crosspoint) == before.hold_of(key, crosspoint) }
}
