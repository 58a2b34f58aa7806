// Remembers what a device has confirmed, and works out what it still has to be told. The device is
// the matrix, with a level for each crosspoint, or the lamps, with one for each key.
//
// A change is never queued: it's sent for as long as the device differs from what's wanted now. So
// a retry can't open a route whose key has been released since. A cut is any change to off.

import ./terms { Crosspoint, Lamp, Level, PanelKey }

// What each part of a device can be set to. They all start off.
pub trait Setting: Equal + Copy + Owned { const off: Self }

pub Level is Setting { off = :off }
pub Lamp is Setting { off = :dark }

pub type MatrixMirror = Mirror<Crosspoint, Level>
pub type LampMirror = Mirror<PanelKey, Lamp>

pub type Mirror<Name: Key + Copy + Owned, State: Setting> {
  // Whatever isn't here is off. One whose level is none was sent a change that the device may or
  // may not have made.
  levels: Map<Name, State?> = Map(),

  // The wanted level of each one that isn't known to have it. An update only looks at these.
  lacking: Map<Name, State> = Map(),
}
  claim every name: Name { @lacking.get(name) != @level(name) }

pub fn Mirror.new() -> Mirror<Name, State> {
  claim every name: Name {
    result.level(name) == some(State.off) and result.wanted(name) == State.off
  }

  Mirror {}
}

// Returns none if the level is in doubt.
pub fn Mirror.level(self, name: Name) -> State? {
  if @levels.get(name) is some(level) { level } else { State.off }
}

// Returns the level that the device should have.
pub fn Mirror.wanted(self, name: Name) -> State {
  @lacking.get(name) else @level(name) else panic("a level that's in doubt is lacking")
}

// Sets the wanted levels of these names, and returns true if any was wanted at another.
pub fn Mirror.want(edit self, levels: Map<Name, State>) -> Bool {
  claim every name: Name {
    @wanted(name) == (levels.get(name) else (old self).wanted(name))
  }

  claim every name: Name { @level(name) == (old self).level(name) }
  claim result == any name, level in levels { level != (old self).wanted(name) }

  is_new = levels.any((name, level) => level != @wanted(name))
  for name, level in levels {
    if @level(name) == level { _ = @lacking.swap_remove(name) } else { @lacking[name] = level }
  }

  is_new
}

// Sets the wanted levels of these names, and wants all the others off.
pub fn Mirror.want_only(edit self, levels: Map<Name, State>) {
  claim every name: Name { @wanted(name) == (levels.get(name) else State.off) }
  claim every name: Name { @level(name) == (old self).level(name) }

  in_use = @levels.keys() + @lacking.keys() + levels.keys()
  _ = @want(Map.of(in_use, name => (name, levels.get(name) else State.off)))
}

// Returns the changes that bring the device to the wanted levels. Those that may open something
// come last, so a route is cut before the one that takes over is opened.
pub fn Mirror.changes(self) -> Map<Name, State> {
  claim every name: Name {
    level = @wanted(name)
    result.get(name) == if @level(name) == level { none } else { some(level) }
  }

  claim @cuts_first(result)

  // Only the second sort is a rule. The first settles its ties, since a driver sees the order, and
  // `lacking` has just whichever order the keys happened to touch things in.
  names = @lacking.keys().sorted_by(name => @seniority(name))
  Map.of(names.sorted_by(name => @may_open(name)), name => (name, @wanted(name)))
}

// Whatever may be up comes roughly in the order that it came up, and all that's off comes after.
fn Mirror.seniority(self, name: Name) -> Int { @levels.position(name) else @levels.size }

// A change opens something if that's off now, or may be. A change of duck on a route that's known
// to be up doesn't, so it needn't wait for the cuts.
fn Mirror.may_open(self, name: Name) -> Bool {
  @wanted(name) != State.off and (@level(name) else State.off) == State.off
}

// Returns true if the device is known to have each wanted level.
pub fn Mirror.is_up_to_date(self) -> Bool {
  claim result == every name: Name { @level(name) == @wanted(name) }

  @lacking.is_empty()
}

// Records that the device made the changes to these names, apart from those that it refused.
pub fn Mirror.confirm(edit self, sent: [Name], refused: Set<Name>) {
  claim every name: Name {
    is_made = sent.has(name) and not refused.has(name)
    @level(name) == if is_made { some(@wanted(name)) } else { (old self).level(name) }
  }

  claim every name: Name { @wanted(name) == (old self).wanted(name) }

  for name in sent {
    if refused.has(name) { continue }
    level = @lacking.swap_remove(name) else continue
    if level == State.off { _ = @levels.swap_remove(name) } else { @levels[name] = level }
  }
}

// Records that the changes to these names were sent, and got no answer.
pub fn Mirror.doubt(edit self, sent: [Name]) {
  claim every name: Name {
    before = (old self).level(name)
    @level(name) == if before == @wanted(name) or not sent.has(name) { before } else { none }
  }

  claim every name: Name { @wanted(name) == (old self).wanted(name) }

  for name in sent {
    if @lacking.has(name) { @levels[name] = none }
  }
}

// Records that the device may have lost all that was up.
pub fn Mirror.doubt_all(edit self) {
  claim every name: Name {
    @level(name) == if (old self).level(name) == some(State.off) { some(State.off) } else { none }
  }

  claim every name: Name { @wanted(name) == (old self).wanted(name) }

  up = @levels.keys().filter(name => @level(name) != some(State.off))
  wanted = Map.of(up, name => (name, @wanted(name)))
  for name, level in wanted {
    @levels[name] = none
    @lacking[name] = level
  }
}

// Nothing in a call is turned off after a change to one that may have been off.
pub spec fn Mirror.cuts_first(self, call: Map<Name, State>) -> Bool {
  every later in 0..call.size {
    if call.value_at(later) == State.off {
      every earlier in 0..later {
        call.value_at(earlier) == State.off
          or (@level(call.key_at(earlier)) is some(level) and level != State.off)
      }
    }
  }
}
