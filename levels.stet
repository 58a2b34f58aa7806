// Works out what's heard on each crosspoint, from what the board's presses hold.

part of board

// Returns the level of each crosspoint that's in use. All the others are off.
pub fn Board.levels(self) -> Map<Crosspoint, Level> {
  claim every crosspoint: Crosspoint { (result.get(crosspoint) else :off) == @level(crosspoint) }

  in_use = @standing.keys() + @points.by_id.ids().map(point => @points.name_of(point))
  prove every crosspoint: Crosspoint { in_use.has(crosspoint) or @level(crosspoint) == :off }
  Map.of(in_use, crosspoint => (crosspoint, @level(crosspoint)))
}

// A crosspoint is up if it's standing and no press mutes it, or if any press holds it up. Then its
// deepest duck applies.
pub fn Board.level(self, crosspoint: Crosspoint) -> Level {
  claim (result != :off)
    == (@stands(crosspoint) or any key: PanelKey { @holds_up(key, crosspoint) })
  claim if result == :on {
    every key: PanelKey { @hold_of(key, crosspoint).duck is none }
  }

  claim if result is :ducked(depth) {
    (any key: PanelKey { @hold_of(key, crosspoint).duck == depth }) and every key: PanelKey {
      if @hold_of(key, crosspoint).duck is some(other) { other <= depth }
    }
  }

  holds = @holds_on(crosspoint)
  top = @ranks.top(crosspoint.destination)
  proof top_is_highest(self, crosspoint.destination)
  is_held_up =
    holds.any(hold => hold.is_routed or (hold.priority is not none and hold.priority == top))
  stands = @standing.has(crosspoint) and not holds.any(hold => hold.is_muted)
  if not stands and not is_held_up { return :off }
  deepest = holds.max_by(hold => hold.duck else 0)
  if deepest?.duck is some(depth) { :ducked(depth) } else { :on }
}

fn Board.holds_on(self, crosspoint: Crosspoint) -> List<Hold> {
  claim every hold in result {
    any key: PanelKey { @hold_of(key, crosspoint) == hold }
  }

  claim every key: PanelKey {
    @hold_of(key, crosspoint) == Hold {} or result.has(@hold_of(key, crosspoint))
  }

  point = @points.find(crosspoint) else return []
  owners = @holds.lefts_of(point)
  prove every press in owners {
    @hold_of(@presses.name_of(press), crosspoint) == @holds.at(press, point)
  }

  owners.map(press => @holds.at(press, point))
}

// A crosspoint is silenced if it's off although a key has an interrupt on it.
pub fn Board.is_silenced(self, crosspoint: Crosspoint) -> Bool {
  claim result
    == (@level(crosspoint) == :off
      and any key: PanelKey { @hold_of(key, crosspoint).priority is not none })

  proof top_is_highest(self, crosspoint.destination)
  @ranks.top(crosspoint.destination) is not none
    and @holds_on(crosspoint).any(hold => hold.priority is not none)
    and @level(crosspoint) == :off
}

// The crosspoint has a standing route, which no key mutes.
pub spec fn Board.stands(self, crosspoint: Crosspoint) -> Bool {
  @standing.has(crosspoint) and every key: PanelKey { not @hold_of(key, crosspoint).is_muted }
}

// A key holds a crosspoint up by an ordinary route, or by an interrupt that isn't outranked.
pub spec fn Board.holds_up(self, key: PanelKey, crosspoint: Crosspoint) -> Bool {
  hold = @hold_of(key, crosspoint)
  hold.is_routed
    or (hold.priority is some(priority) and not @outranks(crosspoint.destination, priority))
}

// Some key has an interrupt into the destination that's higher than this priority.
pub spec fn Board.outranks(self, destination: Str, priority: Priority) -> Bool {
  any key: PanelKey, crosspoint: Crosspoint {
    crosspoint.destination == destination and @hold_of(key, crosspoint).outranks(priority)
  }
}

// A key is busy while it holds an outranked interrupt whose crosspoint is therefore off.
pub spec fn Board.is_busy(self, key: PanelKey) -> Bool {
  any crosspoint: Crosspoint {
    @hold_of(key, crosspoint).priority is some(priority)
      and @outranks(crosspoint.destination, priority)
      and @level(crosspoint) == :off
  }
}
