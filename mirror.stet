// Remembers what the matrix has confirmed, and works out what it still has to be told. A change is
// never queued: it's sent for as long as the matrix differs from what's wanted now. So a retry
// can't open a route whose key has been released since.

import ./terms { Crosspoint, Level }

pub type Mirror {
  // A crosspoint that isn't here is off. One whose level is none was sent a change that the matrix
  // may or may not have made.
  levels: Map<Crosspoint, Level?> = Map(),

  // The wanted level of each crosspoint that isn't known to have it. An update only looks at these.
  lacking: Map<Crosspoint, Level> = Map(),
}
  claim every crosspoint: Crosspoint { @lacking.get(crosspoint) != @level(crosspoint) }

pub fn Mirror.new() -> Mirror {
  claim every crosspoint: Crosspoint {
    result.level(crosspoint) == some(:off) and result.wanted(crosspoint) == :off
  }

  Mirror {}
}

// Returns none if the level is in doubt.
pub fn Mirror.level(self, crosspoint: Crosspoint) -> Level? {
  if @levels.get(crosspoint) is some(level) { level } else { :off }
}

// Returns the level that the matrix should have.
pub fn Mirror.wanted(self, crosspoint: Crosspoint) -> Level {
  @lacking.get(crosspoint) else @level(crosspoint) else panic("a level that's in doubt is lacking")
}

// Sets the wanted levels of these crosspoints, and returns true if any was wanted at another.
pub fn Mirror.want(edit self, levels: Map<Crosspoint, Level>) -> Bool {
  claim every crosspoint: Crosspoint {
    @wanted(crosspoint) == (levels.get(crosspoint) else (old self).wanted(crosspoint))
  }

  claim every crosspoint: Crosspoint { @level(crosspoint) == (old self).level(crosspoint) }
  claim result == any crosspoint, level in levels { level != (old self).wanted(crosspoint) }

  is_new = levels.any((crosspoint, level) => level != @wanted(crosspoint))
  for crosspoint, level in levels {
    if @level(crosspoint) == level {
      _ = @lacking.swap_remove(crosspoint)
    } else {
      @lacking[crosspoint] = level
    }
  }

  is_new
}

// Sets the wanted levels of these crosspoints, and wants all the others off.
pub fn Mirror.want_only(edit self, levels: Map<Crosspoint, Level>) {
  claim every crosspoint: Crosspoint { @wanted(crosspoint) == (levels.get(crosspoint) else :off) }
  claim every crosspoint: Crosspoint { @level(crosspoint) == (old self).level(crosspoint) }

  in_use = @levels.keys() + @lacking.keys() + levels.keys()
  _ = @want(Map.of(in_use, crosspoint => (crosspoint, levels.get(crosspoint) else :off)))
}

// Returns the changes that bring the matrix to the wanted levels. Those to crosspoints that may be
// up come before the new routes.
pub fn Mirror.changes(self) -> Map<Crosspoint, Level> {
  claim every crosspoint: Crosspoint {
    level = @wanted(crosspoint)
    result.get(crosspoint) == if @level(crosspoint) == level { none } else { some(level) }
  }

  wrong = @lacking.keys().sorted_by(crosspoint => @levels.position(crosspoint) else @levels.size)
  Map.of(wrong, crosspoint => (crosspoint, @wanted(crosspoint)))
}

// Records that the matrix made the changes, apart from those that it refused.
pub fn Mirror.confirm(edit self, refused: Set<Crosspoint>) {
  claim every crosspoint: Crosspoint {
    @level(crosspoint)
      == if refused.has(crosspoint) { (old self).level(crosspoint) } else { @wanted(crosspoint) }
  }

  claim every crosspoint: Crosspoint { @wanted(crosspoint) == (old self).wanted(crosspoint) }

  for crosspoint, level in @changes() {
    if refused.has(crosspoint) { continue }
    if level == :off { _ = @levels.swap_remove(crosspoint) } else { @levels[crosspoint] = level }
    _ = @lacking.swap_remove(crosspoint)
  }
}

// Records that the changes were sent, and got no answer.
pub fn Mirror.doubt(edit self) {
  claim every crosspoint: Crosspoint {
    before = (old self).level(crosspoint)
    @level(crosspoint) == if before == @wanted(crosspoint) { before } else { none }
  }

  claim every crosspoint: Crosspoint { @wanted(crosspoint) == (old self).wanted(crosspoint) }

  for crosspoint, _ in @lacking { @levels[crosspoint] = none }
}
