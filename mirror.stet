// Remembers what the matrix has confirmed, and works out what it still has to be told. A change is
// never queued: it's sent for as long as the matrix differs from what's wanted now. So a retry
// can't open a route whose key has been released since.

import ./terms { Crosspoint, Level }

pub type Mirror {
  // A crosspoint that isn't here is off. One whose level is none was sent a change that the matrix
  // may or may not have made.
  levels: Map<Crosspoint, Level?> = Map(),
}

pub fn Mirror.new() -> Mirror {
  claim every crosspoint: Crosspoint { result.level(crosspoint) == some(:off) }

  Mirror {}
}

// Returns none if the level is in doubt.
pub fn Mirror.level(self, crosspoint: Crosspoint) -> Level? {
  if @levels.get(crosspoint) is some(level) { level } else { :off }
}

// Returns the changes that bring the matrix to the wanted levels, and turn all else off.
pub fn Mirror.changes(self, wanted: Map<Crosspoint, Level>) -> Map<Crosspoint, Level> {
  claim every crosspoint: Crosspoint {
    level = wanted.get(crosspoint) else :off
    result.get(crosspoint) == if @level(crosspoint) == level { none } else { some(level) }
  }

  in_use = @levels.keys() + wanted.keys()
  wrong = in_use.filter(crosspoint => @level(crosspoint) != (wanted.get(crosspoint) else :off))
  Map.of(wrong, crosspoint => (crosspoint, wanted.get(crosspoint) else :off))
}

// Records that the matrix made these changes, apart from those that it refused.
pub fn Mirror.confirm(edit self, changes: Map<Crosspoint, Level>, refused: Set<Crosspoint>) {
  claim every crosspoint: Crosspoint {
    if changes.has(crosspoint) and not refused.has(crosspoint) {
      @level(crosspoint) == changes.get(crosspoint)
    } else {
      @level(crosspoint) == (old self).level(crosspoint)
    }
  }

  for crosspoint, level in changes {
    if refused.has(crosspoint) { continue }
    if level == :off { _ = @levels.swap_remove(crosspoint) } else { @levels[crosspoint] = level }
  }
}

// Records that these changes were sent, and got no answer.
pub fn Mirror.doubt(edit self, changes: Map<Crosspoint, Level>) {
  claim every crosspoint: Crosspoint {
    @level(crosspoint) == if changes.has(crosspoint) { none } else { (old self).level(crosspoint) }
  }

  for crosspoint, _ in changes { @levels[crosspoint] = none }
}
