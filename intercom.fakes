// Stand-ins for your tests of a key layout. A test that says `with intercom` gets them.

with Matrix = replaceable(FakeMatrix {})

// A matrix in memory, in which every crosspoint starts off.
pub shared type FakeMatrix {
  pub levels: Map<Crosspoint, Level> = Map(),  // This has only the crosspoints that are up.
  pub refuses: Set<Crosspoint> = Set(),        // These are left as they are.
  pub is_down: Bool = false,                   // While this is true, nothing is set or confirmed.
}

pub fn FakeMatrix.level(self, source: Str, destination: Str) -> Level {
  @levels.get(Crosspoint { source, destination }) else :off
}

pub FakeMatrix is Matrix {
  fn set(edit self, levels: Map<Crosspoint, Level>) -> Matrix.set {
    if @is_down { return :unconfirmed }

    var refused = Set<Crosspoint>()
    for crosspoint, level in levels {
      if @refuses.has(crosspoint) {
        refused.add(crosspoint)
      } else if level == :off {
        _ = @levels.swap_remove(crosspoint)
      } else {
        @levels[crosspoint] = level
      }
    }

    if refused.is_empty() { :done } else { :refused(refused) }
  }
}
