// The words that the rest of the package uses for keys and audio paths.

// One key on one panel.
pub data PanelKey { panel: Text, number: Int }

// The place in the matrix where a source's audio can be sent to a destination. It's one-way.
pub data Crosspoint { source: Text, destination: Text }

// How far a duck turns audio down.
pub type Decibels = Int where it > 0

// How urgent an interrupt is. It outranks the lower ones into the same destination.
pub type Priority = Int where it >= 1

// What a crosspoint passes.
pub type Level = off | on | ducked(Decibels)

// What a key's busy lamp shows.
pub type Lamp = dark | lit

// What a macro's step asks for. It lasts until the macro's key is released.
pub type Action =
  | route(Crosspoint)
  | duck(Crosspoint, Decibels)
  | interrupt(Crosspoint, Priority)
  | mute(Crosspoint)

pub fn Action.crosspoint(self) -> Crosspoint {
  match self {
    :route(path) | :duck(path, _) | :interrupt(path, _) | :mute(path) => path
  }
}
