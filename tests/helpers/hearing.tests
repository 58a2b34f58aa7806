// Says what's heard in the fake matrix, and what it has been sent.

import intercom { Crosspoint, Level, Matrix }

with intercom

pub fn path(source: Str, destination: Str) -> Crosspoint { Crosspoint { source, destination } }

pub fn to_presenter(source: Str) -> Crosspoint { Crosspoint { source, destination: "presenter" } }

// Returns a call's changes, in order.
pub fn listed(levels: Map<Crosspoint, Level>) -> List<Text> {
  levels.map((way, level) => "{way.source} to {way.destination} {level}")
}

// Returns all that's up in the fake matrix, in alphabetical order.
pub fn all_up() -> List<Text> { listed(Matrix.levels).sorted() }

pub fn open_beltpacks(source: Str) -> Int {
  Matrix.levels.count((way, _) => way.source == source and way.destination.starts_with("beltpack"))
}

// Returns the sources that are up in the presenter's earpiece, in alphabetical order.
pub fn presenter_hears() -> List<Text> {
  Matrix.levels.keys().filter(way => way.destination == "presenter").map(way => way.source).sorted()
}

pub fn has_only_the_program() -> Bool {
  Matrix.levels.size == 1 and Matrix.level("program", "presenter") == :on
}

// Returns the calls that the matrix gets during `work`, each with its changes in order.
pub fn sent_by(work: fn()) -> List<List<Text>> {
  earlier = Matrix.set.calls.size
  work()
  Matrix.set.calls[earlier..].map(call => listed(call.args.levels))
}
