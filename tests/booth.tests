// The layout that the tests of slow and misbehaving drivers share.

import intercom { Crosspoint, Layout, Level, Matrix, PanelKey, at_once, interrupt, mute, route }

with intercom

pub const commentator = PanelKey { panel: "commentator", number: 1 }
pub const producer = PanelKey { panel: "producer", number: 1 }
pub const urgent = PanelKey { panel: "director", number: 1 }

pub fn booth() -> Layout {
  var layout = Layout.new()
  layout.keep_up("commentator", "air")
  layout.assign(commentator, [
    at_once(() => [mute("commentator", "air"), route("commentator", "producer")]),
  ])

  layout.assign(producer, [at_once(() => [interrupt("producer", "presenter", 1)])])
  layout.assign(urgent, [at_once(() => [interrupt("director", "presenter", 2)])])
  layout
}

pub fn path(source: Str, destination: Str) -> Crosspoint { Crosspoint { source, destination } }

// Returns a call's changes, in order.
pub fn listed(levels: Map<Crosspoint, Level>) -> List<Text> {
  levels.map((way, level) => "{way.source} to {way.destination} {level}")
}

// Returns all that's up in the fake matrix, in alphabetical order.
pub fn all_up() -> List<Text> { listed(Matrix.levels).sorted() }
