// The layout that the tests of interrupts and lamps share.

import intercom { Crosspoint, Layout, Level, PanelKey, after, at_once, duck, interrupt }

pub const producer = PanelKey { panel: "producer", number: 1 }
pub const director = PanelKey { panel: "director", number: 1 }

pub fn gallery() -> Layout {
  var layout = Layout.new()
  layout.keep_up("program", "presenter")
  layout.assign(producer, [
    at_once(() => [interrupt("producer", "presenter", 1), duck("program", "presenter", 12)]),
  ])

  layout.assign(director, [after(200ms, () => [interrupt("director", "presenter", 2)])])
  layout
}

pub fn to_presenter(source: Str) -> Crosspoint { Crosspoint { source, destination: "presenter" } }

// Returns the sources that are up in a destination, in alphabetical order.
pub fn heard_by(destination: Str, levels: Map<Crosspoint, Level>) -> List<Text> {
  levels.keys().filter(path => path.destination == destination).map(path => path.source).sorted()
}
