// The keys and the layouts that the tests share.

import intercom { Action, Layout, PanelKey }
import intercom { after, at_once, duck, interrupt, mute, press, route, wait }
import ./tally { light_tally }

// Returns one of as many more keys as a test needs. The layouts here leave them free, unless they
// say otherwise.
pub fn crew_key(number: Int) -> PanelKey { PanelKey { panel: "crew", number } }

// The studio has ordinary routes, and a timed feed that ducks the program.
pub const all_call = PanelKey { panel: "director", number: 1 }
pub const cameras = PanelKey { panel: "director", number: 2 }
pub const feed = PanelKey { panel: "producer", number: 1 }

pub fn studio() -> Layout {
  var layout = Layout.new()
  layout.keep_up("program", "presenter")
  layout.assign(all_call, [
    at_once(() => ["cameras", "sound", "lights"].map(channel => route("director", channel))),
  ])
  layout.assign(cameras, [at_once(() => [route("director", "cameras")])])
  layout.assign(feed, [
    after(200ms, () => [route("producer", "presenter")]),
    after(50ms, () => [duck("program", "presenter", 12)]),
  ])
  layout
}

// In the gallery, the director takes over the presenter's earpiece from the producer, after a
// delay.
pub const producer = PanelKey { panel: "producer", number: 1 }
pub const director = PanelKey { panel: "director", number: 1 }

pub fn gallery() -> Layout {
  var layout = Layout.new()
  layout.keep_up("program", "presenter")
  layout.assign(producer, [
    at_once(() => [interrupt("producer", "presenter", 1), duck("program", "presenter", 12)]),
  ])

  layout.assign(director, [after(200ms, () => [interrupt("director", "presenter", 2)])])
  layout
}

pub fn take_over() {
  press(producer)
  press(director)
  wait(200ms)
}

// In the booth she does so at once, and the commentator can go off air to talk to the producer.
pub const commentator = PanelKey { panel: "commentator", number: 1 }

pub fn booth() -> Layout {
  var layout = Layout.new()
  layout.keep_up("commentator", "air")
  layout.assign(commentator, [
    at_once(() => [mute("commentator", "air"), route("commentator", "producer")]),
  ])

  layout.assign(producer, [at_once(() => [interrupt("producer", "presenter", 1)])])
  layout.assign(director, [at_once(() => [interrupt("director", "presenter", 2)])])
  layout
}

// The program has a standing route to this many beltpacks.
pub fn booth_with_program(count: Size) -> Layout {
  var layout = booth()
  for number in 0..count { layout.keep_up("program", "beltpack {number}") }
  layout
}

// This many crew keys interrupt the presenter, below the director.
pub fn booth_with_rivals(count: Size) -> Layout {
  var layout = booth()
  for number in 0..count {
    layout.assign(crew_key(number), [at_once(() => [interrupt("crew {number}", "presenter", 1)])])
  }

  layout
}

// Returns a booth in which the producer and the director have priorities 4 and 5.
pub fn ranked(take layout: Layout) -> Layout {
  layout.assign(producer, [at_once(() => [interrupt("producer", "presenter", 4)])])
  layout.assign(director, [at_once(() => [interrupt("director", "presenter", 5)])])
  layout
}

pub fn ranked_booth() -> Layout { ranked(booth()) }

// A key that the booth leaves free, for a test to route the director to some beltpacks.
pub const beltpack_call = PanelKey { panel: "director", number: 2 }

pub fn beltpacks(source: Str, from: Int, to: Int) -> List<Action> {
  List.filled_by(to - from, n => route(source, "beltpack {from + n}"))
}

// This has only the feed key, whose one step lights the tally.
pub fn tallied_feed() -> Layout {
  var layout = Layout.new()
  layout.assign(feed, [
    after(200ms, () => {
      light_tally()
      [route("producer", "presenter")]
    }),
  ])

  layout
}

// The studio, in which the feed key ducks the program by what the fader says. A 0 makes it panic.
pub fn studio_with_a_fader() -> Layout {
  var layout = studio()
  layout.assign(feed, [after(200ms, () => [duck("program", "presenter", Fader.depth())])])
  layout
}

pub port Fader {
  depth() -> Int
}
