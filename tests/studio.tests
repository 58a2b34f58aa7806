// The layout that the other tests share.

import intercom { Layout, PanelKey, after, at_once, duck, route }

pub const all_call = PanelKey { panel: "director", number: 1 }
pub const cameras = PanelKey { panel: "director", number: 2 }
pub const interrupt = PanelKey { panel: "producer", number: 1 }

pub fn studio() -> Layout {
  var layout = Layout.new()
  layout.keep_up("program", "presenter")
  layout.assign(all_call, [
    at_once(() => ["cameras", "sound", "lights"].map(channel => route("director", channel))),
  ])
  layout.assign(cameras, [at_once(() => [route("director", "cameras")])])
  layout.assign(interrupt, [
    after(200ms, () => [route("producer", "presenter")]),
    after(50ms, () => [duck("program", "presenter", 12)]),
  ])
  layout
}
