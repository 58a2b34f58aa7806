import runs

const key = PanelKey { panel: "producer", number: 1 }

port Studio {
  presenter() -> Text
}

test "each delay counts from the step before" {
  now = Clock.monotonic()
  runs.keeping(() => {
    var layout = Layout.new()
    layout.assign(key, [after(200ms, () => []), at_once(() => []), after(50ms, () => [])])
    expect layout.cues(key, now).map(cue => cue.due - now) == [200ms, 200ms, 250ms]
    expect layout.cues(PanelKey { ..key, number: 2 }, now).is_empty()
  })
}

test "a step's code runs when the step fires, and not when it's assigned" {
  Studio.presenter.answer_next("ann")
  runs.keeping(() => {
    var layout = Layout.new()
    layout.assign(key, [at_once(() => [route("producer", Studio.presenter())])])
    cues = layout.cues(key, Clock.monotonic())
    expect Studio.presenter.calls.is_empty()
    expect layout.run_step(key, cues[0]) == [route("producer", "ann")]
  })
}
