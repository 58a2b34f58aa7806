// A key turns a standing route off, and it comes back when the last key that mutes it lets go.

import intercom { Crosspoint, Lamps, Layout, Level, Matrix, PanelKey }
import intercom { after, at_once, duck, interrupt, mute, press, rehearse, release, route, wait }
import sim
import ./helpers/hearing { presenter_hears, sent_by }
import ./helpers/layouts { booth, commentator, director, producer }

with intercom

const a = PanelKey { panel: "crew", number: 1 }
const b = PanelKey { panel: "crew", number: 2 }
const c = PanelKey { panel: "crew", number: 3 }

fn with_a_timed_mute() -> Layout {
  var layout = booth()
  layout.keep_up("program", "presenter")
  layout.assign(producer, [
    after(200ms, () => [mute("program", "presenter"), interrupt("producer", "presenter", 1)]),
  ])

  layout
}

fn program() -> Level { Matrix.level("program", "presenter") }

test "the commentator goes off air and over to the producer in one call, and back in another" {
  rehearse(with_a_timed_mute, () => {
    expect sent_by(() => press(commentator))
      == [["commentator to air off", "commentator to producer on"]]
    expect sent_by(() => release(commentator))
      == [["commentator to producer off", "commentator to air on"]]
  })
}

test "a timed mute comes with its step, and a brushed key mutes nothing" {
  rehearse(with_a_timed_mute, () => {
    press(producer)
    wait(199ms)
    expect program() == :on
    expect sent_by(() => wait(1ms)) == [["program to presenter off", "producer to presenter on"]]
    expect sent_by(() => release(producer))
      == [["producer to presenter off", "program to presenter on"]]

    calls = Matrix.set.calls.size
    press(producer)
    wait(199ms)
    release(producer)
    wait(1s)
    expect Matrix.set.calls.size == calls
  })
}

fn with_two_muters() -> Layout {
  var layout = with_a_timed_mute()
  layout.assign(a, [
    at_once(() => [mute("program", "presenter")]),
    after(100ms, () => [mute("program", "presenter")]),
  ])

  layout.assign(b, [at_once(() => [mute("program", "presenter")])])
  layout
}

test "a route comes back when its last muter lets go, and muting twice is the same as once" {
  rehearse(with_two_muters, () => {
    press(a)
    expect program() == :off

    calls = Matrix.set.calls.size
    wait(1s)
    press(b)
    release(a)
    expect Matrix.set.calls.size == calls

    release(b)
    expect program() == :on
  })
}

fn with_ducks() -> Layout {
  var layout = with_a_timed_mute()
  layout.assign(a, [at_once(() => [duck("program", "presenter", 12)])])
  layout.assign(b, [at_once(() => [mute("program", "presenter")])])
  layout.assign(c, [at_once(() => [duck("program", "presenter", 20)])])
  layout
}

test "a muted route is off however it's ducked, and comes back at the deepest duck" {
  rehearse(with_ducks, () => {
    expect sent_by(() => press(a)) == [["program to presenter ducked(12)"]]
    expect sent_by(() => press(b)) == [["program to presenter off"]]
    expect sent_by(() => press(c)).is_empty()
    expect sent_by(() => release(b)) == [["program to presenter ducked(20)"]]

    release(c)
    release(a)
    expect program() == :on
  })
}

test "an outranked key's mute still applies" {
  rehearse(with_a_timed_mute, () => {
    press(producer)
    wait(1s)
    expect sent_by(() => press(director))
      == [["producer to presenter off", "director to presenter on"]]
    expect presenter_hears() == ["director"] and Lamps.is_lit(producer)

    release(producer)
    expect presenter_hears() == ["director", "program"] and program() == :on
    expect not Lamps.is_lit(producer)
  })
}

fn with_mistakes() -> Layout {
  var layout = with_a_timed_mute()
  depths = [0]
  layout.assign(a, [at_once(() => [mute("guest", "presenter")])])
  layout.assign(b, [
    at_once(() => [mute("program", "presenter"), duck("program", "presenter", depths[0])]),
  ])

  layout
}

test "a mute with no standing route does nothing, and nor does one in a step that panics" {
  sim.allow_panics(1)
  expect rehearse(with_mistakes, () => {
    expect sent_by(() => press(a)).is_empty()
    expect sent_by(() => release(a)).is_empty() and sim.panic_count() == 0
    expect sent_by(() => press(b)).is_empty() and sim.panic_count() == 1
    expect program() == :on
  }) fails :crashed
}

test "a run that's ending puts a muted route back up" {
  rehearse(with_a_timed_mute, () => {
    press(commentator)
    expect Matrix.level("commentator", "air") == :off
  })

  expect Matrix.level("commentator", "air") == :on
  expect Matrix.level("commentator", "producer") == :off
}

test "a muted route that can't be put back up is reported" {
  on_air = Crosspoint { source: "commentator", destination: "air" }
  expect rehearse(with_a_timed_mute, () => {
    press(commentator)
    Matrix.refuses.add(on_air)
  }) fails :not_cleared([on_air])
}

fn with_a_route_under_a_mute(source: Str) -> Layout {
  var layout = with_a_timed_mute()
  name: Text = source
  layout.assign(a, [at_once(() => [route(name, "presenter")])])
  layout.assign(b, [at_once(() => [mute(name, "presenter")])])
  layout
}

test "a mute cuts no ordinary route, with or without a standing one there" {
  source = each("program", "guest")
  rehearse(
    () => with_a_route_under_a_mute(source),
    () => {
      for key in each([a, b], [b, a]) { press(key) }
      expect Matrix.level(source, "presenter") == :on

      release(a)
      expect Matrix.level(source, "presenter") == :off

      release(b)
      expect presenter_hears() == ["program"]
    },
  )
}

fn with_an_interrupt_under_a_mute() -> Layout {
  var layout = with_a_timed_mute()
  layout.assign(a, [at_once(() => [interrupt("program", "presenter", 1)])])
  layout.assign(b, [at_once(() => [mute("program", "presenter")])])
  layout
}

test "an interrupt on a muted route is heard until it's outranked, and then its key is busy" {
  rehearse(with_an_interrupt_under_a_mute, () => {
    for key in each([a, b], [b, a]) { press(key) }
    expect program() == :on and Lamps.lit.is_empty()

    press(director)
    expect program() == :off and Lamps.lit.keys() == [a]

    release(b)
    expect program() == :on and Lamps.lit.is_empty()

    press(b)
    expect program() == :off and Lamps.lit.keys() == [a]

    release(director)
    expect program() == :on and Lamps.lit.is_empty()
  })
}
