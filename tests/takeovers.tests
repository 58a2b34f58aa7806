// An urgent interrupt takes over an earpiece, and hands it back when its key is released. Whoever
// it cuts out has a lamp lit.

import intercom { Lamps, Layout, Level, Matrix, PanelKey }
import intercom { after, at_once, duck, interrupt, press, rehearse, release, route, wait }
import sim
import ./helpers/hearing { all_up, presenter_hears, to_presenter }
import ./helpers/layouts { director, gallery, producer, ranked_booth, take_over }
import ./helpers/tally { Tally, light_tally }

with intercom

// Returns a key on this panel that the gallery doesn't use.
fn key_on(panel: Str) -> PanelKey { PanelKey { panel, number: 2 } }

fn lit_panels() -> List<Text> { Lamps.lit.keys().map(key => key.panel).sorted() }

// Returns the calls to the matrix after the first few, each with its changes in order.
fn calls_after(earlier: Size) -> List<List<(Text, Level)>> {
  Matrix.set.calls[earlier..].map(
    call => call.args.levels.map((path, level) => (path.source, level))
  )
}

fn was_producer_sent_on(earlier: Size) -> Bool {
  calls_after(earlier).any(changes => changes.has(("producer", :on)))
}

fn with_a_tallied_producer() -> Layout {
  var layout = gallery()
  layout.assign(producer, [
    at_once(() => {
      light_tally()
      [interrupt("producer", "presenter", 1), duck("program", "presenter", 12)]
    }),
  ])

  layout
}

test "a takeover and a handback are one call each, and a brushed key cuts nobody" {
  rehearse(with_a_tallied_producer, () => {
    press(producer)
    press(director)
    wait(199ms)
    expect presenter_hears() == ["producer", "program"] and Lamps.set never called

    calls = Matrix.set.calls.size
    wait(1ms)
    expect calls_after(calls) == [[("producer", :off), ("director", :on)]]
    expect Matrix.level("program", "presenter") == :ducked(12)
    expect Lamps.is_lit(producer) and not Lamps.is_lit(director)

    release(director)
    expect calls_after(calls + 1) == [[("director", :off), ("producer", :on)]]
    expect Tally.light.calls.size == 1 and lit_panels().is_empty()

    press(director)
    wait(199ms)
    release(director)
    wait(1s)
    expect Matrix.set.calls.size == calls + 2 and Lamps.set.calls.size == 2
  })
}

test "an interrupt that's outranked from the start ducks the program, and is never sent as on" {
  rehearse(gallery, () => {
    press(director)
    wait(1s)
    press(producer)
    expect Matrix.level("program", "presenter") == :ducked(12) and lit_panels() == ["producer"]

    release(producer)
    expect Matrix.level("program", "presenter") == :on and lit_panels().is_empty()

    release(director)
    expect Matrix.levels == Map.of_pairs([(to_presenter("program"), Level.on)])
  })

  expect not was_producer_sent_on(0)
}

fn with_four_keys() -> Layout {
  var layout = gallery()
  layout.assign(key_on("a"), [
    at_once(() => [interrupt("a", "presenter", 1), interrupt("a", "guest", 1)]),
  ])

  layout.assign(key_on("b"), [at_once(() => [interrupt("b", "presenter", 2)])])
  layout.assign(key_on("c"), [at_once(() => [interrupt("c", "presenter", 2)])])
  layout.assign(key_on("d"), [at_once(() => [interrupt("d", "presenter", 3)])])
  layout
}

test "equals are heard together, and each destination is settled apart from the others" {
  rehearse(with_four_keys, () => {
    for name in each(["a", "b", "c", "d"], ["d", "c", "b", "a"]) { press(key_on(name)) }
    expect presenter_hears() == ["d", "program"] and Matrix.level("a", "guest") == :on
    expect lit_panels() == ["a", "b", "c"]

    release(key_on("d"))
    expect presenter_hears() == ["b", "c", "program"] and lit_panels() == ["a"]

    release(key_on("b"))
    expect presenter_hears() == ["c", "program"] and lit_panels() == ["a"]

    release(key_on("c"))
    expect presenter_hears() == ["a", "program"] and Matrix.level("a", "guest") == :on
    expect lit_panels().is_empty()
  })
}

fn with_helpers() -> Layout {
  var layout = gallery()
  layout.assign(key_on("third"), [at_once(() => [route("producer", "presenter")])])
  layout.assign(key_on("fourth"), [at_once(() => [interrupt("producer", "presenter", 3)])])
  layout
}

test "an outranked interrupt is heard while something else holds its crosspoint up" {
  rehearse(with_helpers, () => {
    take_over()
    press(key_on("third"))
    expect presenter_hears() == ["director", "producer", "program"] and lit_panels().is_empty()

    release(key_on("third"))
    expect presenter_hears() == ["director", "program"] and lit_panels() == ["producer"]

    press(key_on("fourth"))
    expect presenter_hears() == ["producer", "program"] and lit_panels() == ["director"]
  })
}

fn with_a_floor_manager() -> Layout {
  var layout = gallery()
  steps = [(0s, 1), (1s, 3), (1s, 0), (1s, 2)].map(((delay, priority)) => {
    after(delay, () => [interrupt("floor", "presenter", priority)])
  })

  layout.assign(key_on("floor"), steps)
  layout
}

test "a later priority replaces the earlier, up or down, and one below 1 panics" {
  sim.allow_panics(1)
  expect rehearse(with_a_floor_manager, () => {
    press(director)
    wait(1s)
    press(key_on("floor"))
    expect lit_panels() == ["floor"]

    wait(999ms)
    expect presenter_hears() == ["director", "program"] and lit_panels() == ["floor"]

    wait(1ms)
    expect presenter_hears() == ["floor", "program"] and lit_panels() == ["director"]

    wait(1999ms)
    expect presenter_hears() == ["floor", "program"] and lit_panels() == ["director"]
    expect sim.panic_count() == 1

    wait(1ms)
    expect presenter_hears() == ["director", "floor", "program"] and lit_panels().is_empty()
  }) fails :crashed
}

test "a step that panics cuts nobody, even by an interrupt that it had made" {
  sim.allow_panics(1)
  priorities = [Int.max_value(), each(0, -1)]
  expect rehearse(
    () => {
      var layout = gallery()
      layout.assign(director, [
        at_once(() => priorities.map(priority => interrupt("director", "presenter", priority))),
      ])

      layout
    },
    () => {
      take_over()
      expect presenter_hears() == ["producer", "program"]
    },
  ) fails :crashed
}

test "a key outranks itself, and its own ordinary route stays up" {
  rehearse(
    () => {
      var layout = gallery()
      layout.assign(director, [
        at_once(() => [route("a", "presenter"), interrupt("a", "presenter", 1)]),
        at_once(() => [interrupt("b", "presenter", 1), interrupt("program", "presenter", 1)]),
        at_once(() => [interrupt("c", "presenter", Int.max_value())]),
      ])

      layout
    },
    () => {
      press(director)
      expect presenter_hears() == ["a", "c", "program"] and lit_panels() == ["director"]
    },
  )
}

test "an outranked interrupt doesn't come on after its release, or as the run ends" {
  rehearse(gallery, () => {
    take_over()
    Matrix.is_down = true
    expect lit_panels() == ["producer"]

    release(director)
    expect lit_panels().is_empty()

    release(producer)
    calls = Matrix.set.calls.size
    Matrix.is_down = false
    wait(250ms)
    expect Matrix.levels == Map.of_pairs([(to_presenter("program"), Level.on)])
    expect not was_producer_sent_on(calls)

    take_over()
    wait(800ms)
    expect lit_panels() == ["producer"]
  })

  expect lit_panels().is_empty()
  expect calls_after(0).last_items(2)
    == [[("producer", :off), ("director", :on)], [("program", :on), ("director", :off)]]
}

test "priorities needn't begin at 1" {
  rehearse(ranked_booth, () => {
    press(producer)
    press(director)
    expect all_up() == ["commentator to air on", "director to presenter on"]
    expect Lamps.lit.keys() == [producer]

    release(director)
    expect all_up() == ["commentator to air on", "producer to presenter on"]
    expect Lamps.lit.is_empty()
  })
}
