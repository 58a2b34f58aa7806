const left = PanelKey { panel: "director", number: 1 }
const right = PanelKey { panel: "director", number: 2 }
const producer_feed = Crosspoint { source: "producer", destination: "presenter" }
const director_feed = Crosspoint { source: "director", destination: "presenter" }

// The left key is outranked by the right.
fn after_a_takeover() -> WatchedBoard {
  var watched = WatchedBoard.new(Set())
  expect watched.press(left, []) and watched.press(right, [])
  watched.apply(left, :interrupt(producer_feed, 1))
  watched.apply(right, :interrupt(director_feed, 2))
  expect watched.take_lamps() == Map.of_pairs([(left, Lamp.lit), (right, Lamp.dark)])
  watched
}

test "a key stops being busy when it or the winner lets go" {
  var watched = after_a_takeover()
  expect watched.take_lamps().is_empty()

  watched.release(each(left, right))
  expect watched.take_lamps().get(left) == :dark
  expect watched.busy.silenced.is_empty()
}

test "an outranked key isn't busy while an ordinary route holds its crosspoint up" {
  var watched = after_a_takeover()
  watched.apply(right, :route(producer_feed))
  expect watched.take_lamps().get(left) == :dark
}

test "a key that only ducks a crosspoint that's silenced isn't busy" {
  var watched = after_a_takeover()
  watched.apply(right, :duck(producer_feed, 6))
  _ = watched.take_lamps()
  expect watched.busy.lamp(watched.board, right) == :dark
    and watched.busy.lamp(watched.board, left) == :lit
}

test "a key that joins a crosspoint that's silenced is busy, and the other owners aren't looked at" {
  var watched = after_a_takeover()
  watched.apply(right, :interrupt(producer_feed, 1))
  expect watched.take_lamps() == Map.of_pairs([(right, Lamp.lit)])
}
