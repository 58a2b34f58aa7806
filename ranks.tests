fn bid_of(source: Str, destination: Str, priority: Priority) -> Bid {
  key = PanelKey { panel: source, number: 1 }
  Bid { key, crosspoint: Crosspoint { source, destination }, priority }
}

const low = bid_of("floor", "presenter", 1)
const middle = bid_of("producer", "presenter", 2)
const equal = bid_of("editor", "presenter", 2)
const high = bid_of("director", "presenter", 3)

test "only a change of winner names any crosspoints, and then just those that it changes" {
  var ranks = Ranks.new()
  for bid in [middle, equal, low] { expect ranks.add(bid).is_empty() }
  expect ranks.add(high) == [middle.crosspoint, equal.crosspoint]
  expect ranks.top("presenter") == 3

  expect ranks.remove(high) == [middle.crosspoint, equal.crosspoint]
  expect ranks.remove(middle).is_empty() and ranks.top("presenter") == 2
  expect ranks.remove(equal) == [low.crosspoint] and ranks.top("presenter") == 1
}

test "each destination is ranked apart from the others" {
  var ranks = Ranks.new()
  expect ranks.add(bid_of("floor", "guest", 1)).is_empty() and ranks.add(high).is_empty()
  expect ["guest", "presenter", "cameras"].map(place => ranks.top(place))
    == [some(1), some(3), none]
}

test "a destination that has lost its bids is forgotten" {
  var ranks = Ranks.new()
  for bid in [low, high] { _ = ranks.add(bid) }
  for bid in [low, high] { expect ranks.remove(bid).is_empty() }
  expect ranks.bids.is_empty() and ranks.ladders.is_empty()
}
