// Sorts the interrupts that the keys hold by destination and priority. A change of winner then
// costs only as much as the interrupts that win or lose by it, however many others there are.

must only panic explicitly

import sorted { SortedMap }
import ./terms { Crosspoint, PanelKey, Priority }

// One key's interrupt on one crosspoint.
pub data Bid { key: PanelKey, crosspoint: Crosspoint, priority: Priority }

// The interrupts of one priority into one destination are equals, which win and lose together.
data Tier { destination: Text, priority: Priority }

fn Bid.tier(self) -> Tier {
  Tier { destination: @crosspoint.destination, priority: @priority }
}

pub type Ranks {
  bids: Map<Tier, Set<Bid>> = Map(),
  // The priorities in use at each destination.
  ladders: Map<Text, SortedMap<Priority, ()>> = Map(),
}
  // Each tier has just its own bids, and is kept only while it has some.
  claim every tier, equals in @bids {
    not equals.is_empty() and every bid in equals { bid.tier() == tier }
  }

  // The ladders have just the tiers that are kept.
  claim every _, ladder in @ladders { ladder.is_valid() }
  claim every tier: Tier {
    @bids.has(tier)
      == (@ladders.get(tier.destination) is some(ladder) and ladder.has(tier.priority))
  }

pub fn Ranks.new() -> Ranks {
  claim every bid: Bid { not result.has(bid) }

  Ranks {}
}

pub fn Ranks.is_empty(self) -> Bool {
  claim if result {
    every bid: Bid { not @has(bid) }
  }

  @bids.is_empty()
}

pub spec fn Ranks.has(self, bid: Bid) -> Bool {
  opaque

  @bids.get(bid.tier()) is some(equals) and equals.has(bid)
}

// The bid is held, and nothing outranks it.
pub spec fn Ranks.is_winning(self, bid: Bid) -> Bool {
  @has(bid) and bid.priority == @top(bid.crosspoint.destination)
}

// A bid that's been held throughout has won or lost only if it's for one of these crosspoints.
pub spec fn Ranks.differs_only_at(self, before: Ranks, crosspoints: [Crosspoint]) -> Bool {
  every bid: Bid {
    if @has(bid) and before.has(bid) {
      @is_winning(bid) == before.is_winning(bid) or crosspoints.has(bid.crosspoint)
    }
  }
}

// Returns the highest priority into a destination, if anybody interrupts it.
pub fn Ranks.top(self, destination: Str) -> Priority? {
  claim every bid: Bid {
    if @has(bid) and bid.crosspoint.destination == destination {
      result is some(top) and bid.priority <= top
    }
  }

  claim result is none or any bid: Bid {
    @has(bid) and bid.crosspoint.destination == destination and bid.priority == result
  }

  ladder = try @ladders.get(destination)
  top = try ladder.last()
  spec tier = Tier { destination, priority: top.key }
  prove @bids.get(tier) is some(equals)
    and equals.keys().first() is some(bid)
    and @has(bid)
    and bid.tier() == tier
  top.key
}

// Adds a bid, and returns the crosspoints of those that it newly outranks.
fn Ranks.add(edit self, bid: Bid) -> List<Crosspoint> {
  claim every other: Bid { @has(other) == (other == bid or (old self).has(other)) }
  claim @differs_only_at(old self, result)

  tier = bid.tier()
  losers = @winners_below(tier)
  @bids.get_or_insert(tier, Set()).add(bid)
  _ = @ladders.get_or_insert(tier.destination, SortedMap.new()).put(tier.priority, ())
  losers
}

// Removes a bid, and returns the crosspoints of those that only it outranked.
fn Ranks.remove(edit self, bid: Bid) -> List<Crosspoint> {
  claim every other: Bid { @has(other) == (other != bid and (old self).has(other)) }
  claim @differs_only_at(old self, result)

  tier = bid.tier()
  edit equals = @bids.get(tier) else return []
  _ = equals.swap_remove(bid)
  if not equals.is_empty() { return [] }

  _ = @bids.swap_remove(tier)
  edit ladder = @ladders.get(tier.destination) else panic("each tier is on a ladder")
  _ = ladder.remove(tier.priority)
  if ladder.is_empty() { _ = @ladders.swap_remove(tier.destination) }
  @winners_below(tier)
}

// Adds a bid in place of the one with an earlier priority, if there was one. Returns the
// crosspoints of those that win or lose by that.
pub fn Ranks.replace(edit self, bid: Bid, earlier: Priority?) -> List<Crosspoint> {
  claim every other: Bid {
    is_replaced =
      other.key == bid.key and other.crosspoint == bid.crosspoint and other.priority == earlier
    @has(other) == (other == bid or ((old self).has(other) and not is_replaced))
  }

  claim @differs_only_at(old self, result)

  losers = @add(bid)
  if earlier is some(priority) and priority != bid.priority {
    losers + @remove(Bid { ..bid, priority })
  } else {
    losers
  }
}

// Removes some bids, and returns the crosspoints of those that only they outranked.
pub fn Ranks.remove_all(edit self, bids: [Bid]) -> List<Crosspoint> {
  claim every other: Bid {
    @has(other) == ((old self).has(other) and not bids.has(other))
  }

  claim @differs_only_at(old self, result)

  var winners = List<Crosspoint>()
  for bid in bids { winners.append(@remove(bid)) }

  winners
}

// Returns the crosspoints of the bids that are winning a tier's destination, if they're below it.
fn Ranks.winners_below(self, tier: Tier) -> List<Crosspoint> {
  claim every bid: Bid {
    is_below = bid.crosspoint.destination == tier.destination and bid.priority < tier.priority
    if @is_winning(bid) and is_below { result.has(bid.crosspoint) }
  }

  top = @top(tier.destination) else return []
  if top >= tier.priority { return [] }
  equals = @bids.get(Tier { ..tier, priority: top }) else return []
  equals.keys().map(bid => bid.crosspoint)
}
