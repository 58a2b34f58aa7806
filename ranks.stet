// Sorts the interrupts that the keys hold by destination and priority. A change of winner then
// costs only as much as the interrupts that win or lose by it, however many others there are.

must only panic explicitly

import sorted { SortedMap }
import ./terms { Crosspoint, PanelKey, Priority }

// One key's interrupt on one crosspoint.
pub data Bid { key: PanelKey, crosspoint: Crosspoint, priority: Priority }

// The interrupts of one priority into one destination are equals, which win and lose together.
data Tier { destination: Text, priority: Int }

fn Bid.tier(self) -> Tier {
  Tier { destination: @crosspoint.destination, priority: @priority }
}

pub type Ranks {
  bids: Map<Tier, Set<Bid>> = Map(),
  ladders: Map<Text, SortedMap<Int, ()>> = Map(),  // The priorities in use at each destination.
}

pub fn Ranks.new() -> Ranks { Ranks {} }

// Returns the highest priority into a destination, or 0 if nobody interrupts it.
pub fn Ranks.top(self, destination: Str) -> Int {
  ladder = @ladders.get(destination) else return 0
  ladder.last()?.key else 0
}

// Adds a bid, and returns the crosspoints of those that it newly outranks.
pub fn Ranks.add(edit self, bid: Bid) -> List<Crosspoint> {
  tier = bid.tier()
  top = @top(tier.destination)
  losers = if top < tier.priority { @winners(tier.destination) } else { [] }
  @bids.get_or_insert(tier, Set()).add(bid)
  _ = @ladders.get_or_insert(tier.destination, SortedMap.new()).put(tier.priority, ())
  losers
}

// Removes a bid, and returns the crosspoints of those that only it outranked.
pub fn Ranks.remove(edit self, bid: Bid) -> List<Crosspoint> {
  tier = bid.tier()
  edit equals = @bids.get(tier) else return []
  _ = equals.swap_remove(bid)
  if not equals.is_empty() { return [] }

  _ = @bids.swap_remove(tier)
  edit ladder = @ladders.get(tier.destination) else panic("each tier is on a ladder")
  _ = ladder.remove(tier.priority)
  if ladder.is_empty() { _ = @ladders.swap_remove(tier.destination) }
  if @top(tier.destination) < tier.priority { @winners(tier.destination) } else { [] }
}

// Returns the crosspoints of the bids into a destination that nothing outranks.
fn Ranks.winners(self, destination: Str) -> List<Crosspoint> {
  equals = @bids.get(Tier { destination, priority: @top(destination) }) else return []
  equals.keys().map(bid => bid.crosspoint)
}
