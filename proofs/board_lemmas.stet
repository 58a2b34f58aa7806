// The facts that several of the board's proofs rely on.

part of board

// The ranks' top is the highest priority that any key holds into a destination.
proof fn top_is_highest(board: Board, destination: Str) {
  spec top = board.ranks.top(destination)

  claim every key: PanelKey, crosspoint: Crosspoint {
    if crosspoint.destination == destination
        and board.hold_of(key, crosspoint).priority is some(priority) {
      top is some(highest) and priority <= highest
    }
  } by {
    prove if board.hold_of(key, crosspoint).priority is some(priority) {
      board.ranks.has(Bid { key, crosspoint, priority })
    }
  }

  claim every priority: Priority {
    board.outranks(destination, priority) == (top is some(highest) and priority < highest)
  }
}

// A crosspoint is as it was if its holds are, and none of its interrupts has won or lost.
proof fn rest_is_unchanged(before: Board, after: Board, changed: [Crosspoint]) {
  require identical(after.standing, before.standing)
  require after.ranks.differs_only_at(before.ranks, changed)
  require every key: PanelKey, crosspoint: Crosspoint {
    changed.has(crosspoint) or after.hold_of(key, crosspoint) == before.hold_of(key, crosspoint)
  }

  claim every crosspoint: Crosspoint {
    changed.has(crosspoint)
      or (after.level(crosspoint) == before.level(crosspoint)
        and after.is_silenced(crosspoint) == before.is_silenced(crosspoint))
  }

  prove every key: PanelKey, crosspoint: Crosspoint {
    if not changed.has(crosspoint) {
      after.holds_up(key, crosspoint) == before.holds_up(key, crosspoint)
    }
  } by {
    top_is_highest(before, crosspoint.destination)
    top_is_highest(after, crosspoint.destination)
    prove if before.hold_of(key, crosspoint).priority is some(priority) {
      bid = Bid { key, crosspoint, priority }
      before.ranks.has(bid)
        and after.ranks.has(bid)
        and after.ranks.is_winning(bid) == before.ranks.is_winning(bid)
    }
  }
}
