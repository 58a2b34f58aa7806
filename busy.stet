// Works out which keys' busy lamps are lit. That's done only when the lamps are taken, so that no
// step or release waits for it.
//
// A crosspoint is silenced if it's off although a key has an interrupt on it. That key is busy.

// This is shared between tasks, so a panic in it would end the whole program.
must only panic explicitly

import ./board { Board, Change }
import ./terms { Crosspoint, Lamp, PanelKey }

pub type BusyKeys {
  pub readonly silenced: Set<Crosspoint> = Set(),  // This is as of the last check.
  unchecked: Set<Crosspoint> = Set(),              // These may have joined or left it since.
  pub readonly stale: Set<PanelKey> = Set(),       // These keys' lamps may have changed.
}

pub fn BusyKeys.new() -> BusyKeys {
  claim result.silenced.is_empty()

  BusyKeys {}
}

// Notes a change that the board has just had.
pub fn BusyKeys.note(edit self, board: Board, change: Change) {
  // With no interrupts there's nothing to note, so a show that has none pays almost nothing.
  if change.interrupter is none and not board.has_interrupts() { return }

  @unchecked.extend(change.crosspoints)
  if change.interrupter is some(key) { @stale.add(key) }
}

// Returns the lamp of each key that may have become busy, or stopped being so, since the last call.
pub fn BusyKeys.take_lamps(edit self, board: Board) -> Map<PanelKey, Lamp> {
  proved require @follows(board)
  claim @follows(board)
  claim every key: PanelKey { (@lamp(board, key) == :lit) == board.is_busy(key) }
  claim every key: PanelKey {
    if result.get(key) is some(lamp) {
      lamp == @lamp(board, key)
    } else {
      not (old @stale).has(key) and @lamp(board, key) == (old self).lamp(board, key)
    }
  }

  if not @unchecked.is_empty() { @check(board) }
  keys = replace(edit @stale, Set())
  Map.of(keys.keys(), key => (key, @lamp(board, key)))
}

// Brings `silenced` up to date, and notes the owners of each crosspoint that joins it or leaves it.
fn BusyKeys.check(edit self, board: Board) {
  claim @unchecked.is_empty()
  claim if (old self).follows(board) { @follows(board) }
  claim every key: PanelKey {
    @stale.has(key)
      or (not (old @stale).has(key) and @lamp(board, key) == (old self).lamp(board, key))
  }

  joined = @unchecked.keys().filter(path => board.is_silenced(path) and not @silenced.has(path))
  left = @unchecked.keys().filter(path => @silenced.has(path) and not board.is_silenced(path))
  owners = (joined + left).flat_map(path => board.owners_of(path))
  prove every key: PanelKey, path: Crosspoint {
    if board.hold_of(key, path).priority is not none and (joined + left).has(path) {
      owners.has(key)
    }
  }

  prove every path: Crosspoint {
    joined.has(path)
        == (@unchecked.has(path) and board.is_silenced(path) and not @silenced.has(path))
      and left.has(path)
        == (@unchecked.has(path) and @silenced.has(path) and not board.is_silenced(path))
  }

  @silenced.extend(joined)
  for path in left { _ = @silenced.swap_remove(path) }
  @unchecked = Set()
  @stale.extend(owners)
  prove every path: Crosspoint {
    @silenced.has(path) == (((old @silenced).has(path) or joined.has(path)) and not left.has(path))
  }

  prove every key: PanelKey {
    owners.has(key) or @lamp(board, key) == (old self).lamp(board, key)
  }
}

// A key's lamp, by the crosspoints that were silenced at the last check.
pub fn BusyKeys.lamp(self, board: Board, key: PanelKey) -> Lamp {
  claim (result == :lit) == any crosspoint: Crosspoint {
    board.hold_of(key, crosspoint).priority is not none and @silenced.has(crosspoint)
  }

  if board.bids_of(key).any(bid => @silenced.has(bid.crosspoint)) { :lit } else { :dark }
}

// `silenced` is right about each crosspoint that isn't waiting to be checked.
pub spec fn BusyKeys.follows(self, board: Board) -> Bool {
  every crosspoint: Crosspoint {
    @unchecked.has(crosspoint) or @silenced.has(crosspoint) == board.is_silenced(crosspoint)
  }
}
