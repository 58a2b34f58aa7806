// A Board, with notes of what the matrix and the lamps have yet to hear of it. This is what a run's
// tasks share. The notes keep a change's cost from growing with the size of the show.

// A panic in it would end the whole program.
must only panic explicitly

import ./board { Board, Cue }
import ./busy { BusyKeys }
import ./terms { Action, Crosspoint, Lamp, Level, PanelKey }

pub type WatchedBoard {
  pub readonly board: Board,
  pub readonly stale_levels: Set<Crosspoint>,  // For the matrix: these may have changed.
  pub readonly busy: BusyKeys,                 // For the lamps.
}
  claim @busy.follows(@board)

  // No change of level goes unnoticed.
  claim every method except [take_levels] {
    every crosspoint: Crosspoint {
      @stale_levels.has(crosspoint)
        or (not (old @stale_levels).has(crosspoint)
          and @board.level(crosspoint) == (old @board).level(crosspoint))
    }
  }

  // Nor does a change of lamp.
  claim every method except [take_lamps] {
    every key: PanelKey {
      @busy.stale.has(key)
        or (not (old @busy).stale.has(key) and @lamp(key) == (old self).lamp(key))
    }
  }

pub fn WatchedBoard.new(take standing: Set<Crosspoint>) -> WatchedBoard {
  claim result.board.standing == old standing
  claim every key: PanelKey { not result.board.is_held(key) and result.lamp(key) == :dark }
  claim every crosspoint: Crosspoint {
    result.stale_levels.has(crosspoint) or result.board.level(crosspoint) == :off
  }

  WatchedBoard { board: Board.new(standing), stale_levels: standing, busy: BusyKeys.new() }
}

// These five do to the board just what its own methods do, so all that's proved of it holds in a
// run.
pub fn WatchedBoard.press(edit self, key: PanelKey, take cues: List<Cue>) -> Bool {
  claim Board.press.calls.size == 1
  claim before Board.press(board, pressed, given) {
    identical(board, old @board) and pressed == key and given == old cues
  }

  claim every Board.press(board, _, _) returned is_new {
    identical(board, @board) and is_new == result
  }

  @board.press(key, cues)
}

pub fn WatchedBoard.next_cue(self) -> (PanelKey, Cue)? {
  claim any Board.next_cue(board) returned next { identical(board, @board) and next == result }

  @board.next_cue()
}

pub fn WatchedBoard.take_due(edit self, key: PanelKey, now: MonotonicTime) -> Cue? {
  claim Board.take_due.calls.size == 1
  claim before Board.take_due(board, taken, time) {
    identical(board, old @board) and taken == key and time == now
  }

  claim every Board.take_due(board, _, _) returned cue {
    identical(board, @board) and cue == result
  }

  @board.take_due(key, now)
}

pub fn WatchedBoard.apply(edit self, key: PanelKey, action: Action) {
  require @board.is_held(key)
  claim Board.apply.calls.size == 1
  claim before Board.apply(board, owner, asked) {
    identical(board, old @board) and owner == key and asked == action
  }

  claim every Board.apply(board, _, _) returned _ { identical(board, @board) }

  change = @board.apply(key, action)
  @stale_levels.extend(change.crosspoints)
  @busy.note(@board, change)
}

pub fn WatchedBoard.release(edit self, key: PanelKey) {
  claim Board.release.calls.size == 1
  claim before Board.release(board, released) { identical(board, old @board) and released == key }
  claim every Board.release(board, _) returned _ { identical(board, @board) }

  change = @board.release(key)
  @stale_levels.extend(change.crosspoints)
  @busy.note(@board, change)
}

// Returns the level of each crosspoint that may have changed since the last call.
pub fn WatchedBoard.take_levels(edit self) -> Map<Crosspoint, Level> {
  claim every crosspoint: Crosspoint {
    result.get(crosspoint)
      == if (old @stale_levels).has(crosspoint) { some(@board.level(crosspoint)) } else { none }
  }

  claim identical(self, WatchedBoard { ..old self, stale_levels: @stale_levels })

  stale = replace(edit @stale_levels, Set())
  Map.of(stale.keys(), crosspoint => (crosspoint, @board.level(crosspoint)))
}

// Returns the lamp of each key that may have become busy, or stopped being so, since the last call.
pub fn WatchedBoard.take_lamps(edit self) -> Map<PanelKey, Lamp> {
  claim identical(self, WatchedBoard { ..old self, busy: @busy })

  @busy.take_lamps(@board)
}

pub spec fn WatchedBoard.lamp(self, key: PanelKey) -> Lamp { @busy.lamp(@board, key) }
