// The harms that must never happen, stated by what people hear. This file is only here for its
// proofs, and the package's users can't import it.

import ./board { Board, Cue }
import ./mirror { MatrixMirror }
import ./terms { Crosspoint, Decibels, PanelKey }

// A release cuts a route unless it's standing or another key holds it, and cuts no other.
pub fn release_cuts_only_its_own(edit board: Board, key: PanelKey, path: Crosspoint) {
  spec is_held_otherwise = (old board).standing.has(path)
    or any other: PanelKey { other != key and (old board).hold_of(other, path).is_routed }

  claim (board.level(path) != :off) == is_held_otherwise

  board.release(key)
}

// A key doesn't change what's heard on a crosspoint that it never touched.
pub fn release_leaves_the_rest(edit board: Board, key: PanelKey, path: Crosspoint) {
  spec hold = (old board).hold_of(key, path)

  claim if not hold.is_routed and hold.duck == 0 { board.level(path) == (old board).level(path) }

  board.release(key)
}

// With every key up, only the standing routes are heard, at full level, and no step is to come.
pub proof fn all_keys_up(board: Board, path: Crosspoint) {
  require every key: PanelKey { not board.is_held(key) }
  claim board.level(path) == if board.standing.has(path) { :on } else { :off }
  claim board.next_cue() is none
}

// No step of an earlier press fires after its release, even if the key is pressed again.
pub fn press_again(edit board: Board, key: PanelKey, cues: [Cue]) {
  claim board.waiting(key) == cues
  claim every path: Crosspoint { not board.hold_of(key, path).is_routed }

  board.release(key)
  _ = board.press(key, cues)
}

pub fn duck_opens_and_cuts_nothing(
  edit board: Board,
  key: PanelKey,
  ducked: Crosspoint,
  depth: Decibels,
  path: Crosspoint,
) {
  require board.is_held(key)
  claim (board.level(path) == :off) == ((old board).level(path) == :off)

  board.apply(key, :duck(ducked, depth))
}

// The mirror wants the board's level for each crosspoint, or else has yet to hear of it.
spec fn follows(mirror: MatrixMirror, board: Board) -> Bool {
  every path: Crosspoint {
    board.touched.has(path) or mirror.wanted(path) == board.level(path)
  }
}

pub fn a_new_mirror_follows(standing: Set<Crosspoint>) -> (MatrixMirror, Board) {
  claim follows(result.0, result.1)

  (MatrixMirror.new(), Board.new(standing))
}

// The Board's other methods keep that true by its own claim, and the Mirror's leave what's wanted
// alone. So whatever was refused or left in doubt before, one confirmed update brings every
// crosspoint to the board's level.
pub fn one_update_settles(edit mirror: MatrixMirror, edit board: Board, path: Crosspoint) {
  proved require follows(mirror, board)
  claim follows(mirror, board)
  claim mirror.level(path) == (old board).level(path)

  _ = mirror.want(board.take_touched())
  mirror.confirm(Set())
}
