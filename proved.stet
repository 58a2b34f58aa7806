// The harms that must never happen, stated by what people hear. This file is only here for its
// proofs, and the package's users can't import it.

import ./board { Board, Cue, Hold }
import ./mirror { LampMirror, MatrixMirror, Mirror, Setting }
import ./terms { Crosspoint, Decibels, PanelKey, Priority }
import ./watched { WatchedBoard }

// After a release, a crosspoint is up just if it's standing and no other key mutes it, or another
// key routes it, or another key's interrupt there is outranked by none that's left. So a released
// interrupt is neither heard nor keeps anyone out, and a released mute keeps nothing off.
pub fn release_cuts_only_its_own(edit board: Board, key: PanelKey, path: Crosspoint) {
  spec is_left_standing = (old board).standing.has(path) and every other: PanelKey {
    other == key or not (old board).hold_of(other, path).is_muted
  }

  spec is_held_otherwise = any other: PanelKey {
    hold = (old board).hold_of(other, path)
    other != key
      and (hold.is_routed
        or (hold.priority is some(priority) and every rival: PanelKey, way: Crosspoint {
          rival == key
            or way.destination != path.destination
            or not (old board).hold_of(rival, way).outranks(priority)
        }))
  }

  claim (board.level(path) != :off) == (is_left_standing or is_held_otherwise)

  _ = board.release(key)
}

// A key doesn't change what's heard on a crosspoint that it never touched, except that its release
// may bring on one that's off, into a destination that it interrupted.
pub fn release_leaves_the_rest(edit board: Board, key: PanelKey, path: Crosspoint) {
  spec may_hand_back = (old board).level(path) == :off and any way: Crosspoint {
    way.destination == path.destination and (old board).hold_of(key, way).priority is not none
  }

  claim if (old board).hold_of(key, path) == Hold {} and not may_hand_back {
    board.level(path) == (old board).level(path)
  }

  _ = board.release(key)
  prove every other: PanelKey {
    board.holds_up(other, path) or other == key or not (old board).holds_up(other, path)
  }

  prove every other: PanelKey {
    may_hand_back or (old board).level(path) != :off or not board.holds_up(other, path)
  }

  proof only_ducks_set_a_level(old board, board, path)
}

// However many keys interrupt an earpiece, they never all lose: the most urgent is heard.
pub proof fn the_most_urgent_is_heard(
  board: Board,
  key: PanelKey,
  path: Crosspoint,
  priority: Priority,
) {
  require board.hold_of(key, path).priority == priority
  require every rival: PanelKey, way: Crosspoint {
    way.destination != path.destination or not board.hold_of(rival, way).outranks(priority)
  }

  claim board.level(path) != :off
}

// Nobody is heard on top of a more urgent interrupt, unless their route has no rank.
pub proof fn nobody_talks_over(board: Board, key: PanelKey, urgent: Crosspoint, path: Crosspoint) {
  require path.destination == urgent.destination and not board.stands(path)
  require board.hold_of(key, urgent).priority is not none
  require every other: PanelKey {
    hold = board.hold_of(other, path)
    not hold.is_routed
      and if hold.priority is some(priority) { board.hold_of(key, urgent).outranks(priority) }
  }

  claim board.level(path) == :off
}

// An interrupt changes nothing in another earpiece, and cuts no ordinary route, nor a standing one
// that isn't muted.
pub fn interrupt_cuts_only_its_rivals(
  edit board: Board,
  key: PanelKey,
  urgent: Crosspoint,
  priority: Priority,
  path: Crosspoint,
) {
  require board.is_held(key)
  spec has_no_rank = (old board).stands(path)
    or any other: PanelKey { (old board).hold_of(other, path).is_routed }

  claim if has_no_rank or path.destination != urgent.destination {
    board.level(path) == (old board).level(path)
  }

  _ = board.apply(key, :interrupt(urgent, priority))
  prove every other: PanelKey {
    board.hold_of(other, path).is_routed == (old board).hold_of(other, path).is_routed
      and board.hold_of(other, path).duck == (old board).hold_of(other, path).duck
  }

  prove every other: PanelKey {
    path.destination == urgent.destination
      or board.holds_up(other, path) == (old board).holds_up(other, path)
  }
}

// With every key up, only the standing routes are heard, at full level, and no step is to come.
pub proof fn all_keys_up(board: Board, path: Crosspoint) {
  require every key: PanelKey { not board.is_held(key) }
  claim board.level(path) == if board.standing.has(path) { :on } else { :off }
  claim board.next_cue() is none
}

// No step of an earlier press fires after its release, even if the key is pressed again.
pub fn press_again(edit board: Board, key: PanelKey, cues: [Cue]) {
  claim board.waiting(key) == cues
  claim every path: Crosspoint { board.hold_of(key, path) == Hold {} }

  _ = board.release(key)
  _ = board.press(key, cues)
}

pub fn duck_opens_and_cuts_nothing(
  edit board: Board,
  key: PanelKey,
  ducked: Crosspoint,
  depth: Decibels,
  path: Crosspoint,
) {
  require board.is_held(key)
  claim (board.level(path) == :off) == ((old board).level(path) == :off)

  _ = board.apply(key, :duck(ducked, depth))

  prove every other: PanelKey {
    board.holds_up(other, path) == (old board).holds_up(other, path)
  }
}

// Nobody is left off air by a mute whose key is up.
pub proof fn an_unmuted_route_is_back(board: Board, path: Crosspoint) {
  require board.standing.has(path)
  require every key: PanelKey {
    not (board.is_held(key) and board.hold_of(key, path).is_muted)
  }

  claim board.level(path) != :off
}

// While any key mutes a crosspoint, it's heard only if a key has put it up on purpose.
pub proof fn a_muted_route_is_silent(board: Board, key: PanelKey, path: Crosspoint) {
  require board.hold_of(key, path).is_muted
  require every other: PanelKey {
    not board.hold_of(other, path).is_routed and board.hold_of(other, path).priority is none
  }

  claim board.level(path) == :off
}

// All that a mute can do is to turn off the standing route that it names, and it doesn't do that to
// a key that holds the same crosspoint up.
pub fn mute_cuts_only_its_route(
  edit board: Board,
  key: PanelKey,
  muted: Crosspoint,
  path: Crosspoint,
) {
  require board.is_held(key)
  spec is_cut = path == muted
    and (old board).standing.has(path)
    and every other: PanelKey { not (old board).holds_up(other, path) }

  claim board.level(path) == if is_cut { :off } else { (old board).level(path) }

  _ = board.apply(key, :mute(muted))

  prove every other: PanelKey {
    board.holds_up(other, path) == (old board).holds_up(other, path)
  }

  proof only_ducks_set_a_level(old board, board, path)
}

proof fn only_ducks_set_a_level(before: Board, after: Board, path: Crosspoint) {
  claim if (after.level(path) == :off) == (before.level(path) == :off) and every key: PanelKey {
    after.hold_of(key, path).duck == before.hold_of(key, path).duck
  } {
    after.level(path) == before.level(path)
  }
}

// The mirror wants the board's level for each crosspoint, or else has yet to hear of it.
spec fn follows(mirror: MatrixMirror, watched: WatchedBoard) -> Bool {
  every path: Crosspoint {
    watched.stale_levels.has(path) or mirror.wanted(path) == watched.board.level(path)
  }
}

pub fn a_new_mirror_follows(standing: Set<Crosspoint>) -> (MatrixMirror, WatchedBoard) {
  claim follows(result.0, result.1)

  (MatrixMirror.new(), WatchedBoard.new(standing))
}

// The WatchedBoard's other methods keep that true by its own claim, and the Mirror's leave what's
// wanted alone. So whatever was refused or left in doubt before, confirming all that's lacking
// brings every crosspoint to the board's level.
pub fn one_update_settles(edit mirror: MatrixMirror, edit watched: WatchedBoard, path: Crosspoint) {
  proved require follows(mirror, watched)
  claim follows(mirror, watched)
  claim mirror.level(path) == (old watched).board.level(path)

  _ = mirror.want(watched.take_levels())
  confirm_all(edit mirror)
}

fn confirm_all<Name: Key + Copy + Owned, State: Setting>(edit mirror: Mirror<Name, State>) {
  claim every name: Name {
    mirror.wanted(name) == (old mirror).wanted(name) and mirror.level(name) == mirror.wanted(name)
  }

  mirror.confirm(mirror.changes().keys(), Set())
}

// The lamps' mirror wants the board's lamp for each key, or else has yet to hear of it.
spec fn lamps_follow(mirror: LampMirror, watched: WatchedBoard) -> Bool {
  every key: PanelKey {
    watched.busy.stale.has(key) or mirror.wanted(key) == watched.lamp(key)
  }
}

pub fn new_lamps_follow(standing: Set<Crosspoint>) -> (LampMirror, WatchedBoard) {
  claim lamps_follow(result.0, result.1)

  (LampMirror.new(), WatchedBoard.new(standing))
}

// That's kept true in the same way. So once all is confirmed, nobody talks on unheard with a
// dark lamp, and nobody whose interrupts are all heard has a lit one.
pub fn one_update_settles_the_lamps(
  edit mirror: LampMirror,
  edit watched: WatchedBoard,
  key: PanelKey,
) {
  proved require lamps_follow(mirror, watched)
  spec is_unheard = any path: Crosspoint {
    (old watched).board.hold_of(key, path).priority is not none
      and (old watched).board.level(path) == :off
  }

  claim lamps_follow(mirror, watched)
  claim mirror.level(key) == some(if is_unheard { :lit } else { :dark })

  _ = mirror.want(watched.take_lamps())
  confirm_all(edit mirror)
}
