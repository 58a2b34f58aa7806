// How the package talks to the crosspoint matrix.

part of intercom

// Your driver for the matrix. The package makes one call at a time.
pub port Matrix {
  // Sets each crosspoint to its level, together if the matrix can. It may be there already.
  //
  // `refused` lists the crosspoints that were left as they were, and says that the rest were set.
  // `unconfirmed` is for when you can't tell, as after a lost connection. Either way the package
  // tries again.
  //
  // A call that timed out or was canceled must not take effect after a later one, or it could
  // reopen a microphone. Sending the calls in order on one connection is enough.
  set(levels: Map<Crosspoint, Level>) within 2s -> done | refused(Set<Crosspoint>) | unconfirmed
}

// Sends the matrix what it lacks of the wanted levels. Returns true if it's known to have them all.
fn update_matrix(edit mirror: MatrixMirror) -> Bool {
  claim result == is_confirmed(mirror)
  claim every crosspoint: Crosspoint {
    mirror.wanted(crosspoint) == (old mirror).wanted(crosspoint)
  }

  // There's one call if anything is lacking, and it has all that's lacking and nothing else.
  claim Matrix.set.calls.size == if is_confirmed(old mirror) { 0 } else { 1 }
  claim before Matrix.set(levels) {
    every crosspoint: Crosspoint {
      level = (old mirror).wanted(crosspoint)
      is_lacking = (old mirror).level(crosspoint) != level
      levels.get(crosspoint) == if is_lacking { some(level) } else { none }
    }
  }

  // No route is opened while a later part of the call has yet to cut one.
  claim before Matrix.set(levels) { (old mirror).cuts_first(levels) }

  // A change counts as made only on the matrix's word. Without a whole answer, it's in doubt.
  claim every crosspoint: Crosspoint {
    level = (old mirror).wanted(crosspoint)
    before = (old mirror).level(crosspoint)
    if before == level or last Matrix.set returned :done {
      mirror.level(crosspoint) == level
    } else if last Matrix.set returned :refused(refused) {
      mirror.level(crosspoint) == if refused.has(crosspoint) { before } else { some(level) }
    } else {
      mirror.level(crosspoint) is none
    }
  }

  changes = mirror.changes()
  if changes.is_empty() { return true }

  match Matrix.set(changes) {
    :done => mirror.confirm(Set())
    :refused(crosspoints) => mirror.confirm(crosspoints)
    :unconfirmed | :timed_out | :canceled | :malformed | :cut_short(_) => mirror.doubt()
  }

  mirror.changes().is_empty()
}

// The matrix has confirmed each wanted level.
spec fn is_confirmed(mirror: MatrixMirror) -> Bool {
  every crosspoint: Crosspoint { mirror.level(crosspoint) == mirror.wanted(crosspoint) }
}
