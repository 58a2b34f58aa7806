// How the package talks to the crosspoint matrix.

part of intercom

// Your driver for the matrix. The package makes one call at a time.
pub port Matrix {
  // Sets each crosspoint to its level, together if the matrix can. It may be there already.
  //
  // `refused` lists the crosspoints that were left as they were, and says that the rest were set.
  // `unconfirmed` is for when you can't tell, as after a lost connection. Either way the package
  // tries again.
  //
  // A call that timed out or was canceled must not take effect after a later one, or it could
  // reopen a microphone. Sending the calls in order on one connection is enough.
  set(levels: Map<Crosspoint, Level>) within 2s -> done | refused(Set<Crosspoint>) | unconfirmed
}

// Sends the matrix what it lacks of the wanted levels. Returns true if it's known to have them all.
fn update_matrix(edit mirror: Mirror, wanted: Map<Crosspoint, Level>) -> Bool {
  changes = mirror.changes(wanted)
  if changes.is_empty() { return true }

  match Matrix.set(changes) {
    :done => mirror.confirm(changes, Set())
    :refused(crosspoints) => mirror.confirm(changes, crosspoints)
    :unconfirmed | :timed_out | :canceled | :malformed | :cut_short(_) => mirror.doubt(changes)
  }

  mirror.changes(wanted).is_empty()
}
