// How the package talks to the crosspoint matrix.

part of intercom

// Your driver for the matrix. The package makes one call at a time.
pub port Matrix {
  // Sets each crosspoint to its level, together if the matrix can, or else in the order given. It
  // may be there already.
  //
  // `refused` lists the crosspoints that were left as they were, and says that the rest were set.
  // `unconfirmed` is for when you can't tell, as after a lost connection. Either way the package
  // tries again. After a call has run out of time, it sends what's waiting in smaller ones.
  //
  // `restarted` says, once, that the matrix has restarted with everything off. It doesn't matter
  // whether you made this call's changes, since they're sent again with each route that should be
  // up.
  //
  // A call that timed out or was canceled must not take effect after a later one, or it could
  // reopen a microphone. Sending the calls in order on one connection is enough.
  set(levels: Map<Crosspoint, Level>) within 2s
    -> done | refused(Set<Crosspoint>) | unconfirmed | restarted
}

// Protects the run from a panic in your driver, which is logged, and counts as `unconfirmed`.
// Provide it after the driver, as in `with Matrix = MyDriver {}, Matrix = ProtectedMatrix {}`.
//
// It calls the driver from a task of its own, so that can't be a provider that edits itself, unless
// it's shared. That's why `run` doesn't do this unasked.
pub data ProtectedMatrix {}

pub ProtectedMatrix is Matrix {
  fn set(self, levels: Map<Crosspoint, Level>) -> Matrix.set uses Matrix, tasks {
    tasks.isolated(() => Matrix.set(levels)) catch _ { :unconfirmed }
  }
}

// Sends the matrix what it lacks of the wanted levels, or as much as the pace allows. Returns true
// if it's known to have them all.
fn update_matrix(edit mirror: MatrixMirror, edit pace: MatrixPace) -> Bool {
  claim result == is_confirmed(mirror)
  claim every crosspoint: Crosspoint {
    mirror.wanted(crosspoint) == (old mirror).wanted(crosspoint)
  }

  // There's one call if anything is lacking, and it has nothing else. It has all that's lacking,
  // unless the pace has a limit.
  claim Matrix.set.calls.size == if is_confirmed(old mirror) { 0 } else { 1 }
  claim before Matrix.set(levels) {
    every crosspoint: Crosspoint {
      level = (old mirror).wanted(crosspoint)
      is_lacking = (old mirror).level(crosspoint) != level
      levels.get(crosspoint) == (if is_lacking { some(level) } else { none })
        or ((old pace).limit is not none and not levels.has(crosspoint))
    }
  }

  claim before Matrix.set(levels) { not levels.is_empty() }

  // No route is opened while a later part of the call has yet to cut one.
  claim before Matrix.set(levels) { (old mirror).cuts_first(levels) }

  // Nor while a cut is left for a later call, unless the matrix has refused that.
  claim before Matrix.set(levels) {
    every crosspoint: Crosspoint, cut: Crosspoint {
      is_left =
        (old mirror).wanted(cut) == :off and (old mirror).level(cut) != :off and not levels.has(cut)
      if is_left and not (old pace).refused.has(cut) { (levels.get(crosspoint) else :off) == :off }
    }
  }

  // A change counts as made only on the matrix's word. Without a whole answer, it's in doubt.
  // After a restart, so is all that was up.
  claim every crosspoint: Crosspoint {
    level = (old mirror).wanted(crosspoint)
    before = (old mirror).level(crosspoint)
    if has_restarted() and before != :off {
      mirror.level(crosspoint) is none
    } else if before == level or not any Matrix.set(levels) returned _ { levels.has(crosspoint) } {
      mirror.level(crosspoint) == before
    } else if last Matrix.set returned :done {
      mirror.level(crosspoint) == level
    } else if last Matrix.set returned :refused(refused) {
      mirror.level(crosspoint) == if refused.has(crosspoint) { before } else { some(level) }
    } else {
      mirror.level(crosspoint) is none
    }
  }

  call = pace.next_call(mirror.changes())
  if call.is_empty() { return true }

  sent = call.keys()
  began = Clock.monotonic()
  answer = Matrix.set(call)
  was_slow = was_slow_call(began, answer == :timed_out)
  match answer {
    :done => {
      mirror.confirm(sent, Set())
      pace.note_answer(sent, Set(), was_slow)
    }
    :refused(crosspoints) => {
      mirror.confirm(sent, crosspoints)
      pace.note_answer(sent, crosspoints, was_slow)
    }
    // A driver says this only once, so it counts even if it's late. The routes are in doubt, and
    // not known to be off, since an earlier call may have reached the matrix after the restart.
    :restarted | :cut_short(:restarted) => {
      mirror.doubt(sent)
      mirror.doubt_all()
      pace.note_silence(sent, was_slow and answer != :restarted)
    }
    :unconfirmed | :timed_out | :canceled | :malformed | :cut_short(_) => {
      mirror.doubt(sent)
      pace.note_silence(sent, was_slow)
    }
  }

  mirror.changes().is_empty()
}

// The matrix has confirmed each wanted level.
spec fn is_confirmed(mirror: MatrixMirror) -> Bool {
  every crosspoint: Crosspoint { mirror.level(crosspoint) == mirror.wanted(crosspoint) }
}

spec fn has_restarted() -> Bool {
  last Matrix.set returned :restarted or last Matrix.set returned :cut_short(:restarted)
}
