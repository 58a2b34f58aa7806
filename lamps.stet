// How the package talks to the keys' busy lamps. They have a task of their own, which only reads
// what the keys hold, so nothing that goes wrong with them reaches the audio.

part of intercom

// Your driver for the busy lamps. The package makes one call at a time, from a task of its own, so
// it can't be a provider that edits itself, unless it's shared.
pub port Lamps {
  // Lights or darkens each key's lamp. It may be that way already.
  //
  // The answers mean what the matrix's do, and a panic counts as `unconfirmed`. A call that timed
  // out or was canceled must return promptly, and must not take effect after a later one.
  set(lamps: Map<PanelKey, Lamp>) within 2s -> done | refused(Set<PanelKey>) | unconfirmed
}

// Stands in for the driver of a program that has no lamps. Stet lets only a trusted package give a
// port a default, so `run` provides this itself.
type NoLamps {}

NoLamps is Lamps {
  fn set(self, _lamps: Map<PanelKey, Lamp>) -> Lamps.set { :done }
}

// Keeps the lamps up to date until it's canceled.
fn drive_lamps(edit mirror: LampMirror, changed: Notify) {
  // Each update, even a retry, is of lamps that were read for it, and never in the middle of a
  // batch.
  claim before update_lamps(_, _) {
    catch_up_lamps called and after update_lamps(_, _) returned _ { catch_up_lamps called }
  }

  claim never uses Mirror.want except [catch_up_lamps]
  claim before catch_up_lamps(_) { last Firing.is_idle returned true }

  var pace = LampPace.new()
  while changed.wait_until(forever, () => Firing.is_idle()) and not tasks.is_canceled() {
    _ = catch_up_lamps(edit mirror)
    timeout = if update_lamps(edit mirror, edit pace) { forever } else { pause(pace.can_go_on) }
    _ = changed.wait_until(timeout, () => Firing.is_idle() and catch_up_lamps(edit mirror))
  }
}

// Tells the mirror of the lamps that may have changed. Returns true if any has.
fn catch_up_lamps(edit mirror: LampMirror) -> Bool {
  claim Desk.take_lamps.calls.size == 1
  claim last Desk.take_lamps returned lamps and every key: PanelKey {
    mirror.wanted(key) == (lamps.get(key) else (old mirror).wanted(key))
  }

  mirror.want(Desk.take_lamps())
}

// Sends the lamps what they lack, or as much as the pace allows. Returns true if they're known to
// have it all.
fn update_lamps(edit mirror: LampMirror, edit pace: LampPace) -> Bool {
  claim result == every key: PanelKey { mirror.level(key) == mirror.wanted(key) }
  claim every key: PanelKey { mirror.wanted(key) == (old mirror).wanted(key) }

  // A call has only what's lacking. It has all of that, unless the pace has a limit.
  claim before set_lamps(lamps) {
    every key: PanelKey {
      lamp = (old mirror).wanted(key)
      lamps.get(key) == (if (old mirror).level(key) != lamp { some(lamp) } else { none })
        or ((old pace).limit is not none and not lamps.has(key))
    }
  }

  // A change counts as made only on the driver's word.
  claim every key: PanelKey {
    lamp = (old mirror).wanted(key)
    before = (old mirror).level(key)
    if before == lamp or not any set_lamps(lamps) returned _ { lamps.has(key) } {
      mirror.level(key) == before
    } else if last set_lamps returned :done {
      mirror.level(key) == lamp
    } else if last set_lamps returned :refused(refused) {
      mirror.level(key) == if refused.has(key) { before } else { some(lamp) }
    } else {
      mirror.level(key) is none
    }
  }

  call = pace.next_call(mirror.changes())
  if call.is_empty() { return true }

  sent = call.keys()
  began = Clock.monotonic()
  answer = set_lamps(call)
  was_slow = was_slow_call(began, answer == :timed_out)
  match answer {
    :done => {
      mirror.confirm(sent, Set())
      pace.note_answer(sent, Set(), was_slow)
    }
    :refused(keys) => {
      mirror.confirm(sent, keys)
      pace.note_answer(sent, keys, was_slow)
    }
    :unconfirmed | :timed_out | :canceled | :malformed | :cut_short(_) => {
      mirror.doubt(sent)
      pace.note_silence(sent, was_slow)
    }
  }

  mirror.changes().is_empty()
}

// A panic in the driver is logged, and stops only this call.
fn set_lamps(changes: Map<PanelKey, Lamp>) -> Lamps.set {
  claim before Lamps.set(lamps) { identical(lamps, changes) }
  claim result == :unconfirmed or any Lamps.set returned answer { identical(answer, result) }

  tasks.isolated(() => Lamps.set(changes)) catch _ { :unconfirmed }
}

// Shows the busy keys until `ended` is woken or the task is canceled, and then tries once to darken
// each lamp that may be lit.
fn run_lamps(changed: Notify, ended: Notify) {
  // Of the shared record, the lamps change only their own part.
  claim never uses Desk except [Desk.take_lamps]
  claim never uses Firing except [Firing.is_idle]

  var mirror = LampMirror.new()
  tasks.cancel_on_wake(ended, () => drive_lamps(edit mirror, changed))
  mirror.want_only(Map())
  var in_one_call = LampPace.new()
  _ = as_cleanup(() => update_lamps(edit mirror, edit in_one_call))
}
