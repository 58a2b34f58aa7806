// How the package talks to the keys' busy lamps. They have a task of their own, which only reads
// what the keys hold, so nothing that goes wrong with them reaches the audio.

part of intercom

// Your driver for the busy lamps. The package makes one call at a time, from a task of its own, so
// it can't be a provider that edits itself, unless it's shared.
pub port Lamps {
  // Lights or darkens each key's lamp. It may be that way already.
  //
  // The answers mean what the matrix's do, and a panic counts as `unconfirmed`. A call that timed
  // out or was canceled must return promptly, and must not take effect after a later one.
  set(lamps: Map<PanelKey, Lamp>) within 2s -> done | refused(Set<PanelKey>) | unconfirmed
}

// Stands in for the driver of a program that has no lamps. Stet lets only a trusted package give a
// port a default, so `run` provides this itself.
type NoLamps {}

NoLamps is Lamps {
  fn set(self, _lamps: Map<PanelKey, Lamp>) -> Lamps.set { :done }
}

// Keeps the lamps up to date until it's canceled.
fn drive_lamps(edit mirror: LampMirror, changed: Notify) {
  while changed.wait_until(forever, () => Firing.is_idle()) and not tasks.is_canceled() {
    _ = catch_up_lamps(edit mirror)
    timeout = if update_lamps(edit mirror) { forever } else { retry_delay }
    _ = changed.wait_until(timeout, () => Firing.is_idle() and catch_up_lamps(edit mirror))
  }
}

// Tells the mirror of the lamps that may have changed. Returns true if any has.
fn catch_up_lamps(edit mirror: LampMirror) -> Bool { mirror.want(Desk.take_lamps()) }

// Sends the lamps what they lack. Returns true if they're known to have it all.
fn update_lamps(edit mirror: LampMirror) -> Bool {
  changes = mirror.changes()
  if changes.is_empty() { return true }

  match set_lamps(changes) {
    :done => mirror.confirm(Set())
    :refused(keys) => mirror.confirm(keys)
    :unconfirmed | :timed_out | :canceled | :malformed | :cut_short(_) => mirror.doubt()
  }

  mirror.changes().is_empty()
}

// A panic in the driver is logged, and stops only this call.
fn set_lamps(changes: Map<PanelKey, Lamp>) -> Lamps.set {
  tasks.isolated(() => Lamps.set(changes)) catch _ { :unconfirmed }
}

// Shows the busy keys until `ended` is woken or the task is canceled, and then tries once to darken
// each lamp that may be lit.
fn run_lamps(changed: Notify, ended: Notify) {
  var mirror = LampMirror.new()
  tasks.cancel_on_wake(ended, () => drive_lamps(edit mirror, changed))
  mirror.want_only(Map())
  _ = as_cleanup(() => update_lamps(edit mirror))
}
