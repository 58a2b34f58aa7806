// How the package talks to the keys' busy lamps. They have a task of their own, which only reads
// what the keys hold, so nothing that goes wrong with them reaches the audio.

part of intercom

// Your driver for the busy lamps. The package makes one call at a time, from a task of its own, so
// it can't be a provider that edits itself, unless it's shared.
pub port Lamps {
  // Lights or darkens each key's lamp. It may be that way already.
  //
  // The answers mean what the matrix's do, and a panic counts as `unconfirmed`. A call that timed
  // out or was canceled must return promptly, and must not take effect after a later one.
  set(lamps: Map<PanelKey, Lamp>) within 2s -> done | refused(Set<PanelKey>) | unconfirmed
}

// Stands in for the driver of a program that has no lamps. Stet lets only a trusted package give a
// port a default, so `run` provides this itself.
type NoLamps {}

NoLamps is Lamps {
  fn set(self, _lamps: Map<PanelKey, Lamp>) -> Lamps.set { :done }
}

type LampDevice = Device<PanelKey, Lamp>

// Shows the busy keys until the run ends, and then tries once to darken each lamp that may be lit.
fn run_lamps(changed: Notify) {
  // Of the shared record, the lamps change only their own part, and they never end the run.
  claim never uses Desk except [Desk.take_lamps]
  claim never uses Firing except [Firing.is_idle]
  claim never uses Ending.report

  // The device hears of all that the keys have changed, and never in the middle of a batch.
  claim before Desk.take_lamps { last Firing.is_idle returned true }
  claim Desk.take_lamps.calls.size == Device.want.calls.size
  claim before LampDevice.want(_, lamps) {
    last Desk.take_lamps returned news and identical(news, lamps)
  }

  // The driver gets just the calls that were chosen for it, and each of its answers is recorded.
  claim set_lamps.calls.size == Device.record.calls.size
  claim before set_lamps(lamps) {
    last LampDevice.next_call returned call and identical(call, lamps)
  }

  claim before LampDevice.record(_, call) {
    last set_lamps returned answer and identical(answer, call.answer)
  }

  var device = LampDevice.new()
  until_the_end(() => device.follow_keys(changed, Desk.take_lamps, set_lamps))
  device.want_only(Map())
  device.reset_pace()  // The one try has to have every lamp.
  _ = as_cleanup(() => device.update(set_lamps))
}

// A panic in the driver is logged, and stops only this call.
fn set_lamps(lamps: Map<PanelKey, Lamp>) -> Answer<PanelKey> {
  claim before Lamps.set(sent) { identical(sent, lamps) }
  claim match result {
    :confirmed(refused) =>
      Lamps.set returned :refused(refused) or (Lamps.set returned :done and refused.is_empty())
    :restarted | :restarted_late => false
    :unconfirmed => true
    :timed_out => Lamps.set returned :timed_out
  }

  answer = tasks.isolated(() => Lamps.set(lamps)) catch _ { return :unconfirmed }
  match answer {
    :done => :confirmed(Set())
    :refused(keys) => :confirmed(keys)
    :timed_out => :timed_out
    :unconfirmed | :canceled | :malformed | :cut_short(_) => :unconfirmed
  }
}
