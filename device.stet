// Keeps a device up to date with what the keys hold. The matrix and the lamps are both devices, and
// matrix.stet and lamps.stet have only what's special to each.

import tasks { Notify }
import ./calls { Answer, Call }
import ./firing { Firing }
import ./mirror { Mirror, Setting }
import ./pace { Pace }

// What a run knows about a device: what it has confirmed, and how much it can take in a call.
pub type Device<Name: Key + Copy + Owned, State: Setting> {
  pub readonly mirror: Mirror<Name, State>,
  pub readonly pace: Pace<Name>,
}

pub fn Device.new() -> Device<Name, State> { Device { mirror: Mirror.new(), pace: Pace.new() } }

// Keeps the device up to date until the task is canceled. `take_news` returns the levels that may
// have changed since it was last called, and `driver` makes one call to the device.
pub fn Device.follow_keys(
  edit self,
  changed: Notify,
  take_news: nonblocking fn() -> Map<Name, State>,
  driver: fn(Map<Name, State>) -> Answer<Name>,
) {
  // Each update, even a retry, is of levels that were read for it.
  claim before Device.update(_, _) {
    Device.want called and after Device.update(_, _) returned _ { Device.want called }
  }

  claim never uses Mirror.want except [Device.want]

  // The wait for the steps keeps a batch in one call, even if one of them panics.
  while changed.wait_until(forever, () => Firing.is_idle()) and not tasks.is_canceled() {
    _ = @want(take_news())
    timeout = if @update(driver) { forever } else { @pace.pause() }
    _ = changed.wait_until(timeout, () => Firing.is_idle() and @want(take_news()))
  }
}

// Sets the wanted levels of these names, and returns true if any is new.
fn Device.want(edit self, levels: Map<Name, State>) -> Bool {
  claim every name: Name {
    @mirror.wanted(name) == (levels.get(name) else (old @mirror).wanted(name))
  }

  @mirror.want(levels)
}

// Sets the wanted levels of these names, and wants all the others off.
pub fn Device.want_only(edit self, levels: Map<Name, State>) { @mirror.want_only(levels) }

// Has the next call take all that's lacking, however the earlier ones went.
pub fn Device.reset_pace(edit self) { @pace = Pace.new() }

// Sends the device what it lacks, or as much as the pace allows. Returns true if it's known to have
// it all.
pub fn Device.update(edit self, driver: fn(Map<Name, State>) -> Answer<Name>) -> Bool {
  claim result == @is_confirmed()
  claim every name: Name { @mirror.wanted(name) == (old @mirror).wanted(name) }

  // There's one call if anything is lacking, and the mirror hears of just what was in it.
  claim Device.next_call.calls.size == 1
  claim Device.record.calls.size == if (old self).is_confirmed() { 0 } else { 1 }
  claim before Device<Name, State>.record(_, call) {
    last Device<Name, State>.next_call returned changes and call.sent == changes.keys()
  }

  // Nothing else changes the mirror.
  claim before Device<Name, State>.record(device, _) { identical(device.mirror, old @mirror) }
  claim every Device<Name, State>.record(device, _) returned _ { identical(device.mirror, @mirror) }
  claim if (old self).is_confirmed() { identical(@mirror, old @mirror) }

  changes = @next_call()
  if changes.is_empty() { return true }

  began = Clock.monotonic()
  answer = driver(changes)
  took = Clock.monotonic() - began
  @record(Call { sent: changes.keys(), answer, took, was_canceled: tasks.is_canceled() })
  @mirror.is_up_to_date()
}

// Returns the changes that go in the next call, in order.
fn Device.next_call(edit self) -> Map<Name, State> {
  claim result.is_empty() == @is_confirmed()
  claim identical(@mirror, old @mirror)

  // A call has only what's lacking. It has all of that, unless the pace has a limit.
  claim every name: Name {
    level = @mirror.wanted(name)
    result.get(name) == (if @mirror.level(name) != level { some(level) } else { none })
      or ((old @pace).limit is not none and not result.has(name))
  }

  // Nothing is opened while a later part of the call has yet to cut something.
  claim @mirror.cuts_first(result)

  // Nor while a cut is left for a later call, unless the device has refused that.
  claim every name: Name, cut: Name {
    is_left =
      @mirror.wanted(cut) == State.off and @mirror.level(cut) != State.off and not result.has(cut)
    if is_left and not (old @pace).refused.has(cut) {
      (result.get(name) else State.off) == State.off
    }
  }

  @pace.next_call(@mirror.changes())
}

// Tells the mirror and the pace how a call went.
fn Device.record(edit self, call: Call<Name>) {
  claim every name: Name { @mirror.wanted(name) == (old @mirror).wanted(name) }

  // A change counts as made only on the device's word. Without that, it's in doubt. After a
  // restart, so is all that was up.
  claim every name: Name {
    level = (old @mirror).wanted(name)
    before = (old @mirror).level(name)
    if call.answer is :restarted | :restarted_late and before != State.off {
      @mirror.level(name) is none
    } else if before == level or not call.sent.has(name) {
      @mirror.level(name) == before
    } else if call.answer is :confirmed(refused) {
      @mirror.level(name) == if refused.has(name) { before } else { some(level) }
    } else {
      @mirror.level(name) is none
    }
  }

  @pace.record(call)
  match call.answer {
    :confirmed(refused) => @mirror.confirm(call.sent, refused)
    :unconfirmed | :timed_out => @mirror.doubt(call.sent)
    // All that was up is in doubt, and not known to be off, since an earlier call may have reached
    // the device after the restart.
    :restarted | :restarted_late => {
      @mirror.doubt(call.sent)
      @mirror.doubt_all()
    }
  }
}

// The device has confirmed each wanted level.
pub spec fn Device.is_confirmed(self) -> Bool {
  every name: Name { @mirror.level(name) == @mirror.wanted(name) }
}
