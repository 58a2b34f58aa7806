// Decides how much goes in each call to a device. Normally that's all that it lacks. A slow device
// might never finish such a call, so once one has run out of time, the changes stand in line and go
// in smaller calls, until the device has caught up.
//
// The line has only names. What's sent for each is whatever is wanted when its turn comes.

import ./calls { Call }
import ./mirror { Setting }

// How long a device is left alone after missing a change, unless there's a new one.
const retry_delay = 250ms

// Half of a call's time. A call that took longer had no room for twice as many changes.
const slow_call_time = 1s

pub type Limit = Size where it >= 1

pub type Pace<Name: Key + Copy + Owned> {
  pub readonly limit: Limit? = none,  // While this is none, nothing is in line.
  line: List<Name> = [],
  pub readonly refused: Set<Name> = Set(),  // These have been refused since they joined the line.

  // The last call was answered, and some changes have yet to be tried, so the next needn't wait.
  can_go_on: Bool = false,
}

pub fn Pace.new() -> Pace<Name> {
  claim result.limit is none

  Pace {}
}

// Returns the changes that go in the next call, given all that the device lacks.
pub fn Pace.next_call<Name, State: Setting>(
  edit self,
  take changes: Map<Name, State>,
) -> Map<Name, State> {
  claim if (old @limit) is none { identical(result, old changes) }
  claim every name: Name {
    not result.has(name) or result.get(name) == (old changes).get(name)
  }

  claim result.is_empty() == (old changes).is_empty()
  claim if (old @limit) is some(limit) { result.size <= limit }
  claim @limit == if result.is_empty() { none } else { old @limit }

  // Cuts go first, within a smaller call and across them.
  claim if (old @limit) is not none { has_cuts_first(result) }
  claim every name: Name, cut: Name {
    if result.get(name) is some(level)
        and level != State.off
        and (old changes).get(cut) == some(State.off) {
      result.has(cut) or (old @refused).has(cut)
    }
  }

  if changes.is_empty() { self = Pace {} }
  limit = @limit else return changes

  @line = Set.of((@line + changes.keys()).filter(name => changes.has(name))).keys()
  @refused.retain(name => changes.has(name))
  prove every name: Name { @line.has(name) == changes.has(name) }

  // A cut jumps the line. Once it's been refused it takes its turn, or it could keep the rest out.
  urgent = Set.of(@line.filter(name => changes[name] == State.off and not @refused.has(name)))
  prove every name: Name {
    urgent.has(name) == (changes.get(name) == some(State.off) and not (old @refused).has(name))
  }

  chosen = @front(limit, urgent)
  call = Map.of(chosen, name => (name, changes[name]))
  prove every name: Name {
    call.get(name) == if chosen.has(name) { changes.get(name) } else { none }
  }

  prove (every name: Name { urgent.has(name) or not call.has(name) })
    or every name: Name { call.has(name) or not urgent.has(name) }
  with_cuts_first(call)
}

// Returns the first names in line, once the urgent ones have moved ahead of the others.
fn Pace.front(self, limit: Limit, urgent: Set<Name>) -> List<Name> {
  claim result.size <= limit and result.is_empty() == @line.is_empty()
  claim every name in result { @line.has(name) }
  claim (every name in result { urgent.has(name) })
    or every name in @line { result.has(name) or not urgent.has(name) }

  var names = @line.filter(name => urgent.has(name))
  if names.size < limit { names.append(@line.filter(name => not urgent.has(name))) }
  names.truncate(limit)
  names
}

// The line has lost the order that Mirror.changes gave, and a refused cut may stand behind an
// opening. A pace doesn't know what's up, so it can't tell an opening from a change of duck, and
// puts the cuts ahead of both.
fn with_cuts_first<Name: Key + Copy + Owned, State: Setting>(
  call: Map<Name, State>,
) -> Map<Name, State> {
  claim every name: Name { result.get(name) == call.get(name) }
  claim result.size == call.size
  claim has_cuts_first(result)

  Map.of(call.keys().sorted_by(name => call[name] != State.off), name => (name, call[name]))
}

spec fn has_cuts_first<Name: Key + Copy + Owned, State: Setting>(call: Map<Name, State>) -> Bool {
  every later in 0..call.size {
    if call.value_at(later) == State.off {
      every earlier in 0..later { call.value_at(earlier) == State.off }
    }
  }
}

// How long to wait before the next call, if the device still lacks something.
pub fn Pace.pause(self) -> Duration {
  if @can_go_on { 0s } else { retry_delay }
}

// Sets the pace by how a call went.
pub fn Pace.record(edit self, call: Call<Name>) {
  // No other fault splits a call.
  claim if (old @limit) is none { (@limit is not none) == ran_out_of_time(call) }

  if call.answer is :confirmed(refused) {
    @note_answer(call.sent, refused, was_slow(call))
  } else if ran_out_of_time(call) {
    @note_out_of_time(call.sent)
  } else {
    @note_outage(call.sent)
  }
}

// Any call can be slow, answered or not. One that was canceled says nothing about the device.
fn was_slow<Name: Key + Copy + Owned>(call: Call<Name>) -> Bool {
  call.took > slow_call_time and not call.was_canceled
}

// Only a call with no answer can have run out of time, which is what makes the next ones smaller.
fn ran_out_of_time<Name: Key + Copy + Owned>(call: Call<Name>) -> Bool {
  match call.answer {
    // Reporting a restart is an answer, however slow. It doesn't show that the call was too large.
    :confirmed(_) | :restarted => false
    // The driver's own limit may be shorter than ours, so this counts however soon it comes.
    :timed_out => not call.was_canceled
    // A driver may see its limit coming, and give up just short of it.
    :unconfirmed | :restarted_late => was_slow(call)
  }
}

// Records that the device made a call's changes, apart from those that it refused.
fn Pace.note_answer(edit self, sent: [Name], refused: Set<Name>, is_slow: Bool) {
  claim if (old @limit) is none { @limit is none }
  claim every name: Name {
    if @refused.has(name) { (old @refused).has(name) or refused.has(name) }
  }

  limit = @limit else return

  // A call is drawn from the line with no repeats, so one of the line's size had all that was
  // waiting. It counts even if some was refused, or a bad crosspoint would keep calls small for
  // good.
  has_caught_up = sent.size == @line.size
  if has_caught_up {
    self = Pace {}
    return
  }

  unmade = sent.filter(name => refused.has(name))
  @leave_line(sent)
  @line.extend(unmade)
  for name in sent { _ = @refused.swap_remove(name) }
  @refused.extend(unmade)
  @can_go_on = @line.any(name => not @refused.has(name))

  // An outage can leave the limit far below what the device can do.
  if not is_slow { @limit = limit * 2 }
}

// Records that a call ran out of time, so the next has half as much.
fn Pace.note_out_of_time(edit self, sent: [Name]) {
  claim @limit is some(limit) and (limit == 1 or limit < sent.size)
  claim @refused == old @refused

  // The device is least likely to have reached the end of the call, so a new line starts there. A
  // run that's ending may only have time for one more.
  if @limit is none { @line = sent.reversed() }
  @limit = max(sent.size / 2, 1)
  @can_go_on = false

  // A call of one can't get any smaller.
  if sent.size == 1 { @send_to_back(sent) }
}

// Records that a call confirmed nothing, for a reason that a smaller one wouldn't help.
fn Pace.note_outage(edit self, sent: [Name]) {
  claim @limit == old @limit
  claim @refused == old @refused

  @can_go_on = false
  if @limit is not none { @send_to_back(sent) }
}

// Gives the others a turn, in case these are at fault.
fn Pace.send_to_back(edit self, names: [Name]) {
  @leave_line(names)
  @line.extend(names)
}

fn Pace.leave_line(edit self, names: [Name]) {
  leaving = Set.of(names)
  @line.retain(name => not leaving.has(name))
}
