// How a call to a device went, in the same words for the matrix and the lamps.

pub type Answer<Name: Key + Copy + Owned> =
  | confirmed(Set<Name>)  // It made the call's changes, apart from these, which it refused.
  | unconfirmed           // There's no telling which of them it made.
  | timed_out             // The same, and the call reached a time limit.
  | restarted             // It has lost all that was up. Only the matrix says this.
  | restarted_late        // The same, but the call had been interrupted before it said so.

pub data Call<Name: Key + Copy + Owned> {
  sent: List<Name>,
  answer: Answer<Name>,
  took: Duration,
  was_canceled: Bool,
}
