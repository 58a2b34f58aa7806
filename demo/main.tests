import sockets { FakeSignals }
import system { FakeLog, FakeStdout }
import unix { SignalKind }

with Console = FakeStdout.new(), Log = FakeLog.new(), Signals = FakeSignals.new()

test "the demo prints each change under the key that caused it" {
  expect main() == 0
  expect Console.out.utf8_lossy().trim_end() == """
      program -> presenter: on
      commentator -> air: on
    The director calls everyone.
      director -> cameras: on
      director -> sound: on
      director -> lights: on
    She holds the cameras key as well.
    She lets go of the all-call.
      director -> sound: off
      director -> lights: off
    She lets go of the cameras key.
      director -> cameras: off
    The producer brushes his key.
    He lets go before the feed opens.
    He presses it again, and holds it.
      producer -> presenter: on
      program -> presenter: ducked(12)
    The director takes over the earpiece.
      producer -> presenter: off
      director -> presenter: on
      busy lamp of producer 1: lit
    She hands it back.
      director -> presenter: off
      producer -> presenter: on
      busy lamp of producer 1: dark
    He lets go.
      program -> presenter: on
      producer -> presenter: off
    The commentator has a word with the producer.
      commentator -> air: off
      commentator -> producer: on
    He goes back on air.
      commentator -> producer: off
      commentator -> air: on
    The show ends.
    """
}

test "a signal releases the keys that are held, and then ends the demo" {
  signal: SignalKind = each(:int, :term, :hup)
  Signals.after(1200ms, signal)
  _ = main()
  expect Console.out.utf8_lossy().trim_end().lines().last_items(4) == [
    "  producer -> presenter: on",
    "  program -> presenter: ducked(12)",
    "  program -> presenter: on",
    "  producer -> presenter: off",
  ]
  expect Signals.exit_signal == signal
}

test "a signal during the takeover darkens the lamp, and hands nothing back" {
  Signals.after(1600ms, :int)
  _ = main()
  expect Console.out.utf8_lossy().trim_end().lines().last_items(4).sorted() == [
    "  busy lamp of producer 1: dark",
    "  busy lamp of producer 1: lit",
    "  director -> presenter: off",
    "  program -> presenter: on",
  ]
}

test "a signal while the commentator holds his key puts him back on air" {
  Signals.after(2300ms, :int)
  _ = main()
  expect Console.out.utf8_lossy().trim_end().lines().last_items(3) == [
    "  commentator -> producer: on",
    "  commentator -> producer: off",
    "  commentator -> air: on",
  ]
}
