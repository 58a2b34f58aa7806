// Tests when calls to a slow device are split, into what sizes, and that no change loses its turn.
// The sizes and times are those of NOTES.md, written out so that a change to the code's own is
// noticed.

import intercom { Crosspoint, Lamp, Lamps, Layout, Level, Matrix, PanelKey }
import intercom { at_once, press, rehearse, release, route, wait }
import tasks
import ./helpers/calls { Calls, lamp_calls_since, matrix_calls_since, times_and_sizes_of }
import ./helpers/drivers { Connection, SlowLamps, SlowMatrix, Wire, rehearse_on }
import ./helpers/hearing { open_beltpacks, path }
import ./helpers/layouts { beltpack_call, beltpacks, booth, booth_with_program, booth_with_rivals }
import ./helpers/layouts { commentator, crew_key, director, ranked }

with intercom

fn with_beltpacks(count: Size) -> Layout {
  var layout = booth()
  layout.assign(beltpack_call, [at_once(() => beltpacks("director", 0, count))])
  for number in 0..2 {
    layout.assign(crew_key(number), [at_once(() => [route("crew {number}", "stage")])])
  }

  layout
}

// Returns the size of each call after the one that puts up the standing route.
fn call_sizes() -> List<Int> {
  Calls.to_matrix.calls[1..].map(call => call.args.levels.size)
}

// After the first, this many calls each take a while, set nothing and get this answer.
type FailingMatrix { takes: Duration, answer: Matrix.set, calls: Size }

FailingMatrix is Matrix {
  fn set(self, levels: Map<Crosspoint, Level>) -> Matrix.set {
    Calls.to_matrix(Clock.monotonic(), levels)
    if not (1 < Calls.to_matrix.calls.size <= 1 + @calls) { return Matrix.set(levels) }
    _ = tasks.sleep(@takes)
    copy @answer
  }
}

fn call_everyone() {
  press(beltpack_call)
  wait(1m)
}

test "no fault but running out of time splits a call" {
  refusal =
    Matrix.set.refused(Set.of(beltpacks("director", 0, 8).map(action => action.crosspoint())))
  (takes, answer) =
    each<(Duration, Matrix.set)>((1s, :unconfirmed), (1s, :malformed), (1999ms, refusal))
  with Matrix = FailingMatrix { takes, answer, calls: 2 } {
    rehearse(() => with_beltpacks(8), call_everyone)
  }

  expect call_sizes() == [8, 8, 8, 8]
}

test "calls halve while they run out of time, and double again after quick answers" {
  (takes, answer) =
    each<(Duration, Matrix.set)>((forever, :done), (1001ms, :unconfirmed), (0s, :timed_out))
  with Matrix = FailingMatrix { takes, answer, calls: 5 } {
    rehearse(() => with_beltpacks(16), call_everyone)
  }

  // The last one clears the matrix.
  expect call_sizes() == [16, 8, 4, 2, 1, 1, 2, 4, 8, 1, 16]
}

test "a call that the run's end cancels hasn't run out of time" {
  with Matrix = FailingMatrix { takes: forever, answer: :unconfirmed, calls: 1 } {
    rehearse(
      () => with_beltpacks(8),
      () => {
        press(beltpack_call)
        wait(1900ms)
      },
    )
  }

  expect call_sizes() == [8, 8]
}

test "a crosspoint that's refused for good doesn't keep the calls small" {
  rehearse_on(
    SlowMatrix { takes: 600ms },
    () => with_beltpacks(4),
    () => {
      wait(1s)
      Matrix.refuses.add(path("director", "beltpack 0"))
      call_everyone()
      press(commentator)
      wait(10s)
      first = Calls.to_matrix.calls.first_where(call => call.args.levels.values().has(:off))
      expect first?.args.levels.get(path("commentator", "producer")) == :on

      // This matrix is too slow to confirm so much at the run's end.
      Matrix.refuses = Set()
      release(beltpack_call)
      wait(1m)
    },
  )
}

test "keys that chatter can't keep a change out, even one that has been refused" {
  hold = each(400ms, 750ms, 1500ms)
  rehearse_on(
    SlowMatrix { takes: 1500ms },
    () => with_beltpacks(5),
    () => {
      call_everyone()
      Matrix.refuses.extend(Matrix.levels.keys().filter(way => way.source == "director"))
      release(beltpack_call)
      for round in 0..200 {
        if round == 50 { Matrix.refuses = Set() }
        press(crew_key(round % 2))
        release(crew_key(1 - round % 2))
        wait(hold)
      }

      expect open_beltpacks("director") == 0
      release(crew_key(1))
      wait(1m)
    },
  )
}

// Never answers a call that cuts this crosspoint.
type StickyMatrix { sticky: Crosspoint }

StickyMatrix is Matrix {
  fn set(self, levels: Map<Crosspoint, Level>) -> Matrix.set {
    if levels.get(@sticky) != :off { return Matrix.set(levels) }
    _ = tasks.sleep(forever)
    :timed_out
  }
}

test "a cut that never gets an answer doesn't keep the other microphones open" {
  sticky = path("director", "beltpack {each(0..8)}")
  with Matrix = StickyMatrix { sticky } {
    expect rehearse(
      () => with_beltpacks(8),
      () => {
        call_everyone()
        release(beltpack_call)
        wait(1m)
      },
    ) fails :not_cleared([sticky])
  }
}

// Never answers a call that lights a lamp.
type StickyLamps {}

StickyLamps is Lamps {
  fn set(self, lamps: Map<PanelKey, Lamp>) -> Lamps.set {
    answer = Lamps.set(lamps)
    if lamps.values().has(:lit) { _ = tasks.sleep(forever) }
    answer
  }
}

test "a run that's ending darkens all of its lamps in its one try, however small the calls were" {
  with Lamps = StickyLamps {} {
    rehearse(
      () => booth_with_rivals(8),
      () => {
        for number in 0..8 { press(crew_key(number)) }
        press(director)
        wait(1m)
      },
    )
  }

  expect Lamps.set.calls.last_items(2).map(call => call.args.lamps.size) == [1, 8]
  expect Lamps.lit.is_empty()
}

test "calls to the matrix don't grow after a slow answer, and follow it at once" {
  start = Clock.monotonic()
  with Wire = Connection.new(), Matrix = SlowMatrix { takes: 30ms } {
    rehearse(() => ranked(booth_with_program(79)), () => wait(1m))
  }

  expect times_and_sizes_of(matrix_calls_since(start)) == [(0ms, 80), (2250ms, 40), (3450ms, 40)]
  expect Matrix.levels.size == 80
}

test "nor do calls to the lamps" {
  with Lamps = SlowLamps { takes: 30ms } {
    rehearse(
      () => ranked(booth_with_rivals(80)),
      () => {
        for number in 0..80 { press(crew_key(number)) }
        wait(1m)
        start = Clock.monotonic()
        press(director)
        wait(1m)
        expect times_and_sizes_of(lamp_calls_since(start))
          == [(0ms, 80), (2250ms, 40), (3450ms, 40)]
      },
    )
  }
}
