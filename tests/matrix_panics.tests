// A panic in the matrix's driver counts as a call with no answer, and the show goes on.

import intercom { Crosspoint, Lamps, Level, Matrix, ProtectedMatrix }
import intercom { press, rehearse, release, wait }
import sim
import ./helpers/drivers { Connection, LateMatrix, SlowMatrix, Wire }
import ./helpers/hearing { all_up, open_beltpacks, path }
import ./helpers/layouts { booth, booth_with_program, commentator, director, producer }

with intercom

// Panics in this many calls, from the one that ends the commentator's word with the producer.
type PanickyMatrix { panics: Int }

PanickyMatrix is Matrix {
  fn set(self, levels: Map<Crosspoint, Level>) -> Matrix.set {
    is_release = levels.get(path("commentator", "producer")) == :off
    if is_release and sim.panic_count() < @panics { panic("a bug in the importer's driver") }
    Matrix.set(levels)
  }
}

fn rehearse_with_panics(panics: Int, script: concurrent fn()) {
  sim.allow_panics(panics)
  with Matrix = PanickyMatrix { panics }, Matrix = ProtectedMatrix {} { rehearse(booth, script) }
}

fn talk_back_during_a_takeover() {
  for key in [producer, director, commentator] { press(key) }
  release(commentator)
  expect Lamps.is_lit(producer) and sim.panic_count() == 1
}

test "a panic at the commentator's release only delays it by 250 ms" {
  rehearse_with_panics(1, () => {
    talk_back_during_a_takeover()
    wait(250ms)
    expect all_up() == ["commentator to air on", "director to presenter on"]
  })

  expect Lamps.lit.is_empty() and all_up() == ["commentator to air on"]
}

test "if every call panics, the run still lasts, darkens the lamp, and reports what's in doubt" {
  start = Clock.monotonic()
  rehearse_with_panics(1000, () => {
    talk_back_during_a_takeover()
    wait(10s)
  }) catch e {
    :not_cleared(crosspoints) = e else panic("that's the only thing that went wrong")
    expect crosspoints.map(way => "{way.source} to {way.destination}").sorted()
      == ["commentator to air", "commentator to producer", "director to presenter"]
    expect Clock.monotonic() - start == 10s + 4s and Lamps.lit.is_empty()
    return
  }

  panic("the run should have failed")
}

// Panics once, before or after it sets the levels of the call with this number.
type FusedMatrix { call: Int, sets_first: Bool }

FusedMatrix is Matrix {
  fn set(self, levels: Map<Crosspoint, Level>) -> Matrix.set {
    if Matrix.set.calls.size != @call or sim.panic_count() > 0 { return Matrix.set(levels) }
    if @sets_first { _ = Matrix.set(levels) }
    panic("a bug in the importer's driver")
  }
}

type Person = Int where 0 <= it <= 2
type Event = press(Person) | release(Person) | wait

test "whichever call panics, even one that's clearing the matrix, no microphone is left open" (
  events: List<Event>,
  fuse: u8,
  sets_first: Bool,
) {
  keys = [commentator, producer, director]
  sim.allow_panics(1)
  with Matrix = FusedMatrix { call: Int(fuse) % (events.size + 2), sets_first },
      Matrix = ProtectedMatrix {} {
    rehearse(booth, () => {
      for event in events {
        match event {
          :press(person) => press(keys[person])
          :release(person) => release(keys[person])
          :wait => wait(250ms)
        }
      }
    })
  }

  expect all_up() == ["commentator to air on"] and Lamps.lit.is_empty()
}

test "a protected driver that's slow still gets smaller calls" {
  with Wire = Connection.new(), Matrix = SlowMatrix {}, Matrix = ProtectedMatrix {} {
    rehearse(() => booth_with_program(50), () => wait(10s))
  }

  expect open_beltpacks("program") == 50
}

// The restart is reported only once its call has been interrupted.
fn rehearse_late(script: concurrent fn()) {
  with Matrix = LateMatrix { takes: forever }, Matrix = ProtectedMatrix {} {
    rehearse(booth, script)
  }
}

test "a protected driver's restart is heard even if its call times out, or the run ends" {
  time = each(10s, 1s)
  rehearse_late(() => {
    Matrix.restart()
    press(producer)
    wait(time)
  })

  expect all_up() == ["commentator to air on"]
}
