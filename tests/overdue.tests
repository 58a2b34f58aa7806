// Steps fall behind when their code is slow or the machine stalls. Catching up on them mustn't hold
// up a release.

import intercom { KeyEvents, Layout, Matrix, Panels, after, press, rehearse, release, route, wait }
import tasks
import ./helpers/layouts { cameras, crew_key, feed, studio }
import ./helpers/machine { BusyMachine, Machine }
import ./helpers/tally { Tally, light_tally }

with intercom
with Machine = BusyMachine {}

// The feed key's steps are 10 ms apart, and each takes 20 ms, so they're always behind.
fn with_slow_steps() -> Layout {
  var layout = studio()
  steps = List.filled_by(100, step => {
    after(10ms, () => {
      light_tally()
      Machine.stall(20ms)
      [route("producer", "channel {step}")]
    })
  })

  layout.assign(feed, steps)
  layout
}

test "a release stops a macro whose steps are running behind" {
  rehearse(with_slow_steps, () => {
    press(feed)
    _ = tasks.sleep(40ms)
    release(feed)
    wait(1m)
  })

  // These are the steps that began at 10 ms and 30 ms.
  expect Tally.light.calls.size == 2
}

test "a release cancels an overdue step, even if it's reported behind a press" {
  pressed = each(cameras, feed)
  rehearse(with_slow_steps, () => {
    press(feed)
    KeyEvents.send(:pressed(pressed))
    KeyEvents.send(:released(feed))
    Machine.stall(1s)
    wait(1m)
  })

  expect Tally.light never called
}

const tick = 100ms

type Ticks = Int where 0 <= it <= 3

// A step that waits at least a tick, and whose code then takes a while.
data Chore { delay: Ticks, takes: Ticks }

// A key's macro, and how long the key is held. It's reported down again after each pause.
data Grip { chores: List<Chore>, pauses: List<Ticks> }

type Grips = List<Grip> where it.size <= 4

// Keys go up halfway between ticks, so a release never ties with a step.
fn Grip.release_time(self) -> Duration { tick * @pauses.sum() + tick / 2 }

// Each step checks, as its code begins, that the releases up to then have taken effect.
fn layout_of(grips: Grips, start: MonotonicTime) -> Layout {
  var layout = Layout.new()
  for number, grip in grips {
    steps = grip.chores.map(chore => {
      after(tick * (chore.delay + 1), () => {
        is_up = grips.map(other => start + other.release_time() < Clock.monotonic())
        expect not is_up[number]
        for other in 0..grips.size {
          if is_up[other] { expect Matrix.level("producer", "channel {other}") == :off }
        }

        Machine.stall(tick * chore.takes)
        [route("producer", "channel {number}")]
      })
    })

    layout.assign(crew_key(number), steps)
  }

  layout
}

fn report_at(time: MonotonicTime, take event: Panels.next) {
  if Clock.monotonic() < time { _ = tasks.sleep(time - Clock.monotonic()) }
  KeyEvents.send(event)
}

test "however far behind steps are, none fires until each earlier release has taken effect" (
  grips: Grips,
) {
  start = Clock.monotonic()
  rehearse(
    () => layout_of(grips, start),
    () => tasks.each_index(grips.size, number => {
      // The keys go down 1 ms apart, since steps that fall due at the same moment fire as one.
      var time = start + 1ms * number
      report_at(time, :pressed(crew_key(number)))
      for pause in grips[number].pauses {
        time += tick * pause
        report_at(time, :pressed(crew_key(number)))
      }

      report_at(start + grips[number].release_time(), :released(crew_key(number)))
    }),
  )
}
