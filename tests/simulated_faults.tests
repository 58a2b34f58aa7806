// Several people work their keys at once, while a simulation loses and delays the drivers' calls.

import intercom { Crosspoint, Lamps, Layout, Matrix }
import intercom { after, at_once, mute, press, rehearse, release, route, wait }
import sim
import tasks
import ./helpers/hearing { presenter_hears }
import ./helpers/layouts { all_call, cameras, director, feed, gallery, producer, studio }

with intercom

const outlast_any_outage = 35m  // A simulation may string together three of 10 minutes.

// Three people work their keys at once. Only the cameras key is still held afterward.
fn work_the_keys() {
  keys = [all_call, cameras, feed]
  tasks.each_index(keys.size, person => {
    press(keys[person])
    wait(sim.one_of([0ms, 200ms, 300ms]))
    if keys[person] != cameras { release(keys[person]) }
  })
}

// Rehearses under faults, and checks that the run reports each crosspoint that it leaves wrong.
fn rehearse_with_faults(make_layout: scope fn() -> Layout, script: concurrent fn()) {
  var reported = List<Crosspoint>()

  // No caller could tell that a late request had undone a later one, so Matrix rules those out.
  simulate(except: [:late_request], () => rehearse(make_layout, script)) catch e {
    match e {
      :not_cleared(crosspoints) => reported = crosspoints
      :panels_broke | :crashed => expect sim.had_generated_fault()
    }
  }

  program = Crosspoint { source: "program", destination: "presenter" }
  expect Matrix.levels.get(program) == :on or reported.has(program)
  expect Matrix.levels.all((crosspoint, _) => crosspoint == program or reported.has(crosspoint))
}

test "whatever calls are lost, the matrix settles on just what the held keys own" {
  rehearse_with_faults(studio, () => {
    work_the_keys()
    wait(outlast_any_outage)
    if tasks.is_canceled() { return }  // A fault has ended the run.

    expect Matrix.levels.size == 2
    expect Matrix.level("director", "cameras") == :on
    expect Matrix.level("program", "presenter") == :on
  })
}

test "whatever calls are lost, a run that ends in mid-macro leaves nothing open unreported" {
  rehearse_with_faults(studio, work_the_keys)
}

// All three keys mute the program.
fn with_mutes() -> Layout {
  var layout = studio()
  for key in [all_call, cameras] {
    layout.assign(key, [at_once(() => [mute("program", "presenter"), route("director", "sound")])])
  }

  layout.assign(feed, [after(200ms, () => [mute("program", "presenter")])])
  layout
}

test "whatever calls are lost, a muted route settles off, and comes back after its last muter" {
  rehearse_with_faults(with_mutes, () => {
    work_the_keys()
    wait(outlast_any_outage)
    if tasks.is_canceled() { return }
    expect Matrix.level("program", "presenter") == :off

    release(cameras)
    wait(outlast_any_outage)
    if tasks.is_canceled() { return }
    expect Matrix.levels.size == 1 and Matrix.level("program", "presenter") == :on
  })
}

test "whatever calls are lost, a run that ends leaves nothing muted unreported" {
  rehearse_with_faults(with_mutes, work_the_keys)
}

test "whatever calls are lost, the earpiece and the lamps settle on what the held keys ask for" {
  keys = [producer, director]
  is_handed_back = each(false, true)

  // No caller could tell that a late request had undone a later one, so the ports rule those out.
  simulate(except: [:late_request], () => rehearse(gallery, () => {
    tasks.each_index(keys.size, person => {
      press(keys[person])
      wait(sim.one_of([0ms, 200ms, 300ms]))
      if keys[person] == director and is_handed_back { release(director) }
    })

    wait(outlast_any_outage)
    if tasks.is_canceled() { return }  // A fault has ended the run.

    expect presenter_hears() == [if is_handed_back { "producer" } else { "director" }, "program"]
    expect Lamps.lit.keys() == if is_handed_back { [] } else { [producer] }
  })) catch _ {
    expect sim.had_generated_fault()
  }
}
