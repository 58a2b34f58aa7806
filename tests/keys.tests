// Tests the package from outside, as an importer would test a layout.

import intercom { Crosspoint, Matrix, PanelKey, Step }
import intercom { after, at_once, duck, press, rehearse, release, route, wait }
import ./helpers/layouts { all_call, cameras, feed, studio }

with intercom

test "an interrupt feed opens after its delay, and then ducks the program" {
  rehearse(studio, () => {
    press(feed)
    wait(199ms)
    expect Matrix.level("producer", "presenter") == :off

    wait(1ms)
    expect Matrix.level("producer", "presenter") == :on
    expect Matrix.level("program", "presenter") == :on

    wait(50ms)
    expect Matrix.level("program", "presenter") == :ducked(12)

    release(feed)
    expect Matrix.level("producer", "presenter") == :off
    expect Matrix.level("program", "presenter") == :on
  })
}

test "one step reaches the matrix in one call" {
  rehearse(studio, () => {
    press(all_call)
    expect Matrix.set.calls.last()?.args.levels.size == 3
    expect ["cameras", "sound", "lights"].all(channel => Matrix.level("director", channel) == :on)
  })
}

test "timed steps that fall due at the same moment reach the matrix in one call" {
  rehearse(
    () => {
      var layout = studio()
      layout.assign(cameras, [
        after(200ms, () => [route("director", "cameras")]),
        at_once(() => [duck("director", "cameras", 6)]),
      ])

      layout
    },
    () => {
      press(cameras)
      press(feed)
      calls = Matrix.set.calls.size
      wait(200ms)
      expect Matrix.set.calls.size == calls + 1
      expect Matrix.level("director", "cameras") == :ducked(6)
      expect Matrix.level("producer", "presenter") == :on
    },
  )
}

test "a route that another key holds stays up, without a break" {
  rehearse(studio, () => {
    press(all_call)
    press(cameras)
    release(all_call)
    expect Matrix.level("director", "cameras") == :on
    expect Matrix.level("director", "sound") == :off

    shared_route = Crosspoint { source: "director", destination: "cameras" }
    expect Matrix.set.calls.count(call => call.args.levels.has(shared_route)) == 1

    release(cameras)
    expect Matrix.level("director", "cameras") == :off
  })
}

test "a release leaves alone the key with the same number on another panel" {
  expect all_call.number == feed.number
  released = each(all_call, feed)
  rehearse(studio, () => {
    press(all_call)
    press(feed)
    release(released)
    wait(200ms)
    expect Matrix.level("director", "sound") == if released == all_call { :off } else { :on }
    expect Matrix.level("producer", "presenter") == if released == feed { :off } else { :on }
  })
}

test "a step that hasn't fired by the release never does" {
  held_for = each(0ms, 199ms, 200ms, 249ms)
  rehearse(studio, () => {
    press(feed)
    wait(held_for)
    release(feed)
    calls = Matrix.set.calls.size

    wait(1h)
    expect Matrix.set.calls.size == calls
    expect Matrix.level("producer", "presenter") == :off
    expect Matrix.level("program", "presenter") == :on
  })
}

test "a second press waits its own full delay" {
  rehearse(studio, () => {
    press(feed)
    wait(150ms)
    release(feed)
    press(feed)
    wait(199ms)
    expect Matrix.level("producer", "presenter") == :off

    wait(1ms)
    expect Matrix.level("producer", "presenter") == :on
  })
}

test "a key with no macro, and the release of a key that's up, do nothing" {
  rehearse(studio, () => {
    calls = Matrix.set.calls.size
    press(PanelKey { panel: "guest", number: 1 })
    release(cameras)
    expect Matrix.set.calls.size == calls
  })
}

test "assigning a key again replaces its macro, and no other key's" {
  is_cleared = each(true, false)
  rehearse(
    () => {
      var layout = studio()
      steps = if is_cleared { List<Step>() } else { [at_once(() => [route("director", "stage")])] }
      layout.assign(all_call, steps)
      layout
    },
    () => {
      press(all_call)
      expect Matrix.level("director", "stage") == if is_cleared { :off } else { :on }
      expect Matrix.level("director", "sound") == :off

      press(cameras)
      press(feed)
      wait(200ms)
      expect Matrix.level("director", "cameras") == :on
      expect Matrix.level("producer", "presenter") == :on
    },
  )
}

test "every standing route is up from the start, and a duck of any depth reaches just its own" {
  depth = each(1, 96, Int.max_value())
  rehearse(
    () => {
      var layout = studio()
      layout.keep_up("program", "guest")
      layout.assign(cameras, [at_once(() => [duck("program", "guest", depth)])])
      layout
    },
    () => {
      expect Matrix.level("program", "guest") == :on

      press(cameras)
      expect Matrix.level("program", "guest") == :ducked(depth)
      expect Matrix.level("program", "presenter") == :on
    },
  )

  expect Matrix.levels.size == 2 and Matrix.levels.all((_, level) => level == :on)
}
