const left = PanelKey { panel: "director", number: 1 }
const right = PanelKey { panel: "director", number: 2 }
const to_cameras = Crosspoint { source: "director", destination: "cameras" }
const to_sound = Crosspoint { source: "director", destination: "sound" }
const program = Crosspoint { source: "program", destination: "presenter" }

test "a shared route stays up until its last owner lets go" {
  var board = Board.new(Set())
  expect board.press(left, [])
  _ = board.apply(left, :route(to_cameras))
  _ = board.apply(left, :route(to_sound))
  expect board.press(right, [])
  _ = board.apply(right, :route(to_cameras))

  (first, last) = each((left, right), (right, left))
  _ = board.release(first)
  expect board.level(to_cameras) == :on
  expect board.level(to_sound) == if last == left { :on } else { :off }

  _ = board.release(last)
  expect board.level(to_cameras) == :off and board.level(to_sound) == :off
}

test "one release undoes a repeated press and a repeated route" {
  var board = Board.new(Set())
  for is_first in [true, false] {
    expect board.press(left, []) == is_first
    _ = board.apply(left, :route(to_cameras))
  }

  _ = board.release(left)
  expect not board.is_held(left) and board.level(to_cameras) == :off
}

test "a crosspoint that has lost its owners is forgotten" {
  var board = Board.new(Set())
  expect board.press(left, [])
  _ = board.apply(left, :route(to_cameras))
  _ = board.release(left)
  expect board.points.by_id.size() == 0
}

test "no release takes down a standing route" {
  var board = Board.new(Set.of([program]))
  expect board.press(left, [])
  _ = board.apply(left, :route(program))
  _ = board.release(left)
  expect board.levels() == Map.of_pairs([(program, Level.on)])
}

test "the deepest duck applies, until its key is released" {
  var board = Board.new(Set.of([program]))
  expect board.press(left, [])
  _ = board.apply(left, :duck(program, 20))
  expect board.press(right, [])
  _ = board.apply(right, :duck(program, 6))
  expect board.level(program) == :ducked(20)

  _ = board.release(left)
  expect board.level(program) == :ducked(6)

  _ = board.release(right)
  expect board.level(program) == :on
}

test "a press's later duck replaces its earlier one" {
  var board = Board.new(Set.of([program]))
  expect board.press(left, [])
  _ = board.apply(left, :duck(program, 20))
  _ = board.apply(left, :duck(program, 6))
  expect board.level(program) == :ducked(6)
}

test "a duck neither opens a route nor keeps one up" {
  var board = Board.new(Set())
  expect board.press(left, [])
  _ = board.apply(left, :duck(to_sound, 12))
  expect board.level(to_sound) == :off

  expect board.press(right, [])
  _ = board.apply(right, :route(to_sound))
  expect board.level(to_sound) == :ducked(12)

  _ = board.release(right)
  expect board.level(to_sound) == :off
}

test "the cues of several keys fire in the order that they fall due, and not before" {
  now = Clock.monotonic()
  first = Cue { step: 0, due: now + 10ms }
  second = Cue { step: 0, due: now + 20ms }
  third = Cue { step: 1, due: now + 30ms }

  var board = Board.new(Set())
  expect board.press(right, [second])
  expect board.press(left, [first, third])
  for (key, cue) in [(left, first), (right, second), (left, third)] {
    expect board.next_cue() == (key, cue)
    expect board.take_due(key, cue.due - 1ms) is none
    expect board.take_due(key, cue.due) == cue
  }

  expect board.next_cue() is none
}

test "a release cancels even an overdue cue, and a new press doesn't bring it back" {
  now = Clock.monotonic()
  var board = Board.new(Set())
  expect board.press(left, [Cue { step: 0, due: now - 1s }])
  _ = board.release(left)
  expect board.take_due(left, now) is none

  expect board.press(left, [Cue { step: 0, due: now + 1s }])
  expect board.take_due(left, now) is none
}

test "pressing a held key doesn't start its macro again" {
  now = Clock.monotonic()
  var board = Board.new(Set())
  expect board.press(left, [Cue { step: 0, due: now }])
  expect board.take_due(left, now) is not none

  expect not board.press(left, [Cue { step: 0, due: now }])
  expect board.take_due(left, now) is none
}
