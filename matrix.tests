with intercom

const to_sound = Crosspoint { source: "director", destination: "sound" }
const to_nowhere = Crosspoint { source: "director", destination: "nowhere" }

fn all_on(crosspoints: [Crosspoint]) -> Map<Crosspoint, Level> {
  Map.of(crosspoints, crosspoint => (crosspoint, Level.on))
}

fn update_to(edit matrix: MatrixDevice, levels: Map<Crosspoint, Level>) -> Bool {
  matrix.want_only(levels)
  matrix.reset_pace()
  matrix.update(set_matrix)
}

test "a matrix that's up to date isn't called" {
  var matrix = MatrixDevice.new()
  for _ in 0..2 { expect update_to(edit matrix, all_on([to_sound])) }
  expect Matrix.level("director", "sound") == :on and Matrix.set.calls.size == 1
}

test "a refused crosspoint doesn't hold up the others" {
  var matrix = MatrixDevice.new()
  Matrix.refuses.add(to_nowhere)
  expect not update_to(edit matrix, all_on([to_nowhere, to_sound]))
  expect Matrix.levels == all_on([to_sound])
  expect update_to(edit matrix, Map())
  expect Matrix.levels.is_empty()
}

// After any of these answers, the matrix may or may not have made the change.
const doubtful: List<Matrix.set> = [
  :unconfirmed,
  :timed_out,
  :canceled,
  :malformed,
  :cut_short(:done),
  :cut_short(:refused(Set.of([to_sound]))),
  :cut_short(:unconfirmed),
]

test "a route whose reply was lost is still taken down" {
  var matrix = MatrixDevice.new()
  Matrix.set.answer_next(each(doubtful))
  expect not update_to(edit matrix, all_on([to_sound]))

  Matrix.levels[to_sound] = :on
  expect update_to(edit matrix, Map())
  expect Matrix.levels.is_empty()
}

test "a microphone isn't taken to be off until the matrix says so" {
  var matrix = MatrixDevice.new()
  expect update_to(edit matrix, all_on([to_sound]))

  Matrix.set.answer_next(each(doubtful))
  expect not update_to(edit matrix, Map())
  expect update_to(edit matrix, Map())
  expect Matrix.levels.is_empty()
}

test "a route that may have been cut is sent again if it's wanted back" {
  var matrix = MatrixDevice.new()
  expect update_to(edit matrix, all_on([to_sound]))

  Matrix.set.answer_next(each(doubtful))
  expect not update_to(edit matrix, Map())

  Matrix.levels = Map()
  expect update_to(edit matrix, all_on([to_sound]))
  expect Matrix.levels == all_on([to_sound])
}

test "a restart is believed even if it's reported late, and its call's changes are in doubt" {
  var matrix = MatrixDevice.new()
  expect update_to(edit matrix, all_on([to_sound]))

  Matrix.levels = all_on([to_nowhere])
  Matrix.set.answer_next(each(:restarted, :cut_short(:restarted)))
  expect not update_to(edit matrix, all_on([to_sound, to_nowhere]))
  expect update_to(edit matrix, all_on([to_sound]))
  expect Matrix.levels == all_on([to_sound])
}
