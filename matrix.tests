with intercom

const to_sound = Crosspoint { source: "director", destination: "sound" }
const to_nowhere = Crosspoint { source: "director", destination: "nowhere" }

fn all_on(crosspoints: [Crosspoint]) -> Map<Crosspoint, Level> {
  Map.of(crosspoints, crosspoint => (crosspoint, Level.on))
}

test "a matrix that's up to date isn't called" {
  var mirror = Mirror.new()
  for _ in 0..2 { expect update_matrix(edit mirror, all_on([to_sound])) }
  expect Matrix.level("director", "sound") == :on and Matrix.set.calls.size == 1
}

test "a refused crosspoint doesn't hold up the others" {
  var mirror = Mirror.new()
  Matrix.refuses.add(to_nowhere)
  expect not update_matrix(edit mirror, all_on([to_nowhere, to_sound]))
  expect Matrix.levels == all_on([to_sound])
  expect update_matrix(edit mirror, Map())
  expect Matrix.levels.is_empty()
}

test "a route whose reply was lost is still taken down" {
  var mirror = Mirror.new()
  Matrix.set.answer_next(each(:unconfirmed, :timed_out, :canceled, :malformed))
  expect not update_matrix(edit mirror, all_on([to_sound]))

  Matrix.levels[to_sound] = :on
  expect update_matrix(edit mirror, Map())
  expect Matrix.levels.is_empty()
}
