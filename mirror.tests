const to_sound = Crosspoint { source: "director", destination: "sound" }

fn only(level: Level) -> Map<Crosspoint, Level> { Map.of_pairs([(to_sound, level)]) }

fn Mirror.changes_for(edit self, wanted: Map<Name, State>) -> Map<Name, State> {
  @want_only(wanted)
  @changes()
}

test "a confirmed change isn't sent again, and is undone once it's no longer wanted" {
  var mirror = MatrixMirror.new()
  expect mirror.changes_for(only(:on)) == only(:on)

  mirror.confirm([to_sound], Set())
  expect mirror.changes_for(only(:on)).is_empty()
  expect mirror.changes_for(Map()) == only(:off)

  mirror.confirm([to_sound], Set())
  expect mirror.levels.is_empty()
}

test "a refused route is tried again while it's wanted, and needs no undoing" {
  var mirror = MatrixMirror.new()
  _ = mirror.want(only(:on))
  mirror.confirm([to_sound], Set.of([to_sound]))
  expect mirror.changes_for(only(:on)) == only(:on)
  expect mirror.changes_for(Map()).is_empty()
}

test "a route that got no answer may be up or down, so either level has to be sent" {
  var mirror = MatrixMirror.new()
  _ = mirror.want(only(:on))
  mirror.doubt([to_sound])
  expect mirror.changes_for(only(:on)) == only(:on)
  expect mirror.changes_for(Map()) == only(:off)
}
