const to_sound = Crosspoint { source: "director", destination: "sound" }

fn only(level: Level) -> Map<Crosspoint, Level> { Map.of_pairs([(to_sound, level)]) }

test "a confirmed change isn't sent again, and is undone once it's no longer wanted" {
  var mirror = Mirror.new()
  expect mirror.changes(only(:on)) == only(:on)

  mirror.confirm(only(:on), Set())
  expect mirror.changes(only(:on)).is_empty()
  expect mirror.changes(Map()) == only(:off)

  mirror.confirm(only(:off), Set())
  expect mirror.levels.is_empty()
}

test "a refused route is tried again while it's wanted, and needs no undoing" {
  var mirror = Mirror.new()
  mirror.confirm(only(:on), Set.of([to_sound]))
  expect mirror.changes(only(:on)) == only(:on)
  expect mirror.changes(Map()).is_empty()
}

test "a route that got no answer may be up or down, so either level has to be sent" {
  var mirror = Mirror.new()
  mirror.doubt(only(:on))
  expect mirror.changes(only(:on)) == only(:on)
  expect mirror.changes(Map()) == only(:off)
}
