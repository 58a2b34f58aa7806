const left = PanelKey { panel: "director", number: 1 }
const right = PanelKey { panel: "director", number: 2 }
const to_cameras = Crosspoint { source: "director", destination: "cameras" }
const to_sound = Crosspoint { source: "director", destination: "sound" }

test "a shared route stays up until its last owner lets go" {
  var board = Board.new()
  board.press(left)
  board.route(left, to_cameras)
  board.route(left, to_sound)
  board.press(right)
  board.route(right, to_cameras)

  (first, last) = each((left, right), (right, left))
  board.release(first)
  expect board.is_up(to_cameras)
  expect board.is_up(to_sound) == (last == left)

  board.release(last)
  expect not board.is_up(to_cameras) and not board.is_up(to_sound)
}

test "one release undoes a repeated press and a repeated route" {
  var board = Board.new()
  for _ in 0..2 {
    board.press(left)
    board.route(left, to_cameras)
  }

  board.release(left)
  expect not board.is_held(left) and not board.is_up(to_cameras)
}

test "a crosspoint that has lost its owners is forgotten" {
  var board = Board.new()
  board.press(left)
  board.route(left, to_cameras)
  board.release(left)
  expect board.points.by_id.size() == 0
}
