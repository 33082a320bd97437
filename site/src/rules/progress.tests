test "you can't move until you've read what has happened, nor read past it" {
  var progress = Progress {}
  progress.play(:sit_out)
  for _ in 0..5 { progress.read_on() }
  expect progress == Progress { moves: [], scenes_read: 2 }
  progress.play(:sit_out)
  progress.play(:sit_out)
  expect progress.moves == [:sit_out] and progress.phase() == :reading
}

test "undo puts back everything, however much of the move you've read" {
  var progress = Progress { scenes_read: 2 }
  progress.play(:drop(:fan, :tea_room))
  for _ in 0..each(0, 3, 20) { progress.read_on() }
  progress.undo()
  expect progress == Progress { scenes_read: 2 }
}

test "a move's scenes are shown even if the saved count ran ahead" {
  var progress = Progress { scenes_read: 900 }
  progress.play(:sit_out)
  expect progress.phase() == :reading
}

test "a move that isn't allowed isn't kept, so Undo always takes back a real one" {
  var progress = Progress { moves: [:drop(:fan, :terrace)] }
  progress.skip()
  progress.play(:drop(:fan, :ballroom))
  expect progress.moves == [:drop(:fan, :terrace)] and progress.phase() == :choosing
}

test "with no move to take back, undo doesn't skip the opening" {
  var progress = Progress {}
  progress.undo()
  expect progress == Progress {}
}
