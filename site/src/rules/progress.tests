test "you can't move until you've read what has happened, nor read past it" {
  var progress = Progress {}
  progress.play(:sit_out)
  for _ in 0..5 { progress.read_on() }
  expect progress == Progress { moves: [], scenes_read: 2 }
  progress.play(:sit_out)
  progress.play(:sit_out)
  expect progress.moves == [:sit_out] and progress.phase() == :reading
}
