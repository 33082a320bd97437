import ./seasons { all_sat_out, good_assembly }

test "you can't move until you've read what has happened, nor read past it" {
  var progress = Progress {}
  progress.play(:sit_out)
  for _ in 0..5 { progress.read_on() }
  expect progress == Progress { moves: [], scenes_read: 2 }
  progress.play(:sit_out)
  progress.play(:sit_out)
  expect progress.moves == [:sit_out] and progress.phase() == :reading
}

test "undo puts back everything, however much of the move you've read" {
  var progress = Progress { scenes_read: 2 }
  progress.play(:drop(:fan, :tea_room))
  for _ in 0..each(0, 3, 20) { progress.read_on() }
  progress.undo()
  expect progress == Progress { scenes_read: 2 }
}

test "a move's scenes are shown even if the saved count ran ahead" {
  var progress = Progress { scenes_read: 900 }
  progress.play(:sit_out)
  expect progress.phase() == :reading
}

test "a move that isn't allowed isn't kept, so Undo always takes back a real one" {
  var progress = Progress { moves: [:drop(:fan, :terrace)] }
  progress.skip()
  progress.play(:drop(:fan, :ballroom))
  expect progress.moves == [:drop(:fan, :terrace)] and progress.phase() == :choosing
}

test "with no move to take back, undo doesn't skip the opening" {
  var progress = Progress {}
  progress.undo()
  expect progress == Progress {}
}

fn at_the_paper(moves: [Move]) -> Progress {
  var progress = Progress { moves }
  progress.skip()
  progress
}

test "you can confide only at the Assembly's paper, and only in someone whom it offers" {
  var unread = Progress { moves: good_assembly }, early = at_the_paper(good_assembly[..7])
  var progress = at_the_paper(good_assembly)
  unread.confide_in(:usher)
  early.confide_in(:usher)
  progress.confide_in(:lady_pounce)
  expect [unread, early, progress].all(it => it.masquerade is none)
  progress.confide_in(:flint)
  expect progress == Progress { moves: good_assembly, masquerade: Masquerade { confidant: :flint } }
  for move in all_sat_out {
    progress.skip()
    progress.play(move)
  }

  progress.skip()
  progress.confide_in(:usher)
  expect progress.masquerade == Masquerade { confidant: :flint, moves: all_sat_out }
}

test "undo goes back through the Masquerade's moves, the confidant and then the Assembly's moves" {
  var progress = at_the_paper(good_assembly)
  progress.confide_in(:flint)
  progress.skip()
  opened = progress
  progress.play(:drop(:fan, :ballroom))
  progress.undo()
  expect progress == opened
  progress.undo()
  expect progress == at_the_paper(good_assembly)
  progress.undo()
  expect progress == at_the_paper(good_assembly[..7])
}

test "leaving the Masquerade does nothing at the Assembly" {
  var progress = Progress { moves: good_assembly, scenes_read: 4 }
  progress.leave_masquerade()
  expect progress == Progress { moves: good_assembly, scenes_read: 4 }
}

test "a save whose confidant isn't on offer is still at the Assembly, and then forgets him" {
  var progress = at_the_paper(good_assembly[..7])
  progress.masquerade = Masquerade { confidant: :usher, moves: [:sit_out] }
  expect progress.evening().ball.dance == :boulanger and progress.phase() == :choosing
  progress.play(:sit_out)
  progress.skip()
  expect progress == at_the_paper(good_assembly)
}
