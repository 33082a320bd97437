import ./ball { Item }
import ./programme { Room }
import ./seasons { Season, all_sat_out, by_hand, good_assembly, masked_progress, progress_after }

test "you can't move until you've read what has happened, nor read past it" {
  var progress = Progress {}
  progress.play(:sit_out)
  for _ in 0..5 { progress.read_on() }
  expect progress == Progress { moves: [], scenes_read: 2 }
  progress.play(:sit_out)
  progress.play(:sit_out)
  expect progress.moves == [:sit_out] and progress.phase() == :reading
}

test "undo puts back everything, however much of the move you've read" {
  var progress = Progress { scenes_read: 2 }
  progress.play(:drop(:fan, :tea_room))
  for _ in 0..each(0, 3, 20) { progress.read_on() }
  progress.undo()
  expect progress == Progress { scenes_read: 2 }
}

test "a move's scenes are shown even if the saved count ran ahead" {
  var progress = Progress { scenes_read: 900 }
  progress.play(:sit_out)
  expect progress.phase() == :reading
}

test "a move that isn't allowed isn't kept, so Undo always takes back a real one" {
  var progress = Progress { moves: [:drop(:fan, :terrace)] }
  progress.skip()
  progress.play(:drop(:fan, :ballroom))
  expect progress.moves == [:drop(:fan, :terrace)] and progress.phase() == :choosing
}

test "with no move to take back, undo doesn't skip the opening" {
  var progress = Progress {}
  progress.undo()
  expect progress == Progress {}
}

test "you can confide only at the Assembly's paper, and only in someone whom it offers" {
  var unread = Progress { moves: good_assembly }, early = progress_after(good_assembly[..7])
  var progress = progress_after(good_assembly)
  unread.confide_in(:usher)
  early.confide_in(:usher)
  progress.confide_in(:lady_pounce)
  expect [unread, early, progress].all(it => it.masquerade is none)
  progress.confide_in(:flint)
  expect progress == Progress { moves: good_assembly, masquerade: Masquerade { confidant: :flint } }
  for move in all_sat_out {
    progress.skip()
    progress.play(move)
  }

  progress.skip()
  progress.confide_in(:usher)
  expect progress.masquerade == Masquerade { confidant: :flint, moves: all_sat_out }
}

test "undo goes back through the Masquerade's moves, the confidant and then the Assembly's moves" {
  var progress = progress_after(good_assembly)
  progress.confide_in(:flint)
  progress.skip()
  opened = progress
  progress.play(:drop(:fan, :ballroom))
  progress.undo()
  expect progress == opened
  progress.undo()
  expect progress == progress_after(good_assembly)
  progress.undo()
  expect progress == progress_after(good_assembly[..7])
}

test "leaving the Masquerade does nothing at the Assembly" {
  var progress = Progress { moves: good_assembly, scenes_read: 4 }
  progress.leave_masquerade()
  expect progress == Progress { moves: good_assembly, scenes_read: 4 }
}

test "a save whose confidant isn't on offer is still at the Assembly, and then forgets him" {
  var progress = progress_after(good_assembly[..7])
  progress.masquerade = Masquerade { confidant: :usher, moves: [:sit_out] }
  expect progress.evening().ball.dance == :boulanger and progress.phase() == :choosing
  progress.play(:sit_out)
  progress.skip()
  expect progress == progress_after(good_assembly)
}

test "a change replaces one move, and the story resumes at its first scene" {
  var progress = progress_after(good_assembly)
  progress.change_move(:gavotte, :drop(:handkerchief, :pump_room))
  expect progress.moves
    == good_assembly[..1] + [Move.drop(:handkerchief, :pump_room)] + good_assembly[2..]
  expect progress.evening().scenes[progress.scenes_read].event == :found(:handkerchief, :doctor)
}

test "you can't change a move that you haven't made, nor to a drop of what you hadn't got" {
  before = progress_after([:drop(:fan, :terrace), :sit_out])
  var progress = copy before
  progress.change_move(:cotillion, :sit_out)
  progress.change_move(:gavotte, :drop(:fan, :ballroom))
  expect progress == before
}

test "a thwarted drop is sat out in its own dance, and is made once the change is changed back" {
  var progress = progress_after(good_assembly[..3])
  progress.change_move(:minuet, :drop(:handkerchief, :terrace))
  expect progress.evening()
    == Evening.after([:drop(:handkerchief, :terrace), :sit_out, good_assembly[2]])
  progress.change_move(:minuet, good_assembly[0])
  progress.skip()
  expect progress == progress_after(good_assembly[..3])
}

test "a change doesn't carry you off to a Masquerade whose confidant wasn't on offer" {
  var progress = progress_after(good_assembly)
  progress.change_move(:reel, :sit_out)
  progress.masquerade = Masquerade { confidant: :duchess }
  progress.change_move(:reel, good_assembly[3])
  progress.skip()
  expect progress == progress_after(good_assembly)
}

test "after any changes, either ball is the one that you'd have had from the start" (
  season: Season,
  is_masked: Bool,
  changes: [(Dance, Item, Room); 3],
) {
  start = if is_masked {
    masked_progress(season.assembly_moves(), season.chosen(), [])
  } else {
    Progress {}
  }

  var progress = by_hand(start, season.masquerade_moves())
  var meant = progress.moves_tonight()
  for (dance, item, room) in changes {
    then = by_hand(start, meant[..Int(dance)])
    expect progress.back_at(dance).evening() == then.evening()
    expect progress.back_at(dance).phase() == :choosing
    meant[Int(dance)] = if then.evening().ball.is_in_hand(item) {
      :drop(item, room)
    } else {
      :sit_out
    }

    progress.change_move(dance, meant[Int(dance)])
    afresh = by_hand(start, meant)
    made = afresh.moves_tonight()
    expect progress.evening() == afresh.evening() and progress.evening().is_over
    expect progress.opening().thwarted(meant)
      == Dance.all.filter(it => made[Int(it)] != meant[Int(it)])
    expect progress.scenes_read == then.scenes_read and progress.opening() == start.opening()
  }
}
