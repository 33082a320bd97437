import ./evening { Evening }
import ./seasons { all_sat_out, good_assembly }

fn met(ball: Ball) -> List<Commission> { assembly_letter.met(ball) }

test "if you do nothing, Lady Pounce gets Lord Dither" {
  expect met(Evening().ball) == [:save_dither, :lose_nothing]
  expect met(Evening.after(all_sat_out).ball) == [:lose_nothing]
}

test "a stranded item isn't home" {
  expect met(Evening.after([:drop(:fan, :terrace)]).ball) == [:save_dither]
}

test "an introduction to the Duchess isn't enough, if she dislikes you" {
  expect not Commission.befriend(:duchess).is_met(Evening.after([:drop(:book, :tea_room)]).ball)
}

test "all six commissions can be done in one evening" {
  evening = Evening.after(good_assembly)
  expect opinions.friends(evening.ball) == [:duchess, :admiral, :vapour, :lamb, :flint, :wren]
  expect evening.is_over and met(evening.ball) == assembly_letter.commissions
  expect Evening().thwarted(good_assembly) == []
  society = evening.ball.society
  expect society.pairs(:matched).size == 3 and society.pairs(:talked_of) == []
  expect Guest.all.filter(guest => society.is_unattached(guest)) == [:dither, :doctor, :gloam]
}

test "your aunt's moves for the Assembly meet all six" {
  evening = Evening.after(assembly_letter.moves)
  expect assembly_letter.moves.size == 8 and evening.is_over
  expect Evening().thwarted(assembly_letter.moves) == []
  expect Set.of(met(evening.ball)).size == 6 and assembly_letter.missed(evening.ball) == []
}

test "five friends aren't six" {
  ball = Evening.after(good_assembly[..5]).ball
  expect opinions.friends(ball).size == 5 and not Commission.make_friends.is_met(ball)
}

test "Miss Wren hasn't got her curate while they're only talked of" {
  var ball = Ball()
  _ = ball.begin(:interval)
  _ = ball.gossip(:book, :lamb, :wren)
  expect not Commission.make_match(:lamb, :wren).is_met(ball)
  _ = ball.gossip(:book, :lamb, :wren)
  expect Commission.make_match(:lamb, :wren).is_met(ball)
}

test "Lord Dither isn't single if the Captain has him instead" {
  var ball = Ball()
  _ = ball.gossip(:handkerchief, :dither, :captain)
  expect not Commission.save_dither.is_met(ball)
}

test "each commission about a guest or a pair is judged by how things stand" {
  // Mr Lamb hands Miss Wren the fan, which breaks their match.
  opening = Evening.after(good_assembly).masquerade(:wren)
  (before, after) = (opening.ball, opening.attempting([:drop(:fan, :orangery)]).ball)
  verdicts: List<(Commission, Bool, Bool)> = [
    (:befriend(:wren), true, true),
    (:befriend(:lamb), false, false),
    (:befriend(:admiral), false, false),
    (:make_match(:lamb, :wren), true, false),
    (:make_match(:gloam, :flint), false, false),
    (:break_match(:lamb, :wren), false, true),
    (:start_quarrel(:lamb, :wren), false, true),
    (:start_quarrel(:admiral, :lamb), false, false),
    (:mend_quarrel(:lamb, :wren), true, false),
    (:mend_quarrel(:admiral, :lamb), false, false),
  ]
  for (commission, was_met, is_met) in verdicts {
    expect (commission.is_met(before), commission.is_met(after)) == (was_met, is_met)
  }
}

test "only the item that's stranded isn't home" {
  ball = Evening.after([:drop(:fan, :terrace)]).ball
  expect not Commission.bring_home(:fan).is_met(ball) and Commission.bring_home(:book).is_met(ball)
}
