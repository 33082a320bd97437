import ./evening { Evening, Move }

test "if you do nothing, Lady Pounce gets Lord Dither" {
  expect met(Evening().ball) == [:save_dither, :lose_nothing]
  expect met(Evening.after(List.filled(8, Move.sit_out)).ball) == [:lose_nothing]
}

test "a stranded item isn't home" {
  expect met(Evening.after([:drop(:fan, :terrace)]).ball) == [:save_dither]
}

test "an introduction to the Duchess isn't enough, if she dislikes you" {
  expect not Commission.charm_duchess.is_met(Evening.after([:drop(:book, :tea_room)]).ball)
}

test "all six commissions can be done in one evening" {
  evening = Evening.after([
    :drop(:book, :card_room), :drop(:handkerchief, :orangery), :drop(:book, :orangery),
    :drop(:fan, :card_room), :drop(:fan, :tea_room), :drop(:handkerchief, :terrace), :sit_out,
    :sit_out,
  ])
  expect opinions.friends(evening.ball) == [:duchess, :admiral, :vapour, :lamb, :flint, :wren]
  expect evening.is_over and met(evening.ball) == Commission.all
}
