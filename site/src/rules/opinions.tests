import ./evening { Evening }

test "everyone can be won over by something" {
  guest = each(Guest.all)
  expect Item.all.any(item => opinion(guest, item).is_warm)
}

test "a carrier who likes you isn't a friend until you've been introduced" {
  ball = Evening.after([:drop(:handkerchief, :pump_room)]).ball
  expect opinion_held(ball, :doctor) == warm("promisingly delicate")
  expect opinion_held(ball, :duchess) is none
  expect friends(ball) == [:vapour]
}

test "a friend is lost by handing her the wrong thing" {
  // The Captain's way to you lies through Mrs Vapour, who can't abide a fan.
  ball = Evening.after([:drop(:handkerchief, :pump_room), :drop(:fan, :ballroom)]).ball
  expect friends(ball) == [:captain]
}
