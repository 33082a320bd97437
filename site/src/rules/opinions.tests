import ./evening { Evening }

test "everyone can be won over by something" {
  guest = each(Guest.all)
  expect Item.all.any(item => opinion(guest, item).is_warm)
}

test "a carrier who likes you isn't a friend until you've been introduced" {
  ball = Evening.after([:drop(:handkerchief, :pump_room)]).ball
  expect opinion_held(ball, :doctor) == warm("promisingly delicate")
  expect opinion_held(ball, :duchess) is none
  expect friends(ball) == [:vapour]
}

test "a friend is lost by handing her the wrong thing" {
  // The Captain's way to you lies through Mrs Vapour, who can't abide a fan.
  ball = Evening.after([:drop(:handkerchief, :pump_room), :drop(:fan, :ballroom)]).ball
  expect friends(ball) == [:captain]
}

test "a guest judges you by what they took last, and not by what they parted with last" {
  // Mrs Broadside has the fan before the handkerchief reaches her, and still has it afterward.
  evening =
    Evening.after([:drop(:handkerchief, :orangery), :drop(:fan, :tea_room), :drop(:book, :terrace)])
  handed_on = evening.scenes.filter_map(
    scene => if scene.event is :passed(item, :mrs_broadside, _) { item } else { none }
  )
  expect handed_on == [:handkerchief, :fan]
  expect opinion_held(evening.ball, :mrs_broadside) == opinion(:mrs_broadside, :handkerchief)
}
