test "an item comes back a hand at a time, and only its finder is introduced" {
  var ball = Ball()
  expect ball.drop(:book, :pump_room) == :found(:book, :vapour)
  expect ball.carry(:book) == :passed(:book, :vapour, :doctor)
  expect ball.carry(:book) == :passed(:book, :doctor, :usher)
  expect not ball.is_in_hand(:book) and ball.society.acquaintances.size == 0
  expect ball.carry(:book) == :returned(:book, :usher, :vapour)
  expect ball.is_in_hand(:book) and ball.society.acquaintances == Set.of([Guest.vapour])
  expect ball.last_held.keys() == [:vapour, :doctor, :usher]
}

test "an item stays with a holder who knows nobody, until he's introduced" {
  var ball = Ball()
  _ = ball.drop(:fan, :terrace)
  expect ball.carry(:fan) == :kept(:fan, :gloam)
  _ = ball.begin(:reel)
  expect ball.carry(:fan) == :passed(:fan, :gloam, :vapour)
}

test "an item is stranded halfway if the way closes" {
  var ball = Ball()
  _ = ball.drop(:book, :pump_room)
  _ = ball.carry(:book)
  _ = ball.quarrel(:doctor, :usher)
  _ = ball.quarrel(:doctor, :vapour)
  expect ball.carry(:book) == :kept(:book, :doctor)
}

test "the town only gossips about the unattached" {
  var ball = Ball()
  expect ball.gossip(:handkerchief, :doctor, :usher) is none
  expect ball.gossip(:book, :vapour, :doctor) == :talked_of(:vapour, :doctor)
  expect ball.gossip(:handkerchief, :wren, :captain) == :matched(:wren, :captain)
  expect ball.gossip(:handkerchief, :captain, :vapour) is none
}

test Event.cast {
  Event.began(:minuet), :assembly                => []
  Event.began(:reel), :assembly                  => [:vapour, :gloam]
  Event.began(:reel), :masquerade                => [:gloam, :flint]
  Event.kept(:fan, :gloam), :assembly            => [:gloam]
  Event.returned(:fan, :usher, :wren), :assembly => [:usher, :wren]
  Event.reconciled(:doctor, :flint), :assembly   => [:doctor, :flint]
}
