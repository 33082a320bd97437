fn triangle() -> Society {
  var society = Society()
  society.introduce(:wren, :lamb)
  society.introduce(:wren, :captain)
  society
}

test "at first only the Master of Ceremonies may address you" {
  society = Society()
  expect Guest.all.filter(guest => society.may_address_you(guest)) == [:usher]
  expect society.acquaintances.size == 0
}

test "a quarrel silences both sides, and a second introduction doesn't mend it" {
  var society = triangle()
  society.quarrel(:lamb, :wren)
  society.introduce(:lamb, :wren)
  expect not society.are_speaking(:wren, :lamb) and not society.are_speaking(:lamb, :wren)
  society.reconcile(:wren, :lamb)
  expect society.are_speaking(:lamb, :wren)
}

test "once is talked of, and twice is a match" {
  var society = triangle()
  society.see_together(:wren, :lamb)
  expect society.terms(:wren, :lamb) == :talked_of
  society.see_together(:lamb, :wren)
  expect society.pairs(:matched) == [(:lamb, :wren)]
}

test "a match keeps off rivals until a quarrel ends it" {
  var society = triangle()
  society.see_together(:wren, :captain, has_token: true)
  society.see_together(:wren, :lamb, has_token: true)
  expect society.pairs(:matched) == [(:captain, :wren)]
  society.quarrel(:wren, :captain)
  society.see_together(:wren, :lamb, has_token: true)
  expect society.pairs(:matched) == [(:lamb, :wren)]
}

test "someone may be talked of with several people, until a match ends the rest of the talk" {
  var society = triangle()
  society.see_together(:wren, :lamb)
  society.see_together(:wren, :captain)
  expect society.pairs(:talked_of) == [(:lamb, :wren), (:captain, :wren)]
  (a, b) = each((Guest.wren, Guest.lamb), (Guest.lamb, Guest.wren))
  society.see_together(a, b)
  expect society.pairs(:talked_of) == [] and society.pairs(:civil) == [(:captain, :wren)]
}

test "a broken match doesn't bring the talk back, and the pair start afresh" {
  var society = triangle()
  society.see_together(:wren, :lamb)
  society.see_together(:wren, :captain, has_token: true)
  society.quarrel(:wren, :captain)
  expect society.terms(:wren, :lamb) == :civil
  has_token = each(false, true)
  society.see_together(:wren, :lamb, has_token: has_token)
  expect society.terms(:wren, :lamb) == if has_token { :matched } else { :talked_of }
}

test "the married aren't talked of" {
  var society = Society()
  society.introduce(:admiral, :wren)
  society.see_together(:admiral, :wren)
  expect society.terms(:admiral, :wren) == :civil
}
