fn society_of(ties: [(Guest, Guest)]) -> Society {
  var society = Society()
  for (a, b) in ties { society.introduce(a, b) }
  society
}

// Miss Wren has a short way to Mr Usher through the Captain, and a long one through the peerage.
fn two_ways() -> Society {
  society_of([
    (:wren, :captain), (:captain, :usher), (:wren, :duchess), (:duchess, :dither),
    (:dither, :usher),
  ])
}

test "a short chain beats a grand one" {
  expect shortest_chain(two_ways(), :wren) == [:wren, :captain, :usher]
}

test "of two chains that are equally short, rank decides" {
  var society = two_ways()
  society.introduce(:duchess, :usher)
  expect shortest_chain(society, :wren) == [:wren, :duchess, :usher]
}

test "a chain goes round a quarrel, until there's no way round" {
  var society = two_ways()
  society.quarrel(:captain, :usher)
  expect shortest_chain(society, :wren) == [:wren, :duchess, :dither, :usher]
  society.quarrel(:duchess, :dither)
  expect shortest_chain(society, :wren) is none
}

test "a chain stops at the first person who may address you" {
  var society = two_ways()
  society.introduce_to_you(:duchess)
  expect shortest_chain(society, :wren) == [:wren, :duchess]
  expect shortest_chain(society, :duchess) == [:duchess]
}

// The proof says nothing of a search that panics or never ends, so this tries for one.
test "the search ends in any society" (ties: List<(Guest, Guest)>, from: Guest) {
  chain = shortest_chain(society_of(ties), from) else return
  expect chain.last() == :usher and Set.of(chain).size == chain.size
}
