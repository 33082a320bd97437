import ./ball { Item }
import ./evening { Evening, Move }
import ./guests { Guest }
import ./opinions { friends, opinion_held }
import ./seasons {
  all_sat_out, events_of, good_assembly, homecomings, one_left_behind, three_left_behind,
}

test "the confidants are your friends at midnight, and Mr Usher" {
  expect Evening.after(good_assembly).confidants()
    == [:duchess, :admiral, :vapour, :lamb, :flint, :wren, :usher]
  expect Evening.after(all_sat_out).confidants() == [:usher]
  expect Evening.after(three_left_behind).confidants() == [:admiral, :usher]
}

test "Mr Usher is offered once if he's a friend, and offered even if he dislikes you" {
  moves: List<Move> = [:sit_out, :sit_out, :drop(each(Item.fan, :book), :pump_room)]
  expect Evening.after(moves + all_sat_out).confidants() == [:usher]
}

test "nobody is offered before midnight, or after the Masquerade" {
  expect Evening.after(good_assembly[..7]).confidants() == []
  expect Evening.after(good_assembly).masquerade(:flint).attempting(all_sat_out).confidants() == []
}

test "the town is as you left it, and only your confidant knows you" {
  ball = Evening.after(good_assembly).masquerade(:flint).ball
  expect Guest.all.filter(guest => ball.society.may_address_you(guest)) == [:flint]
  expect friends(ball) == [:flint]
  expect Set.of(ball.society.pairs(:matched))
    == Set.of([(Guest.captain, Guest.vapour), (:miss_pounce, :flint), (:lamb, :wren)])
  expect Set.of(ball.society.pairs(:quarrelled)) == Set.of([
    (Guest.duchess, Guest.dither),
    (:duchess, :wren),
    (:admiral, :captain),
    (:captain, :wren),
    (:doctor, :flint),
  ])
  expect opinion_held(ball, :lady_pounce)?.words == "a scheming creature"
}

test "Mr Usher's office counts for nothing at the Masquerade" {
  opening = Evening.after(good_assembly).masquerade(:flint)
  expect opening.ball.society.are_speaking(:lady_pounce, :usher)
  expect opening.forecast(:handkerchief, :ballroom) == [:lady_pounce, :miss_pounce, :flint]
  expect opening.forecast(:handkerchief, :pump_room) == [:vapour, :gloam, :flint]
  expect opening.forecast(:handkerchief, :tea_room) is none
  expect events_of(opening, :drop(:handkerchief, :ballroom))
    .has(:returned(:handkerchief, :flint, :lady_pounce))
}

test "the fan can break a match from the Assembly" {
  expect events_of(Evening.after(good_assembly).masquerade(:wren), :drop(:fan, :orangery)) == [
    :found(:fan, :lamb),
    :passed(:fan, :lamb, :wren),
    :quarrelled(:lamb, :wren),
    :returned(:fan, :wren, :lamb),
    :began(:gavotte),
  ]
}

test "an item from the Assembly waits for a way, and goes after the one that opens it" {
  opening = Evening.after(one_left_behind).masquerade(:usher)
  expect not opening.allows(:drop(:handkerchief, :ballroom))
  expect events_of(opening, :drop(:book, :card_room)) == [
    :found(:book, :admiral),
    :reconciled(:admiral, :mrs_broadside),
    :reconciled(:admiral, :captain),
    :passed(:book, :admiral, :captain),
    :passed(:book, :captain, :vapour),
    :matched(:captain, :vapour),
    :passed(:book, :vapour, :doctor),
    :passed(:book, :doctor, :usher),
    :returned(:book, :usher, :admiral),
    :returned(:handkerchief, :admiral, :admiral),
    :began(:gavotte),
  ]
}

test "the Assembly's last dance comes before the Masquerade's first, for items freed together" {
  // The Admiral is left with a second thing in the Minuet, and the Cotillion's news frees them
  // both.
  waiting = Evening.after(one_left_behind).masquerade(:usher).attempting([:drop(:fan, :card_room)])
  expect homecomings(events_of(waiting, :sit_out)) == [:handkerchief, :fan]
}

test "a confidant who is speaking to nobody doesn't leave you empty-handed all night" {
  opening = Evening.after(three_left_behind).masquerade(:admiral)
  expect opening.attempting([:sit_out]).ball.errands.size == 3
  expect opening.attempting([:sit_out, :sit_out]).ball.errands.size == 0
}
