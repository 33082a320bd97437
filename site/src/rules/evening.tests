import ./seasons { Season, events_of, homecomings }

test "the handkerchief makes a match on its way back" {
  expect events_of(Evening(), :drop(:handkerchief, :pump_room)) == [
    :found(:handkerchief, :vapour),
    :passed(:handkerchief, :vapour, :doctor),
    :matched(:vapour, :doctor),
    :passed(:handkerchief, :doctor, :usher),
    :returned(:handkerchief, :usher, :vapour),
    :began(:gavotte),
  ]
}

test "the fan parts only the first two hands, and can match a later pair" {
  expect events_of(Evening(), :drop(:fan, :tea_room)) == [
    :found(:fan, :duchess),
    :passed(:fan, :duchess, :dither),
    :quarrelled(:duchess, :dither),
    :passed(:fan, :dither, :miss_pounce),
    :matched(:dither, :miss_pounce),
    :passed(:fan, :miss_pounce, :lady_pounce),
    :passed(:fan, :lady_pounce, :usher),
    :returned(:fan, :usher, :duchess),
    :began(:gavotte),
  ]
}

fn rumours_after(moves: [Move]) -> List<(Guest, Guest)> {
  Evening.after(moves).ball.society.pairs(:talked_of)
}

test "a match ends the talk of either partner, and of nobody else" {
  expect rumours_after([:drop(:handkerchief, :pump_room)]) == [(:dither, :miss_pounce)]
  expect rumours_after([:drop(:handkerchief, :ballroom), :drop(:handkerchief, :ballroom)]) == []
}

test "a match that the news makes ends the talk of either partner" {
  moves: List<Move> = [:drop(:handkerchief, :ballroom), :drop(:book, :orangery)]
  expect rumours_after(moves + List.filled(3, Move.sit_out))
    == [(:dither, :miss_pounce), (:captain, :vapour), (:miss_pounce, :flint)]
  expect rumours_after(moves + List.filled(4, Move.sit_out)) == [(:captain, :vapour)]
}

test "after a broken match, an old rumour's pair are talked of before they're matched" {
  evening = Evening.after([:drop(:handkerchief, :pump_room), :drop(:fan, :pump_room)])
  expect evening.ball.society.terms(:captain, :vapour) == :civil
  expect events_of(evening, :drop(:fan, :tea_room))[3..5]
    == [:passed(:fan, :captain, :vapour), :talked_of(:captain, :vapour)]
}

test "the book mends a quarrel, and frees what was stranded behind it" {
  stranding = Move.drop(:fan, :orangery)
  expect events_of(Evening(), stranding)
    == [:found(:fan, :lamb), :kept(:fan, :lamb), :began(:gavotte)]
  events = events_of(Evening.after([stranding]), :drop(:book, :tea_room))
  expect events[..2] == [:found(:book, :mrs_broadside), :reconciled(:mrs_broadside, :admiral)]
  expect events[events.size - 5..] == [
    :returned(:book, :usher, :mrs_broadside),
    :passed(:fan, :lamb, :mrs_broadside),
    :quarrelled(:lamb, :mrs_broadside),
    :returned(:fan, :mrs_broadside, :lamb),
    :began(:cotillion),
  ]
}

test "an introduction in the news frees an item before your next move" {
  waiting = Evening.after([:drop(:book, :terrace), :sit_out])
  expect not waiting.allows(:drop(:book, :ballroom))
  events = events_of(waiting, :sit_out)
  expect events.first() == :began(:reel) and events.last() == :returned(:book, :usher, :gloam)
}

test "of two items that are freed together, the one dropped earlier goes first" {
  (first, second) = (each(Item.all), each(Item.all))
  if first == second { return }
  waiting = Evening.after([:drop(first, :terrace), :drop(second, :terrace)])
  expect homecomings(events_of(waiting, :sit_out)) == [first, second]
}

test "which item was dropped first decides whether there's a match" {
  book_first = Evening.after([:drop(:book, :terrace), :drop(:handkerchief, :terrace), :sit_out])
  book_last = Evening.after([:drop(:handkerchief, :terrace), :drop(:book, :terrace), :sit_out])
  expect book_first.ball.society.terms(:gloam, :vapour) == :talked_of
  expect book_last.ball.society.terms(:gloam, :vapour) == :matched
}

test "three items that are freed together come home in the order that they were dropped" {
  waiting = Evening.after([:drop(:handkerchief, :orangery), :drop(:fan, :tea_room), :sit_out])
  expect homecomings(events_of(waiting, :drop(:book, :orangery))) == [:handkerchief, :fan, :book]
}

test "the Master of Ceremonies hands back what he finds, and presents himself" {
  expect events_of(Evening.after([:sit_out, :sit_out]), :drop(:fan, :pump_room))
    == [:found(:fan, :usher), :returned(:fan, :usher, :usher), :began(:reel)]
}

test "a drop of something that's still out is sat out, so the next move keeps its own dance" {
  (stranding, next) = (Move.drop(:fan, :terrace), Move.drop(:book, :ballroom))
  moves = [stranding, :drop(:fan, :ballroom), next]
  expect Evening.after(moves) == Evening.after([stranding, :sit_out, next])
  expect Evening().thwarted(moves) == [:gavotte]
}

test "the evening ends after eight moves" {
  expect not Evening.after(List.filled(7, Move.sit_out)).is_over
  expect not Evening.after(List.filled(8, Move.sit_out)).allows(:sit_out)
}

// A slow count of the hands that an item needs, which shares nothing with the real search.
fn hands_needed(ball: Ball, from: Guest) -> Int? {
  var reached: List<Guest> = [from]
  for hands in 1..=Guest.all.size {
    if reached.any(guest => guest == :usher or ball.society.acquaintances.has(guest)) {
      return hands
    }

    reached = Guest.all.filter(guest => {
      reached.any(other => ball.society.terms(guest, other) is :civil | :talked_of | :matched)
    })
  }

  none
}

test "the scenes of any evening tell a lawful story" (moves: [Move; 8]) {
  var finders = Map<Item, Guest>(), holders = Map<Item, Guest>(), known = Set<Guest>()
  for scene in Evening.after(moves).scenes {
    match scene.event {
      :found(item, finder) => {
        expect not holders.has(item)
        finders[item] = finder
        holders[item] = finder
      }
      :passed(item, from, to) => {
        expect holders[item] == from and scene.ball.society.are_speaking(from, to)
        expect hands_needed(scene.ball, to) is some(hands)
          and hands_needed(scene.ball, from) == hands + 1
        holders[item] = to
      }
      :kept(item, holder) =>
        expect holders[item] == holder and hands_needed(scene.ball, holder) is none
      :returned(item, bearer, finder) => {
        expect holders.swap_remove(item) == bearer and finders[item] == finder
        expect bearer == :usher or known.has(bearer)
        known.add(finder)
      }
      else => {}
    }

    expect scene.ball.society.acquaintances == known
  }
}

test "a forecast at the Assembly always comes true" (
  moves: [Move; 7],
  played: u8,
  item: Item,
  room: Room,
) {
  expect_true_forecast(Evening.after(moves[..played % 8]), item, room)
}

test "a forecast at the Masquerade always comes true" (
  season: Season,
  played: u8,
  item: Item,
  room: Room,
) {
  expect_true_forecast(
    season.opening().attempting(season.masquerade_moves()[..played % 8]),
    item,
    room,
  )
}

fn expect_true_forecast(evening: Evening, item: Item, room: Room) {
  if not evening.allows(:drop(item, room)) { return }
  var hands = List<Guest>()
  for event in events_of(evening, :drop(item, room)) {
    match event {
      :found(_, guest) | :passed(_, _, guest) => hands.push(guest)
      :returned(_, _, _) => break
      :kept(_, _) => {
        expect evening.forecast(item, room) is none
        return
      }
      else => {}
    }
  }

  expect evening.forecast(item, room) == hands
}
