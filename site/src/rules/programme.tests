test "during each dance, every guest is in one room and no room is empty" {
  dance = each(Dance.all)
  present = Room.all.flat_map(room => company(dance, room))
  expect present.sorted_by(guest => Int(guest)) == Guest.all
  expect Room.all.all(room => not company(dance, room).is_empty())
}

test "every guest has at least two chances to find something" {
  guest = each(Guest.all)
  expect Dance.all.count(dance => Room.all.any(room => finder(dance, room) == guest)) >= 2
}

test "the two people in the news are in the same room" {
  dance = each(Dance.all)
  match dance.news {
    :no_news => return
    :introduced(a, b) | :quarrelled(a, b) | :seen_together(a, b) => {
      expect Room.all.any(room => company(dance, room).has(a) and company(dance, room).has(b))
    }
  }
}

test "the ball opens with two quarrels and two rumours" {
  society = society_on_arrival()
  expect society.pairs(:quarrelled) == [(:doctor, :flint), (:admiral, :mrs_broadside)]
  expect society.pairs(:talked_of) == [(:dither, :miss_pounce), (:captain, :vapour)]
  expect society.pairs(:matched) == []
}

test "a guest's chances include the present dance, and no earlier one" {
  expect chances_to_find(:duchess, :reel) == [(:reel, :card_room), (:quadrille, :orangery)]
  expect chances_to_find(:duchess, :interval) == [(:quadrille, :orangery)]
}

expect Dance.minuet.next() == :gavotte
expect Dance.boulanger.next() is none
