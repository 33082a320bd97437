test "during each dance, every guest is in one room and no room is empty" {
  (occasion, dance) = (each(Occasion.all), each(Dance.all))
  present = Room.all.flat_map(room => company(occasion, dance, room))
  expect present.sorted_by(guest => Int(guest)) == Guest.all
  expect Room.all.all(room => not company(occasion, dance, room).is_empty())
}

test "every guest has at least two chances to find something" {
  (occasion, guest) = (each(Occasion.all), each(Guest.all))
  expect Dance.all.count(dance => Room.all.any(room => finder(occasion, dance, room) == guest)) >= 2
}

test "the two people in the news are in the same room" {
  (occasion, dance) = (each(Occasion.all), each(Dance.all))
  match news_of(occasion, dance) {
    :no_news => return
    :introduced(a, b) | :quarrelled(a, b) | :seen_together(a, b) => {
      expect Room.all.any(
        room => company(occasion, dance, room).has(a) and company(occasion, dance, room).has(b)
      )
    }
  }
}

test "the ball opens with two quarrels and two rumours" {
  society = society_on_arrival()
  expect society.pairs(:quarrelled) == [(:doctor, :flint), (:admiral, :mrs_broadside)]
  expect society.pairs(:talked_of) == [(:dither, :miss_pounce), (:captain, :vapour)]
  expect society.pairs(:matched) == []
}

test "a guest's chances include the present dance, and no earlier one" {
  expect chances_to_find(:duchess, :assembly, :reel)
    == [(:reel, :card_room), (:quadrille, :orangery)]
  expect chances_to_find(:duchess, :assembly, :interval) == [(:quadrille, :orangery)]
}

test "the Masquerade's Minuet has the Assembly's places, and no news" {
  room = each(Room.all)
  expect company(:masquerade, :minuet, room) == company(:assembly, :minuet, room)
  expect news_of(:masquerade, :minuet) == :no_news
}

test "after the Minuet, the Masquerade's finders and news all differ from the Assembly's" {
  (dance, room) = (each(Dance.all[1..].list()), each(Room.all))
  expect finder(:masquerade, dance, room) != finder(:assembly, dance, room)
  expect Dance.all.all(other => news_of(:assembly, other) != news_of(:masquerade, dance))
}

test "the news introduces only strangers, four pairs of them at the Masquerade" {
  var society = society_on_arrival(), new_pairs = 0
  for occasion in Occasion.all {
    for dance in Dance.all {
      match news_of(occasion, dance) {
        :no_news => {}
        :introduced(a, b) => {
          expect society.terms(a, b) == :strangers
          society.introduce(a, b)
          if occasion == :masquerade { new_pairs += 1 }
        }
        :quarrelled(a, b) | :seen_together(a, b) => expect society.terms(a, b) != :strangers
      }
    }
  }

  expect new_pairs == 4
}

expect Dance.minuet.next() == :gavotte
expect Dance.boulanger.next() is none
