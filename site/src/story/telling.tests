import ../rules/evening { Evening, Move }
import ../rules/ball { Event }
import ../rules/seasons { Season, all_sat_out, good_assembly, three_left_behind }
import ../rules/society { Terms }

fn passages(moves: [Move]) -> List<Passage> {
  scenes = Evening.after(moves).scenes
  List.filled_by(scenes.size, at => tell(scenes[..at + 1]))
}

fn upshots(moves: [Move]) -> List<Text> { passages(moves).map(passage => passage.upshot) }

// The upshot of the Waltz, if you make these moves and then sit still.
fn waltz_after(take moves: List<Move>) -> Text? {
  while moves.size < 6 { moves.push(:sit_out) }
  upshots(moves).last()
}

test "a journey is told from the finding to the introduction" {
  expect upshots([:drop(:book, :pump_room)])[2..] == [
    "Mrs Vapour thinks you thrillingly bad for the nerves.",
    "Dr Bolus thinks you apt to want a second opinion.",
    "Mrs Vapour and Dr Bolus are talked of. Once more, and it is a match.",
    "Mr Usher thinks you the sort who brings a book to a ball.",
    "You are introduced to Mrs Vapour.",
    "Miss Pounce and Miss Flint are now on speaking terms.",
  ]
}

test "nobody has the same scene, or the same introduction, twice" {
  told = passages([:drop(:book, :ballroom), :sit_out, :drop(:book, :card_room)])
  expect told.count(passage => passage.text == carriers.first_sight(:lady_pounce, :book)) == 1
  expect told.count(passage => passage.text == carriers.second_sight(:lady_pounce)) == 1
  expect told.count(passage => passage.upshot == "You know Lady Pounce already.") == 1
}

test "a quarrel says so when it ends a match" {
  told = upshots([:drop(:handkerchief, :pump_room), :drop(:fan, :pump_room)])
  expect told.has("Dr Bolus and Mrs Vapour are no longer speaking. The match is off.")
}

test "the news allows for a quarrel that you started first" {
  expect upshots([:drop(:fan, :tea_room), :sit_out]).last()
    == "Luckily, the Duchess and Lord Dither were not speaking anyway."
}

test "the Waltz is told as it turns out" {
  expect waltz_after([]) == "Lord Dither and Miss Pounce are a match."
  expect waltz_after([:drop(:book, :tea_room)])
    == "Lord Dither and Miss Pounce were a match already."
  expect waltz_after([:sit_out, :drop(:fan, :card_room)]) == "Thanks to you, nothing comes of it."
  expect waltz_after([:sit_out, :drop(:fan, :card_room), :sit_out, :drop(:book, :ballroom)])
    == "Lord Dither and Miss Pounce are talked of, but no more."
}

test "a match names each pair whose talk it ends" {
  expect upshots([:drop(:handkerchief, :pump_room)])[4]
    == "Mrs Vapour and Dr Bolus are a match. The talk of the Captain and Mrs Vapour has ended."
  expect upshots([:drop(:handkerchief, :ballroom), :drop(:handkerchief, :ballroom)]).has(
    "The Captain and Lord Dither are a match. The talk of Lord Dither and Miss Pounce has ended, "
      + "and so has that of the Captain and Mrs Vapour."
  )
  expect waltz_after([:drop(:handkerchief, :ballroom), :drop(:book, :orangery)])
    == "Lord Dither and Miss Pounce are a match. The talk of Miss Pounce and Miss Flint has ended."
}

test "a match that ends no other talk says nothing of it" {
  expect upshots([:drop(:book, :tea_room)])[5] == "Lord Dither and Miss Pounce are a match."
}

test "the bearer speaks, and the finder is presented" {
  text = passages([:drop(:book, :ballroom)])[4].text
  expect text.contains("says Mr Usher") and text.contains("Lady Pounce hopes")
}

test "a match is blamed on the right evidence" {
  expect passages([:drop(:handkerchief, :pump_room)])[4].text
    .starts_with("Mrs Vapour has given Dr Bolus a handkerchief")
  expect passages([:drop(:book, :tea_room)])[5].text.starts_with("That is the second time")
}

// The words that an upshot has to have, if it's to report this event truly.
fn gist(event: Event) -> Text? {
  match event {
    :found(item, carrier) | :passed(item, _, carrier) =>
      "{carrier.short_title} thinks you {opinion(carrier, item).words}."
    :kept(item, holder) => "Your {item.name} stays with {holder.mention()} "
    :talked_of(a, b) => "{a.short_title} and {b.mention()} are talked of."
    :matched(a, b) => "{a.short_title} and {b.mention()} are a match."
    :quarrelled(a, b) => "{a.short_title} and {b.mention()} are no longer speaking."
    :reconciled(a, b) => "{a.short_title} and {b.mention()} are speaking again."
    :arrived | :began(_) | :returned(_, _, _) | :departed => none
  }
}

test "every scene of any season is told truly" (season: Season) {
  for evening in season.both_balls() { expect_true_scenes(evening.scenes) }
}

fn expect_true_scenes(scenes: [Scene]) {
  is_masked = scenes[0].ball.occasion() == :masquerade
  var held = Set<(Guest, Item)>(), known = copy scenes[0].ball.society.acquaintances
  for at, scene in scenes {
    passage = tell(scenes[..at + 1])
    if gist(scene.event) is some(words) { expect passage.upshot.starts_with(words) }
    match scene.event {
      :found(item, carrier) | :passed(item, _, carrier) => {
        is_first_time = held.add((carrier, item))
        expect passage.text
          == if is_first_time and is_masked {
            maskers.masked_sight(carrier, item)
          } else if is_first_time {
            carriers.first_sight(carrier, item)
          } else {
            carriers.second_sight(carrier)
          }

        expect passage.tone == if opinion(carrier, item).is_warm { :warm } else { :cold }
      }
      :returned(_, bearer, finder) => {
        is_new = known.add(finder)
        expect passage.text.starts_with(voices.on_returning(bearer))
        greeting = if is_masked {
          voices.on_meeting_a_mask(finder)
        } else {
          voices.on_being_introduced(finder)
        }

        expect passage.text.ends_with(greeting) == is_new
        expect passage.upshot
          == if is_new {
            "You are introduced to {finder.mention()}."
          } else {
            "You know {finder.mention()} already."
          }
      }
      :kept(_, holder) => expect passage.text.ends_with(voices.on_being_stranded(holder))
      :quarrelled(offender, offended) => {
        were_matched = scenes[at - 1].ball.society.terms(offender, offended) == :matched
        expect passage.upshot.ends_with("The match is off.") == were_matched
        expect passage.text.contains(voices.fan_signal(offender))
      }
      else => {}
    }
  }
}

// The words that have to follow a pair's names, when their terms change like this.
table news_in_words(before: Terms, after: Terms) -> Str {
  :strangers  | :civil      => "are now on speaking terms"
  :quarrelled | :civil      => "are speaking again"
  _           | :quarrelled => "are no longer speaking"
  _           | :talked_of  => "are talked of"
  _           | :matched    => "are a match"
  _           | _           => "can't come to this"
}

test "how two guests stand changes only in a scene that says so" (season: Season) {
  for evening in season.both_balls() { expect_changes_told(evening.scenes) }
}

fn expect_changes_told(scenes: [Scene]) {
  for at in 1..scenes.size {
    upshot = tell(scenes[..at + 1]).upshot
    (_, gossip) = upshot.cut_text("The talk ")
    var talk_ended = 0
    for rank, a in Guest.all {
      for b in Guest.all[rank + 1..] {
        (were, are) = (scenes[at - 1].ball.society.terms(a, b), scenes[at].ball.society.terms(a, b))
        if were == are { continue }
        if (were, are) == (:talked_of, :civil) {
          expect gossip is some(words) and words.contains("of {a.mention()} and {b.mention()}")
          talk_ended += 1
        } else {
          expect [couple(a, b), couple(b, a)].any(
            names => upshot.starts_with("{names} {news_in_words(were, are)}")
          )
        }
      }
    }

    expect gossip.map(words => words.split_text("of ").list().size - 1)
      == if talk_ended > 0 { some(talk_ended) } else { none }
  }
}

test "the news of an evening that you leave alone" {
  expect upshots(List.filled(7, Move.sit_out))[2..] == [
    "Miss Pounce and Miss Flint are now on speaking terms.",
    "The Duchess and Lord Dither are no longer speaking.",
    "Mrs Vapour and Mr Gloam are now on speaking terms.",
    "Mr Lamb and Miss Wren are now on speaking terms.",
    "The Admiral and the Captain are no longer speaking.",
    "Lord Dither and Miss Pounce are a match.",
    "Mr Gloam and Miss Flint are now on speaking terms.",
  ]
}

fn masked_upshots(assembly: [Move], confidant: Guest, moves: [Move]) -> List<Text> {
  scenes = Evening.after(assembly).masquerade(confidant).attempting(moves).scenes
  List.filled_by(scenes.size, at => tell(scenes[..at + 1]).upshot)
}

test "the Masquerade opens by naming your confidant, and whoever still holds something" {
  expect masked_upshots(good_assembly, :flint, [])[0]
    == "Miss Flint is your confidant, and alone may address you."
  expect masked_upshots(three_left_behind, :admiral, [])[0]
    == "The Admiral is your confidant, and alone may address you. The Duchess still has your "
      + "handkerchief. Mrs Broadside still has your fan. Mr Lamb still has your book."
}

test "the news of a Masquerade that you leave alone" {
  expect masked_upshots(good_assembly, :flint, all_sat_out[..7])[1..] == [
    "",
    "Mrs Broadside and Mrs Vapour are now on speaking terms.",
    "The Admiral and Mr Lamb are now on speaking terms.",
    "Nothing comes of it, since Miss Flint is matched with Miss Pounce.",
    "The Duchess and Miss Pounce are now on speaking terms.",
    "Lord Dither and Miss Flint are now on speaking terms.",
    "Dr Bolus and Mrs Vapour are no longer speaking.",
    "Nothing comes of it, since the Captain and Miss Wren are not speaking.",
  ]
}

test "the Masquerade's news is told truly, however its pair stands" {
  dance = each(Dance.all[1..].list())
  (a, b) = match news_of(:masquerade, dance) {
    :quarrelled(a, b) | :seen_together(a, b) => (a, b)
    :no_news | :introduced(_, _) => return
  }

  var society = Society()
  for guest in [b, :dither] { society.introduce(a, guest) }
  society.introduce(b, :dither)
  (were, jilt) = (each(Terms.civil, :quarrelled, :talked_of, :matched), each(a, b, Guest.usher))
  match were {
    :quarrelled => society.quarrel(a, b)
    :talked_of | :matched => society.see_together(a, b, has_token: were == :matched)
    :strangers | :civil => {}
  }

  // One of them may have been matched with Lord Dither.
  society.see_together(jilt, :dither, has_token: true)
  is_taken = jilt != :usher and were != :matched
  before = society.masked(:usher)
  var after = copy before
  names = "{a.mention()} and {b.mention()}"
  expected = if news_of(:masquerade, dance) is :quarrelled(_, _) {
    after.quarrel(a, b)
    match were {
      :quarrelled => "Luckily, {names} were not speaking anyway."
      :matched => "{couple(a, b)} are no longer speaking. The match is off."
      else => "{couple(a, b)} are no longer speaking."
    }
  } else {
    after.see_together(a, b)
    match were {
      :quarrelled => "Nothing comes of it, since {names} are not speaking."
      :matched => "{couple(a, b)} were a match already."
      _ if is_taken => "Nothing comes of it, since {jilt.mention()} is matched with Lord Dither."
      :talked_of => "{couple(a, b)} are a match."
      else => "{couple(a, b)} are talked of, but no more."
    }
  }

  expect tell_news(dance, before, after).upshot == expected
}

test "a guest who held the same thing last week still has their new scene" {
  // Lady Pounce last held the handkerchief, and finds it again.
  scenes = Evening.after(good_assembly)
    .masquerade(:flint)
    .attempting([:drop(:handkerchief, :ballroom)]).scenes
  expect scenes[0].ball.last_held.get(:lady_pounce) == :handkerchief
  expect tell(scenes[..3]).text == maskers.masked_sight(:lady_pounce, :handkerchief)
}
