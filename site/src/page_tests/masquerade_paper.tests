// What the Masquerade's paper reports, and your aunt's reply in it.
import test_tabs { css }
import ../rules/commissions { assembly_letter }
import ../rules/evening { Evening, Move }
import ../rules/guests { Guest }
import ../rules/letters { letter_for }
import ../rules/opinions { friends }
import ../rules/seasons {
  Season, all_sat_out, good_assembly, masked_progress, one_left_behind, progress_after,
  three_left_behind,
}
import ../story/aunt
import ../story/names { couple }
import ./steps { ask_for_moves, confide_in, letter, obey, open_at, sit_out, start_again }

with test_tabs

test "the Masquerade's paper has its own title, lead and headings" {
  tab = open_at(masked_progress(all_sat_out, :usher, all_sat_out))
  expect tab.texts(css(".newspaper header > *")) == [
    "The Much Ailing Intelligencer",
    "Masquerade Extraordinary",
    "A lady in a gold mask, whose manner of losing things seemed familiar, had 0 accidents "
      + "at last night’s Masquerade, and obtained 0 introductions.",
  ]
  expect tab.texts(css(".matches > *"))
    == ["New matches", "None. The mothers of the town are to hold an inquiry."]
  expect tab.texts(css(".friends h3")) == ["Her friends"]
  expect tab.texts(css(".lasted b")) == ["Lord Dither and Miss Pounce"]
  expect tab.texts(css(".scores")) == ["The Assembly: 1 of 6. The Masquerade: 0 of 6."]
}

test "the Masquerade's paper tells new matches from those that lasted, and names those that are off" {
  // Miss Pounce is parted from Miss Flint, who is then matched with Mr Gloam.
  moves: List<Move> = [:sit_out, :drop(:fan, :ballroom), :drop(:handkerchief, :orangery)]
  tab = open_at(masked_progress(good_assembly, :flint, moves + all_sat_out))
  expect tab.has_text(
    css(".lead"),
    "had 2 accidents at last night’s Masquerade, and obtained 2 introductions.",
  )
  expect tab.texts(css(".matches b")) == ["Mr Gloam and Miss Flint"]
  expect tab.has_text(css(".matches"), "Miss Flint. He will not learn until after the wedding")
  expect tab.texts(css(".lasted b")) == ["The Captain and Mrs Vapour", "Mr Lamb and Miss Wren"]
  expect tab.has_text(css(".lasted"), "Miss Wren. They have been engaged for a week")
  expect tab.texts(css(".off p")) == ["Miss Pounce and Miss Flint. Presents will be returned."]
  expect tab.texts(css(".scores")) == ["The Assembly: 6 of 6. The Masquerade: 0 of 6."]
  expect tab.count(css(".invitation")) == 0
}

test "a match that's broken off and made again is a new one, and isn't off" {
  moves: List<Move> = [
    :sit_out, :sit_out, :drop(:fan, :terrace), :drop(:book, :orangery),
    :drop(:handkerchief, :ballroom),
  ]
  tab = open_at(masked_progress(good_assembly, :usher, moves + all_sat_out))
  expect tab.has_text(css(".matches"), "Mr Lamb and Miss Wren. Broken off, and made afresh")
  expect not tab.has_text(css(".lasted"), "Mr Lamb") and tab.count(css(".off")) == 0
}

fn names(pairs: [(Guest, Guest)]) -> List<Text> { pairs.map(((a, b)) => couple(a, b)) }

test "the Masquerade's paper, and the ticks on the letter, are true of any season" (
  season: Season,
) {
  set_time_limit(120s)
  progress = masked_progress(season.assembly_moves(), season.chosen(), season.masquerade_moves())
  (opening, ball) = (season.opening(), progress.evening().ball)
  (before, after) = (opening.ball.society.pairs(:matched), ball.society.pairs(:matched))
  tab = open_at(progress)
  lasted = tab.texts(css(".lasted b"))
  expect (tab.texts(css(".matches b")) + lasted).sorted() == names(after).sorted()
  expect lasted.all(pair => names(before).has(pair))
  off = names(before.filter(pair => not after.has(pair))).map(pair => "{pair}. ").join("")
  expect tab.texts(css(".off p")).join("").replace("Presents will be returned.", "") == off
  expect tab.texts(css(".friends b")) == friends(ball).map(friend => friend.title.text())
  expect tab.count(css(".lost p")) == ball.errands.size

  asked = letter_for(opening).commissions
  missed = asked.filter(it => not it.is_met(ball)).map(it => aunt.demand(it, opening.ball))
  expect tab.texts(css(".missed li")) == missed
  unticked = tab.texts(css(".checklist li:not(.met)"))
  expect unticked.size == missed.size
    and missed.all(words => unticked.any(it => it.starts_with(words)))
  first_score = assembly_letter.met(season.midnight().ball).size
  expect tab.texts(css(".scores"))
    == ["The Assembly: {first_score} of 6. The Masquerade: {6 - missed.size} of 6."]
}

test "your aunt's moves meet all six, after four very different Assemblies and with each confidant" {
  set_time_limit(120s)
  (assembly, score) =
    each((good_assembly, 6), (all_sat_out, 1), (one_left_behind, 0), (three_left_behind, 0))
  confidant = each(Evening.after(assembly).confidants())
  tab = open_at(progress_after(assembly))
  expect tab.is_visible("Your aunt replies: {score} of 6")
  confide_in(tab, confidant)
  asked = letter(tab)
  sit_out(tab, 8)
  expect letter(tab) == asked and tab.count(css(".moves")) == 0
  moves = ask_for_moves(tab)
  start_again(tab)
  confide_in(tab, confidant)
  expect letter(tab) == asked
  obey(tab, moves)
  expect tab.texts(css(".scores")) == ["The Assembly: {score} of 6. The Masquerade: 6 of 6."]
  expect tab.count(css(".checklist .met")) == 6
}
