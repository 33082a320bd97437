// Your aunt's letter, as the notebook shows it. Which commissions she asks for is held fixed in
// rules/saved_games.tests.
import test_tabs { css }
import ../rules/evening { Evening, Move }
import ../rules/guests { Guest }
import ../rules/letters { letter_for }
import ../rules/seasons { all_sat_out, good_assembly, progress_after }
import ../story/aunt
import ./steps { arrive, confide_in, let_fall, letter, open_at, play }

with test_tabs

test "your aunt's letter is ticked as things stand" {
  tab = arrive()
  play(tab, "Book", "Card Room")
  play(tab, "Fan", "Terrace")
  play(tab, "Handkerchief", "Card Room")

  // You've met the Admiral, Lady Pounce and Mr Gloam, and only the Admiral likes you.
  expect tab.texts(css(".checklist i")) == ["(You have 1.)"]
  expect tab.texts(css(".checklist .met")) == [
    "Get the Broadsides speaking again.",
    "Keep my godson Dither single. Lady Pounce will strike at the Waltz.",
    "Bring all three things home. They are mine.",
  ]
}

test "your aunt's letter doesn't run ahead of the story" {
  tab = arrive()
  let_fall(tab, "Book", "Card Room")
  expect not tab.texts(css(".checklist .met")).has("Get the Broadsides speaking again.")
  tab.click("Go on")
  expect tab.texts(css(".checklist .met")).has("Get the Broadsides speaking again.")
}

test "your aunt's ticks are read out as they're drawn" {
  tab = arrive()
  expect tab.count(css(`.checklist .met [aria-label="Done"]`)) == 2
  expect tab.count(css(`.checklist li:not(.met) [aria-label="Not done"]`)) == 4
}

test "the Masquerade's letter is put before you, even if you were looking someone up" {
  tab = open_at(progress_after(good_assembly))
  tab.click("Look up Miss Flint")
  tab.click("Confide in Miss Flint")
  expect letter(tab)[0] == "Get Dr Bolus and Miss Flint speaking again. I need them both for whist."
}

test "the letter that's shown is the one that your confidant brings" {
  confidant = each(Guest.flint, :vapour)
  opening = Evening.after(good_assembly).masquerade(confidant)
  asked = letter_for(opening).commissions
  tab = open_at(progress_after(good_assembly))
  tab.click("Confide in {confidant.mention()}")
  expect letter(tab) == List.filled_by(6, place => aunt.request(asked[place], place, opening.ball))
}

test "the Duchess and Miss Wren's match are asked for in other words at the Masquerade" {
  tab = open_at(progress_after([Move.drop(:handkerchief, :pump_room)] + all_sat_out[1..]))
  expect letter(tab)[1] == "Let one of them be the Duchess."
  expect letter(tab)[3] == "See that poor Miss Wren has her curate."
  confide_in(tab, :vapour)
  expect letter(tab)[0] == "Make a friend of the Duchess. I want her pew."
  expect letter(tab)[2] == "Make a match of Mr Lamb and Miss Wren. I have five guineas on it."
}

test "the Broadsides' truce is asked for in other words at the Masquerade" {
  tab = open_at(progress_after([Move.drop(:book, :ballroom)] + all_sat_out[1..]))
  expect letter(tab)[2] == "Get the Broadsides speaking again."
  confide_in(tab, :lady_pounce)
  expect letter(tab)[1]
    == "Get the Admiral and Mrs Broadside speaking again. I am tired of hearing both sides."
}
