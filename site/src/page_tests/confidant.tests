// Choosing a confidant, and what the Masquerade takes over from the Assembly.
import test_tabs { BrowserTab, css }
import ../rules/guests { Guest }
import ../rules/seasons {
  all_sat_out, good_assembly, masked_progress, one_left_behind, progress_after, three_left_behind,
}
import ./steps {
  confidants, confide_in, entitled, let_fall, letter, open_at, play, present_dance, read_on,
  sit_out, standing_of,
}

with test_tabs

fn has_tie(tab: BrowserTab, label: Str) -> Bool {
  tab.count(css(".tie[aria-label='{label}']")) == 1
}

fn friends_in_whos_who(tab: BrowserTab) -> List<Guest> {
  var found = List<Guest>()
  for guest in Guest.all {
    if standing_of(tab, guest).starts_with("A friend") { found.push(guest) }
  }

  found
}

fn forecast(tab: BrowserTab, room: Str) -> Text {
  tab.click(room)
  tab.texts(css(".forecast .upshot"))[0]
}

test "the good Assembly offers seven confidants, and the town is as you left it" {
  tab = open_at(progress_after(good_assembly))
  expect tab.is_visible("Your aunt replies: 6 of 6")
  expect confidants(tab) == [
    "The Duchess", "The Admiral", "Mrs Vapour", "Mr Lamb", "Miss Flint", "Miss Wren", "Mr Usher",
  ]
  tab.click("Confide in Miss Flint")
  expect read_on(tab) == ["Miss Flint is your confidant, and alone may address you."]
  expect entitled(tab) == ["Miss Flint"]
  expect friends_in_whos_who(tab) == [:flint]
  expect tab.count(css(".tie .terms-matched")) == 3
    and tab.count(css(".tie .terms-quarrelled")) == 5
  for label in [
    "Captain Rakewell and Mrs Vapour: a match",
    "Miss Pounce and Miss Flint: a match",
    "Mr Lamb and Miss Wren: a match",
    "The Duchess of Quell and Lord Dither: not speaking",
    "The Duchess of Quell and Miss Wren: not speaking",
    "Admiral Broadside and Captain Rakewell: not speaking",
    "Captain Rakewell and Miss Wren: not speaking",
    "Dr Bolus and Miss Flint: not speaking",
  ] {
    expect has_tie(tab, label)
  }

  expect standing_of(tab, :lady_pounce) == "A stranger, who thinks you a scheming creature."
}

test "things come back by your confidant, and not by Mr Usher" {
  tab = open_at(masked_progress(good_assembly, :flint, []))
  expect forecast(tab, "Ballroom") == "Lady Pounce → Miss Pounce → Miss Flint → you"
  expect has_tie(tab, "Lady Pounce and Mr Usher: speaking")
  expect forecast(tab, "Pump Room") == "Mrs Vapour → Mr Gloam → Miss Flint → you"
  expect forecast(tab, "Tea Room") == "There is no way back yet. It would stay with the Duchess."
  let_fall(tab, "Handkerchief", "Ballroom")
  for _ in 0..3 { tab.click("Go on") }
  expect tab.is_visible("Miss Flint returns your handkerchief")
  expect tab.is_visible("You are introduced to Lady Pounce.")
}

test "a wallflower has only Mr Usher, who isn't yet a friend" {
  tab = open_at(progress_after(all_sat_out))
  expect confidants(tab) == ["Mr Usher"]
  confide_in(tab, :usher)
  expect standing_of(tab, :usher) == "An acquaintance, who has no opinion of you yet."
  expect friends_in_whos_who(tab) == []
  let_fall(tab, "Handkerchief", "Pump Room")
  expect read_on(tab)
    .has("Mrs Vapour and Dr Bolus are a match. The talk of the Captain and Mrs Vapour has ended.")
}

test "the Admiral keeps the handkerchief for a week, and returns it before the Gavotte" {
  tab = open_at(progress_after(one_left_behind))
  tab.click("Confide in Mr Usher")
  expect tab.has_text(css(".narration"), "The Admiral still has your handkerchief.")
  tab.click("Skip ahead")
  expect tab.is_disabled("Handkerchief") and tab.is_visible("Still with the Admiral.")
  tab.click("Diary")
  play(tab, "Book", "Card Room")
  expect tab.texts(css(".diary b"))[2..] == [
    "Admiral Broadside finds your book.",
    "The book does some good.",
    "The book does some good.",
    "The Admiral hands the book to the Captain.",
    "The Captain hands the book to Mrs Vapour.",
    "There can be only one explanation.",
    "Mrs Vapour hands the book to Dr Bolus.",
    "Dr Bolus hands the book to Mr Usher.",
    "Mr Usher returns your book.",
    "The Admiral returns your handkerchief.",
    "8.30: the Gavotte.",
  ]
  expect tab.texts(css(".diary i")).has("You are introduced to the Admiral.")
}

test "with all three things out, you're told that you have nothing to drop, and can sit out" {
  tab = open_at(progress_after(three_left_behind))
  expect confidants(tab) == ["The Admiral", "Mr Usher"]
  confide_in(tab, each(Guest.admiral, :usher))
  expect tab.texts(css(".belonging small"))
    == ["Still with the Duchess.", "Still with Mrs Broadside.", "Still with Mr Lamb."]
  expect tab.is_visible("You have nothing left to drop") and letter(tab).size == 6
  expect tab.is_disabled("Let it fall") and tab.is_focused("Sit this one out")
  sit_out(tab, 1)
  expect present_dance(tab) == ["Gavotte"]
}

test "the chart is in view while you choose a confidant, even in a short window" {
  tab = open_at(progress_after(good_assembly))
  tab.set_reduced_motion(true)
  tab.resize(1280, 640)
  tab.focus("Confide in Mr Usher")
  for box in [tab.bounding_box(css(".chart > svg")), tab.bounding_box("Confide in Mr Usher")] {
    expect box.y >= 0.0 and box.y + box.height <= 640.0
  }
}
