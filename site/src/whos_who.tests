// What the page says of each guest's rank, and of who can be matched.
import test_tabs { BrowserTab, css }
import ./steps { arrive, let_fall, open_at, play, progress_after, sit_out }

with test_tabs

fn attachment_of(tab: BrowserTab, name: Str) -> Text {
  tab.click("Look up {name}")
  tab.texts(css(".attachment"))[0]
}

test "each entry gives the guest's rank, and whether they can be matched" {
  tab = arrive()
  for (name, rank, attachment) in [
    ("the Duchess", "First", "Not to be matched."),
    ("Lord Dither", "Second", "Unattached, and talked of with Miss Pounce."),
    ("Lady Pounce", "Third", "Not to be matched."),
    ("the Admiral", "Fourth", "Not to be matched."),
    ("Mrs Broadside", "Fifth", "Not to be matched."),
    ("the Captain", "Sixth", "Unattached, and talked of with Mrs Vapour."),
    ("Miss Pounce", "Seventh", "Unattached, and talked of with Lord Dither."),
    ("Dr Bolus", "Eighth", "Unattached."),
    ("Mrs Vapour", "Ninth", "Unattached, and talked of with the Captain."),
    ("Mr Lamb", "Tenth", "Unattached."),
    ("Mr Gloam", "Eleventh", "Unattached."),
    ("Miss Flint", "Twelfth", "Unattached."),
    ("Miss Wren", "Thirteenth", "Unattached."),
    ("Mr Usher", "Fourteenth", "Not to be matched."),
  ] {
    expect attachment_of(tab, name) == attachment
    expect tab.texts(css(".rank")) == ["{rank} in precedence."]
  }
}

test "an entry tells of a match only once its scene is showing" {
  tab = arrive()
  let_fall(tab, "Handkerchief", "Pump Room")
  tab.click("Go on")
  expect tab.is_visible("Mrs Vapour hands the handkerchief to Dr Bolus")
  expect attachment_of(tab, "Mrs Vapour") == "Unattached, and talked of with the Captain."
  tab.click("Go on")
  expect attachment_of(tab, "Mrs Vapour") == "Matched with Dr Bolus."
  expect attachment_of(tab, "Dr Bolus") == "Matched with Mrs Vapour."
  expect attachment_of(tab, "the Captain") == "Unattached."
  tab.click("Undo")
  expect attachment_of(tab, "Mrs Vapour") == "Unattached, and talked of with the Captain."
}

test "an entry names both rumours, until the Waltz settles it" {
  tab = arrive()
  play(tab, "Handkerchief", "Ballroom")
  play(tab, "Book", "Orangery")
  sit_out(tab, 3)
  expect attachment_of(tab, "Miss Pounce")
    == "Unattached, and talked of with Lord Dither and Miss Flint."
  tab.click("Sit this one out")
  expect tab.has_text(css(".narration"), "The talk of Miss Pounce and Miss Flint has ended.")
  expect attachment_of(tab, "Miss Pounce") == "Matched with Lord Dither."
  expect attachment_of(tab, "Miss Flint") == "Unattached."
  expect attachment_of(tab, "the Captain") == "Unattached, and talked of with Mrs Vapour."
}

test "an entry can name three rumours" {
  tab = open_at(progress_after([
    :drop(:fan, :tea_room), :drop(:book, :ballroom), :drop(:fan, :ballroom),
  ]))
  expect attachment_of(tab, "the Captain")
    == "Unattached, and talked of with Lord Dither, Mrs Vapour and Miss Wren."
}
