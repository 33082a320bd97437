// What the page says of each guest's rank, and of who can be matched.
import test_tabs { BrowserTab, css, role }
import ../rules/evening { Move }
import ../rules/guests { Guest }
import ./steps {
  arrive, let_fall, marked_unattached, open_at, play, progress_after, resume, sit_out,
}

with test_tabs

fn attachment_of(tab: BrowserTab, name: Str) -> Text {
  tab.click("Look up {name}")
  tab.texts(css(".attachment"))[0]
}

test "each entry gives the guest's rank, and whether they can be matched" {
  tab = arrive()
  for (name, rank, attachment) in [
    ("the Duchess", "First", "Not to be matched."),
    ("Lord Dither", "Second", "Unattached, and talked of with Miss Pounce."),
    ("Lady Pounce", "Third", "Not to be matched."),
    ("the Admiral", "Fourth", "Not to be matched."),
    ("Mrs Broadside", "Fifth", "Not to be matched."),
    ("the Captain", "Sixth", "Unattached, and talked of with Mrs Vapour."),
    ("Miss Pounce", "Seventh", "Unattached, and talked of with Lord Dither."),
    ("Dr Bolus", "Eighth", "Unattached."),
    ("Mrs Vapour", "Ninth", "Unattached, and talked of with the Captain."),
    ("Mr Lamb", "Tenth", "Unattached."),
    ("Mr Gloam", "Eleventh", "Unattached."),
    ("Miss Flint", "Twelfth", "Unattached."),
    ("Miss Wren", "Thirteenth", "Unattached."),
    ("Mr Usher", "Fourteenth", "Not to be matched."),
  ] {
    expect attachment_of(tab, name) == attachment
    expect tab.texts(css(".rank")) == ["{rank} in precedence."]
  }
}

test "an entry tells of a match only once its scene is showing" {
  tab = arrive()
  let_fall(tab, "Handkerchief", "Pump Room")
  tab.click("Go on")
  expect tab.is_visible("Mrs Vapour hands the handkerchief to Dr Bolus")
  expect attachment_of(tab, "Mrs Vapour") == "Unattached, and talked of with the Captain."
  tab.click("Go on")
  expect attachment_of(tab, "Mrs Vapour") == "Matched with Dr Bolus."
  expect attachment_of(tab, "Dr Bolus") == "Matched with Mrs Vapour."
  expect attachment_of(tab, "the Captain") == "Unattached."
  tab.click("Undo")
  expect attachment_of(tab, "Mrs Vapour") == "Unattached, and talked of with the Captain."
}

test "an entry names both rumours, until the Waltz settles it" {
  tab = arrive()
  play(tab, "Handkerchief", "Ballroom")
  play(tab, "Book", "Orangery")
  sit_out(tab, 3)
  expect attachment_of(tab, "Miss Pounce")
    == "Unattached, and talked of with Lord Dither and Miss Flint."
  tab.click("Sit this one out")
  expect tab.has_text(css(".narration"), "The talk of Miss Pounce and Miss Flint has ended.")
  expect attachment_of(tab, "Miss Pounce") == "Matched with Lord Dither."
  expect attachment_of(tab, "Miss Flint") == "Unattached."
  expect attachment_of(tab, "the Captain") == "Unattached, and talked of with Mrs Vapour."
}

test "an entry can name three rumours" {
  tab = open_at(progress_after([
    :drop(:fan, :tea_room), :drop(:book, :ballroom), :drop(:fan, :ballroom),
  ]))
  expect attachment_of(tab, "the Captain")
    == "Unattached, and talked of with Lord Dither, Mrs Vapour and Miss Wren."
}

const singles: List<Guest> = [
  :dither, :captain, :miss_pounce, :doctor, :vapour, :lamb, :gloam, :flint, :wren,
]

test "the chart's marks follow the scene that's showing" {
  tab = arrive()
  expect marked_unattached(tab) == singles
  let_fall(tab, "Handkerchief", "Pump Room")
  tab.click("Go on")
  expect marked_unattached(tab) == singles
  expect tab.is_visible(role(:img, "Captain Rakewell and Mrs Vapour: talked of"))
  tab.click("Go on")
  expect tab.has_text(css(".narration"), "The talk of the Captain and Mrs Vapour has ended.")
  expect marked_unattached(tab) == [:dither, :captain, :miss_pounce, :lamb, :gloam, :flint, :wren]
  expect tab.is_visible(role(:img, "Captain Rakewell and Mrs Vapour: speaking"))
  expect tab.is_visible(role(:img, "Lord Dither and Miss Pounce: talked of"))
  tab.click("Undo")
  expect marked_unattached(tab) == singles
  expect tab.is_visible(role(:img, "Captain Rakewell and Mrs Vapour: talked of"))
}

test "a broken match brings back the marks, and not the talk" {
  tab = open_at(progress_after([:drop(:handkerchief, :pump_room), :drop(:fan, :pump_room)]))
  expect marked_unattached(tab) == singles
  expect tab.is_visible(role(:img, "Captain Rakewell and Mrs Vapour: speaking"))
}

test "a portrait is described by its mark, for as long as it has one" {
  tab = arrive()
  mark = tab.attribute("Look up Mrs Vapour", "aria-describedby") else panic("no description")
  expect tab.name_of(css("#{mark}")) == "Mrs Vapour is unattached"
  play(tab, "Handkerchief", "Pump Room")
  expect tab.attribute("Look up Mrs Vapour", "aria-describedby") is none
}

test "each mark is on its guest's portrait, and on no other" {
  tab = arrive()
  portraits = tab.bounding_boxes(css(".sitter .frame"))
  for guest in singles {
    mark = tab.bounding_box(role(:img, "{guest.title} is unattached"))
    expect Guest.all.filter(other => portraits[Int(other)].overlaps(mark)) == [guest]
  }
}

test "no mark covers a name, a seal, a belonging or a heart, on a desktop or a phone" {
  set_time_limit(120s)

  // Each belonging goes through unattached hands, and leaves a seal there.
  moves: List<Move> = [
    :drop(:book, :tea_room), :drop(:fan, :orangery), :drop(:book, :tea_room),
    :drop(:book, :pump_room), :drop(:handkerchief, :tea_room),
  ]
  tab = arrive()
  tab.set_reduced_motion(true)
  tab.resize(each(320, 390, 1440), 900)
  for made in 1..=moves.size {
    resume(tab, progress_after(moves[..made], unread: 99))
    while tab.is_visible("Go on") {
      others = tab.bounding_boxes(css(".sitter text, .sitter .seal, .token, .tie path"))
      for mark in tab.bounding_boxes(css(".unattached")) {
        expect others.filter(other => other.overlaps(mark)) == []
      }

      tab.click("Go on")
    }
  }
}
