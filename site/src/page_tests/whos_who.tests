// What a guest's entry says: their rank, their attachments, their opinion and their chances.
import test_tabs { BrowserTab, css, open_tab }
import ../rules/evening { Move }
import ../rules/guests { Guest }
import ../rules/programme { Dance, Room }
import ../rules/seasons { progress_after }
import ../story/sketches { sketch }
import ./steps { arrive, let_fall, open_at, play, resume, shows_likeness, sit_out }

with test_tabs

fn attachment_of(tab: BrowserTab, name: Str) -> Text {
  tab.click("Look up {name}")
  tab.texts(css(".attachment"))[0]
}

test "each entry gives the guest's rank, and whether they can be matched" {
  tab = arrive()
  for (name, rank, attachment) in [
    ("the Duchess", "First", "Not to be matched."),
    ("Lord Dither", "Second", "Unattached, and talked of with Miss Pounce."),
    ("Lady Pounce", "Third", "Not to be matched."),
    ("the Admiral", "Fourth", "Not to be matched."),
    ("Mrs Broadside", "Fifth", "Not to be matched."),
    ("the Captain", "Sixth", "Unattached, and talked of with Mrs Vapour."),
    ("Miss Pounce", "Seventh", "Unattached, and talked of with Lord Dither."),
    ("Dr Bolus", "Eighth", "Unattached."),
    ("Mrs Vapour", "Ninth", "Unattached, and talked of with the Captain."),
    ("Mr Lamb", "Tenth", "Unattached."),
    ("Mr Gloam", "Eleventh", "Unattached."),
    ("Miss Flint", "Twelfth", "Unattached."),
    ("Miss Wren", "Thirteenth", "Unattached."),
    ("Mr Usher", "Fourteenth", "Not to be matched."),
  ] {
    expect attachment_of(tab, name) == attachment
    expect tab.texts(css(".rank")) == ["{rank} in precedence."]
  }
}

test "an entry tells of a match only once its scene is showing" {
  tab = arrive()
  let_fall(tab, "Handkerchief", "Pump Room")
  tab.click("Go on")
  expect tab.is_visible("Mrs Vapour hands the handkerchief to Dr Bolus")
  expect attachment_of(tab, "Mrs Vapour") == "Unattached, and talked of with the Captain."
  tab.click("Go on")
  expect attachment_of(tab, "Mrs Vapour") == "Matched with Dr Bolus."
  expect attachment_of(tab, "Dr Bolus") == "Matched with Mrs Vapour."
  expect attachment_of(tab, "the Captain") == "Unattached."
  tab.click("Undo")
  expect attachment_of(tab, "Mrs Vapour") == "Unattached, and talked of with the Captain."
}

test "an entry names both rumours, until the Waltz settles it" {
  tab = arrive()
  play(tab, "Handkerchief", "Ballroom")
  play(tab, "Book", "Orangery")
  sit_out(tab, 3)
  expect attachment_of(tab, "Miss Pounce")
    == "Unattached, and talked of with Lord Dither and Miss Flint."
  tab.click("Sit this one out")
  expect tab.has_text(css(".narration"), "The talk of Miss Pounce and Miss Flint has ended.")
  expect attachment_of(tab, "Miss Pounce") == "Matched with Lord Dither."
  expect attachment_of(tab, "Miss Flint") == "Unattached."
  expect attachment_of(tab, "the Captain") == "Unattached, and talked of with Mrs Vapour."
}

test "an entry can name three rumours" {
  tab = open_at(progress_after([
    :drop(:fan, :tea_room), :drop(:book, :ballroom), :drop(:fan, :ballroom),
  ]))
  expect attachment_of(tab, "the Captain")
    == "Unattached, and talked of with Lord Dither, Mrs Vapour and Miss Wren."
}

test "a guest's entry says what they think of you, and when they can be reached" {
  tab = arrive()
  tab.click("Look up the Duchess")
  expect tab.is_visible("A stranger, who has no opinion of you yet.")
  play(tab, "Book", "Tea Room")
  expect tab.is_visible("An acquaintance, who thinks you a reader, and therefore a radical.")
  expect tab.texts(css(".chances")) == [
    "Placed to find things in the Card Room during the Reel; in the Orangery during the Quadrille.",
  ]
  sit_out(tab, 2)
  play(tab, "Fan", "Card Room")
  expect tab.is_visible("A friend, who thinks you a person who might be noticed.")
  sit_out(tab, 2)
  expect tab.is_visible("Will not be placed to find anything again tonight.")
}

test "a guest's entry doesn't offer a dance that you've already used" {
  tab = arrive()
  tab.click("Look up the Duchess")
  sit_out(tab, 3)
  let_fall(tab, "Book", "Tea Room")
  expect tab.texts(css(".chances"))
    == ["Placed to find things in the Orangery during the Quadrille."]
}

test "nobody is placed to find anything the morning after" {
  tab = arrive()
  tab.click("Look up Mr Lamb")
  sit_out(tab, 7)
  expect tab.is_visible("Placed to find things in the Orangery during the Boulanger.")
  sit_out(tab, 1)
  expect tab.texts(css(".chances")) == ["Will not be placed to find anything again tonight."]
}

test "at every scene, an entry offers exactly the drops that you could still make" {
  set_time_limit(120s)

  // The handkerchief is freed as the Reel begins, so some scenes come before that dance's move.
  moves =
    [Move.drop(:handkerchief, :terrace), :sit_out] + List.filled(6, Move.drop(:book, :ballroom))
  made = each(0..=moves.size)
  tab = open_tab("/")
  resume(tab, progress_after(moves[..made], unread: 99))

  // One of these two had a chance in the dance that you've just used, and the other has one next.
  guest = programme.finder(:assembly, Dance.all[each(made - 1, made).clamp(0, 7)], :card_room)
  tab.click("Look up {guest.mention()}")
  loop {
    entry = tab.texts(css(".chances"))[0]
    for at, dance in Dance.all {
      for room in Room.all {
        expect entry.contains("{room.place} during the {dance.title}")
          == (at >= made and programme.finder(:assembly, dance, room) == guest)
      }
    }

    if not tab.is_visible("Go on") { break }
    tab.click("Go on")
  }
}

test "each portrait on the chart opens that guest's entry" {
  tab = arrive()
  key = each("enter", "space")
  for guest in Guest.all {
    tab.press_in("Look up {guest.mention()}", key)
    expect tab.texts(css(".entry h3")) == [guest.title] and tab.is_visible(sketch(guest))
    expect shows_likeness(tab, ".entry", guest)
  }
}
