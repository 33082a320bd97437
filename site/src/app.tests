import test_tabs { BrowserTab, css, open_tab }
import ./page_tests/steps {
  arrive, ask_for_moves, entitled, let_fall, masked_progress, open_at, play, present_dance,
  progress_after, resume, sit_out,
}
import ./rules/evening { Move }
import ./rules/programme { Dance, Room }
import ./rules/seasons { all_sat_out, good_assembly }

with test_tabs

test "the chart shows the town as you find it" {
  tab = open_tab("/")
  expect tab.count(css(".sitter")) == 14 and tab.count(css(".tie")) == 14
  expect entitled(tab) == ["Mr Usher"]
  expect tab.count(css(".tie .terms-quarrelled")) == 2
  expect tab.count(css(".tie .terms-talked_of")) == 2
}

test "the story is told a scene at a time" {
  tab = open_tab("/")
  expect tab.is_visible("You do not know a soul")
  tab.click("Go on")
  expect tab.is_visible("8.00: the Minuet")
  tab.click("Go on")
  tab.click("Sit this one out")
  expect tab.texts(css(".narration .upshot"))
    == ["Miss Pounce and Miss Flint are now on speaking terms."]
  expect tab.count(css(".tie")) == 15
}

test "choosing a room names the finder and the chain" {
  tab = arrive()
  expect tab.is_disabled("Let it fall")
  tab.click("Card Room")
  expect tab.is_visible("Admiral Broadside would find it")
  expect tab.texts(css(".forecast .upshot"))
    == ["The Admiral → The Captain → Mrs Vapour → Dr Bolus → Mr Usher → you"]
}

test "the forecast allows for the quarrel that the book would mend" {
  tab = arrive()
  sit_out(tab, 1)
  tab.click("Tea Room")
  expect tab.is_visible("There is no way back yet. It would stay with Mrs Broadside.")
  tab.click("Book")
  expect tab.has_text(css(".forecast"), "Mrs Broadside → The Admiral → The Captain")
}

test "a room that's clicked during the story, or chosen last dance, isn't chosen now" {
  tab = arrive()
  let_fall(tab, "Book", "Ballroom")
  tab.press_in("Terrace", "enter")
  tab.click("Skip ahead")
  expect tab.is_disabled("Let it fall")
}

test "a stranded item can't be dropped until it has come back" {
  tab = arrive()
  play(tab, "Handkerchief", "Terrace")
  expect tab.is_disabled("Handkerchief") and tab.is_visible("Still with Mr Gloam.")
  expect tab.attribute("Fan", "aria-pressed") == "true"
  sit_out(tab, 2)
  expect not tab.is_disabled("Handkerchief")
}

test "with two items stranded, the third is the one that falls" {
  tab = arrive()
  play(tab, "Book", "Orangery")
  play(tab, "Fan", "Tea Room")
  expect tab.is_disabled("Book") and tab.is_disabled("Fan")
  expect tab.texts(css(".forecast h3")) == ["Where will you be careless?"]
  tab.click("Orangery")
  tab.click("Let it fall")
  expect tab.is_visible("Mrs Vapour finds your handkerchief")
}

test "a move can be made from the keyboard" {
  tab = open_tab("/")
  tab.press("enter")
  tab.press("enter")
  expect tab.is_focused("Handkerchief")
  tab.press_in("Pump Room", "space")
  tab.press_in("Let it fall", "enter")
  expect tab.is_visible("Mrs Vapour finds your handkerchief") and tab.is_focused("Go on")
}

test "the chart follows an item a hand at a time, and gives nothing away early" {
  tab = arrive()
  tab.click("Pump Room")
  expect tab.attribute(css(".route polyline"), "points") == "545,252 440,334 285,334"
  tab.click("Let it fall")
  expect tab.attribute(css(".route polyline"), "points") == "545,252"
  expect tab.attribute(css(".token"), "aria-label") == "Mrs Vapour has your handkerchief"
  tab.click("Go on")
  expect tab.attribute(css(".token"), "aria-label") == "Dr Bolus has your handkerchief"
  expect tab.texts(css(".person.lit")) == ["Dr Bolus", "Mrs Vapour"]
  expect tab.count(css(".tie .terms-matched")) == 0
  tab.click("Go on")
  expect tab.attribute(css(".tie:has(.terms-matched)"), "aria-label")
    == "Dr Bolus and Mrs Vapour: a match"
  tab.click("Go on")
  expect entitled(tab) == ["Mr Usher"]
  tab.click("Go on")
  expect entitled(tab) == ["Mrs Vapour", "Mr Usher"]
  expect tab.count(css(".token")) == 0 and tab.count(css(".prop.put-away")) == 3
}

test "the chart marks each carrier's opinion" {
  tab = arrive()
  play(tab, "Book", "Pump Room")
  expect tab.texts(css(".sitter:has(.warm)")) == ["Mrs Vapour"]
  expect tab.texts(css(".sitter:has(.cold)")) == ["Dr Bolus", "Mr Usher"]
}

test "the dance card keeps the time" {
  tab = arrive()
  sit_out(tab, 2)
  expect tab.texts(css(".dance-card .past span")) == ["Minuet", "Gavotte"]
  expect present_dance(tab) == ["Cotillion"]
}

test "a guest's entry says what they think of you, and when they can be reached" {
  tab = arrive()
  tab.click("Look up the Duchess")
  expect tab.is_visible("A stranger, who has no opinion of you yet.")
  play(tab, "Book", "Tea Room")
  expect tab.is_visible("An acquaintance, who thinks you a reader, and therefore a radical.")
  expect tab.texts(css(".chances")) == [
    "Placed to find things in the Card Room during the Reel; in the Orangery during the Quadrille.",
  ]
  sit_out(tab, 2)
  play(tab, "Fan", "Card Room")
  expect tab.is_visible("A friend, who thinks you a person who might be noticed.")
  sit_out(tab, 2)
  expect tab.is_visible("Will not be placed to find anything again tonight.")
}

test "a guest's entry doesn't offer a dance that you've already used" {
  tab = arrive()
  tab.click("Look up the Duchess")
  sit_out(tab, 3)
  let_fall(tab, "Book", "Tea Room")
  expect tab.texts(css(".chances"))
    == ["Placed to find things in the Orangery during the Quadrille."]
}

test "nobody is placed to find anything the morning after" {
  tab = arrive()
  tab.click("Look up Mr Lamb")
  sit_out(tab, 7)
  expect tab.is_visible("Placed to find things in the Orangery during the Boulanger.")
  sit_out(tab, 1)
  expect tab.texts(css(".chances")) == ["Will not be placed to find anything again tonight."]
}

test "at every scene, an entry offers exactly the drops that you could still make" {
  set_time_limit(120s)

  // The handkerchief is freed as the Reel begins, so some scenes come before that dance's move.
  moves =
    [Move.drop(:handkerchief, :terrace), :sit_out] + List.filled(6, Move.drop(:book, :ballroom))
  made = each(0..=moves.size)
  tab = open_tab("/")
  resume(tab, progress_after(moves[..made], unread: 99))

  // One of these two had a chance in the dance that you've just used, and the other has one next.
  guest = programme.finder(:assembly, Dance.all[each(made - 1, made).clamp(0, 7)], :card_room)
  tab.click("Look up {guest.mention()}")
  loop {
    entry = tab.texts(css(".chances"))[0]
    for at, dance in Dance.all {
      for room in Room.all {
        expect entry.contains("{room.place} during the {dance.title}")
          == (at >= made and programme.finder(:assembly, dance, room) == guest)
      }
    }

    if not tab.is_visible("Go on") { break }
    tab.click("Go on")
  }
}

test "the diary keeps the scenes that you skip, and none that are still to come" {
  tab = arrive()
  tab.click("Diary")
  let_fall(tab, "Book", "Ballroom")
  expect tab.count(css(".diary li")) == 3
  tab.click("Skip ahead")
  expect tab.texts(css(".diary b"))[2..] == [
    "Lady Pounce finds your book.",
    "Lady Pounce hands the book to Mr Usher.",
    "Mr Usher returns your book.",
    "8.30: the Gavotte.",
  ]
}

test "the diary keeps the talk that a match ended" {
  tab = arrive()
  tab.click("Diary")
  play(tab, "Handkerchief", "Pump Room")
  play(tab, "Fan", "Pump Room")
  expect tab.texts(css(".diary i")).filter(upshot => upshot.contains("The talk"))
    == ["Mrs Vapour and Dr Bolus are a match. The talk of the Captain and Mrs Vapour has ended."]
}

test "reading the rules doesn't disturb a move that's half made" {
  tab = arrive()
  tab.click("Terrace")
  tab.click("Rules")
  expect tab.count(css("dialog ol:not(.precedence) li")) == 9
  tab.click("Quite so")
  expect tab.count(css("dialog li")) == 0 and tab.is_visible("Mr Gloam would find it")
}

test "the page fits a phone from the first scene to the newspaper" {
  tab = open_tab("/")
  tab.resize(360, 740)
  expect not tab.overflows_horizontally(css("html"))
  tab.click("Skip ahead")
  tab.click("Tea Room")
  expect not tab.overflows_horizontally(css("html"))
  sit_out(tab, 8)
  expect not tab.overflows_horizontally(css("html"))
}

test "a double click drops one thing, and skips no scene" {
  tab = arrive()
  tab.click("Ballroom")

  // Asking for a box moves the test to a real browser, where the second click hits the new button.
  _ = tab.bounding_box("Let it fall")
  tab.double_click("Let it fall")
  expect tab.is_visible("Lady Pounce finds your handkerchief")
}

test "you walk to the room that you choose, and the item lands with its finder" {
  tab = arrive()
  tab.click("Fan")
  tab.click("Terrace")

  // The Terrace's door is at 728 across, and its floor at 456 down.
  expect tab.texts(css(`.person[style*="728px 456px"]`)) == ["You"]
  expect tab.texts(css(`.person.lit[style*="801px 456px"]`)) == ["Mr Gloam"]
  tab.click("Let it fall")
  expect tab.texts(css(`.person[style*="728px 456px"]`)) == ["You"]
  expect tab.count(css(`.prop:not(.put-away)[style*="775px 391px"]`)) == 1
}

test "the house follows an item, and the company moves only when the next dance is told" {
  tab = arrive()
  let_fall(tab, "Book", "Pump Room")

  // The first two places in the Pump Room are at 423 and 496 across, and its floor at 456 down.
  expect tab.texts(css(`.person[style*="423px 456px"]`)) == ["Mrs Vapour"]
  expect tab.count(css(`.prop:not(.put-away)[style*="397px 384px"]`)) == 1
  tab.click("Go on")
  expect tab.texts(css(`.person[style*="496px 456px"]`)) == ["Dr Bolus"]
  expect tab.count(css(`.prop:not(.put-away)[style*="522px 384px"]`)) == 1
  tab.click("Skip ahead")
  expect tab.texts(css(`.person[style*="423px 456px"]`)) == ["Dr Bolus"]
}

test "a tie is drawn between the two people whom it names" {
  tab = arrive()
  line = css(`.tie[aria-label="Dr Bolus and Miss Flint: not speaking"] line`)
  expect ["x1", "y1", "x2", "y2"].filter_map(name => tab.attribute(line, name)).join(" ")
    == "440 334 215 236"
  expect tab.attribute("Look up Dr Bolus", "transform") == "translate(440 334)"
  expect tab.attribute("Look up Miss Flint", "transform") == "translate(215 236)"
}

test "the page tells which of two freed items goes first, and the match that follows" {
  tab = arrive()
  tab.click("Diary")
  play(tab, "Handkerchief", "Terrace")
  play(tab, "Book", "Terrace")
  sit_out(tab, 1)
  expect tab.texts(css(".diary b")).filter(heading => heading.contains("returns"))
    == ["Mr Usher returns your handkerchief.", "Mr Gloam returns your book."]
  expect tab.attribute(css(".tie:has(.terms-matched)"), "aria-label")
    == "Mrs Vapour and Mr Gloam: a match"
}

test "clicking about at random breaks nothing at the Assembly" {
  set_time_limit(120s)
  arrive().run_random_steps(150)
}

test "clicking about at random breaks nothing at the Masquerade" {
  set_time_limit(120s)
  tab = open_tab("/")
  resume(tab, masked_progress(good_assembly, :wren, all_sat_out[..5]))
  tab.run_random_steps(100)
}

fn expect_to_fit(tab: BrowserTab, selector: Str) {
  expect not tab.overflows_horizontally(css("html"))
  boxes = tab.bounding_boxes(css(selector))
  expect not boxes.is_empty() and boxes.all(box => box.x >= 0.0 and box.x + box.width <= 390.0)
}

test "the page fits a phone from the invitation to the Masquerade's paper" {
  tab = open_at(progress_after(good_assembly))
  tab.set_reduced_motion(true)
  tab.resize(390, 800)
  expect_to_fit(tab, ".confidants button")
  tab.click("Confide in Miss Flint")
  expect tab.bounding_box(css(".narration")).y > 0.0
  tab.click("Skip ahead")
  expect_to_fit(tab, ".checklist li")
  sit_out(tab, 8)
  _ = ask_for_moves(tab)
  expect_to_fit(tab, ".moves li")
  expect_to_fit(tab, ".newspaper p")
}
