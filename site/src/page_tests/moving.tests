// Choosing a move, and reading what comes of it.
import test_tabs { css, open_tab }
import ../rules/programme { Room }
import ../story/sketches { sketch }
import ./steps { arrive, let_fall, play, present_dance, shows_likeness, sit_out }

with test_tabs

test "the story is told a scene at a time" {
  tab = open_tab("/")
  expect tab.is_visible("You do not know a soul")
  tab.click("Go on")
  expect tab.is_visible("8.00: the Minuet")
  tab.click("Go on")
  tab.click("Sit this one out")
  expect tab.texts(css(".narration .upshot"))
    == ["Miss Pounce and Miss Flint are now on speaking terms."]
  expect tab.count(css(".tie")) == 15
}

test "each belonging says what it does" {
  expect arrive().texts(css(".belonging small")) == [
    "Matches any unattached pair who pass it.",
    "Its finder offends whoever takes it next.",
    "Its finder makes up every quarrel.",
  ]
}

test "choosing a room names the finder and the chain" {
  tab = arrive()
  expect tab.is_disabled("Let it fall")
  tab.click("Card Room")
  expect tab.is_visible("Admiral Broadside would find it")
  expect tab.texts(css(".forecast .upshot"))
    == ["The Admiral → The Captain → Mrs Vapour → Dr Bolus → Mr Usher → you"]
}

test "the room that you choose is marked, and its finder is described" {
  tab = arrive()
  for room in Room.all {
    tab.click(room.title)
    finder = programme.finder(:assembly, :minuet, room)
    expect tab.attribute(css(".room[aria-pressed=true]"), "aria-label") == room.title
    expect tab.texts(css(".forecast .sketch")) == [sketch(finder)]
    expect shows_likeness(tab, ".forecast", finder)
  }
}

test "the forecast allows for the quarrel that the book would mend" {
  tab = arrive()
  sit_out(tab, 1)
  tab.click("Tea Room")
  expect tab.is_visible("There is no way back yet. It would stay with Mrs Broadside.")
  tab.click("Book")
  expect tab.has_text(css(".forecast"), "Mrs Broadside → The Admiral → The Captain")
}

test "a room that's clicked during the story, or chosen last dance, isn't chosen now" {
  tab = arrive()
  let_fall(tab, "Book", "Ballroom")
  tab.press_in("Terrace", "enter")
  tab.click("Skip ahead")
  expect tab.is_disabled("Let it fall")
}

test "a stranded item can't be dropped until it has come back" {
  tab = arrive()
  play(tab, "Handkerchief", "Terrace")
  expect tab.is_disabled("Handkerchief") and tab.is_visible("Still with Mr Gloam.")
  expect tab.attribute("Fan", "aria-pressed") == "true"
  sit_out(tab, 2)
  expect not tab.is_disabled("Handkerchief")
}

test "with two items stranded, the third is the one that falls" {
  tab = arrive()
  play(tab, "Book", "Orangery")
  play(tab, "Fan", "Tea Room")
  expect tab.is_disabled("Book") and tab.is_disabled("Fan")
  expect tab.texts(css(".forecast h3")) == ["Where will you be careless?"]
  tab.click("Orangery")
  tab.click("Let it fall")
  expect tab.is_visible("Mrs Vapour finds your handkerchief")
}

test "a move can be made from the keyboard" {
  tab = open_tab("/")
  tab.press("enter")
  tab.press("enter")
  expect tab.is_focused("Handkerchief")
  tab.press_in("Pump Room", "space")
  tab.press_in("Let it fall", "enter")
  expect tab.is_visible("Mrs Vapour finds your handkerchief") and tab.is_focused("Go on")
}

test "a double click drops one thing, and skips no scene" {
  tab = arrive()
  tab.click("Ballroom")

  // Asking for a box moves the test to a real browser, where the second click hits the new button.
  _ = tab.bounding_box("Let it fall")
  tab.double_click("Let it fall")
  expect tab.is_visible("Lady Pounce finds your handkerchief")
}

test "the dance card keeps the time" {
  tab = arrive()
  sit_out(tab, 2)
  expect tab.texts(css(".dance-card .past span")) == ["Minuet", "Gavotte"]
  expect present_dance(tab) == ["Cotillion"]
}
