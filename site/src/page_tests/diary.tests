// What the diary keeps of the story.
import test_tabs { css }
import ./steps { arrive, let_fall, play, sit_out }

with test_tabs

test "the diary keeps the scenes that you skip, and none that are still to come" {
  tab = arrive()
  tab.click("Diary")
  let_fall(tab, "Book", "Ballroom")
  expect tab.count(css(".diary li")) == 3
  tab.click("Skip ahead")
  expect tab.texts(css(".diary b"))[2..] == [
    "Lady Pounce finds your book.",
    "Lady Pounce hands the book to Mr Usher.",
    "Mr Usher returns your book.",
    "8.30: the Gavotte.",
  ]
}

test "the diary keeps the talk that a match ended" {
  tab = arrive()
  tab.click("Diary")
  play(tab, "Handkerchief", "Pump Room")
  play(tab, "Fan", "Pump Room")
  expect tab.texts(css(".diary i")).filter(upshot => upshot.contains("The talk"))
    == ["Mrs Vapour and Dr Bolus are a match. The talk of the Captain and Mrs Vapour has ended."]
}

test "the diary tells which of two freed items goes first, and the match that follows" {
  tab = arrive()
  tab.click("Diary")
  play(tab, "Handkerchief", "Terrace")
  play(tab, "Book", "Terrace")
  sit_out(tab, 1)
  expect tab.texts(css(".diary b")).filter(heading => heading.contains("returns"))
    == ["Mr Usher returns your handkerchief.", "Mr Gloam returns your book."]
  expect tab.attribute(css(".tie:has(.terms-matched)"), "aria-label")
    == "Mrs Vapour and Mr Gloam: a match"
}
