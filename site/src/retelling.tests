// What the page says while a changed evening is told.
import test_tabs { BrowserTab, css }
import ./rules/evening { Move }
import ./rules/seasons { good_assembly }
import ./steps { let_fall, open_at, progress_after, reconsider }

with test_tabs

// Reads as far as the scene with this heading, and expects the entry to stay as it is until then.
fn expect_chances_until(tab: BrowserTab, heading: Str, chances: Str) {
  while not tab.is_visible(heading) {
    expect tab.texts(css(".chances")) == [chances]
    tab.click("Go on")
  }
}

test "Miss Wren's chances go one by one, as their dances are told" {
  tab = open_at(progress_after(good_assembly[..1] + [Move.sit_out] + good_assembly[2..]))
  reconsider(tab, "Gavotte")
  let_fall(tab, "Handkerchief", "Orangery")
  tab.click("Look up Miss Wren")
  expect_chances_until(
    tab,
    "Mrs Vapour finds your book",
    "Placed to find things in the Tea Room during the Cotillion; "
      + "in the Tea Room during the Interval; in the Orangery during the Waltz.",
  )
  expect_chances_until(
    tab,
    "Miss Wren finds your fan",
    "Placed to find things in the Tea Room during the Interval; in the Orangery during the Waltz.",
  )
  expect_chances_until(
    tab,
    "11.30: the Boulanger",
    "Placed to find things in the Orangery during the Waltz.",
  )
  none_left = "Will not be placed to find anything again tonight."
  expect_chances_until(tab, "The Much Ailing Intelligencer", none_left)
  expect tab.texts(css(".chances")) == [none_left]
}
