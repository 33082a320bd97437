// Where the page is scrolled to when a ball begins.
import test_tabs { BrowserTab, css, open_blank_tab }
import ./rules/evening { Move }
import ./rules/seasons { good_assembly, good_masquerade }
import ./steps { masked_progress, resume }

with test_tabs

const phones: List<(Int, Int)> = [(390, 844), (360, 740)]

fn first_visit(size: (Int, Int)) -> BrowserTab {
  tab = open_blank_tab()
  tab.set_reduced_motion(true)
  tab.resize(size.0, size.1)
  tab.visit("/")
  tab
}

// How many pixels of the page are above the screen.
fn scrolled(tab: BrowserTab) -> F64 { 0.0 - tab.bounding_box(css("#top")).y }

test "on a phone, a new season opens at the top, and Stay leaves the paper where it was" {
  tab = first_visit(each(phones))
  expect scrolled(tab) == 0.0
  reel_sat_out = good_masquerade[..3] + [Move.sit_out] + good_masquerade[4..]
  resume(tab, masked_progress(good_assembly, :flint, reel_sat_out))
  tab.focus("A new season")
  at_the_foot = scrolled(tab)
  expect at_the_foot > 500.0
  tab.click("A new season")
  tab.click("Stay")
  expect scrolled(tab) == at_the_foot
  tab.click("A new season")
  tab.click("Call the carriage")
  expect scrolled(tab) == 0.0 and tab.is_visible("You do not know a soul")
}
