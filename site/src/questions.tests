// The questions that come before a ball is cleared, when another tab is saving too.
import test_tabs { BrowserTab, css, open_tab }
import ./rules/seasons { good_assembly, good_masquerade }
import ./steps { confide_in, masked_progress, open_at, play, progress_after, saved_progress }

with test_tabs

fn is_asking(tab: BrowserTab) -> Bool { tab.is_visible("Call the carriage") }

fn present_dance(tab: BrowserTab) -> List<Text> { tab.texts(css("[aria-current=step] span")) }

test "a question about the Assembly doesn't follow you to the Masquerade" {
  tab = open_at(progress_after(good_assembly))
  tab.click("Start again")
  expect tab.is_visible("Start the evening again?")
  other = open_tab("/")
  confide_in(other, :flint)
  play(other, "Handkerchief", "Pump Room")
  play(other, "Fan", "Orangery")
  expect not is_asking(tab) and present_dance(tab) == ["Cotillion"]
  tab.click("Start again")
  expect tab.is_visible("Start the Masquerade again?")
  tab.click("Call the carriage")
  expect tab.is_visible("Your aunt replies: 6 of 6")
  expect saved_progress(tab) == progress_after(good_assembly)
}

test "an Undo in another tab closes either question at the last paper" {
  tab = open_at(masked_progress(good_assembly, :flint, good_masquerade))
  tab.click(each("A new season", "Start again"))
  expect is_asking(tab)
  other = open_tab("/")
  other.click("Undo")
  expect not is_asking(tab)
  expect present_dance(tab) == ["Boulanger"] and present_dance(other) == ["Boulanger"]
  expect saved_progress(tab) == masked_progress(good_assembly, :flint, good_masquerade[..7])
}
