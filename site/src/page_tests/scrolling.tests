// Where the page is scrolled to when a ball begins.
import test_tabs { BrowserTab, becomes_true, css, open_blank_tab }
import ../rules/evening { Move }
import ../rules/progress { Progress }
import ../rules/seasons { good_assembly, good_masquerade, masked_progress, progress_after }
import ./steps { resume, save_unheard }

with test_tabs

const phones: List<(Int, Int)> = [(390, 844), (360, 740)]

fn first_visit(size: (Int, Int)) -> BrowserTab {
  tab = open_blank_tab()
  tab.set_reduced_motion(true)
  tab.resize(size.0, size.1)
  tab.visit("/")
  tab
}

// How many pixels of the page are above the screen.
fn scrolled(tab: BrowserTab) -> F64 { 0.0 - tab.bounding_box(css("#top")).y }

test "on a phone, a new season opens at the top, and Stay leaves the paper where it was" {
  tab = first_visit(each(phones))
  expect scrolled(tab) == 0.0
  reel_sat_out = good_masquerade[..3] + [Move.sit_out] + good_masquerade[4..]
  resume(tab, masked_progress(good_assembly, :flint, reel_sat_out))
  tab.focus("A new season")
  at_the_foot = scrolled(tab)
  expect at_the_foot > 500.0
  tab.click("A new season")
  tab.click("Stay")
  expect scrolled(tab) == at_the_foot
  tab.click("A new season")
  tab.click("Call the carriage")
  expect scrolled(tab) == 0.0 and tab.is_visible("You do not know a soul")
}

// Takes up this game, and scrolls down to the notebook by moving the focus there.
fn go_to_foot(tab: BrowserTab, progress: Progress) {
  resume(tab, progress)
  for button in ["Rules", "Diary"] { tab.focus(button) }
  expect scrolled(tab) > 100.0
}

fn screens() -> List<(Int, Int)> { phones + [(320, 568), (844, 390)] }

fn masquerade_opening() -> Progress { masked_progress(good_assembly, :flint, [], unread: 99) }

test "each press that begins a ball opens it at the top" {
  set_time_limit(120s)
  tab = first_visit(each(screens()))
  expect scrolled(tab) == 0.0
  for (before, button) in [
    (progress_after(good_assembly[..2], unread: 1), "Start again"),
    (progress_after(good_assembly[..2]), "Start again"),
    (progress_after(good_assembly), "Start again"),
    (progress_after(good_assembly), "Confide in Miss Flint"),
    (masked_progress(good_assembly, :flint, good_masquerade), "A new season"),
  ] {
    go_to_foot(tab, before)
    tab.press_in(button, "enter")
    if tab.is_visible("Call the carriage") { tab.click("Call the carriage") }
    expect scrolled(tab) == 0.0 and tab.is_visible("Go on")
  }
}

test "a ball that another tab begins opens at the top, wherever this tab was" {
  set_time_limit(120s)
  tab = first_visit(each(screens()))
  for (before, opening) in [
    (progress_after(good_assembly[..2], unread: 1), Progress {}),
    (progress_after(good_assembly), Progress {}),
    (progress_after(good_assembly), masquerade_opening()),
    (masked_progress(good_assembly, :flint, good_masquerade), Progress {}),
    (masquerade_opening(), Progress {}),
    (Progress {}, masquerade_opening()),
    (masked_progress(good_assembly, :wren, [], unread: 99), masquerade_opening()),
  ] {
    go_to_foot(tab, before)
    resume(tab, opening)
    expect scrolled(tab) == 0.0
  }
}

test "a tab that slept through the beginning of the next ball joins it at the top" {
  tab = first_visit(each(phones))
  go_to_foot(tab, progress_after(good_assembly))
  save_unheard(tab, masked_progress(good_assembly, :flint, [:sit_out], unread: 1))
  tab.click("Confide in Miss Wren")
  expect scrolled(tab) == 0.0 and tab.is_visible("8.30: the Gavotte")
  go_to_foot(tab, masked_progress(good_assembly, :flint, good_masquerade))
  save_unheard(tab, Progress { scenes_read: 1 })
  tab.click("A new season")
  tab.click("Call the carriage")
  expect scrolled(tab) == 0.0 and tab.is_visible("8.00: the Minuet")
}

test "a tab that follows another to the other ball goes to the top, however far on that ball is" {
  tab = first_visit(each(phones))
  (paper, partway) =
    (progress_after(good_assembly), masked_progress(good_assembly, :flint, [:sit_out], unread: 1))
  for (before, after) in [(paper, partway), (partway, paper)] {
    go_to_foot(tab, before)
    resume(tab, after)
    expect scrolled(tab) == 0.0
  }
}

test "going on from the first scene leaves the page where you've put it" {
  tab = first_visit(phones[0])
  tab.scroll_by("Go on", 0.0, 200.0)
  expect becomes_true(2s, () => scrolled(tab) == 200.0)
  tab.click("Go on")
  expect scrolled(tab) == 200.0 and tab.is_visible("8.00: the Minuet")
}
