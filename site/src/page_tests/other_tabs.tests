// Two tabs that share a season, and a tab that has slept through the other's saves. What becomes of
// an open question is in questions.tests.
import test_tabs { BrowserTab, css, open_tab }
import ../rules/evening { Move }
import ../rules/progress { Progress }
import ../rules/seasons { good_assembly, masked_progress, progress_after }
import ./steps {
  arrive, back_out, buttons, confide_in, entitled, letter, open_at, play, present_dance, resume,
  save_unheard, saved_progress,
}

with test_tabs

test "two tabs share the season, and the letter" {
  tab = open_at(progress_after(good_assembly))
  other = open_tab("/")
  confide_in(other, :flint)
  expect entitled(tab) == ["Miss Flint"] and letter(tab) == letter(other)
  tab.click("Undo")
  confide_in(other, :wren)
  expect entitled(tab) == ["Miss Wren"] and letter(tab) == letter(other)
}

test "a move in another tab cancels the one that you were considering" {
  tab = arrive()
  tab.click("Ballroom")
  play(open_tab("/"), "Handkerchief", "Terrace")
  expect tab.is_visible("Still with Mr Gloam.") and tab.is_disabled("Let it fall")
}

test "a tab that slept through a move doesn't drop your item in another dance" {
  tab = arrive()
  tab.click("Ballroom")
  expect tab.is_visible("Lady Pounce would find it")
  elsewhere = progress_after([:sit_out])
  save_unheard(tab, elsewhere)
  tab.click("Let it fall")
  expect saved_progress(tab) == elsewhere
  expect present_dance(tab) == ["Gavotte"]
  expect tab.is_disabled("Let it fall")
}

test "a tab that slept through a move doesn't undo it unseen" {
  tab = arrive()
  play(tab, "Book", "Ballroom")
  elsewhere = progress_after([:drop(:book, :ballroom), :drop(:fan, :terrace)])
  save_unheard(tab, elsewhere)
  tab.click("Undo")
  expect saved_progress(tab) == elsewhere and tab.is_visible("Still with Mr Gloam.")
}

test "a tab that slept through your choice of confidant doesn't choose another" {
  tab = open_tab("/")
  resume(tab, progress_after(good_assembly))
  elsewhere = masked_progress(good_assembly, :flint, [:sit_out])
  save_unheard(tab, elsewhere)
  tab.click("Confide in Miss Wren")
  expect saved_progress(tab) == elsewhere
}

// A dialog needs Chromium, which is too slow for so many presses.
const dialog_openers: List<Text> = ["Rules", "Start again", "A new season"]

fn resume_with_a_plan(tab: BrowserTab, progress: Progress) {
  resume(tab, progress)
  if progress.phase() == :choosing { tab.click("Ballroom") }
}

test "no press changes an evening that the tab hasn't shown" {
  set_time_limit(120s)
  moves: List<Move> = [:drop(:book, :ballroom), :drop(:fan, :terrace)]
  (dances_sat_out, unread) = each((0, 2), (0, 0), (6, 0))
  shown = progress_after(moves + List.filled(dances_sat_out, Move.sit_out), unread: unread)
  elsewhere = each(
    progress_after(moves[..1]),
    progress_after(moves + [Move.sit_out]),
    progress_after(moves.reversed(), unread: unread),
    progress_after(shown.moves, unread: 1),
  )
  tab = open_tab("/")
  resume_with_a_plan(tab, shown)
  for button in buttons(tab) {
    if dialog_openers.any(name => button == css("button", text: name)) { continue }
    resume_with_a_plan(tab, shown)
    save_unheard(tab, elsewhere)
    tab.click(button)
    expect saved_progress(tab) == elsewhere
    back_out(tab)
  }
}
