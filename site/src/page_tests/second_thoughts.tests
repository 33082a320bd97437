import test_tabs { BrowserTab, css, open_tab, role }
import ../rules/evening { Move }
import ../rules/progress { Progress }
import ../rules/seasons { all_sat_out, good_assembly }
import ./steps {
  arrive, buttons, let_fall, masked_progress, play, present_dance, progress_after, resume,
  save_unheard, saved_progress,
}

with test_tabs

test "a reload comes back to the same scene" {
  tab = arrive()
  let_fall(tab, "Fan", "Tea Room")
  tab.click("Go on")
  tab.reload()
  expect tab.is_visible("The Duchess hands the fan to Lord Dither")
}

test "undo takes back a match that you didn't intend" {
  tab = arrive()
  expect tab.is_disabled("Undo")
  play(tab, "Book", "Tea Room")
  expect tab.count(css(".tie .terms-matched")) == 1 and tab.count(css(".sitter .seal")) == 5
  tab.click("Terrace")
  tab.click("Undo")
  expect tab.count(css(".tie .terms-matched")) == 0 and tab.count(css(".sitter .seal")) == 0
  expect tab.is_disabled("Let it fall") and tab.is_disabled("Undo")
}

// Leaves the dialog or the earlier dance that a press has opened.
fn back_out(tab: BrowserTab) {
  tab.press("escape")
  if tab.is_visible("Leave it as it was") { tab.click("Leave it as it was") }
}

test "no one press, on any screen, loses more than your latest move" {
  set_time_limit(120s)
  (dances, unread) = each((3, 1), (3, 0), (8, 0))
  before = progress_after(List.filled(dances, Move.sit_out), unread: unread)
  tab = open_tab("/")
  resume(tab, before)
  for button in buttons(tab) {
    resume(tab, before)
    tab.click(button)
    expect saved_progress(tab) is some(after) and after.moves.size >= before.moves.size - 1
    back_out(tab)
  }
}

test "nor at the Masquerade" {
  set_time_limit(120s)
  (dances, unread) = each((0, 1), (3, 0), (8, 0))
  before = masked_progress(good_assembly, :flint, all_sat_out[..dances], unread: unread)
  tab = open_tab("/")
  resume(tab, before)
  for button in buttons(tab) {
    resume(tab, before)
    tab.click(button)
    after = saved_progress(tab) else panic("nothing is saved")
    expect after.moves == good_assembly
    expect dances == 0 or after.masquerade is some(kept) and kept.moves.size >= dances - 1
    back_out(tab)
  }
}

test "a move in another tab cancels the one that you were considering" {
  tab = arrive()
  tab.click("Ballroom")
  play(open_tab("/"), "Handkerchief", "Terrace")
  expect tab.is_visible("Still with Mr Gloam.") and tab.is_disabled("Let it fall")
}

test "a tab that slept through a move doesn't drop your item in another dance" {
  tab = arrive()
  tab.click("Ballroom")
  expect tab.is_visible("Lady Pounce would find it")
  elsewhere = progress_after([:sit_out])
  save_unheard(tab, elsewhere)
  tab.click("Let it fall")
  expect saved_progress(tab) == elsewhere
  expect present_dance(tab) == ["Gavotte"]
  expect tab.is_disabled("Let it fall")
}

test "a tab that slept through a move doesn't undo it unseen" {
  tab = arrive()
  play(tab, "Book", "Ballroom")
  elsewhere = progress_after([:drop(:book, :ballroom), :drop(:fan, :terrace)])
  save_unheard(tab, elsewhere)
  tab.click("Undo")
  expect saved_progress(tab) == elsewhere and tab.is_visible("Still with Mr Gloam.")
}

// A dialog needs Chromium, which is too slow for so many presses.
const dialog_openers: List<Text> = ["Rules", "Start again", "A new season"]

fn resume_with_a_plan(tab: BrowserTab, progress: Progress) {
  resume(tab, progress)
  if progress.phase() == :choosing { tab.click("Ballroom") }
}

test "no press changes an evening that the tab hasn't shown" {
  set_time_limit(120s)
  moves: List<Move> = [:drop(:book, :ballroom), :drop(:fan, :terrace)]
  (dances_sat_out, unread) = each((0, 2), (0, 0), (6, 0))
  shown = progress_after(moves + List.filled(dances_sat_out, Move.sit_out), unread: unread)
  elsewhere = each(
    progress_after(moves[..1]),
    progress_after(moves + [Move.sit_out]),
    progress_after(moves.reversed(), unread: unread),
    progress_after(shown.moves, unread: 1),
  )
  tab = open_tab("/")
  resume_with_a_plan(tab, shown)
  for button in buttons(tab) {
    if dialog_openers.any(name => button == css("button", text: name)) { continue }
    resume_with_a_plan(tab, shown)
    save_unheard(tab, elsewhere)
    tab.click(button)
    expect saved_progress(tab) == elsewhere
    back_out(tab)
  }
}

test "the evening goes on when it can't be saved, and is saved once it can be" {
  tab = arrive()
  play(tab, "Book", "Ballroom")
  tab.set_storage_full(true)
  play(tab, "Fan", "Terrace")
  play(tab, "Book", "Ballroom")
  tab.click("Undo")
  expect tab.is_visible("Still with Mr Gloam.") and tab.has_text(css("body"), "couldn't be saved")
  tab.set_storage_full(false)
  play(tab, "Book", "Tea Room")
  expect saved_progress(tab)
    == progress_after([:drop(:book, :ballroom), :drop(:fan, :terrace), :drop(:book, :tea_room)])
}

test "a save as the first version wrote it opens at the same scene" {
  tab = arrive()
  tab.store(:local, "evening", `{"moves":["sit_out",{"drop":["fan","ballroom"]}],"scenes_read":3}`)
  tab.reload()
  expect tab.is_visible("Captain Rakewell finds your fan")
}

// The handkerchief makes a match, and the fan breaks it off.
const broken_match = `{"drop":["handkerchief","pump_room"]},{"drop":["fan","pump_room"]}`

fn open_old_save(moves: Str, scenes_read: Int) -> BrowserTab {
  tab = arrive()
  tab.store(:local, "evening", `{"moves":[` + moves + `],"scenes_read":` + "{scenes_read}" + `}`)
  tab.reload()
  tab
}

test "a save from before a match ended the gossip is played by the new rule" {
  tab = open_old_save(broken_match + `,{"drop":["fan","tea_room"]}`, 20)
  expect present_dance(tab) == ["Reel"] and tab.is_visible("Let it fall")
  expect tab.is_visible(role(:img, "Captain Rakewell and Mrs Vapour: talked of"))
  tab.click("Undo")
  expect present_dance(tab) == ["Cotillion"]
  expect tab.is_visible(role(:img, "Captain Rakewell and Mrs Vapour: speaking"))
}

test "if the new rule gives that save one more scene, it opens one scene back with every move" {
  tab = open_old_save(
    broken_match + `,{"drop":["book","tea_room"]},{"drop":["book","pump_room"]}`,
    24,
  )
  expect tab.is_visible("10.00: the Interval")
  tab.click("Go on")
  expect tab.is_visible("Let it fall") and saved_progress(tab)?.moves.size == 4
}

test "a save that can't be read starts a new evening" {
  tab = arrive()
  tab.store(:local, "evening", `{"moves":["elope"]}`)
  tab.reload()
  expect tab.is_visible("You do not know a soul")
}

test "clicking about at random breaks nothing" {
  set_time_limit(120s)
  arrive().run_random_steps(150)
}

test "nor does it at the Masquerade" {
  set_time_limit(120s)
  tab = open_tab("/")
  resume(tab, masked_progress(good_assembly, :wren, all_sat_out[..5]))
  tab.run_random_steps(100)
}
