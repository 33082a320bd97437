// What Undo takes back, and that no other single press loses more.
import test_tabs { css, open_tab, wait }
import ../rules/evening { Move }
import ../rules/seasons { all_sat_out, good_assembly, masked_progress, progress_after }
import ./steps {
  arrive, back_out, buttons, confide_in, entitled, open_at, play, resume, saved_progress, sit_out,
}

with test_tabs

test "undo takes back a match that you didn't intend" {
  tab = arrive()
  expect tab.is_disabled("Undo")
  play(tab, "Book", "Tea Room")
  expect tab.count(css(".tie .terms-matched")) == 1 and tab.count(css(".sitter .seal")) == 5
  tab.click("Terrace")
  tab.click("Undo")
  expect tab.count(css(".tie .terms-matched")) == 0 and tab.count(css(".sitter .seal")) == 0
  expect tab.is_disabled("Let it fall") and tab.is_disabled("Undo")
}

test "at the Masquerade, Undo takes back your move and then your confidant, so you can choose again" {
  tab = open_at(masked_progress(good_assembly, :flint, [:drop(:handkerchief, :ballroom)]))
  tab.click("Undo")
  expect entitled(tab) == ["Miss Flint"]
  tab.click("Undo")
  expect tab.is_visible("Your aunt replies: 6 of 6")
  confide_in(tab, :wren)
  expect entitled(tab) == ["Miss Wren"]
}

test "at the Assembly, no one press on any screen loses more than your latest move" {
  set_time_limit(120s)
  (dances, unread) = each((3, 1), (3, 0), (8, 0))
  before = progress_after(List.filled(dances, Move.sit_out), unread: unread)
  tab = open_tab("/")
  resume(tab, before)
  for button in buttons(tab) {
    resume(tab, before)
    tab.click(button)
    expect saved_progress(tab) is some(after) and after.moves.size >= before.moves.size - 1
    back_out(tab)
  }
}

test "at the Masquerade, no one press on any screen loses more than your latest move" {
  set_time_limit(120s)
  (dances, unread) = each((0, 1), (3, 0), (8, 0))
  before = masked_progress(good_assembly, :flint, all_sat_out[..dances], unread: unread)
  tab = open_tab("/")
  resume(tab, before)
  for button in buttons(tab) {
    resume(tab, before)
    tab.click(button)
    after = saved_progress(tab) else panic("nothing is saved")
    expect after.moves == good_assembly
    expect dances == 0 or after.masquerade is some(kept) and kept.moves.size >= dances - 1
    back_out(tab)
  }
}

test "one click too many on Go on doesn't erase the evening" {
  tab = arrive()
  play(tab, "Book", "Ballroom")
  sit_out(tab, 6)
  tab.click("Sit this one out")
  tab.point_at("Go on", 50.0, 5.0)
  for _ in 0..2 {
    // This is too slow for a double click, which Stet would ignore.
    wait(1s)
    tab.pointer_down()
    tab.pointer_up()
  }

  tab.reload()
  expect tab.is_visible("The Much Ailing Intelligencer")
}
