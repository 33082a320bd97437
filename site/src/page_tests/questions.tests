// The questions that come before a ball is cleared, when another tab is saving too.
import test_tabs { BrowserTab, open_tab }
import ../rules/progress { Progress }
import ../rules/seasons { all_sat_out, good_assembly, good_masquerade }
import ./steps { confide_in, masked_progress, open_at, play, present_dance, progress_after, resume, save_unheard, saved_progress }

with test_tabs

fn is_asking(tab: BrowserTab) -> Bool { tab.is_visible("Call the carriage") }

test "a question about the Assembly doesn't follow you to the Masquerade" {
  tab = open_at(progress_after(good_assembly))
  tab.click("Start again")
  expect tab.is_visible("Start the evening again?")
  other = open_tab("/")
  confide_in(other, :flint)
  play(other, "Handkerchief", "Pump Room")
  play(other, "Fan", "Orangery")
  expect not is_asking(tab) and present_dance(tab) == ["Cotillion"]
  tab.click("Start again")
  expect tab.is_visible("Start the Masquerade again?")
  tab.click("Call the carriage")
  expect tab.is_visible("Your aunt replies: 6 of 6")
  expect saved_progress(tab) == progress_after(good_assembly)
}

test "an Undo in another tab closes either question at the last paper" {
  tab = open_at(masked_progress(good_assembly, :flint, good_masquerade))
  tab.click(each("A new season", "Start again"))
  expect is_asking(tab)
  other = open_tab("/")
  other.click("Undo")
  expect not is_asking(tab)
  expect present_dance(tab) == ["Boulanger"] and present_dance(other) == ["Boulanger"]
  expect saved_progress(tab) == masked_progress(good_assembly, :flint, good_masquerade[..7])
}

// A game, a button that asks about it, and what a yes leaves of it.
data Question { game: Progress, button: Text, cleared: Progress }

fn every_question() -> List<Question> {
  paper = progress_after(good_assembly)
  last_paper = masked_progress(good_assembly, :flint, good_masquerade)
  [
    Question { game: paper, button: "Start again", cleared: Progress {} },
    Question { game: last_paper, button: "Start again", cleared: paper },
    Question { game: last_paper, button: "A new season", cleared: Progress {} },
  ]
}

// Another tab may have gone back, gone on, started again, or only lost its place in the story.
fn other_games(game: Progress) -> List<Progress> {
  var undone = copy game
  undone.undo()
  [
    undone,
    Progress { ..game, scenes_read: game.scenes_read - 1 },
    Progress {},
    progress_after(all_sat_out),
    masked_progress(good_assembly, :wren, all_sat_out),
  ]
}

test "any save in another tab closes any question, and you can ask again" {
  set_time_limit(120s)
  question = each(every_question())
  (tab, afresh) = (open_tab("/"), open_tab("/", browser: "another"))
  for elsewhere in other_games(question.game) {
    resume(tab, question.game)
    tab.click(question.button)
    expect is_asking(tab)
    resume(tab, elsewhere)
    resume(afresh, elsewhere)
    expect not is_asking(tab) and saved_progress(tab) == elsewhere
    expect tab.screen() == afresh.screen()
    resume(tab, question.game)
    expect not is_asking(tab)
  }

  tab.click(question.button)
  tab.click("Call the carriage")
  expect saved_progress(tab) == question.cleared
}

test "if the tab misses that save, a yes to any question only brings it up to date" {
  set_time_limit(120s)
  question = each(every_question())
  (tab, afresh) = (open_tab("/"), open_tab("/", browser: "another"))
  for elsewhere in other_games(question.game) {
    resume(tab, question.game)
    tab.click(question.button)
    save_unheard(tab, elsewhere)
    tab.click("Call the carriage")
    resume(afresh, elsewhere)
    expect saved_progress(tab) == elsewhere and tab.screen() == afresh.screen()
  }
}
