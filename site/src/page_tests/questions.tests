// The questions that "Start again" and "A new season" ask before they clear a ball.
import test_tabs { BrowserTab, open_tab }
import ../rules/progress { Progress }
import ../rules/seasons {
  all_sat_out, good_assembly, good_masquerade, masked_progress, progress_after,
}
import ./steps {
  arrive, confide_in, entitled, open_at, play, present_dance, resume, save_unheard, saved_progress,
  start_again,
}

with test_tabs

fn is_asking(tab: BrowserTab) -> Bool { tab.is_visible("Call the carriage") }

// A game, a button that asks about it, and what a yes leaves of it.
data Question { game: Progress, button: Text, cleared: Progress }

fn every_question() -> List<Question> {
  paper = progress_after(good_assembly)
  last_paper = masked_progress(good_assembly, :flint, good_masquerade)
  [
    Question { game: paper, button: "Start again", cleared: Progress {} },
    Question { game: last_paper, button: "Start again", cleared: paper },
    Question { game: last_paper, button: "A new season", cleared: Progress {} },
  ]
}

test "each question says what a yes would clear" {
  words = [
    ("Start the evening again?", "Everyone will forget that they ever met you."),
    (
      "Start the Masquerade again?",
      "You will go back to the Assembly’s paper, and choose a confidant afresh.",
    ),
    ("Begin a new season?", "Both the Assembly and the Masquerade will be forgotten."),
  ]
  tab = open_tab("/")
  for at, question in every_question() {
    resume(tab, question.game)
    tab.click(question.button)
    expect tab.is_visible(words[at].0) and tab.is_visible(words[at].1)
    tab.click("Stay")
  }
}

fn questions_partway() -> List<Question> {
  [
    Question {
      game: progress_after([:drop(:book, :ballroom)]),
      button: "Start again",
      cleared: Progress {},
    },
    Question {
      game: masked_progress(good_assembly, :wren, [:drop(:fan, :orangery)]),
      button: "Start again",
      cleared: progress_after(good_assembly),
    },
  ]
}

test "at any question, Stay changes nothing, and a yes clears just what you were asked about" {
  question = each(every_question() + questions_partway())
  tab = open_at(question.game)
  before = (tab.screen(), entitled(tab))
  tab.click(question.button)
  tab.click("Stay")
  expect (tab.screen(), entitled(tab)) == before and saved_progress(tab) == question.game
  tab.click(question.button)
  tab.click("Call the carriage")
  expect saved_progress(tab) == question.cleared
  if question.cleared == Progress {} {
    expect tab.is_visible("You do not know a soul") and entitled(tab) == ["Mr Usher"]
  } else {
    expect tab.is_visible("Your aunt replies: 6 of 6")
  }
}

test "starting again forgets the room that you had chosen" {
  tab = arrive()
  play(tab, "Book", "Ballroom")
  tab.click("Terrace")
  expect not tab.is_disabled("Let it fall")
  start_again(tab)
  tab.click("Skip ahead")
  expect tab.is_disabled("Let it fall")
}

test "a question about the Assembly doesn't follow you to the Masquerade" {
  tab = open_at(progress_after(good_assembly))
  tab.click("Start again")
  expect tab.is_visible("Start the evening again?")
  other = open_tab("/")
  confide_in(other, :flint)
  play(other, "Handkerchief", "Pump Room")
  play(other, "Fan", "Orangery")
  expect not is_asking(tab) and present_dance(tab) == ["Cotillion"]
  tab.click("Start again")
  expect tab.is_visible("Start the Masquerade again?")
  tab.click("Call the carriage")
  expect tab.is_visible("Your aunt replies: 6 of 6")
  expect saved_progress(tab) == progress_after(good_assembly)
}

test "an Undo in another tab closes either question at the last paper" {
  tab = open_at(masked_progress(good_assembly, :flint, good_masquerade))
  tab.click(each("A new season", "Start again"))
  expect is_asking(tab)
  other = open_tab("/")
  other.click("Undo")
  expect not is_asking(tab)
  expect present_dance(tab) == ["Boulanger"] and present_dance(other) == ["Boulanger"]
  expect saved_progress(tab) == masked_progress(good_assembly, :flint, good_masquerade[..7])
}

// Another tab may have gone back, gone on, started again, or only lost its place in the story.
fn other_games(game: Progress) -> List<Progress> {
  var undone = copy game
  undone.undo()
  [
    undone,
    Progress { ..game, scenes_read: game.scenes_read - 1 },
    Progress {},
    progress_after(good_assembly),
    progress_after([:drop(:fan, :terrace)]),
    progress_after(all_sat_out),
    masked_progress(good_assembly, :wren, all_sat_out),
  ].filter(other => other != game)
}

test "any save in another tab closes any question, and you can ask again" {
  set_time_limit(120s)
  question = each(every_question())
  (tab, afresh) = (open_tab("/"), open_tab("/", browser: "another"))
  for elsewhere in other_games(question.game) {
    resume(tab, question.game)
    tab.click(question.button)
    expect is_asking(tab)
    resume(tab, elsewhere)
    resume(afresh, elsewhere)
    expect not is_asking(tab) and saved_progress(tab) == elsewhere
    expect tab.screen() == afresh.screen()
    resume(tab, question.game)
    expect not is_asking(tab)
  }

  tab.click(question.button)
  tab.click("Call the carriage")
  expect saved_progress(tab) == question.cleared
}

test "in a tab that has missed a save, a yes to any question only brings it up to date" {
  set_time_limit(120s)
  (question, is_saved_first) = (each(every_question()), each(true, false))
  (tab, afresh) = (open_tab("/"), open_tab("/", browser: "another"))
  for elsewhere in other_games(question.game) {
    resume(tab, question.game)
    if is_saved_first { save_unheard(tab, elsewhere) }
    tab.click(question.button)
    if not is_saved_first { save_unheard(tab, elsewhere) }
    tab.click("Call the carriage")
    resume(afresh, elsewhere)
    expect saved_progress(tab) == elsewhere and tab.screen() == afresh.screen()
  }
}
