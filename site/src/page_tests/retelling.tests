// What the page says while a changed evening is told.
import test_tabs { BrowserTab, css }
import ../rules/ball { Item }
import ../rules/evening { Move }
import ../rules/guests { Guest }
import ../rules/programme { Dance, Room }
import ../rules/progress { Progress }
import ../rules/seasons { Season, by_hand, good_assembly, masked_progress, progress_after }
import ./steps { let_fall, open_at, reconsider, resume }

with test_tabs

// Reads as far as the scene with this heading, and expects the entry to stay as it is until then.
fn expect_chances_until(tab: BrowserTab, heading: Str, chances: Str) {
  while not tab.is_visible(heading) {
    expect tab.texts(css(".chances")) == [chances]
    tab.click("Go on")
  }
}

test "Miss Wren's chances go one by one, as their dances are told" {
  tab = open_at(progress_after(good_assembly[..1] + [Move.sit_out] + good_assembly[2..]))
  reconsider(tab, "Gavotte")
  let_fall(tab, "Handkerchief", "Orangery")
  tab.click("Look up Miss Wren")
  expect_chances_until(
    tab,
    "Mrs Vapour finds your book",
    "Placed to find things in the Tea Room during the Cotillion; "
      + "in the Tea Room during the Interval; in the Orangery during the Waltz.",
  )
  expect_chances_until(
    tab,
    "Miss Wren finds your fan",
    "Placed to find things in the Tea Room during the Interval; in the Orangery during the Waltz.",
  )
  expect_chances_until(
    tab,
    "11.30: the Boulanger",
    "Placed to find things in the Orangery during the Waltz.",
  )
  none_left = "Will not be placed to find anything again tonight."
  expect_chances_until(tab, "The Much Ailing Intelligencer", none_left)
  expect tab.texts(css(".chances")) == [none_left]
}

// The game with only as many of these moves as it takes to reach this scene.
fn stopped_at(scene: Size, start: Progress, moves: [Move]) -> Progress {
  var progress = by_hand(start, [])
  for move in moves {
    if progress.scenes_read <= scene { progress = by_hand(progress, [move]) }
  }

  Progress { ..progress, scenes_read: scene }
}

test "any scene of a retelling, at either ball, reads as if you'd made those moves from the start" (
  season: Season,
  is_masked: Bool,
  change: (Dance, Item, Room),
  scenes_on: u8,
  subject: Guest,
) {
  set_time_limit(120s)
  start = if is_masked {
    masked_progress(season.assembly_moves(), season.chosen(), [])
  } else {
    Progress {}
  }

  var changed = by_hand(start, season.masquerade_moves())
  (dance, item, room) = change
  is_in_hand = changed.back_at(dance).evening().ball.is_in_hand(item)
  changed.change_move(dance, if is_in_hand { :drop(item, room) } else { :sit_out })
  changed.scenes_read += Int(scenes_on) % (changed.evening().scenes.size - changed.scenes_read)

  tab = open_at(changed)
  tab.click("Look up {subject.mention()}")
  retold = tab.texts(css("main"))
  expect tab.count(css("main .chances")) == 1
  resume(tab, stopped_at(changed.scenes_read, start, changed.moves_tonight()))
  expect retold == tab.texts(css("main"))
}
