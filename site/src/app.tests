// The page as a whole. Each of its parts and rules has a file in page_tests/.
import test_tabs { BrowserTab, css, open_tab }
import ./page_tests/steps {
  arrive, ask_for_moves, confide_in, let_fall, open_at, present_dance, read_on, resume, sit_out,
}
import ./rules/seasons { all_sat_out, good_assembly, masked_progress, progress_after }

with test_tabs

test "the two moves in README.md play as it says" {
  tab = arrive()
  tab.click("Handkerchief")
  tab.click("Pump Room")
  expect tab.is_visible("Mrs Vapour → Dr Bolus → Mr Usher → you")
  tab.click("Let it fall")
  upshots = read_on(tab)
  expect upshots[2].starts_with("Mrs Vapour and Dr Bolus are a match.")
  expect upshots[4] == "You are introduced to Mrs Vapour." and present_dance(tab) == ["Gavotte"]
  let_fall(tab, "Book", "Tea Room")
  tab.click("Go on")
  expect tab.is_visible("Mrs Broadside and the Admiral are speaking again.")
  expect tab.texts(css(".checklist .met")).has("Get the Broadsides speaking again.")
}

test "the subtitle, the house and the letter say which ball you're at" {
  tab = arrive()
  titles = css("hgroup p, .inscription, .leaf .aside")
  expect tab.texts(titles) == [
    "An evening at the Assembly Rooms, Much Ailing",
    "ASSEMBLY ROOMS",
    "My dear niece, I know that you will speak to nobody. However, by midnight:",
  ]
  sit_out(tab, 8)
  confide_in(tab, :usher)
  expect tab.texts(titles) == [
    "A week later: the Masquerade at Much Ailing",
    "MASQUERADE",
    "My dear niece, I hear that you are to be masked. It can only help. By midnight:",
  ]
}

test "the page fits a phone from the first scene to the newspaper" {
  tab = open_tab("/")
  tab.resize(360, 740)
  expect not tab.overflows_horizontally(css("html"))
  tab.click("Skip ahead")
  tab.click("Tea Room")
  expect not tab.overflows_horizontally(css("html"))
  sit_out(tab, 8)
  expect not tab.overflows_horizontally(css("html"))
}

fn expect_to_fit(tab: BrowserTab, selector: Str) {
  expect not tab.overflows_horizontally(css("html"))
  boxes = tab.bounding_boxes(css(selector))
  expect not boxes.is_empty() and boxes.all(box => box.x >= 0.0 and box.x + box.width <= 390.0)
}

test "the page fits a phone from the invitation to the Masquerade's paper" {
  tab = open_at(progress_after(good_assembly))
  tab.set_reduced_motion(true)
  tab.resize(390, 800)
  expect_to_fit(tab, ".confidants button")
  tab.click("Confide in Miss Flint")
  expect tab.bounding_box(css(".narration")).y > 0.0
  tab.click("Skip ahead")
  expect_to_fit(tab, ".checklist li")
  sit_out(tab, 8)
  _ = ask_for_moves(tab)
  expect_to_fit(tab, ".moves li")
  expect_to_fit(tab, ".newspaper p")
}

test "clicking about at random breaks nothing at the Assembly" {
  set_time_limit(120s)
  arrive().run_random_steps(150)
}

test "clicking about at random breaks nothing at the Masquerade" {
  set_time_limit(120s)
  tab = open_tab("/")
  resume(tab, masked_progress(good_assembly, :wren, all_sat_out[..5]))
  tab.run_random_steps(100)
}
