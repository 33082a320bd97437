// What a reload comes back to, and how saves that are already in players' browsers open.
import test_tabs { BrowserTab, css, open_blank_tab, role }
import ../rules/seasons { good_assembly, masked_progress, progress_after }
import ./steps {
  arrive, confide_in, let_fall, letter, open_at, play, present_dance, read_on, saved_progress,
  standing_of,
}

with test_tabs

test "a reload comes back to the same scene of the Assembly" {
  tab = arrive()
  let_fall(tab, "Fan", "Tea Room")
  tab.click("Go on")
  tab.reload()
  expect tab.is_visible("The Duchess hands the fan to Lord Dither")
}

test "a reload comes back to the same scene of the Masquerade, with the same letter" {
  tab = open_at(masked_progress(good_assembly, :wren, []))
  asked = letter(tab)
  let_fall(tab, "Fan", "Orangery")
  tab.click("Go on")
  tab.reload()
  expect tab.is_visible("Mr Lamb hands the fan to Miss Wren") and letter(tab) == asked
  expect read_on(tab)[1..3] == [
    "Mr Lamb and Miss Wren are no longer speaking. The match is off.",
    "You are introduced to Mr Lamb.",
  ]
  expect letter(tab) == asked
  expect standing_of(tab, :lamb) == "An acquaintance, who thinks you a snare."
}

test "the evening goes on when it can't be saved, and is saved once it can be" {
  tab = arrive()
  play(tab, "Book", "Ballroom")
  tab.set_storage_full(true)
  play(tab, "Fan", "Terrace")
  play(tab, "Book", "Ballroom")
  tab.click("Undo")
  expect tab.is_visible("Still with Mr Gloam.") and tab.has_text(css("body"), "couldn't be saved")
  tab.set_storage_full(false)
  play(tab, "Book", "Tea Room")
  expect saved_progress(tab)
    == progress_after([:drop(:book, :ballroom), :drop(:fan, :terrace), :drop(:book, :tea_room)])
}

// The saves below are written out as a browser holds them, so that a change of format fails here.
fn open_save(moves: Str, scenes_read: Int, masquerade: Str? = none) -> BrowserTab {
  rest = if masquerade is some(saved) { `,"masquerade":` + saved } else { "" }
  tab = open_blank_tab()
  tab.store(
    :local,
    "evening",
    `{"moves":[` + moves + `],"scenes_read":` + "{scenes_read}{rest}" + `}`,
  )
  tab.visit("/")
  tab
}

test "a save with no Masquerade opens at its scene of the Assembly" {
  tab = open_save(`"sit_out",{"drop":["fan","ballroom"]}`, 3)
  expect tab.is_visible("Captain Rakewell finds your fan")
}

const good_assembly_as_saved = `{"drop":["book","card_room"]},{"drop":["handkerchief","orangery"]},`
  + `{"drop":["book","orangery"]},{"drop":["fan","card_room"]},{"drop":["fan","tea_room"]},`
  + `{"drop":["handkerchief","terrace"]},"sit_out","sit_out"`

test "a save of a finished Assembly opens at the invitation, which can be accepted" {
  tab = open_save(good_assembly_as_saved, 43)
  expect tab.is_visible("You are invited to a Masquerade, this day week")
  confide_in(tab, :flint)
  expect saved_progress(tab) == masked_progress(good_assembly, :flint, [])
}

test "a save with a Masquerade opens at its scene there" {
  masquerade = `{"confidant":"wren","moves":[{"drop":["fan","orangery"]}]}`
  tab = open_save(good_assembly_as_saved, 3, masquerade: masquerade)
  expect tab.is_visible("Mr Lamb hands the fan to Miss Wren")
}

// The handkerchief makes a match, and the fan breaks it off.
const broken_match = `{"drop":["handkerchief","pump_room"]},{"drop":["fan","pump_room"]}`

// These two saves were written under a rule by which other talk outlasted a match.
test "a save that was made under other rules is played by today's" {
  tab = open_save(broken_match + `,{"drop":["fan","tea_room"]}`, 20)
  expect present_dance(tab) == ["Reel"] and tab.is_visible("Let it fall")
  expect tab.is_visible(role(:img, "Captain Rakewell and Mrs Vapour: talked of"))
  tab.click("Undo")
  expect present_dance(tab) == ["Cotillion"]
  expect tab.is_visible(role(:img, "Captain Rakewell and Mrs Vapour: speaking"))
}

test "a save whose moves now make one more scene opens one scene back, with every move" {
  tab = open_save(broken_match + `,{"drop":["book","tea_room"]},{"drop":["book","pump_room"]}`, 24)
  expect tab.is_visible("10.00: the Interval")
  tab.click("Go on")
  expect tab.is_visible("Let it fall") and saved_progress(tab)?.moves.size == 4
}

test "a save that can't be read starts a new evening" {
  tab = arrive()
  tab.store(:local, "evening", `{"moves":["elope"]}`)
  tab.reload()
  expect tab.is_visible("You do not know a soul")
}
