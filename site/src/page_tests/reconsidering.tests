// Looking back at a dance from the dance card, and changing your move in it.
import test_tabs { BrowserTab, css, open_tab }
import ../rules/evening { Move }
import ../rules/programme { Dance }
import ../rules/progress { Progress }
import ../rules/seasons { good_assembly, good_masquerade, masked_progress, progress_after }
import ./steps {
  arrive, confidants, confide_in, entitled, let_fall, letter, open_at, play, present_dance,
  reconsider, resume, save_unheard, saved_progress, sit_out, start_again,
}

with test_tabs

const gavotte_sat_out: List<Move> = good_assembly[..1] + [Move.sit_out] + good_assembly[2..]

fn reminder(tab: BrowserTab) -> List<Text> { tab.texts(css(".reminder p")) }

fn pressable(tab: BrowserTab) -> List<Text> { tab.texts(css(".dance-card button span")) }

test "changing the Gavotte turns 4 of 6 into 6 of 6" {
  tab = open_at(progress_after(gavotte_sat_out))
  expect tab.is_visible("Your aunt replies: 4 of 6") and tab.count(css(".friends b")) == 5
  expect tab.texts(css(".matches b")).has("Lord Dither and Miss Pounce")
  reconsider(tab, "Gavotte")
  expect reminder(tab) == ["Reconsidering the Gavotte. You sat it out."]
  let_fall(tab, "Handkerchief", "Orangery")
  expect tab.is_visible("Miss Flint finds your handkerchief") and reminder(tab) == []
  tab.click("Skip ahead")
  expect tab.is_visible("Your aunt replies: 6 of 6")
  expect tab.texts(css(".matches b")).has("Miss Pounce and Miss Flint")
  expect saved_progress(tab) == progress_after(good_assembly)
}

test "the Cotillion is shown as it stood, and each way back finds the paper as it was" {
  tab = open_at(progress_after(good_assembly))
  reconsider(tab, "Cotillion")
  expect reminder(tab) == ["Reconsidering the Cotillion. You dropped the book in the Orangery."]
  expect entitled(tab) == ["The Admiral", "Miss Flint", "Mr Usher"]
  expect tab.count(css(".tie[aria-label^='Mr Lamb and Miss Wren']")) == 0
  tab.click("Orangery")
  expect tab.texts(css(".forecast .upshot")) == ["Mrs Vapour → The Captain → The Admiral → you"]
  match each("Leave it as it was", "Undo", "reload") {
    "reload" => tab.reload()
    button => tab.click(button)
  }

  expect tab.is_visible("Your aunt replies: 6 of 6") and reminder(tab) == []
  expect tab.count(css(".tie[aria-label^='Mr Lamb and Miss Wren']")) == 1
  expect saved_progress(tab) == progress_after(good_assembly)
}

test "a change in mid-evening plays the later moves again, and Undo takes back the latest" {
  tab = open_at(progress_after(good_assembly[..3]))
  tab.click("Diary")
  expect pressable(tab) == ["Minuet", "Gavotte", "Cotillion"]
  expect tab.texts(css(".diary b")).last_where(it => it.contains("returns"))
    == "The Admiral returns your book."
  reconsider(tab, "Gavotte")
  play(tab, "Handkerchief", "Pump Room")
  expect present_dance(tab) == ["Reel"] and tab.is_visible("Let it fall")
  expect entitled(tab) == ["The Admiral", "Dr Bolus", "Mrs Vapour", "Mr Usher"]
  expect tab.texts(css(".diary b")).last_where(it => it.contains("returns"))
    == "Dr Bolus returns your book."
  tab.click("Undo")
  expect present_dance(tab) == ["Cotillion"]
  expect entitled(tab) == ["The Admiral", "Dr Bolus", "Mr Usher"]
}

test "a change is saved and shared, and the confidants follow it" {
  tab = open_at(progress_after(good_assembly))
  other = open_tab("/")
  reconsider(tab, "Reel")
  expect other.is_visible("Your aunt replies: 6 of 6")
  sit_out(tab, 1)
  expect tab.is_visible("Your aunt replies: 4 of 6") and not confidants(tab).has("The Duchess")
  paper = tab.texts(css(".newspaper"))
  tab.reload()
  expect tab.texts(css(".newspaper")) == paper and other.texts(css(".newspaper")) == paper
  reconsider(tab, "Reel")
  play(tab, "Fan", "Card Room")
  expect tab.is_visible("Your aunt replies: 6 of 6")
  expect confidants(tab).size == 7 and confidants(tab).has("The Duchess")
}

test "at the Masquerade only its own dances can be changed, and the letter stays" {
  tab = open_at(progress_after(good_assembly))
  confide_in(tab, :flint)
  expect pressable(tab) == []
  play(tab, "Handkerchief", "Pump Room")
  play(tab, "Fan", "Orangery")
  play(tab, "Handkerchief", "Tea Room")
  sit_out(tab, 1)
  play(tab, "Handkerchief", "Ballroom")
  play(tab, "Handkerchief", "Orangery")
  play(tab, "Handkerchief", "Terrace")
  play(tab, "Fan", "Pump Room")
  expect tab.is_visible("Your aunt replies: 5 of 6")
  expect tab.texts(css(".missed li")) == ["Get Dr Bolus and Miss Flint speaking again."]
  asked = letter(tab)
  reconsider(tab, "Reel")
  expect letter(tab) == asked
  play(tab, "Book", "Pump Room")
  expect letter(tab) == asked
  expect tab.texts(css(".scores")) == ["The Assembly: 6 of 6. The Masquerade: 6 of 6."]
  expect saved_progress(tab)?.moves == good_assembly
}

test "the card says that it can be pressed, once you've moved" {
  tab = arrive()
  expect pressable(tab) == [] and tab.texts(css(".hint")) == [""]
  let_fall(tab, "Book", "Ballroom")
  expect pressable(tab) == ["Minuet"]
  expect tab.texts(css(".hint")) == ["Press a framed dance to change your move in it."]
}

// The house, the belongings, the forecast, the chart and each leaf of the notebook.
fn dance_in_view(tab: BrowserTab) -> List<Text> {
  tab.click("Terrace")
  var seen = tab.texts(css(".person.lit, .choice, .sitter.entitled, .sitter:has(.warm)"))
  for terms in ["civil", "quarrelled", "talked_of", "matched"] {
    seen.push("{tab.count(css(".tie .terms-{terms}"))}")
  }

  tab.click("Aunt’s letter")
  seen.extend(tab.texts(css(".checklist .met, .checklist i")))
  for leaf in ["Who’s who", "Diary"] {
    tab.click(leaf)
    seen.extend(tab.texts(css(".leaf")))
  }

  seen + present_dance(tab)
}

fn after_moves(moves: [Move], is_masked: Bool) -> Progress {
  if is_masked { masked_progress(good_assembly, :flint, moves) } else { progress_after(moves) }
}

test "each dance of either ball is shown just as it was when you chose" {
  set_time_limit(120s)
  is_masked = each(false, true)
  moves: List<Move> = [:drop(:fan, :tea_room), :drop(:handkerchief, :ballroom)]
    + List.filled(5, Move.sit_out)
    + [Move.drop(:book, :ballroom)]
  tab = open_tab("/")
  var then = List<List<Text>>()
  for made in 0..8 {
    resume(tab, after_moves(moves[..made], is_masked))
    then.push(dance_in_view(tab))
  }

  resume(tab, after_moves(moves, is_masked))
  for at, dance in Dance.all {
    reconsider(tab, dance.title)
    expect tab.is_disabled("Let it fall") and dance_in_view(tab) == then[at]
  }

  expect saved_progress(tab) == after_moves(moves, is_masked)
}

test "looking keeps your place in the story, even if you look at the Minuet and undo" {
  tab = arrive()
  let_fall(tab, "Fan", "Tea Room")
  tab.click("Go on")
  reconsider(tab, "Minuet")
  tab.click("Undo")
  expect tab.is_visible("The Duchess hands the fan to Lord Dither") and tab.is_focused("Go on")
}

test "looking doesn't disturb a move that's half made" {
  tab = open_at(progress_after(good_assembly[..2]))
  tab.click("Fan")
  tab.click("Terrace")
  before = tab.screen()
  for dance in ["Minuet", "Gavotte"] {
    reconsider(tab, dance)
    expect tab.is_disabled("Let it fall")
    tab.click("Book")
    tab.click("Ballroom")
  }

  tab.click("Leave it as it was")
  expect tab.screen() == before and tab.is_focused("Fan")
}

test "while a change is being told, a later dance can be changed too" {
  tab = open_at(progress_after(gavotte_sat_out[..3] + [Move.sit_out] + good_assembly[4..]))
  reconsider(tab, "Gavotte")
  let_fall(tab, "Handkerchief", "Orangery")
  expect pressable(tab).size == 8 and present_dance(tab) == ["Gavotte"]
  reconsider(tab, "Reel")
  play(tab, "Fan", "Card Room")
  expect saved_progress(tab) == progress_after(good_assembly)
}

fn daggered(tab: BrowserTab) -> List<Text> { tab.texts(css(".dance-card button:has(b) span")) }

test "a later drop of something that's now still out is sat out, and you're told so" {
  tab = open_at(progress_after(good_assembly[..3]))
  tab.click("Diary")
  reconsider(tab, "Minuet")
  play(tab, "Handkerchief", "Terrace")
  expect present_dance(tab) == ["Reel"] and daggered(tab) == ["Gavotte"]
  expect tab.is_visible("† Sat out, since what you meant to drop was still out.")
  diary = tab.texts(css(".diary li"))
  afresh = open_tab("/", browser: "another")
  resume(afresh, progress_after([:drop(:handkerchief, :terrace), :sit_out, good_assembly[2]]))
  afresh.click("Diary")
  expect afresh.texts(css(".diary li")) == diary
  tab.reload()
  reconsider(tab, "Gavotte")
  expect reminder(tab) == [
    "Reconsidering the Gavotte. You meant to drop the handkerchief in the Orangery, "
      + "but it was still with Mr Gloam, so you sat it out.",
  ]
  expect tab.is_disabled("Handkerchief")
  reconsider(tab, "Minuet")
  play(tab, "Book", "Card Room")
  expect saved_progress(tab) == progress_after(good_assembly[..3])
  expect daggered(tab) == [] and tab.count(css(".footnote")) == 0
}

test "a thwarted drop leads to the same Masquerade as a dance that's sat out by choice" {
  tab = open_at(progress_after(good_assembly))
  reconsider(tab, "Minuet")
  play(tab, "Handkerchief", "Terrace")
  expect daggered(tab) == ["Gavotte"] and tab.is_visible("Your aunt replies: 3 of 6")
  expect tab.has_text(
    css(".lead"),
    "had 5 accidents at last night’s Assembly, and obtained 5 introductions.",
  )
  expect confidants(tab) == ["The Duchess", "Mr Lamb", "Mr Gloam", "Miss Wren", "Mr Usher"]
  paper = tab.texts(css(".newspaper"))
  confide_in(tab, :usher)
  expect daggered(tab) == [] and tab.count(css(".footnote")) == 0
  expect letter(tab)[0] == "Make a friend of Miss Flint. She is to dig my ha-ha."
  afresh = open_tab("/", browser: "another")
  by_choice = [Move.drop(:handkerchief, :terrace), :sit_out] + good_assembly[2..]
  resume(afresh, masked_progress(by_choice, :usher, []))
  expect letter(tab) == letter(afresh)
  tab.click("Undo")
  expect tab.texts(css(".newspaper")) == paper and daggered(tab) == ["Gavotte"]
}

test "a drop that's thwarted at the Masquerade costs a commission, until the change is changed back" {
  tab = open_at(masked_progress(good_assembly, :flint, good_masquerade))
  reconsider(tab, "Minuet")
  play(tab, "Handkerchief", "Tea Room")
  expect daggered(tab) == ["Cotillion"] and tab.is_visible("Your aunt replies: 5 of 6")
  expect tab.has_text(
    css(".lead"),
    "had 7 accidents at last night’s Masquerade, and obtained 6 introductions.",
  )
  expect tab.texts(css(".missed li")) == ["Break off the match of the Captain and Mrs Vapour."]
  reconsider(tab, "Cotillion")
  expect reminder(tab) == [
    "Reconsidering the Cotillion. You meant to drop the handkerchief in the Tea Room, "
      + "but it was still with the Duchess, so you sat it out.",
  ]
  reconsider(tab, "Minuet")
  play(tab, "Handkerchief", "Pump Room")
  expect daggered(tab) == [] and tab.is_visible("Your aunt replies: 6 of 6")
}

test "a thwarted drop is forgotten if you sit that dance out by choice, or undo it" {
  tab = open_at(progress_after(good_assembly[..2]))
  reconsider(tab, "Minuet")
  play(tab, "Handkerchief", "Terrace")
  if each(true, false) { reconsider(tab, "Gavotte") } else { tab.click("Undo") }
  expect present_dance(tab) == ["Gavotte"]
  sit_out(tab, 1)
  expect saved_progress(tab) == progress_after([:drop(:handkerchief, :terrace), :sit_out])
  expect daggered(tab) == []
}

test "a save in another tab ends your look, and so does starting again" {
  tab = open_at(progress_after(good_assembly))
  reconsider(tab, "Boulanger")
  open_tab("/").click("Undo")
  expect reminder(tab) == [] and pressable(tab).size == 7
  reconsider(tab, "Waltz")
  start_again(tab)
  expect reminder(tab) == [] and tab.is_visible("You do not know a soul")
}

test "a tab that slept through a move doesn't change an evening that it hasn't shown" {
  tab = open_at(progress_after(good_assembly))
  reconsider(tab, "Reel")
  elsewhere = progress_after(each(gavotte_sat_out, good_assembly[..2].list()))
  save_unheard(tab, elsewhere)
  tab.click("Sit this one out")
  expect saved_progress(tab) == elsewhere and reminder(tab) == []
}

test "a move can be changed on a phone, where the dance's house comes into view" {
  tab = open_at(progress_after(gavotte_sat_out))
  tab.set_reduced_motion(true)
  tab.resize(390, 664)
  expect not tab.overflows_horizontally(css("html"))
  tab.focus("Confide in Mr Usher")
  reconsider(tab, "Gavotte")
  for box in tab.bounding_boxes(css(".dance-card button, .reminder, .house")) {
    expect box.x >= 0.0 and box.x + box.width <= 390.0
    expect box.y >= 0.0 and box.y + box.height <= 664.0 and min(box.width, box.height) >= 24.0
  }

  expect not tab.overflows_horizontally(css("html"))
  let_fall(tab, "Handkerchief", "Orangery")
  expect not tab.overflows_horizontally(css("html"))
  tab.click("Skip ahead")
  expect tab.is_visible("Your aunt replies: 6 of 6") and not tab.overflows_horizontally(css("html"))
}

test "the dance card is still in sight when the paper comes" {
  tab = open_at(progress_after(good_assembly[..7]))
  tab.set_reduced_motion(true)
  (width, height) = each((390, 664), (1280, 720))
  tab.resize(width, height)
  sit_out(tab, 1)
  expect tab.is_focused(css(".newspaper")) and tab.bounding_box(css(".dance-card")).y >= 0.0
}

fn press_by_keyboard(tab: BrowserTab, target: Str, key: Str = "tab") {
  for _ in 0..12 {
    if not tab.is_focused(target) { tab.press(key) }
  }

  expect tab.is_focused(target)
  tab.press("enter")
}

test "a move can be changed by keyboard alone" {
  tab = open_at(progress_after(gavotte_sat_out))
  press_by_keyboard(tab, "Reconsider the Reel", key: "shift+tab")
  press_by_keyboard(tab, "Reconsider the Gavotte", key: "shift+tab")
  expect tab.is_focused(css(".reminder"))
  for target in ["Orangery", "Handkerchief", "Let it fall"] { press_by_keyboard(tab, target) }
  expect tab.is_visible("Miss Flint finds your handkerchief")
  press_by_keyboard(tab, "Skip ahead", key: "shift+tab")
  expect tab.is_visible("Your aunt replies: 6 of 6")
}
