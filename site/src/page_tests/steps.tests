// Steps that the page tests share.
import json
import test_tabs { BrowserTab, css, open_blank_tab, open_tab }
import ../art/looks { look_of }
import ../rules/ball { Item }
import ../rules/guests { Guest }
import ../rules/programme { Room }
import ../rules/progress { Progress }

// Opens the page, and gets as far as the first move.
pub fn arrive() -> BrowserTab {
  tab = open_tab("/")
  tab.click("Skip ahead")
  tab
}

// Drops an item, and stops at the first scene.
pub fn let_fall(tab: BrowserTab, item: Str, room: Str) {
  tab.click(item)
  tab.click(room)
  tab.click("Let it fall")
}

// Drops an item, and skips to the next move.
pub fn play(tab: BrowserTab, item: Str, room: Str) {
  let_fall(tab, item, room)
  tab.click("Skip ahead")
}

// Accepts the invitation, and gets as far as the Masquerade's first move.
pub fn confide_in(tab: BrowserTab, guest: Guest) {
  tab.click("Confide in {guest.mention()}")
  tab.click("Skip ahead")
}

pub fn reconsider(tab: BrowserTab, dance: Str) { tab.click("Reconsider the {dance}") }

pub fn start_again(tab: BrowserTab) {
  tab.click("Start again")
  tab.click("Call the carriage")
}

// Leaves the dialog or the earlier dance that a press has opened.
pub fn back_out(tab: BrowserTab) {
  tab.press("escape")
  if tab.is_visible("Leave it as it was") { tab.click("Leave it as it was") }
}

pub fn sit_out(tab: BrowserTab, dances: Int) {
  for _ in 0..dances {
    tab.click("Sit this one out")
    tab.click("Skip ahead")
  }
}

// Saves as another tab does, so that this one takes up the evening from there.
pub fn resume(tab: BrowserTab, progress: Progress) {
  tab.store(:local, "evening", json.encode(progress))
}

// Opens the page partway through an evening.
pub fn open_at(progress: Progress) -> BrowserTab {
  tab = open_blank_tab()
  resume(tab, progress)
  tab.visit("/")
  tab
}

// Saves as another tab does while this one is frozen, or is in the back/forward cache.
pub fn save_unheard(tab: BrowserTab, progress: Progress) {
  tab.store(:local, "evening", json.encode(progress), is_heard: false)
}

pub fn saved_progress(tab: BrowserTab) -> Progress? {
  json.try_decode<Progress>(try tab.stored(:local, "evening"))
}

// The dance that the card picks out. The list is empty once the paper has come.
pub fn present_dance(tab: BrowserTab) -> List<Text> {
  tab.texts(css(".dance-card [aria-current=step] span"))
}

// Those who may address you, as the chart shows them.
pub fn entitled(tab: BrowserTab) -> List<Text> { tab.texts(css(".sitter.entitled")) }

// Those whom the Assembly's paper offers.
pub fn confidants(tab: BrowserTab) -> List<Text> { tab.texts(css(".confidants button")) }

// The commissions, as your aunt's letter words them.
pub fn letter(tab: BrowserTab) -> List<Text> { tab.texts(css(".checklist li")) }

// A target for each button that can be pressed now.
pub fn buttons(tab: BrowserTab) -> List<Text> {
  tab.texts(css("button:enabled")).map(text => css("button", text: text))
}

// The guests who have a lozenge on the chart, by what a screen reader is told of it.
pub fn marked_unattached(tab: BrowserTab) -> List<Guest> {
  Guest.all.filter(
    guest => tab.count(css("[role=img][aria-label='{guest.title} is unattached'] .lozenge")) > 0
  )
}

// Asks your aunt for her moves, and reads them off the page.
pub fn ask_for_moves(tab: BrowserTab) -> List<Text> {
  tab.click("Ask what she would have done")
  tab.texts(css(".moves li"))
}

// Makes moves as your aunt words them, such as "Reel: the fan in the Card Room."
pub fn obey(tab: BrowserTab, instructions: [Text]) {
  for instruction in instructions {
    dance = present_dance(tab)[0]
    words = instruction.strip_prefix("{dance}: ") else panic("that's for another dance")
    if words == "sit out." {
      sit_out(tab, 1)
      continue
    }

    item = Item.all.first_where(item => words.contains(item.name)) else panic("no item")
    room = Room.all.first_where(room => words.contains(room.title)) else panic("no room")
    play(tab, item.title, room.title)
  }
}

// Looks a guest up, and reads what they are to you.
pub fn standing_of(tab: BrowserTab, guest: Guest) -> Text {
  tab.click("Look up {guest.mention()}")
  tab.texts(css(".entry .upshot"))[0]
}

// Reads the scenes that are left, and returns their upshots.
pub fn read_on(tab: BrowserTab) -> List<Text> {
  var upshots = List<Text>()
  while tab.is_visible("Go on") {
    upshots.extend(tab.texts(css(".narration .upshot")))
    tab.click("Go on")
  }

  upshots
}

// Whether the portrait in this part of the page has this guest's profile.
pub fn shows_likeness(tab: BrowserTab, part: Str, guest: Guest) -> Bool {
  look = look_of(guest, :assembly)
  outline = tab.attribute(css("{part} .portrait .mount + g > path.ink:first-child"), "d") else ""
  outline.contains(look.nose.outline) and outline.contains(look.chin.outline)
}
