// Steps that the page tests share.
import test_tabs { BrowserTab, open_tab }

// Opens the page, and gets as far as the first move.
pub fn arrive() -> BrowserTab {
  tab = open_tab("/")
  tab.click("Skip ahead")
  tab
}

// Drops an item, and stops at the first scene.
pub fn let_fall(tab: BrowserTab, item: Str, room: Str) {
  tab.click(item)
  tab.click(room)
  tab.click("Let it fall")
}

// Drops an item, and skips to the next move.
pub fn play(tab: BrowserTab, item: Str, room: Str) {
  let_fall(tab, item, room)
  tab.click("Skip ahead")
}

pub fn sit_out(tab: BrowserTab, dances: Int) {
  for _ in 0..dances {
    tab.click("Sit this one out")
    tab.click("Skip ahead")
  }
}
