import test_tabs { BrowserTab, css }
import ./steps { arrive }

with test_tabs

fn open_rules(width: Int) -> BrowserTab {
  tab = arrive()
  tab.set_reduced_motion(true)
  tab.resize(width, 800)
  tab.click("Rules")
  tab
}

fn left_edges(tab: BrowserTab, selector: Str) -> List<F64> {
  tab.bounding_boxes(css(selector)).map(box => box.x)
}

test "on a phone, the by-laws all start at the same left edge" {
  edges = left_edges(open_rules(390), ".by-laws li span")
  expect edges == List.filled(edges.size, edges[0])
}

// These lie on both sides of each width at which the page is rearranged.
const widths: List<Int> = [320, 390, 640, 641, 800, 992, 993, 1440, 2560]

test "at any width, every entry in the Rules starts beside its numeral" {
  tab = open_rules(widths[0])
  for width in widths {
    tab.resize(width, 800)
    expect left_edges(tab, ".by-laws li span") == left_edges(tab, ".by-laws li")
  }
}

test "the by-laws say that a match ends the gossip" {
  expect open_rules(1440)
    .has_text(css(".by-laws"), "a match shall end all other talk of either party")
}
