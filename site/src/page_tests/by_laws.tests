// What the Rules say, and how they are laid out.
import test_tabs { BrowserTab, css }
import ../rules/occasion { Occasion }
import ../rules/seasons { good_assembly, masked_progress }
import ./steps { arrive, resume }

with test_tabs

fn open_rules(width: Int, occasion: Occasion = :assembly) -> BrowserTab {
  tab = arrive()
  if occasion == :masquerade { resume(tab, masked_progress(good_assembly, :flint, [])) }
  tab.set_reduced_motion(true)
  tab.resize(width, 800)
  tab.click("Rules")
  tab
}

fn left_edges(tab: BrowserTab, selector: Str) -> List<F64> {
  tab.bounding_boxes(css(selector)).map(box => box.x)
}

test "on a phone, the by-laws all start at the same left edge" {
  edges = left_edges(open_rules(390), ".by-laws ol:not(.precedence) span")
  expect edges == List.filled(edges.size, edges[0])
}

// These lie on both sides of each width at which the page is rearranged.
const widths: List<Int> = [320, 390, 640, 641, 800, 992, 993, 1440, 2560]

test "at any width, every entry in the Rules starts beside its numeral" {
  tab = open_rules(widths[0], occasion: each(Occasion.all))
  for width in widths {
    tab.resize(width, 800)
    expect left_edges(tab, ".by-laws li span") == left_edges(tab, ".by-laws li")
  }
}

test "the by-laws say that a match ends the gossip" {
  expect open_rules(1440)
    .has_text(css(".by-laws"), "a match shall end all other talk of either party")
}

test "the Rules of either ball say how to change a move" {
  expect open_rules(1440, occasion: each(Occasion.all))
    .has_text(css(".by-laws"), "To change one move, press its dance on the dance card")
}

test "the Masquerade has three by-laws of its own, in place of the Assembly's first" {
  selector = css(".by-laws ol:not(.precedence) li")
  tab = open_rules(1440)
  assembly = tab.texts(selector)
  resume(tab, masked_progress(good_assembly, :flint, []))
  masquerade = tab.texts(selector)
  expect tab.is_visible("Rules of the Masquerade") and masquerade[3..] == assembly[1..]
  expect masquerade[0].contains("by the Master of Ceremonies only if")
  expect masquerade[1].contains("as at the close of the Assembly")
  expect masquerade[2].contains("count as dropped before any tonight")
}

test "the Rules give the whole order of precedence" {
  expect open_rules(1440).texts(css("ol.precedence li")) == [
    "The Duchess of Quell", "Lord Dither", "Lady Pounce", "Admiral Broadside", "Mrs Broadside",
    "Captain Rakewell", "Miss Pounce", "Dr Bolus", "Mrs Vapour", "Mr Lamb", "Mr Gloam",
    "Miss Flint", "Miss Wren", "Mr Usher",
  ]
}

test "at any width, the Rules can be read without scrolling sideways" {
  tab = open_rules(widths[0], occasion: each(Occasion.all))
  for width in widths {
    tab.resize(width, 800)
    sheet = tab.bounding_box(css(".by-laws"))
    expect sheet.x >= 0.0 and sheet.x + sheet.width <= F64(width)
    expect not tab.overflows_horizontally(css(".by-laws, .precedence"))
  }
}

test "reading the rules doesn't disturb a move that's half made" {
  tab = arrive()
  tab.click("Terrace")
  tab.click("Rules")
  expect tab.count(css("dialog ol:not(.precedence) li")) == 9
  tab.click("Quite so")
  expect tab.count(css("dialog li")) == 0 and tab.is_visible("Mr Gloam would find it")
}
