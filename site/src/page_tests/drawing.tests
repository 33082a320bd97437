// Reads the page back, and compares it with the ball that it's meant to show.
import test_tabs { BrowserTab, css }
import ../art/looks { look_of }
import ../rules/ball { Item }
import ../rules/guests { Guest }
import ../rules/opinions { opinion_held }
import ../rules/programme { Room }
import ../rules/seasons { as_moves }
import ../rules/society { Terms }
import ../story/sketches { sketch }
import ./steps { arrive, entitled, marked_unattached, open_at, play, progress_after }

with test_tabs

const captions: List<(Terms, Text)> = [
  (:civil, "speaking"), (:quarrelled, "not speaking"), (:talked_of, "talked of"),
  (:matched, "a match"),
]

test "the chart and the who's who show any scene truly" (
  drops: [(Item, Room); 8],
  dances: u8,
  unread: u8,
  subject: Guest,
) {
  progress = progress_after(as_moves(drops[..dances % 8 + 1]), unread: unread % 8 + 1)
  ball = progress.evening().scenes[progress.scenes_read].ball
  tab = open_at(progress)
  for (terms, caption) in captions {
    ties =
      ball.society.pairs(terms).map(((a, b)) => "[aria-label='{a.title} and {b.title}: {caption}']")
    expect tab.count(css(".tie .terms-{terms.name}")) == ties.size
    expect ties.is_empty()
      or tab.count(css(":is({ties.join(",")}) .terms-{terms.name}")) == ties.size
  }

  expect entitled(tab) == names(guest => guest == :usher or ball.society.acquaintances.has(guest))
  expect tab.texts(css(".sitter:has(.warm)"))
    == names(guest => opinion_held(ball, guest)?.is_warm == true)
  expect tab.texts(css(".sitter:has(.cold)"))
    == names(guest => opinion_held(ball, guest)?.is_warm == false)
  expect marked_unattached(tab) == Guest.all.filter(guest => ball.society.is_unattached(guest))
  expect tab.count(css(".token")) == ball.errands.size
  for item, errand in ball.errands {
    expect tab.count(css(".token[aria-label='{errand.holder.title} has your {item.name}']")) == 1
  }

  tab.click("Look up {subject.mention()}")
  entry = tab.texts(css(".attachment"))[0]
  expect entry.starts_with("Unattached") == ball.society.is_unattached(subject)
  expect (entry == "Not to be matched.") == not subject.is_single
  expect names(other => entry.contains(other.mention()))
    == names(other => ball.society.terms(subject, other) is :talked_of | :matched)
}

fn names(is_wanted: fn(Guest) -> Bool) -> List<Text> {
  Guest.all.filter(is_wanted).map(guest => guest.short_title.text())
}

test "a stranded item and a route are drawn on the right portraits" {
  tab = arrive()
  play(tab, "Fan", "Terrace")
  expect tab.attribute("Look up Mr Gloam", "transform") == "translate(375 228)"
  expect tab.count(css(`.token[style*="347px 228px"]`)) == 1
  tab.click("Pump Room")
  expect tab.attribute("Look up Dr Bolus", "transform") == "translate(440 334)"
  expect tab.count(css(`.route ellipse[cx="440"][cy="334"]`)) == 1
  expect tab.count(css(".route ellipse")) == 2
}

test "the legend names each mark, and a good opinion is the one with a plus" {
  tab = arrive()
  for (terms, caption) in captions {
    expect tab.texts(css(".legend li:has(.terms-{terms.name})")) == [caption]
  }

  expect tab.texts(css(".legend li:has(.lozenge)")) == ["unattached"]
  expect tab.texts(css(".legend li:has(.warm)")) == ["thinks well of you"]
  expect tab.texts(css(".legend li:has(.cold)")) == ["does not"]
  expect tab.attribute(css(".legend .warm path"), "d") == "M-4 0H4M0 -4V4"
  expect tab.attribute(css(".legend .cold path"), "d") == "M-4 0H4"
}

// Whether the portrait in this part of the page has this guest's profile.
fn shows_likeness(tab: BrowserTab, part: Str, guest: Guest) -> Bool {
  look = look_of(guest, :assembly)
  outline = tab.attribute(css("{part} .portrait .mount + g > path.ink:first-child"), "d") else ""
  outline.contains(look.nose.outline) and outline.contains(look.chin.outline)
}

test "the room that you choose is marked, and its finder is described" {
  tab = arrive()
  for room in Room.all {
    tab.click(room.title)
    finder = programme.finder(:assembly, :minuet, room)
    expect tab.attribute(css(".room[aria-pressed=true]"), "aria-label") == room.title
    expect tab.texts(css(".forecast .sketch")) == [sketch(finder)]
    expect shows_likeness(tab, ".forecast", finder)
  }
}

test "each portrait on the chart opens that guest's entry" {
  tab = arrive()
  key = each("enter", "space")
  for guest in Guest.all {
    tab.press_in("Look up {guest.mention()}", key)
    expect tab.texts(css(".entry h3")) == [guest.title] and tab.is_visible(sketch(guest))
    expect shows_likeness(tab, ".entry", guest)
  }
}

test "each belonging says what it does" {
  expect arrive().texts(css(".belonging small")) == [
    "Matches any unattached pair who pass it.",
    "Its finder offends whoever takes it next.",
    "Its finder makes up every quarrel.",
  ]
}
