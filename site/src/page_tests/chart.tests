// What the chart shows: the ties, the opinions, the unattached and where your things have got to.
import test_tabs { css, open_tab, role }
import ../rules/ball { Item }
import ../rules/evening { Move }
import ../rules/guests { Guest }
import ../rules/opinions { opinion_held }
import ../rules/programme { Room }
import ../rules/seasons { all_sat_out, as_moves, good_assembly, masked_progress, progress_after }
import ../rules/society { Terms }
import ./steps { arrive, entitled, let_fall, marked_unattached, open_at, play, resume }

with test_tabs

test "the chart shows the town as you find it" {
  tab = open_tab("/")
  expect tab.count(css(".sitter")) == 14 and tab.count(css(".tie")) == 14
  expect entitled(tab) == ["Mr Usher"]
  expect tab.count(css(".tie .terms-quarrelled")) == 2
  expect tab.count(css(".tie .terms-talked_of")) == 2
}

const captions: List<(Terms, Text)> = [
  (:civil, "speaking"), (:quarrelled, "not speaking"), (:talked_of, "talked of"),
  (:matched, "a match"),
]

test "the legend names each mark, and a good opinion is the one with a plus" {
  tab = arrive()
  for (terms, caption) in captions {
    expect tab.texts(css(".legend li:has(.terms-{terms.name})")) == [caption]
  }

  expect tab.texts(css(".legend li:has(.lozenge)")) == ["unattached"]
  expect tab.texts(css(".legend li:has(.warm)")) == ["thinks well of you"]
  expect tab.texts(css(".legend li:has(.cold)")) == ["does not"]
  expect tab.attribute(css(".legend .warm path"), "d") == "M-4 0H4M0 -4V4"
  expect tab.attribute(css(".legend .cold path"), "d") == "M-4 0H4"
}

test "the chart and the who's who show any scene truly" (
  drops: [(Item, Room); 8],
  dances: u8,
  unread: u8,
  subject: Guest,
) {
  progress = progress_after(as_moves(drops[..dances % 8 + 1]), unread: unread % 8 + 1)
  ball = progress.evening().scenes[progress.scenes_read].ball
  tab = open_at(progress)
  for (terms, caption) in captions {
    ties =
      ball.society.pairs(terms).map(((a, b)) => "[aria-label='{a.title} and {b.title}: {caption}']")
    expect tab.count(css(".tie .terms-{terms.name}")) == ties.size
    expect ties.is_empty()
      or tab.count(css(":is({ties.join(",")}) .terms-{terms.name}")) == ties.size
  }

  expect entitled(tab) == names(guest => guest == :usher or ball.society.acquaintances.has(guest))
  expect tab.texts(css(".sitter:has(.warm)"))
    == names(guest => opinion_held(ball, guest)?.is_warm == true)
  expect tab.texts(css(".sitter:has(.cold)"))
    == names(guest => opinion_held(ball, guest)?.is_warm == false)
  expect marked_unattached(tab) == Guest.all.filter(guest => ball.society.is_unattached(guest))
  expect tab.count(css(".token")) == ball.errands.size
  for item, errand in ball.errands {
    expect tab.count(css(".token[aria-label='{errand.holder.title} has your {item.name}']")) == 1
  }

  tab.click("Look up {subject.mention()}")
  entry = tab.texts(css(".attachment"))[0]
  expect entry.starts_with("Unattached") == ball.society.is_unattached(subject)
  expect (entry == "Not to be matched.") == not subject.is_single
  expect names(other => entry.contains(other.mention()))
    == names(other => ball.society.terms(subject, other) is :talked_of | :matched)
}

fn names(is_wanted: fn(Guest) -> Bool) -> List<Text> {
  Guest.all.filter(is_wanted).map(guest => guest.short_title.text())
}

test "a tie is drawn between the two people whom it names" {
  tab = arrive()
  line = css(`.tie[aria-label="Dr Bolus and Miss Flint: not speaking"] line`)
  expect ["x1", "y1", "x2", "y2"].filter_map(name => tab.attribute(line, name)).join(" ")
    == "440 334 215 236"
  expect tab.attribute("Look up Dr Bolus", "transform") == "translate(440 334)"
  expect tab.attribute("Look up Miss Flint", "transform") == "translate(215 236)"
}

test "the chart marks each carrier's opinion" {
  tab = arrive()
  play(tab, "Book", "Pump Room")
  expect tab.texts(css(".sitter:has(.warm)")) == ["Mrs Vapour"]
  expect tab.texts(css(".sitter:has(.cold)")) == ["Dr Bolus", "Mr Usher"]
}

test "the chart follows an item a hand at a time, and gives nothing away early" {
  tab = arrive()
  tab.click("Pump Room")
  expect tab.attribute(css(".route polyline"), "points") == "545,252 440,334 285,334"
  tab.click("Let it fall")
  expect tab.attribute(css(".route polyline"), "points") == "545,252"
  expect tab.attribute(css(".token"), "aria-label") == "Mrs Vapour has your handkerchief"
  tab.click("Go on")
  expect tab.attribute(css(".token"), "aria-label") == "Dr Bolus has your handkerchief"
  expect tab.texts(css(".person.lit")) == ["Dr Bolus", "Mrs Vapour"]
  expect tab.count(css(".tie .terms-matched")) == 0
  tab.click("Go on")
  expect tab.attribute(css(".tie:has(.terms-matched)"), "aria-label")
    == "Dr Bolus and Mrs Vapour: a match"
  tab.click("Go on")
  expect entitled(tab) == ["Mr Usher"]
  tab.click("Go on")
  expect entitled(tab) == ["Mrs Vapour", "Mr Usher"]
  expect tab.count(css(".token")) == 0 and tab.count(css(".prop.put-away")) == 3
}

test "a stranded item and a route are drawn on the right portraits" {
  tab = arrive()
  play(tab, "Fan", "Terrace")
  expect tab.attribute("Look up Mr Gloam", "transform") == "translate(375 228)"
  expect tab.count(css(`.token[style*="347px 228px"]`)) == 1
  tab.click("Pump Room")
  expect tab.attribute("Look up Dr Bolus", "transform") == "translate(440 334)"
  expect tab.count(css(`.route ellipse[cx="440"][cy="334"]`)) == 1
  expect tab.count(css(".route ellipse")) == 2
}

const singles: List<Guest> = [
  :dither, :captain, :miss_pounce, :doctor, :vapour, :lamb, :gloam, :flint, :wren,
]

test "the chart's marks follow the scene that's showing" {
  tab = arrive()
  expect marked_unattached(tab) == singles
  let_fall(tab, "Handkerchief", "Pump Room")
  tab.click("Go on")
  expect marked_unattached(tab) == singles
  expect tab.is_visible(role(:img, "Captain Rakewell and Mrs Vapour: talked of"))
  tab.click("Go on")
  expect tab.has_text(css(".narration"), "The talk of the Captain and Mrs Vapour has ended.")
  expect marked_unattached(tab) == [:dither, :captain, :miss_pounce, :lamb, :gloam, :flint, :wren]
  expect tab.is_visible(role(:img, "Captain Rakewell and Mrs Vapour: speaking"))
  expect tab.is_visible(role(:img, "Lord Dither and Miss Pounce: talked of"))
  tab.click("Undo")
  expect marked_unattached(tab) == singles
  expect tab.is_visible(role(:img, "Captain Rakewell and Mrs Vapour: talked of"))
}

test "a broken match brings back the marks, and not the talk" {
  tab = open_at(progress_after([:drop(:handkerchief, :pump_room), :drop(:fan, :pump_room)]))
  expect marked_unattached(tab) == singles
  expect tab.is_visible(role(:img, "Captain Rakewell and Mrs Vapour: speaking"))
}

test "a portrait is described by its mark, for as long as it has one" {
  tab = arrive()
  mark = tab.attribute("Look up Mrs Vapour", "aria-describedby") else panic("no description")
  expect tab.name_of(css("#{mark}")) == "Mrs Vapour is unattached"
  play(tab, "Handkerchief", "Pump Room")
  expect tab.attribute("Look up Mrs Vapour", "aria-describedby") is none
}

test "each mark is on its guest's portrait, and on no other" {
  tab = arrive()
  portraits = tab.bounding_boxes(css(".sitter .frame"))
  for guest in singles {
    mark = tab.bounding_box(role(:img, "{guest.title} is unattached"))
    expect Guest.all.filter(other => portraits[Int(other)].overlaps(mark)) == [guest]
  }
}

test "no mark covers a name, a seal, a belonging or a heart, on a desktop or a phone" {
  set_time_limit(120s)

  // Each belonging goes through unattached hands, and leaves a seal there.
  moves: List<Move> = [
    :drop(:book, :tea_room), :drop(:fan, :orangery), :drop(:book, :tea_room),
    :drop(:book, :pump_room), :drop(:handkerchief, :tea_room),
  ]
  tab = arrive()
  tab.set_reduced_motion(true)
  tab.resize(each(320, 390, 1440), 900)
  for made in 1..=moves.size {
    resume(tab, progress_after(moves[..made], unread: 99))
    while tab.is_visible("Go on") {
      others = tab.bounding_boxes(css(".sitter text, .sitter .seal, .token, .tie path"))
      for mark in tab.bounding_boxes(css(".unattached")) {
        expect others.filter(other => other.overlaps(mark)) == []
      }

      tab.click("Go on")
    }
  }
}

test "the hearts and crosses on ties that the Masquerade makes cover no name, seal or lozenge" {
  set_time_limit(120s)
  both_free: List<Move> = [
    :sit_out, :drop(:fan, :card_room), :sit_out, :sit_out, :drop(:book, :terrace),
  ]
  seasons = [
    (
      masked_progress(
        both_free + all_sat_out,
        :flint,
        all_sat_out[..6] + [Move.drop(:handkerchief, :pump_room)],
      ),
      "Lord Dither and Miss Flint: a match",
    ),
    (
      masked_progress(good_assembly, :wren, [
        :drop(:fan, :orangery), :sit_out, :drop(:fan, :tea_room),
      ]),
      "Admiral Broadside and Mr Lamb: not speaking",
    ),
    (
      masked_progress(good_assembly, :vapour, [:sit_out, :drop(:fan, :pump_room)]),
      "Mrs Broadside and Mrs Vapour: not speaking",
    ),
    (
      masked_progress(good_assembly, :duchess, all_sat_out[..4] + [Move.drop(:fan, :terrace)]),
      "The Duchess of Quell and Miss Pounce: not speaking",
    ),
  ]
  tab = open_tab("/")
  tab.set_reduced_motion(true)
  tab.resize(each(320, 390, 1440), 900)
  for (progress, tie) in seasons {
    resume(tab, progress)
    mark = tab.bounding_box(css(".tie[aria-label='{tie}'] path"))
    others = tab.bounding_boxes(css(".sitter text, .sitter .seal, .unattached"))
    expect others.filter(other => other.overlaps(mark)) == []
  }
}
