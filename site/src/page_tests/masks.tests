// What the Masquerade looks like.
import test_tabs { css, open_tab }
import ../rules/evening { Move }
import ../rules/guests { Guest }
import ../rules/seasons { all_sat_out, good_assembly }
import ../story/maskers { costume }
import ./steps { masked_progress, open_at, progress_after, resume }

with test_tabs

test "everyone is masked at the Masquerade, wherever they're drawn" {
  (dances, unread) = each((0, 2), (3, 1), (3, 0), (8, 0))
  tab = open_at(masked_progress(good_assembly, :flint, all_sat_out[..dances], unread: unread))
  tab.click("Look up Mr Lamb")
  expect tab.count(css(".eye")) > 15 and tab.count(css(".eye ~ .mask")) == tab.count(css(".eye"))
}

test "nobody is masked at the Assembly, or has a costume there" {
  tab = open_at(progress_after(good_assembly[..each(0, 8)]))
  tab.click("Look up Mr Lamb")
  expect tab.count(css(".mask, .costume, .lantern")) == 0
}

test "the who's who names each guest's costume" {
  tab = open_at(masked_progress(good_assembly, :flint, []))
  expect tab.count(css(".room:has(.lantern)")) == 6
  for guest in Guest.all {
    tab.click("Look up {guest.mention()}")
    expect tab.texts(css(".costume")) == ["Has come as {costume(guest)}."]
  }

  expect tab.is_visible("Has come as the Lord of Misrule.")
}

test "the hearts and crosses on the new ties cover no name, seal or lozenge" {
  set_time_limit(120s)
  both_free: List<Move> = [
    :sit_out, :drop(:fan, :card_room), :sit_out, :sit_out, :drop(:book, :terrace),
  ]
  seasons = [
    (
      masked_progress(
        both_free + all_sat_out,
        :flint,
        all_sat_out[..6] + [Move.drop(:handkerchief, :pump_room)],
      ),
      "Lord Dither and Miss Flint: a match",
    ),
    (
      masked_progress(good_assembly, :wren, [
        :drop(:fan, :orangery), :sit_out, :drop(:fan, :tea_room),
      ]),
      "Admiral Broadside and Mr Lamb: not speaking",
    ),
    (
      masked_progress(good_assembly, :vapour, [:sit_out, :drop(:fan, :pump_room)]),
      "Mrs Broadside and Mrs Vapour: not speaking",
    ),
    (
      masked_progress(good_assembly, :duchess, all_sat_out[..4] + [Move.drop(:fan, :terrace)]),
      "The Duchess of Quell and Miss Pounce: not speaking",
    ),
  ]
  tab = open_tab("/")
  tab.set_reduced_motion(true)
  tab.resize(each(320, 390, 1440), 900)
  for (progress, tie) in seasons {
    resume(tab, progress)
    mark = tab.bounding_box(css(".tie[aria-label='{tie}'] path"))
    others = tab.bounding_boxes(css(".sitter text, .sitter .seal, .unattached"))
    expect others.filter(other => other.overlaps(mark)) == []
  }
}
