// What the Masquerade looks like.
import test_tabs { css }
import ../rules/guests { Guest }
import ../rules/seasons { all_sat_out, good_assembly, masked_progress, progress_after }
import ../story/maskers { costume }
import ./steps { open_at }

with test_tabs

test "everyone is masked at the Masquerade, wherever they're drawn" {
  (dances, unread) = each((0, 2), (3, 1), (3, 0), (8, 0))
  tab = open_at(masked_progress(good_assembly, :flint, all_sat_out[..dances], unread: unread))
  tab.click("Look up Mr Lamb")
  expect tab.count(css(".eye")) > 15 and tab.count(css(".eye ~ .mask")) == tab.count(css(".eye"))
}

test "nobody is masked at the Assembly, or has a costume there" {
  tab = open_at(progress_after(good_assembly[..each(0, 8)]))
  tab.click("Look up Mr Lamb")
  expect tab.count(css(".mask, .costume, .lantern")) == 0
}

test "the who's who names each guest's costume" {
  tab = open_at(masked_progress(good_assembly, :flint, []))
  expect tab.count(css(".room:has(.lantern)")) == 6
  for guest in Guest.all {
    tab.click("Look up {guest.mention()}")
    expect tab.texts(css(".costume")) == ["Has come as {costume(guest)}."]
  }

  expect tab.is_visible("Has come as the Lord of Misrule.")
}
