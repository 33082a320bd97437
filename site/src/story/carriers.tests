test "every guest has a scene of their own with every item" {
  (guest, item) = (each(Guest.all), each(Item.all))
  expect first_sight(guest, item).starts_with(guest.short_title)
  expect Item.all.count(other => first_sight(guest, other) == first_sight(guest, item)) == 1
  expect second_sight(guest).lower_ascii().contains(guest.short_title.lower_ascii())
}
