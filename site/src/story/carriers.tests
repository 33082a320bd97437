import ./maskers { costume, masked_sight }

test "every guest has a scene of their own with every item" {
  (guest, item) = (each(Guest.all), each(Item.all))
  expect first_sight(guest, item).starts_with(guest.short_title)
  expect Item.all.count(other => first_sight(guest, other) == first_sight(guest, item)) == 1
  expect second_sight(guest).lower_ascii().contains(guest.short_title.lower_ascii())
}

test "every guest has other scenes at the Masquerade, in a costume that's theirs alone" {
  (guest, item) = (each(Guest.all), each(Item.all))
  scene = masked_sight(guest, item)
  expect scene.starts_with(guest.short_title) and scene != first_sight(guest, item)
  expect Item.all.count(other => masked_sight(guest, other) == scene) == 1
  expect Guest.all.count(other => costume(other) == costume(guest)) == 1
}
