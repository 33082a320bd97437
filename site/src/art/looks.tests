test "a mask is all that changes in a guest's look, and no two are alike" {
  guest = each(Guest.all)
  masked = look_of(guest, :masquerade)
  expect Look { ..masked, mask: none } == look_of(guest, :assembly)
  expect Guest.all.count(other => mask_of(other).ornament == masked.mask?.ornament) == 1
}
