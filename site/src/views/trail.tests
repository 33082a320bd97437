import ../rules/evening { Evening }

test "an item that's freed starts a trail of its own" {
  scenes = Evening.after([:drop(:fan, :orangery), :drop(:book, :tea_room)]).scenes
  expect trail(scenes[..scenes.size - 4])
    == [:mrs_broadside, :admiral, :captain, :vapour, :doctor, :usher]
  expect trail(scenes[..scenes.size - 1]) == [:lamb, :mrs_broadside]
  expect trail(scenes) == []
}

test "an item that's freed in its bearer's hands doesn't keep the last one's trail" {
  scenes = Evening.after([:drop(:book, :terrace), :drop(:fan, :terrace), :sit_out]).scenes
  expect trail(scenes[..scenes.size - 1]) == [:gloam, :vapour, :doctor, :usher]
  expect trail(scenes) == [:gloam]
}
