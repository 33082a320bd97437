test "a scene's picture has the giver on the left, and the taker on the right" {
  expect tableau_for(:passed(:fan, :wren, :captain), :assembly)
    == Tableau { left: look_of(:wren), right: look_of(:captain), token: :belonging(:fan) }
  expect tableau_for(:returned(:book, :usher, :wren), :assembly)
    == Tableau { left: look_of(:usher), right: your_look, token: :belonging(:book) }
}
