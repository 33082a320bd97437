import ../rules/ball { Ball }
import ../rules/evening { Evening }
import ../rules/seasons { good_assembly }

test "a scene's picture has the giver on the left, and the taker on the right" {
  expect tableau_for(Scene { event: :passed(:fan, :wren, :captain), ball: Ball() }) == Tableau {
    left: look_of(:wren, :assembly),
    right: look_of(:captain, :assembly),
    token: :belonging(:fan),
  }

  expect tableau_for(Scene { event: :returned(:book, :usher, :wren), ball: Ball() }) == Tableau {
    left: look_of(:usher, :assembly),
    right: your_look(:assembly),
    token: :belonging(:book),
  }
}

test "the Masquerade opens with a picture of you and your confidant" {
  expect tableau_for(Evening.after(good_assembly).masquerade(:flint).scenes[0]) == Tableau {
    left: your_look(:masquerade),
    right: look_of(:flint, :masquerade),
    token: :nothing,
  }
}
