test "you're told that there's nothing to drop only when all three items are out" {
  var ball = Ball()
  for item in Item.all {
    expect advice(ball).heading == "Where will you be careless?"
    _ = ball.drop(item, :terrace)
  }

  expect advice(ball).heading == "You have nothing left to drop"
}
