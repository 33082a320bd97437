test "a couple's first name has a capital only at the start of a sentence" {
  expect couple(:admiral, :captain) == "The Admiral and the Captain"
  expect mention_couple(:admiral, :captain) == "the Admiral and the Captain"
}
