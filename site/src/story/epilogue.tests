import ../rules/evening { Evening, Move }

test "there's a notice for exactly the pairs who could be matched" {
  // Only the news introduces one guest to another, so any evening has all the introductions.
  society = Evening.after(List.filled(8, Move.sit_out)).ball.society
  for at, a in Guest.all {
    for b in Guest.all[at + 1..] {
      could_match = a.is_single and b.is_single and society.terms(a, b) != :strangers
      expect (notice_of_match(a, b) is not none) == could_match
    }
  }
}
