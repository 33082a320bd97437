import ../rules/evening { Evening }
import ../rules/seasons { all_sat_out }

// Only the news introduces one guest to another, so any evening has all the introductions.
fn could_match(evening: Evening, a: Guest, b: Guest) -> Bool {
  a.is_single and b.is_single and evening.ball.society.terms(a, b) != :strangers
}

test "there's a notice for exactly the pairs who could be matched, and another if it could last" {
  assembly = Evening.after(all_sat_out)
  masquerade = assembly.masquerade(:usher).attempting(all_sat_out)
  for at, a in Guest.all {
    for b in Guest.all[at + 1..] {
      expect (notice_of_match(a, b) is not none) == could_match(masquerade, a, b)
      expect (notice_a_week_on(a, b) is not none) == could_match(assembly, a, b)
    }
  }
}
