import ../rules/programme { pairs_ever_introduced }

// This is positive if the guest is on one side of the line from a to b, and negative on the other.
fn side(a: Guest, b: Guest, guest: Guest) -> Int {
  (from, to, point) = (position(a), position(b), position(guest))
  (to.0 - from.0) * (point.1 - from.1) - (to.1 - from.1) * (point.0 - from.0)
}

test "no two ties cross, by the end of the season" {
  expect pairs_ever_introduced.size == 22
  for (a, b) in pairs_ever_introduced {
    for (c, d) in pairs_ever_introduced {
      expect side(a, b, c) * side(a, b, d) >= 0 or side(c, d, a) * side(c, d, b) >= 0
    }
  }
}

test "no tie comes near the portrait of someone else" {
  (a, b) = each(pairs_ever_introduced)
  (from, to) = (position(a), position(b))
  for guest in Guest.all.filter(guest => guest != a and guest != b) {
    for step in 0..=50 {
      across = from.0 + (to.0 - from.0) * step / 50 - position(guest).0
      down = from.1 + (to.1 - from.1) * step / 50 - position(guest).1
      expect across * across + down * down > 40 * 40
    }
  }
}
