// How the guests stand with each other, and which of them have been introduced to you.
import ./guests { Guest, master_of_ceremonies }
import ./occasion { Occasion }

pub table Terms | are_speaking: Bool {
  strangers     | false
  quarrelled    | false
  civil         | true
  talked_of     | true
  matched       | true
}

pub type Attachment = unattached(talked_of_with: List<Guest>) | matched(Guest) | not_to_be_matched

pub type Society {
  ties: Map<(Guest, Guest), Terms>,
  pub readonly acquaintances: Set<Guest>,
  pub readonly occasion: Occasion = :assembly,
}
  claim every key, _ in @ties { Int(key.0) <= Int(key.1) }
  // Nobody is promised to two people at once.
  claim every a: Guest {
    every b: Guest {
      every c: Guest {
        if @terms(a, b) == :matched and @terms(a, c) == :matched { b == c }
      }
    }
  }
  // A match takes two people, and both have to be single.
  claim every a: Guest {
    every b: Guest {
      if @terms(a, b) == :matched { a != b and a.is_single and b.is_single }
    }
  }
  // Two guests are talked of only while both are unattached.
  claim @talks_only_of_the_unattached()

// Terms are mutual, so this says as much of b as of a.
spec fn Society.talks_only_of_the_unattached(self) -> Bool {
  opaque
  every a: Guest {
    every b: Guest {
      every c: Guest {
        if @terms(a, b) == :talked_of { a != b and a.is_single and @terms(a, c) != :matched }
      }
    }
  }
}

pub fn Society.new() -> Society {
  claim result.acquaintances.size == 0 and result.occasion == :assembly
  claim every a: Guest {
    every b: Guest { result.terms(a, b) == :strangers }
  }

  Society { ties: Map(), acquaintances: Set() }
}

// The same town at the Masquerade, where only your confidant knows you.
pub fn Society.masked(self, confidant: Guest) -> Society {
  claim has_same_terms(self, result) and result.occasion == :masquerade
  claim every guest: Guest { result.acquaintances.has(guest) == (guest == confidant) }

  Society { ties: @ties, acquaintances: Set.of([confidant]), occasion: :masquerade }
}

// A tie is kept under one key, so two people can't disagree about how they stand.
pub fn pair(a: Guest, b: Guest) -> (Guest, Guest) {
  if Int(a) <= Int(b) { (a, b) } else { (b, a) }
}

pub fn Society.terms(self, a: Guest, b: Guest) -> Terms { @ties.get(pair(a, b)) else :strangers }

pub proof fn terms_are_mutual(society: Society, a: Guest, b: Guest) {
  claim society.terms(a, b) == society.terms(b, a)
}

pub fn Society.are_speaking(self, a: Guest, b: Guest) -> Bool {
  claim result == (@terms(a, b) != :strangers and @terms(b, a) != :quarrelled)

  @terms(a, b).are_speaking
}

pub fn Society.may_address_you(self, guest: Guest) -> Bool {
  claim result == (@acquaintances.has(guest) or (guest == :usher and @occasion != :masquerade))

  (guest == master_of_ceremonies and @occasion == :assembly) or @acquaintances.has(guest)
}

pub fn Society.is_unattached(self, guest: Guest) -> Bool {
  claim result == (guest.is_single and every other: Guest { @terms(guest, other) != :matched })

  guest.is_single and Guest.all.all(other => @terms(guest, other) != :matched)
}

pub fn Society.attachment(self, guest: Guest) -> Attachment {
  claim match result {
    :unattached(others) => @is_unattached(guest)
      and every other: Guest { others.has(other) == (@terms(guest, other) == :talked_of) }
    :matched(partner) => @terms(guest, partner) == :matched
    :not_to_be_matched => not guest.is_single
  }

  if not guest.is_single { return :not_to_be_matched }
  if Guest.all.first_where(other => @terms(guest, other) == :matched) is some(partner) {
    return :matched(partner)
  }

  :unattached(Guest.all.filter(other => @terms(guest, other) == :talked_of))
}

// Every pair who are on these terms, once each, with the higher rank first.
pub fn Society.pairs(self, terms: Terms) -> List<(Guest, Guest)> {
  claim every (a, b) in result { @terms(a, b) == terms and Int(a) <= Int(b) }
  claim every a: Guest {
    every b: Guest {
      if terms != :strangers and @terms(a, b) == terms and Int(a) <= Int(b) { result.has((a, b)) }
    }
  }

  @ties.keys().filter(((a, b)) => @terms(a, b) == terms)
}

// The pairs who were talked of before, and are now simply on speaking terms.
pub fn ended_talk(before: Society, after: Society) -> List<(Guest, Guest)> {
  claim every a: Guest {
    every b: Guest {
      result.has((a, b))
        == (Int(a) < Int(b) and before.terms(a, b) == :talked_of and after.terms(a, b) == :civil)
    }
  }

  before.pairs(:talked_of).filter(((a, b)) => after.terms(a, b) == :civil)
}

pub fn Society.introduce_to_you(edit self, guest: Guest) {
  claim has_same_terms(old self, self)

  @acquaintances.add(guest)
}

pub fn Society.introduce(edit self, a: Guest, b: Guest) {
  spec were = old @terms(a, b)
  claim puts_on_terms(old self, self, a, b, if were == :strangers { :civil } else { were })

  if @terms(a, b) == :strangers { @ties[pair(a, b)] = :civil }
}

// A quarrel ends any talk of a match, and any match.
pub fn Society.quarrel(edit self, a: Guest, b: Guest) {
  spec were = old @terms(a, b)
  claim puts_on_terms(old self, self, a, b, if were == :strangers { were } else { :quarrelled })
  claim has_same_introductions(self, old self)

  if @are_speaking(a, b) { @ties[pair(a, b)] = :quarrelled }
}

pub fn Society.reconcile(edit self, a: Guest, b: Guest) {
  spec were = old @terms(a, b)
  claim puts_on_terms(old self, self, a, b, if were == :quarrelled { :civil } else { were })
  claim has_same_introductions(self, old self)

  if @terms(a, b) == :quarrelled { @ties[pair(a, b)] = :civil }
}

// Two unattached people who are seen together once are talked of, and twice is a match. If a love
// token passes between them, once is enough. A match ends all other talk of either of them.
pub fn Society.see_together(edit self, a: Guest, b: Guest, has_token: Bool = false) {
  claim sees_together(old self, self, a, b, has_token)
  claim has_same_introductions(self, old self) and has_same_ways(self, old self)

  if a == b or not (@are_speaking(a, b) and @is_unattached(a) and @is_unattached(b)) { return }
  if not has_token and @terms(a, b) == :civil {
    @ties[pair(a, b)] = :talked_of
    return
  }

  @end_talk_of(a)
  @end_talk_of(b)

  // Only their own talk has ended, so both are still free to be matched.
  spec hushed = self
  prove every c: Guest {
    every d: Guest {
      were = (old self).terms(c, d)
      @terms(c, d)
        == if were == :talked_of and (c == a or c == b or d == a or d == b) { :civil } else { were }
    }
  }

  prove @is_unattached(a) and @is_unattached(b)
  @ties[pair(a, b)] = :matched
  prove puts_on_terms(hushed, self, a, b, :matched)
  prove makes_match(old self, self, a, b)
}

fn Society.end_talk_of(edit self, guest: Guest) {
  claim every a: Guest {
    every b: Guest {
      were = (old self).terms(a, b)
      @terms(a, b) == if were == :talked_of and (a == guest or b == guest) { :civil } else { were }
    }
  }

  for (a, b), edit terms in @ties {
    if terms == :talked_of and (a == guest or b == guest) { terms = :civil }
  }
}

pub spec fn sees_together(
  before: Society,
  after: Society,
  a: Guest,
  b: Guest,
  has_token: Bool,
) -> Bool {
  opaque
  are_free = a != b and before.is_unattached(a) and before.is_unattached(b)
  match before.terms(a, b) {
    :civil if are_free and not has_token => puts_on_terms(before, after, a, b, :talked_of)
    :civil | :talked_of if are_free => makes_match(before, after, a, b)
    else => has_same_terms(before, after)
  }
}

// These two end up on these terms, and no other pair's change.
pub spec fn puts_on_terms(
  before: Society,
  after: Society,
  a: Guest,
  b: Guest,
  terms: Terms,
) -> Bool {
  every c: Guest {
    every d: Guest {
      is_the_pair = (c == a and d == b) or (c == b and d == a)
      after.terms(c, d) == if is_the_pair { terms } else { before.terms(c, d) }
    }
  }
}

// These two end up a match, and anyone else who was talked of with either is left on speaking
// terms. No other pair's terms change.
pub spec fn makes_match(before: Society, after: Society, a: Guest, b: Guest) -> Bool {
  opaque
  every c: Guest {
    every d: Guest {
      after.terms(c, d)
        == if (c == a and d == b) or (c == b and d == a) {
          :matched
        } else if before.terms(c, d) == :talked_of and (c == a or c == b or d == a or d == b) {
          :civil
        } else {
          before.terms(c, d)
        }
    }
  }
}

pub spec fn has_same_terms(one: Society, other: Society) -> Bool {
  every a: Guest {
    every b: Guest { one.terms(a, b) == other.terms(a, b) }
  }
}

pub spec fn has_same_introductions(one: Society, other: Society) -> Bool {
  one.occasion == other.occasion and one.acquaintances == other.acquaintances and every a: Guest {
    every b: Guest {
      (one.terms(a, b) == :strangers) == (other.terms(a, b) == :strangers)
    }
  }
}

// The same people are speaking, so an item would go by the same way.
pub spec fn has_same_ways(one: Society, other: Society) -> Bool {
  every a: Guest {
    every b: Guest { one.are_speaking(a, b) == other.are_speaking(a, b) }
  }
}
