// How the guests stand with each other, and which of them have been introduced to you.
import ./guests { Guest, master_of_ceremonies }

pub table Terms | are_speaking: Bool {
  strangers     | false
  quarrelled    | false
  civil         | true
  talked_of     | true
  matched       | true
}

pub type Society { ties: Map<(Guest, Guest), Terms>, pub readonly acquaintances: Set<Guest> }
  // Nobody is promised to two people at once.
  claim every a: Guest {
    every b: Guest {
      every c: Guest {
        if @terms(a, b) == :matched and @terms(a, c) == :matched { b == c }
      }
    }
  }
  // A match takes two people, and both have to be single.
  claim every a: Guest {
    every b: Guest {
      if @terms(a, b) == :matched { a != b and a.is_single and b.is_single }
    }
  }

pub fn Society.new() -> Society { Society { ties: Map(), acquaintances: Set() } }

// A tie is kept under one key, so two people can't disagree about how they stand.
fn pair(a: Guest, b: Guest) -> (Guest, Guest) {
  if Int(a) <= Int(b) { (a, b) } else { (b, a) }
}

pub fn Society.terms(self, a: Guest, b: Guest) -> Terms { @ties.get(pair(a, b)) else :strangers }

pub fn Society.are_speaking(self, a: Guest, b: Guest) -> Bool {
  claim result == (@terms(a, b) != :strangers and @terms(b, a) != :quarrelled)

  @terms(a, b).are_speaking
}

pub fn Society.may_address_you(self, guest: Guest) -> Bool {
  guest == master_of_ceremonies or @acquaintances.has(guest)
}

pub fn Society.is_unattached(self, guest: Guest) -> Bool {
  guest.is_single and Guest.all.all(other => @terms(guest, other) != :matched)
}

// Every pair who are on these terms, once each, with the higher rank first.
pub fn Society.pairs(self, terms: Terms) -> List<(Guest, Guest)> {
  @ties.keys().filter(((a, b)) => @terms(a, b) == terms)
}

pub fn Society.introduce_to_you(edit self, guest: Guest) { @acquaintances.add(guest) }

pub fn Society.introduce(edit self, a: Guest, b: Guest) {
  if @terms(a, b) == :strangers { @ties[pair(a, b)] = :civil }
}

// A quarrel ends any talk of a match, and any match.
pub fn Society.quarrel(edit self, a: Guest, b: Guest) {
  claim has_same_introductions(self, old self)

  if @are_speaking(a, b) { @ties[pair(a, b)] = :quarrelled }
}

pub fn Society.reconcile(edit self, a: Guest, b: Guest) {
  claim has_same_introductions(self, old self)

  if @terms(a, b) == :quarrelled { @ties[pair(a, b)] = :civil }
}

// Two unattached people who are seen together once are talked of, and twice is a match. If a love
// token passes between them, once is enough.
pub fn Society.see_together(edit self, a: Guest, b: Guest, has_token: Bool = false) {
  claim has_same_introductions(self, old self)

  if a == b or not (@are_speaking(a, b) and @is_unattached(a) and @is_unattached(b)) { return }
  @ties[pair(a, b)] = if has_token or @terms(a, b) == :talked_of { :matched } else { :talked_of }
}

spec fn has_same_introductions(one: Society, other: Society) -> Bool {
  one.acquaintances == other.acquaintances and every a: Guest {
    every b: Guest {
      (one.terms(a, b) == :strangers) == (other.terms(a, b) == :strangers)
    }
  }
}
