// Finds the way back to you.
import ./guests { Guest }
import ./society { Society }

// Each person in a chain is on speaking terms with the next, and the last may address you.
pub spec fn is_chain(society: Society, from: Guest, chain: [Guest]) -> Bool {
  chain.size > 0
    and chain[0] == from
    and society.may_address_you(chain[chain.size - 1])
    and every i in 1..chain.size { society.are_speaking(chain[i - 1], chain[i]) }
}

pub spec fn is_shortest_chain(society: Society, from: Guest, chain: [Guest]) -> Bool {
  is_chain(society, from, chain) and every other: List<Guest> {
    if is_chain(society, from, other) { chain.size <= other.size }
  }
}

// No chain that's as short turns first to someone of higher rank.
pub spec fn defers_to_rank(society: Society, from: Guest, chain: [Guest]) -> Bool {
  chain.size < 2 or every other: List<Guest> {
    if is_chain(society, from, other) and other.size == chain.size {
      Int(chain[1]) <= Int(other[1])
    }
  }
}

pub spec fn is_next_on_shortest_chain(society: Society, from: Guest, to: Guest) -> Bool {
  any chain: List<Guest> {
    is_shortest_chain(society, from, chain)
      and defers_to_rank(society, from, chain)
      and chain.get(1) == to
  }
}

pub spec fn has_no_chain(society: Society, from: Guest) -> Bool {
  every chain: List<Guest> { not is_chain(society, from, chain) }
}

// Where two ways are equally short, each holder turns to the person of higher rank.
pub fn shortest_chain(society: Society, from: Guest) -> List<Guest>? {
  claim terminates
  claim never panics
  claim match result {
    some(chain) => is_shortest_chain(society, from, chain) and defers_to_rank(society, from, chain)
    none => has_no_chain(society, from)
  }

  chains = search(society)
  prove every other: List<Guest> {
    if is_chain(society, from, other) { is_within(chains, from, other.size) }
  } by {
    // The search has been round everyone on any other chain, so it found one that's as short.
    if is_chain(society, from, other) { no_chain_is_shorter(society, chains, from, other) }
  }

  // The same goes for the rest of that chain, so its second guest was there to be chosen.
  prove every other: List<Guest> {
    if is_chain(society, from, other) and other.size > 1 {
      is_within(chains, other[1], other.size - 1)
    }
  } by {
    if is_chain(society, from, other) and other.size > 1 {
      no_chain_is_shorter(society, chains, other[1], other[1..])
    }
  }

  chains.get(from)
}

// The chain from each guest who has one.
type Chains = Map<Guest, List<Guest>>

// This is a breadth-first search, outward from everyone who may address you.
fn search(society: Society) -> Chains {
  claim is_sound(society, result) and is_by_rank(society, result)
  claim every guest, _ in result { has_searched_round(society, result, guest) }

  var chains = chains_of_one(society), size = 1
  loop {
    invariant size >= 1 and is_sound(society, chains) and is_by_rank(society, chains)
    invariant every guest, chain in chains {
      chain.size <= size + 1 and (chain.size >= size or has_searched_round(society, chains, guest))
    }

    decreases (Guest.all.size - chains.size, Int(any _, chain in chains { chain.size > size }))

    proof pigeonhole_in_range(chains.keys(), guest => Int(guest), 0, Guest.all.size)
    if next_link(society, chains, size) is some((guest, neighbour)) {
      chains[guest] = [guest] + chains[neighbour]
    } else if chains.any((_, chain) => chain.size > size) {
      size += 1
    } else {
      return chains
    }
  }
}

fn chains_of_one(society: Society) -> Chains {
  claim is_sound(society, result) and every _, chain in result { chain.size == 1 }

  var chains = Map<Guest, List<Guest>>()
  for at, guest in Guest.all {
    invariant every other, chain in chains { chain == [other] and society.may_address_you(other) }
    invariant every other in Guest.all[..at] { society.may_address_you(other) == chains.has(other) }

    if society.may_address_you(guest) { chains[guest] = [guest] }
  }

  chains
}

// Finds someone who has no chain yet, and a neighbour of theirs who has one of this size.
fn next_link(society: Society, chains: Chains, size: Int) -> (Guest, Guest)? {
  claim if result is some((guest, neighbour)) {
    is_link(society, chains, size, guest, neighbour) and every other: Guest {
      if is_link(society, chains, size, guest, other) { Int(neighbour) <= Int(other) }
    }
  }

  claim if result is none {
    every guest: Guest {
      every neighbour: Guest { not is_link(society, chains, size, guest, neighbour) }
    }
  }

  for guest in Guest.all {
    found = Guest.all.first_where(other => is_link(society, chains, size, guest, other))
    if found is some(neighbour) { return (guest, neighbour) }
  }

  none
}

fn is_link(society: Society, chains: Chains, size: Int, guest: Guest, neighbour: Guest) -> Bool {
  not chains.has(guest)
    and chains.get(neighbour) is some(chain)
    and chain.size == size
    and society.are_speaking(guest, neighbour)
}

spec fn is_within(chains: Chains, guest: Guest, size: Int) -> Bool {
  chains.get(guest) is some(chain) and chain.size <= size
}

// Every chain is a real one, and those who may address you need nobody else.
spec fn is_sound(society: Society, chains: Chains) -> Bool {
  (every guest, chain in chains { is_chain(society, guest, chain) }) and every guest: Guest {
    if society.may_address_you(guest) { is_within(chains, guest, 1) }
  }
}

// Each chain turns first to the highest in rank of those who are nearer to you.
spec fn is_by_rank(society: Society, chains: Chains) -> Bool {
  every guest, chain in chains {
    every other: Guest {
      if chain.size > 1
          and society.are_speaking(guest, other)
          and is_within(chains, other, chain.size - 1) {
        Int(chain[1]) <= Int(other)
      }
    }
  }
}

// All who speak to this guest have a chain that's at most one longer than theirs.
spec fn has_searched_round(society: Society, chains: Chains, guest: Guest) -> Bool {
  every other: Guest {
    if chains.get(guest) is some(chain) and society.are_speaking(other, guest) {
      is_within(chains, other, chain.size + 1)
    }
  }
}

proof fn no_chain_is_shorter(society: Society, chains: Chains, from: Guest, chain: [Guest]) {
  require is_sound(society, chains) and is_chain(society, from, chain)
  require every guest, _ in chains { has_searched_round(society, chains, guest) }
  claim is_within(chains, from, chain.size)

  if chain.size > 1 { no_chain_is_shorter(society, chains, chain[1], chain[1..]) }
}

// Whoever had no chain still has none, if nobody new is speaking or may address you.
pub proof fn opens_no_way(before: Society, after: Society) {
  require every guest: Guest {
    before.may_address_you(guest) or not after.may_address_you(guest)
  }

  require every a: Guest {
    every b: Guest { before.are_speaking(a, b) or not after.are_speaking(a, b) }
  }

  claim every guest: Guest {
    if has_no_chain(before, guest) { has_no_chain(after, guest) }
  }
}

pub spec fn has_chain_within(society: Society, from: Guest, hands: Int) -> Bool {
  any chain: List<Guest> { is_chain(society, from, chain) and chain.size <= hands }
}

// A pass brings an item nearer, even if the giver then quarrels, since no shortest chain doubles
// back.
pub proof fn gets_nearer(before: Society, after: Society, from: Guest, to: Guest, hands: Int) {
  require is_next_on_shortest_chain(before, from, to) and has_chain_within(before, from, hands)
  require after.acquaintances == before.acquaintances and after.occasion == before.occasion
  require every a: Guest {
    every b: Guest {
      a == from or b == from or after.are_speaking(a, b) == before.are_speaking(a, b)
    }
  }

  claim has_chain_within(after, to, hands - 1)

  prove every chain: List<Guest> {
    if is_shortest_chain(before, from, chain) and chain.get(1) == to {
      is_chain(after, to, chain[1..]) and has_chain_within(after, to, hands - 1)
    }
  } by {
    prove every at in 1..chain.size { chain[at] != from } by {
      prove is_chain(before, chain[at], chain[at..])
    }
  }
}
