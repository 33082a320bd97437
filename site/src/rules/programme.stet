// What would happen if you'd stayed at home: who knows whom, where they stand during each dance,
// and the one piece of news that each dance brings.
import ./guests { Guest }
import ./occasion { Occasion }
import ./society { Society, has_same_introductions, has_same_terms, pair }

pub table Room | title: Str  | place: Str {
  card_room    | "Card Room" | "in the Card Room"
  ballroom     | "Ballroom"  | "in the Ballroom"
  tea_room     | "Tea Room"  | "in the Tea Room"
  orangery     | "Orangery"  | "in the Orangery"
  pump_room    | "Pump Room" | "in the Pump Room"
  terrace      | "Terrace"   | "on the Terrace"
}

pub type News =
  | no_news
  | introduced(Guest, Guest)
  | quarrelled(Guest, Guest)
  | seen_together(Guest, Guest)

pub table Dance | title: Str  | hour: Str {
  minuet        | "Minuet"    | "8.00"
  gavotte       | "Gavotte"   | "8.30"
  cotillion     | "Cotillion" | "9.00"
  reel          | "Reel"      | "9.30"
  interval      | "Interval"  | "10.00"
  quadrille     | "Quadrille" | "10.30"
  waltz         | "Waltz"     | "11.00"
  boulanger     | "Boulanger" | "11.30"
}

// The Masquerade's introductions are chosen so that something comes home even if you arrive with
// nothing to drop, whomever you confide in. slow/never_a_dead_evening.stet tries every case.
pub table news_of(occasion: Occasion, dance: Dance) -> News {
  _           | :minuet    => :no_news
  :assembly   | :gavotte   => :introduced(:miss_pounce, :flint)
  :assembly   | :cotillion => :quarrelled(:duchess, :dither)
  :assembly   | :reel      => :introduced(:vapour, :gloam)
  :assembly   | :interval  => :introduced(:lamb, :wren)
  :assembly   | :quadrille => :quarrelled(:admiral, :captain)
  :assembly   | :waltz     => :seen_together(:dither, :miss_pounce)
  :assembly   | :boulanger => :introduced(:gloam, :flint)
  :masquerade | :gavotte   => :introduced(:mrs_broadside, :vapour)
  :masquerade | :cotillion => :introduced(:admiral, :lamb)
  :masquerade | :reel      => :seen_together(:gloam, :flint)
  :masquerade | :interval  => :introduced(:duchess, :miss_pounce)
  :masquerade | :quadrille => :introduced(:dither, :flint)
  :masquerade | :waltz     => :quarrelled(:doctor, :vapour)
  :masquerade | :boulanger => :seen_together(:captain, :wren)
}

pub fn Dance.next(self) -> Dance? { Dance.all.get(Int(self) + 1) }

const old_acquaintances: List<(Guest, Guest)> = [
  (:usher, :lady_pounce), (:usher, :doctor), (:lady_pounce, :miss_pounce), (:miss_pounce, :dither),
  (:dither, :duchess), (:dither, :captain), (:duchess, :wren), (:wren, :captain),
  (:captain, :admiral), (:captain, :vapour), (:vapour, :doctor), (:doctor, :flint),
  (:admiral, :mrs_broadside), (:mrs_broadside, :lamb),
]

const introduced_by_news: List<(Guest, Guest)> = Occasion.all
  .flat_map(occasion => Dance.all.map(dance => news_of(occasion, dance)))
  .filter_map(news => if news is :introduced(a, b) { (a, b) } else { none })

// Every pair who have met by the end of the season, with the higher rank first.
pub const pairs_ever_introduced: List<(Guest, Guest)> =
  (old_acquaintances + introduced_by_news).map(((a, b)) => pair(a, b))

pub fn society_on_arrival() -> Society {
  claim result.acquaintances.size == 0 and result.occasion == :assembly
  claim has_only_old_ties(result)

  var society = introduce_all(old_acquaintances)
  spec introduced = society
  society.quarrel(:admiral, :mrs_broadside)
  society.quarrel(:doctor, :flint)
  society.see_together(:dither, :miss_pounce)
  society.see_together(:captain, :vapour)
  proof stays_introduced(introduced, society, old_acquaintances)
  society
}

// This is said of any list, which spares the prover going through the real one.
proof fn stays_introduced(before: Society, after: Society, pairs: [(Guest, Guest)]) {
  require has_introduced_only(before, pairs) and has_same_introductions(after, before)
  claim has_introduced_only(after, pairs)
}

fn introduce_all(pairs: [(Guest, Guest)]) -> Society {
  claim result.acquaintances.size == 0 and result.occasion == :assembly
  claim has_introduced_only(result, pairs)

  var society = Society()
  for at, (a, b) in pairs {
    invariant has_introduced_only(society, pairs[..at])

    society.introduce(a, b)
  }

  society
}

// Whether the programme has introduced two guests, once this dance of this ball has begun.
pub spec fn have_met(a: Guest, b: Guest, occasion: Occasion, now: Dance) -> Bool {
  are_old_acquaintances(a, b)
    or news_has_introduced(a, b, occasion, now)
    or (occasion == :masquerade and news_has_introduced(a, b, :assembly, :boulanger))
}

spec fn news_has_introduced(a: Guest, b: Guest, occasion: Occasion, now: Dance) -> Bool {
  any dance: Dance {
    news = news_of(occasion, dance)
    Int(dance) <= Int(now) and (news == :introduced(a, b) or news == :introduced(b, a))
  }
}

spec fn are_old_acquaintances(a: Guest, b: Guest) -> Bool {
  old_acquaintances.has((a, b)) or old_acquaintances.has((b, a))
}

pub spec fn has_only_old_ties(society: Society) -> Bool {
  has_introduced_only(society, old_acquaintances)
}

pub spec fn has_only_assembly_ties(society: Society) -> Bool {
  opaque
  every a: Guest {
    every b: Guest {
      (society.terms(a, b) != :strangers) == have_met(a, b, :assembly, :boulanger)
    }
  }
}

pub proof fn keeps_assembly_ties(midnight: Society, opening: Society) {
  require has_same_terms(midnight, opening)
  require every a: Guest {
    every b: Guest {
      (midnight.terms(a, b) != :strangers) == have_met(a, b, :assembly, :boulanger)
    }
  }

  claim has_only_assembly_ties(opening)
}

// These pairs have been introduced, and no others have.
spec fn has_introduced_only(society: Society, pairs: [(Guest, Guest)]) -> Bool {
  opaque
  every a: Guest {
    every b: Guest {
      (society.terms(a, b) != :strangers) == (pairs.has((a, b)) or pairs.has((b, a)))
    }
  }
}

// Each room's company, beginning with the guest who is nearest the door.
pub table company(occasion: Occasion, dance: Dance, room: Room) -> List<Guest> {
  _           | :minuet    | :card_room => [:admiral, :captain]
  _           | :minuet    | :ballroom  => [:lady_pounce, :miss_pounce, :dither]
  _           | :minuet    | :tea_room  => [:duchess, :wren]
  _           | :minuet    | :orangery  => [:lamb, :mrs_broadside]
  _           | :minuet    | :pump_room => [:vapour, :doctor, :usher]
  _           | :minuet    | :terrace   => [:gloam, :flint]
  :assembly   | :gavotte   | :card_room => [:dither, :admiral]
  :assembly   | :gavotte   | :ballroom  => [:captain, :wren, :usher, :lady_pounce]
  :assembly   | :gavotte   | :tea_room  => [:mrs_broadside, :lamb, :duchess]
  :assembly   | :gavotte   | :orangery  => [:flint, :miss_pounce]
  :assembly   | :gavotte   | :pump_room => [:doctor, :vapour]
  :assembly   | :gavotte   | :terrace   => [:gloam]
  :assembly   | :cotillion | :card_room => [:lady_pounce, :mrs_broadside]
  :assembly   | :cotillion | :ballroom  => [:miss_pounce, :captain, :dither, :duchess]
  :assembly   | :cotillion | :tea_room  => [:wren, :lamb]
  :assembly   | :cotillion | :orangery  => [:vapour, :doctor]
  :assembly   | :cotillion | :pump_room => [:usher, :flint]
  :assembly   | :cotillion | :terrace   => [:admiral, :gloam]
  :assembly   | :reel      | :card_room => [:duchess, :lady_pounce, :wren]
  :assembly   | :reel      | :ballroom  => [:dither, :miss_pounce, :usher]
  :assembly   | :reel      | :tea_room  => [:doctor, :admiral]
  :assembly   | :reel      | :orangery  => [:lamb, :mrs_broadside]
  :assembly   | :reel      | :pump_room => [:gloam, :vapour]
  :assembly   | :reel      | :terrace   => [:captain, :flint]
  :assembly   | :interval  | :card_room => [:captain, :dither]
  :assembly   | :interval  | :ballroom  => [:usher, :gloam]
  :assembly   | :interval  | :tea_room  => [:wren, :lamb, :duchess]
  :assembly   | :interval  | :orangery  => [:miss_pounce, :lady_pounce]
  :assembly   | :interval  | :pump_room => [:mrs_broadside, :vapour, :doctor]
  :assembly   | :interval  | :terrace   => [:flint, :admiral]
  :assembly   | :quadrille | :card_room => [:admiral, :captain]
  :assembly   | :quadrille | :ballroom  => [:lady_pounce, :usher, :dither, :miss_pounce]
  :assembly   | :quadrille | :tea_room  => [:vapour, :gloam]
  :assembly   | :quadrille | :orangery  => [:duchess, :wren]
  :assembly   | :quadrille | :pump_room => [:doctor, :flint]
  :assembly   | :quadrille | :terrace   => [:lamb, :mrs_broadside]
  :assembly   | :waltz     | :card_room => [:mrs_broadside, :duchess]
  :assembly   | :waltz     | :ballroom  => [:dither, :miss_pounce, :lady_pounce]
  :assembly   | :waltz     | :tea_room  => [:usher, :admiral, :lamb]
  :assembly   | :waltz     | :orangery  => [:wren, :captain]
  :assembly   | :waltz     | :pump_room => [:vapour, :doctor]
  :assembly   | :waltz     | :terrace   => [:gloam, :flint]
  :assembly   | :boulanger | :card_room => [:doctor, :vapour]
  :assembly   | :boulanger | :ballroom  => [:miss_pounce, :dither, :captain, :usher]
  :assembly   | :boulanger | :tea_room  => [:lady_pounce, :duchess]
  :assembly   | :boulanger | :orangery  => [:lamb, :wren]
  :assembly   | :boulanger | :pump_room => [:flint, :gloam]
  :assembly   | :boulanger | :terrace   => [:admiral, :mrs_broadside]
  :masquerade | :gavotte   | :card_room => [:wren, :duchess]
  :masquerade | :gavotte   | :ballroom  => [:miss_pounce, :dither, :lady_pounce]
  :masquerade | :gavotte   | :tea_room  => [:usher, :admiral]
  :masquerade | :gavotte   | :orangery  => [:captain, :lamb]
  :masquerade | :gavotte   | :pump_room => [:mrs_broadside, :vapour, :doctor]
  :masquerade | :gavotte   | :terrace   => [:flint, :gloam]
  :masquerade | :cotillion | :card_room => [:doctor, :usher]
  :masquerade | :cotillion | :ballroom  => [:dither, :captain, :miss_pounce, :vapour]
  :masquerade | :cotillion | :tea_room  => [:admiral, :lamb, :mrs_broadside]
  :masquerade | :cotillion | :orangery  => [:gloam, :flint]
  :masquerade | :cotillion | :pump_room => [:lady_pounce, :duchess]
  :masquerade | :cotillion | :terrace   => [:wren]
  :masquerade | :reel      | :card_room => [:captain, :admiral]
  :masquerade | :reel      | :ballroom  => [:duchess, :miss_pounce, :lady_pounce]
  :masquerade | :reel      | :tea_room  => [:vapour, :doctor]
  :masquerade | :reel      | :orangery  => [:wren, :lamb, :mrs_broadside]
  :masquerade | :reel      | :pump_room => [:flint, :gloam]
  :masquerade | :reel      | :terrace   => [:usher, :dither]
  :masquerade | :interval  | :card_room => [:lamb, :captain]
  :masquerade | :interval  | :ballroom  => [:mrs_broadside, :admiral]
  :masquerade | :interval  | :tea_room  => [:dither, :lady_pounce, :wren]
  :masquerade | :interval  | :orangery  => [:doctor, :vapour]
  :masquerade | :interval  | :pump_room => [:gloam, :usher, :flint]
  :masquerade | :interval  | :terrace   => [:miss_pounce, :duchess]
  :masquerade | :quadrille | :card_room => [:lady_pounce, :usher]
  :masquerade | :quadrille | :ballroom  => [:flint, :dither, :miss_pounce, :gloam]
  :masquerade | :quadrille | :tea_room  => [:duchess, :wren]
  :masquerade | :quadrille | :orangery  => [:admiral, :lamb]
  :masquerade | :quadrille | :pump_room => [:vapour, :doctor]
  :masquerade | :quadrille | :terrace   => [:captain, :mrs_broadside]
  :masquerade | :waltz     | :card_room => [:gloam, :duchess]
  :masquerade | :waltz     | :ballroom  => [:wren, :captain, :usher]
  :masquerade | :waltz     | :tea_room  => [:miss_pounce, :flint]
  :masquerade | :waltz     | :orangery  => [:mrs_broadside, :admiral, :lamb]
  :masquerade | :waltz     | :pump_room => [:dither, :lady_pounce]
  :masquerade | :waltz     | :terrace   => [:doctor, :vapour]
  :masquerade | :boulanger | :card_room => [:admiral, :dither]
  :masquerade | :boulanger | :ballroom  => [:duchess, :wren, :captain, :miss_pounce]
  :masquerade | :boulanger | :tea_room  => [:lamb, :mrs_broadside]
  :masquerade | :boulanger | :orangery  => [:lady_pounce, :gloam]
  :masquerade | :boulanger | :pump_room => [:usher, :doctor]
  :masquerade | :boulanger | :terrace   => [:vapour, :flint]
}

// You stand by the door, so whoever is nearest to it finds what you drop.
pub fn finder(occasion: Occasion, dance: Dance, room: Room) -> Guest {
  company(occasion, dance, room)[0]
}

// When and where a guest would be the finder, from this dance on.
pub fn chances_to_find(guest: Guest, occasion: Occasion, from: Dance) -> List<(Dance, Room)> {
  Dance.all[Int(from)..].filter_map(dance => {
    Room.all.first_where(room => finder(occasion, dance, room) == guest).map(room => (dance, room))
  })
}
