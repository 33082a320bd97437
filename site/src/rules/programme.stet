// What would happen if you'd stayed at home: who knows whom, where they stand during each dance,
// and the one piece of news that each dance brings.
import ./guests { Guest }
import ./society { Society, has_same_introductions }

pub table Room | title: Str  | place: Str {
  card_room    | "Card Room" | "in the Card Room"
  ballroom     | "Ballroom"  | "in the Ballroom"
  tea_room     | "Tea Room"  | "in the Tea Room"
  orangery     | "Orangery"  | "in the Orangery"
  pump_room    | "Pump Room" | "in the Pump Room"
  terrace      | "Terrace"   | "on the Terrace"
}

pub type News =
  | no_news
  | introduced(Guest, Guest)
  | quarrelled(Guest, Guest)
  | seen_together(Guest, Guest)

pub table Dance | title: Str  | hour: Str | news: News {
  minuet        | "Minuet"    | "8.00"    | :no_news
  gavotte       | "Gavotte"   | "8.30"    | :introduced(:miss_pounce, :flint)
  cotillion     | "Cotillion" | "9.00"    | :quarrelled(:duchess, :dither)
  reel          | "Reel"      | "9.30"    | :introduced(:vapour, :gloam)
  interval      | "Interval"  | "10.00"   | :introduced(:lamb, :wren)
  quadrille     | "Quadrille" | "10.30"   | :quarrelled(:admiral, :captain)
  waltz         | "Waltz"     | "11.00"   | :seen_together(:dither, :miss_pounce)
  boulanger     | "Boulanger" | "11.30"   | :introduced(:gloam, :flint)
}

pub fn Dance.next(self) -> Dance? { Dance.all.get(Int(self) + 1) }

const old_acquaintances: List<(Guest, Guest)> = [
  (:usher, :lady_pounce), (:usher, :doctor), (:lady_pounce, :miss_pounce), (:miss_pounce, :dither),
  (:dither, :duchess), (:dither, :captain), (:duchess, :wren), (:wren, :captain),
  (:captain, :admiral), (:captain, :vapour), (:vapour, :doctor), (:doctor, :flint),
  (:admiral, :mrs_broadside), (:mrs_broadside, :lamb),
]

pub fn society_on_arrival() -> Society {
  claim result.acquaintances.size == 0
  claim has_only_old_ties(result)

  var society = introduce_all(old_acquaintances)
  spec introduced = society
  society.quarrel(:admiral, :mrs_broadside)
  society.quarrel(:doctor, :flint)
  society.see_together(:dither, :miss_pounce)
  society.see_together(:captain, :vapour)
  proof stays_introduced(introduced, society, old_acquaintances)
  society
}

// This is said of any list, which spares the prover going through the real one.
proof fn stays_introduced(before: Society, after: Society, pairs: [(Guest, Guest)]) {
  require has_introduced_only(before, pairs) and has_same_introductions(after, before)
  claim has_introduced_only(after, pairs)
}

fn introduce_all(pairs: [(Guest, Guest)]) -> Society {
  claim result.acquaintances.size == 0 and has_introduced_only(result, pairs)

  var society = Society()
  for at, (a, b) in pairs {
    invariant has_introduced_only(society, pairs[..at])

    society.introduce(a, b)
  }

  society
}

pub spec fn are_old_acquaintances(a: Guest, b: Guest) -> Bool {
  old_acquaintances.has((a, b)) or old_acquaintances.has((b, a))
}

pub spec fn has_only_old_ties(society: Society) -> Bool {
  has_introduced_only(society, old_acquaintances)
}

// These pairs have been introduced, and no others have.
spec fn has_introduced_only(society: Society, pairs: [(Guest, Guest)]) -> Bool {
  opaque
  every a: Guest {
    every b: Guest {
      (society.terms(a, b) != :strangers) == (pairs.has((a, b)) or pairs.has((b, a)))
    }
  }
}

// Each room's company, beginning with the guest who is nearest the door.
pub table company(dance: Dance, room: Room) -> List<Guest> {
  :minuet    | :card_room => [:admiral, :captain]
  :minuet    | :ballroom  => [:lady_pounce, :miss_pounce, :dither]
  :minuet    | :tea_room  => [:duchess, :wren]
  :minuet    | :orangery  => [:lamb, :mrs_broadside]
  :minuet    | :pump_room => [:vapour, :doctor, :usher]
  :minuet    | :terrace   => [:gloam, :flint]
  :gavotte   | :card_room => [:dither, :admiral]
  :gavotte   | :ballroom  => [:captain, :wren, :usher, :lady_pounce]
  :gavotte   | :tea_room  => [:mrs_broadside, :lamb, :duchess]
  :gavotte   | :orangery  => [:flint, :miss_pounce]
  :gavotte   | :pump_room => [:doctor, :vapour]
  :gavotte   | :terrace   => [:gloam]
  :cotillion | :card_room => [:lady_pounce, :mrs_broadside]
  :cotillion | :ballroom  => [:miss_pounce, :captain, :dither, :duchess]
  :cotillion | :tea_room  => [:wren, :lamb]
  :cotillion | :orangery  => [:vapour, :doctor]
  :cotillion | :pump_room => [:usher, :flint]
  :cotillion | :terrace   => [:admiral, :gloam]
  :reel      | :card_room => [:duchess, :lady_pounce, :wren]
  :reel      | :ballroom  => [:dither, :miss_pounce, :usher]
  :reel      | :tea_room  => [:doctor, :admiral]
  :reel      | :orangery  => [:lamb, :mrs_broadside]
  :reel      | :pump_room => [:gloam, :vapour]
  :reel      | :terrace   => [:captain, :flint]
  :interval  | :card_room => [:captain, :dither]
  :interval  | :ballroom  => [:usher, :gloam]
  :interval  | :tea_room  => [:wren, :lamb, :duchess]
  :interval  | :orangery  => [:miss_pounce, :lady_pounce]
  :interval  | :pump_room => [:mrs_broadside, :vapour, :doctor]
  :interval  | :terrace   => [:flint, :admiral]
  :quadrille | :card_room => [:admiral, :captain]
  :quadrille | :ballroom  => [:lady_pounce, :usher, :dither, :miss_pounce]
  :quadrille | :tea_room  => [:vapour, :gloam]
  :quadrille | :orangery  => [:duchess, :wren]
  :quadrille | :pump_room => [:doctor, :flint]
  :quadrille | :terrace   => [:lamb, :mrs_broadside]
  :waltz     | :card_room => [:mrs_broadside, :duchess]
  :waltz     | :ballroom  => [:dither, :miss_pounce, :lady_pounce]
  :waltz     | :tea_room  => [:usher, :admiral, :lamb]
  :waltz     | :orangery  => [:wren, :captain]
  :waltz     | :pump_room => [:vapour, :doctor]
  :waltz     | :terrace   => [:gloam, :flint]
  :boulanger | :card_room => [:doctor, :vapour]
  :boulanger | :ballroom  => [:miss_pounce, :dither, :captain, :usher]
  :boulanger | :tea_room  => [:lady_pounce, :duchess]
  :boulanger | :orangery  => [:lamb, :wren]
  :boulanger | :pump_room => [:flint, :gloam]
  :boulanger | :terrace   => [:admiral, :mrs_broadside]
}

// You stand by the door, so whoever is nearest to it finds what you drop.
pub fn finder(dance: Dance, room: Room) -> Guest { company(dance, room)[0] }

// When and where a guest would be the finder, from this dance on.
pub fn chances_to_find(guest: Guest, from: Dance) -> List<(Dance, Room)> {
  Dance.all[Int(from)..].filter_map(dance => {
    Room.all.first_where(room => finder(dance, room) == guest).map(room => (dance, room))
  })
}
