// A save holds only your moves, so a change to anything here would alter the scenes, the letter or
// the score under someone who is halfway through. Bring these up to date only if that's intended.
import codec
import random { Rng }
import sha256
import ./ball { Item }
import ./evening { Evening, Move }
import ./guests { Guest }
import ./letters { letter_for }
import ./occasion { Occasion }
import ./programme { Dance, News, Room }
import ./seasons { good_assembly }

// In the Card Room, the Ballroom, the Tea Room, the Orangery, the Pump Room and on the Terrace.
table finders_in_saves(occasion: Occasion, dance: Dance) -> List<Guest> {
  :assembly   | :minuet    => [:admiral, :lady_pounce, :duchess, :lamb, :vapour, :gloam]
  :assembly   | :gavotte   => [:dither, :captain, :mrs_broadside, :flint, :doctor, :gloam]
  :assembly   | :cotillion => [:lady_pounce, :miss_pounce, :wren, :vapour, :usher, :admiral]
  :assembly   | :reel      => [:duchess, :dither, :doctor, :lamb, :gloam, :captain]
  :assembly   | :interval  => [:captain, :usher, :wren, :miss_pounce, :mrs_broadside, :flint]
  :assembly   | :quadrille => [:admiral, :lady_pounce, :vapour, :duchess, :doctor, :lamb]
  :assembly   | :waltz     => [:mrs_broadside, :dither, :usher, :wren, :vapour, :gloam]
  :assembly   | :boulanger => [:doctor, :miss_pounce, :lady_pounce, :lamb, :flint, :admiral]
  :masquerade | :minuet    => [:admiral, :lady_pounce, :duchess, :lamb, :vapour, :gloam]
  :masquerade | :gavotte   => [:wren, :miss_pounce, :usher, :captain, :mrs_broadside, :flint]
  :masquerade | :cotillion => [:doctor, :dither, :admiral, :gloam, :lady_pounce, :wren]
  :masquerade | :reel      => [:captain, :duchess, :vapour, :wren, :flint, :usher]
  :masquerade | :interval  => [:lamb, :mrs_broadside, :dither, :doctor, :gloam, :miss_pounce]
  :masquerade | :quadrille => [:lady_pounce, :flint, :duchess, :admiral, :vapour, :captain]
  :masquerade | :waltz     => [:gloam, :wren, :miss_pounce, :mrs_broadside, :dither, :doctor]
  :masquerade | :boulanger => [:admiral, :duchess, :lamb, :lady_pounce, :usher, :vapour]
}

table news_in_saves(occasion: Occasion, dance: Dance) -> News {
  :assembly   | :minuet    => :no_news
  :assembly   | :gavotte   => :introduced(:miss_pounce, :flint)
  :assembly   | :cotillion => :quarrelled(:duchess, :dither)
  :assembly   | :reel      => :introduced(:vapour, :gloam)
  :assembly   | :interval  => :introduced(:lamb, :wren)
  :assembly   | :quadrille => :quarrelled(:admiral, :captain)
  :assembly   | :waltz     => :seen_together(:dither, :miss_pounce)
  :assembly   | :boulanger => :introduced(:gloam, :flint)
  :masquerade | :minuet    => :no_news
  :masquerade | :gavotte   => :introduced(:mrs_broadside, :vapour)
  :masquerade | :cotillion => :introduced(:admiral, :lamb)
  :masquerade | :reel      => :seen_together(:gloam, :flint)
  :masquerade | :interval  => :introduced(:duchess, :miss_pounce)
  :masquerade | :quadrille => :introduced(:dither, :flint)
  :masquerade | :waltz     => :quarrelled(:doctor, :vapour)
  :masquerade | :boulanger => :seen_together(:captain, :wren)
}

test "every dance of both balls has the finders and the news that saved games rely on" {
  (occasion, dance) = (each(Occasion.all), each(Dance.all))
  expect Room.all.map(room => programme.finder(occasion, dance, room))
    == finders_in_saves(occasion, dance)
  expect programme.news_of(occasion, dance) == news_in_saves(occasion, dance)
}

test "after the good Assembly, Miss Flint and Mrs Vapour bring the letters that saved games rely on" {
  assembly = Evening.after(good_assembly)
  expect letter_for(assembly.masquerade(:flint)).commissions == [
    :mend_quarrel(:doctor, :flint), :break_match(:captain, :vapour), :befriend(:usher),
    :start_quarrel(:doctor, :usher), :befriend(:mrs_broadside), :befriend(:captain),
  ]
  expect letter_for(assembly.masquerade(:vapour)).commissions == [
    :start_quarrel(:dither, :captain), :befriend(:wren), :break_match(:lamb, :wren),
    :start_quarrel(:mrs_broadside, :vapour), :befriend(:admiral),
    :start_quarrel(:dither, :miss_pounce),
  ]
}

fn draw_moves(edit rng: Rng) -> List<Move> {
  var moves = List<Move>()
  for _ in Dance.all {
    moves.push(:drop(Item.all[rng.below(Item.all.size)], Room.all[rng.below(Room.all.size)]))
  }

  moves
}

// Plays a ball, and writes down its letter, what happened and what was met.
fn play_and_record(opening: Evening, edit rng: Rng, edit record: Text) -> Evening {
  letter = letter_for(opening)
  evening = opening.attempting(draw_moves(edit rng))
  record.add("{letter} {evening.scenes.map(scene => scene.event)} {letter.met(evening.ball)}\n")
  evening
}

// The by-laws, the guests and your aunt's way of writing can't be listed, so this takes a sample.
// The record has no prose, but it does have the names of cases, so renaming one changes it too.
test "two hundred fixed seasons have the scenes, the letters and the scores that saved games rely on" {
  set_time_limit(120s)
  var rng = random.new(1), record = ""
  for _ in 0..200 {
    assembly = play_and_record(Evening(), edit rng, edit record)
    offered = assembly.confidants()
    _ = play_and_record(
      assembly.masquerade(offered[rng.below(offered.size)]),
      edit rng,
      edit record,
    )
  }

  expect codec.hex(sha256.sha256(record))
    == "87685e558052191245e3de270f5c3284bedbc2ffcafe395fb2ceb69b1f33fa8e"
}
