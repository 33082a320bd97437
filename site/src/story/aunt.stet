// Your aunt's own words.
import ../rules/ball { Ball }
import ../rules/commissions { Commission, letter_size }
import ../rules/evening { Move }
import ../rules/guests { Guest }
import ../rules/occasion { Occasion }
import ../rules/programme { Dance }
import ./names { mention_couple }

pub table salutation(occasion: Occasion) -> Str {
  :assembly   => "My dear niece, I know that you will speak to nobody. However, by midnight:"
  :masquerade => "My dear niece, I hear that you are to be masked. It can only help. By midnight:"
}

// The Assembly's letter has its own words for three commissions that either letter might hold.
table own_words(occasion: Occasion, commission: Commission) -> Str? {
  :assembly | :befriend(:duchess)                     => "Let one of them be the Duchess."
  :assembly | :mend_quarrel(:admiral, :mrs_broadside) => "Get the Broadsides speaking again."
  :assembly | :make_match(:lamb, :wren)               => "See that poor Miss Wren has her curate."
  _         | _                                       => none
}

// A commission in one sentence, which can stand by itself in her reply. It suits how things stood
// at the `start` of the evening.
pub fn demand(commission: Commission, start: Ball) -> Text {
  // "One of them" can't stand by itself, so a friend is always asked for in the usual words.
  if commission is not :befriend(_) and own_words(start.occasion(), commission) is some(words) {
    return words
  }

  is_so = commission.is_met(start)
  match commission {
    :make_friends => "Make six friends."
    :save_dither => "Keep my godson Dither single."
    :lose_nothing => "Bring all three things home."
    :befriend(guest) if is_so => "Keep {guest.mention()} for a friend."
    :befriend(guest) => "Make a friend of {guest.mention()}."
    :make_match(a, b) if is_so => "Hold {mention_couple(a, b)} to their match."
    :make_match(a, b) => "Make a match of {mention_couple(a, b)}."
    :break_match(a, b) if is_so => "Prevent any match of {mention_couple(a, b)}."
    :break_match(a, b) => "Break off the match of {mention_couple(a, b)}."
    :start_quarrel(a, b) if is_so => "Keep {mention_couple(a, b)} from making it up."
    :start_quarrel(a, b) => "Start a quarrel between {mention_couple(a, b)}."
    :mend_quarrel(a, b) if start.society.terms(a, b) == :quarrelled =>
      "Get {mention_couple(a, b)} speaking again."
    :mend_quarrel(a, b) => "Leave {mention_couple(a, b)} on speaking terms."
    :bring_home(item) if is_so => "Do not come home without the {item.name}."
    :bring_home(item) => "Bring home the {item.name}."
  }
}

// A commission as it's written at this place in her letter.
pub fn request(commission: Commission, place: Int, start: Ball) -> Text {
  if own_words(start.occasion(), commission) is some(own) { return own }
  words = demand(commission, start)
  match commission {
    :make_friends => "{words} They must both know you and like you."
    :save_dither => "{words} Lady Pounce will strike at the Waltz."
    :lose_nothing => "{words} They are mine."
    :befriend(guest) => "{words} {use_of(guest)}"
    :bring_home(item) if start.errands.get(item) is some(errand) =>
      "{words} I did not lend it to {errand.holder.mention()}."
    :bring_home(_) => "{words} I have counted."
    :make_match(_, _) => "{words} {on_matches[place]}"
    :break_match(_, _) => "{words} {on_partings[place]}"
    :start_quarrel(_, _) => "{words} {on_quarrels[place]}"
    :mend_quarrel(_, _) => "{words} {on_truces[place]}"
  }
}

table use_of(guest: Guest) -> Str {
  :duchess       => "I want her pew."
  :dither        => "He is lost without someone."
  :lady_pounce   => "She is safer seen close to."
  :admiral       => "He knows a man with brandy."
  :mrs_broadside => "I am after her cook."
  :captain       => "Sign nothing."
  :miss_pounce   => "It will vex her mother."
  :doctor        => "He may take something off my bill."
  :vapour        => "She has a will to make."
  :lamb          => "I may need a word put in."
  :gloam         => "I wish to be left out of his poems."
  :flint         => "She is to dig my ha-ha."
  :wren          => "She hears everything."
  :usher         => "I will not sit by the door again."
}

// She has a remark for each place in the letter, so that she never repeats herself.

const on_matches: [Str; letter_size] = [
  "I have already bought the hat.", "It will spare two other people.", "I have five guineas on it.",
  "They need not be consulted.", "I have told the Bishop.", "I am fond of cake.",
]

const on_partings: [Str; letter_size] = [
  "I was not consulted.", "They will thank me at my funeral.", "I will not buy another toast rack.",
  "I have other plans for both.", "It has gone on for days.", "It looks wrong in the paper.",
]

const on_quarrels: [Str; letter_size] = [
  "They compare my letters.", "I cannot have both to dinner.", "It has been a quiet winter.",
  "They know what they did.", "It will give them an interest.", "I have my reasons.",
]

const on_truces: [Str; letter_size] = [
  "I need them both for whist.", "I am tired of hearing both sides.", "They need not mean it.",
  "I have only the one sofa.", "Sulking is for family.", "I will not carry messages.",
]

pub table aunts_reply(occasion: Occasion, commissions_met: Int) -> Str {
  :assembly   | 0..=1 => "I have read the paper. I am altering my will, and have sent for a larger pen."
  :assembly   | 2..=3 => "You appear to have dropped things at random. I did not send you there to moult."
  :assembly   | 4     => "Tolerable. At your age I had settled two counties with a glove, but tolerable."
  :assembly   | 5     => "Very nearly all that I asked. I shall dwell on the remainder at Christmas."
  :assembly   | _     => "Everything, and without a word out of turn. You may keep the fan. Next year, Bath."
  :masquerade | 0..=1 => "My one comfort is that nobody knew who you were. I advise you to keep the mask."
  :masquerade | 2..=3 => "I gather that you went as Chance. It was thought very like."
  :masquerade | 4     => "Adequate. I once did as much in a sedan chair, with the blinds down, but adequate."
  :masquerade | 5     => "All but one. I am having the one worked on a cushion for you."
  :masquerade | _     => "Everything, and nobody can prove that it was you. I begin to see a likeness."
}

pub fn instruction(dance: Dance, move: Move) -> Text {
  match move {
    :drop(item, room) => "{dance.title}: the {item.name} {room.place}."
    :sit_out => "{dance.title}: sit out."
  }
}
