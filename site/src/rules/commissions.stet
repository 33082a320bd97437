// What Aunt Agatha asks of you.
import ./ball { Ball, Item }
import ./evening { Move }
import ./guests { Guest }
import ./opinions

pub const friends_wanted = 6

// What she wants to be so at midnight. It's judged alike at either ball, however she words it.
pub type Commission =
  | make_friends
  | save_dither
  | lose_nothing
  | befriend(Guest)
  | make_match(Guest, Guest)
  | break_match(Guest, Guest)
  | start_quarrel(Guest, Guest)
  | mend_quarrel(Guest, Guest)
  | bring_home(Item)

// That a letter has six commissions is a rule of the game, and not a setting. The claims in
// letters.stet say six for themselves, and story/aunt.stet has a remark for each place and a reply
// for each score. With any other number here, the remarks don't compile.
pub const letter_size = 6

// The moves are her own way of doing all that she asks, one to a dance.
pub data Letter { commissions: List<Commission>, moves: List<Move> }

pub const assembly_letter = Letter {
  commissions: [
    :make_friends, :befriend(:duchess), :mend_quarrel(:admiral, :mrs_broadside),
    :make_match(:lamb, :wren), :save_dither, :lose_nothing,
  ],
  moves: [
    :drop(:book, :card_room), :drop(:handkerchief, :orangery), :drop(:book, :orangery),
    :drop(:fan, :card_room), :drop(:fan, :tea_room), :drop(:handkerchief, :terrace), :sit_out,
    :sit_out,
  ],
}

pub fn Commission.is_met(self, ball: Ball) -> Bool {
  match self {
    :make_friends => opinions.friends(ball).size >= friends_wanted
    :save_dither => ball.society.is_unattached(:dither)
    :lose_nothing => ball.errands.size == 0
    :befriend(guest) => opinions.friends(ball).has(guest)
    :make_match(a, b) => ball.society.terms(a, b) == :matched
    :break_match(a, b) => ball.society.terms(a, b) != :matched
    :start_quarrel(a, b) => ball.society.terms(a, b) == :quarrelled
    :mend_quarrel(a, b) => ball.society.are_speaking(a, b)
    :bring_home(item) => ball.is_in_hand(item)
  }
}

pub fn Letter.met(self, ball: Ball) -> List<Commission> {
  @commissions.filter(commission => commission.is_met(ball))
}

pub fn Letter.missed(self, ball: Ball) -> List<Commission> {
  @commissions.filter(commission => not commission.is_met(ball))
}
