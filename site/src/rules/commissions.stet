// What Aunt Agatha asks of you.
import ./ball { Ball }
import ./evening { Move }
import ./opinions

pub const friends_wanted = 6

pub type Commission =
  | make_friends
  | charm_duchess
  | mend_broadsides
  | match_wren
  | save_dither
  | lose_nothing

// The moves are her own way of doing all that she asks, one to a dance.
pub data Letter { commissions: List<Commission>, moves: List<Move> }

pub const assembly_letter = Letter {
  commissions: [
    :make_friends, :charm_duchess, :mend_broadsides, :match_wren, :save_dither, :lose_nothing,
  ],
  moves: [
    :drop(:book, :card_room), :drop(:handkerchief, :orangery), :drop(:book, :orangery),
    :drop(:fan, :card_room), :drop(:fan, :tea_room), :drop(:handkerchief, :terrace), :sit_out,
    :sit_out,
  ],
}

pub fn Commission.is_met(self, ball: Ball) -> Bool {
  match self {
    :make_friends => opinions.friends(ball).size >= friends_wanted
    :charm_duchess => opinions.friends(ball).has(:duchess)
    :mend_broadsides => ball.society.are_speaking(:admiral, :mrs_broadside)
    :match_wren => ball.society.terms(:wren, :lamb) == :matched
    :save_dither => ball.society.is_unattached(:dither)
    :lose_nothing => ball.errands.size == 0
  }
}

pub fn Letter.met(self, ball: Ball) -> List<Commission> {
  @commissions.filter(commission => commission.is_met(ball))
}

pub fn Letter.missed(self, ball: Ball) -> List<Commission> {
  @commissions.filter(commission => not commission.is_met(ball))
}
