// What Aunt Agatha has asked of you. All six can be done in one evening.
import ./ball { Ball }
import ./opinions

pub const friends_wanted = 6

pub table Commission | request: Str {
  make_friends       | "Make six friends. They must both know you and like you."
  charm_duchess      | "Let one of them be the Duchess."
  mend_broadsides    | "Get the Broadsides speaking again."
  match_wren         | "See that poor Miss Wren has her curate."
  save_dither        | "Keep my godson Dither single. Lady Pounce will strike at the Waltz."
  lose_nothing       | "Bring all three things home. They are mine."
}

pub fn Commission.is_met(self, ball: Ball) -> Bool {
  match self {
    :make_friends => opinions.friends(ball).size >= friends_wanted
    :charm_duchess => opinions.friends(ball).has(:duchess)
    :mend_broadsides => ball.society.are_speaking(:admiral, :mrs_broadside)
    :match_wren => ball.society.terms(:wren, :lamb) == :matched
    :save_dither => ball.society.is_unattached(:dither)
    :lose_nothing => ball.errands.size == 0
  }
}

pub fn met(ball: Ball) -> List<Commission> {
  Commission.all.filter(commission => commission.is_met(ball))
}
