// Your aunt's own words.
import ../rules/commissions { Commission }
import ../rules/evening { Move }
import ../rules/programme { Dance }

// A commission in one sentence, which can stand by itself in her reply.
pub fn demand(commission: Commission) -> Text {
  match commission {
    :make_friends => "Make six friends."
    :charm_duchess => "Make a friend of the Duchess."
    :mend_broadsides => "Get the Broadsides speaking again."
    :match_wren => "See that poor Miss Wren has her curate."
    :save_dither => "Keep my godson Dither single."
    :lose_nothing => "Bring all three things home."
    :befriend(guest) => "Make a friend of {guest.mention()}."
    :make_match(a, b) => "Make a match of {a.mention()} and {b.mention()}."
    :break_match(a, b) => "Break off the match of {a.mention()} and {b.mention()}."
    :start_quarrel(a, b) => "Set {a.mention()} and {b.mention()} quarrelling."
    :mend_quarrel(a, b) => "Get {a.mention()} and {b.mention()} speaking again."
    :bring_home(item) => "Bring home the {item.name}."
  }
}

// A commission as her letter has it.
pub fn request(commission: Commission) -> Text {
  match commission {
    :make_friends => "{demand(commission)} They must both know you and like you."
    :charm_duchess => "Let one of them be the Duchess."
    :save_dither => "{demand(commission)} Lady Pounce will strike at the Waltz."
    :lose_nothing => "{demand(commission)} They are mine."
    else => demand(commission)
  }
}

pub table aunts_reply(commissions_met: Int) -> Str {
  0..=1 => "I have read the paper. I am altering my will, and have sent for a larger pen."
  2..=3 => "You appear to have dropped things at random. I did not send you there to moult."
  4     => "Tolerable. At your age I had settled two counties with a glove, but tolerable."
  5     => "Very nearly all that I asked. I shall dwell on the remainder at Christmas."
  else  => "Everything, and without a word out of turn. You may keep the fan. Next year, Bath."
}

pub fn instruction(dance: Dance, move: Move) -> Text {
  match move {
    :drop(item, room) => "{dance.title}: the {item.name} {room.place}."
    :sit_out => "{dance.title}: sit out."
  }
}
