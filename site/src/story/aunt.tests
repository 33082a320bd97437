import ../rules/commissions { assembly_letter }
import ../rules/evening { Evening }
import ../rules/letters { letter_for }
import ../rules/seasons { Season, good_assembly, one_left_behind }

test "your aunt thaws at two, four, five and six commissions" {
  expect List.filled_by(7, met => aunts_reply(:assembly, met).first_bytes(6).text())
    == ["I have", "I have", "You ap", "You ap", "Tolera", "Very n", "Everyt"]
  expect List.filled_by(7, met => aunts_reply(:masquerade, met).first_bytes(6).text())
    == ["My one", "My one", "I gath", "I gath", "Adequa", "All bu", "Everyt"]
}

fn requests(commissions: [Commission], start: Ball) -> List<Text> {
  List.filled_by(commissions.size, place => request(commissions[place], place, start))
}

test "the Assembly's letter reads in your aunt's own words" {
  expect requests(assembly_letter.commissions, Ball()) == [
    "Make six friends. They must both know you and like you.",
    "Let one of them be the Duchess.",
    "Get the Broadsides speaking again.",
    "See that poor Miss Wren has her curate.",
    "Keep my godson Dither single. Lady Pounce will strike at the Waltz.",
    "Bring all three things home. They are mine.",
  ]
}

test "a commission is worded to suit how the Masquerade opens" {
  start = Evening.after(good_assembly).masquerade(:flint).ball
  wordings: List<(Commission, Text)> = [
    (:befriend(:flint), "Keep Miss Flint for a friend."),
    (:befriend(:admiral), "Make a friend of the Admiral."),
    (:make_match(:lamb, :wren), "Hold Mr Lamb and Miss Wren to their match."),
    (:make_match(:gloam, :flint), "Make a match of Mr Gloam and Miss Flint."),
    (:break_match(:lamb, :wren), "Break off the match of Mr Lamb and Miss Wren."),
    (:break_match(:gloam, :flint), "Prevent any match of Mr Gloam and Miss Flint."),
    (:start_quarrel(:doctor, :flint), "Keep Dr Bolus and Miss Flint from making it up."),
    (:start_quarrel(:doctor, :usher), "Start a quarrel between Dr Bolus and Mr Usher."),
    (:start_quarrel(:dither, :captain), "Start a quarrel between Lord Dither and the Captain."),
    (:mend_quarrel(:doctor, :flint), "Get Dr Bolus and Miss Flint speaking again."),
    (:mend_quarrel(:doctor, :vapour), "Leave Dr Bolus and Mrs Vapour on speaking terms."),
    (:mend_quarrel(:admiral, :lamb), "Leave the Admiral and Mr Lamb on speaking terms."),
    (
      :mend_quarrel(:admiral, :mrs_broadside),
      "Leave the Admiral and Mrs Broadside on speaking terms.",
    ),
    (:bring_home(:fan), "Do not come home without the fan."),
  ]
  for (commission, words) in wordings { expect demand(commission, start) == words }
}

test "your aunt knows who has her handkerchief" {
  start = Evening.after(one_left_behind).masquerade(:usher).ball
  expect request(:bring_home(:handkerchief), 0, start)
    == "Bring home the handkerchief. I did not lend it to the Admiral."
}

test "any letter reads as six different commissions, each begun as her reply would name it" (
  season: Season,
) {
  opening = season.opening()
  commissions = letter_for(opening).commissions
  demands = commissions.map(commission => demand(commission, opening.ball))
  expect Set.of(demands).size == 6
  for place, words in requests(commissions, opening.ball) {
    expect words.starts_with(demands[place])
  }
}
