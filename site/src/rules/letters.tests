import ./seasons { Season, all_sat_out, good_assembly, one_left_behind, three_left_behind }

// The guest, the pair or the thing that a commission names, if it names one.
fn subject(commission: Commission) -> Text? {
  match commission {
    :befriend(guest) => guest.name
    :bring_home(item) => item.name
    :make_match(a, b) | :break_match(a, b) | :start_quarrel(a, b) | :mend_quarrel(a, b) =>
      [a.name, b.name].sorted().join(" ")
    :make_friends | :save_dither | :lose_nothing => none
  }
}

fn expect_fair_letter(opening: Evening) {
  letter = letter_for(opening)
  expect letter.commissions.size == 6 and Set.of(letter.commissions.filter_map(subject)).size == 6
  expect letter.moves.size == 8
  var evening = copy opening
  for move in letter.moves {
    expect evening.allows(move)
    evening.play(move)
  }

  expect evening.is_over and letter.met(evening.ball) == letter.commissions
}

test "any letter is about six different things, and her moves do them all" (season: Season) {
  expect_fair_letter(season.opening())
}

test "after four very different Assemblies, each letter is fair, and none is met by sitting out" {
  assembly = Evening.after(each(good_assembly, all_sat_out, one_left_behind, three_left_behind))
  for confidant in assembly.confidants() {
    opening = assembly.masquerade(confidant)
    expect_fair_letter(opening)
    letter = letter_for(opening)
    expect letter.met(opening.ball) == []
    expect letter.missed(opening.attempting(all_sat_out).ball) != []
  }
}

test "your aunt asks for what you left behind" {
  letter = letter_for(Evening.after(one_left_behind).masquerade(:usher))
  expect letter.commissions.has(:bring_home(:handkerchief))
}

test "each confidant brings a different letter" {
  assembly = Evening.after(good_assembly)
  letters = assembly.confidants().map(guest => letter_for(assembly.masquerade(guest)).commissions)
  expect Set.of(letters).size == 7
}

test "your aunt has six things to ask even of an evening in which nothing happens" (
  season: Season,
) {
  ball = season.opening().ball
  var rng = random.new(0)
  chosen = choose(outcomes(ball, ball), ball, ball, edit rng).map(outcome => outcome.commission)
  expect Set.of(chosen.filter_map(subject)).size == 6
    and chosen.all(commission => commission.is_met(ball))
}
