// What the Assembly's paper reports, and your aunt's reply in it.
import test_tabs { css }
import ../rules/ball { Item }
import ../rules/commissions { assembly_letter }
import ../rules/evening { Move }
import ../rules/opinions { friends }
import ../rules/programme { Room }
import ../rules/seasons { all_sat_out, as_moves, progress_after }
import ../story/names { couple }
import ./steps { arrive, ask_for_moves, obey, open_at, play, sit_out, start_again }

with test_tabs

test "a perfect evening is reported in full" {
  tab = arrive()
  play(tab, "Book", "Card Room")
  play(tab, "Handkerchief", "Orangery")
  play(tab, "Book", "Orangery")
  play(tab, "Fan", "Card Room")
  play(tab, "Fan", "Tea Room")
  play(tab, "Handkerchief", "Terrace")
  play(tab, "Book", "Tea Room")  // This introduces Mr Usher, who doesn't care for it.
  play(tab, "Book", "Terrace")   // You know the Admiral already.
  expect tab.has_text(
    css(".lead"),
    "had 8 accidents at last night’s Assembly, and obtained 7 introductions.",
  )
  expect tab.texts(css(".matches b")).sorted()
    == ["Miss Pounce and Miss Flint", "Mr Lamb and Miss Wren", "The Captain and Mrs Vapour"]
  expect tab.texts(css(".friends b")) == [
    "The Duchess of Quell",
    "Admiral Broadside",
    "Mrs Vapour",
    "Mr Lamb",
    "Miss Flint",
    "Miss Wren",
  ]
  expect tab.is_visible("Your aunt replies: 6 of 6") and tab.count(css(".lost")) == 0
  expect tab.has_text(css(".newspaper footer"), "You may keep the fan")
  expect tab.has_text(css(".matches"), "Mr Lamb and Miss Wren. They will have eighty pounds a year")
  expect tab.has_text(css(".friends"), "Mr Lamb thinks her one of the meek.")
}

test "a wallflower's evening ends with no friends, and a fan left behind" {
  tab = arrive()
  sit_out(tab, 7)
  play(tab, "Fan", "Terrace")
  expect tab.has_text(
    css(".lead"),
    "had 1 accident at last night’s Assembly, and obtained 0 introductions.",
  )
  expect tab.texts(css(".matches b")) == ["Lord Dither and Miss Pounce"]
  expect tab.texts(css(".friends p")) == ["This space is available to advertisers."]
  expect tab.texts(css(".lost p"))
    == ["A fan, by the Admiral, who knows whose it is but cannot say so."]
  expect tab.texts(css(".quarrels p")) == [
    "The Duchess and Lord Dither. The Admiral and the Captain. Dr Bolus and Miss Flint. "
      + "The Admiral and Mrs Broadside.",
  ]
  expect tab.is_visible("Your aunt replies: 0 of 6")
  expect tab.has_text(css(".newspaper footer"), "I am altering my will")
}

test "the Assembly's paper has its own lead and headings, and says when there's no match" {
  tab = open_at(progress_after([Move.sit_out, :drop(:fan, :card_room)] + all_sat_out[2..]))
  expect tab.texts(css(".newspaper header > *")) == [
    "The Much Ailing Intelligencer",
    "A young lady, a stranger to the town, had 1 accident at last night’s Assembly, "
      + "and obtained 1 introduction.",
  ]
  expect tab.texts(css(".matches > *"))
    == ["Matches", "None. The mothers of the town are to hold an inquiry."]
  expect tab.texts(css(".friends h3")) == ["Her new friends"]
  expect tab.is_visible("Your aunt replies: 2 of 6")
}

test "the last dance can leave all three items behind" {
  tab = arrive()
  play(tab, "Handkerchief", "Card Room")
  sit_out(tab, 1)
  play(tab, "Fan", "Orangery")
  play(tab, "Fan", "Ballroom")
  sit_out(tab, 1)
  play(tab, "Handkerchief", "Orangery")
  play(tab, "Fan", "Card Room")
  play(tab, "Book", "Orangery")
  expect tab.texts(css(".lost p")) == [
    "A handkerchief, by the Duchess, who knows whose it is but cannot say so.",
    "A fan, by Mrs Broadside, who knows whose it is but cannot say so.",
    "A book, by Mr Lamb, who knows whose it is but cannot say so.",
  ]
}

test "your aunt names what you missed, and gives her moves only when she's asked" {
  tab = arrive()
  sit_out(tab, 8)
  expect tab.is_visible("Your aunt replies: 1 of 6")
  expect tab.texts(css(".missed li")) == [
    "Make six friends.",
    "Make a friend of the Duchess.",
    "Get the Broadsides speaking again.",
    "See that poor Miss Wren has her curate.",
    "Keep my godson Dither single.",
  ]
  expect tab.count(css(".moves li")) == 0 and not tab.has_text(css("main"), "Minuet:")
  moves = ask_for_moves(tab)
  expect moves.size == 8 and tab.has_text(css("main"), "Minuet: the book in the Card Room.")
  start_again(tab)
  tab.click("Skip ahead")
  obey(tab, moves)
  expect tab.is_visible("Your aunt replies: 6 of 6")
  expect tab.count(css(".missed")) == 0 and tab.count(css(".moves")) == 0
}

test "the Assembly's paper reports any evening truly" (drops: [(Item, Room); 8]) {
  progress = progress_after(as_moves(drops))
  ball = progress.evening().ball
  tab = open_at(progress)
  expect tab.texts(css(".matches b")) == ball.society.pairs(:matched).map(((a, b)) => couple(a, b))
  expect tab.texts(css(".quarrels p")).join("")
    == ball.society.pairs(:quarrelled).map(((a, b)) => "{couple(a, b)}.").join(" ")
  expect tab.texts(css(".friends b")) == friends(ball).map(friend => friend.title.text())
  expect tab.count(css(".lost p")) == ball.errands.size
  expect tab.is_visible("Your aunt replies: {assembly_letter.met(ball).size} of 6")
}
