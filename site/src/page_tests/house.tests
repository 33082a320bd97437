// Where the house draws you, the company and your things.
import test_tabs { css }
import ./steps { arrive, let_fall }

with test_tabs

test "you walk to the room that you choose, and the item lands with its finder" {
  tab = arrive()
  tab.click("Fan")
  tab.click("Terrace")

  // The Terrace's door is at 728 across, and its floor at 456 down.
  expect tab.texts(css(`.person[style*="728px 456px"]`)) == ["You"]
  expect tab.texts(css(`.person.lit[style*="801px 456px"]`)) == ["Mr Gloam"]
  tab.click("Let it fall")
  expect tab.texts(css(`.person[style*="728px 456px"]`)) == ["You"]
  expect tab.count(css(`.prop:not(.put-away)[style*="775px 391px"]`)) == 1
}

test "the house follows an item, and the company moves only when the next dance is told" {
  tab = arrive()
  let_fall(tab, "Book", "Pump Room")

  // The first two places in the Pump Room are at 423 and 496 across, and its floor at 456 down.
  expect tab.texts(css(`.person[style*="423px 456px"]`)) == ["Mrs Vapour"]
  expect tab.count(css(`.prop:not(.put-away)[style*="397px 384px"]`)) == 1
  tab.click("Go on")
  expect tab.texts(css(`.person[style*="496px 456px"]`)) == ["Dr Bolus"]
  expect tab.count(css(`.prop:not(.put-away)[style*="522px 384px"]`)) == 1
  tab.click("Skip ahead")
  expect tab.texts(css(`.person[style*="423px 456px"]`)) == ["Dr Bolus"]
}
