import test_tabs { css, open_tab }

with test_tabs

test "the chart shows the town as you find it" {
  tab = open_tab("/")
  expect tab.count(css(".sitter")) == 14 and tab.count(css(".tie")) == 14
  expect tab.texts(css(".sitter.entitled")) == ["Mr Usher"]
  expect tab.count(css(".tie .terms-quarrelled")) == 2
  expect tab.count(css(".tie .terms-talked_of")) == 2
}

test "the story is told a scene at a time" {
  tab = open_tab("/")
  expect tab.is_visible("You do not know a soul")
  tab.click("Go on")
  expect tab.is_visible("8.00: the Minuet")
  tab.click("Go on")
  tab.click("Sit this one out")
  expect tab.texts(css(".narration .upshot"))
    == ["Miss Pounce and Miss Flint are now on speaking terms."]
  expect tab.count(css(".tie")) == 15
}
