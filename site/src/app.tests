import test_tabs { css, open_tab }

with test_tabs

test "the chart shows the town as you find it" {
  tab = open_tab("/")
  expect tab.count(css(".sitter")) == 14 and tab.count(css(".tie")) == 14
  expect tab.texts(css(".sitter.entitled")) == ["Mr Usher"]
  expect tab.count(css(".tie .terms-quarrelled")) == 2
  expect tab.count(css(".tie .terms-talked_of")) == 2
}
