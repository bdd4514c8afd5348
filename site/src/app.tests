import test_tabs { css, open_tab }

test "the page opens on a sample hall, with its rooms filled" with test_tabs {
  tab = open_tab("/")
  expect tab.texts(css(".exit text")) == ["A", "B", "C"]

  // The main hall is 29 by 23 squares of 0.25 m², at 0.65 m² a person.
  expect tab.texts(css(".room-label text"))[2..4] == ["Main hall", "257 people"]
}
