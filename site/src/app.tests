import test_tabs { css, open_tab }

test "the page opens on a sample hall, with its rooms filled" with test_tabs {
  tab = open_tab("/")
  expect tab.texts(css(".exit text")) == ["A", "B", "C"]

  // The main hall is 29 by 23 squares of 0.25 m², at 0.65 m² a person.
  expect tab.texts(css(".room-label text"))[2..4] == ["Main hall", "257 people"]
}

test "blocking an exit moves its people, and the total stays the same" with test_tabs {
  tab = open_tab("/")
  expect tab.texts(css(".tally li"))
    == ["Exit A 266", "Exit B 54", "Exit C 138", "Trapped 0", "Total 458"]
  expect tab.texts(css(".mark:not(.faint) text")) == ["1", "2", "3"]

  tab.click(css("[role=tab] span", text: "C blocked"))
  expect tab.texts(css(".tally li"))[2..] == ["Trapped 0", "Total 458"]
  expect tab.texts(css(".exit.blocked text")) == ["C"]
}
