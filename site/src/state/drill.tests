import test_tabs { BrowserTab, becomes_true, css, open_tab, wait }

with test_tabs

fn dots(tab: BrowserTab, exit: Int) -> Int {
  path = tab.attribute(css(".stage .drawing .people.exit-color-{exit}"), "d") else ""
  path.bytes.count(byte => byte == 'M')
}

test "everyone walks out, and is then drawn back in their place" {
  tab = open_tab("/")
  tab.set_frame_rate(10)
  expect [0, 1, 2].map(exit => dots(tab, exit)) == [266, 54, 138]
  tab.click("Walk them out")
  expect tab.texts(css(".readout")) == ["After 0.0 m, 458 people are still walking."]

  // Only those from the south wing have more than 18 m to go.
  wait(4.5s)
  expect dots(tab, 0) == 0 and dots(tab, 1) == 0 and dots(tab, 2) > 0
  expect becomes_true(3s, () => tab.is_visible("Walk them out"))
  expect dots(tab, 0) == 266
}

test "blocking an exit starts the walk again, and Stop ends it" {
  tab = open_tab("/")
  tab.set_frame_rate(10)
  tab.click("Walk them out")
  wait(1s)
  tab.click(css("[role=tab] span", text: "C blocked"))
  expect tab.texts(css(".readout")) == ["After 0.0 m, 458 people are still walking."]
  tab.click("Stop")
  expect dots(tab, 0) == 399
}
