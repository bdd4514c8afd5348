import test_tabs { css, open_tab }
import ../page_helpers { annex_warning, measures, notices, open_annex, paint, width_of_exit_a }

with test_tabs

test "repainting an exit says that its measured width is gone, and Undo brings it back" {
  (brush, row) = each(("Exit", 15), ("Wall", 14))
  tab = open_annex()
  expect measures(tab) == [annex_warning]
  paint(tab, brush, (3, row), (3, row))
  expect notices(tab)
    == ["Exit A was repainted, so its measured width of 600 mm no longer applies."]
  expect width_of_exit_a(tab) == ""

  tab.click("Undo")
  expect width_of_exit_a(tab) == "600" and measures(tab) == [annex_warning]
}

test "painting an exit over itself keeps its measured width, and says nothing" {
  tab = open_annex()
  paint(tab, "Exit", (3, 13), (3, 14))
  expect notices(tab) == [] and width_of_exit_a(tab) == "600"
}
