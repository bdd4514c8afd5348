import test_tabs { BrowserTab, css }
import ../page_helpers { open_saved }

with test_tabs

// Four people stand in a row of meter squares, 4, 3, 2 and 1 m from a door that's 2 m from the
// exit. A fifth is walled in.
fn open_small_floor() -> BrowserTab {
  open_saved("""
    \{"floor": ["#ssssD.E", "", "#s#"], "scale": "one_meter", "allowances": [["standing", 1]],
     "limits": \{"walk": 4, "dependence": 3}}
    """)
}

fn path(tab: BrowserTab, selector: Str) -> Text {
  tab.attribute(css(".stage {selector}"), "d") else "missing"
}

test "each kind of square is drawn where it's painted" {
  tab = open_small_floor()
  expect path(tab, "path.use-standing") == "M10 0h40v10h-40zM10 20h10v10h-10z"
  expect path(tab, "path.use-corridor") == "M60 0h10v10h-10z"
  expect path(tab, ".walls") == "M0 0h10v10h-10zM0 20h10v10h-10zM20 20h10v10h-10z"
  expect path(tab, ".doors") == "M50 0h10v10h-10z"
  expect path(tab, ".exit > path") == "M70 0h10v10h-10z"
  expect path(tab, ".scale-bar path") == "M0 -4V0H50V-4"
}

test "routes thicken as people join them" {
  tab = open_small_floor()
  expect path(tab, ".stream[stroke-width='0.4']") == "M15 5L25 5M25 5L35 5M35 5L45 5"
  expect path(tab, ".stream[stroke-width='0.8']").starts_with("M45 5L55 5M55 5L65 5M65 5L75 5")
}

test "the red marks are on the places that are over a limit" {
  tab = open_small_floor()
  expect path(tab, ".too-far") == "M10 0l10 10M20 0l10 10"
  expect path(tab, ".long-walk") == "M15 5L25 5L35 5L45 5L55 5L65 5L75 5"
  expect path(tab, ".sealed") == "M10 20h10v10h-10z"
  expect path(tab, ".people.trapped") == "M15 25h0"
  expect tab.texts(css(".side-panel .findings h3"))
    == ["1 Standing crowd 1 4 people", "2 Exit A Corridor", "3 Door 1 Standing crowd 1 / Corridor"]
  expect tab.count(css(".stage .ring[d^='M70 0']")) == 1
    and tab.count(css(".stage .ring[d^='M50 0']")) == 1
  expect tab.texts(css(".runs [role=tab]"))
    == ["All exits open 3 over limit 1 trapped", "A blocked 5 trapped"]
}
