import test_tabs { BrowserTab, css }
import ./player { is_near, open_game, position, prediction, set_sliders }

with test_tabs

fn area(tab: BrowserTab, selector: Str) -> List<Text> {
  ["x", "y", "width", "height"].map(name => tab.attribute(css(selector), name) else "")
}

test "the door, the rug and the fixtures are drawn where the furniture meets them" {
  tab = open_game()
  tab.click("Room 6")
  expect area(tab, ".sill") == ["900", "110", "20", "220"]
  expect area(tab, ".fringe") == ["30", "290", "190", "280"]
  expect area(tab, ".counter") == ["90", "0", "240", "90"]
  expect tab.count(css(".wall")) == 5
}

// This armchair is at (590, 90) and has had a quarter turn, so leg A is at its top right.
test "on a turned piece, the letters and the wheels in the controls match the plan" {
  tab = open_game()
  tab.click("Room 8")
  expect tab.texts(css("#plan .letter")) == ["A", "B", "C", "D"]
  expect is_near(position(tab, "#plan > .letter:first-of-type"), 590.0 + 59.0, 90.0 - 59.0)
  tab.click("Wheel on leg A")
  expect tab.attribute(css(`[aria-label="Wheel on leg A"] svg > g`), "transform") == "rotate(90)"
  expect position(tab, "#piece-0 .leg:has(.wheel)") == (-29.0, -29.0)
}

test "each piece's tracks are those of its own fittings" {
  tab = open_game()
  expect tab.count(css("#plan > .by-felt")) == 4 and tab.count(css("#plan > .by-rubber")) == 4
}

test "hitting furniture is told apart from hitting a wall" {
  tab = open_game()
  set_sliders(tab, 83, 80)
  expect prediction(tab) == "Knocks into other furniture"
}
