import test_tabs { css, wait }
import ./player { box, checklist, open_game, position }

with test_tabs

test "changing rooms in the middle of a slide starts the new room afresh" {
  tab = open_game()
  tab.click("Shove!")
  wait(300ms)
  tab.click("Room 3")
  wait(3s)
  expect tab.is_visible("Round the bend") and tab.attribute("Room 3", "aria-current") == "step"
  expect checklist(tab) == ["Has to stay"] and box(tab) == ["2 left", "none left", "none left"]
  expect position(tab, "#piece-0 .body") == (260.0, 115.0) and tab.is_disabled("Undo")
}

test "a crowded room and a bare one each keep their own selection" {
  tab = open_game()
  tab.click("Room 9")
  tab.click("Theo’s desk")
  tab.click("Room 2")
  expect tab.count(css(".piece")) == 1 and tab.texts(css(".bench h2")) == ["Theo’s desk"]
  tab.click("Room 9")
  expect tab.count(css(".piece")) == 5 and tab.texts(css(".bench h2")) == ["Theo’s desk"]
}

test "pressing the current room's door loses no work" {
  tab = open_game()
  tab.click("Room 3")
  tab.click("Wheel on leg B")
  tab.click("Turn wheel B")
  tab.click("Wheel on leg B")
  tab.click("Room 3")
  expect tab.attribute(css("#plan .wheel g"), "transform") == "rotate(45)"
}
