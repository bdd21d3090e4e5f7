import test_tabs { css }
import ./player { aim_and_shove, box, checklist, open_game, shove_and_wait, shove_piece }

with test_tabs

test "a fitting comes out of the box, and the old one goes in" {
  tab = open_game()
  expect box(tab) == ["none left", "4 left", "none left"]
  expect tab.is_disabled("Rubber on leg A") and tab.is_disabled("Wheel on leg A")

  tab.click("Theo’s sofa")
  for _ in 0..2 { tab.click("Felt on leg C") }
  expect box(tab) == ["none left", "3 left", "1 left"] and tab.count(css(".pile svg")) == 4
  expect tab.count(css("#piece-1 .leg:nth-of-type(4) .felt")) == 1
  expect tab.attribute("Felt on leg C", "aria-pressed") == "true"
  expect tab.attribute("Rubber on leg C", "aria-pressed") == "false"

  // There's only one foot to be had, so a whole tray covers one leg.
  tab.click("Mina’s sofa")
  tab.click("Rubber on every leg")
  expect box(tab) == ["none left", "4 left", "none left"]
  expect tab.count(css("#piece-0 .rubber")) == 1 and tab.count(css("#piece-0 .felt")) == 3
}

test "rubber holds a sofa back, and on felt it goes out of the door" {
  tab = open_game()
  shove_piece(tab, "Theo’s sofa", 0, 100)
  expect checklist(tab)[1] == "Missed" and tab.is_disabled("Felt on leg A")
  tab.click("Undo")
  tab.click("Felt on every leg")
  shove_and_wait(tab)
  expect checklist(tab) == ["Has to stay", "Out of the door"]
}

test "a sofa that's only partly out hasn't gone" {
  tab = open_game()
  tab.click("Theo’s sofa")
  tab.click("Felt on every leg")
  aim_and_shove(tab, 0, 65)
  expect checklist(tab) == ["May stay or go", "Stuck in the doorway"]
}

test "Start over puts the fittings back" {
  tab = open_game()
  tab.click("Theo’s sofa")
  tab.click("Felt on every leg")
  expect box(tab) == ["none left", "none left", "4 left"]
  tab.click("Start over")
  expect box(tab) == ["none left", "4 left", "none left"]
}

test "a part that has run out is offered only to the legs that are wearing it" {
  tab = open_game()
  tab.click("Room 8")
  tab.click("Theo’s armchair")
  expect ["A", "B", "C", "D"].filter(leg => tab.is_enabled("Felt on leg {leg}")) == ["A", "C"]
  expect ["A", "B", "C", "D"].filter(leg => tab.is_enabled("Rubber on leg {leg}")) == ["B", "D"]
}
