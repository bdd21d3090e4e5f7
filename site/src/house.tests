import test_tabs { css, wait }
import ./player {
  aim_and_shove, box, checklist, line_up_desk, open_game, play_solution, position, readings,
  set_sliders, shove_and_wait, snapshot, stars_shown,
}

with test_tabs

test "each room waits as it was left, with its own steps for Undo" {
  tab = open_game()
  set_sliders(tab, -90, 60)
  unshoved = snapshot(tab)
  shove_and_wait(tab)
  expect checklist(tab)[0] == "Missed" and tab.count(css(".scuff")) == 1
  tab.click("Theo’s sofa")
  (missed, scuff) = (snapshot(tab), position(tab, ".scuff"))

  tab.click("Room 3")
  untouched = snapshot(tab)
  tab.press("z")
  expect tab.is_disabled("Undo") and snapshot(tab) == untouched
  tab.click("Wheel on leg B")

  tab.click("Room 1")
  expect snapshot(tab) == missed and position(tab, ".scuff") == scuff
  tab.click("Undo")
  expect snapshot(tab) == unshoved and tab.is_disabled("Undo")
  tab.click("Room 3")
  expect tab.attribute("Wheel on leg B", "aria-pressed") == "true" and box(tab)[0] == "1 left"
}

test "leaving during a slide takes the shove back, so it earns no star" {
  tab = open_game()
  line_up_desk(tab)
  tab.click("Shove!")
  wait(500ms)
  expect checklist(tab) == ["Sliding…"]
  tab.click("Room 3")
  wait(10s)
  expect tab.attribute(css("#stars-1"), "aria-label") == "0 stars"
  tab.click("Room 2")
  expect position(tab, "#piece-0 .body") == (300.0, 190.0) and tab.is_disabled("Undo")
  expect tab.count(css("#piece-0 .felt")) == 3 and readings(tab) == ["49% left", "31°", "83%"]
  shove_and_wait(tab)
  expect checklist(tab) == ["Kept, 2 cm off centre"]
  expect tab.attribute(css("#stars-1"), "aria-label") == "3 stars"
}

test "a shove that's cut short after its bump leaves no scuff, and the one before it stands" {
  (cut_short, come_back) = each(("Room 2", "Room 1"), ("Start over", "Undo"))
  tab = open_game()
  aim_and_shove(tab, 165, 42)
  tab.click("Felt on every leg")
  set_sliders(tab, 90, 100)
  before = snapshot(tab)
  tab.click("Shove!")
  wait(500ms)
  expect checklist(tab)[1] == "Sliding…" and tab.count(css(".scuff")) == 1
  for label in [cut_short, come_back] { tab.click(label) }
  expect snapshot(tab) == before and tab.count(css(".scuff")) == 0
}

test "the current room's own door doesn't cut a slide short" {
  tab = open_game()
  set_sliders(tab, 165, 42)
  tab.click("Shove!")
  wait(300ms)
  tab.click("Room 1")
  wait(5s)
  expect checklist(tab)[0] == "Kept, 3 cm off centre"
}

test "a finished room still shows its result, and Start over plays it again without losing that" {
  tab = open_game()
  play_solution(tab, rooms.all[0])
  saved = tab.stored(:local, "stars")
  for label in ["Next room", "Room 1"] { tab.click(label) }
  expect tab.is_visible("Not a finger lifted") and stars_shown(tab) == 3
  tab.click("Start over")
  expect checklist(tab) == ["May stay or go", "May stay or go"] and stars_shown(tab) == 0
  expect tab.attribute(css("#stars-0"), "aria-label") == "3 stars"
  tab.click("Undo")
  expect tab.is_visible("Not a finger lifted") and stars_shown(tab) == 3
  expect tab.stored(:local, "stars") == saved
}

test "Next room leads to that room as it was left, even if it's finished too" {
  tab = open_game()
  line_up_desk(tab)
  tab.click("Room 1")
  play_solution(tab, rooms.all[0])
  tab.click("Next room")
  shove_and_wait(tab)
  for label in ["Room 1", "Next room"] { tab.click(label) }
  expect checklist(tab) == ["Kept, 2 cm off centre"] and stars_shown(tab) == 3
  tab.click("Next room")
  expect tab.attribute("Room 3", "aria-current") == "step"
}

test "a reload begins every room afresh" {
  tab = open_game()
  line_up_desk(tab)
  tab.click("Room 1")
  aim_and_shove(tab, 165, 42)
  tab.reload()
  expect checklist(tab) == ["May stay or go", "May stay or go"] and tab.is_disabled("Undo")
  tab.click("Room 2")
  expect box(tab)[1] == "3 left" and tab.stored_keys(:local) == ["muted"]
}
