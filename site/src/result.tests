import json
import test_tabs { BrowserTab, css }
import ./aim { Aim }
import ./mover { solved }
import ./player { advice, aim_and_shove, checklist, open_game, play_solution }

with test_tabs

fn saved_stars(tab: BrowserTab) -> Text? { tab.attribute(css("#stars-0"), "aria-label") }

// This leaves the keeper 12 cm off centre.
fn play_roughly(tab: BrowserTab) {
  aim_and_shove(tab, 165, 40)
  tab.click("Felt on every leg")
  aim_and_shove(tab, 0, 100)
}

test "the best score is kept, and the page reopens at the first room that isn't done" {
  tab = open_game()
  expect saved_stars(tab) == "0 stars"
  play_roughly(tab)
  expect tab.is_visible("Nicely shoved") and saved_stars(tab) == "2 stars"
  expect tab.texts(css(".earned")) == ["Earned: Everything in place", "Earned: No scuffs"]

  tab.click("Start over")
  play_solution(tab, rooms.all[0])
  expect saved_stars(tab) == "3 stars"
  tab.click("Start over")
  play_roughly(tab)
  tab.reload()
  expect saved_stars(tab) == "3 stars" and tab.is_visible("Dragging a foot")
}

test "stars that were saved before a room was rearranged still count" {
  tab = open_game()
  tab.store(:local, "stars", `{"best":{"One sofa too many":3}}`)
  tab.reload()
  expect saved_stars(tab) == "3 stars" and tab.attribute("Room 2", "aria-current") == "step"
}

test "in room 3, a sofa that stops 5.45 cm off reads 5 cm, and earns the third star" {
  var room = rooms.all[2]
  room.solution[0].aim = Aim { offset: 30, heading: 8, strength: 80 }
  expect room.outlines[0].distance_to(solved(room).bodies[0]).is_near(5.45, 0.005)

  tab = open_game()
  tab.click("Room 3")
  play_solution(tab, room)
  expect checklist(tab) == ["Kept, 5 cm off centre"]
  expect tab.texts(css(".earned")).has("Earned: Keepers within 5 cm of centre")
  expect tab.attribute(css("#stars-2"), "aria-label") == "3 stars"
}

test "the last shove can be undone from the result" {
  tab = open_game()
  play_roughly(tab)
  expect tab.is_focused("Next room")
  tab.click("Undo")
  expect checklist(tab) == ["Kept, 12 cm off centre", "Has to go"] and tab.is_enabled("Shove!")
  expect saved_stars(tab) == "2 stars"
}

test "a scuffed room with its keeper on the cross earns the first star and the third" {
  tab = open_game()
  aim_and_shove(tab, 165, 42)
  tab.click("Felt on every leg")
  aim_and_shove(tab, 10, 100)
  expect tab.count(css(".scuff")) > 0 and saved_stars(tab) == "2 stars"
  expect tab.texts(css(".earned"))
    == ["Earned: Everything in place", "Earned: Keepers within 5 cm of centre"]
}

// Gives every room one star, apart from those that are listed.
fn open_with_rooms_left(numbers: [Int]) -> BrowserTab {
  var scores = stars.Scores()
  for i, room in rooms.all {
    if not numbers.has(i + 1) { scores.record(room.title, 1) }
  }

  tab = open_game()
  tab.store(:local, "stars", json.encode(scores))
  tab.reload()
  tab.set_frame_rate(10)
  tab
}

test "one star counts as done, and the last room leads back to one that was skipped" {
  set_time_limit(120s)
  tab = open_with_rooms_left([3, 9])
  expect tab.attribute("Room 3", "aria-current") == "step"
  tab.click("Room 9")
  play_solution(tab, rooms.all[8])
  expect tab.count(css(".moved-in")) == 0
  tab.click("Next room")
  play_solution(tab, rooms.all[2])
  expect tab.is_visible("Mina and Theo have moved in, and you have 13 of 27 stars.")
}

test "with every room done, the page opens at the first" {
  expect open_with_rooms_left([]).attribute("Room 1", "aria-current") == "step"
}

test "two tabs both keep their stars" {
  (first, second) = (open_game(), open_game())
  second.click("Room 3")
  play_solution(second, rooms.all[2])
  play_roughly(first)
  second.reload()
  expect second.texts(css("#stars-0 .won")) == ["★★"]
    and second.texts(css("#stars-2 .won")) == ["★★★"]
}

test "a saved score that's out of range is ignored" {
  tab = open_game()
  tab.store(:local, "stars", `{"best":{"One sofa too many":40}}`)
  tab.reload()
  expect saved_stars(tab) == "0 stars" and tab.is_visible("One sofa too many")
}

test "the whole house can be moved into, with the page's own controls" {
  set_time_limit(120s)
  tab = open_game()
  tab.set_frame_rate(10)
  for number, room in rooms.all {
    expect tab.count(css(".moved-in")) == 0
    play_solution(tab, room)
    expect tab.is_visible("Not a finger lifted")
    expect advice(tab) == "Everything is where it belongs."
    if number < 8 { tab.click("Next room") }
  }

  expect tab.is_visible("Mina and Theo have moved in, and you have 27 of 27 stars.")
  expect not tab.is_visible("Next room")
}
