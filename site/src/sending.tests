// Trying the draft, and sending it.
import json
import test_tabs { BrowserTab, css, role, wait }
import ./maker {
  add_chalk, add_piece, choose, copy_room, enter, finish_the_usual_way, inspect, inventory,
  open_editor, problems_named, put, send,
}
import ./player {
  aim_and_shove, checklist, follow_hint, hint_lines, play_solution, position, set_sliders, snapshot,
  stars_shown, title,
}
import ./puzzle { Draft }
import ./rooms
import ./samples { address_of, fullest_layout, knock_on }

with test_tabs

fn finished_draft() -> BrowserTab {
  tab = open_editor()
  tab.click("Try it")
  finish_the_usual_way(tab)
  tab.click("Back to the editor")
  tab
}

test "a friend can keep the other sofa, and room 1 has no stars in either browser" {
  tab = open_editor()
  expect tab.is_disabled("Copy link") and tab.value("Link") == ""
  tab.click("Try it")
  finish_the_usual_way(tab)
  expect stars_shown(tab) == 3 and not tab.is_visible("Next room")
  tab.click("Back to the editor")
  expect inspect(tab, "Theo’s sofa") == "Theo’s sofa 520 420 0"
  expect tab.count(css("#piece-1 .rubber")) == 4

  friend = send(tab)
  for label in ["Theo’s sofa", "Felt on every leg"] { friend.click(label) }
  for (direction, strength) in [(-164, 45), (18, 95)] { aim_and_shove(friend, direction, strength) }

  expect checklist(friend) == ["Out of the door", "Kept, 4 cm off centre"]
  expect stars_shown(friend) == 3
  for each_tab in [tab, friend] {
    expect each_tab.attribute(css("#stars-0"), "aria-label") == "0 stars"
    each_tab.reload()
    expect each_tab.attribute(css("#stars-0"), "aria-label") == "0 stars"
  }

  expect tab.stored_keys(:local).sorted() == ["draft", "muted"]
}

test "renaming keeps the link, and any other edit takes it away until that's undone" {
  odd_title = "<b>Zoë’s</b> 50% & #1 🛋"
  tab = finished_draft()
  enter(tab, "Title", odd_title)
  expect title(send(tab)) == odd_title

  put(tab, "Chalk for the sofa", 201, 330)
  expect tab.is_disabled("Copy link") and tab.value("Link") == ""
  tab.click("Try it")
  expect position(tab, "#piece-0 .body") == (500.0, 250.0)
  expect position(tab, "#piece-1 .body") == (520.0, 420.0)
  tab.press("h")
  expect tab.is_disabled("Undo") and tab.is_disabled("Hint") and tab.count(role(:dialog)) == 0

  for label in ["Make a room", "Undo"] { tab.click(label) }
  expect inspect(tab, "Chalk for the sofa") == "Chalk for the sofa 200 330 0"
  expect tab.is_enabled("Copy link")
  tab.reload()
  tab.click("Make a room")
  expect tab.value("Title") == odd_title and tab.is_enabled("Copy link")
  tab.click("Try it")
  follow_hint(tab)
  expect stars_shown(tab) == 3
}

test "the draft's play waits through doors and renamings, but not through an edit that's undone" {
  tab = open_editor()
  tab.click("Try it")
  aim_and_shove(tab, 165, 42)
  left = snapshot(tab)
  for label in ["Room 1", "Make a room"] { tab.click(label) }
  for name in ["Mine", "Ours"] { enter(tab, "Title", name) }
  for label in ["Undo", "Try it"] { tab.click(label) }
  expect snapshot(tab) == left and tab.is_enabled("Undo") and title(tab) == "Mine"

  tab.click("Make a room")
  enter(tab, "Wheel", "1")
  for label in ["Undo", "Try it"] { tab.click(label) }
  expect checklist(tab) == ["May stay or go", "May stay or go"] and tab.is_disabled("Undo")
}

test "a problem disables Try it" {
  tab = open_editor()
  put(tab, "Theo’s sofa", 520, 334)
  expect tab.is_enabled("Try it")
  put(tab, "Theo’s sofa", 520, 333)
  expect tab.is_disabled("Try it")
}

test "a copy of each room has no problem, and needs a finish of its maker's own" {
  tab = finished_draft()
  for number in 1..=9 {
    copy_room(tab, number)
    expect problems_named(tab).is_empty() and tab.is_disabled("Copy link")
    tab.click("Try it")
    expect tab.is_disabled("Hint") and tab.texts(css("hgroup p")).join("") == ""
    tab.click("Make a room")
  }
}

test "a friend's Hint has the best finish, without the shove that was undone" {
  tab = open_editor()
  tab.click("Try it")
  aim_and_shove(tab, -90, 60)
  tab.click("Undo")
  finish_the_usual_way(tab)
  tab.click("Start over")
  finish_the_usual_way(tab, strength: 43)
  expect checklist(tab)[0] == "Kept, 10 cm off centre" and stars_shown(tab) == 2
  expect hint_lines(send(tab)).filter(line => not line.contains("leg")) == [
    "1. Shove Mina’s sofa",
    "Point middle, direction 165°, strength 42%",
    "2. Shove Theo’s sofa",
    "Point middle, direction 0°, strength 85%",
  ]
}

test "a last shove that's cut short by the editor isn't a finish" {
  tab = open_editor()
  tab.click("Try it")
  aim_and_shove(tab, 165, 42)
  tab.click("Felt on every leg")
  set_sliders(tab, 0, 85)
  for label in ["Shove!", "Make a room"] { tab.click(label) }
  wait(5s)
  expect tab.is_disabled("Copy link")
}

test "a refit that was made after a knock reaches the friend's Hint after that knock" {
  tab = open_editor()
  choose(tab, "Replace the draft", "An empty floor")
  add_piece(tab, "Mina’s sofa", 200, 300)
  add_piece(tab, "Theo’s sofa", 500, 300, on: "Rubber")
  add_chalk(tab, "sofa", 370, 300)
  enter(tab, "Felt", "4")
  enter(tab, "Title", "Knock on")
  tab.click("Try it")
  aim_and_shove(tab, 0, 100)
  expect checklist(tab)[0] == "Kept, 1 cm off centre"
  tab.click("Felt on every leg")
  aim_and_shove(tab, 0, 80)
  expect stars_shown(tab) == 3

  friend = send(tab)
  expect friend.address() == address_of(knock_on())
  follow_hint(friend)
  expect checklist(friend)[0] == "Kept, 1 cm off centre" and stars_shown(friend) == 3
}

test "a room can be finished with a piece unshoved, whose refits reach the friend's Hint" {
  set_time_limit(120s)
  tab = open_editor()
  choose(tab, "Replace the draft", "An empty floor")
  add_piece(tab, "Theo’s desk", 200, 300)
  add_chalk(tab, "desk", 200, 300)
  expect problems_named(tab) == ["The room is already finished, before any shove."]
  add_piece(tab, "Mina’s armchair", 700, 300, on: "Rubber")
  enter(tab, "Wheel", "1")
  tab.click("Try it")
  expect checklist(tab) == ["Kept, 0 cm off centre", "Has to go"]
  for leg in ["A", "B", "C", "D"] {
    part = if leg == "A" { "Wheel" } else { "Rubber" }
    for label in ["Theo’s desk", "{part} on leg {leg}", "Mina’s armchair", "Felt on leg {leg}"] {
      tab.click(label)
    }
  }

  aim_and_shove(tab, 0, 50)
  expect stars_shown(tab) == 3

  friend = send(tab)
  expect hint_lines(friend).count(line => line.starts_with("Theo’s desk, leg")) == 4
  follow_hint(friend)
  expect stars_shown(friend) == 3
}

test "no link changes the draft, its finish or its steps, even while the editor is open" {
  tab = finished_draft()
  enter(tab, "Title", "Mine")
  (before, saved, link) = (inventory(tab), tab.stored(:local, "draft"), tab.value("Link"))
  for _ in 0..2 {
    tab.visit("/#nonsense")
    expect tab.value("Title") == "Mine"
    tab.visit(address_of(knock_on()))
    expect title(tab) == "Knock on"
    tab.click("Start over")
    follow_hint(tab)
    tab.click("Make a room")
  }

  expect inventory(tab) == before and tab.stored(:local, "draft") == saved
  expect tab.value("Link") == link and tab.is_enabled("Undo")
}

test "a copy of room 9 is finished by room 9's own Hint, and then by a friend" {
  set_time_limit(120s)
  tab = open_editor()
  tab.set_frame_rate(10)
  copy_room(tab, 9)
  tab.click("Try it")
  play_solution(tab, rooms.all[8])
  friend = send(tab)
  friend.set_frame_rate(10)
  follow_hint(friend)
  tab.click("Try it")
  expect stars_shown(friend) == 3 and checklist(friend) == checklist(tab)
}

test "the fullest room has a short enough link, after any amount of refitting and undoing" {
  set_time_limit(120s)
  tab = open_editor()
  tab.set_frame_rate(10)
  tab.store(:local, "draft", json.encode(Draft { title: "Full", layout: fullest_layout() }))
  enter(tab, "Title", "🛋".repeat(40))
  tab.click("Try it")
  for i, name in tab.texts(css(".tag strong")) {
    for label in [name, "Rubber on every leg", "Shove!", "Undo", "Felt on every leg"] {
      if tab.is_enabled(label) { tab.click(label) }
    }

    tab.click(if i < 4 { "Wheel on leg A" } else { "Wheel on every leg" })
    if i < 4 { tab.click("Turn wheel A") }
    aim_and_shove(tab, 0, if i < 4 { 1 } else { 100 })
  }

  friend = send(tab)
  friend.set_frame_rate(10)
  expect title(friend) == "🛋".repeat(40)
  expect hint_lines(friend).count(line => line.contains("Shove")) == 8
  follow_hint(friend)
  expect stars_shown(friend) > 0
}

test "another tab's edit ends the play here, and a finish never undoes that edit" {
  tab = open_editor()
  enter(tab, "Wheel", "1")
  tab.click("Try it")
  edited = (tab.stored(:local, "draft") else "").replace(`"wheels":1`, `"wheels":2`)
  is_heard = each(true, false)
  tab.store(:local, "draft", edited, is_heard: is_heard)
  if not is_heard { finish_the_usual_way(tab) }
  expect tab.value("Wheel") == "2" and tab.is_disabled("Copy link")
  expect tab.stored(:local, "draft") == edited
}

test "a draft can be finished and sent when the browser won't save" {
  tab = open_editor()
  enter(tab, "Title", "Saved")
  tab.set_storage_full(true)
  enter(tab, "Title", "Not saved at all")
  tab.click("Try it")
  finish_the_usual_way(tab)
  tab.click("Back to the editor")
  expect tab.value("Title") == "Not saved at all" and tab.is_enabled("Copy link")
}

test "a saved finish that doesn't finish the room gives no link" {
  tab = finished_draft()
  saved = tab.stored(:local, "draft") else panic("it wasn't saved")
  tab.store(:local, "draft", saved.replace(`"strength":42`, `"strength":10`))
  expect tab.is_disabled("Copy link")
}

test "a finish in another tab is gained here, and only an edit there ends this tab's steps" {
  tab = open_editor()
  enter(tab, "Title", "Mine")
  put(tab, "Theo’s sofa", 700, 420)
  copy_room(tab, 1)
  other = open_editor()
  other.set_frame_rate(10)
  other.click("Try it")
  finish_the_usual_way(other)
  expect tab.is_enabled("Copy link") and tab.is_enabled("Undo")
  tab.click("Undo")
  expect tab.value("Title") == "Mine" and inspect(tab, "Theo’s sofa") == "Theo’s sofa 700 420 0"

  expect tab.is_enabled("Undo")
  if each(true, false) {
    put(other, "Mina’s sofa", 500, 200)
  } else {
    for label in ["Try it", "Chalk it here"] { other.click(label) }
  }

  expect tab.is_disabled("Undo")
}

test "a try goes on through another tab's renaming, and gains that tab's finish as its Hint" {
  tab = open_editor()
  tab.click("Try it")
  aim_and_shove(tab, 165, 42)
  other = open_editor()
  enter(other, "Title", "Ours")
  expect title(tab) == "Ours" and checklist(tab) == ["Kept, 3 cm off centre", "Has to go"]
  expect tab.is_disabled("Hint")

  before = snapshot(tab)
  other.click("Try it")
  finish_the_usual_way(other)
  expect snapshot(tab) == before and tab.is_enabled("Undo") and tab.is_enabled("Hint")
}
