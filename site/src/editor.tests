import test_tabs { css, wait }
import ./hands { expect_focus_in_view }
import ./maker {
  choose, copy_room, enter, inspected, inventory, notice, open_editor, problems_named, put, stocks,
}
import ./player { aim_and_shove, checklist, open_game, position }
import ./samples { address_of, borrowed_felt }

with test_tabs

const first_draft: List<Text> = [
  "Mina’s sofa 500 250 0", "Theo’s sofa 520 420 0", "Chalk for the sofa 200 330 0",
  "Cartons 1 0 530 140 70", "Cartons 2 830 0 70 140", "Front door 280 520",
]

test "the draft is at first a copy of room 1, and looking at it saves nothing" {
  tab = open_editor()
  expect tab.value("Title") == "One sofa too many" and inventory(tab) == first_draft
  expect stocks(tab) == ["0", "4", "0"]
  expect tab.count(css("#plan .felt")) == 4 and tab.count(css("#plan .rubber")) == 4
  expect tab.attribute(css(".chalk polygon"), "points") == "88,266 312,266 312,394 88,394"
  expect tab.is_disabled("Undo") and tab.stored_keys(:local) == ["muted"]
  expect tab.attribute("Make a room", "aria-current") == "step"
  expect tab.attribute("Room 1", "aria-current") is none
}

test "each entry is one step for Undo, and the draft outlasts a reload, though its steps don't" {
  set_time_limit(120s)
  tab = open_editor()
  var earlier = List<List<Text>>()
  for (name, label, text) in [
    ("Mina’s sofa", "X", "450"), ("Mina’s sofa", "Y", "150"), ("Mina’s sofa", "Angle", "-90"),
    ("Chalk for the sofa", "Angle", "370"), ("Front door", "From", "0"),
    ("Front door", "To", "100"), ("Cartons 1", "Left", "5"), ("Cartons 1", "Top", "500"),
    ("Cartons 1", "Width", "20"), ("Cartons 1", "Height", "100"),
  ] {
    earlier.push(inventory(tab))
    tab.click(name)
    enter(tab, label, text)
  }

  edited: List<Text> = [
    "Mina’s sofa 450 150 270", "Theo’s sofa 520 420 0", "Chalk for the sofa 200 330 10",
    "Cartons 1 5 500 20 100", "Cartons 2 830 0 70 140", "Front door 0 100",
  ]

  expect inventory(tab) == edited
  expect tab.attribute(css("#piece-0 .body"), "transform") == "translate(450,150) rotate(270)"
  if each(true, false) {
    tab.reload()
    tab.click("Make a room")
    expect inventory(tab) == edited
  } else {
    for before in reverse earlier {
      tab.press("z")
      expect inventory(tab) == before
    }
  }

  expect tab.is_disabled("Undo")
}

test "an entry beyond the limits is refused with the reason, and isn't a step" {
  (name, label, text, reason) = each(
    ("Front door", "To", "379", "The door has to be at least 100 cm wide."),
    ("Front door", "To", "601", "The door has to be within the front wall, from 0 to 600."),
    ("Cartons 1", "Height", "19", "That has to be at least 20 cm each way."),
    ("Cartons 2", "Left", "831", "That has to stay on the floor, which is 900 by 600."),
    ("Mina’s sofa", "X", "500.5", "That has to be a whole number."),
    ("Mina’s sofa", "Y", "", "That has to be a whole number."),
    ("Mina’s sofa", "Wheel", "10", "The box holds 0 to 9 of each part."),
    ("Mina’s sofa", "Felt", "-1", "The box holds 0 to 9 of each part."),
    ("Mina’s sofa", "Title", "", "A title has 1 to 40 characters."),
    ("Mina’s sofa", "Title", "a".repeat(41), "A title has 1 to 40 characters."),
  )

  tab = open_editor()
  tab.click(name)
  before = tab.value(label)
  enter(tab, label, text)
  expect notice(tab) == reason and tab.value(label) == before
  expect inventory(tab) == first_draft and tab.is_disabled("Undo")
}

test "a problem is named in words, and marked on the plan and in the list" {
  tab = open_editor()
  put(tab, "Theo’s sofa", 520, 334)
  put(tab, "Chalk for the sofa", 85, 330)
  expect problems_named(tab).is_empty() and tab.count(css(".fault")) == 0
  put(tab, "Theo’s sofa", 520, 333)
  expect problems_named(tab) == ["Mina’s sofa and Theo’s sofa overlap."]
  expect tab.count(css(".fault")) == 2
    and tab.texts(css(".missed")) == ["Mina’s sofa", "Theo’s sofa"]
  tab.click("Undo")
  put(tab, "Chalk for the sofa", 84, 330)
  expect problems_named(tab) == ["Chalk for the sofa isn’t wholly on the floor."]
  expect tab.attribute(css(".fault"), "points") == "-28,266 196,266 196,394 -28,394"
}

test "a piece can be put any distance off the floor, and be brought back after a reload" {
  tab = open_editor()
  put(tab, "Theo’s sofa", Int.max_value(), Int.min_value())
  tab.reload()
  tab.click("Make a room")
  expect problems_named(tab) == ["Theo’s sofa isn’t wholly on the floor."]
  put(tab, "Theo’s sofa", 520, 420)
  expect inventory(tab) == first_draft
}

test "the editor takes back a slide, and its keys don't reach the room that's waiting" {
  tab = open_game()
  aim_and_shove(tab, 165, 42)
  tab.click("Shove!")
  tab.click("Make a room")
  for key in ["s", "z", "shift+r", "n", "h"] { tab.press(key) }
  wait(5s)
  tab.click("Room 1")
  expect checklist(tab) == ["Kept, 3 cm off centre", "Has to go"]
  expect position(tab, "#piece-1 .body") == (520.0, 420.0) and tab.is_enabled("Shove!")
}

test "two tabs share the draft, and neither's Undo takes back the other's work" {
  (first, second) = (open_editor(), open_editor())
  enter(first, "X", "510")
  enter(second, "Y", "240")
  expect inspected(first) == "Mina’s sofa 510 240 0" and first.is_disabled("Undo")
  second.click("Undo")
  expect inspected(first) == "Mina’s sofa 510 250 0" and second.is_disabled("Undo")
}

test "a saved draft that's unreadable or breaks a limit is ignored" {
  tab = open_editor()
  enter(tab, "Title", "Mine")
  saved = tab.stored(:local, "draft") else panic("it wasn't saved")
  tab.store(:local, "draft", each("\{", saved.replace(`"wheels":0`, `"wheels":10`)))
  tab.reload()
  tab.click("Make a room")
  expect tab.value("Title") == "One sofa too many"
}

test "editing goes on when the browser won't save" {
  tab = open_editor()
  tab.set_storage_full(true)
  enter(tab, "X", "510")
  enter(tab, "Y", "240")
  expect inspected(tab) == "Mina’s sofa 510 240 0"
  tab.click("Undo")
  expect inspected(tab) == "Mina’s sofa 510 250 0"
}

test "things are added in the middle of the floor, and removed, a step at a time" {
  tab = open_editor()
  choose(tab, "Add furniture", "Theo’s piano")
  expect inspected(tab) == "Theo’s piano 450 300 0" and tab.count(css("#piece-2 .felt")) == 3
  choose(tab, "Add chalk", "For the piano")
  expect inspected(tab) == "Chalk for the piano 450 300 0"
  choose(tab, "Add fixture", "Rug")
  expect inspected(tab) == "Rug 1 330 220 240 160" and tab.count(css(".rug")) == 1
  for name in ["Mina’s sofa", "Chalk for the sofa", "Cartons 1"] {
    tab.click(name)
    tab.click("Remove")
  }

  expect inventory(tab) == [
    "Theo’s sofa 520 420 0", "Theo’s piano 450 300 0", "Chalk for the piano 450 300 0",
    "Cartons 1 830 0 70 140", "Rug 1 330 220 240 160", "Front door 280 520",
  ]

  expect not tab.is_visible("Remove")
  tab.click("Rug 1")
  for _ in 0..6 { tab.click("Undo") }
  expect inventory(tab) == first_draft and tab.is_disabled("Undo")
}

test "a second sofa for Mina, a second sofa outline and a thirteenth rectangle are refused" {
  tab = open_editor()
  choose(tab, "Add furniture", "Mina’s sofa")
  expect notice(tab) == "Mina can have only one sofa."
  choose(tab, "Add chalk", "For the sofa")
  expect notice(tab) == "There can be only one chalk outline for the sofa."
  expect tab.is_disabled("Undo")
  for _ in 0..2 {
    for feature in ["Rug", "Counter", "Stairs", "Cartons", "Wall"] {
      choose(tab, "Add fixture", feature)
    }
  }

  choose(tab, "Add fixture", "Rug")
  expect notice(tab) == "A room has up to 12 walls, counters, stairs, cartons and rugs in all."
  enter(tab, "Height", "19")
  expect notice(tab) == "That has to be at least 20 cm each way."
  expect inspected(tab) == "Wall 2 350 290 200 20" and tab.count(css(".tag")) == 16
}

test "chalk has a problem only once a sofa on its cross would be more than 5 cm out" {
  tab = open_editor()
  for (x, y, named) in [
    (500, 37, ""),
    (500, 36, "Chalk for the sofa isn’t wholly on the floor."),
    (200, 493, ""),
    (200, 494, "Chalk for the sofa and Cartons 1 overlap."),
  ] {
    put(tab, "Chalk for the sofa", x, y)
    expect problems_named(tab).join(" ") == named
  }

  put(tab, "Chalk for the sofa", 200, 330)
  put(tab, "Mina’s sofa", 500, 41)
  expect problems_named(tab) == ["Mina’s sofa isn’t wholly on the floor."]
}

test "with both sofas removed, the chalk is named as having no piece" {
  tab = open_editor()
  for name in ["Mina’s sofa", "Theo’s sofa"] {
    tab.click(name)
    tab.click("Remove")
  }

  expect problems_named(tab)
    == ["Chalk for the sofa has no piece of its kind.", "The room has no furniture."]
  expect tab.count(css(".fault")) == 1
}

test "any leg takes any fitting, whatever is in the box, and choosing its own isn't a step" {
  tab = open_editor()
  for label in ["Felt on leg A", "Wheel on leg B", "Turn wheel B", "Wheel on leg B"] {
    tab.click(label)
  }

  expect tab.attribute(css("#piece-0 .wheel g"), "transform") == "rotate(45)"
  enter(tab, "Rubber", "9")
  expect stocks(tab) == ["0", "4", "9"]
  for _ in 0..3 { tab.click("Undo") }
  expect tab.count(css("#piece-0 .felt")) == 4 and tab.is_disabled("Undo")
}

test "the draft is replaced in one step, by an empty floor or a copy of any room" {
  tab = open_game(address: address_of(borrowed_felt()))
  tab.click("Make a room")
  choose(tab, "Replace the draft", "An empty floor")
  expect inventory(tab) == ["Front door 200 400"] and stocks(tab) == ["0", "0", "0"]
  expect problems_named(tab) == ["The room has no furniture."]
  copy_room(tab, 3)
  expect tab.value("Title") == "Round the bend" and stocks(tab) == ["2", "0", "0"]
  choose(tab, "Replace the draft", "A copy of Friend's room")
  expect tab.value("Title") == "Borrowed felt" and inspected(tab) == "Theo’s desk 200 300 0"
  for _ in 0..3 { tab.click("Undo") }
  expect tab.value("Title") == "One sofa too many" and inventory(tab) == first_draft
}

test "a counter that's too narrow for a hob has none" {
  tab = open_editor()
  choose(tab, "Add fixture", "Counter")
  expect tab.count(css(".hob")) == 1
  enter(tab, "Height", "20")
  expect tab.count(css(".hob")) == 0
}

test "a piece can be added, moved, refitted and removed by keyboard alone" {
  tab = open_editor()
  tab.press_in("Add furniture", "enter")
  for key in ["end", "enter"] { tab.press(key) }
  while not tab.is_focused("X") { tab.press("tab") }
  for key in ["up", "tab", "down", "tab", "down", "tab", "enter"] { tab.press(key) }
  expect inspected(tab) == "Theo’s piano 451 299 359" and tab.count(css("#piece-2 .wheel")) == 1
  tab.press_in("Remove", "enter")
  expect inspected(tab) == "Front door 280 520"
  tab.press("n")
  expect inspected(tab) == "Mina’s sofa 500 250 0"
}

test "in any shape of window, each of the editor's controls that the keyboard reaches can be seen" {
  set_time_limit(120s)
  (width, height) = each((320, 180), (320, 568), (576, 576), (577, 400), (844, 390), (961, 962))
  tab = open_game(address: address_of(borrowed_felt()))
  tab.resize(width, height)
  tab.click("Make a room")
  expect not tab.overflows_horizontally(css("html"))
  expect_focus_in_view(tab, "Title", "Link", height)
}

test "no run of clicks and keys breaks the editor" {
  set_time_limit(120s)
  tab = open_editor()
  tab.set_frame_rate(10)
  tab.run_random_steps(100)
  expect tab.is_visible("Shove the Spare Sofa")
}
