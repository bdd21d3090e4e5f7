import test_tabs { css, wait }
import ./maker { enter, inspect, inspected, inventory, notice, open_editor, problems_named, put }
import ./player { checklist, open_game, position, set_sliders, shove_and_wait }

with test_tabs

const first_draft: List<Text> = [
  "Mina’s sofa 500 250 0", "Theo’s sofa 520 420 0", "Chalk for the sofa 200 330 0",
  "Cartons 1 0 530 140 70", "Cartons 2 830 0 70 140", "Front door 280 520",
]

test "the draft is at first a copy of room 1, and looking at it saves nothing" {
  tab = open_editor()
  expect tab.value("Title") == "One sofa too many" and inventory(tab) == first_draft
  expect tab.count(css("#plan .felt")) == 4 and tab.count(css("#plan .rubber")) == 4
  expect tab.attribute(css(".chalk polygon"), "points") == "88,266 312,266 312,394 88,394"
  expect tab.is_disabled("Undo") and tab.stored_keys(:local) == ["muted"]
  expect tab.attribute("Make a room", "aria-current") == "step"
  expect tab.attribute("Room 1", "aria-current") is none
}

test "each entry is one step for Undo, and the draft outlasts a reload, though its steps don't" {
  tab = open_editor()
  var earlier = List<List<Text>>()
  for (name, label, text) in [
    ("Mina’s sofa", "X", "450"), ("Mina’s sofa", "Y", "150"), ("Mina’s sofa", "Angle", "-90"),
    ("Chalk for the sofa", "Angle", "370"), ("Front door", "From", "0"),
    ("Front door", "To", "100"), ("Cartons 1", "Left", "5"), ("Cartons 1", "Top", "500"),
    ("Cartons 1", "Width", "20"), ("Cartons 1", "Height", "100"),
  ] {
    earlier.push(inventory(tab))
    tab.click(name)
    enter(tab, label, text)
  }

  edited: List<Text> = [
    "Mina’s sofa 450 150 270", "Theo’s sofa 520 420 0", "Chalk for the sofa 200 330 10",
    "Cartons 1 5 500 20 100", "Cartons 2 830 0 70 140", "Front door 0 100",
  ]

  expect inventory(tab) == edited
  expect tab.attribute(css("#piece-0 .body"), "transform") == "translate(450,150) rotate(270)"
  if each(true, false) {
    tab.reload()
    tab.click("Make a room")
    expect inventory(tab) == edited
  } else {
    for before in reverse earlier {
      tab.press("z")
      expect inventory(tab) == before
    }
  }

  expect tab.is_disabled("Undo")
}

test "an entry beyond the limits is refused with the reason, and isn't a step" {
  (name, label, text, reason) = each(
    ("Front door", "To", "379", "The door has to be at least 100 cm wide."),
    ("Front door", "To", "601", "The door has to be within the front wall, from 0 to 600."),
    ("Cartons 1", "Height", "19", "That has to be at least 20 cm each way."),
    ("Cartons 2", "Left", "831", "That has to stay on the floor, which is 900 by 600."),
    ("Mina’s sofa", "X", "500.5", "That has to be a whole number."),
    ("Mina’s sofa", "Y", "", "That has to be a whole number."),
    ("Mina’s sofa", "Title", "", "A title has 1 to 40 characters."),
    ("Mina’s sofa", "Title", "a".repeat(41), "A title has 1 to 40 characters."),
  )

  tab = open_editor()
  tab.click(name)
  before = tab.value(label)
  enter(tab, label, text)
  expect notice(tab) == reason and tab.value(label) == before
  expect inventory(tab) == first_draft and tab.is_disabled("Undo")
}

test "a problem is named in words, and marked on the plan and in the list" {
  tab = open_editor()
  put(tab, "Theo’s sofa", 520, 334)
  put(tab, "Chalk for the sofa", 112, 330)
  expect problems_named(tab).is_empty() and tab.count(css(".fault")) == 0
  put(tab, "Theo’s sofa", 520, 333)
  expect problems_named(tab) == ["Mina’s sofa and Theo’s sofa overlap."]
  expect tab.count(css(".fault")) == 2
    and tab.texts(css(".missed")) == ["Mina’s sofa", "Theo’s sofa"]
  tab.click("Undo")
  put(tab, "Chalk for the sofa", 111, 330)
  expect problems_named(tab) == ["Chalk for the sofa isn’t wholly on the floor."]
  expect tab.attribute(css(".fault"), "points") == "-1,266 223,266 223,394 -1,394"
}

test "a piece can be put any distance off the floor, and be brought back after a reload" {
  tab = open_editor()
  put(tab, "Theo’s sofa", Int.max_value(), Int.min_value())
  tab.reload()
  tab.click("Make a room")
  expect problems_named(tab) == ["Theo’s sofa isn’t wholly on the floor."]
  put(tab, "Theo’s sofa", 520, 420)
  expect inventory(tab) == first_draft
}

test "the editor takes back a slide, and its keys don't reach the room that's waiting" {
  tab = open_game()
  set_sliders(tab, 165, 42)
  shove_and_wait(tab)
  tab.click("Shove!")
  tab.click("Make a room")
  for key in ["s", "z", "shift+r", "n", "h"] { tab.press(key) }
  wait(5s)
  tab.click("Room 1")
  expect checklist(tab) == ["Kept, 3 cm off centre", "Has to go"]
  expect position(tab, "#piece-1 .body") == (520.0, 420.0) and tab.is_enabled("Shove!")
}

test "two tabs share the draft, and neither's Undo takes back the other's work" {
  (first, second) = (open_editor(), open_editor())
  enter(first, "X", "510")
  enter(second, "Y", "240")
  expect inspected(first) == "Mina’s sofa 510 240 0" and first.is_disabled("Undo")
  second.click("Undo")
  expect inspected(first) == "Mina’s sofa 510 250 0" and second.is_disabled("Undo")
}

test "a saved draft that's unreadable or breaks a limit is ignored" {
  tab = open_editor()
  enter(tab, "Title", "Mine")
  saved = tab.stored(:local, "draft") else panic("it wasn't saved")
  tab.store(:local, "draft", each("\{", saved.replace(`"wheels":0`, `"wheels":10`)))
  tab.reload()
  tab.click("Make a room")
  expect tab.value("Title") == "One sofa too many"
}

test "editing goes on when the browser won't save" {
  tab = open_editor()
  tab.set_storage_full(true)
  enter(tab, "X", "510")
  enter(tab, "Y", "240")
  expect inspected(tab) == "Mina’s sofa 510 240 0"
  tab.click("Undo")
  expect inspected(tab) == "Mina’s sofa 510 250 0"
}
