// Dragging things on the editor's plan.
import test_tabs { BrowserTab, css }
import ./hands { plan, point_at, press_at, release_at }
import ./maker { choose, enter, inspect, inspected, inventory, open_editor, problems_named, stocks }
import ./player { open_game }

with test_tabs

fn drag(tab: BrowserTab, from: (F64, F64), to: (F64, F64)) -> Text {
  press_at(tab, from.0, from.1)
  release_at(tab, to.0, to.1)
  inspected(tab)
}

fn swipe(tab: BrowserTab, from: (F64, F64), to: (F64, F64)) -> Text {
  tab.finger_down(plan, from.0, from.1)
  tab.finger_move(plan, to.0, to.1)
  tab.finger_up()
  inspected(tab)
}

fn open_with_a_mouse() -> BrowserTab {
  tab = open_editor()
  tab.resize(1280, 800)
  tab
}

fn open_on_a_phone() -> BrowserTab {
  tab = open_game(has_touch: true)
  tab.resize(390, 844)
  tab.tap("Make a room")
  tab
}

test "a whole drag is one step, and shows its problems on the way" {
  tab = open_editor()
  press_at(tab, 530.0, 430.0)
  point_at(tab, 530.0, 330.0)
  expect inspected(tab) == "Theo’s sofa 520 320 0" and problems_named(tab).size == 1
  expect tab.stored(:local, "draft") is none
  release_at(tab, 700.0, 500.0)
  expect inspected(tab) == "Theo’s sofa 690 490 0" and problems_named(tab).is_empty()
  tab.click("Undo")
  expect inspected(tab) == "Theo’s sofa 520 420 0" and tab.is_disabled("Undo")
}

test "a click only selects, and a drag that comes back or is escaped isn't a step" {
  tab = open_editor()
  expect drag(tab, (200.0, 330.0), (202.0, 331.0)) == "Chalk for the sofa 200 330 0"
  for is_escaped in [false, true] {
    press_at(tab, 200.0, 330.0)
    point_at(tab, 300.0, 330.0)
    if is_escaped { tab.press("escape") }
    release_at(tab, if is_escaped { 350.0 } else { 200.0 }, 330.0)
    expect inspected(tab) == "Chalk for the sofa 200 330 0" and tab.is_disabled("Undo")
  }
}

test "the handles turn a piece and its chalk, and resize a rectangle and the door, up to the limits" {
  tab = open_editor()
  expect drag(tab, (500.0, 172.0), (700.0, 250.0)) == "Mina’s sofa 500 250 90"
  tab.click("Chalk for the sofa")
  expect drag(tab, (200.0, 230.0), (100.0, 230.0)) == "Chalk for the sofa 200 330 315"

  expect drag(tab, (70.0, 560.0), (170.0, 610.0)) == "Cartons 1 100 530 140 70"
  expect drag(tab, (250.0, 520.0), (300.0, 480.0)) == "Cartons 1 100 490 190 110"
  expect drag(tab, (90.0, 610.0), (600.0, 560.0)) == "Cartons 1 270 490 20 60"

  expect drag(tab, (910.0, 400.0), (950.0, 600.0)) == "Front door 360 600"
  expect drag(tab, (910.0, 350.0), (910.0, 590.0)) == "Front door 500 600"
}

test "Undo in the middle of a drag ends that drag" {
  tab = open_editor()
  choose(tab, "Add furniture", "Mina’s desk")
  press_at(tab, 450.0, 310.0)
  point_at(tab, 300.0, 100.0)
  tab.press("z")
  release_at(tab, 200.0, 100.0)
  expect tab.count(css("#piece-2")) == 0 and tab.is_disabled("Undo")
}

test "a drag goes on through another tab's renaming, but any other edit there ends it" {
  (first, second) = (open_editor(), open_editor())
  press_at(first, 520.0, 420.0)
  point_at(first, 620.0, 420.0)
  enter(second, "Title", "Ours")
  release_at(first, 700.0, 420.0)
  for tab in [first, second] {
    expect tab.value("Title") == "Ours" and inspect(tab, "Theo’s sofa") == "Theo’s sofa 700 420 0"
  }

  expect first.is_enabled("Undo")
  press_at(first, 700.0, 420.0)
  point_at(first, 600.0, 420.0)
  expect inspected(first) == "Theo’s sofa 600 420 0"
  enter(second, "Wheel", "1")
  release_at(first, 500.0, 420.0)
  for tab in [first, second] {
    expect inspected(tab) == "Theo’s sofa 700 420 0" and stocks(tab) == ["1", "4", "0"]
  }

  expect first.is_disabled("Undo")
}

test "a drag on either plan ends when that plan is left" {
  tab = open_editor()
  for (away, back) in [("Room 1", "Make a room"), ("Make a room", "Room 1")] {
    tab.click(back)
    before = tab.screen()
    press_at(tab, 500.0, 250.0)
    point_at(tab, 300.0, 100.0)
    tab.press_in(away, "enter")
    tab.hover(css("h1"))
    tab.pointer_up()
    tab.click(back)
    point_at(tab, 600.0, 100.0)
    expect tab.screen() == before
  }
}

test "on a phone, a finger drags, a second finger doesn't disturb it, and a call puts it back" {
  tab = open_on_a_phone()
  tab.finger_down(plan, 520.0, 420.0)
  tab.finger_down(plan, 200.0, 330.0, finger: 2)
  tab.finger_move(plan, 200.0, 100.0, finger: 2)
  tab.finger_up(finger: 2)
  tab.finger_move(plan, 720.0, 420.0)
  tab.finger_up()
  expect inspected(tab) == "Theo’s sofa 720 420 0"
  tab.finger_down(plan, 720.0, 420.0)
  tab.finger_move(plan, 600.0, 500.0)
  tab.cancel_touch()
  expect inspected(tab) == "Theo’s sofa 720 420 0"
  expect inspect(tab, "Chalk for the sofa") == "Chalk for the sofa 200 330 0"
}

test "a number that's been typed is entered for its own piece when another is pressed" {
  is_finger = each(false, true)
  tab = open_on_a_phone()
  tab.type("X", "450")
  if is_finger {
    tab.finger_down(plan, 520.0, 420.0)
    tab.finger_up()
  } else {
    press_at(tab, 520.0, 420.0)
    tab.pointer_up()
  }

  expect inspected(tab) == "Theo’s sofa 520 420 0"
  expect inspect(tab, "Mina’s sofa") == "Mina’s sofa 450 250 0"
}

// Selecting does this on a phone that's scrolled down. A test's pointer scrolls the page back
// first, so here it's a message that moves the plan.
test "when the plan moves under a press, that isn't taken for a drag" {
  tab = open_editor()
  press_at(tab, 910.0, 400.0)
  top = tab.bounding_box(plan).y
  tab.visit("/#nonsense")
  moved = tab.bounding_box(plan)
  expect moved.y > top + 20.0
  release_at(tab, 912.0, 400.0 - (moved.y - top) * 1160.0 / moved.width)
  expect inspected(tab) == "Front door 280 520"
}

test "a drag on bare rug moves it, selected or not, and leaves the sofas beside it" {
  is_finger = each(true, false)
  tab = if is_finger { open_on_a_phone() } else { open_with_a_mouse() }
  before = inventory(tab)
  choose(tab, "Add fixture", "Rug")
  expect inspected(tab) == "Rug 1 330 220 240 160"
  for _ in 0..2 {
    moved = if is_finger {
      swipe(tab, (450.0, 330.0), (450.0, 130.0))
    } else {
      drag(tab, (450.0, 300.0), (450.0, 100.0))
    }

    expect moved == "Rug 1 330 20 240 160"
    expect inventory(tab).filter(it => it != moved) == before
    for label in ["Undo", "Mina’s sofa"] { tab.click(label) }
  }
}

test "chalk is dragged off a rug that's selected, and then the bared rug can be dragged" {
  tab = open_with_a_mouse()
  choose(tab, "Add fixture", "Rug")
  for (label, number) in [("Left", 40), ("Top", 200)] { enter(tab, label, "{number}") }
  expect drag(tab, (200.0, 300.0), (200.0, 150.0)) == "Chalk for the sofa 200 180 0"
  expect tab.attribute(css(".fringe"), "y") == "200"
  expect drag(tab, (200.0, 300.0), (200.0, 350.0)) == "Rug 1 40 250 240 160"
  expect inspect(tab, "Chalk for the sofa") == "Chalk for the sofa 200 180 0"
}

test "a small rug is moved by its middle, and resized by its handle" {
  tab = open_with_a_mouse()
  choose(tab, "Replace the draft", "An empty floor")
  choose(tab, "Add fixture", "Rug")
  for (label, number) in [("Width", 40), ("Height", 40), ("Left", 400), ("Top", 200)] {
    enter(tab, label, "{number}")
  }

  expect drag(tab, (420.0, 220.0), (220.0, 120.0)) == "Rug 1 200 100 40 40"
  tab.click("Undo")
  expect drag(tab, (450.0, 250.0), (550.0, 300.0)) == "Rug 1 400 200 140 90"
}

test "just missing a thin wall across a rug takes the wall, if it's a finger and the rug isn't selected" {
  (is_finger, selected, wall_top, rug_top) =
    each((true, "Front door", 90, 220), (true, "Rug 1", 290, 20), (false, "Front door", 290, 20))
  tab = if is_finger { open_on_a_phone() } else { open_with_a_mouse() }
  choose(tab, "Replace the draft", "An empty floor")
  for feature in ["Rug", "Wall"] { choose(tab, "Add fixture", feature) }
  tab.click(selected)
  from = (450.0, 320.0)
  to = (450.0, 120.0)
  _ = if is_finger { swipe(tab, from, to) } else { drag(tab, from, to) }
  expect inventory(tab)[..2] == ["Rug 1 330 {rug_top} 240 160", "Wall 1 350 {wall_top} 200 20"]
}
