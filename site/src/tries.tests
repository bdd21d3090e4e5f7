import test_tabs { BrowserTab, css, wait }
import ./mover { fit_all, shove }
import ./player {
  advice, aim_and_shove, box, checklist, line_up_desk, open_game, position, prediction, readings,
  set_sliders, shove_and_wait, snapshot, stars_shown,
}
import ./rooms

with test_tabs

const undecided: List<Text> = ["May stay or go", "May stay or go"]
const reassurance = "The room is as it began. Undo brings your last try back."

// Keeps Mina's sofa, lines up Theo's for the door, and then presses Start over.
fn start_over_halfway() -> BrowserTab {
  tab = open_game()
  aim_and_shove(tab, 165, 42)
  expect checklist(tab)[0] == "Kept, 3 cm off centre"
  tab.click("Felt on every leg")
  set_sliders(tab, 0, 85)
  tab.click("Start over")
  tab
}

test "Undo brings back the try that Start over put away, and it can still be finished" {
  tab = start_over_halfway()
  expect checklist(tab) == undecided and box(tab) == ["none left", "4 left", "none left"]
  expect advice(tab) == reassurance
  tab.click("Undo")
  expect checklist(tab) == ["Kept, 3 cm off centre", "Has to go"]
  expect tab.texts(css(".bench h2")) == ["Theo’s sofa"] and readings(tab) == ["middle", "0°", "85%"]
  expect box(tab) == ["none left", "none left", "4 left"]
  shove_and_wait(tab)
  expect stars_shown(tab) == 3
}

test "a second Undo goes on back into the earlier try" {
  tab = start_over_halfway()
  for _ in 0..2 { tab.click("Undo") }
  expect position(tab, "#piece-0 .body") == (500.0, 250.0)
  expect readings(tab) == ["middle", "165°", "42%"]
  expect tab.count(css("#piece-1 .rubber")) == 4 and box(tab)[1] == "4 left"
  expect tab.is_disabled("Undo")
}

test "starting over twice is one step, even with no shove given" {
  tab = open_game()
  tab.click("Room 3")
  for label in ["Wheel on leg B", "Turn wheel B", "Wheel on leg D"] { tab.click(label) }
  set_sliders(tab, 7, 79, point: 27)
  for _ in 0..2 { tab.press("shift+r") }
  expect box(tab)[0] == "2 left"
  tab.click("Undo")
  expect box(tab)[0] == "none left" and readings(tab) == ["27% right", "7°", "79%"]
  expect prediction(tab) == "Fits the chalk, 0 cm off centre" and tab.is_disabled("Undo")
}

test "Start over is a step after any one change, but not once that has been changed back" {
  (change, change_back) =
    each(("Strength up", "Strength down"), ("Felt on leg A", "Rubber on leg A"))
  tab = open_game()
  for label in ["Theo’s sofa", change, change_back, "Start over"] { tab.click(label) }
  expect tab.is_disabled("Undo") and tab.texts(css(".bench h2")) == ["Mina’s sofa"]
  for label in ["Theo’s sofa", change, "Mina’s sofa", "Start over"] { tab.click(label) }
  expect tab.is_enabled("Undo")
}

test "Start over during a slide takes the shove back, and Undo brings back what led up to it" {
  tab = open_game()
  line_up_desk(tab)
  tab.click("Shove!")
  wait(500ms)
  expect checklist(tab) == ["Sliding…"]
  tab.click("Start over")
  wait(10s)
  expect position(tab, "#piece-0 .body") == (300.0, 190.0)
  expect tab.count(css("#piece-0 .rubber")) == 4
  tab.click("Undo")
  wait(10s)
  expect tab.count(css("#piece-0 .felt")) == 3 and readings(tab) == ["49% left", "31°", "83%"]
  expect position(tab, "#piece-0 .body") == (300.0, 190.0)
  expect tab.is_enabled("Shove!") and tab.is_disabled("Undo")
  expect tab.attribute(css("#stars-1"), "aria-label") == "0 stars"
}

test "Undo goes back through shoves and fresh starts one at a time, with their trails and scuffs" {
  tab = open_game()
  tab.set_frame_rate(10)
  var earlier = List<List<Text>>()
  for direction in [-90, -120, -180] {
    set_sliders(tab, direction, 90)
    earlier.push(snapshot(tab))
    shove_and_wait(tab)
    expect tab.count(css(".scuff")) > 0
    tab.click("Theo’s sofa")
    tab.click("Felt on leg A")
    earlier.push(snapshot(tab))
    tab.click("Start over")
  }

  tab.click("Strength up")
  for before in reverse earlier {
    tab.click("Undo")
    expect snapshot(tab) == before
  }

  expect tab.is_disabled("Undo")
}

test "the advice offers the last try until a refit, a change of aim, a shove, Undo or a door" {
  labels = each(
    ["Felt on leg A"],
    ["Felt on leg A", "Rubber on leg A"],
    ["Strength up"],
    ["Strength up", "Strength down"],
    ["Shove!"],
    ["Shove!", "Undo"],
    ["Shove!", "Start over"],
    ["Undo"],
    ["Room 2"],
    ["Room 2", "Room 1"],
  )

  tab = start_over_halfway()

  // None of these changes anything but the selection.
  for label in ["Start over", "Room 1", "Felt on every leg", "Theo’s sofa", "Rubber on leg A"] {
    tab.click(label)
  }

  tab.type("Strength", "30")
  expect advice(tab) == reassurance
  for label in labels { tab.click(label) }
  expect advice(tab) != reassurance
}

test "the advice doesn't offer Undo after a Start over that wasn't a step" {
  tab = open_game()
  usual = advice(tab)
  tab.click("Start over")
  expect advice(tab) == usual and tab.is_disabled("Undo")
}

test "no number of fresh starts pushes out the oldest step" {
  var tries = Tries(rooms.all[0])
  tries.set_aim(Aim { strength: 1 })
  first = tries.play
  for _ in 0..1500 {
    tries.start_over()
    tries.set_aim(Aim { strength: 2 })
  }

  for _ in 0..1500 { tries.undo() }
  expect tries.play == first and tries.steps.is_empty()
}

test "new chalk changes nothing else, in the try or in any step" {
  (moved, before) = (Room { ..rooms.all[0], outlines: rooms.all[6].outlines }, rooms.all[0])
  var both = [Tries(before), Tries(moved)]
  for edit tries in both {
    shove(edit tries, 0, 270, 100)
    tries.start_over()
    fit_all(edit tries, 1, :felt)
    shove(edit tries, 1, 180, 100)
  }

  expect both[0] != both[1]
  both[0].rechalk(moved.outlines)
  expect both[0] == both[1]
}
