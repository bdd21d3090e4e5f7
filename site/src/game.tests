import test_tabs { becomes_true, css, wait }
import ./aim { Aim }
import ./player {
  advice, aim_and_shove, checklist, is_near, open_game, play_move, position, set_sliders,
  shove_and_wait, shove_piece, snapshot,
}
import ./room { Move }
import ./rooms

with test_tabs

test "Undo takes back one shove at a time, with the fittings and aims as they were" {
  set_time_limit(120s)
  tab = open_game()
  tab.set_frame_rate(10)
  tab.click("Room 8")
  var earlier = List<List<Text>>()
  for i, piece in rooms.all[7].pieces {
    tab.click(piece.name())
    tab.click("Wheel on leg B")
    set_sliders(tab, 170, 80 + i, point: 10 * i)
    earlier.push(snapshot(tab))
    shove_and_wait(tab)
  }

  expect tab.count(css(".scuff")) > 0
  for before in reverse earlier {
    expect snapshot(tab) != before
    tab.click("Undo")
    expect snapshot(tab) == before
  }

  expect tab.is_disabled("Undo")
}

test "a shove that's refused changes nothing, and isn't a step for Undo" {
  tab = open_game()
  start = snapshot(tab)
  tab.press("s")
  tab.press("s")
  wait(5s)
  missed = snapshot(tab)
  tab.press("s")
  wait(5s)
  expect checklist(tab)[0] == "Missed" and snapshot(tab) == missed
  tab.click("Undo")
  expect snapshot(tab) == start and tab.is_disabled("Undo")
}

test "Start over begins the same room afresh" {
  tab = open_game()
  tab.click("Room 5")
  start = snapshot(tab)
  tab.click("Theo’s desk")
  tab.click("Wheel on leg A")
  aim_and_shove(tab, -180, 100, point: 20)
  expect tab.count(css(".scuff")) > 0
  tab.click("Start over")
  expect snapshot(tab) == start and tab.is_visible("After you") and tab.is_enabled("Undo")
}

test "a slide goes on until the piece that was knocked has stopped too" {
  tab = open_game()
  tab.click("Theo’s sofa")
  tab.click("Felt on every leg")
  set_sliders(tab, -90, 30)
  tab.click("Shove!")
  expect becomes_true(5s, () => checklist(tab) == ["Sliding…", "Missed"])
  expect advice(tab) == "Stand back…"
  wait(5s)
  tab.click("Mina’s sofa")
  expect checklist(tab) == ["May stay or go", "Missed"] and tab.is_enabled("Shove!")
}

test "a desk that's knocked out of the door is carted off, and can't be refitted or shoved" {
  tab = open_game()
  tab.set_frame_rate(10)
  tab.click("Room 9")
  shove_piece(tab, "Mina’s desk", -19, 100, point: 20)
  tab.click("Theo’s desk")
  expect checklist(tab)[4] == "Out of the door"
  expect tab.is_disabled("Shove!") and tab.is_disabled("Wheel on leg A")
  tab.press("s")
  expect checklist(tab)[4] == "Out of the door"
}

test "a desk that curls round outdoors, and stops against the front of the house, has gone" {
  tab = open_game()
  tab.set_frame_rate(10)
  tab.click("Room 9")
  play_move(tab, rooms.all[8], Move {
    piece: 3,
    fittings: [:felt, :wheel(:sideways), :felt, :felt],
    aim: Aim { heading: 349, offset: -33, strength: 91 },
  })

  play_move(tab, rooms.all[8], Move {
    piece: 4,
    fittings: [:wheel(:straight), :wheel(:right), :wheel(:right), :wheel(:sideways)],
    aim: Aim { heading: 311, offset: 20, strength: 98 },
  })

  // The door is from y = 210 to 410, and this scuff is on the outside of the wall above it.
  expect is_near(position(tab, ".scuff"), 920.0, 155.0, within: 10.0)
  expect checklist(tab)[4] == "Out of the door"
}

test "a piece that had to stay is still selected once it has gone, though others are waiting" {
  tab = open_game()
  tab.set_frame_rate(10)
  tab.click("Room 9")
  shove_piece(tab, "Theo’s desk", -27, 62, point: -21)
  expect checklist(tab)[4] == "Out of the door" and tab.texts(css(".bench h2")) == ["Mina’s piano"]
  shove_piece(tab, "Mina’s desk", -24, 96, point: 10)
  expect checklist(tab)[3] == "Out of the door" and tab.texts(css(".bench h2")) == ["Mina’s desk"]
}

// This slide takes 1.6 seconds.
test "a slide waits while its tab is hidden, and then goes on" {
  tab = open_game()
  tab.click("Shove!")
  wait(200ms)
  tab.hide()
  wait(1m)
  tab.show()
  wait(500ms)
  expect checklist(tab)[0] == "Sliding…"
  wait(2s)
  expect is_near(position(tab, "#piece-0 .body"), 500.0 + 225.0, 250.0)
}

test "running out of shoves doesn't finish a room" {
  tab = open_game()
  tab.click("Room 2")
  shove_and_wait(tab)
  expect advice(tab) == "Theo’s desk isn’t in place. Undo, and try again."
  expect tab.is_disabled("Shove!") and not tab.is_visible("Next room")
  expect tab.attribute(css("#stars-1"), "aria-label") == "0 stars"
}
