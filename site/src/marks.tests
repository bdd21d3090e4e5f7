import test_tabs { css, wait }
import ./aim { Aim }
import ./player {
  advice, aim_and_shove, is_near, open_game, play_move, position, prediction, set_sliders,
  shove_and_wait,
}
import ./room { Move }
import ./rooms

with test_tabs

test "the ghost follows the aim, and the sofa stops where the ghost was" {
  tab = open_game()
  expect is_near(position(tab, ".landing"), 500.0 + 225.0, 250.0)
  expect prediction(tab) == "Stops in the wrong place"
  set_sliders(tab, 165, 38)
  expect prediction(tab) == "Stops with 2 corners outside the chalk"
  expect is_near(position(tab, ".stray:first-of-type"), 226.0 + 90.0, 323.0 - 42.0)
  set_sliders(tab, 165, 42, point: 5)
  expect prediction(tab) == "Fits the chalk, 3 cm off centre"
  expect tab.count(css(".forecast.outlook-good")) == 1

  promised = tab.attribute(css(".landing"), "transform")
  shove_and_wait(tab)
  expect tab.attribute(css("#piece-0 .body"), "transform") == promised
}

test "the ghost follows the fittings" {
  tab = open_game()
  tab.click("Theo’s sofa")
  set_sliders(tab, 0, 100)
  expect is_near(position(tab, ".landing"), 520.0 + 141.0, 420.0)
  expect tab.count(css(".forecast .by-rubber")) == 4
  tab.click("Felt on every leg")
  expect prediction(tab) == "Goes out of the door" and tab.count(css(".forecast .by-felt")) == 4
}

test "a bump is foretold, and leaves a scuff that Undo removes" {
  tab = open_game()
  set_sliders(tab, -90, 50)
  expect prediction(tab) == "Leaves a scuff" and is_near(position(tab, ".burst"), 500.0, 0.0)
  expect tab.count(css(".scuff")) == 0
  shove_and_wait(tab)
  expect is_near(position(tab, ".scuff"), 500.0, 0.0) and tab.count(css(".forecast")) == 0
  tab.click("Undo")
  expect tab.count(css(".scuff")) == 0
}

test "a scuff stays through the next shove, and through undoing that one" {
  tab = open_game()
  aim_and_shove(tab, -90, 50)
  tab.click("Theo’s sofa")
  shove_and_wait(tab)
  expect tab.count(css(".scuff")) == 1
  tab.click("Undo")
  expect is_near(position(tab, ".scuff"), 500.0, 0.0)
}

// Room 7's door is exactly as wide as a sofa is long.
test "a sofa that's jammed between the doorposts doesn't spoil the next piece's ghost" {
  tab = open_game()
  tab.click("Room 7")
  play_move(tab, rooms.all[6], Move {
    piece: 1,
    fittings: [:felt, :wheel(:right), :wheel(:left), :felt],
    aim: Aim { heading: 52, offset: 85, strength: 98 },
  })

  expect prediction(tab) == "Stuck in the doorway"
  tab.click("Mina’s sofa")
  expect prediction(tab) == "Stops in the wrong place"
  expect is_near(position(tab, ".landing"), 330.0 + 225.0, 120.0)
}

test "each leg leaves a track from where it stood" {
  tab = open_game()
  shove_and_wait(tab)
  track = tab.attribute(css("#plan > .track:first-of-type"), "points") else ""
  expect track.starts_with("428,224 ") and track.words().list().size > 20
}

test "the forecast tells stopping in the doorway from going out" {
  tab = open_game()
  tab.click("Theo’s sofa")
  tab.click("Felt on every leg")
  set_sliders(tab, 0, 65)
  expect prediction(tab) == "Stops in the doorway" and tab.count(css(".forecast.outlook-poor")) == 1
}

test "the cross is drawn at the point that the third star is measured from" {
  expect position(open_game(), ".chalk > g") == (200.0, 330.0)
}

test "an outline lights up only once its own piece has stopped there" {
  tab = open_game()
  set_sliders(tab, 165, 42)
  tab.click("Shove!")
  while advice(tab) == "Stand back…" {
    expect tab.count(css(".filled")) == 0
    wait(100ms)
  }

  expect tab.count(css(".filled")) == 1
  tab.click("Room 9")
  play_move(tab, rooms.all[8], rooms.all[8].solution[4])
  expect tab.texts(css(".filled text")) == ["piano"]
}
