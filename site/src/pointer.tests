import random
import test_tabs { BrowserTab, css, open_tab, wait }
import ./aim { Aim }
import ./geometry { Vector, direction }
import ./hands { plan, point_at, press_at, release_at }
import ./player {
  aim_and_shove, box, checklist, is_near, open_game, position, readings, set_sliders, title,
}
import ./samples { address_of, borrowed_felt, knock_on }
import ./words

with test_tabs

// Mina's sofa is at (500, 250), so its arrow runs from (386, 250) to (625, 250).
test "the tip, the hand and the bare floor can each be dragged" {
  tab = open_tab("/")
  press_at(tab, 625.0, 250.0)
  release_at(tab, 500.0, 450.0)
  expect readings(tab) == ["middle", "90°", "60%"] and is_near(position(tab, ".tip"), 500.0, 450.0)

  press_at(tab, 500.0, 184.0)
  release_at(tab, 536.0, 140.0)
  expect readings(tab) == ["40% left", "90°", "60%"]
    and is_near(position(tab, ".tail"), 536.0, 184.0)

  press_at(tab, 700.0, 250.0)
  release_at(tab, 700.0, 300.0)
  expect readings(tab) == ["40% left", "90°", "80%"]
}

test "on a large screen, the hand can be dragged by its rim" {
  tab = open_tab("/")
  tab.resize(1920, 1080)
  press_at(tab, 367.0, 250.0)
  release_at(tab, 367.0, 271.0)
  expect readings(tab) == ["50% right", "0°", "30%"]
}

// This aim puts the tip right over leg C, which is at (572, 276).
test "a tip that covers a leg can be dragged, and clicking it doesn't refit the leg" {
  tab = open_tab("/")
  tab.click("Theo’s sofa")
  tab.click("Felt on leg A")
  tab.click("Mina’s sofa")
  set_sliders(tab, 20, 11)
  press_at(tab, 573.0, 276.5)
  tab.pointer_up()
  expect tab.attribute("Felt on leg C", "aria-pressed") == "true"
  press_at(tab, 573.0, 276.5)
  release_at(tab, 500.0, 450.0)
  expect readings(tab) == ["middle", "90°", "60%"]
}

// A shove along the corner of the sofa puts the hand about 50 cm from the tip.
test "on a phone, the hand can be dragged when the tip is close to it" {
  tab = open_tab("/")
  tab.resize(360, 740)
  set_sliders(tab, 20, 10, point: -90)
  (x, y) = position(tab, ".tail")
  press_at(tab, x, y)
  release_at(tab, 500.0, 250.0)
  expect readings(tab) == ["middle", "20°", "10%"]
}

// On a phone, 20 pixels are 67 cm. The hand is at (386, 250), and the first press is 40 cm off it.
test "on a phone, a finger that narrowly misses a handle takes the nearer one" {
  tab = open_tab("/")
  tab.resize(360, 740)
  press_at(tab, 346.0, 250.0)
  release_at(tab, 346.0, 271.0)
  expect readings(tab) == ["50% right", "0°", "30%"]

  set_sliders(tab, 20, 10, point: -90)
  (x, y) = position(tab, ".tail")
  press_at(tab, x, y - 30.0)
  release_at(tab, 500.0, 220.0)
  expect readings(tab) == ["middle", "20°", "10%"]
}

fn middle_of(tab: BrowserTab, handle: Str) -> Vector {
  (x, y) = position(tab, handle)
  Vector { x, y }
}

// The piano's handles are always on the plan, and a gentle aim puts the tip among its legs.
// The cases come from a seed, since Chromium is too slow for a test with parameters.
test "a drag moves whichever handle is drawn on top where it begins, in any size of window" {
  set_time_limit(120s)
  tab = open_tab("/")
  (width, height) = each((360, 740), (1920, 1080))
  tab.resize(width, height)
  tab.click("Room 9")
  radius = tab.attribute(css(".tip circle"), "r")?.to_float() else panic("it has no radius")
  var rng = random.new(u64(width))
  for _ in 0..20 {
    aim = Aim { heading: rng.below(360), offset: rng.below(181) - 90, strength: 1 + rng.below(30) }
    set_sliders(tab, words.signed(aim.heading), aim.strength, point: aim.offset)
    before = readings(tab)
    from = middle_of(tab, if rng.below(2) == 0 { ".tip" } else { ".tail" })
      + direction(F64(rng.below(360)).to_radians()) * (radius * rng.float().sqrt())

    // The tip is drawn over the hand. A press on its outline could fairly take either.
    past_tip = (from - middle_of(tab, ".tip")).length() - radius
    if 0.0 < past_tip < 2.0 { continue }

    // This goes across the line of the shove, toward the middle of the piano.
    to = from + aim.forward().perpendicular() * (if aim.offset > 0 { -40.0 } else { 40.0 })
    press_at(tab, from.x, from.y)
    release_at(tab, to.x, to.y)
    (point, heading, strength) = (0, 1, 2)
    is_same = List.filled_by(3, slider => readings(tab)[slider] == before[slider])
    if past_tip <= 0.0 {
      expect is_same[point] and not is_same[heading]
    } else {
      expect not is_same[point] and is_same[heading] and is_same[strength]
    }
  }
}

test "dragging from another piece selects it and draws a new arrow" {
  tab = open_tab("/")
  press_at(tab, 565.0, 420.0)
  release_at(tab, 565.0, 270.0)
  expect tab.texts(css(".bench h2")) == ["Theo’s sofa"]
  expect readings(tab) == ["50% right", "-90°", "40%"]
  tab.click("Mina’s sofa")
  expect readings(tab) == ["middle", "0°", "30%"]
}

test "a first click selects a piece, and later ones change a leg or pick a point" {
  tab = open_tab("/")
  for expected in ["4 left", "3 left"] {
    press_at(tab, 448.0, 394.0)
    release_at(tab, 449.0, 394.0)
    expect box(tab)[1] == expected
  }

  expect tab.attribute("Felt on leg A", "aria-pressed") == "true"
  press_at(tab, 520.0, 441.0)
  tab.pointer_up()
  expect readings(tab) == ["50% right", "0°", "30%"]
}

test "Escape abandons a drag" {
  tab = open_tab("/")
  press_at(tab, 625.0, 250.0)
  point_at(tab, 500.0, 450.0)
  expect readings(tab) == ["middle", "90°", "60%"]
  tab.press("escape")
  release_at(tab, 420.0, 450.0)
  expect readings(tab) == ["middle", "0°", "30%"]
}

test "a second finger is ignored, and a canceled touch puts the aim back" {
  tab = open_game(has_touch: true)
  tab.finger_down(plan, 625.0, 250.0)
  tab.finger_down(plan, 520.0, 420.0, finger: 2)
  tab.finger_move(plan, 800.0, 420.0, finger: 2)
  tab.finger_up(finger: 2)
  tab.finger_move(plan, 500.0, 450.0)
  expect readings(tab) == ["middle", "90°", "60%"]
    and tab.texts(css(".bench h2")) == ["Mina’s sofa"]
  tab.cancel_touch()
  expect readings(tab) == ["middle", "0°", "30%"]
}

test "a stray touch that's canceled doesn't abandon the mouse's drag" {
  tab = open_tab("/")
  press_at(tab, 625.0, 250.0)
  point_at(tab, 500.0, 450.0)
  tab.finger_down(plan, 800.0, 550.0)
  tab.cancel_touch()
  expect readings(tab) == ["middle", "90°", "60%"]
}

// The finger lands on the floor, Theo's sofa, one of Mina's legs, and then each of her handles.
test "wherever a finger lands during a drag, and however it leaves, it makes no difference" {
  set_time_limit(120s)
  tab = open_tab("/")
  tab.click("Theo’s sofa")
  tab.click("Felt on leg A")
  tab.click("Mina’s sofa")
  press_at(tab, 625.0, 250.0)
  point_at(tab, 500.0, 450.0)
  before = tab.screen()
  for (x, y) in [(800.0, 550.0), (570.0, 420.0), (428.0, 224.0), (500.0, 184.0), (500.0, 450.0)] {
    for (slides, is_canceled) in [(false, false), (false, true), (true, false), (true, true)] {
      tab.finger_down(plan, x, y)
      if slides { tab.finger_move(plan, x + 60.0, y - 60.0) }
      if is_canceled { tab.cancel_touch() } else { tab.finger_up() }
      expect tab.screen() == before
    }
  }

  release_at(tab, 500.0, 500.0)
  expect readings(tab) == ["middle", "90°", "80%"]
}

test "a finger that's held on a leg while another changes rooms does nothing there" {
  tab = open_game(has_touch: true)

  // This is leg D, which the piano in room 6 doesn't have.
  tab.finger_down(plan, 428.0, 276.0)
  tab.press_in("Room 6", "enter")
  tab.finger_up()
  expect box(tab) == ["2 left", "4 left", "none left"]

  // The plan still takes a new touch.
  tab.finger_down(plan, 300.0, 250.0, finger: 2)
  tab.finger_move(plan, 250.0, 250.0, finger: 2)
  expect readings(tab) == ["middle", "-180°", "50%"] and tab.browser_messages().is_empty()
}

test "shoving in the middle of a drag doesn't let the drag aim the next piece" {
  tab = open_tab("/")
  tab.set_frame_rate(10)
  press_at(tab, 625.0, 250.0)
  point_at(tab, 350.3, 290.1)
  tab.press("s")
  wait(4s)
  release_at(tab, 500.0, 450.0)
  expect tab.texts(css(".bench h2")) == ["Theo’s sofa"] and readings(tab) == ["middle", "0°", "30%"]
}

test "a drag that goes on after the shove doesn't change that piece's aim" {
  tab = open_tab("/")
  tab.set_frame_rate(10)
  press_at(tab, 625.0, 250.0)
  tab.press("s")
  point_at(tab, 500.0, 450.0)
  expect checklist(tab)[0] == "Sliding…" and readings(tab) == ["middle", "0°", "30%"]
  wait(4s)
  release_at(tab, 420.0, 450.0)
  expect checklist(tab)[0] == "Missed" and readings(tab) == ["middle", "0°", "30%"]
}

test "clicking where a piece was carted off doesn't select it" {
  tab = open_tab("/")
  tab.set_frame_rate(10)
  tab.click("Theo’s sofa")
  tab.click("Felt on every leg")
  aim_and_shove(tab, 0, 85)
  (x, y) = position(tab, "#piece-1 .body")
  press_at(tab, x, y)
  tab.pointer_up()
  expect checklist(tab)[1] == "Out of the door" and tab.texts(css(".bench h2")) == ["Mina’s sofa"]
}

test "a drag that began before Start over doesn't carry its aim into the new try" {
  tab = open_tab("/")
  set_sliders(tab, 165, 42)
  press_at(tab, 700.0, 100.0)
  point_at(tab, 700.0, 150.0)
  dragged = readings(tab)
  tab.press("shift+r")
  point_at(tab, 700.0, 200.0)
  tab.press("escape")
  tab.pointer_up()
  expect readings(tab) == ["middle", "0°", "30%"]
  tab.click("Undo")
  expect readings(tab) == dragged
}

test "a drag that began after Start over doesn't spoil the try that Undo brings back" {
  tab = open_tab("/")
  set_sliders(tab, 165, 42)
  tab.click("Start over")
  press_at(tab, 625.0, 250.0)
  point_at(tab, 500.0, 450.0)
  tab.press("z")
  release_at(tab, 420.0, 450.0)
  expect readings(tab) == ["middle", "165°", "42%"]
}

test "a drag that began in one friend's room doesn't aim in the one that replaces it" {
  tab = open_tab(address_of(knock_on()))
  press_at(tab, 325.0, 300.0)
  point_at(tab, 200.0, 500.0)
  expect readings(tab) == ["middle", "90°", "60%"]
  tab.visit(address_of(borrowed_felt()))
  release_at(tab, 100.0, 100.0)
  expect title(tab) == "Borrowed felt" and readings(tab) == ["middle", "0°", "30%"]
}
