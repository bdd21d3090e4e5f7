import test_tabs { css, wait }
import ./hands { expect_focus_in_view }
import ./player {
  advice, aim_and_shove, checklist, is_near, open_game, position, prediction, readings, set_sliders,
  shove_and_wait, stars_shown,
}

with test_tabs

const minas = "#piece-0 .body"

test "the plan shows the sofas, their fittings and the chalk where the room has them" {
  tab = open_game()
  expect tab.texts(css(".owner")) == ["Mina’s", "Theo’s"]
  expect tab.attribute(css("#piece-1 .body"), "transform") == "translate(520,420) rotate(0)"
  expect tab.count(css("#plan .felt")) == 4 and tab.count(css("#plan .rubber")) == 4
  expect tab.attribute(css(".chalk polygon"), "points") == "88,266 312,266 312,394 88,394"
}

// On felt, each point of strength is worth 7.5 cm, so 42 is 315 cm. At 165° that ends at
// (195.7, 331.5), less the 1.4 cm that the first tick's friction takes.
test "a sofa that stops inside the chalk is kept, and the other then has to go" {
  tab = open_game()
  expect checklist(tab) == ["May stay or go", "May stay or go"]
  set_sliders(tab, 165, 42)
  expect readings(tab) == ["middle", "165°", "42%"]
  shove_and_wait(tab)
  expect is_near(position(tab, minas), 197.0, 331.0, within: 1.0)
  expect checklist(tab) == ["Kept, 3 cm off centre", "Has to go"]
  expect tab.texts(css(".bench h2")) == ["Theo’s sofa"]
}

test "README.md's way through room 1 goes as it says" {
  tab = open_game()
  expect tab.texts(css(".bench h2")) == ["Mina’s sofa"] and tab.count(css("#piece-0 .felt")) == 4
  tab.type("Direction", "165")
  tab.type("Strength", "42")
  expect prediction(tab) == "Fits the chalk, 3 cm off centre"
  shove_and_wait(tab)

  expect tab.texts(css(".bench h2")) == ["Theo’s sofa"] and tab.count(css("#piece-1 .rubber")) == 4
  tab.click(css(".tray strong", text: "Felt"))
  tab.type("Strength", "85")
  expect readings(tab) == ["middle", "0°", "85%"] and prediction(tab) == "Goes out of the door"
  shove_and_wait(tab)
  expect tab.is_visible("Not a finger lifted") and stars_shown(tab) == 3
}

test "a near miss says how many corners are out, and Undo keeps the aim" {
  tab = open_game()
  aim_and_shove(tab, 165, 38)
  expect checklist(tab)[0] == "2 corners outside" and tab.is_disabled("Shove!")
  expect tab.count(css(".stray")) == 2 and tab.count(css(".filled")) == 0
  expect advice(tab) == "Mina’s sofa isn’t in place. Undo, or knock it there with another piece."
  tab.click("Undo")
  expect position(tab, minas) == (500.0, 250.0) and tab.is_disabled("Undo")
  for _ in 0..2 { tab.click("Strength up") }
  expect readings(tab) == ["middle", "165°", "40%"]
  shove_and_wait(tab)
  expect checklist(tab)[0] == "Kept, 12 cm off centre"
  expect tab.count(css("#piece-0 .stray")) == 0 and tab.count(css(".filled")) == 1
}

test "the step buttons stop at the ends, except that the direction goes round" {
  tab = open_game()
  set_sliders(tab, 179, 100, point: -90)
  for label in ["Point down", "Direction up", "Strength up"] { tab.click(label) }
  expect readings(tab) == ["90% left", "-180°", "100%"]
}

test "during a slide there's no second shove, but Undo and Start over cut it short" {
  tab = open_game()
  for escape in ["Undo", "Start over"] {
    tab.click("Shove!")
    wait(300ms)
    tab.click("Theo’s sofa")
    expect tab.is_disabled("Shove!") and checklist(tab)[0] == "Sliding…"
    expect tab.texts(css(".bench h2")) == ["Mina’s sofa"]
    tab.click(escape)
    wait(3s)
    expect position(tab, minas) == (500.0, 250.0) and tab.is_disabled("Undo")
  }
}

test "a shove ends in the same place on a slow screen as on a fast one" {
  var ends = List<(F64, F64)>()
  for rate in [7, 144] {
    tab = open_game()
    tab.set_frame_rate(rate)
    aim_and_shove(tab, 30, 90, point: 40)
    ends.push(position(tab, minas))
  }

  expect ends[0] == ends[1] and ends[0] != (500.0, 250.0)
}

test "the busiest room fits a phone either way up, with the plan in view from the Shove button" {
  tab = open_game()
  tab.click("Room 9")
  for (width, height) in [(360, 740), (844, 390), (1280, 720)] {
    tab.resize(width, height)
    tab.hover("Shove!")
    plan = tab.bounding_box(css("#plan"))
    expect not tab.overflows_horizontally(css("html"))
    expect plan.y >= 0.0 and plan.y + plan.height <= F64(height)
    expect not plan.overlaps(tab.bounding_box("Shove!"))
  }
}

test "in a narrow window, tabbing back to the furniture doesn't put the focus behind the plan" {
  tab = open_game()
  tab.resize(390, 660)
  tab.focus("Shove!")
  while not tab.is_focused("Theo’s sofa") { tab.press("shift+tab") }
  expect not tab.bounding_box(css("#plan")).overlaps(tab.bounding_box("Theo’s sofa"))
}

test "on a small phone that's on its side, the plan doesn't cover the Shove button" {
  tab = open_game()
  tab.resize(568, 320)
  tab.focus("Shove!")
  expect not tab.bounding_box(css("#plan")).overlaps(tab.bounding_box("Shove!"))
}

// These are on both sides of each size at which the layout changes. The smallest is a laptop at
// 400%.
test "in any shape of window, each control that the keyboard reaches can be seen" {
  set_time_limit(120s)
  (width, height) = each((320, 180), (320, 568), (576, 576), (577, 400), (700, 700), (961, 962))
  tab = open_game()
  tab.resize(width, height)
  expect_focus_in_view(tab, "Start over", "Shove!", height)
}

test "throwing out both of a pair is foretold, and then explained" {
  tab = open_game()
  tab.click("Room 5")
  tab.click("Wheel on leg D")
  aim_and_shove(tab, 17, 80, point: -12)
  expect checklist(tab) == ["Out of the door", "Has to stay"]
  expect tab.texts(css(".owner")) == ["FREE", "Theo’s"]
  set_sliders(tab, -16, 90, point: -58)
  expect prediction(tab) == "Goes out, but has to stay"
  shove_and_wait(tab)
  expect advice(tab) == "One desk had to stay, and there’s none left indoors. Undo that."
}

test "no run of clicks and keys breaks the page" {
  set_time_limit(120s)
  tab = open_game()
  tab.set_frame_rate(10)
  tab.run_random_steps(150)
  expect tab.is_visible("Shove the Spare Sofa")
}
