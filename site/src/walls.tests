// Bouncing off walls that are made of several rectangles, and off several things at once.
import test_tabs { BrowserTab, css }
import ./maker { choose, enter, open_editor }
import ./player { is_near, position, set_sliders, shove_and_wait }

fn open_with_one_sofa() -> BrowserTab {
  tab = open_editor()
  tab.set_frame_rate(10)
  choose(tab, "Replace the draft", "An empty floor")
  choose(tab, "Add furniture", "Mina’s sofa")
  tab
}

// The sofa is drawn with a transform that ends "rotate(DEGREES)".
fn expect_sofa_at(tab: BrowserTab, x: F64, y: F64, degrees: F64) {
  transform = tab.attribute(css("#piece-0 .body"), "transform") else panic("it isn't drawn")
  turned = transform.cut_text("rotate(").1?.strip_suffix(")")?.to_float() else panic("no angle")
  expect turned.is_near(degrees, 0.1)
  expect is_near(position(tab, "#piece-0 .body"), x, y, within: 1.0)
}

// Each wall has its Left and its Width.
const flat_walls: List<List<(Int, Int)>> = [
  [(0, 900)],
  [(0, 450), (450, 450)],
  [(450, 450), (0, 450)],
  [(0, 400), (400, 500)],
  [(0, 500), (400, 500)],
]

test "a sofa comes off a join between two walls without turning" with test_tabs {
  tab = open_with_one_sofa()
  for (left, width) in flat_walls[each(0..flat_walls.size)] {
    choose(tab, "Add fixture", "Wall")
    for (label, number) in [("Top", 100), ("Left", left), ("Width", width)] {
      enter(tab, label, "{number}")
    }
  }

  tab.click("Try it")
  for (direction, x, y) in [(-90, 450.0, 200.0), (-70, 586.0, 220.0)] {
    set_sliders(tab, direction, 100)
    shove_and_wait(tab)
    expect_sofa_at(tab, x, y, 0.0)
    expect tab.count(css(".scuff")) == 1
    tab.click("Undo")
  }
}

test "a sofa that meets both door jambs comes back as it does off the wall" with test_tabs {
  (from, to, scuffs) = each((0, 100, 1), (250, 350, 2))
  tab = open_with_one_sofa()
  enter(tab, "Angle", "90")
  tab.click("Front door")
  for (label, number) in [("From", from), ("To", to)] { enter(tab, label, "{number}") }
  tab.click("Try it")
  set_sliders(tab, 0, 100)
  shove_and_wait(tab)
  expect_sofa_at(tab, 837.0, 300.0, 90.0)
  expect tab.count(css(".scuff")) == scuffs
}
