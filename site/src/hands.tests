// Steps with a mouse or a keyboard, which the tests of both plans share. Places are in centimetres.
import test_tabs { BrowserTab, css }

pub const plan = css("#plan")

pub fn point_at(tab: BrowserTab, x: F64, y: F64) { tab.point_at(plan, x, y) }

pub fn press_at(tab: BrowserTab, x: F64, y: F64) {
  point_at(tab, x, y)
  tab.pointer_down()
}

pub fn release_at(tab: BrowserTab, x: F64, y: F64) {
  point_at(tab, x, y)
  tab.pointer_up()
}

// Tabs from one control to another and back. Each on the way has to be in the window, and clear of
// the plan.
pub fn expect_focus_in_view(tab: BrowserTab, first: Str, last: Str, window_height: Int) {
  tab.focus(first)
  for (key, end) in [("tab", last), ("shift+tab", first)] {
    while not tab.is_focused(end) {
      tab.press(key)
      control = tab.bounding_box(css(":focus"))
      expect not control.overlaps(tab.bounding_box(plan))
      expect 0.0 <= control.y + control.height / 2.0 <= F64(window_height)
    }
  }
}
