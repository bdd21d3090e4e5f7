import test_tabs { open_tab }
import ./player { aim_and_shove, checklist }

with test_tabs

test "the sound stays off once it's been muted" {
  tab = open_tab("/")
  expect tab.attribute("Mute", "aria-pressed") == "false"
  tab.click("Mute")
  tab.reload()
  expect tab.attribute("Mute", "aria-pressed") == "true"
}

test "with the sound on, a shove and a knock play out in a real browser" {
  tab = open_tab("/")
  tab.set_frame_rate(10)
  aim_and_shove(tab, -90, 50)
  expect checklist(tab)[0] == "Missed" and tab.browser_messages().is_empty()
}
