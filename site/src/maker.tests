// Steps that the editor's page tests share.
import test_tabs { BrowserTab, css, role }
import ./player { aim_and_shove, open_game }
import ./rooms

pub fn open_editor() -> BrowserTab {
  tab = open_game()
  tab.click("Make a room")
  tab
}

pub fn enter(tab: BrowserTab, label: Str, text: Str) {
  tab.type(label, text)
  tab.press("enter")
}

pub fn put(tab: BrowserTab, name: Str, x: Int, y: Int) {
  tab.click(name)
  enter(tab, "X", "{x}")
  enter(tab, "Y", "{y}")
}

// The selected thing's name and numbers, as in "Front door 280 520".
pub fn inspected(tab: BrowserTab) -> Text {
  numbers = tab.texts(css(".measures label")).map(label => tab.value(label))
  (tab.texts(css(".bench h2")) + numbers).join(" ")
}

pub fn inspect(tab: BrowserTab, name: Str) -> Text {
  tab.click(name)
  inspected(tab)
}

pub fn inventory(tab: BrowserTab) -> List<Text> {
  tab.texts(css(".tag")).map(name => inspect(tab, name))
}

pub fn problems_named(tab: BrowserTab) -> List<Text> { tab.texts(css(".problem")) }

// Reads the notice, and dismisses it.
pub fn notice(tab: BrowserTab) -> Text {
  said = tab.texts(css(".toast")).join("")
  tab.click(css(".toast button"))
  said.replace(" ×", "")
}

pub fn choose(tab: BrowserTab, menu: Str, item: Str) {
  tab.click(menu)
  tab.click(role(:menuitem, item))
}

pub fn copy_room(tab: BrowserTab, number: Int) {
  choose(tab, "Replace the draft", "A copy of room {number}: {rooms.all[number - 1].title}")
}

pub fn add_piece(tab: BrowserTab, name: Str, x: Int, y: Int, on: Str = "Felt") {
  choose(tab, "Add furniture", name)
  put(tab, name, x, y)
  for leg in tab.texts(css(".bench .letter")) { tab.click("{on} on leg {leg}") }
}

pub fn add_chalk(tab: BrowserTab, kind: Str, x: Int, y: Int) {
  choose(tab, "Add chalk", "For the {kind}")
  put(tab, "Chalk for the {kind}", x, y)
}

pub fn stocks(tab: BrowserTab) -> List<Text> {
  ["Wheel", "Felt", "Rubber"].map(label => tab.value(label))
}

// With the usual strength this earns three stars, and with 43 it earns two.
pub fn finish_the_usual_way(tab: BrowserTab, strength: Int = 42) {
  aim_and_shove(tab, 165, strength)
  tab.click("Felt on every leg")
  aim_and_shove(tab, 0, 85)
}

// Copies the link, and opens it in another browser.
pub fn send(tab: BrowserTab) -> BrowserTab {
  for label in ["Make a room", "Copy link"] { tab.click(label) }
  copied = tab.copied() else panic("nothing was copied")
  expect notice(tab) == "The link is copied." and tab.value("Link") == copied
  (page, code) = copied.cut('#')
  expect copied.size < 2000 and page.starts_with("http") and page.ends_with("/")
  open_game(address: "/#{code else ""}", browser: "friend")
}
