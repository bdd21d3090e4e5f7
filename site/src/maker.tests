// Steps that the editor's page tests share.
import test_tabs { BrowserTab, css }
import ./player { open_game }

pub fn open_editor() -> BrowserTab {
  tab = open_game()
  tab.click("Make a room")
  tab
}

pub fn enter(tab: BrowserTab, label: Str, text: Str) {
  tab.type(label, text)
  tab.press("enter")
}

pub fn put(tab: BrowserTab, name: Str, x: Int, y: Int) {
  tab.click(name)
  enter(tab, "X", "{x}")
  enter(tab, "Y", "{y}")
}

// The selected thing's name and numbers, as in "Front door 280 520".
pub fn inspected(tab: BrowserTab) -> Text {
  numbers = tab.texts(css(".measures label")).map(label => tab.value(label))
  (tab.texts(css(".bench h2")) + numbers).join(" ")
}

pub fn inspect(tab: BrowserTab, name: Str) -> Text {
  tab.click(name)
  inspected(tab)
}

pub fn inventory(tab: BrowserTab) -> List<Text> {
  tab.texts(css(".tag")).map(name => inspect(tab, name))
}

pub fn problems_named(tab: BrowserTab) -> List<Text> { tab.texts(css(".problem")) }

// Reads the notice, and dismisses it.
pub fn notice(tab: BrowserTab) -> Text {
  said = tab.texts(css(".toast")).join("")
  tab.click(css(".toast button"))
  said.replace(" ×", "")
}
