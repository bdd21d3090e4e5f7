import test_tabs { css, role, wait }
import ./player { checklist, open_game, readings }

with test_tabs

test "a hint gives the order and the fittings, and the numbers only when asked" {
  tab = open_game()
  tab.click("Room 7")
  tab.click("Hint")
  expect tab.texts(css("dialog li strong")) == ["1. Theo’s sofa", "2. Mina’s sofa"]
  expect tab.attribute(css("li:first-child .sketch"), "aria-label")
    == "A: felt; B: wheel, turned left; C: felt; D: wheel, straight"

  // Theo's sofa starts at a quarter turn, and Mina's doesn't.
  expect tab.attribute(css("li:first-child .sketch .body"), "transform")
    == "translate(0,0) rotate(90)"
  expect tab.count(css("dialog small")) == 0
  tab.click("Show the numbers")
  expect tab.texts(css("dialog small"))
    == ["Point 1% left, direction 65°, strength 81%", "Point middle, direction 53°, strength 87%"]

  tab.click("Back to the furniture")
  expect tab.count(role(:dialog)) == 0 and readings(tab) == ["middle", "0°", "30%"]
}

test "the keys do what the help says, but not while it's open" {
  tab = open_game()
  tab.press("?")
  expect tab.is_visible("Next piece")
  tab.press("s")
  tab.press("escape")
  expect tab.count(role(:dialog)) == 0 and tab.is_disabled("Undo")

  tab.press("n")
  tab.press("s")
  expect checklist(tab) == ["May stay or go", "Sliding…"]
  tab.press("z")
  expect tab.is_disabled("Undo") and tab.texts(css(".bench h2")) == ["Theo’s sofa"]
  tab.press("shift+r")
  expect tab.texts(css(".bench h2")) == ["Mina’s sofa"]
  tab.press("h")
  expect tab.is_visible("One way to do it")
}

test "the help says what Undo and the doors do" {
  tab = open_game()
  tab.click("How to play")
  expect tab.has_text(role(:dialog), "Undo takes back a shove or a Start over")
  expect tab.has_text(role(:dialog), "each room waits as you left it")
}

test "the help covers making and sending a room, and lists the editor's keys while that's open" {
  tab = open_game()
  tab.click("Make a room")
  tab.press("?")
  for words in ["Try it", "Copy link", "Friend's room", "Next thing"] {
    expect tab.has_text(role(:dialog), words)
  }

  expect not tab.is_visible("Next piece")
}

test "the help and its list of keys mention Chalk it here" {
  tab = open_game()
  for label in ["Make a room", "Try it", "How to play"] { tab.click(label) }
  expect tab.has_text(role(:dialog), "Chalk it here, or the key c, moves the outline")
  expect tab.has_text(css("dialog dl"), "Chalk it here")
}

test "holding S down gives one shove" {
  tab = open_game()
  tab.type("Direction", "165")
  tab.type("Strength", "42")
  tab.key_down("s")
  wait(5s)
  tab.key_repeat("s")
  expect checklist(tab) == ["Kept, 3 cm off centre", "Has to go"]
}
