import test_tabs { BrowserTab, css, role, wait }
import ./player {
  aim_and_shove, checklist, follow_hint, hint_lines, open_game, position, set_sliders,
  shove_and_wait, snapshot, stars_shown, title,
}
import ./puzzle { Draft }
import ./samples { address_of, borrowed_felt, first_layout, knock_on, spoiled, usual_finish }

with test_tabs

fn is_refused(tab: BrowserTab) -> Bool {
  tab.is_visible("This link doesn't hold a room that can be done")
}

test "a link opens its room by a door of its own, and the Hint refits only after the knock" {
  tab = open_game(address: address_of(knock_on()))
  expect title(tab) == "Knock on" and tab.attribute("Friend's room", "aria-current") == "step"
  expect hint_lines(tab) == [
    "1. Shove Mina’s sofa",
    "Point middle, direction 0°, strength 100%",
    "Theo’s sofa, leg A: felt",
    "Theo’s sofa, leg B: felt",
    "Theo’s sofa, leg C: felt",
    "Theo’s sofa, leg D: felt",
    "2. Shove Theo’s sofa",
    "Point middle, direction 0°, strength 80%",
  ]

  follow_hint(tab)
  expect checklist(tab) == ["Kept, 1 cm off centre", "Out of the door"]
  expect stars_shown(tab) == 3

  for label in ["Start over", "Theo’s sofa", "Felt on every leg", "Mina’s sofa"] {
    tab.click(label)
  }

  aim_and_shove(tab, 0, 100)
  expect checklist(tab)[0] == "2 corners outside"
}

test "the Hint shows the refits of a piece that's never shoved" {
  tab = open_game(address: address_of(borrowed_felt()))
  expect hint_lines(tab)[..3] == [
    "Theo’s desk, leg A: wheel, straight",
    "Mina’s armchair, leg A: felt",
    "Theo’s desk, leg B: rubber",
  ]

  follow_hint(tab)
  expect checklist(tab) == ["Kept, 0 cm off centre", "Out of the door"]
  expect stars_shown(tab) == 3
}

test "a link that was sent with a bounce out of a corner still opens, and its Hint works" {
  sent = "g2wthC0-tlBBIHJvb20gb2YgbXkgb3duoQNABsRp5bMAg12IAsfK-BjhABhkYWQAAAAAhfQO3zBVjdyWzreD"
    + "M3fjgEOiAAAAoQRQO7O5eNUi9sAKRcCLdoOLrfiyuu0YyBjIAGQAAAAAoQJQO3jVwApFg4ut-LK67RhPGE8A"
    + "go0lLHsZkAEYyGA"
  tab = open_game(address: "/#{sent}")
  expect title(tab) == "A room of my own"
  expect hint_lines(tab)
    == ["1. Shove Mina’s armchair", "Point middle, direction -135°, strength 100%"]
  follow_hint(tab)
  expect checklist(tab) == ["Kept, 0 cm off centre"] and stars_shown(tab) == 2
}

test "a friend's room saves nothing and has no Next room, even with the title of room 1" {
  draft = Draft { title: "One sofa too many", layout: first_layout, finish: usual_finish() }
  tab = open_game(address: address_of(draft))
  expect tab.texts(css("hgroup p")).join("") == ""
  follow_hint(tab)
  expect tab.is_visible("Not a finger lifted") and not tab.is_visible("Next room")
  expect tab.attribute(css("#stars-0"), "aria-label") == "0 stars"
  expect tab.stored_keys(:local) == ["muted"]
}

test "a link that's pasted into a tab leaves its rooms waiting, and another replaces it" {
  tab = open_game()
  expect not tab.is_visible("Friend's room")
  aim_and_shove(tab, 165, 42)
  tab.visit(address_of(knock_on()))
  expect title(tab) == "Knock on"
  shove_and_wait(tab)
  tab.click("Room 1")
  expect checklist(tab)[0] == "Kept, 3 cm off centre"
  tab.click("Undo")
  expect position(tab, "#piece-0 .body") == (500.0, 250.0)
  tab.visit(address_of(borrowed_felt()))
  expect tab.texts(css(".tag strong")) == ["Theo’s desk", "Mina’s armchair"]
  expect tab.is_disabled("Undo") and tab.count("Friend's room") == 1
}

test "a link takes back a slide that's under way, and closes the last room's Hint" {
  tab = open_game(address: each("/", address_of(knock_on())))
  tab.click("Shove!")
  wait(100ms)
  tab.click("Hint")
  tab.visit(address_of(borrowed_felt()))
  wait(5s)
  expect tab.count(role(:dialog)) == 0 and checklist(tab) == ["Kept, 0 cm off centre", "Has to go"]
  tab.click("Room 1")
  expect position(tab, "#piece-0 .body") == (500.0, 250.0) and tab.is_disabled("Undo")
}

test "a friend's room waits as it was left, whether you go back by its door or by its link" {
  tab = open_game(address: address_of(knock_on()))
  shove_and_wait(tab)
  left = snapshot(tab)
  tab.click("Room 2")
  expect tab.address() == "/"
  if each(true, false) { tab.click("Friend's room") } else { tab.visit(address_of(knock_on())) }
  expect snapshot(tab) == left and tab.is_enabled("Undo")
  tab.reload()
  expect title(tab) == "Knock on" and tab.is_disabled("Undo")
  expect position(tab, "#piece-0 .body") == (200.0, 300.0)
}

test "a bad link gets the message, and leaves the friend's room as it was, even for a reload" {
  good = address_of(borrowed_felt())
  tab = open_game(address: good)
  tab.click("Wheel on leg A")
  before = tab.screen()
  unreadable: List<Text> = [good.first_bytes(good.size - 10), "/#hello", "/#%FF%"]
  for bad in unreadable + spoiled().map(address_of) {
    tab.visit(bad)
    expect is_refused(tab)
    tab.click("Dismiss")
    expect not is_refused(tab) and tab.screen() == before
  }

  tab.reload()
  expect title(tab) == "Borrowed felt" and not is_refused(tab)
}

test "a bad link on a new page leads to the usual room, and a good one clears the message" {
  tab = open_game(address: "/#nonsense")
  expect is_refused(tab)
    and title(tab) == "One sofa too many"
    and not tab.is_visible("Friend's room")
  tab.visit(address_of(knock_on()))
  expect not is_refused(tab) and title(tab) == "Knock on"
}

test "a bad link doesn't cut a slide short" {
  tab = open_game()
  set_sliders(tab, 165, 42)
  tab.click("Shove!")
  wait(300ms)
  tab.visit("/#nonsense")
  wait(5s)
  expect is_refused(tab) and checklist(tab)[0] == "Kept, 3 cm off centre"
}

test "the widest title fits a phone" {
  tab = open_game(address: address_of(Draft { ..knock_on(), title: each("W", "🛋").repeat(40) }))
  tab.resize(320, 568)
  expect not tab.overflows_horizontally(css("html"))
}

test "on a phone that's scrolled down, the message is brought into view" {
  tab = open_game()
  tab.resize(360, 600)
  tab.focus("Shove!")
  tab.visit("/#nonsense")
  wait(1s)
  message = tab.bounding_box(css("#bad-link"))
  expect message.y >= 0.0 and not message.overlaps(tab.bounding_box(css("#plan")))
}
