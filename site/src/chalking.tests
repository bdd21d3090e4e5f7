// Chalk it here, while the draft is being tried.
import test_tabs { BrowserTab, css, wait }
import ./maker {
  add_piece, choose, enter, finish_the_usual_way, inspect, inventory, open_editor, problems_named,
  send, stocks,
}
import ./player {
  checklist, follow_hint, hint_lines, open_game, position, prediction, readings, shove_and_wait,
  shove_piece, snapshot, stars_shown,
}
import ./samples { address_of, knock_on }

with test_tabs

const chalk_it = "Chalk it here"
const centred = "Kept, 0 cm off centre"

fn try_first_draft() -> BrowserTab {
  tab = open_editor()
  tab.set_frame_rate(10)
  tab.click("Try it")
  tab
}

fn theos_goes_out(tab: BrowserTab) {
  for label in ["Theo’s sofa", "Felt on every leg"] { tab.click(label) }
  shove_piece(tab, "Theo’s sofa", 0, 85)
}

// Where the plan has the cross, in a room with one outline.
fn cross(tab: BrowserTab) -> (F64, F64) { position(tab, ".chalk > g") }

fn stars_of_a_friend(tab: BrowserTab) -> Int {
  friend = send(tab)
  follow_hint(friend)
  stars_shown(friend)
}

test "a miss that's chalked is kept, and the try carries on to a finish that can be sent" {
  set_time_limit(120s)
  tab = try_first_draft()
  shove_piece(tab, "Mina’s sofa", -170, 40)
  expect checklist(tab)[0] == "Missed"
  tab.click(chalk_it)
  expect checklist(tab) == [centred, "Has to go"] and tab.count(css(".filled")) == 1
  expect tab.texts(css(".bench h2")) == ["Mina’s sofa"]
  expect tab.is_disabled("Shove!") and tab.is_disabled("Hint")
  theos_goes_out(tab)
  expect stars_shown(tab) == 3

  tab.click("Back to the editor")
  expect inventory(tab) == [
    "Mina’s sofa 500 250 0", "Theo’s sofa 520 420 0", "Chalk for the sofa 206 198 0",
    "Cartons 1 0 530 140 70", "Cartons 2 830 0 70 140", "Front door 280 520",
  ]

  expect tab.count(css("#piece-1 .rubber")) == 4 and stocks(tab) == ["0", "4", "0"]
  expect stars_of_a_friend(tab) == 3
}

test "chalking the last piece finishes the room there and then, and that's saved" {
  tab = try_first_draft()
  theos_goes_out(tab)
  shove_piece(tab, "Mina’s sofa", -170, 40, point: 50)
  expect checklist(tab)[0] == "3 corners outside"
  tab.press("c")
  expect stars_shown(tab) == 3

  tab.reload()
  expect tab.attribute(css("#stars-0"), "aria-label") == "0 stars"
  tab.click("Make a room")
  expect inspect(tab, "Chalk for the sofa") == "Chalk for the sofa 211 197 313"
  expect tab.is_enabled("Copy link")
  tab.click("Try it")
  expect hint_lines(tab).filter(line => line.contains("Shove"))
    == ["1. Shove Theo’s sofa", "2. Shove Mina’s sofa"]
}

test "a near miss is centred on a finished room, and the editor's Undo brings the old finish back" {
  tab = try_first_draft()
  finish_the_usual_way(tab, strength: 43)
  tab.click("Mina’s sofa")
  expect stars_shown(tab) == 2 and checklist(tab)[0] == "Kept, 10 cm off centre"
  for _ in 0..2 { tab.click(chalk_it) }
  expect stars_shown(tab) == 3 and cross(tab) == (190.0, 333.0)

  tab.click("Back to the editor")
  expect tab.is_visible("Its Hint is your finish with 3 stars.")
  tab.click("Undo")
  expect inspect(tab, "Chalk for the sofa") == "Chalk for the sofa 200 330 0"
  expect tab.is_disabled("Undo") and tab.is_enabled("Copy link")
  expect tab.is_visible("Its Hint is your finish with 2 stars.")
  tab.click("Try it")
  expect position(tab, "#piece-0 .body") == (500.0, 250.0)
  expect position(tab, "#piece-1 .body") == (520.0, 420.0)
  expect tab.is_disabled("Undo") and cross(tab) == (200.0, 330.0)
}

test "the game's Undo and Start over leave the chalk in its new place" {
  tab = try_first_draft()
  shove_piece(tab, "Mina’s sofa", -170, 40)
  for label in [chalk_it, "Undo"] { tab.click(label) }
  expect position(tab, "#piece-0 .body") == (500.0, 250.0) and tab.is_disabled("Undo")
  expect readings(tab) == ["middle", "-170°", "40%"] and cross(tab) == (206.0, 198.0)
  expect prediction(tab) == "Fits the chalk, 0 cm off centre"
  shove_and_wait(tab)
  for label in ["Start over", "Undo"] {
    tab.click(label)
    expect cross(tab) == (206.0, 198.0)
  }

  expect checklist(tab)[0] == centred
}

test "chalking leaves the scuff, and every piece, fitting and aim" {
  set_time_limit(120s)
  tab = try_first_draft()
  for label in ["Theo’s sofa", "Felt on leg B", "Strength up"] { tab.click(label) }
  shove_piece(tab, "Mina’s sofa", -90, 100)
  before = snapshot(tab)
  tab.click(chalk_it)

  // A snapshot begins with the checklist.
  expect snapshot(tab)[2..] == before[2..]
  expect cross(tab) == (500.0, 75.0) and tab.count(css(".scuff")) == 1
  theos_goes_out(tab)
  expect stars_shown(tab) == 2 and stars_of_a_friend(tab) == 2
}

test "a kind with no outline gains one" {
  set_time_limit(120s)
  tab = open_editor()
  add_piece(tab, "Mina’s armchair", 700, 120)
  tab.click("Try it")
  expect checklist(tab)[2] == "Has to go"
  shove_piece(tab, "Mina’s armchair", -180, 35)
  for label in [chalk_it, "Make a room"] { tab.click(label) }
  expect inspect(tab, "Chalk for the armchair") == "Chalk for the armchair 352 120 0"
  expect inspect(tab, "Chalk for the sofa") == "Chalk for the sofa 200 330 0"

  // The try has waited.
  tab.click("Try it")
  shove_piece(tab, "Mina’s sofa", 165, 42)
  theos_goes_out(tab)
  expect stars_shown(tab) == 3
}

test "chalking the other twin moves the one outline, and drops the earlier finish" {
  tab = try_first_draft()
  finish_the_usual_way(tab)
  for label in ["Undo", "Rubber on every leg"] { tab.click(label) }
  shove_piece(tab, "Theo’s sofa", 0, 60)
  expect tab.is_enabled("Hint")
  tab.click(chalk_it)
  expect tab.count(css(".chalk")) == 1 and cross(tab) == (603.0, 420.0)
  expect checklist(tab) == ["Missed", centred] and tab.is_disabled("Hint")
  tab.click("Make a room")
  expect tab.is_disabled("Copy link")
}

test "there's no chalking during a slide, for a piece that has gone, or in the editor" {
  tab = try_first_draft()
  expect tab.is_enabled(chalk_it)
  tab.click("Shove!")
  wait(300ms)
  expect checklist(tab)[0] == "Sliding…" and tab.is_disabled(chalk_it)
  tab.press("c")
  tab.click("Undo")

  theos_goes_out(tab)
  tab.click("Theo’s sofa")
  expect checklist(tab)[1] == "Out of the door" and tab.is_disabled(chalk_it)
  tab.press("c")

  for label in ["Mina’s sofa", "Make a room"] { tab.click(label) }
  tab.press("c")
  expect not tab.is_visible(chalk_it) and tab.is_disabled("Undo")
  expect cross(tab) == (200.0, 330.0) and tab.stored(:local, "draft") is none
}

test "a numbered room and Friend's room can't be chalked, and chalking the draft leaves them be" {
  door = each("Room 1", "Friend's room")
  tab = open_game(address: address_of(knock_on()))
  for label in ["Make a room", "Try it", door] { tab.click(label) }
  shove_piece(tab, "Mina’s sofa", -90, 20)
  before = (snapshot(tab), cross(tab))
  expect checklist(tab)[0] == "Missed" and not tab.is_visible(chalk_it)
  tab.press("c")
  expect (snapshot(tab), cross(tab)) == before and tab.stored(:local, "draft") is none

  for label in ["Make a room", "Try it", chalk_it] { tab.click(label) }
  expect cross(tab) == (500.0, 250.0)
  tab.click(door)
  expect (snapshot(tab), cross(tab)) == before
}

test "a finish that a last nudge wasn't needed for is sent without it" {
  set_time_limit(120s)
  tab = try_first_draft()
  theos_goes_out(tab)
  shove_piece(tab, "Mina’s sofa", -180, 1)
  tab.click(chalk_it)
  expect stars_shown(tab) == 3
  expect hint_lines(tab).filter(line => line.contains("Shove")) == ["1. Shove Theo’s sofa"]
  expect stars_of_a_friend(tab) == 2
}

test "an earlier try that the new chalk finishes is a finish, once Undo brings it back" {
  set_time_limit(120s)
  tab = try_first_draft()
  theos_goes_out(tab)
  shove_piece(tab, "Mina’s sofa", -170, 40)
  tab.click("Start over")
  shove_piece(tab, "Mina’s sofa", -170, 40)
  for label in [chalk_it, "Undo"] { tab.click(label) }
  expect tab.is_disabled("Hint")
  tab.click("Undo")
  expect stars_shown(tab) == 3 and stars_of_a_friend(tab) == 3
}

test "an earlier finish that Undo brings back doesn't replace a later one that's as good" {
  tab = try_first_draft()
  finish_the_usual_way(tab, strength: 40)
  tab.click("Start over")
  finish_the_usual_way(tab, strength: 43)
  for _ in 0..3 { tab.click("Undo") }
  expect checklist(tab)[0] == "Kept, 12 cm off centre" and stars_shown(tab) == 2
  expect hint_lines(tab).has("Point middle, direction 165°, strength 43%")
}

test "a sofa that's chalked by a wall is a finish that can be tried again and sent" {
  set_time_limit(120s)
  tab = try_first_draft()
  theos_goes_out(tab)
  shove_piece(tab, "Mina’s sofa", -90, 27)
  tab.click(chalk_it)
  expect stars_shown(tab) == 3 and problems_named(tab).is_empty()
  tab.click("Back to the editor")
  expect inspect(tab, "Chalk for the sofa") == "Chalk for the sofa 500 49 0"
  expect tab.is_enabled("Copy link")
  tab.click("Try it")
  expect stars_shown(tab) == 3 and stars_of_a_friend(tab) == 3
}

test "chalk far into the doorway is named as a problem, and has no link until it's put right" {
  set_time_limit(120s)
  tab = try_first_draft()
  theos_goes_out(tab)
  shove_piece(tab, "Mina’s sofa", 18, 48)
  expect problems_named(tab).is_empty()
  tab.click(chalk_it)
  expect problems_named(tab) == ["Chalk for the sofa isn’t wholly on the floor."]
  expect tab.is_visible("You can play on, but there’s no link until that’s put right.")
  expect stars_shown(tab) == 3 and tab.is_disabled("Hint")
  tab.click("Back to the editor")
  expect tab.is_disabled("Copy link") and tab.is_disabled("Try it")

  for label in ["Undo", "Try it"] { tab.click(label) }
  theos_goes_out(tab)
  shove_piece(tab, "Mina’s sofa", 18, 48)
  for label in [chalk_it, "Undo"] { tab.click(label) }
  shove_piece(tab, "Mina’s sofa", -90, 20)
  tab.click(chalk_it)
  expect problems_named(tab).is_empty() and tab.is_enabled("Hint")
}

test "chalking the only piece before any shove is named as a problem" {
  set_time_limit(120s)
  tab = open_editor()
  choose(tab, "Replace the draft", "An empty floor")
  add_piece(tab, "Theo’s piano", 200, 300)
  for label in ["Try it", chalk_it] { tab.click(label) }
  expect problems_named(tab) == ["The room is already finished, before any shove."]
  expect tab.is_disabled("Undo") and tab.is_disabled("Hint")
}

test "chalking never undoes another tab's edit, and ends the play there" {
  tab = open_editor()
  enter(tab, "Wheel", "1")
  tab.click("Try it")
  other = try_first_draft()
  tab.click(chalk_it)
  expect inspect(other, "Chalk for the sofa") == "Chalk for the sofa 500 250 0"

  edited = (tab.stored(:local, "draft") else "").replace(`"wheels":1`, `"wheels":2`)
  tab.store(:local, "draft", edited, is_heard: false)
  for label in ["Theo’s sofa", chalk_it] { tab.click(label) }
  expect tab.value("Wheel") == "2" and tab.stored(:local, "draft") == edited
}

test "a draft can be chalked and finished when the browser won't save" {
  tab = open_editor()
  enter(tab, "Title", "Saved")
  tab.click("Try it")
  tab.set_storage_full(true)
  shove_piece(tab, "Mina’s sofa", -170, 40, point: 50)
  tab.click(chalk_it)
  theos_goes_out(tab)
  tab.click("Back to the editor")
  expect inspect(tab, "Chalk for the sofa") == "Chalk for the sofa 211 197 313"
  expect tab.is_enabled("Copy link")
}

test "on a phone the button can be tapped with the plan in view, finished or not" {
  set_time_limit(120s)
  (width, height) = each((320, 568), (844, 390))
  tab = open_game(has_touch: true)
  tab.resize(width, height)
  tab.set_frame_rate(10)
  for label in ["Make a room", "Try it"] { tab.click(label) }
  theos_goes_out(tab)
  shove_piece(tab, "Mina’s sofa", -170, 40)
  for _ in 0..2 {
    tab.focus(chalk_it)
    (plan, button) = (tab.bounding_box(css("#plan")), tab.bounding_box(chalk_it))
    expect plan.y >= 0.0 and plan.y + plan.height <= F64(height) and not plan.overlaps(button)
    expect button.height >= 44.0 and 0.0 <= button.y + button.height / 2.0 <= F64(height)
    expect not tab.overflows_horizontally(css("html"))
    tab.tap(chalk_it)
    expect stars_shown(tab) == 3
  }
}
