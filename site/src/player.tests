// Steps that the page tests share.
import test_tabs { BrowserTab, css, open_blank_tab, wait }
import ./fittings { Part }
import ./room { Move, Room }
import ./words

// Sound needs Chromium, so a muted game can be tested in the much quicker simulated browser.
pub fn open_game(address: Str = "/", browser: Str = "tab", has_touch: Bool = false) -> BrowserTab {
  tab = open_blank_tab(browser: browser)
  if has_touch { tab.add_touch_screen() }
  tab.store(:local, "muted", "true")
  tab.visit(address)
  tab
}

pub fn set_sliders(tab: BrowserTab, direction: Int, strength: Int, point: Int = 0) {
  tab.type("Point", "{point}")
  tab.type("Direction", "{direction}")
  tab.type("Strength", "{strength}")
}

pub fn shove_and_wait(tab: BrowserTab) {
  tab.click("Shove!")
  while advice(tab) == "Stand back…" { wait(500ms) }
}

pub fn aim_and_shove(tab: BrowserTab, direction: Int, strength: Int, point: Int = 0) {
  set_sliders(tab, direction, strength, point: point)
  shove_and_wait(tab)
}

pub fn shove_piece(tab: BrowserTab, name: Str, direction: Int, strength: Int, point: Int = 0) {
  tab.click(name)
  aim_and_shove(tab, direction, strength, point: point)
}

pub fn advice(tab: BrowserTab) -> Text { tab.texts(css(".advice")).join("") }
pub fn checklist(tab: BrowserTab) -> List<Text> { tab.texts(css(".tag small")) }
pub fn readings(tab: BrowserTab) -> List<Text> { tab.texts(css(".reading")) }

// Where something is drawn, from a transform that begins "translate(X,Y)".
pub fn position(tab: BrowserTab, selector: Str) -> (F64, F64) {
  transform = tab.attribute(css(selector), "transform") else panic("it has no transform")
  (pair, _) = (transform.strip_prefix("translate(") else "").cut(')')
  (x, y) = pair.cut(',')
  (x.to_float() else panic("it has no x"), (y else "").to_float() else panic("it has no y"))
}

pub fn is_near(found: (F64, F64), x: F64, y: F64, within: F64 = 3.0) -> Bool {
  (found.0 - x).hypot(found.1 - y) <= within
}

pub fn box(tab: BrowserTab) -> List<Text> { tab.texts(css(".tray small")) }
pub fn stars_shown(tab: BrowserTab) -> Int { tab.count(css(".earned")) }
pub fn prediction(tab: BrowserTab) -> Text { tab.texts(css(".prediction")).join("") }

// All that Undo has to bring back. Selecting each piece in turn shows its aim, and ends up where it
// began.
pub fn snapshot(tab: BrowserTab) -> List<Text> {
  var seen = checklist(tab) + box(tab) + ["{tab.count(css(".scuff"))} scuffs"]
  for piece in 0..checklist(tab).size {
    seen.push(tab.attribute(css("#piece-{piece} .body"), "transform") else panic("it isn't drawn"))
    seen.extend(tab.texts(css(".bench h2")) + readings(tab))
    seen.push("{tab.count(css("#piece-{piece} .wheel"))} wheels")
    tab.press("n")
  }

  // The first of the tracks is the one that the first piece's first leg has left.
  seen + [tab.attribute(css("#plan > .track:first-of-type"), "points") else panic("it isn't drawn")]
}

// Sets up room 2's desk for the shove that earns three stars.
pub fn line_up_desk(tab: BrowserTab) {
  tab.click("Room 2")
  for leg in ["A", "B", "C"] { tab.click("Felt on leg {leg}") }
  set_sliders(tab, 31, 83, point: -49)
}

fn choose_parts(tab: BrowserTab, move: Move) {
  for leg, fitting in move.fittings {
    choice = "{fitting.part().label} on leg {words.letter(leg)}"
    if tab.is_enabled(choice) { tab.click(choice) }
  }
}

fn turn_wheels(tab: BrowserTab, move: Move) {
  for leg, fitting in move.fittings {
    :wheel(tilt) = fitting else continue
    for _ in 0..Int(tilt) { tab.click("Turn wheel {words.letter(leg)}") }
  }
}

fn shove_as_planned(tab: BrowserTab, move: Move) {
  aim_and_shove(tab, words.signed(move.aim.heading), move.aim.strength, point: move.aim.offset)
}

// Refits one piece and shoves it, leaving the others on what they have.
pub fn play_move(tab: BrowserTab, room: Room, move: Move) {
  tab.click(room.pieces[move.piece].name())
  choose_parts(tab, move)
  turn_wheels(tab, move)
  shove_as_planned(tab, move)
}

// Does a room with the page's own controls, the way that its solution says.
pub fn play_solution(tab: BrowserTab, room: Room) {
  for _ in 0..2 {
    for move in room.solution {
      tab.click(room.pieces[move.piece].name())
      choose_parts(tab, move)
    }
  }

  for move in room.solution {
    tab.click(room.pieces[move.piece].name())
    turn_wheels(tab, move)
  }

  for move in room.solution {
    tab.click(room.pieces[move.piece].name())
    shove_as_planned(tab, move)
  }
}

pub fn title(tab: BrowserTab) -> Text { tab.texts(css(".stage h2")).join("") }

// Every refit, shove and aim that a made room's Hint shows, in order.
pub fn hint_lines(tab: BrowserTab) -> List<Text> {
  for label in ["Hint", "Show the numbers"] { tab.click(label) }
  lines = tab.texts(css(".refits li, .turns strong, .turns small"))
  tab.click("Back to the furniture")
  lines
}

// Does just what a made room's Hint says, going only by its words.
pub fn follow_hint(tab: BrowserTab) {
  for line in hint_lines(tab) {
    if line.cut_text(", leg ") is (name, some(refit)) {
      tab.click(name)
      follow_refit(tab, refit[..1], refit[3..])
    } else if line.cut_text(". Shove ") is (_, some(name)) {
      tab.click(name)
    } else {
      follow_aim(tab, line)
    }
  }
}

fn follow_refit(tab: BrowserTab, leg: Str, wanted: Str) {
  (name, tilt) = wanted.cut_text(", ")
  tab.click("{(Part.from_name(name) else panic("that isn't a part")).label} on leg {leg}")
  angle = tilt else return
  while tab.attribute("Turn wheel {leg}", "data-tip") != "It’s {angle}. Press to turn it." {
    tab.click("Turn wheel {leg}")
  }
}

// The line is like "Point 1% left, direction 65°, strength 81%".
fn follow_aim(tab: BrowserTab, line: Str) {
  plain = line.replace("middle", "0").replace("%", "").replace("°", "").replace(",", "")
  [point, direction, strength] =
    plain.words().list().filter_map(word => word.to_int()) else panic("that isn't an aim")
  aim_and_shove(tab, direction, strength, point: if line.contains("left") { -point } else { point })
}
