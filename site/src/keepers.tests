// Whichever of a pair the player chooses to keep, the room can be finished.
import test_tabs { css }
import ./aim { Aim, Offset, Strength, heading_of }
import ./fittings { Fitting }
import ./floor
import ./geometry { Vector }
import ./job { Job }
import ./mover { solved }
import ./player {
  aim_and_shove, checklist, open_game, play_move, play_solution, prediction, set_sliders,
  shove_and_wait, shove_piece,
}
import ./room { Move, Room }
import ./rooms
import ./words

// A way to finish a room that keeps a piece which its hint throws out. The rooms are numbered as
// they are on the page.
data Way { room_number: Int, moves: List<Move> }

fn move(
  piece: Int,
  fittings: List<Fitting>,
  direction: Int,
  strength: Strength,
  point: Offset = 0,
) -> Move {
  Move { piece, fittings, aim: Aim { heading: direction.floor_mod(360), offset: point, strength } }
}

const other_ways: List<Way> = [
  // This keeps Theo’s sofa.
  Way {
    room_number: 1,
    moves: [
      move(1, [:felt, :felt, :felt, :felt], -164, 45),
      move(0, [:felt, :felt, :felt, :felt], 18, 95),
    ],
  },
  // This keeps Theo’s armchair.
  Way {
    room_number: 4,
    moves: [
      move(0, [:wheel(:straight), :felt, :wheel(:straight), :wheel(:straight)], 22, 96, point: -36),
      move(1, [:felt, :wheel(:left), :felt, :wheel(:left)], -34, 100, point: -23),
    ],
  },
  // This keeps Mina’s desk.
  Way {
    room_number: 5,
    moves: [
      move(1, [:felt, :felt, :felt, :felt], -18, 90, point: 6),
      move(0, [:felt, :felt, :felt, :felt], 31, 42, point: -43),
    ],
  },
  // This keeps Theo’s piano.
  Way {
    room_number: 6,
    moves: [
      move(1, [:wheel(:straight), :felt, :wheel(:straight)], 174, 75, point: 80),
      move(0, [:felt, :felt, :felt], -22, 100, point: 28),
    ],
  },
  // This keeps Theo’s sofa.
  Way {
    room_number: 7,
    moves: [
      move(1, [:felt, :felt, :felt, :felt], 138, 74, point: -33),
      move(0, [:wheel(:straight), :felt, :felt, :wheel(:straight)], 19, 94, point: -6),
    ],
  },
  // This keeps Mina’s armchair.
  Way {
    room_number: 8,
    moves: [
      move(0, [:felt, :wheel(:straight), :wheel(:straight), :felt], 105, 56, point: -90),
      move(2, [:rubber, :felt, :felt, :rubber], -62, 96, point: 4),
      move(1, [:felt, :wheel(:straight), :felt, :wheel(:straight)], 1, 96, point: 6),
    ],
  },
  // This keeps Mina’s sofa.
  Way {
    room_number: 9,
    moves: [
      move(0, [:felt, :felt, :wheel(:left)], -139, 83, point: -2),
      move(4, [:felt, :rubber, :felt, :wheel(:right)], -74, 92, point: -25),
      move(3, [:felt, :felt, :felt, :felt], -24, 96, point: 10),
      move(2, [:felt, :felt, :wheel(:straight), :wheel(:straight)], 0, 100),
      move(1, [:felt, :felt, :felt, :wheel(:left)], 119, 66, point: -49),
    ],
  },
  // This keeps Mina’s desk.
  Way {
    room_number: 9,
    moves: [
      move(0, [:felt, :felt, :wheel(:left)], -139, 83, point: -2),
      move(1, [:felt, :wheel(:left), :felt, :felt], 33, 95, point: 44),
      move(4, [:felt, :felt, :rubber, :felt], -22, 96, point: -42),
      move(3, [:felt, :wheel(:left), :felt, :felt], -79, 62, point: -72),
      move(2, [:wheel(:right), :felt, :felt, :felt], 22, 41, point: -70),
    ],
  },
]

// The room, with this way in place of its hint.
fn Way.room(self) -> Room { Room { ..rooms.all[@room_number - 1], solution: @moves } }

test "every piece that starts as “May stay or go” is the keeper in some way of finishing its room" {
  var dead_ends = List<Text>()
  for i, room in rooms.all {
    others = other_ways.filter(way => way.room_number == i + 1).map(way => solved(way.room()))
    finishes = (others + [solved(room)]).filter(job => job.is_done())
    for piece in 0..room.pieces.size {
      if words.progress_of(Job(room), piece) != "May stay or go" { continue }
      if finishes.any(job => job.status(piece) == :kept) { continue }
      dead_ends.push("{room.pieces[piece].name()} in room {i + 1}")
    }
  }

  expect dead_ends == []
}

test "the other ways can be played with the page's own controls" with test_tabs {
  set_time_limit(120s)
  way = other_ways[each(0..other_ways.size)]
  tab = open_game()
  tab.set_frame_rate(10)
  tab.click("Room {way.room_number}")
  play_solution(tab, way.room())
  expect tab.texts(css(".earned")).has("Earned: Everything in place")

  job = solved(way.room())
  for piece, label in checklist(tab) {
    expect if job.status(piece) == :kept {
      label.starts_with("Kept")
    } else {
      label == "Out of the door"
    }
  }
}

// This keeps both Mina’s sofa and Mina’s desk in room 9. It relies on knocks, so each piece has to
// stay on its old fittings until its own shove.
const both_of_minas: List<Move> = [
  move(0, [:felt, :felt, :wheel(:left)], -138, 69, point: -18),
  move(4, [:felt, :felt, :felt, :felt], -17, 65, point: -49),
  move(3, [:felt, :felt, :felt, :felt], -53, 84, point: 12),
  move(1, [:wheel(:left), :felt, :felt, :felt], 105, 76, point: -69),
  move(2, [:wheel(:straight), :wheel(:straight), :wheel(:straight), :felt], 1, 85, point: 53),
]

// Refits each piece only just before its shove.
fn played_in_turn(room: Room, moves: [Move]) -> Job {
  var job = Job(room)
  for planned in moves {
    for leg, fitting in planned.fittings { expect job.fit(planned.piece, leg, fitting) }
    expect job.shove(planned.piece, planned.aim)
    job.settle()
  }

  job
}

test "room 9 can be finished with either sofa and either desk, in all four combinations" {
  room = rooms.all[8]
  others = other_ways.filter(way => way.room_number == 9).map(way => solved(way.room()))
  var keepers = List<Text>()
  for job in others + [solved(room), played_in_turn(room, both_of_minas)] {
    expect job.is_done()
    kept = [1, 2, 3, 4].filter(piece => job.status(piece) == :kept)
    keepers.push(kept.map(piece => room.pieces[piece].name()).join(" and "))
  }

  expect keepers.sorted() == [
    "Mina’s sofa and Mina’s desk", "Mina’s sofa and Theo’s desk",
    "Theo’s sofa and Mina’s desk", "Theo’s sofa and Theo’s desk",
  ]
}

test "in room 9, keeping both Mina's sofa and Mina's desk earns one star" with test_tabs {
  set_time_limit(120s)
  tab = open_game()
  tab.set_frame_rate(10)
  tab.click("Room 9")
  for planned in both_of_minas { play_move(tab, rooms.all[8], planned) }
  expect checklist(tab) == [
    "Kept, 22 cm off centre", "Kept, 11 cm off centre", "Out of the door",
    "Kept, 16 cm off centre", "Out of the door",
  ]

  expect tab.is_visible("That’ll do")
  expect tab.texts(css(".earned")) == ["Earned: Everything in place"]
  expect tab.attribute(css("#stars-8"), "aria-label") == "1 star"
}

// Each aim that's one step of one slider away.
fn nudges(aim: Aim) -> List<Aim> {
  var aims = List<Aim>()
  for step in [-1, 1] {
    aims.push(Aim { ..aim, heading: (aim.heading + step).floor_mod(360) })
    if Offset.of(aim.offset + step) is some(offset) { aims.push(Aim { ..aim, offset }) }
    if Strength.of(aim.strength + step) is some(strength) { aims.push(Aim { ..aim, strength }) }
  }

  aims
}

test "the other ways aren't flukes, and still work with any one slider a step out" {
  set_time_limit(120s)
  way = other_ways[each(0..other_ways.size)]
  for i, planned in way.moves {
    for aim in nudges(planned.aim) {
      var room = way.room()
      room.solution[i].aim = aim
      expect solved(room).is_done()
    }
  }
}

test "in room 5, Mina's desk can be kept with no refit, for two stars" with test_tabs {
  tab = open_game()
  tab.click("Room 5")
  shove_piece(tab, "Theo’s desk", -17, 94, point: 9)
  aim_and_shove(tab, 30, 40, point: -46)
  expect checklist(tab) == ["Kept, 23 cm off centre", "Out of the door"]
  expect tab.attribute(css("#stars-4"), "aria-label") == "2 stars"
}

test "room 5's hint keeps Theo's desk, and room 7's keeps Mina's sofa" {
  expect solved(rooms.all[4]).status(1) == :kept
  expect solved(rooms.all[6]).status(0) == :kept
}

const first_room = rooms.all[0]

// What a newcomer would try: a shove from the middle, straight at the cross or the doorway. On
// felt, each point of strength is worth 7.5 cm.
fn plain_aim(piece: Int, keeper: Int) -> Aim {
  door = first_room.floor.door
  doorway = Vector { x: floor.width, y: (door.top + door.bottom) / 2.0 }
  target = if piece == keeper { first_room.outlines[0].pose.position } else { doorway }
  way = target - first_room.pieces[piece].start.position
  strength: Strength = if piece == keeper {
    (way.length() / 7.5).ceil().to_int_clamped()
  } else {
    100
  }

  Aim { heading: heading_of(way.y.atan2(way.x)), strength }
}

test "in room 1, plain shoves on felt keep either sofa, in either order and with no bump"
    with test_tabs {
  (keeper, first) = (each(0, 1), each(0, 1))
  tab = open_game()
  expect checklist(tab) == ["May stay or go", "May stay or go"]
  tab.click("Theo’s sofa")
  tab.click("Felt on every leg")
  for piece in [first, 1 - first] {
    aim = plain_aim(piece, keeper)
    tab.click(first_room.pieces[piece].name())
    set_sliders(tab, words.signed(aim.heading), aim.strength)
    expect tab.count(css(".burst")) == 0
    expect prediction(tab)
      .starts_with(if piece == keeper { "Fits the chalk" } else { "Goes out of the door" })
    shove_and_wait(tab)
  }

  expect checklist(tab)[keeper].starts_with("Kept")
    and checklist(tab)[1 - keeper] == "Out of the door"
  expect tab.texts(css(".earned"))[..2] == ["Earned: Everything in place", "Earned: No scuffs"]
}

// A full shove has the energy to slide a sofa 141 cm on rubber, and a bump adds none. So both
// shoves together can't move Theo's this far.
const beyond_rubber = 284.0

test "in room 1, neither way works without a refit" (aims: [Aim; 2], is_minas_first: Bool) {
  var job = Job(first_room)
  start = job.bodies[1]
  expect job.kit.fitted[1].all(fitting => fitting == :rubber)
  expect floor.outdoors_x - start.pose.position.x > beyond_rubber

  // A sofa that fits the chalk is within 22 cm of the cross each way, which is under 32 cm in all.
  expect first_room.outlines[0].distance_to(start) - 32.0 > beyond_rubber

  for piece in if is_minas_first { [0, 1] } else { [1, 0] } {
    job.shove(piece, aims[piece])
    job.settle()
  }

  expect (job.bodies[1].pose.position - start.pose.position).length() < beyond_rubber
  expect not job.is_done()
}
