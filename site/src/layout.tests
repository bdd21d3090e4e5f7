import ./rooms
import ./samples { block, chalked, first_layout, placed }

test "room 1 is laid out in whole numbers" {
  expect first_layout == Layout {
    door: Doorway { top: 280, bottom: 520 },
    blocks: [block(:cartons, 0, 530, 140, 70), block(:cartons, 830, 0, 70, 140)],
    pieces: [placed(:mina, :sofa, 500, 250), placed(:theo, :sofa, 520, 420, on: :rubber)],
    chalk: [chalked(:sofa, 200, 330)],
    box: Spares { felts: 4 },
  }
}

test "a copy of each room keeps the limits, and is exactly that room, less its words and its hint" {
  original = rooms.all[each(0..rooms.all.size)]
  copied = Layout.of(original)
  expect copied.broken_limit() is none and is_title(original.title)
  expect copied.room() == Room { ..original, title: "", story: "", solution: [] }
}

test "a title has 1 to 40 characters, however many bytes they take" {
  for title in ["a", " ", "🛋".repeat(40)] { expect is_title(title) }
  for title in ["", "a".repeat(41)] { expect not is_title(title) }
}

fn door_limit(top: Int, bottom: Int) -> Limit? {
  Layout { door: Doorway { top, bottom } }.broken_limit()
}

test "the door is at least 100 wide, and within the front wall" {
  expect door_limit(280, 380) is none and door_limit(0, 600) is none
  expect door_limit(280, 379) == :door_width and door_limit(400, 200) == :door_width
  expect door_limit(-1, 200) == :door_in_wall and door_limit(400, 601) == :door_in_wall
  expect door_limit(Int.max_value(), Int.min_value()) == :door_width
}

fn block_limit(left: Int, top: Int, width: Int, height: Int) -> Limit? {
  Layout { blocks: [block(:rug, left, top, width, height)] }.broken_limit()
}

test "a rectangle is at least 20 each way, and on the floor" {
  expect block_limit(0, 0, 900, 600) is none and block_limit(880, 580, 20, 20) is none
  expect block_limit(0, 0, 19, 20) == :block_size and block_limit(0, 0, 20, 19) == :block_size
  for (left, top) in [(-1, 0), (0, -1), (881, 0), (0, 581), (Int.max_value(), 0)] {
    expect block_limit(left, top, 20, 20) == :block_on_floor
  }

  expect block_limit(1, 1, Int.max_value(), 20) == :block_on_floor
}

test "there are twelve rectangles at most, rugs included" {
  twelve = List.filled(12, block(:wall, 0, 0, 20, 20))
  expect Layout { blocks: twelve }.broken_limit() is none
  expect Layout { blocks: twelve + [block(:rug, 0, 0, 20, 20)] }.broken_limit() == :block_count
}

test "each owner has one piece of a kind at most, and each kind has one outline" {
  var layout = first_layout
  layout.pieces.push(placed(:mina, :desk, 0, 0))
  layout.chalk.push(chalked(:desk, 0, 0))
  expect layout.broken_limit() is none
  expect Layout { ..layout, pieces: layout.pieces + [placed(:mina, :sofa, 0, 0)] }.broken_limit()
    == :one_piece(:mina, :sofa)
  expect Layout { ..layout, chalk: layout.chalk + [chalked(:sofa, 0, 0)] }.broken_limit()
    == :one_chalk(:sofa)
}

test "the box has nine of each part at most" {
  expect Layout { box: Spares { wheels: 9, felts: 9, rubbers: 9 } }.broken_limit() is none
  for box in [Spares { wheels: 10 }, Spares { felts: 10 }, Spares { rubbers: 10 }] {
    expect Layout { box }.broken_limit() == :box_count
  }
}

test "a spot is the nearest centimetre, and the nearest degree from 0 to 359" {
  expect Spot.of(pose(205.5, 198.49, degrees: -46.6)) == Spot { x: 206, y: 198, degrees: 313 }
  for degrees in [-720.0, -0.4, 0.4, 359.6] {
    expect Spot.of(pose(1.0, 2.0, degrees: degrees)) == Spot { x: 1, y: 2, degrees: 0 }
  }
}

test "putting chalk adds an outline for a new kind, and moves any other where it is in the list" {
  var drawn = first_layout
  for mark in [chalked(:desk, 1, 2), chalked(:sofa, 3, 4)] { drawn.put_chalk(mark) }
  expect drawn == Layout { ..first_layout, chalk: [chalked(:sofa, 3, 4), chalked(:desk, 1, 2)] }
}
