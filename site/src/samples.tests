// Rooms, layouts and drafts that the tests share.
import ./aim { Aim }
import ./finish { Shove, shoves_in }
import ./fittings { Fitting, Spares }
import ./floor { Door, Floor }
import ./furniture { Kind }
import ./geometry { pose }
import ./goal { Outline }
import ./layout { Block, Chalked, Doorway, Feature, Layout, Placed, Spot }
import ./link
import ./mover { fit_all, shove, usual_way }
import ./puzzle { Draft }
import ./room { Owner, Piece, Room }
import ./rooms
import ./tries { Tries }

pub const felt: List<Fitting> = List.filled(4, Fitting.felt)

// Both sofas are 150 cm from the outline, and have a straight run at the door.
pub const showroom = Room {
  title: "Showroom",
  story: "",
  floor: Floor(Door { top: 60.0, bottom: 540.0 }),
  pieces: [
    Piece { owner: :mina, kind: :sofa, start: pose(500.0, 150.0), fittings: felt },
    Piece { owner: :theo, kind: :sofa, start: pose(500.0, 450.0), fittings: felt },
  ],
  outlines: [Outline { kind: :sofa, pose: pose(500.0, 300.0) }],
  spares: Spares { wheels: 1 },
}

pub const first_layout: Layout = Layout.of(rooms.all[0])

pub fn placed(owner: Owner, kind: Kind, x: Int, y: Int, on: Fitting = Fitting.felt) -> Placed {
  Placed { owner, kind, spot: Spot { x, y }, fittings: List.filled(kind.legs().size, on) }
}

pub fn chalked(kind: Kind, x: Int, y: Int) -> Chalked { Chalked { kind, spot: Spot { x, y } } }

pub fn block(feature: Feature, left: Int, top: Int, width: Int, height: Int) -> Block {
  Block { feature, left, top, width, height }
}

pub fn usual_finish(strength: Int = 42) -> List<Shove> {
  var tries = Tries(first_layout.room())
  usual_way(edit tries, strength: strength)
  shoves_in(tries)
}

// Mina's sofa stops on the chalk only because it knocks Theo's while that's still on rubber.
pub fn knock_on() -> Draft {
  layout = Layout {
    pieces: [placed(:mina, :sofa, 200, 300), placed(:theo, :sofa, 500, 300, on: :rubber)],
    chalk: [chalked(:sofa, 370, 300)],
    box: Spares { felts: 4 },
  }

  var tries = Tries(layout.room())
  shove(edit tries, 0, 0, 100)
  fit_all(edit tries, 1, :felt)
  shove(edit tries, 1, 0, 80)
  Draft { title: "Knock on", layout, finish: shoves_in(tries) }
}

// The desk is never shoved, but the armchair needs its felt.
pub fn borrowed_felt() -> Draft {
  layout = Layout {
    pieces: [placed(:theo, :desk, 200, 300), placed(:mina, :armchair, 700, 300, on: :rubber)],
    chalk: [chalked(:desk, 200, 300)],
    box: Spares { wheels: 1 },
  }

  fitted: List<List<Fitting>> = [
    [:wheel(:straight), :rubber, :rubber, :rubber],
    [:felt, :felt, :felt, :felt],
  ]
  finish: List<Shove> = [Shove { piece: 1, aim: Aim { strength: 50 }, fitted }]
  Draft { title: "Borrowed felt", layout, finish }
}

// Mina's four pieces only need a nudge, and Theo's four are lined up for the door.
pub fn fullest_layout() -> Layout {
  rows = [(Kind.sofa, 70), (Kind.desk, 195), (Kind.armchair, 325), (Kind.piano, 480)]
  Layout {
    door: Doorway { top: 0, bottom: 600 },
    blocks: List.filled_by(12, i => block(:cartons, 400, 50 * i, 30, 30)),
    pieces: rows.map(((kind, y)) => placed(:mina, kind, 250, y, on: :rubber))
      + rows.map(((kind, y)) => placed(:theo, kind, 780, y, on: :wheel(:straight))),
    chalk: rows.map(((kind, y)) => chalked(kind, 250, y)),
    box: Spares { wheels: 9, felts: 9, rubbers: 9 },
  }
}

// Each is `knock_on` with one thing wrong.
pub fn spoiled() -> List<Draft> {
  good = knock_on()
  var all = List.filled(14, good)
  all[0].layout.chalk[0].spot.x = 450
  all[1].layout.box.felts = 0
  all[2].layout.box.wheels = 10
  all[3].finish.insert(1, good.finish[0])
  all[4].finish[1].piece = 0
  all[5].finish.truncate(1)
  all[6].title = ""
  all[7].layout.pieces[1].owner = :mina
  all[8].finish[1].piece = 2
  all[9].finish[1].piece = -1
  all[10].finish[1].fitted[1].truncate(3)

  // The felt is fitted too soon, or taken from a sofa that has had its shove.
  all[11].finish[0].fitted = good.finish[1].fitted
  all[12].finish[1].fitted[0][0] = :rubber

  // The moves still work, but a sofa on the chalk's cross would be 6 cm into a wall.
  all[13].layout.chalk[0].spot.y = 315
  all[13].layout.blocks.push(block(:wall, 350, 351, 20, 20))
  all
}

pub fn address_of(draft: Draft) -> Text { "/#{link.code_for(draft)}" }
