// The nine rooms, in the order that they're played.
import ./aim { Aim }
import ./fittings { Fitting, Spares }
import ./floor { Door, Floor, cartons, counter, stairs, wall }
import ./geometry { pose, rect }
import ./goal { Outline }
import ./room { Move, Piece, Room }

const on_felt: List<Fitting> = List.filled(4, Fitting.felt)
const on_rubber: List<Fitting> = List.filled(4, Fitting.rubber)

pub const all: List<Room> = [
  two_sofas,
  dragging_a_foot,
  bend,
  rug,
  after_you,
  two_pianos,
  u_turn,
  odds_and_ends,
  moving_day,
]

const two_sofas = Room {
  title: "One sofa too many",
  story: "Mina and Theo own the same sofa. Each gets a single shove: one onto the chalk, one out of the door.",
  floor: Floor(Door { top: 280.0, bottom: 520.0 }, inside: [
    cartons(0.0, 530.0, 140.0, 600.0), cartons(830.0, 0.0, 900.0, 140.0),
  ]),
  pieces: [
    Piece { owner: :mina, kind: :sofa, start: pose(500.0, 250.0), fittings: on_felt },
    Piece { owner: :theo, kind: :sofa, start: pose(520.0, 420.0), fittings: on_rubber },
  ],
  outlines: [Outline { kind: :sofa, pose: pose(200.0, 330.0) }],
  spares: Spares { felts: 4 },
  solution: [
    Move {
      piece: 0,
      fittings: [:felt, :felt, :felt, :felt],
      aim: Aim { heading: 165, offset: 0, strength: 42 },
    },
    Move {
      piece: 1,
      fittings: [:felt, :felt, :felt, :felt],
      aim: Aim { heading: 0, offset: 0, strength: 85 },
    },
  ],
}

const dragging_a_foot = Room {
  title: "Dragging a foot",
  story: "Three pads for four legs. The rubber foot will hang back, and a shove off centre adds to the swing.",
  floor: Floor(Door { top: 60.0, bottom: 220.0 }, inside: [
    stairs(0.0, 330.0, 400.0, 450.0), cartons(690.0, 320.0, 760.0, 460.0),
    cartons(0.0, 0.0, 140.0, 140.0),
  ]),
  pieces: [Piece { owner: :theo, kind: :desk, start: pose(300.0, 190.0), fittings: on_rubber }],
  outlines: [Outline { kind: :desk, pose: pose(590.0, 390.0, degrees: 90.0) }],
  spares: Spares { felts: 3 },
  solution: [
    Move {
      piece: 0,
      fittings: [:felt, :felt, :felt, :rubber],
      aim: Aim { heading: 31, offset: -49, strength: 83 },
    },
  ],
}

const bend = Room {
  title: "Round the bend",
  story: "A wheel only rolls the way it points. Keep one straight at the back, and turn one at the front.",
  floor: Floor(Door { top: 60.0, bottom: 220.0 }, inside: [
    wall(0.0, 230.0, 370.0, 250.0), wall(350.0, 230.0, 370.0, 410.0),
    counter(0.0, 510.0, 370.0, 600.0), cartons(760.0, 460.0, 900.0, 600.0),
  ]),
  pieces: [Piece { owner: :mina, kind: :sofa, start: pose(260.0, 115.0), fittings: on_felt }],
  outlines: [Outline { kind: :sofa, pose: pose(490.0, 350.0, degrees: 90.0) }],
  spares: Spares { wheels: 2 },
  solution: [
    Move {
      piece: 0,
      fittings: [:felt, :wheel(:right), :felt, :wheel(:straight)],
      aim: Aim { heading: 7, offset: 27, strength: 79 },
    },
  ],
}

const rug = Room {
  title: "Granny’s rug",
  story: "Felt snags on a rug, and wheels roll over it. These chairs have five wheels to share.",
  floor: Floor(
    Door { top: 350.0, bottom: 520.0 },
    inside: [cartons(0.0, 265.0, 70.0, 335.0), cartons(830.0, 0.0, 900.0, 210.0)],
    rugs: [rect(300.0, 15.0, 530.0, 585.0)],
  ),
  pieces: [
    Piece { owner: :mina, kind: :armchair, start: pose(180.0, 150.0), fittings: on_felt },
    Piece { owner: :theo, kind: :armchair, start: pose(180.0, 450.0), fittings: on_felt },
  ],
  outlines: [Outline { kind: :armchair, pose: pose(620.0, 130.0) }],
  spares: Spares { wheels: 5 },
  solution: [
    Move {
      piece: 1,
      fittings: [:wheel(:straight), :felt, :wheel(:straight), :wheel(:straight)],
      aim: Aim { heading: 358, offset: 4, strength: 85 },
    },
    Move {
      piece: 0,
      fittings: [:wheel(:straight), :felt, :wheel(:straight), :felt],
      aim: Aim { heading: 352, offset: 9, strength: 79 },
    },
  ],
}

const after_you = Room {
  title: "After you",
  story: "Whatever goes on the chalk will be in the way of the door. Think about who goes first.",
  floor: Floor(Door { top: 225.0, bottom: 375.0 }, inside: [
    stairs(0.0, 240.0, 330.0, 360.0), wall(640.0, 0.0, 660.0, 120.0),
    wall(640.0, 480.0, 660.0, 600.0),
  ]),
  pieces: [
    Piece { owner: :mina, kind: :desk, start: pose(330.0, 110.0), fittings: on_felt },
    Piece { owner: :theo, kind: :desk, start: pose(330.0, 490.0), fittings: on_felt },
  ],
  outlines: [Outline { kind: :desk, pose: pose(650.0, 300.0, degrees: 90.0) }],
  spares: Spares { wheels: 1, rubbers: 1 },
  solution: [
    Move {
      piece: 0,
      fittings: [:felt, :felt, :felt, :wheel(:straight)],
      aim: Aim { heading: 17, offset: -12, strength: 80 },
    },
    Move {
      piece: 1,
      fittings: [:rubber, :felt, :felt, :felt],
      aim: Aim { heading: 332, offset: 53, strength: 88 },
    },
  ],
}

const two_pianos = Room {
  title: "Duet",
  story: "They both play. A piano weighs 100 kg, has three legs, and won’t go far on rubber.",
  floor: Floor(
    Door { top: 110.0, bottom: 330.0 },
    inside: [
      counter(90.0, 0.0, 330.0, 90.0), stairs(520.0, 520.0, 900.0, 600.0),
      cartons(0.0, 0.0, 70.0, 210.0),
    ],
    rugs: [rect(30.0, 290.0, 220.0, 570.0)],
  ),
  pieces: [
    Piece {
      owner: :mina,
      kind: :piano,
      start: pose(650.0, 340.0, degrees: 180.0),
      fittings: on_rubber[..3],
    },
    Piece { owner: :theo, kind: :piano, start: pose(660.0, 110.0), fittings: on_rubber[..3] },
  ],
  outlines: [Outline { kind: :piano, pose: pose(375.0, 280.0, degrees: 145.0) }],
  spares: Spares { wheels: 2, felts: 4 },
  solution: [
    Move {
      piece: 0,
      fittings: [:wheel(:right), :felt, :felt],
      aim: Aim { heading: 202, offset: 53, strength: 53 },
    },
    Move {
      piece: 1,
      fittings: [:wheel(:straight), :felt, :felt],
      aim: Aim { heading: 9, offset: -55, strength: 96 },
    },
  ],
}

const u_turn = Room {
  title: "The room next door",
  story: "The sofa is wanted on the other side of this wall, and Mina won’t have it knocked through.",
  floor: Floor(Door { top: 220.0, bottom: 400.0 }, inside: [
    wall(0.0, 290.0, 400.0, 310.0), cartons(0.0, 0.0, 70.0, 140.0),
  ]),
  pieces: [
    Piece { owner: :mina, kind: :sofa, start: pose(330.0, 120.0), fittings: on_felt },
    Piece {
      owner: :theo,
      kind: :sofa,
      start: pose(700.0, 120.0, degrees: 90.0),
      fittings: on_rubber,
    },
  ],
  outlines: [Outline { kind: :sofa, pose: pose(290.0, 480.0) }],
  spares: Spares { wheels: 4, felts: 2 },
  solution: [
    Move {
      piece: 1,
      fittings: [:felt, :wheel(:left), :felt, :wheel(:straight)],
      aim: Aim { heading: 65, offset: -1, strength: 81 },
    },
    Move {
      piece: 0,
      fittings: [:wheel(:straight), :wheel(:right), :felt, :felt],
      aim: Aim { heading: 53, offset: 0, strength: 87 },
    },
  ],
}

const odds_and_ends = Room {
  title: "Odds and ends",
  story: "There’s no felt left in the box, so borrow some. Somebody will have to wear the rubber.",
  floor: Floor(
    Door { top: 390.0, bottom: 570.0 },
    inside: [wall(440.0, 0.0, 460.0, 230.0), counter(700.0, 220.0, 900.0, 310.0)],
    rugs: [rect(40.0, 30.0, 380.0, 190.0)],
  ),
  pieces: [
    Piece {
      owner: :mina,
      kind: :armchair,
      start: pose(590.0, 90.0, degrees: 90.0),
      fittings: on_rubber,
    },
    Piece {
      owner: :theo,
      kind: :armchair,
      start: pose(100.0, 510.0),
      fittings: [:felt, :rubber, :felt, :rubber],
    },
    Piece { owner: :theo, kind: :desk, start: pose(470.0, 400.0), fittings: on_felt },
  ],
  outlines: [
    Outline { kind: :armchair, pose: pose(160.0, 280.0) },
    Outline { kind: :desk, pose: pose(580.0, 140.0, degrees: 90.0) },
  ],
  spares: Spares { wheels: 4 },
  solution: [
    Move {
      piece: 0,
      fittings: [:felt, :wheel(:straight), :wheel(:straight), :felt],
      aim: Aim { heading: 104, offset: -9, strength: 84 },
    },
    Move {
      piece: 1,
      fittings: [:felt, :rubber, :felt, :rubber],
      aim: Aim { heading: 285, offset: 0, strength: 76 },
    },
    Move {
      piece: 2,
      fittings: [:wheel(:sideways), :felt, :felt, :wheel(:straight)],
      aim: Aim { heading: 308, offset: 20, strength: 83 },
    },
  ],
}

const moving_day = Room {
  title: "Moving day",
  story: "Five pieces, five wheels, and then the kettle goes on.",
  floor: Floor(Door { top: 210.0, bottom: 410.0 }, inside: [
    wall(400.0, 0.0, 420.0, 150.0), cartons(830.0, 460.0, 900.0, 600.0),
  ]),
  pieces: [
    Piece {
      owner: :mina,
      kind: :piano,
      start: pose(440.0, 330.0, degrees: 180.0),
      fittings: [:felt, :felt, :rubber],
    },
    Piece {
      owner: :mina,
      kind: :sofa,
      start: pose(640.0, 120.0, degrees: 90.0),
      fittings: on_felt,
    },
    Piece { owner: :theo, kind: :sofa, start: pose(160.0, 360.0), fittings: on_felt },
    Piece { owner: :mina, kind: :desk, start: pose(480.0, 520.0), fittings: on_felt },
    Piece {
      owner: :theo,
      kind: :desk,
      start: pose(690.0, 420.0, degrees: 270.0),
      fittings: on_felt,
    },
  ],
  outlines: [
    Outline { kind: :piano, pose: pose(250.0, 160.0, degrees: 260.0) },
    Outline { kind: :sofa, pose: pose(370.0, 510.0) },
    Outline { kind: :desk, pose: pose(790.0, 90.0) },
  ],
  spares: Spares { wheels: 5, rubbers: 1 },
  solution: [
    Move {
      piece: 1,
      fittings: [:wheel(:straight), :felt, :felt, :felt],
      aim: Aim { heading: 37, offset: 48, strength: 74 },
    },
    Move {
      piece: 4,
      fittings: [:felt, :felt, :rubber, :wheel(:left)],
      aim: Aim { heading: 278, offset: -38, strength: 86 },
    },
    Move {
      piece: 3,
      fittings: [:wheel(:straight), :felt, :felt, :felt],
      aim: Aim { heading: 335, offset: 14, strength: 70 },
    },
    Move {
      piece: 2,
      fittings: [:felt, :wheel(:right), :felt, :felt],
      aim: Aim { heading: 58, offset: 42, strength: 55 },
    },
    Move {
      piece: 0,
      fittings: [:felt, :felt, :wheel(:left)],
      aim: Aim { heading: 221, offset: -2, strength: 83 },
    },
  ],
}
