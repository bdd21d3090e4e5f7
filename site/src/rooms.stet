// The puzzles, in the order that they're played.
import ./fittings { Fitting, Spares }
import ./floor { Door, Floor, Obstacle }
import ./geometry { pose, rect }
import ./goal { Outline }
import ./room { Piece, Room }

const on_felt: List<Fitting> = List.filled(4, Fitting.felt)
const on_rubber: List<Fitting> = List.filled(4, Fitting.rubber)

pub const all: List<Room> = [two_sofas]

const two_sofas = Room {
  title: "One sofa too many",
  story: "Mina and Theo bought the same sofa. One goes on the chalk, and the other goes out of the door.",
  floor: Floor(Door { top: 320.0, bottom: 520.0 }, inside: [
    Obstacle { fixture: :cartons, area: rect(0.0, 530.0, 140.0, 600.0) },
    Obstacle { fixture: :cartons, area: rect(830.0, 0.0, 900.0, 140.0) },
  ]),
  pieces: [
    Piece { owner: :mina, kind: :sofa, start: pose(180.0, 170.0), fittings: on_felt },
    Piece { owner: :theo, kind: :sofa, start: pose(520.0, 420.0), fittings: on_rubber },
  ],
  outlines: [Outline { kind: :sofa, pose: pose(620.0, 110.0) }],
  spares: Spares { felts: 4 },
}
