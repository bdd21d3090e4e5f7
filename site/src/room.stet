// A room to play: a floor plan, the furniture that's on it, and where that has to go.
import ./aim { Aim }
import ./fittings { Fitting, Spares }
import ./floor { Floor }
import ./furniture { Kind }
import ./geometry { Pose }
import ./goal { Outline }

pub table Owner | label: Str {
  mina          | "Mina"
  theo          | "Theo"
}

// `fittings` are the ones that it arrived on.
pub data Piece { owner: Owner, kind: Kind, start: Pose, fittings: List<Fitting> }
  where fittings.size == kind.legs().size

pub fn Piece.name(self) -> Text { "{@owner.label}’s {@kind.name}" }

pub data Move { piece: Int, fittings: List<Fitting>, aim: Aim }

// `solution` is one good way to do the room, with its shoves in order.
pub data Room {
  title: Text,
  story: Text,
  floor: Floor,
  pieces: List<Piece>,
  outlines: List<Outline>,
  spares: Spares,
  solution: List<Move> = [],
}

pub fn Room.outline_for(self, piece: Int) -> Outline? {
  spec kind = @pieces[piece].kind
  claim if result is some(found) {
    found.kind == kind and any outline in @outlines { identical(outline, found) }
  } else {
    every outline in @outlines { outline.kind != kind }
  }

  @outlines.first_where(outline => outline.kind == @pieces[piece].kind)
}

// The other piece of the same kind. A room never has more than two.
pub fn Room.twin_of(self, piece: Int) -> Int? {
  spec kind = @pieces[piece].kind
  claim if result is some(twin) {
    0 <= twin < @pieces.size and twin != piece and @pieces[twin].kind == kind
  } else {
    every i, other in @pieces { i == piece or other.kind != kind }
  }

  for i, other in @pieces {
    if i != piece and other.kind == @pieces[piece].kind { return i }
  }

  none
}
