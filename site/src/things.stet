// The things in a layout that can be pointed at, and what they're called.
import ./floor { outdoors_x }
import ./geometry { Vector, rect }
import ./layout { Layout }

// Each number is a position in the layout's list of those things.
pub type Thing = door | block(Int) | piece(Int) | chalk(Int)

pub fn all_in(layout: Layout) -> List<Thing> {
  List.filled_by(layout.pieces.size, i => Thing.piece(i))
    + List.filled_by(layout.chalk.size, i => Thing.chalk(i))
    + List.filled_by(layout.blocks.size, i => Thing.block(i))
    + [Thing.door]
}

pub fn Thing.name(self, layout: Layout) -> Text {
  match self {
    :door => "Front door"
    :piece(i) => layout.pieces[i].piece().name()
    :chalk(i) => "Chalk for the {layout.chalk[i].kind.name}"
    :block(i) => {
      feature = layout.blocks[i].feature
      "{feature.label} {layout.blocks[..i].count(other => other.feature == feature) + 1}"
    }
  }
}

pub fn Thing.corners(self, layout: Layout) -> List<Vector> {
  match self {
    :door => rect(floor.width, F64(layout.door.top), outdoors_x, F64(layout.door.bottom)).corners()
    :block(i) => layout.blocks[i].area().corners()
    :piece(i) => layout.pieces[i].spot.pose().place(layout.pieces[i].kind.corners())
    :chalk(i) => layout.chalk[i].outline().chalk()
  }
}
