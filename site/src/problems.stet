// What's allowed in a draft, but has to be put right before it can be played.
import ./contact
import ./floor
import ./geometry { Rect, Vector, rect }
import ./job { Job }
import ./layout { Layout }
import ./things { Thing }

// Things that only touch can seem to overlap by this many centimetres, since a quarter turn isn't
// exact in radians.
const rounding = 1e-6

// A piece on the chalk's cross may be this many centimetres off the floor, or into a fixture.
const chalk_leeway = 5.0

const whole_floor: Rect = rect(0.0, 0.0, floor.width, floor.depth)

pub type Problem =
  | off_floor(Thing)
  | overlap(Thing, Thing)
  | no_piece(Thing)
  | no_furniture
  | already_finished

pub fn found_in(layout: Layout) -> List<Problem> {
  claim if result.is_empty() {
    not layout.pieces.is_empty() and not Job(layout.room()).is_done()
  }

  all = things.all_in(layout)
  var found = List<Problem>()
  for i, thing in all {
    if thing is not :piece(_) | :chalk(_) { continue }
    if not is_on_floor(thing, layout) { found.push(:off_floor(thing)) }
    for other in all[i + 1..] {
      if must_stay_apart(thing, other, layout) and overlaps(thing, other, layout) {
        found.push(:overlap(thing, other))
      }
    }
  }

  for i, chalk in layout.chalk {
    if layout.pieces.all(piece => piece.kind != chalk.kind) { found.push(:no_piece(:chalk(i))) }
  }

  if layout.pieces.is_empty() {
    found.push(:no_furniture)
  } else if Job(layout.room()).is_done() {
    found.push(:already_finished)
  }

  found
}

table must_stay_apart(thing: Thing, other: Thing, layout: Layout) -> Bool {
  _         | :block(i) | _ => layout.blocks[i].feature != :rug
  :piece(_) | :piece(_) | _ => true
  _         | _         | _ => false
}

// Chalk goes by a piece that's standing exactly on its cross, and not by its outline.
fn footprint(thing: Thing, layout: Layout) -> List<Vector> {
  :chalk(i) = thing else return thing.corners(layout)
  layout.chalk[i].spot.pose().place(layout.chalk[i].kind.corners())
}

fn leeway(thing: Thing) -> F64 {
  if thing is :chalk(_) { chalk_leeway + rounding } else { rounding }
}

fn is_on_floor(thing: Thing, layout: Layout) -> Bool {
  footprint(thing, layout).all(corner => whole_floor.distance_to(corner) <= leeway(thing))
}

fn overlaps(thing: Thing, other: Thing, layout: Layout) -> Bool {
  contact.between(footprint(thing, layout), other.corners(layout)) is some(found)
    and found.depth > leeway(thing)
}

// What to mark on the plan.
pub table Problem.culprits(self) -> List<Thing> {
  :off_floor(thing)      => [thing]
  :overlap(thing, other) => [thing, other]
  :no_piece(chalk)       => [chalk]
  else                   => []
}

pub fn Problem.sentence(self, layout: Layout) -> Text {
  match self {
    :off_floor(thing) => "{thing.name(layout)} isn’t wholly on the floor."
    :overlap(thing, other) => "{thing.name(layout)} and {other.name(layout)} overlap."
    :no_piece(chalk) => "{chalk.name(layout)} has no piece of its kind."
    :no_furniture => "The room has no furniture."
    :already_finished => "The room is already finished, before any shove."
  }
}
