// The numbers that can be typed for each thing in a layout.
import ./layout { Block, Layout, Spot }
import ./things { Thing }

pub table Measure | label: Str {
  x               | "X"
  y               | "Y"
  angle           | "Angle"
  left            | "Left"
  top             | "Top"
  width           | "Width"
  height          | "Height"
  from            | "From"
  to              | "To"
}

pub fn of(thing: Thing, layout: Layout) -> List<(Measure, Int)> {
  match thing {
    :door => [(:from, layout.door.top), (:to, layout.door.bottom)]
    :block(i) => of_block(layout.blocks[i])
    :piece(i) => of_spot(layout.pieces[i].spot)
    :chalk(i) => of_spot(layout.chalk[i].spot)
  }
}

fn of_block(block: Block) -> List<(Measure, Int)> {
  [(:left, block.left), (:top, block.top), (:width, block.width), (:height, block.height)]
}

fn of_spot(spot: Spot) -> List<(Measure, Int)> {
  [(:x, spot.x), (:y, spot.y), (:angle, spot.degrees)]
}

// This may break a limit, which is for the caller to find out.
pub fn set(edit layout: Layout, thing: Thing, measure: Measure, number: Int) {
  match (thing, measure) {
    (:door, :from) => layout.door.top = number
    (:door, :to) => layout.door.bottom = number
    (:block(i), :left) => layout.blocks[i].left = number
    (:block(i), :top) => layout.blocks[i].top = number
    (:block(i), :width) => layout.blocks[i].width = number
    (:block(i), :height) => layout.blocks[i].height = number
    (:piece(i), _) => set_spot(edit layout.pieces[i].spot, measure, number)
    (:chalk(i), _) => set_spot(edit layout.chalk[i].spot, measure, number)
    else => panic("it has no such number")
  }
}

fn set_spot(edit spot: Spot, measure: Measure, number: Int) {
  match measure {
    :x => spot.x = number
    :y => spot.y = number
    :angle => spot.degrees = number.floor_mod(360)
    else => panic("it has no such number")
  }
}
