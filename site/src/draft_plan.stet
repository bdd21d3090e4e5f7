// The editor's floor plan, which marks what's selected and what has a problem.
import ./body { Body }
import ./draft_pointer
import ./fitted_piece { FittedPiece, LegLetters, NameTag }
import ./floor_plan { FloorPlan }
import ./grips { Handle }
import ./layout { Placed }
import ./marks { Chalk }
import ./studio
import ./svg
import ./things

pub view DraftPlan() {
  live layout = studio.shown

  <FloorPlan
    floor={@layout.floor()}
    on.down={draft_pointer.down(value)}
    on.move={draft_pointer.move(value)}
    on.up={draft_pointer.up(value)}
    on.interrupt={draft_pointer.interrupt(value)}
  >
    for i, chalk in @layout.chalk key i { <Chalk outline={chalk.outline()} is_filled={false}/> }
    for i, piece in @layout.pieces key i {
      <g id="piece-{i}">
        <FittedPiece body={body_of(piece)} fittings={piece.fittings}/>
        <NameTag at={piece.spot.pose().position} text="{piece.owner.label}’s"/>
      </g>
    }
    for i, thing in things.all_in(@layout) key i {
      if studio.culprits.has(thing) {
        <polygon class="fault" points={svg.points(thing.corners(@layout))}/>
      }
    }
    <polygon class="selection" points={svg.points(studio.selected.corners(@layout))}/>
    if studio.selected is :piece(i) { <LegLetters body={body_of(@layout.pieces[i])}/> }
    for i, handle in grips.handles(studio.selected, @layout) key i { <Knob handle={handle}/> }
  </FloorPlan>
}

view Knob(handle: Handle) {
  <g class="knob" transform={svg.translation(handle.at)}>
    <circle r={grips.handle_radius}/>
    match handle.grip {
      :turn => <path d="M 8 3 A 8.5 8.5 0 1 1 7 -5 M 8 -11 v 7 h -7"/>
      :corner(across, down) => <Stretch degrees={if across == down { -45 } else { 45 }}/>
      else => <Stretch degrees={0}/>
    }
  </g>
}

view Stretch(degrees: Int) {
  <path transform="rotate({degrees})" d="M 0 -10 V 10 M -5 -5 l 5 -5 l 5 5 M -5 5 l 5 5 l 5 -5"/>
}

fn body_of(piece: Placed) -> Body { Body { kind: piece.kind, pose: piece.spot.pose() } }
