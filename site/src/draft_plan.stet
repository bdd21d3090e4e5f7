// The editor's floor plan, which marks what's selected and what has a problem.
import ./body { Body }
import ./layout { Placed }
import ./marks { Chalk }
import ./plan { FittedPiece, LegLetters, NameTag }
import ./scenery { Scenery, frame }
import ./studio
import ./svg
import ./things

pub view DraftPlan() {
  live layout = studio.shown
  live culprits = studio.faults.flat_map(problem => problem.culprits())

  <svg
    id="plan"
    viewBox="{frame.left} {frame.top} {frame.width()} {frame.height()}"
    role="img"
    aria-label="Floor plan"
  >
    <Scenery floor={@layout.floor()}/>
    for i, chalk in @layout.chalk key i { <Chalk outline={chalk.outline()} is_filled={false}/> }
    for i, piece in @layout.pieces key i {
      <g id="piece-{i}">
        <FittedPiece body={body_of(piece)} fittings={piece.fittings}/>
        <NameTag at={piece.spot.pose().position} text="{piece.owner.label}’s"/>
      </g>
    }
    for i, thing in things.all_in(@layout) key i {
      if @culprits.has(thing) {
        <polygon class="fault" points={svg.points(thing.corners(@layout))}/>
      }
    }
    <polygon class="selection" points={svg.points(studio.selected.corners(@layout))}/>
    if studio.selected is :piece(i) { <LegLetters body={body_of(@layout.pieces[i])}/> }
  </svg>
}

fn body_of(piece: Placed) -> Body { Body { kind: piece.kind, pose: piece.spot.pose() } }
