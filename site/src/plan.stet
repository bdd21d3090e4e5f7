// The floor plan, with everything that's on it.
import ./artwork { FittingMark, Furniture }
import ./goal { Outline }
import ./job { Job }
import ./scenery { Scenery, frame }
import ./svg

pub view Plan(job: Job) {
  <svg
    id="plan"
    viewBox="{frame.left} {frame.top} {frame.width()} {frame.height()}"
    role="img"
    aria-label="Floor plan"
  >
    <Scenery floor={job.room.floor}/>
    for i, outline in job.room.outlines key i { <Chalk outline={outline}/> }
    for piece in 0..job.bodies.size { <PlacedPiece job={job} piece={piece}/> }
  </svg>
}

view Chalk(outline: Outline) {
  <g class="chalk">
    <polygon points={svg.points(outline.chalk())}/>
    <g transform={svg.translation(outline.pose.position)}>
      <path d="M -7 -7 L 7 7 M 7 -7 L -7 7"/>
      <text y="38">{outline.kind.name}</text>
    </g>
  </g>
}

view PlacedPiece(job: Job, piece: Int) {
  body = job.bodies[piece]

  <g id="piece-{piece}" class="piece {job.status(piece).name}">
    <g class="shadow">
      <g class="body" transform={svg.placement(body.pose)}>
        <Furniture kind={body.kind}/>
        for leg, at in body.kind.legs() key leg {
          <g class="leg" transform={svg.translation(at)}>
            <FittingMark fitting={job.kit.fitted[piece][leg]}/>
          </g>
        }
      </g>
    </g>
    <text class="owner" transform={svg.translation(body.pose.position)} y="6">
      "{job.room.pieces[piece].owner.label}’s"
    </text>
  </g>
}
