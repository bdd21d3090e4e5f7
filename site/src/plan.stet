// The game's floor plan, with everything that's on it.
import ./aim { Aim }
import ./arrow
import ./body { Body }
import ./fitted_piece { FittedPiece, LegLetters, NameTag }
import ./floor_plan { FloorPlan }
import ./game
import ./job { Job }
import ./marks { Chalk, Ghost, Scuff, StrayCorners, Tracks }
import ./pointer
import ./svg

pub view Plan() {
  live room = game.job.room

  <FloorPlan
    floor={@room.floor}
    on.down={pointer.down(value)}
    on.move={pointer.move(value)}
    on.up={pointer.up(value)}
    on.interrupt={pointer.interrupt(value)}
  >
    for i, trail in game.job.trails key i {
      <Tracks trail={trail} kind={@room.pieces[i].kind} fittings={game.job.kit.fitted[i]}/>
    }
    for i, scuff in game.job.scuffs key i { <Scuff at={scuff}/> }
    for i, outline in @room.outlines key i {
      <Chalk outline={outline} is_filled={game.job.bodies.any(body => outline.accepts(body))}/>
    }
    if game.forecast is some(forecast) { <Ghost forecast={forecast}/> }
    if game.can_shove { <Shaft aim={game.aim} body={game.body}/> }

    // Each try draws its own pieces, so one that has gone doesn't fade out again when you return.
    for piece in 0..@room.pieces.size {
      <PlacedPiece key={game.current_try} job={game.job} piece={piece}/>
    }
    if game.can_shove {
      <LegLetters body={game.body}/>
      <Handles aim={game.aim} body={game.body}/>
    }
  </FloorPlan>
}

view PlacedPiece(job: Job, piece: Int) {
  (body, status) = (job.bodies[piece], job.status(piece))

  <g id="piece-{piece}" class="piece {status.name}">
    <FittedPiece body={body} fittings={job.kit.fitted[piece]}/>
    <NameTag
      at={body.pose.position}
      text={if status == :gone { "FREE" } else { "{job.room.pieces[piece].owner.label}’s" }}
    />
    if status == :missed { <StrayCorners corners={job.stray_corners(piece)}/> }
  </g>
}

// This goes under the furniture, so that it hides no leg or name.
pub view Shaft(aim: Aim, body: Body) {
  ends = svg.points([arrow.tail(aim, body), arrow.tip(aim, body)])

  <polyline class="shaft-edge" points={ends}/>
  <polyline class="shaft" points={ends}/>
}

pub view Handles(aim: Aim, body: Body) {
  (tail, tip) = (arrow.tail(aim, body), arrow.tip(aim, body))

  <g class="handle tail" transform="{svg.translation(tail)} rotate({aim.heading})">
    <circle r={arrow.handle_radius}/>
    <path
      class="hand"
      d="M -11 7 v -11 l 5 -10 q 4 -1 4 3 l -1 5 h 14 m -10 4 h 13 m -13 4 h 12 m -12 4 h 9 m -9 1 h -8"
    />
  </g>
  <g class="handle tip" transform="{svg.translation(tip)} rotate({aim.heading})">
    <circle r={arrow.handle_radius}/>
    <path class="head" d="M -7 -12 L 14 0 L -7 12 L -3 0 Z"/>
  </g>
}
