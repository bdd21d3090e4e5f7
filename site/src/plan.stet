// The floor plan, with everything that's on it.
import ./aim { Aim }
import ./arrow
import ./artwork { FittingMark, Furniture }
import ./body { Body }
import ./fittings { Fitting }
import ./game
import ./geometry { Vector }
import ./goal { Outline }
import ./job { Job }
import ./marks { Chalk, Ghost, Scuff, StrayCorners, Tracks }
import ./pointer
import ./scenery { Scenery, frame }
import ./svg
import ./words

pub view Plan() {
  live room = game.job.room

  <svg
    id="plan"
    viewBox="{frame.left} {frame.top} {frame.width()} {frame.height()}"
    role="img"
    aria-label="Floor plan"
    on.pointerdown={pointer.down(event)}
    on.pointermove={pointer.move(event)}
    on.pointerup={pointer.up(event)}
    on.pointercancel={pointer.interrupt(event)}
  >
    <Scenery floor={@room.floor}/>
    for i, trail in game.job.trails key i {
      <Tracks trail={trail} kind={@room.pieces[i].kind} fittings={game.job.kit.fitted[i]}/>
    }
    for i, scuff in game.job.scuffs key i { <Scuff at={scuff}/> }
    for i, outline in @room.outlines key i {
      <Chalk outline={outline} is_filled={game.job.bodies.any(body => outline.accepts(body))}/>
    }
    if game.forecast is some(forecast) { <Ghost forecast={forecast}/> }
    if game.can_shove { <Shaft aim={game.aim} body={game.body}/> }

    // Each try draws its own pieces, so one that has gone doesn't fade out again when you return.
    for piece in 0..@room.pieces.size {
      <PlacedPiece key={game.current_try} job={game.job} piece={piece}/>
    }
    if game.can_shove {
      <LegLetters body={game.body}/>
      <Handles aim={game.aim} body={game.body}/>
    }
  </svg>
}

view PlacedPiece(job: Job, piece: Int) {
  (body, status) = (job.bodies[piece], job.status(piece))

  <g id="piece-{piece}" class="piece {status.name}">
    <FittedPiece body={body} fittings={job.kit.fitted[piece]}/>
    <NameTag
      at={body.pose.position}
      text={if status == :gone { "FREE" } else { "{job.room.pieces[piece].owner.label}’s" }}
    />
    if status == :missed { <StrayCorners corners={job.stray_corners(piece)}/> }
  </g>
}

pub view NameTag(at: Vector, text: Str) {
  <text class="owner" transform={svg.translation(at)} y="6">{text}</text>
}

pub view FittedPiece(body: Body, fittings: [Fitting]) {
  <g class="shadow">
    <g class="body" transform={svg.placement(body.pose)}>
      <Furniture kind={body.kind}/>
      for leg, at in body.kind.legs() key leg {
        <g class="leg" transform={svg.translation(at)}><FittingMark fitting={fittings[leg]}/></g>
      }
    </g>
  </g>
}

// Each letter stands off the piece, diagonally out from its leg.
pub view LegLetters(body: Body) {
  spots = body.kind.legs().map(leg => leg + leg.map(F64.sign) * 30.0)

  for leg, spot in body.pose.place(spots) key leg {
    <text class="letter" transform={svg.translation(spot)} y="7">{words.letter(leg)}</text>
  }
}

// This goes under the furniture, so that it hides no leg or name.
pub view Shaft(aim: Aim, body: Body) {
  ends = svg.points([arrow.tail(aim, body), arrow.tip(aim, body)])

  <polyline class="shaft-edge" points={ends}/>
  <polyline class="shaft" points={ends}/>
}

pub view Handles(aim: Aim, body: Body) {
  (tail, tip) = (arrow.tail(aim, body), arrow.tip(aim, body))

  <g class="handle tail" transform="{svg.translation(tail)} rotate({aim.heading})">
    <circle r={arrow.handle_radius}/>
    <path
      class="hand"
      d="M -11 7 v -11 l 5 -10 q 4 -1 4 3 l -1 5 h 14 m -10 4 h 13 m -13 4 h 12 m -12 4 h 9 m -9 1 h -8"
    />
  </g>
  <g class="handle tip" transform="{svg.translation(tip)} rotate({aim.heading})">
    <circle r={arrow.handle_radius}/>
    <path class="head" d="M -7 -12 L 14 0 L -7 12 L -3 0 Z"/>
  </g>
}
