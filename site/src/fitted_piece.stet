// A piece of furniture with its fittings and its labels, as both plans and the Hint draw it.
import ./artwork { FittingMark, Furniture }
import ./body { Body }
import ./fittings { Fitting }
import ./geometry { Vector }
import ./svg
import ./words

pub view NameTag(at: Vector, text: Str) {
  <text class="owner" transform={svg.translation(at)} y="6">{text}</text>
}

pub view FittedPiece(body: Body, fittings: [Fitting]) {
  <g class="shadow">
    <g class="body" transform={svg.placement(body.pose)}>
      <Furniture kind={body.kind}/>
      for leg, at in body.kind.legs() key leg {
        <g class="leg" transform={svg.translation(at)}><FittingMark fitting={fittings[leg]}/></g>
      }
    </g>
  </g>
}

// Each letter stands off the piece, diagonally out from its leg.
pub view LegLetters(body: Body) {
  spots = body.kind.legs().map(leg => leg + leg.map(F64.sign) * 30.0)

  for leg, spot in body.pose.place(spots) key leg {
    <text class="letter" transform={svg.translation(spot)} y="7">{words.letter(leg)}</text>
  }
}
