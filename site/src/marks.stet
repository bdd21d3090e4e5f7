// What's drawn on the floor: chalk, tracks, scuffs and the forecast.
import ./fittings { Fitting }
import ./forecast { Forecast }
import ./furniture { Kind }
import ./geometry { Vector }
import ./goal { Outline }
import ./svg
import ./trail { Trail }

// The forecast has a faint outline of the piece at one in this many of its poses.
const echo_gap = 7

pub view Chalk(outline: Outline, is_filled: Bool) {
  <g class="chalk" class.filled={is_filled}>
    <polygon points={svg.points(outline.chalk())}/>
    <g transform={svg.translation(outline.pose.position)}>
      <path d="M -7 -7 L 7 7 M 7 -7 L -7 7"/>
      <text y="36">{outline.kind.name}</text>
    </g>
  </g>
}

pub view Tracks(trail: Trail, kind: Kind, fittings: [Fitting]) {
  for leg, fitting in fittings key leg {
    <polyline class="track by-{fitting.part().name}" points={svg.points(trail.of_leg(kind, leg))}/>
  }
}

pub view Scuff(at: Vector) {
  <path
    class="scuff"
    transform={svg.translation(at)}
    d="M -12 4 l 9 -13 l -3 19 l 11 -20 l -2 18 l 9 -11"
  />
}

pub view StrayCorners(corners: [Vector]) {
  for i, corner in corners key i {
    <circle class="stray" r="7" transform={svg.translation(corner)}/>
  }
}

pub view Ghost(forecast: Forecast) {
  body = forecast.after.bodies[forecast.piece]
  shape = svg.points(body.kind.corners())

  <g class="forecast outlook-{forecast.outlook().name}">
    for i in echo_gap..forecast.trail.poses.size by echo_gap {
      <polygon class="echo" points={shape} transform={svg.placement(forecast.trail.poses[i])}/>
    }
    <Tracks
      trail={forecast.trail}
      kind={body.kind}
      fittings={forecast.after.kit.fitted[forecast.piece]}
    />
    <g class="landing" transform={svg.placement(body.pose)}>
      <polygon points={shape}/>
      <circle r="4"/>
    </g>
    if forecast.bump is some(bump) {
      <path
        class="burst"
        transform={svg.translation(bump.point)}
        d="M 0 -20 l 5 12 l 13 -5 l -7 12 l 10 9 l -14 1 l -1 13 l -8 -11 l -13 6 l 5 -13 l -11 -8 l 14 -2 Z"
      />
    } else {
      <StrayCorners corners={forecast.after.stray_corners(forecast.piece)}/>
    }
  </g>
}
