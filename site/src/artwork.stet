// Drawings of the furniture and the fittings, from above. Each is centred on the origin.
import ./fittings { Fitting }
import ./furniture { Kind }
import ./svg

pub view Furniture(kind: Kind) {
  <g class={kind.name}>
    <polygon class="frame" points={svg.points(kind.corners())}/>
    match kind {
      :sofa => <Sofa/>
      :armchair => <Armchair/>
      :desk => <Desk/>
      :piano => <Piano/>
    }
  </g>
}

view Sofa() {
  <rect class="cushion" x="-69" y="-20" width="68" height="60" rx="7"/>
  <rect class="cushion" x="1" y="-20" width="68" height="60" rx="7"/>
  <rect class="bolster" x="-88" y="-40" width="176" height="22" rx="9"/>
  <rect class="bolster" x="-88" y="-34" width="19" height="74" rx="9"/>
  <rect class="bolster" x="69" y="-34" width="19" height="74" rx="9"/>
  <path class="stitches" d="M -45 -29 h 0.1 M -15 -29 h 0.1 M 15 -29 h 0.1 M 45 -29 h 0.1"/>
}

view Armchair() {
  <rect class="cushion" x="-26" y="-22" width="52" height="65" rx="8"/>
  <rect class="bolster" x="-43" y="-43" width="86" height="22" rx="10"/>
  <rect class="bolster" x="-43" y="-36" width="17" height="79" rx="8"/>
  <rect class="bolster" x="26" y="-36" width="17" height="79" rx="8"/>
  <path class="stitches" d="M -9 -32 h 0.1 M 9 -32 h 0.1"/>
}

view Desk() {
  <path class="grain" d="M -66 -24 q 40 -5 70 0 t 62 -1 M -66 3 q 50 5 80 0 t 52 2 M -66 27 h 132"/>
  <rect class="blotter" x="-35" y="-16" width="70" height="44" rx="3"/>
  <rect class="paper" x="4" y="-32" width="26" height="19" transform="rotate(-5)"/>
  <circle class="mug" cx="-24" cy="-26" r="5"/>
}

view Piano() {
  <path class="lid" d="M -30 -51 H 81 Q 106 -42 99 -8 Q 60 4 34 34 T -12 77 H -30 Z"/>
  <path class="gleam" d="M -18 -42 H 40 M -18 -35 H 10"/>
  <rect class="keys" x="-64" y="-50" width="16" height="126"/>
  <path class="sharps" d="M -53 -47 V 74"/>
}

pub view FittingMark(fitting: Fitting) {
  <g class="fitting {fitting.part().name}">
    <circle class="plate" r="14"/>
    match fitting {
      :wheel(tilt) => <g transform="rotate({tilt.degrees})">
        <path class="axle" d="M 0 -9 V 9"/>
        <rect class="tyre" x="-12" y="-4.5" width="24" height="9" rx="4"/>
      </g>
      :felt => <g>
        <circle class="pad" r="11"/>
        <circle class="seam" r="7"/>
      </g>
      :rubber => <g>
        <rect class="pad" x="-9" y="-9" width="18" height="18" rx="4"/>
        <path class="tread" d="M -5 -4 h 10 M -5 0 h 10 M -5 4 h 10"/>
      </g>
    }
  </g>
}

// A fitting by itself, for use outside the plan. `degrees` is the angle of the piece that it's on.
pub view FittingIcon(fitting: Fitting, degrees: F64 = 0.0) {
  <svg class="icon-of-fitting" viewBox="-15 -15 30 30" aria-hidden="true">
    <g transform="rotate({degrees.round()})"><FittingMark fitting={fitting}/></g>
  </svg>
}
