// Draws the house and its front garden.
import ./floor { Door, Floor, Obstacle, depth, outdoors_x, width }
import ./geometry { Rect, rect }

// The part of the world that the plan shows.
pub const frame: Rect = rect(-20.0, -20.0, 1140.0, 620.0)

pub view Scenery(floor: Floor) {
  <Textures/>
  <Area class="boards" area={rect(0.0, 0.0, outdoors_x, depth)}/>
  <Garden door={floor.door}/>
  for i, rug in floor.rugs key i { <Rug area={rug}/> }
  <g class="obstacles">
    for i, obstacle in floor.obstacles key i { <Fixture obstacle={obstacle}/> }
  </g>
}

view Area(area: Rect, ...rect) {
  <rect x={area.left} y={area.top} width={area.width()} height={area.height()} .../>
}

view Textures() {
  <defs>
    <pattern id="planks" width="360" height="120" patternUnits="userSpaceOnUse">
      <rect width="360" height="120" fill="#b07f4f"/>
      <path fill="#b78757" d="M 0 0 h 210 v 30 H 0 Z M 120 60 h 190 v 30 H 120 Z"/>
      <path fill="#a97849" d="M 60 30 h 200 v 30 H 60 Z M 170 90 h 190 v 30 H 170 Z"/>
      <path class="seams" d="M 0 0 H 360 M 0 30 H 360 M 0 60 H 360 M 0 90 H 360 M 0 120 H 360"/>
      <path class="seams" d="M 0 0 v 30 M 210 0 v 30 M 60 30 v 30 M 260 30 v 30"/>
      <path class="seams" d="M 120 60 v 30 M 310 60 v 30 M 170 90 v 30 M 360 90 v 30"/>
    </pattern>
    <pattern id="pebbles" width="47" height="41" patternUnits="userSpaceOnUse">
      <rect width="47" height="41" fill="#cfcabb"/>
      <path class="stones" stroke="#b4ae9d" d="M 6 7 h 2 M 29 13 v 1 M 16 30 l 1 1 M 40 34 h 1"/>
      <path class="stones" stroke="#e4e0d4" d="M 18 17 h 1 M 39 4 l 1 1 M 5 24 v 1 M 28 35 h 2"/>
    </pattern>
    <pattern id="weave" width="40" height="40" patternUnits="userSpaceOnUse">
      <rect width="40" height="40" fill="#7d3138"/>
      <path fill="#96434a" d="M 20 4 L 36 20 L 20 36 L 4 20 Z"/>
      <path fill="#c98f62" d="M 20 16 l 4 4 l -4 4 l -4 -4 Z"/>
    </pattern>
  </defs>
}

view Garden(door: Door) {
  live middle = (door.top + door.bottom) / 2.0

  <Area class="gravel" area={Rect { ..frame, left: outdoors_x }}/>
  <Area class="sill" area={rect(width, door.top, outdoors_x, door.bottom)}/>
  <g transform="translate({outdoors_x + 110.0} {@middle})">
    <text class="sign" y="-14">"FRONT DOOR"</text>
    <path class="way-out" d="M -45 12 h 90 m -14 -11 l 14 11 l -14 11"/>
  </g>

  // The door is folded back against the wall, out of the way.
  <Area class="door" area={rect(outdoors_x, door.top - 110.0, outdoors_x + 7.0, door.top)}/>
}

view Rug(area: Rect) {
  <Area class="fringe" area={area}/>
  <Area class="rug" area={area.inset(5.0)}/>
}

view Fixture(obstacle: Obstacle) {
  area = obstacle.area

  <Area class={obstacle.fixture.name} area={area}/>
  match obstacle.fixture {
    :wall => {}
    :counter => if min(area.width(), area.height()) >= 60.0 { <Kitchen area={area}/> }
    :stairs => <Steps area={area}/>
    :cartons => <Cartons area={area}/>
  }
}

view Kitchen(area: Rect) {
  <g transform="translate({(area.left + area.right) / 2.0} {(area.top + area.bottom) / 2.0})">
    <rect class="hob" x="-28" y="-28" width="56" height="56" rx="4"/>
    for x in [-13, 13] {
      for y in [-13, 13] { <circle class="burner" cx={x} cy={y} r="8"/> }
    }
  </g>
}

view Steps(area: Rect) {
  for step in 1..(area.width() / 25.0).to_int_clamped() {
    <path class="step" d="M {area.left + F64(step) * 25.0} {area.top} V {area.bottom}"/>
  }
}

// A stack is as many cartons of about 70 cm as will fill it.
view Cartons(area: Rect) {
  columns = (area.width() / 70.0).round().to_int_clamped(low: 1)
  rows = (area.height() / 70.0).round().to_int_clamped(low: 1)
  scale = "scale({area.width() / F64(columns * 70)} {area.height() / F64(rows * 70)})"

  <g transform="translate({area.left} {area.top}) {scale}">
    for column in 0..columns {
      for row in 0..rows {
        <g transform="translate({column * 70 + 35} {row * 70 + 35}) rotate({(column + row) * 90})">
          <rect class="carton" x="-34" y="-34" width="68" height="68" rx="2"/>
          <path class="tape" d="M -34 0 H 34"/>
          <rect class="sticker" x="8" y="14" width="19" height="12"/>
        </g>
      }
    }
  </g>
}
