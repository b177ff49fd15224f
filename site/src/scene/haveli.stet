// The building: a Jaipur haveli of pink plaster, with lime-white trim. Everything is drawn in
// centimeters on its own surface, and on a wall, y goes up.
import ../rules/yard { Yard, wall_height }
import ./camera { Camera, Wall, level }

const bay_width = 285.0
const top: F64 = wall_height

// A cusped arch, 180 wide and 320 high, standing on the origin.
const arch = "M-90 0V185A30 30 0 0 0-76 232A30 30 0 0 0-50 268A28 28 0 0 0-20 294Q-6 302 0 320"
  + "Q6 302 20 294A28 28 0 0 0 50 268A30 30 0 0 0 76 232A30 30 0 0 0 90 185V0Z"

// The children are drawn on the floor.
pub view Haveli(camera: Camera, yard: Yard, children: view()) {
  <g aria-hidden="true">
    <Patterns/>
    <g transform={camera.onto(level(-28.0))}><Slab yard={yard} class="plinth-side"/></g>
    <g transform={camera.onto(level(0.0))}><Floor yard={yard}/>children()</g>
    for wall in camera.far_walls(yard) {
      <g class="wall wall-{wall.side.name}" transform={camera.onto(wall.surface)}>
        <Facade wall={wall}/>
      </g>
    }
  </g>
}

// The tiles are a meter apart, so they serve as a grid.
view Patterns() {
  <defs>
    <pattern id="tiles" width="100" height="100" patternUnits="userSpaceOnUse">
      <path class="joint" d="M0 0H100V100H0Z"/>
      <path class="inlay" d="M0 0h9L0 9ZM100 0v9L91 0ZM100 100h-9l9-9ZM0 100v-9l9 9Z"/>
    </pattern>
    <pattern id="jaali" width="24" height="24" patternUnits="userSpaceOnUse">
      <path class="trim" d="M0 12L12 0L24 12L12 24Z"/>
    </pattern>
    <pattern id="merlons" y={top} width="47.5" height="50" patternUnits="userSpaceOnUse">
      <path class="plaster" d="M3 0V22Q3 34 23.75 46Q44.5 34 44.5 22V0Z"/>
    </pattern>
  </defs>
}

view Slab(yard: Yard, ...rect) {
  <rect x="-45" y="-45" width={yard.width + 90} height={yard.depth + 90} rx="10" .../>
}

view Floor(yard: Yard) {
  <Slab yard={yard} class="plinth"/>
  <rect class="paving" width={yard.width} height={yard.depth}/>
  <rect fill="url(#tiles)" width={yard.width} height={yard.depth}/>
  <g class="mandana" transform="translate({yard.middle().x} {yard.middle().y})">
    <circle r="290"/>
    <circle r="272" class="dotted"/>
    <circle r="70"/>
    for petal in 0..16 {
      <path transform="rotate({F64(petal) * 22.5})" d="M0 70Q62 165 0 250Q-62 165 0 70"/>
    }
  </g>
}

// There's an odd number of bays, so that the north wall has one in the middle for its gate.
view Facade(wall: Wall) {
  live half = ((wall.length / bay_width - 1.0) / 2.0).round().to_int_clamped(1, 10)
  live step = wall.length / F64(@half * 2 + 1)

  <rect class="plaster" width={wall.length} height={top + 1.0}/>
  <rect fill="url(#merlons)" y={top} width={wall.length} height="47"/>
  for bay in 0..=@half * 2 {
    <g transform="translate({(F64(bay) + 0.5) * @step} 0) scale({@step / bay_width} 1)">
      if wall.side == :north and bay == @half { <Gate/> } else { <Bay/> }
      if wall.side.runs_east and (bay == 0 or bay == @half * 2) { <Chhatri/> }
    </g>
  }
  <rect class="ledge" y={top - 44.0} width={wall.length} height="20"/>
}

view Bay() {
  <path class="recess" d={arch}/>
  <path class="trim" d="M-112 0V350H112V0"/>
  <g transform="translate(0 430)">
    <path class="window" d={arch} transform="scale(.56 .8)"/>
    <path class="window" d={arch} transform="translate(-92 0) scale(.24 .56)"/>
    <path class="window" d={arch} transform="translate(92 0) scale(.24 .56)"/>
  </g>
  <path class="shade" d="M-143 392H143V368H-143Z"/>
  <rect class="plaster" x="-143" y="410" width="286" height="72"/>
  <rect fill="url(#jaali)" x="-143" y="410" width="286" height="72"/>
  <path class="ledge" d="M-143 392H143V412H-143ZM-143 480H143V490H-143Z"/>
}

view Gate() {
  <rect class="gatehouse" x="-143" width="286" height={top}/>
  <path class="gateway" d={arch} transform="scale(1.36 1.56)"/>
  <path class="door" d="M-122 0V290L-92 305V0ZM122 0V290L92 305V0Z"/>
  <path class="trim" d="M-135 0V530H135V0"/>
  for x in [-80, 0, 80] {
    <path class="window" d={arch} transform="translate({x} 580) scale(.3 .44)"/>
  }
  <path class="ledge" d="M-143 556H143V572H-143Z"/>
  <path
    class="gatehouse"
    d="M-143 {top}Q-130 {top + 95.0} 0 {top + 105.0}Q130 {top + 95.0} 143 {top}Z"
  />
  <path class="finial" d="M0 {top + 105.0}v34M-60 {top + 96.0}v26M60 {top + 96.0}v26"/>
}

// A domed kiosk on the roof.
view Chhatri() {
  <g transform="translate(0 {top})">
    <path class="plaster" d="M-58 0h14v95h-14ZM-7 0h14v95h-14ZM44 0h14v95h-14Z"/>
    <path class="dome" d="M-58 104Q-62 160 0 176Q62 160 58 104Z"/>
    <path class="ledge" d="M-84 90H84L62 108H-62Z"/>
    <path class="finial" d="M0 176v24"/>
  </g>
}
