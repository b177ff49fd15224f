// One strand seen from the side and to scale, over the headroom of each route that it crosses.
import ../rules/hanging { Hung }
import ../rules/headroom { Clearance }
import ./camera { Dot, path_through }
import ./strands { Beads }

const width = 320.0
const ground = 132.0

pub view Profile(hung: Hung, clearances: [Clearance], from_name: Str, to_name: Str) {
  live start = hung.curve.from.on_ground()
  live span = @start.distance_to(hung.curve.to.on_ground())
  live tallest = clearances.map(it => F64(it.needed)).max() else 0.0
  live scale = min(
    (width - 40.0) / max(@span, 1.0),
    (ground - 20.0) / max(@tallest, max(hung.curve.from.z, hung.curve.to.z)),
  )

  fn dot(across: F64, height: F64) -> Dot {
    Dot { x: width / 2.0 + (across - @span / 2.0) * @scale, y: ground - height * @scale }
  }

  <svg
    class="profile"
    viewBox="0 0 {width} {ground + 6.0}"
    role="img"
    aria-label="The strand from the side"
  >
    for index, clearance in clearances key index {
      stretch = clearance.crossing.stretch
      corner = dot(stretch.start * @span, F64(clearance.needed))
      <rect
        class="headroom"
        class.short={not clearance.is_enough()}
        x={corner.x}
        y={corner.y}
        width={max((stretch.end - stretch.start) * @span * @scale, 1.0)}
        height={ground - corner.y}
      />
    }
    <Post top={dot(0.0, hung.curve.from.z)} name={from_name}/>
    <Post top={dot(@span, hung.curve.to.z)} name={to_name}/>
    <Beads
      path={path_through(
        hung.curve.points(40).map(it => dot(it.on_ground().distance_to(@start), it.z))
      )}
      material={hung.strand.material}
      scale={0.24}
    />
    <rect class="ground" y={ground} width={width} height="6"/>
  </svg>
}

view Post(top: Dot, name: Str) {
  <path class="post" d="M{top.x} {top.y}V{ground}"/>
  <text x={top.x} y={top.y - 7.0}>{name}</text>
}
