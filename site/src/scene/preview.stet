// A faint picture, under the pointer, of what a click would add.
import ../rules/catenary { Curve }
import ../rules/plan { Id }
import ../state/studio
import ../state/tools
import ../words { meters }
import ./camera { Camera, Dot, path_through }
import ./placing { anchor_near, spot_at }
import ./strands { Beads }

pub view Preview(camera: Camera, pointer: Dot) {
  <g class="preview" aria-hidden="true">
    if tools.tied_end is some(from) {
      <Beads
        path={loose_strand(camera, from, pointer)}
        material={tools.material}
        scale={camera.scale}
      />
    }
    if tools.anchor_for(pointer) is some(anchor) {
      tip = camera.dot(anchor.tip())
      <path d={camera.path([anchor.spot.point(), anchor.tip()])}/>
      <circle cx={tip.x} cy={tip.y} r="6"/>
      <text x={tip.x + 11.0} y={tip.y + 4.0}>{meters(anchor.height)}</text>
    }
    if tools.open_route is some(id)
        and studio.plan.route(id)?.stops.last() is some(last)
        and spot_at(camera, studio.plan.yard, pointer) is some(next) {
      <path d={camera.path([last.point(), next.point()])}/>
    }
  </g>
}

// Near an anchor it hangs as it really would, and elsewhere it only follows the pointer.
fn loose_strand(camera: Camera, from: Id, pointer: Dot) -> Text {
  start = studio.plan.anchor(from).tip()
  to = anchor_near(camera, studio.plan, pointer)
  if to is some(id) and id != from {
    sag = studio.plan.pleasing_sag(studio.day, from, id)
    return camera.path(Curve(start, studio.plan.anchor(id).tip(), F64(sag)).points(28))
  }

  path_through([camera.dot(start), pointer])
}
