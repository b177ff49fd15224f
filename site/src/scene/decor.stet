// The courtyard, with all that the decorator has put in it on one day.
import ../rules/hanging { Hung }
import ../rules/plan { Day, Plan }
import ../rules/route { Route }
import ../rules/yard { Anchor }
import ./camera { Camera, Dot, path_through }
import ./haveli { Haveli }
import ./strands { Beads }

const pieces_in_a_strand = 28

// The children are drawn over the floor, and behind the poles and the strands.
pub view Decor(
  camera: Camera,
  plan: Plan,
  day: Day,
  strands: [Hung],
  unlit: [Hung],
  children: view(),
) {
  <Haveli camera={camera} yard={plan.yard}>
    for id, procession in plan.processions key id {
      if procession.day == day { <Carpet route={procession.route}/> }
    }
  </Haveli>
  <g class="decor" aria-hidden="true">
    for hung in strands {
      <path
        class="shadow"
        d={camera.path([hung.curve.from.on_ground(), hung.curve.to.on_ground()])}
      />
    }
    children()
    for id, anchor in plan.anchors key id {
      <Support camera={camera} anchor={anchor} is_in_use={plan.is_in_use(id, day)}/>
    }
    for hung in (strands + unlit).sorted_by(it => camera.nearness(it.curve.point_across(0.5))) {
      <g class.unlit={unlit.any(it => it.id == hung.id)}>
        <Beads
          path={strand_path(camera, hung)}
          material={hung.strand.material}
          scale={camera.scale}
        />
      </g>
    }
  </g>
}

pub fn strand_path(camera: Camera, hung: Hung) -> Text {
  camera.path(hung.curve.points(pieces_in_a_strand))
}

// The carpet is exactly the ground over which headroom is checked.
view Carpet(route: Route) {
  live path = path_through(route.stops.map(stop => Dot { x: F64(stop.x), y: F64(stop.y) }))

  <g class="carpet for-{route.traveler.name}">
    <path class="border" d={@path} stroke-width={route.width}/>
    <path class="pile" d={@path} stroke-width={route.width - 22}/>
    <path class="motif" d={@path}/>
  </g>
}

// A pole that holds nothing today is faint. A hook gets a dotted line down to the ground, since its
// wall may be cut away.
view Support(camera: Camera, anchor: Anchor, is_in_use: Bool) {
  live foot = camera.dot(anchor.spot.point())
  live path = camera.path([anchor.spot.point(), anchor.tip()])

  if anchor.kind == :pole {
    <g class.spare={not is_in_use}>
      <ellipse
        class="pot"
        cx={@foot.x}
        cy={@foot.y}
        rx={24.0 * camera.scale}
        ry={14.0 * camera.scale}
      />
      <path class="pole" d={@path} stroke-width={13.0 * camera.scale}/>
      <path
        class="ribbon"
        d={@path}
        stroke-width={13.0 * camera.scale}
        stroke-dasharray="{7.0 * camera.scale} {38.0 * camera.scale}"
      />
    </g>
  } else {
    <path class="plumb-line" d={@path}/>
  }
}
