// The parts of the picture that can be picked and dragged, which lie over all the rest.
import ../rules/hanging { Hung }
import ../rules/plan { Id }
import ../rules/route { Route }
import ../rules/yard { Anchor }
import ../state/hand
import ../state/studio
import ../state/tools
import ../words { meters }
import ./camera { Camera, Dot }
import ./decor { strand_path }
import ./dragging { Grip }

pub view Handles(camera: Camera) {
  for id, procession in studio.plan.processions key id {
    if procession.day == studio.day {
      <RouteHandle camera={camera} id={id} route={procession.route}/>
    }
  }
  for hung in studio.today.strands { <StrandHandle camera={camera} hung={hung}/> }
  for id, anchor in studio.plan.anchors key id {
    <AnchorHandle camera={camera} id={id} anchor={anchor}/>
  }

  // What belongs to the selection comes last, so that nothing covers it.
  match studio.selection {
    some(:anchor(id)) => <HeightHandle camera={camera} id={id} anchor={studio.plan.anchor(id)}/>
    some(:strand(id)) => if studio.today.hung(id) is some(hung) {
      <SagHandle camera={camera} hung={hung}/>
    }
    some(:route(id)) => if studio.plan.route(id) is some(route) {
      <Stops camera={camera} id={id} route={route}/>
    }
    none => {}
  }
}

// It lies under the drawing, so that a selected strand seems to shine.
pub view Halo(camera: Camera) {
  if studio.selection is some(:strand(id)) and studio.today.hung(id) is some(hung) {
    <path class="chord" d={camera.path([hung.curve.from, hung.curve.to])}/>
    <path class="halo" d={strand_path(camera, hung)} stroke-width={24.0 * camera.scale + 9.0}/>
  }
}

view RouteHandle(camera: Camera, id: Id, route: Route) {
  <path
    class="route-handle"
    class.selected={studio.selection == :route(id)}
    d={camera.path(route.stops.map(stop => stop.point()))}
    stroke-width={F64(route.width) * camera.scale * 0.7}
    on.pointerdown={hand.offer(:route(id))}
  />
}

view StrandHandle(camera: Camera, hung: Hung) {
  <path
    class="strand-handle"
    class.pullable={camera.shows_heights()}
    data-strand={hung.id}
    d={strand_path(camera, hung)}
    on.pointerdown={hand.offer(:strand(hung.id))}
  />
}

view AnchorHandle(camera: Camera, id: Id, anchor: Anchor) {
  live is_selected = studio.selection == :anchor(id)

  if anchor.kind == :pole {
    <path
      class="shaft"
      d={camera.path([anchor.spot.point(), anchor.tip()])}
      on.pointerdown={hand.offer(:anchor(id))}
    />
  }
  <g
    class="anchor"
    class.spare={not studio.plan.is_in_use(id, studio.day)}
    transform={camera.dot(anchor.tip()).translation()}
    role="button"
    tabindex="0"
    aria-label="{anchor.kind.label} {studio.plan.anchor_name(id)}"
    aria-pressed={@is_selected}
    on.pointerdown={hand.offer(:anchor(id))}
    on.keydown.enter={tools.choose_anchor(id)}
    on.keydown.space.prevent={tools.choose_anchor(id)}
  >
    <g class="marker">
      <circle class="reach" r="14"/>
      <rect
        class="knob"
        x="-13"
        y="-8"
        width="26"
        height="16"
        rx={if anchor.kind == :pole { 8 } else { 3 }}
      />
      <text y="3.5">{studio.plan.anchor_name(id)}</text>
    </g>
  </g>
}

view HeightHandle(camera: Camera, id: Id, anchor: Anchor) {
  if camera.shows_heights() and tools.tool != :string {
    <Lever
      at={camera.dot(anchor.tip())}
      lift={27.0}
      grip={:height(id)}
      text="{meters(anchor.height)} high"
    />
  }
}

view SagHandle(camera: Camera, hung: Hung) {
  live middle = hung.curve.point_across(0.5)

  if camera.shows_heights() {
    <path class="chord" d={camera.path([hung.curve.from.toward(hung.curve.to, 0.5), @middle])}/>
    <Lever
      at={camera.dot(@middle)}
      lift={0.0}
      grip={:strand(hung.id)}
      text="{meters(hung.strand.sag)} sag"
    />
  }
}

// A handle to drag up and down, with the figure that it sets.
view Lever(at: Dot, lift: F64, grip: Grip, text: Str) {
  <g class="lever" transform={at.translation()} aria-hidden="true">
    <g class="marker">
      <g transform="translate(0 {-lift})">
        <circle r="11" on.pointerdown={hand.offer(grip)}/>
        <path d="M-4-2.5L0-7L4-2.5ZM-4 2.5L0 7L4 2.5Z"/>
        <rect x="-96" y="-10" width="81" height="20" rx="10"/>
        <text x="-55.5" y="4">{text}</text>
      </g>
    </g>
  </g>
}

view Stops(camera: Camera, id: Id, route: Route) {
  for index, leg in route.legs() key index {
    <g transform={camera.dot(leg.from.toward(leg.to, 0.5)).translation()}>
      <circle class="bend marker" r="6" on.pointerdown={hand.offer(:bend(id, index))}/>
    </g>
  }
  for index, stop in route.stops key index {
    <g transform={camera.dot(stop.point()).translation()}>
      <circle class="stop marker" r="9" on.pointerdown={hand.offer(:stop(id, index))}/>
    </g>
  }
}
