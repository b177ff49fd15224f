// The picture of the courtyard, and the buttons that change the view of it.
import browser
import icons { Icon }
import extra/zoomable/buttons
import ../panels/inputs { IconButton }
import ../state/hand
import ../state/studio
import ../state/tools
import ../state/viewpoint
import ./camera { height, width }
import ./decor { Decor }
import ./handles { Halo, Handles }
import ./preview { Preview }
import ./travelers { Travelers }
import ./warnings { Warnings }

pub view Stage() {
  live camera = viewpoint.camera

  <div class="stage scene" class.after-dark={studio.ceremony.is_after_dark}>
    <svg
      id="courtyard"
      class.placing={tools.tool is :pole | :hook | :route}
      viewBox="0 0 {width} {height}"
      role="group"
      aria-label="Courtyard"
      on.pointerdown={press(event)}
      on.pointermove={hand.move(event)}
      on.pointerup={hand.end(event)}
      on.pointercancel={hand.cancel(event)}
      on.pointerleave={hand.leave()}
      on.wheel={hand.wheel(event)}
    >
      <Decor
        camera={@camera}
        plan={studio.plan}
        day={studio.day}
        strands={studio.today.strands}
        unlit={studio.unlit}
      >
        for id in studio.plan.routes_on(studio.day) {
          if studio.plan.route(id) is some(route) {
            <Travelers camera={@camera} id={id} route={route}/>
          }
        }
        <Halo camera={@camera}/>
      </Decor>
      <Warnings camera={@camera} plan={studio.plan} problems={studio.today.problems}/>
      if hand.pointer is some(pointer) { <Preview camera={@camera} pointer={pointer}/> }
      <Handles camera={@camera}/>
    </svg>
    <ViewButtons/>
    <buttons.Buttons
      can_zoom_in={viewpoint.zoom < viewpoint.most_zoom}
      can_zoom_out={viewpoint.zoom > 1.0}
      on.zoom={viewpoint.zoom_by(value)}
    />
  </div>
}

// A field hands in what's typed as it loses the focus. A mouse takes that at once, but a finger not
// until it has lifted, when the field may have gone with the selection.
fn press(event: PointerEvent) {
  if (event.touch or event.pen) and document.active_element is some(focused) { focused.blur() }
  hand.begin(event)
}

view ViewButtons() {
  <div class="view-buttons">
    if not viewpoint.is_from_above {
      <IconButton label="Turn left" class="small" on.click={viewpoint.orbit(-20.0, 0.0)}>
        <Icon name={icons.rotate_cw}/>
      </IconButton>
      <IconButton label="Turn right" class="small" on.click={viewpoint.orbit(20.0, 0.0)}>
        <Icon name={icons.rotate_ccw}/>
      </IconButton>
    }
    <div class="segmented" role="group" aria-label="View">
      <button
        class="small"
        aria-pressed={not viewpoint.is_from_above}
        on.click={viewpoint.look_from_above(false)}
      >
        "3D"
      </button>
      <button
        class="small"
        aria-pressed={viewpoint.is_from_above}
        on.click={viewpoint.look_from_above(true)}
      >
        "From above"
      </button>
    </div>
  </div>
}
