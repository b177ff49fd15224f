// The day's own settings: its routes, its name and its light.
import icons { Icon }
import ../rules/plan { Id }
import ../rules/route { Route }
import ../state/parade
import ../state/studio
import ../state/tools
import ../words { meters }

pub view Routes() {
  live ids = studio.plan.routes_on(studio.day)

  <section class="routes" aria-label="Routes">
    <h2>"Routes"</h2>
    for id in @ids {
      if studio.plan.route(id) is some(route) { <RouteRow id={id} route={route}/> }
    }
    if @ids.is_empty() {
      <p class="muted">
        "Headroom is checked over routes. "
        <button class="link" on.click={tools.pick(:route)}>"Draw one"</button>
      </p>
    }
  </section>
}

view RouteRow(id: Id, route: Route) {
  <div class="route">
    <button class="plain" on.click={studio.select(:route(id))}>
      <strong>{route.traveler.label}</strong>
      <small>"{meters(route.width)} wide, needs {meters(route.headroom)}"</small>
    </button>
    if parade.route_id == id {
      <button class="small" on.click={parade.stop()}><Icon name={icons.square}/>"Stop"</button>
    } else {
      <button class="small" on.click={parade.start(id)}><Icon name={icons.play}/>"Rehearse"</button>
    }
  </div>
  if parade.route_id == id {
    <p class="progress {parade.progress.name}" role="status">{parade.progress.label}</p>
  }
}
