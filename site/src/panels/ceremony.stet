// The day's own settings: its routes, its name and its light.
import icons { Icon }
import widgets/menus
import widgets/toasts
import ../rules/plan { Ceremony, Day, Id, day_count }
import ../rules/route { Route }
import ../state/parade
import ../state/studio
import ../state/tools
import ../words { day_title, meters }

pub view Routes() {
  live ids = studio.plan.routes_on(studio.day)

  <section class="routes" aria-label="Routes">
    <h2>"Routes"</h2>
    for id in @ids {
      if studio.plan.route(id) is some(route) { <RouteRow id={id} route={route}/> }
    }
    if @ids.is_empty() {
      <p class="muted">
        "Headroom is checked over routes. "
        <button class="link" on.click={tools.pick(:route)}>"Draw one"</button>
      </p>
    }
  </section>
}

view RouteRow(id: Id, route: Route) {
  <div class="route">
    <button class="plain" on.click={studio.select(:route(id))}>
      <strong>{route.traveler.label}</strong>
      <small>"{meters(route.width)} wide, needs {meters(route.headroom)}"</small>
      if not route.goes_somewhere() {
        <small class="nowhere">"Goes nowhere: all its stops are in one spot."</small>
      }
    </button>
    if parade.route_id == id {
      <button class="small" on.click={parade.stop()}><Icon name={icons.square}/>"Stop"</button>
    } else {
      <button class="small" on.click={parade.start(id)}><Icon name={icons.play}/>"Rehearse"</button>
    }
  </div>
  if parade.route_id == id {
    <p class="progress {parade.progress.name}" role="status">{parade.progress.label}</p>
  }
}

pub view DaySettings() {
  live day = studio.day

  fn set(changed: Ceremony) { studio.change(plan => plan.ceremonies[@day] = changed) }

  <section class="day-settings" aria-label="This day">
    <h2>"Day {@day + 1}"</h2>
    <div class="row">
      <input
        key={@day}
        aria-label="Ceremony"
        maxlength="30"
        value={studio.ceremony.name}
        on.change={set(Ceremony { ..studio.ceremony, name: value.trim() })}
      />
      <label>
        <input
          type="checkbox"
          role="switch"
          checked={studio.ceremony.is_after_dark}
          on.change={set(Ceremony { ..studio.ceremony, is_after_dark: checked })}
        />
        "After dark"
      </label>
    </div>
    <div class="row">
      <menus.Menu class="small">
        view label() { <Icon name={icons.copy_plus}/>"Copy another day" }
        for source in 0..day_count {
          if source != @day {
            <menus.MenuItem on.click={copy_from(source)}>
              {day_title(studio.plan, source)}
            </menus.MenuItem>
          }
        }
      </menus.Menu>
      <button
        class="small"
        disabled={studio.today.strands.is_empty() and studio.plan.routes_on(@day).is_empty()}
        on.click={clear()}
      >
        <Icon name={icons.eraser}/>"Clear this day"
      </button>
    </div>
  </section>
}

fn copy_from(source: Day) {
  if not studio.plan.is_changed_by_copy(source, studio.day) {
    toasts.show("Nothing changed. This day already has the strands of day {source + 1}.")
    return
  }

  message = if studio.plan.has_any_route(studio.day) {
    "This day now has the strands of day {source + 1}, and keeps its own routes. Undo brings its own strands back."
  } else if studio.plan.has_any_route(source) {
    "This day now has the strands and routes of day {source + 1}. Undo brings its own back."
  } else {
    "This day now has the strands of day {source + 1}. Neither day has a route. Undo brings its own strands back."
  }

  studio.select(none)
  studio.change(plan => plan.copy_day(source, studio.day))
  toasts.show(message)
}

fn clear() {
  studio.change(plan => plan.clear_day(studio.day))
  toasts.show("This day's strands and routes are gone. Undo brings them back.")
}
