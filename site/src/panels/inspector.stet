// The figures and fields of whatever is selected.
import icons { Icon }
import ../rules/bundles { bundle_for }
import ../rules/changeover { changeover_for }
import ../rules/hanging { Hung }
import ../rules/lights { string_for, string_name }
import ../rules/materials { Flower }
import ../rules/plan { Id, least_sag, most_sag }
import ../rules/route {
  Route, Traveler, least_headroom, most_headroom, narrowest_route, widest_route,
}
import ../rules/tying { Spares, garland_spares, light_spares }
import ../rules/yard { Anchor, Compass, Spot, lowest_anchor, wall_height }
import ../scene/profile { Profile }
import ../state/studio
import ../words { bundle_text, meters, origins, route_name, strand_name, work_label }
import ./inputs { IconButton, MetersField }
import ./phrase { Phrase }
import ./toolbar { MaterialPicker }

// The keys keep an entry that's half typed from landing on the next thing that's selected.
pub view Inspector() {
  match studio.selection {
    some(:anchor(id)) => <AnchorCard key={id} id={id} anchor={studio.plan.anchor(id)}/>
    some(:strand(id)) => if studio.today.hung(id) is some(hung) {
      <StrandCard key={id} hung={hung}/>
    }
    some(:route(id)) => if studio.plan.route(id) is some(route) {
      <RouteCard key={id} id={id} route={route}/>
    }
    none => {}
  }
}

view Card(title: Str, children: view()) {
  <section class="inspector" aria-label="Selection">
    <header>
      <h2><Phrase text={title}/></h2>
      <IconButton label="Remove" class="ghost small" on.click={studio.remove_selection()}>
        <Icon name={icons.trash_2}/>
      </IconButton>
      <IconButton label="Deselect" class="ghost small" on.click={studio.select(none)}>
        <Icon name={icons.x}/>
      </IconButton>
    </header>
    children()
  </section>
}

view AnchorCard(id: Id, anchor: Anchor) {
  live strands = studio.plan.strands.count((_, strand) => strand.is_tied_to(id))

  fn set(changed: Anchor) { studio.change(plan => plan.set_anchor(id, changed)) }

  <Card title="{anchor.kind.label} {studio.plan.anchor_name(id)}">
    <div class="fields">
      <MetersField
        label="Height"
        length={anchor.height}
        least={lowest_anchor}
        most={wall_height}
        on.change={set(Anchor { ..anchor, height: value })}
      />
      if anchor.kind == :pole {
        <SpotFields spot={anchor.spot} on.change={set(Anchor { ..anchor, spot: value })}/>
      } else {
        <WallFields spot={anchor.spot} on.change={set(Anchor { ..anchor, spot: value })}/>
      }
    </div>
    <p class="muted">
      "It holds {@strands.with_noun("strand", "strands")} over the five days. A change to it changes every day."
      if anchor.kind == :pole and not studio.plan.is_in_use(id, studio.day) {
        " It holds none on this day, so it isn't put up."
      }
    </p>
  </Card>
}

view SpotFields(spot: Spot, on.change: Spot) {
  live yard = studio.plan.yard

  <MetersField
    label="From west"
    length={spot.x}
    least={0}
    most={@yard.width}
    on.change={on.change(Spot { ..spot, x: value })}
  />
  <MetersField
    label="From north"
    length={spot.y}
    least={0}
    most={@yard.depth}
    on.change={on.change(Spot { ..spot, y: value })}
  />
}

view WallFields(spot: Spot, on.change: Spot) {
  live yard = studio.plan.yard
  live wall = @yard.wall_at(spot)
  live along = if @wall.runs_east { spot.x } else { spot.y }

  <label class="choice">
    "Wall"
    <select value={@wall} on.change={on.change(@yard.spot_moved_to(value, @along))}>
      for side in Compass.all { <option value={side.name}>{side.label}</option> }
    </select>
  </label>
  <MetersField
    label={if @wall.runs_east { "From west" } else { "From north" }}
    length={@along}
    least={0}
    most={@yard.wall_length(@wall)}
    on.change={on.change(@yard.spot_on(@wall, value))}
  />
}

view StrandCard(hung: Hung) {
  live clearances = studio.today.clearances.filter(it => it.strand == hung.id)

  fn set_sag(sag: Int) { studio.change(plan => plan.set_sag(hung.id, sag)) }

  <Card title={strand_name(studio.plan, hung.strand)}>
    <Profile
      hung={hung}
      clearances={@clearances}
      from_name={studio.plan.anchor_name(hung.strand.from)}
      to_name={studio.plan.anchor_name(hung.strand.to)}
    />
    <div class="sag">
      <MetersField
        label="Sag"
        length={hung.strand.sag}
        least={least_sag}
        most={most_sag}
        on.change={set_sag(value)}
      />
      // A slide that ends where it began sends no change, so the pointer's own end is heard too.
      <input
        type="range"
        aria-label="Sag in centimeters"
        min={least_sag}
        max={most_sag}
        step="5"
        value={Int(hung.strand.sag)}
        on.input={studio.try_out(plan => plan.set_sag(hung.id, value))}
        on.change={set_sag(value)}
        on.pointerup={studio.keep_draft()}
        on.pointercancel={studio.drop_draft()}
      />
    </div>
    <dl class="figures">
      <div><dt>"Length"</dt><dd>{meters(hung.length)}</dd></div>
      match hung.strand.material {
        :garland(flower) => <GarlandFigures hung={hung} flower={flower}/>
        :lights(_) => <LightFigures hung={hung}/>
      }
      <div><dt>"Lowest point"</dt><dd>{meters(hung.lowest_height())}</dd></div>
      for index, clearance in @clearances key index {
        <div class.short={not clearance.is_enough()}>
          <dt>"Over the {route_name(studio.plan, clearance.route).lower_ascii()}"</dt>
          <dd>"{meters(clearance.height)}, needs {meters(clearance.needed)}"</dd>
        </div>
      }
    </dl>
    <MaterialPicker
      chosen={hung.strand.material}
      label="Change to"
      on.pick={studio.change(plan => plan.set_material(hung.id, value))}
    />
  </Card>
}

view GarlandFigures(hung: Hung, flower: Flower) {
  live bundle = bundle_for(studio.plan, flower, hung.length)
  live garland = changeover_for(studio.plan, flower, hung.strand.day).garland_for(hung.id).1

  <div><dt>"Stock lengths"</dt><dd>{bundle_text(@bundle)}</dd></div>
  <div>
    <dt>{work_label(@garland)}</dt>
    <dd>
      for origin in origins(@garland.lengths) { <div>{origin}</div> }
    </dd>
  </div>
  <SpareFigures spares={garland_spares(studio.plan, flower, hung.strand)}/>
}

// These have to follow a drag, so they come from `studio.strings`, and not from the journeys.
view LightFigures(hung: Hung) {
  live position = string_for(studio.strings, hung.strand.day, hung.id)
  live string = studio.strings[@position]

  <div><dt>"Light string"</dt><dd>"{string_name(@position)}, {meters(@string.length)}"</dd></div>
  <SpareFigures spares={light_spares(studio.plan, @string, hung.strand.day)}/>
}

view SpareFigures(spares: Spares) {
  for spare in spares {
    <div>
      <dt>"Spare at {studio.plan.anchor_name(spare.anchor)}"</dt><dd>{meters(spare.length)}</dd>
    </div>
  }
}

view RouteCard(id: Id, route: Route) {
  fn set(changed: Route) { studio.change(plan => plan.set_route(id, changed)) }

  <Card title="Route of the {route.traveler.label.lower_ascii()}">
    <label class="choice">
      "Who takes it"
      <select value={route.traveler} on.change={set(route.taken_by(value))}>
        for traveler in Traveler.all { <option value={traveler.name}>{traveler.label}</option> }
      </select>
    </label>
    <div class="fields">
      <MetersField
        label="Headroom"
        length={route.headroom}
        least={least_headroom}
        most={most_headroom}
        on.change={set(Route { ..route, headroom: value })}
      />
      <MetersField
        label="Width"
        length={route.width}
        least={narrowest_route}
        most={widest_route}
        on.change={set(Route { ..route, width: value })}
      />
    </div>
    <p class="muted">"Drag a stop to move it, or a white dot to add a bend."</p>
    <details tabindex="-1">
      <summary>"{route.stops.size} stops"</summary>
      for index, stop in route.stops key (index, route.stops.size) {
        <div class="stop" role="group" aria-label="Stop {index + 1}">
          <SpotFields spot={stop} on.change={set(route.with_stop(index, value))}/>
          <button
            class="ghost icon"
            aria-label="Add a stop after stop {index + 1}"
            on.click={set(route.with_stop_after(index))}
          >
            <Icon name={icons.plus}/>
          </button>
          <button
            class="ghost icon"
            aria-label="Remove stop {index + 1}"
            disabled={route.stops.size == 2}
            on.click={set(route.without_stop(index))}
          >
            <Icon name={icons.x}/>
          </button>
        </div>
      }
    </details>
  </Card>
}
