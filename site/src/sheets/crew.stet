// One day on paper, for the people on the ladders: a plan, the anchors and every strand to hang.
import fields
import icons { Icon }
import extra/data_table
import ../panels/phrase { Phrase }
import ../rules/changeover { Changeover, Discard, Fate, changeover_for }
import ../rules/flowers { bundle_for }
import ../rules/hanging { Hung }
import ../rules/inventory { Garlands, Place }
import ../rules/journey { Journey, light_journeys, unlit_on }
import ../rules/lights { string_for, string_name }
import ../rules/materials { Flower }
import ../rules/plan { Day, Plan }
import ../rules/tying { Spares, garland_spares, light_spares }
import ../state/studio
import ../words {
  bundle_text, day_title, describe, ends_name, meters, origins, spare_text, work_label,
}
import ./crew/anchor_table { AnchorTable }
import ./crew/ground_plan { GroundPlan }
import ./crew/store { Store }
import ./paging { one_page }

pub view CrewSheet() {
  live journeys = light_journeys(studio.plan)
  live unlit = unlit_on(@journeys, studio.day)
  live changeovers = Flower.all.map(flower => changeover_for(studio.plan, flower, studio.day))

  <article class="sheet">
    <header>
      <hgroup>
        <h2>{day_title(studio.plan, studio.day)}</h2>
        <p>"Sag is measured halfway across, down from a straight line between the two anchors."</p>
      </hgroup>
      <button on.click={Window.print()}><Icon name={icons.printer}/>"Print"</button>
    </header>
    for index, problem in studio.today.problems key index {
      (title, detail) = describe(studio.plan, problem)
      <p class="alert danger"><span><b>"{title}."</b>" "<Phrase text={detail}/></span></p>
    }
    if not studio.today.has_real_route
        and not (studio.today.strands.is_empty() and @unlit.is_empty()) {
      <p class="alert warning">
        <span><b>"Headroom wasn't checked."</b>" This day has no route."</span>
      </p>
    }
    <div class="layout"><GroundPlan unlit={@unlit}/><AnchorTable/></div>
    <Preparations changeovers={@changeovers} journeys={@journeys}/>
    <Strands changeovers={@changeovers} journeys={@journeys}/>
    <Store changeovers={@changeovers}/>
  </article>
}

// The checks count on everything being gone but the day's own design and its unlit strings.
view Preparations(changeovers: [Changeover], journeys: [Journey]) {
  live chores = stale_flowers(studio.plan, changeovers)
    + Fate.all.flat_map(
      fate => changeovers.flat_map(change => old_garlands(studio.plan, change, fate))
    )
    + unlit_lights(studio.plan, journeys, studio.day)
    + spare_lights(journeys, studio.day)
    + spare_poles(studio.plan, studio.day)

  if not @chores.is_empty() {
    <section class="chores">
      <h3>"Before you start"</h3>
      <ul>
        for chore in @chores { <li><Phrase text={chore}/></li> }
      </ul>
    </section>
  }
}

// The oldest delivery is first.
fn stale_flowers(plan: Plan, changeovers: [Changeover]) -> List<Text> {
  changeovers
    .flat_map(change => change.discards().map(it => (it.delivery, throw_out(plan, change, it))))
    .sorted_by(((delivery, _)) => delivery)
    .map(((_, chore)) => chore)
}

fn throw_out(plan: Plan, change: Changeover, discard: Discard) -> Text {
  var places = discard.in_garlands.map(
    ((place, count)) => "{count} in {garland_name(plan, change.before.garlands, place)}"
  )
  places.push(if discard.in_store == 0 { "none in store" } else { "{discard.in_store} in store" })
  what = "{discard.count.with_noun("length", "lengths")} of {change.flower.label.lower_ascii()}"
  "Throw out the {what} that came on day {discard.delivery + 1}: {places.join(", ")}."
}

fn old_garlands(plan: Plan, change: Changeover, fate: Fate) -> List<Text> {
  places = change.listed(fate)
  if places.is_empty() { return [] }
  names = places.map(place => garland_name(plan, change.before.garlands, place)).join(", ")
  flower = change.flower.label.lower_ascii()
  match fate {
    :left_up => ["Leave up the {flower}: {names}."]
    :taken_down => ["Take down the {flower}: {names}."]
    :remade => ["Take down and remake the stale {flower}: {names}."]
  }
}

// Garlands of one flower between the same anchors are told apart by their sag, and then by number.
fn garland_name(plan: Plan, garlands: Garlands, place: Place) -> Text {
  garland = garlands.get(place) else panic("no garland has this place")
  strand = plan.strands.get(garland.strand) else panic("the garland is from another plan")
  var marks = List<Text>()
  if garlands.any((other, _) => other.ends == place.ends and other.sag != place.sag) {
    marks.push("sag {meters(place.sag)}")
  }

  if twin_number(garlands, place) is some(number) { marks.push(number) }
  name = ends_name(plan, strand)
  if marks.is_empty() { name } else { "{name} ({marks.join(", ")})" }
}

// Identical garlands may hold different deliveries. Each keeps its number from day to day.
fn twin_number(garlands: Garlands, place: Place) -> Text? {
  if garlands.has(Place { ..place, rank: 1 }) { "no.\u{a0}{place.rank + 1}" } else { none }
}

fn spare_poles(plan: Plan, day: Day) -> List<Text> {
  if day == 0 { return [] }
  ids = plan.anchors.keys().filter(
    id => plan.anchor(id).kind == :pole
      and plan.is_in_use(id, day - 1)
      and not plan.is_in_use(id, day)
  )
  take_down("these poles", ids.map(id => plan.anchor_name(id)))
}

fn take_down(things: Str, names: [Text]) -> List<Text> {
  if names.is_empty() { [] } else { ["Take down {things}: {names.join(", ")}."] }
}

fn unlit_lights(plan: Plan, journeys: [Journey], day: Day) -> List<Text> {
  var names = List<Text>()
  for position, journey in journeys {
    hung = journey.unlit[day] else continue
    names.push("{string_name(position)} at {ends_name(plan, hung.strand)}")
  }

  if names.is_empty() { [] } else { ["Leave up these lights, unlit: {names.join(", ")}."] }
}

fn spare_lights(journeys: [Journey], day: Day) -> List<Text> {
  var stored = List<Text>(), moved = List<Text>()
  for position, journey in journeys {
    if journey.step(day) == :taken_down { stored.push(string_name(position)) }
    if journey.moves_on(day) { moved.push(string_name(position)) }
  }

  take_down("these lights", stored) + take_down("these lights, to hang elsewhere", moved)
}

data StrandRow {
  id: Int,
  ends: Text,
  material: Text,
  sag: Int,
  lowest: Int,
  length: Int,
  // These two have a line of their cell for each item.
  spares: List<Text>,
  made_of: List<Text>,
}

StrandRow is fields.Fields

fn row_for(plan: Plan, hung: Hung, spares: Spares, made_of: List<Text>) -> StrandRow {
  StrandRow {
    id: hung.id,
    ends: ends_name(plan, hung.strand),
    material: hung.strand.material.label(),
    sag: hung.strand.sag,
    lowest: hung.lowest_height(),
    length: hung.length,
    spares: spares.map(spare => spare_text(plan, spare)),
    made_of,
  }
}

fn garland_row(plan: Plan, hung: Hung, change: Changeover) -> StrandRow {
  (place, garland) = change.garland_for(hung.id)
  bundle = bundle_for(plan, change.flower, hung.length)
  var use: List<Text> = ["{bundle_text(bundle)}, {work_label(garland).lower_ascii()}"]
  use += origins(garland.lengths)
  row = row_for(plan, hung, garland_spares(plan, change.flower, hung.strand), use)
  number = twin_number(change.after.garlands, place) else return row
  StrandRow { ..row, ends: "{row.ends} ({number})" }
}

fn lights_row(plan: Plan, hung: Hung, position: Size, journey: Journey) -> StrandRow {
  day = hung.strand.day
  which = "{string_name(position)}, {meters(journey.string.length)},"
  work = journey.step(day).label.lower_ascii()
  row_for(plan, hung, light_spares(plan, journey.string, day), [which, work])
}

// There's a changeover for each flower, in their order.
view Strands(changeovers: [Changeover], journeys: [Journey]) {
  var query = one_page
  live strings = journeys.map(journey => journey.string)
  live rows = studio.today.strands.map(hung => match hung.strand.material {
    :garland(flower) => garland_row(studio.plan, hung, changeovers[Int(flower)])
    :lights(_) => {
      position = string_for(@strings, studio.day, hung.id)
      lights_row(studio.plan, hung, position, journeys[position])
    }
  })

  live columns = [
    data_table.column("ends", "Strand"),
    data_table.column("material", "Material"),
    data_table.column("sag", "Sag"),
    data_table.column("lowest", "Lowest point"),
    data_table.column("length", "Length"),
    data_table.column("spares", "Spare", has_data: false),
    data_table.column("made_of", "Use", has_data: false),
  ]
  live table =
    data_table.table(@rows, row => "{row.id}", @columns, @query, on.query: @query = value)

  <section class="hanging">
    <h3>"What to hang"</h3>
    <p class="muted">
      <b>"Go by the sag."</b>
      " The spare is what's supplied less the strand's length. Start by winding that much on each "
      "anchor, counting the knot, and then take up more until the sag is right. With just the "
      "spares wound, a taut strand can hang lower than was checked."
    </p>
    <data_table.Table
      table={@table}
      label="Strands"
      class="strands"
      empty="Nothing is hung on this day."
    >
      view cell(row, field) {
        match field {
          "ends" => <b><Phrase text={row.ends}/></b>
          "sag" => "{meters(row.sag)}"
          "lowest" => "{meters(row.lowest)}"
          "length" => "{meters(row.length)}"
          "spares" => <Lines lines={row.spares}/>
          "made_of" => <Lines lines={row.made_of}/>
          else => "{@table.cell_text(row, field)}"
        }
      }
    </data_table.Table>
  </section>
}

view Lines(lines: [Text]) {
  <div class="lines">
    for line in lines { <div>{line}</div> }
  </div>
}
