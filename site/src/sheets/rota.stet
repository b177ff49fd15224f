// The light strings: which are needed, and what happens to each of them from day to day.
import fields
import icons { Icon }
import extra/data_table
import ../panels/inputs { MetersField }
import ../rules/journey { Journey, Step }
import ../rules/lights { LightString, string_name }
import ../rules/materials { Lamp, longest_stock, most_allowance, shortest_stock }
import ../rules/plan { Day, day_count }
import ../scene/strands { Swatch }
import ../state/studio
import ../words { day_name, ends_name, meters }
import ./paging { one_page }

pub view LightRota() {
  live jobs = studio.strings.sum(string => string.jobs.count(job => job is not none))

  <article class="sheet">
    <header>
      <hgroup>
        <h2>"Light strings"</h2>
        <p class="totals">
          "{studio.strings.size.with_noun("string", "strings")} for {@jobs.with_noun("strand", "strands")} over the five days."
        </p>
      </hgroup>
      <button on.click={Window.print()}><Icon name={icons.printer}/>"Print"</button>
    </header>
    <div class="day-cards">
      for day in 0..day_count { <DaySteps day={day} journeys={studio.journeys}/> }
    </div>
    <section class="kit">
      <div>
        <h3>"What to bring"</h3>
        <ul>
          for lamp in Lamp.all {
            if studio.strings.any(string => string.lamp == lamp) {
              <li>
                <Swatch material={:lights(lamp)}/>
                " {lamp.label}: {packing_list(studio.strings, lamp)}"
              </li>
            }
          }
        </ul>
      </div>
      <MetersField
        label="Strings come in steps of"
        length={studio.plan.supplies.light_step}
        least={shortest_stock}
        most={longest_stock}
        on.change={studio.change(plan => plan.supplies.light_step = value)}
      />
      <MetersField
        label="Allowance to tie each end"
        length={studio.plan.supplies.light_allowance}
        least={0}
        most={most_allowance}
        on.change={studio.change(plan => plan.supplies.light_allowance = value)}
      />
    </section>
    <section>
      <h3>"Where each string goes"</h3>
      <p class="muted">
        "A string stays up if the next day has the same lights between the same anchors. "
        "Otherwise it can move to another span. Each is bought long enough for all of its jobs. "
        "Between two jobs on the same anchors it stays up, unlit, unless one of its poles comes "
        "down, or it would be too low or touch something."
      </p>
      <Journeys journeys={studio.journeys}/>
    </section>
  </article>
}

fn packing_list(strings: [LightString], lamp: Lamp) -> Text {
  var counts = Map<Int, Int>()
  for string in strings.filter(it => it.lamp == lamp).sorted_by(it => it.length) {
    counts.get_or_insert(string.length, 0) += 1
  }

  counts.map((length, count) => "{count} × {meters(length)}").join(", ")
}

view DaySteps(day: Day, journeys: [Journey]) {
  live steps = journeys.map(journey => journey.step(day))

  <section class="card day-steps">
    <h3><small>"Day {day + 1}"</small>" {day_name(studio.plan, day)}"</h3>
    for step in Step.all {
      if step != :idle and @steps.has(step) {
        <div class="step step-{step.name}">
          "{step.label} " <b>"{@steps.count(it => it == step)}"</b>
        </div>
      }
    }
    if @steps.all(step => step == :idle) { <p class="muted">"No lights"</p> }
  </section>
}

data Row { position: Size, kind: Text, length: Int }
Row is fields.Fields

view Journeys(journeys: List<Journey>) {
  var query = one_page
  live rows = List.filled_by(journeys.size, position => Row {
    position,
    kind: journeys[position].string.lamp.label,
    length: journeys[position].string.length,
  })

  live day_columns = List.filled_by(
    day_count,
    day => data_table.column("{day}", day_name(studio.plan, day), has_data: false),
  )
  live columns = [
    data_table.column("name", "String", has_data: false),
    data_table.column("kind", "Kind"),
    data_table.column("length", "Length"),
  ] + @day_columns
  live table = data_table.table(
    @rows,
    row => string_name(row.position),
    @columns,
    @query,
    on.query: @query = value,
  )

  <data_table.Table table={@table} label="Light strings by day" empty="No lights are hung yet.">
    view cell(row, field) {
      match field {
        "name" => <b>{string_name(row.position)}</b>
        "kind" => "{row.kind}"
        "length" => "{meters(row.length)}"
        else => if journeys.get(row.position) is some(journey) and field.to_int() is some(day) {
          <StepCell journey={journey} day={day}/>
        }
      }
    }
  </data_table.Table>
}

view StepCell(journey: Journey, day: Day) {
  live step = journey.step(day)

  <div class="step step-{@step.name}">
    {@step.label}
    if journey.strand_on(day) is some(strand) {
      " "
      <small>{ends_name(studio.plan, strand)}</small>
    }
  </div>
}
