// The crew sheet's "What to hang": a row for each strand, with its figures and what to use for it.
import fields
import extra/data_table
import ../../panels/phrase { Phrase }
import ../../rules/bundles { bundle_for }
import ../../rules/changeover { Changeover }
import ../../rules/hanging { Hung }
import ../../rules/journey { Journey }
import ../../rules/lights { string_for, string_name }
import ../../rules/plan { Plan }
import ../../rules/tying { Spares, garland_spares, light_spares }
import ../../state/studio
import ../../words { bundle_text, ends_name, meters, origins, spare_text, work_label }
import ../paging { one_page }
import ./garland_names { name_in_the_table }

data StrandRow {
  id: Int,
  name: Text,
  material: Text,
  sag: Int,
  lowest: Int,
  length: Int,
  // These two have a line of their cell for each item.
  spares: List<Text>,
  use: List<Text>,
}

StrandRow is fields.Fields

fn row_for(plan: Plan, hung: Hung, name: Text, spares: Spares, use: List<Text>) -> StrandRow {
  StrandRow {
    id: hung.id,
    name,
    material: hung.strand.material.label(),
    sag: hung.strand.sag,
    lowest: hung.lowest_height(),
    length: hung.length,
    spares: spares.map(spare => spare_text(plan, spare)),
    use,
  }
}

fn garland_row(plan: Plan, hung: Hung, change: Changeover) -> StrandRow {
  (identity, garland) = change.garland_for(hung.id)
  name = name_in_the_table(plan, change.after.garlands, identity)
  bundle = bundle_for(plan, change.flower, hung.length)
  var use: List<Text> = ["{bundle_text(bundle)}, {work_label(garland).lower_ascii()}"]
  use += origins(garland.lengths)
  row_for(plan, hung, name, garland_spares(plan, change.flower, hung.strand), use)
}

fn lights_row(plan: Plan, hung: Hung, position: Size, journey: Journey) -> StrandRow {
  (name, day) = (ends_name(plan, hung.strand), hung.strand.day)
  which = "{string_name(position)}, {meters(journey.string.length)},"
  work = journey.step(day).label.lower_ascii()
  row_for(plan, hung, name, light_spares(plan, journey.string, day), [which, work])
}

pub view StrandTable(changeovers: [Changeover]) {
  var query = one_page
  live rows = studio.today.strands.map(hung => match hung.strand.material {
    :garland(flower) => {
      change = changeovers.first_where(it => it.flower == flower) else panic("each flower has one")
      garland_row(studio.plan, hung, change)
    }
    :lights(_) => {
      position = string_for(studio.strings, studio.day, hung.id)
      lights_row(studio.plan, hung, position, studio.journeys[position])
    }
  })

  live columns = [
    data_table.column("name", "Strand"),
    data_table.column("material", "Material"),
    data_table.column("sag", "Sag"),
    data_table.column("lowest", "Lowest point"),
    data_table.column("length", "Length"),
    data_table.column("spares", "Spare", has_data: false),
    data_table.column("use", "Use", has_data: false),
  ]
  live table =
    data_table.table(@rows, row => "{row.id}", @columns, @query, on.query: @query = value)

  <section class="hanging">
    <h3>"What to hang"</h3>
    <p class="muted">
      <b>"Go by the sag."</b>
      " The spare is what's supplied less the strand's length. Start by winding that much on each "
      "anchor, counting the knot, and then take up more until the sag is right. With just the "
      "spares wound, a taut strand can hang lower than was checked."
    </p>
    <data_table.Table
      table={@table}
      label="Strands"
      class="strands"
      empty="Nothing is hung on this day."
    >
      view cell(row, field) {
        match field {
          "name" => <b><Phrase text={row.name}/></b>
          "sag" => "{meters(row.sag)}"
          "lowest" => "{meters(row.lowest)}"
          "length" => "{meters(row.length)}"
          "spares" => <Lines lines={row.spares}/>
          "use" => <Lines lines={row.use}/>
          else => "{@table.cell_text(row, field)}"
        }
      }
    </data_table.Table>
  </section>
}

view Lines(lines: [Text]) {
  <div class="lines">
    for line in lines { <div>{line}</div> }
  </div>
}
