// The flower order: what the florist delivers each day, on what terms, and how it was worked out.
import fields
import icons { Icon }
import extra/data_table
import widgets/toasts
import ../panels/inputs { CountField, MetersField }
import ../rules/flowers { OrderLine, order_lines }
import ../rules/materials {
  Flower, Terms, highest_price, longest_stock, most_allowance, most_fresh_days, shortest_stock,
}
import ../rules/plan { Day, Plan, day_count }
import ../scene/strands { Swatch }
import ../state/studio
import ../words { day_name, day_title, meters, origins, rupees }
import ./paging { one_page }

pub view FlowerOrder() {
  live lines = order_lines(studio.plan)
  live ordered = @lines.sum(line => line.sourcing.ordered)
  live reused = @lines.sum(line => line.sourcing.reused.sum())

  <article class="sheet">
    <header>
      <hgroup>
        <h2>"Flower order"</h2>
        <p class="totals">
          "{@ordered.with_noun("stock length", "stock lengths")} for {rupees(@lines.sum(line => line.cost))}. "
          "Reusing fresh flowers saves {@reused.with_noun("more length", "more lengths")}."
        </p>
      </hgroup>
      <button disabled={@ordered == 0} on.click={copy_order(order_message(studio.plan, @lines))}>
        <Icon name={icons.clipboard}/>"Copy for the florist"
      </button>
      <button on.click={Window.print()}><Icon name={icons.printer}/>"Print"</button>
    </header>
    <div class="day-cards">
      for day in 0..day_count { <Delivery day={day} lines={delivered(@lines, day)}/> }
    </div>
    <section>
      <h3>"The florist's terms"</h3>
      <p class="muted">
        "The day of delivery counts, so flowers that are fresh for 1 day are never reused."
      </p>
      <div class="day-cards">
        for flower in Flower.all { <TermsCard flower={flower}/> }
      </div>
    </section>
    <section>
      <h3>"How it adds up"</h3>
      <p class="muted">
        "Each strand, with its two allowances, is rounded up to whole stock lengths. "
        "A garland that stays up keeps its own, and the rest use the oldest fresh ones first."
      </p>
      <Workings lines={@lines}/>
    </section>
  </article>
}

fn delivered(lines: [OrderLine], day: Day) -> List<OrderLine> {
  lines.filter(line => line.day == day and line.sourcing.ordered > 0)
}

fn quantity(plan: Plan, line: OrderLine) -> Text {
  "{line.sourcing.ordered} × {meters(plan.supplies.terms(line.flower).stock_length)}"
}

fn use_by(line: OrderLine) -> Text {
  if line.last_fresh_day == line.day { return "this day only" }
  if line.last_fresh_day >= day_count - 1 { return "fresh to the end" }
  "fresh through day {line.last_fresh_day + 1}"
}

view Delivery(day: Day, lines: [OrderLine]) {
  <section class="card delivery">
    <h3><small>"Day {day + 1}"</small>" {day_name(studio.plan, day)}"</h3>
    <ul>
      for line in lines key line.flower {
        <li>
          <Swatch material={:garland(line.flower)}/>
          <div>
            <div>{line.flower.label}</div>
            <div><b>{quantity(studio.plan, line)}</b></div>
            <small>{use_by(line)}</small>
          </div>
        </li>
      }
    </ul>
    <p class="cost">
      if lines.is_empty() { "Nothing to deliver" } else { {rupees(lines.sum(line => line.cost))} }
    </p>
  </section>
}

view TermsCard(flower: Flower) {
  live terms = studio.plan.supplies.terms(flower)

  fn set(changed: Terms) {
    studio.change(plan => plan.supplies.flowers[flower] = changed)
  }

  <div class="card terms" role="group" aria-label={flower.label}>
    <strong><Swatch material={:garland(flower)}/>{flower.label}</strong>
    <MetersField
      label="Stock length"
      length={@terms.stock_length}
      least={shortest_stock}
      most={longest_stock}
      on.change={set(Terms { ..@terms, stock_length: value })}
    />
    <CountField
      label="Fresh for"
      unit="days"
      count={@terms.fresh_days}
      least={1}
      most={most_fresh_days}
      on.change={set(Terms { ..@terms, fresh_days: value })}
    />
    <CountField
      label="Price of each"
      unit="₹"
      count={@terms.price}
      least={0}
      most={highest_price}
      on.change={set(Terms { ..@terms, price: value })}
    />
    <MetersField
      label="Allowance to tie each end"
      length={@terms.allowance}
      least={0}
      most={most_allowance}
      on.change={set(Terms { ..@terms, allowance: value })}
    />
  </div>
}

data Row { day: Text, flower: Text, hung: Int, needed: Int, reused: Text, ordered: Int, cost: Int }
Row is fields.Fields

fn row_for(plan: Plan, line: OrderLine) -> Row {
  reused = origins(line.sourcing.reused)
  Row {
    day: day_title(plan, line.day),
    flower: line.flower.label,
    hung: line.hung_length,
    needed: line.needed,
    reused: if reused.is_empty() { "none" } else { reused.join(", ") },
    ordered: line.sourcing.ordered,
    cost: line.cost,
  }
}

view Workings(lines: List<OrderLine>) {
  var query = one_page
  live rows = lines.map(line => row_for(studio.plan, line))
  live columns = [
    data_table.column("day", "Day"),
    data_table.column("flower", "Flower"),
    data_table.column("hung", "Hung"),
    data_table.column("needed", "Stock lengths"),
    data_table.column("reused", "Reused", sortable: false),
    data_table.column("ordered", "To order"),
    data_table.column("cost", "Cost"),
  ]
  live table = data_table.table(
    @rows,
    row => "{row.day} {row.flower}",
    @columns,
    @query,
    on.query: @query = value,
  )

  <data_table.Table table={@table} label="Flowers by day" empty="No garlands are hung yet.">
    view cell(row, field) {
      match field {
        "hung" => "{meters(row.hung)}"
        "ordered" => <b>"{row.ordered}"</b>
        "cost" => "{rupees(row.cost)}"
        else => "{@table.cell_text(row, field)}"
      }
    }
  </data_table.Table>
}

fn order_message(plan: Plan, lines: [OrderLine]) -> Text {
  var message = ""
  for day in 0..day_count {
    if delivered(lines, day).is_empty() { continue }
    message.add("{day_title(plan, day)}\n")
    for line in delivered(lines, day) {
      message.add("- {line.flower.label}: {quantity(plan, line)}\n")
    }
  }

  message
}

action copy_order(message: Text) {
  skip if running

  if await Clipboard.write(message) {
    toasts.show("The order is copied.", kind: :success)
  } else {
    toasts.show("This browser wouldn't copy it.", kind: :error)
  }
}
