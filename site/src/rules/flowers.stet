// Works out how many stock lengths of each flower to order for each day.
//
// A strand is tied together from whole stock lengths, which can be taken apart and used again on a
// later day while they're fresh.
import ./bundles { hung_length, lengths_needed }
import ./inventory { Inventory, count_held, held, inventories, whole_garlands_add_up }
import ./materials { Flower, FreshDays }
import ./plan { Day, Plan, day_count }

// Where one day's stock lengths come from. `reused` has a count for each earlier day's delivery.
pub data Sourcing { ordered: Size, reused: List<Size> }

spec fn is_sound(today: Sourcing, needed: Int, earlier: [Sourcing], fresh_days: FreshDays) -> Bool {
  // The day gets exactly what it needs.
  today.ordered + today.reused.sum() == needed
    and today.reused.size == earlier.size
    and every delivered, count in today.reused {
      // No more is reused than was delivered, and none of it is stale.
      days_in_use = earlier.size - delivered + 1
      count <= earlier[delivered].ordered
        and (count == 0 or days_in_use <= fresh_days)
        // Nothing is ordered while fresh flowers lie unused.
        and (today.ordered == 0 or days_in_use > fresh_days or count == earlier[delivered].ordered)
    }
}

// One flower's sourcing for each day of the wedding.
pub fn sourcing(plan: Plan, flower: Flower) -> List<Sourcing> {
  spec terms = plan.supplies.terms(flower)
  claim result.size == day_count
  claim every day, today in result {
    if lengths_needed(plan, flower, day) returns needed {
      is_sound(today, needed, result[..day], terms.fresh_days)
    }
  }

  // The order is what the garlands are made of.
  claim every day, today in result {
    hung = inventories(plan, flower)[day + 1]
    today.ordered == hung.delivered[day]
      and every delivery, count in today.reused { count == held(hung.garlands, delivery) }
  }

  // The decorator never runs out with a strand half hung.
  claim every day, today in result {
    if lengths_needed(plan, flower, day) returns _ {
      (today.ordered + today.reused.sum()) * terms.stock_length >= hung_length(plan, flower, day)
    }
  }

  days = inventories(plan, flower)
  var sources = List<Sourcing>()
  for day in 0..day_count {
    invariant every earlier, it in sources { it.ordered == days[day].delivered[earlier] }

    sources.push(source(days[day + 1], day))
  }

  sources
}

// What's reused is whatever the day's garlands hold from earlier days.
fn source(inventory: Inventory, day: Day) -> Sourcing {
  proved require inventory.adds_up()
    and inventory.is_made_up(day)
    and inventory.thrown_out[day] == 0
  proved require every later in day + 1..day_count { inventory.delivered[later] == 0 }
  claim result.ordered == inventory.delivered[day] and result.reused.size == day
  claim every delivery, count in result.reused { count == held(inventory.garlands, delivery) }
  claim result.ordered + result.reused.sum()
    == inventory.garlands.keys().sum(identity => identity.needed)

  proof whole_garlands_add_up(inventory.garlands)
  Sourcing {
    ordered: inventory.delivered[day],
    reused: List.filled_by(day, delivery => count_held(inventory.garlands, delivery)),
  }
}

// What the florist and the crew need to know about one flower on one day.
pub data OrderLine {
  day: Day,
  flower: Flower,
  hung_length: Int,
  needed: Size,
  sourcing: Sourcing,
  cost: Int,
  // The last day for what's ordered on this one, which may be after the wedding.
  last_fresh_day: Int,
}

spec fn OrderLine.keeps_the_terms(self, plan: Plan) -> Bool {
  terms = plan.supplies.terms(@flower)
  @cost == @sourcing.ordered * terms.price and @last_fresh_day - @day + 1 == terms.fresh_days
}

// There's a line for each flower that's hung on each day, in order of day.
pub fn order_lines(plan: Plan) -> List<OrderLine> {
  claim every line in result { line.keeps_the_terms(plan) }

  // Nothing is made up, and nothing that's needed is left off the order.
  claim every line in result {
    any flower in Flower.all { lines_for(plan, flower).has(line) }
  }

  claim every flower: Flower {
    every line in lines_for(plan, flower) { line.needed == 0 or result.has(line) }
  }

  lines = Flower.all.flat_map(flower => lines_for(plan, flower))
  prove every flower: Flower {
    every line in lines_for(plan, flower) { lines.has(line) }
  }

  lines.filter(line => line.needed > 0).sorted_by(line => line.day)
}

fn lines_for(plan: Plan, flower: Flower) -> List<OrderLine> {
  claim result.size == day_count
  claim every day, line in result {
    line.day == day
      and line.flower == flower
      and line.keeps_the_terms(plan)
      and line.sourcing == sourcing(plan, flower)[day]
      and line.needed == lengths_needed(plan, flower, day)
      and line.hung_length == hung_length(plan, flower, day)
  }

  var lines = List<OrderLine>()
  for day, today in sourcing(plan, flower) {
    lines.push(OrderLine {
      day,
      flower,
      hung_length: hung_length(plan, flower, day),
      needed: lengths_needed(plan, flower, day),
      sourcing: today,
      cost: today.ordered * plan.supplies.terms(flower).price,
      last_fresh_day: day + plan.supplies.terms(flower).fresh_days - 1,
    })
  }

  lines
}
