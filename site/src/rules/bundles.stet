// Counts the whole stock lengths that garlands are tied together from.
import ./materials { Flower, StockLength, Terms, whole_lengths }
import ./plan { Plan, Strand }

// The stock lengths that one garland is tied together from.
pub data Bundle { count: Size, stock_length: StockLength }

pub fn bundle_for(plan: Plan, flower: Flower, length: Size) -> Bundle {
  // They're this flower's own, they reach with both ends tied, and one fewer wouldn't.
  spec reach = length + 2 * plan.supplies.terms(flower).allowance
  claim result.stock_length == plan.supplies.terms(flower).stock_length
  claim (result.count - 1) * result.stock_length < reach <= result.count * result.stock_length

  Terms { stock_length, allowance, .. } = plan.supplies.terms(flower)
  Bundle { count: whole_lengths(length + 2 * allowance, stock_length), stock_length }
}

fn garlands(plan: Plan, flower: Flower, day: Int) -> List<Strand> {
  // The claims below rely on this to count every garland of the day, and nothing else.
  claim every strand: Strand {
    is_wanted = strand.day == day and strand.material == :garland(flower)
    result.count(it => it == strand)
      == if is_wanted { plan.strands.values().count(it => it == strand) } else { 0 }
  }

  plan.strands.values().filter(it => it.day == day and it.material == :garland(flower))
}

// The length of all of a day's strands of one flower, in centimeters.
pub fn hung_length(plan: Plan, flower: Flower, day: Int) -> Int {
  garlands(plan, flower, day).sum(strand => plan.length(strand))
}

// Each strand is rounded up by itself, so that no stock length has to be cut and shared.
pub fn lengths_needed(plan: Plan, flower: Flower, day: Int) -> Size {
  spec terms = plan.supplies.terms(flower)
  claim result
    == garlands(plan, flower, day).sum(it => bundle_for(plan, flower, plan.length(it)).count)
  claim result * terms.stock_length >= hung_length(plan, flower, day)

  strands = garlands(plan, flower, day)
  var count: Size = 0
  for at, strand in strands {
    invariant count == strands[..at].sum(it => bundle_for(plan, flower, plan.length(it)).count)
    invariant count * terms.stock_length >= strands[..at].sum(it => plan.length(it))

    count += bundle_for(plan, flower, plan.length(strand)).count
  }

  count
}
