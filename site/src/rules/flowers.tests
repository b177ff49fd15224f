import ./fixtures { add_pole, day_1, day_2, day_3, empty_plan, fairy_lights, hang, six_poles }
import ./materials { Allowance, Rupees, StockLength, Terms }
import ./plan { Sag }

// Each garland takes one length, and none stays up, since each day has a sag of its own.
fn schedule(needs: [Size], fresh_days: FreshDays) -> List<Sourcing> {
  var plan = six_poles()
  plan.supplies.flowers[:orange_marigold] = Terms { stock_length: 2000, fresh_days, price: 1 }
  for day, needed in needs {
    for _ in 0..needed { hang(edit plan, 1, 2, 50 + day, day: day) }
  }

  sourcing(plan, :orange_marigold)[..needs.size]
}

fn orders(needs: [Size], fresh_days: FreshDays) -> List<Size> {
  schedule(needs, fresh_days).map(day => day.ordered)
}

test "flowers that are fresh for one day are never reused" {
  expect orders([10, 10, 4], 1) == [10, 10, 4]
}

test "flowers that are fresh for two days last through the day after their delivery" {
  expect orders([10, 10, 10, 10, 10], 2) == [10, 0, 10, 0, 10]
}

test "flowers age while they're in store, and reusing them doesn't make them younger" {
  expect orders([10, 0, 10], 2) == [10, 0, 10]
  expect orders([10, 14, 14], 2) == [10, 4, 10]
}

test "the oldest flowers are reused first" {
  expect schedule([5, 8, 6], 3)[2] == Sourcing { ordered: 0, reused: [5, 1] }
}

test "a garland that stays up is what's reused, though older lengths lie in store" {
  var plan = six_poles()
  plan.supplies.flowers[:orange_marigold] = Terms { stock_length: 150, fresh_days: 3, price: 60 }
  for (day, from) in [(day_1, 1), (day_2, 1), (day_2, 3), (day_3, 3)] {
    hang(edit plan, from, from + 1, 150, day: day)
  }

  expect sourcing(plan, :orange_marigold)[2] == Sourcing { ordered: 0, reused: [0, 8] }
}

type Few = Int where 0 <= it <= 9

test "the orders are those of a crew that dates every garland" (needs: [Few; 5], life: FreshDays) {
  var days_left = List<Int>(), bought = List<Size>()
  for needed in needs {
    bought.push(max(0, needed - days_left.size))
    while days_left.size < needed { days_left.push(life) }
    days_left = days_left.map(days => days - 1).filter(days => days > 0)
  }

  expect orders(needs.map(needed => Size(needed)), life) == bought
}

test "each strand is rounded up by itself, and each flower is ordered apart" {
  var plan = empty_plan()
  for x in [0, 1000] { _ = add_pole(edit plan, x, 0, 600) }

  // Each of these is 10.58 m long, which takes 8 lengths of 1.5 m. Two together would take 15.
  for day in [day_1, day_1, day_2, day_3] { hang(edit plan, 1, 2, 150, day: day) }
  hang(edit plan, 1, 2, 100, day: day_2, material: :garland(:rose))
  hang(edit plan, 1, 2, 100, day: day_2, material: fairy_lights)

  lines = order_lines(plan)
  expect lines.map(
    it => (it.day, it.flower, it.hung_length, it.needed, it.sourcing.ordered, it.cost)
  )
    == [
      (day_1, :orange_marigold, 2116, 16, 16, 960),
      (day_2, :orange_marigold, 1058, 8, 0, 0),
      (day_2, :rose, 1027, 11, 11, 1980),
      (day_3, :orange_marigold, 1058, 8, 8, 480),
    ]
}

type Life = Int where 1 <= it <= 6
data Offer { stock_length: StockLength, life: Life, price: Rupees, allowance: Allowance }
data Swag { day: Day, flower: Flower, sag: Sag }
type Swags = List<Swag> where it.size <= 30

// Each flower has terms of its own, and its garlands hang between two poles that are 4 m apart.
fn wedding(offers: [Offer; 5], swags: [Swag]) -> Plan {
  var plan = empty_plan()
  for x in [0, 400] { _ = add_pole(edit plan, x, 0, 800) }
  for at, offer in offers {
    plan.supplies.flowers[Flower.all[at]] = Terms {
      stock_length: offer.stock_length,
      fresh_days: offer.life,
      price: offer.price,
      allowance: offer.allowance,
    }
  }

  for swag in swags {
    hang(edit plan, 1, 2, swag.sag, day: swag.day, material: :garland(swag.flower))
  }

  plan
}

test "the whole order is that of a crew that lays out every length" (
  offers: [Offer; 5],
  swags: Swags,
) {
  plan = wedding(offers, swags)
  var expected = List<(Int, Flower, Int, Int, Int)>()
  var days_left = List.filled(5, List<Int>())
  for day in 0..5 {
    for at, offer in offers {
      var needed = 0, bought = 0
      for _, strand in plan.strands {
        if strand.day != day or strand.material != :garland(Flower.all[at]) { continue }
        var laid = -2 * offer.allowance
        while F64(laid) < plan.curve(strand).length {
          laid += offer.stock_length
          needed += 1
        }
      }

      while days_left[at].size < needed {
        days_left[at].push(offer.life)
        bought += 1
      }

      days_left[at] = days_left[at].map(days => days - 1).filter(days => days > 0)
      if needed > 0 {
        expected.push((day, Flower.all[at], needed, bought, bought * offer.price))
      }
    }
  }

  expect order_lines(plan)
      .map(it => (Int(it.day), it.flower, Int(it.needed), Int(it.sourcing.ordered), it.cost))
    == expected
}
