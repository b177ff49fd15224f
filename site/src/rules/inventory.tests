import ./fixtures { Sketch, day_1, day_2, day_3, day_4, day_5, hang, six_poles }
import ./materials { Allowance, Terms }
import ./plan { Strand }

// Each digit counts one day's delivery, so "35000" is 3 from the first day and 5 from the second.
fn digits(lengths: Lengths) -> Text { lengths.map(count => "{count}").join("") }

fn marigolds(plan: Plan, day: Day) -> Inventory { inventories(plan, :orange_marigold)[day + 1] }

fn hung(plan: Plan, day: Day) -> List<Text> {
  marigolds(plan, day).garlands.map((identity, it) => {
    verb = if it.stays_up { "stays" } else { "made" }
    "{identity.ends.0}-{identity.ends.1} {verb} {digits(it.lengths)}"
  })
}

test "a garland stays up while it's fresh, whichever way round it was strung" {
  var plan = six_poles()
  for day in [day_1, day_3, day_4, day_5] { hang(edit plan, 1, 2, 150, day: day) }
  hang(edit plan, 2, 1, 150, day: day_2)
  expect List.filled_by(5, day => hung(plan, day)[0])
    == ["1-2 made 80000", "1-2 stays 80000", "1-2 made 00800", "1-2 stays 00800", "1-2 made 00008"]
  last = marigolds(plan, day_5)
  expect digits(last.delivered) == "80808" and digits(last.thrown_out) == "80800"
}

test "the fresher lengths go to the garland that can stay" {
  var plan = six_poles()
  for (day, from) in [(day_1, 1), (day_2, 3), (day_2, 5), (day_3, 3)] {
    hang(edit plan, from, from + 1, 150, day: day)
  }

  expect hung(plan, day_2) == ["3-4 made 08000", "5-6 made 80000"]
  expect hung(plan, day_3) == ["3-4 stays 08000"]
  third = marigolds(plan, day_3)
  expect digits(third.delivered) == "88000" and digits(third.thrown_out) == "80000"
}

test "a run of days ends at its first gap" {
  var plan = six_poles()
  for (day, from) in [(day_1, 1), (day_2, 3), (day_2, 5), (day_3, 3), (day_4, 5), (day_5, 5)] {
    hang(edit plan, from, from + 1, 150, day: day)
  }

  expect hung(plan, day_2) == ["3-4 made 08000", "5-6 made 80000"]
}

test "on a tie, the one strung first chooses, though a later one reuses a lower id" {
  var plan = six_poles()
  removed = hang(edit plan, 1, 3, 50)
  hang(edit plan, 1, 2, 150)
  hang(edit plan, 5, 6, 150, day: day_2)
  plan.remove_strand(removed)
  expect hang(edit plan, 3, 4, 150, day: day_2) == removed
  expect hung(plan, day_2) == ["5-6 made 80000", "3-4 made 08000"]
}

test "a garland that's partly stale is remade with its own fresh lengths" {
  var plan = six_poles()
  hang(edit plan, 1, 3, 50)
  for day in [day_2, day_3] { hang(edit plan, 1, 2, 150, day: day) }
  expect hung(plan, day_2) == ["1-2 made 35000"] and hung(plan, day_3) == ["1-2 made 05300"]
  expect digits(marigolds(plan, day_3).thrown_out) == "30000"
}

test "identical garlands pair off first with first, though only the second is fresh" {
  var plan = six_poles()
  for day in [day_1, day_2, day_2, day_3] { hang(edit plan, 1, 2, 150, day: day) }
  expect hung(plan, day_2) == ["1-2 stays 80000", "1-2 made 08000"]
  expect hung(plan, day_3) == ["1-2 made 08000"]
}

test "a strand is as long either way round, so it takes as many lengths" (sketch: Sketch) {
  plan = sketch.plan()
  for _, it in plan.strands {
    expect plan.curve(it).length == plan.curve(Strand { ..it, from: it.to, to: it.from }).length
  }
}

// The model is a crew that handles each length by itself, and knows it by its day of delivery.
data Tied { id: Id, lengths: List<Int>, stays_up: Bool }

data Crew {
  up: List<Tied> = [],
  store: List<Int> = [],
  bin: List<Int> = [],
  bought: List<Int> = [],
}

fn twins(plan: Plan, of: Strand, day: Int) -> List<Id> {
  plan.strands.keys().filter(
    id => plan.strands.get(id) is some(it)
      and it.day == day
      and (it.material, it.sag) == (of.material, of.sag)
      and ((it.from, it.to) == (of.from, of.to) or (it.to, it.from) == (of.from, of.to))
  )
}

fn partner_tomorrow(plan: Plan, id: Id) -> Id? {
  strand = try plan.strands.get(id)
  twins(plan, strand, strand.day + 1).get(try twins(plan, strand, strand.day).find(id))
}

fn days_to_run(plan: Plan, id: Id) -> Int {
  if partner_tomorrow(plan, id) is some(next) { 1 + days_to_run(plan, next) } else { 0 }
}

fn Crew.work(edit self, plan: Plan, flower: Flower, terms: Terms, day: Int) {
  oldest_fresh = day - terms.fresh_days + 1
  for tied in replace(edit @up, []) {
    if partner_tomorrow(plan, tied.id) is some(id) and tied.lengths.all(it => it >= oldest_fresh) {
      @up.push(Tied { id, lengths: tied.lengths, stays_up: true })
    } else {
      @store += tied.lengths
    }
  }

  @bin += @store.filter(it => it < oldest_fresh)
  @store = @store.filter(it => it >= oldest_fresh).sorted()

  var waiting = List<(Int, Int, Id, Int)>()
  for id, it in plan.strands {
    if it.day == day and it.material == :garland(flower) and @up.all(tied => tied.id != id) {
      waiting.push((days_to_run(plan, id), waiting.size, id, plan.length(it)))
    }
  }

  for (_, _, id, length) in waiting.sorted() {
    var lengths = List<Int>()
    while lengths.size * terms.stock_length < terms.allowance + length + terms.allowance {
      if @store.is_empty() {
        @store.push(day)
        @bought.push(day)
      }

      lengths.push(@store.remove(0))
    }

    @up.push(Tied { id, lengths, stays_up: false })
  }
}

fn one_by_one(lengths: Lengths) -> List<Int> {
  [0, 1, 2, 3, 4].flat_map(day => List.filled(lengths[day], day))
}

// With three spans, two sags and two flowers, many garlands are identical or run for days.
type Far = Int where 2 <= it <= 4
type Life = Int where 1 <= it <= 5
data Swag { day: Day, far: Far, is_reversed: Bool, is_deep: Bool }
type Swags = List<Swag> where 8 <= it.size <= 30

test "every length is where a crew that handles them one by one would have it" (
  swags: Swags,
  life: Life,
  allowance: Allowance,
) {
  var plan = six_poles()
  plan.supplies.flowers[:rose] = Terms { stock_length: 150, fresh_days: life, price: 1, allowance }
  for at, it in swags {
    (from, to) = if it.is_reversed { (Id(it.far), Id(1)) } else { (Id(1), Id(it.far)) }
    flower: Flower = if at % 5 == 4 { :mango_leaf } else { :rose }
    hang(
      edit plan,
      from,
      to,
      if it.is_deep { 150 } else { 50 },
      day: it.day,
      material: :garland(flower),
    )
    if at == 6 { plan.remove_strand(2) }
  }

  for flower in [Flower.rose, :mango_leaf] {
    var crew = Crew {}
    for day, it in inventories(plan, flower)[1..] {
      crew.work(plan, flower, plan.supplies.terms(flower), day)
      up = it.garlands.map((_, garland) => Tied {
        id: garland.strand,
        lengths: one_by_one(garland.lengths),
        stays_up: garland.stays_up,
      })

      expect up.sorted_by(tied => tied.id) == crew.up.sorted_by(tied => tied.id)
      expect [it.store, it.thrown_out, it.delivered].map(one_by_one)
        == [crew.store, crew.bin, crew.bought]
    }
  }
}
