// Follows one flower's stock lengths through the five days: into garlands, back to the store, and
// out once they're stale.
import ./flowers { bundle_for }
import ./materials { Flower, FreshDays }
import ./plan { Day, Id, Plan, Sag, day_count }

// A count of stock lengths for each day of delivery.
pub type Lengths = [Size; day_count]

const no_lengths: Lengths = [0; day_count]

// What makes a garland the same one from day to day. `rank` counts the identical ones that were
// strung before it. `needed` is how many lengths it takes, which follows from its ends and sag.
pub data Place { ends: (Id, Id), sag: Sag, needed: Size, rank: Size }

pub data Garland { strand: Id, lengths: Lengths = no_lengths, stays_up: Bool = false }

// One day's garlands of one flower, in the order that they were strung.
pub type Garlands = Map<Place, Garland>

// Where one flower's lengths are, once a day is hung. The last two count all the days so far.
pub data Inventory {
  garlands: Garlands = Map(),
  store: Lengths = no_lengths,
  thrown_out: Lengths = no_lengths,
  delivered: Lengths = no_lengths,
}

// How many lengths of one delivery are in these garlands.
pub fn hanging(garlands: Garlands, delivery: Day) -> Size {
  garlands.values().sum(garland => garland.lengths[delivery])
}

// The day of delivery is the first of the fresh days.
fn is_fresh(delivery: Day, day: Day, fresh_days: FreshDays) -> Bool { day - delivery < fresh_days }

fn are_fresh(lengths: Lengths, day: Day, fresh_days: FreshDays) -> Bool {
  for delivery, count in lengths {
    if count > 0 and not is_fresh(delivery, day, fresh_days) { return false }
  }

  true
}

// The garlands that a day's design calls for, with no lengths in them yet.
fn design(plan: Plan, flower: Flower, day: Day) -> Garlands {
  var garlands: Garlands = Map()

  // The plan has its strands in the order that they were strung. Their ids, which are reused,
  // don't.
  for id, strand in plan.strands {
    if strand.day != day or strand.material != :garland(flower) { continue }
    needed = bundle_for(plan, flower, plan.length(strand)).count
    var place = Place { ends: strand.ends(), sag: strand.sag, needed, rank: 0 }
    while garlands.has(place) { place.rank += 1 }
    garlands[place] = Garland { strand: id }
  }

  garlands
}

// Leaves up the garlands that can stay, and takes the others apart into the store.
fn Inventory.take_down(edit self, take wanted: Garlands, day: Day, fresh_days: FreshDays) {
  for place, before in @garlands {
    if are_fresh(before.lengths, day, fresh_days) and edit wanted.get(place) is some(garland) {
      garland.lengths = before.lengths
      garland.stays_up = true
    } else {
      for delivery, count in before.lengths { @store[delivery] += count }
    }
  }

  @garlands = wanted
}

fn Inventory.throw_out(edit self, day: Day, fresh_days: FreshDays) {
  for delivery in 0..day_count {
    if is_fresh(delivery, day, fresh_days) { continue }
    @thrown_out[delivery] += @store[delivery]
    @store[delivery] = 0
  }
}

// Takes the store's oldest lengths first, and has the rest delivered.
fn Inventory.fetch(edit self, needed: Size, day: Day) -> Lengths {
  var lengths = no_lengths, missing = needed
  for delivery in 0..day {
    count = min(missing, @store[delivery])
    lengths[delivery] = count
    @store[delivery] -= count
    missing -= count
  }

  lengths[day] = missing
  @delivered[day] += missing
  lengths
}

// Makes each garland that didn't stay up, in turn.
fn Inventory.make_garlands(edit self, turns: [Place], day: Day) {
  for place in turns {
    garland = @garlands.get(place) else panic("only a garland has a turn")
    if garland.stays_up { continue }
    @garlands[place] = Garland { strand: garland.strand, lengths: @fetch(place.needed, day) }
  }
}

// The garland whose run of days ends soonest is first, so that the fresher lengths go where they
// can stay. The sort is stable, so a tie goes to the one that was strung first.
fn turns_for(today: Garlands, later: [Garlands]) -> List<Place> {
  today.keys().sorted_by(place => later.find_where(it => not it.has(place)) else later.size)
}

// The inventory before each day's work, and then after the last day's.
pub fn inventories(plan: Plan, flower: Flower) -> List<Inventory> {
  fresh_days = plan.supplies.terms(flower).fresh_days
  designs = List.filled_by(day_count, day => design(plan, flower, day))
  var days: List<Inventory> = [Inventory {}]
  for day in 0..day_count {
    var inventory = days[day]
    inventory.take_down(designs[day], day, fresh_days)
    inventory.throw_out(day, fresh_days)
    inventory.make_garlands(turns_for(designs[day], designs[day + 1..]), day)
    days.push(inventory)
  }

  days
}
