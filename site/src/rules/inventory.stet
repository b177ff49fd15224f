// Follows one flower's stock lengths through the five days: into garlands, back to the store, and
// out once they're stale.
import ./bundles { bundle_for, lengths_needed }
import ./materials { Flower, FreshDays }
import ./plan { Day, Id, Plan, Sag, day_count }

// A count of stock lengths for each day of delivery.
pub type Lengths = [Size; day_count]

const no_lengths: Lengths = [0; day_count]

// What makes a garland the same one from day to day. `rank` counts the identical ones that were
// strung before it. `needed` is how many lengths it takes, which follows from its ends and sag.
pub data Identity { ends: (Id, Id), sag: Sag, needed: Size, rank: Size }

pub data Garland { strand: Id, lengths: Lengths = no_lengths, stays_up: Bool = false }

// One day's garlands of one flower, in the order that they were strung.
pub type Garlands = Map<Identity, Garland>

// Where one flower's lengths are, once a day is hung. The last two count all the days so far.
pub data Inventory {
  garlands: Garlands = Map(),
  store: Lengths = no_lengths,
  thrown_out: Lengths = no_lengths,
  delivered: Lengths = no_lengths,
}

pub spec fn held(garlands: Garlands, delivery: Day) -> Int {
  claim result >= 0
  claim (result == 0) == every _, garland in garlands { garland.lengths[delivery] == 0 }

  garlands.values().sum(garland => garland.lengths[delivery])
}

// Every length delivered so far is in exactly one place.
pub spec fn Inventory.adds_up(self) -> Bool {
  every delivery in 0..day_count {
    @delivered[delivery] == held(@garlands, delivery) + @store[delivery] + @thrown_out[delivery]
  }
}

spec fn has_none_stale(lengths: Lengths, day: Int, fresh_days: Int) -> Bool {
  every delivery in 0..day_count { lengths[delivery] == 0 or day - delivery + 1 <= fresh_days }
}

// No stale length hangs or is kept, no fresh one is thrown out, and none comes before its day.
pub spec fn Inventory.is_up_to_date(self, day: Int, fresh_days: Int) -> Bool {
  has_none_stale(@store, day, fresh_days)
    and (every _, garland in @garlands { has_none_stale(garland.lengths, day, fresh_days) })
    and every delivery in 0..day_count {
      is_stale = day - delivery + 1 > fresh_days
      @thrown_out[delivery] == (if is_stale { @delivered[delivery] } else { 0 })
        and (delivery <= day or @delivered[delivery] == 0)
    }
}

// A garland stays up exactly when it hung there before and is all fresh, and it keeps its lengths.
pub spec fn keeps_what_can_stay(
  before: Garlands,
  after: Garlands,
  day: Int,
  fresh_days: Int,
) -> Bool {
  every identity, garland in after {
    if before.get(identity) is some(was) and has_none_stale(was.lengths, day, fresh_days) {
      garland.stays_up and garland.lengths == was.lengths
    } else {
      not garland.stays_up
    }
  }
}

pub spec fn are_whole(garlands: Garlands) -> Bool {
  every identity, garland in garlands { garland.lengths.sum() == identity.needed }
}

pub proof fn whole_garlands_add_up(garlands: Garlands) {
  require are_whole(garlands)
  claim garlands.keys().sum(identity => identity.needed)
    == held(garlands, 0)
      + held(garlands, 1)
      + held(garlands, 2)
      + held(garlands, 3)
      + held(garlands, 4)

  add_up_by_delivery(garlands.keys(), garlands.values())
}

proof fn add_up_by_delivery(identities: [Identity], garlands: [Garland]) {
  require identities.size == garlands.size
  require every at, garland in garlands { garland.lengths.sum() == identities[at].needed }
  claim identities.sum(identity => identity.needed)
    == garlands.sum(it => it.lengths[0])
      + garlands.sum(it => it.lengths[1])
      + garlands.sum(it => it.lengths[2])
      + garlands.sum(it => it.lengths[3])
      + garlands.sum(it => it.lengths[4])

  if identities.size > 0 { add_up_by_delivery(identities[1..], garlands[1..]) }
}

spec fn leaves_none_older(lengths: Lengths, store: Lengths) -> Bool {
  every later in 0..day_count {
    every older in 0..later { lengths[later] == 0 or store[older] == 0 }
  }
}

// Each garland has all of its lengths. Those that were made took the oldest, and nothing was
// ordered while any lay in store.
pub spec fn Inventory.is_made_up(self, day: Day) -> Bool {
  are_whole(@garlands)
    and (every _, it in @garlands { it.stays_up or leaves_none_older(it.lengths, @store) })
    and @store[day] == 0
    and every older in 0..day { @delivered[day] == 0 or @store[older] == 0 }
}

pub spec fn is_identity_of(
  identity: Identity,
  id: Id,
  plan: Plan,
  flower: Flower,
  day: Int,
) -> Bool {
  plan.strands.get(id) is some(strand)
    and strand.day == day
    and strand.material == :garland(flower)
    and (identity.ends, identity.sag) == (strand.ends(), strand.sag)
    and identity.needed == bundle_for(plan, flower, plan.length(strand)).count
}

// These are all of the day's strands of the flower, once each, and no others.
pub spec fn is_design(garlands: Garlands, plan: Plan, flower: Flower, day: Int) -> Bool {
  (every identity, garland in garlands {
    is_identity_of(identity, garland.strand, plan, flower, day)
  })
    and (every id, strand in plan.strands {
      if strand.day == day and strand.material == :garland(flower) {
        any _, garland in garlands { garland.strand == id }
      }
    })
    and share_no_strand(garlands)
}

spec fn share_no_strand(garlands: Garlands) -> Bool {
  every identity, garland in garlands {
    every another, other in garlands { identity == another or garland.strand != other.strand }
  }
}

spec fn have_same_strands(one: Garlands, other: Garlands) -> Bool {
  one.keys() == other.keys()
    and every identity: Identity { one.get(identity)?.strand == other.get(identity)?.strand }
}

proof fn same_design(one: Garlands, other: Garlands, plan: Plan, flower: Flower, day: Int) {
  require have_same_strands(one, other) and is_design(other, plan, flower, day)
  claim is_design(one, plan, flower, day)
}

spec fn are_whole_or_empty(garlands: Garlands) -> Bool {
  every identity, garland in garlands {
    if garland.stays_up {
      garland.lengths.sum() == identity.needed
    } else {
      garland.lengths == no_lengths
    }
  }
}

// How many lengths of one delivery are in these garlands.
pub fn count_held(garlands: Garlands, delivery: Day) -> Size {
  claim result == held(garlands, delivery)

  garlands.values().sum(garland => garland.lengths[delivery])
}

// The day of delivery is the first of the fresh days.
fn is_fresh(delivery: Day, day: Day, fresh_days: FreshDays) -> Bool { day - delivery < fresh_days }

fn are_fresh(lengths: Lengths, day: Day, fresh_days: FreshDays) -> Bool {
  claim result == has_none_stale(lengths, day, fresh_days)

  for delivery, count in lengths {
    if count > 0 and not is_fresh(delivery, day, fresh_days) { return false }
  }

  true
}

fn joined(one: Lengths, other: Lengths) -> Lengths {
  claim every delivery in 0..day_count { result[delivery] == one[delivery] + other[delivery] }

  var both = one
  for delivery, count in other { both[delivery] += count }
  both
}

// The garlands that a day's design calls for, with no lengths in them yet.
fn design(plan: Plan, flower: Flower, day: Day) -> Garlands {
  claim is_design(result, plan, flower, day)
  claim every _, garland in result { not garland.stays_up and garland.lengths == no_lengths }
  claim if lengths_needed(plan, flower, day) returns total {
    result.keys().sum(identity => identity.needed) == total
  }

  var garlands: Garlands = Map()

  // The Map's order is that of stringing. The ids don't give it, since they're reused.
  for id, strand in plan.strands {
    invariant every identity, it in garlands {
      is_identity_of(identity, it.strand, plan, flower, day) and not _rest.has(it.strand)
    }

    invariant every done, it in plan.strands {
      if not _rest.has(done) and it.day == day and it.material == :garland(flower) {
        any _, garland in garlands { garland.strand == done }
      }
    }

    invariant share_no_strand(garlands)
    invariant garlands.keys().sum(identity => identity.needed)
      == plan.strands.values()[..plan.strands.size - _rest.size()]
        .filter(it => it.day == day and it.material == :garland(flower))
        .sum(it => bundle_for(plan, flower, plan.length(it)).count)

    if strand.day != day or strand.material != :garland(flower) { continue }
    needed = bundle_for(plan, flower, plan.length(strand)).count
    var identity = Identity { ends: strand.ends(), sag: strand.sag, needed, rank: 0 }
    while garlands.has(identity) { identity.rank += 1 }
    garlands[identity] = Garland { strand: id }
  }

  garlands
}

// Leaves up the garlands that can stay, and takes the others apart into the store.
fn Inventory.take_down(edit self, take wanted: Garlands, day: Day, fresh_days: FreshDays) {
  proved require @adds_up() and are_whole(@garlands)
  proved require every _, it in wanted { not it.stays_up and it.lengths == no_lengths }
  claim @adds_up() and @delivered == old @delivered and @thrown_out == old @thrown_out
  claim have_same_strands(@garlands, old wanted) and are_whole_or_empty(@garlands)
  claim keeps_what_can_stay(old @garlands, @garlands, day, fresh_days)

  for identity, before in @garlands {
    invariant every delivery in 0..day_count {
      @delivered[delivery]
        == _rest.entry_list().sum(it => it.value.lengths[delivery])
          + held(wanted, delivery)
          + @store[delivery]
          + @thrown_out[delivery]
    }

    invariant every at, it in wanted {
      if not _rest.has(at)
          and @garlands.get(at) is some(was)
          and has_none_stale(was.lengths, day, fresh_days) {
        it.stays_up and it.lengths == was.lengths
      } else {
        not it.stays_up and it.lengths == no_lengths
      }
    }

    if are_fresh(before.lengths, day, fresh_days) and edit wanted.get(identity) is some(garland) {
      garland.lengths = before.lengths
      garland.stays_up = true
    } else {
      @store = joined(@store, before.lengths)
    }
  }

  @garlands = wanted
}

fn Inventory.throw_out(edit self, day: Day, fresh_days: FreshDays) {
  claim identical(@garlands, old @garlands) and @delivered == old @delivered
  claim every delivery in 0..day_count {
    @store[delivery] == (if is_fresh(delivery, day, fresh_days) { old @store[delivery] } else { 0 })
      and @store[delivery] + @thrown_out[delivery]
        == old @store[delivery] + old @thrown_out[delivery]
  }

  for delivery in 0..day_count {
    if is_fresh(delivery, day, fresh_days) { continue }
    @thrown_out[delivery] += @store[delivery]
    @store[delivery] = 0
  }
}

// Takes the store's oldest lengths first, and has the rest delivered.
fn Inventory.fetch(edit self, needed: Size, day: Day) -> Lengths {
  claim result.sum() == needed and leaves_none_older(result, @store)
  claim identical(@garlands, old @garlands) and @thrown_out == old @thrown_out
  claim every delivery in 0..day_count {
    ordered = if delivery == day { result[delivery] } else { 0 }
    @delivered[delivery] == old @delivered[delivery] + ordered
      and @store[delivery] + result[delivery] == old @store[delivery] + ordered
  }

  var lengths = no_lengths, missing = needed
  for delivery in 0..day {
    count = min(missing, @store[delivery])
    lengths[delivery] = count
    @store[delivery] -= count
    missing -= count
  }

  lengths[day] = missing
  @delivered[day] += missing
  lengths
}

// Makes each garland that didn't stay up, in turn.
fn Inventory.make_garlands(edit self, turns: [Identity], day: Day) {
  proved require @adds_up() and @delivered[day] == 0 and are_whole_or_empty(@garlands)
  proved require is_permutation(turns, @garlands.keys())
  claim @adds_up() and @is_made_up(day) and @thrown_out == old @thrown_out
  claim have_same_strands(@garlands, old @garlands)
  claim every identity, garland in @garlands {
    (old @garlands).get(identity) is some(was)
      and garland.stays_up == was.stays_up
      and (not was.stays_up or garland == was)
  }

  claim every other in 0..day_count { other == day or @delivered[other] == old @delivered[other] }

  prove every identity, _ in @garlands { turns.has(identity) }
  for turn, identity in turns {
    invariant @adds_up() and @thrown_out == old @thrown_out and @store[day] == 0
    invariant every older in 0..day { @delivered[day] == 0 or @store[older] == 0 }
    invariant every at, it in @garlands {
      (it.stays_up or leaves_none_older(it.lengths, @store))
        and if it.stays_up or not turns[turn..].has(at) {
          it.lengths.sum() == at.needed
        } else {
          it.lengths == no_lengths
        }
    }

    garland = @garlands.get(identity) else panic("only a garland has a turn")
    if garland.stays_up { continue }
    @garlands[identity] = Garland { strand: garland.strand, lengths: @fetch(identity.needed, day) }
  }
}

// The garland whose run of days ends soonest is first, so that the fresher lengths go where they
// can stay. The sort is stable, so a tie goes to the one that was strung first.
fn turns_for(today: Garlands, later: [Garlands]) -> List<Identity> {
  today.keys().sorted_by(identity => later.find_where(it => not it.has(identity)) else later.size)
}

pub spec fn Inventory.follows(self, before: Inventory, day: Day, fresh_days: Int) -> Bool {
  keeps_what_can_stay(before.garlands, @garlands, day, fresh_days)
    and @is_made_up(day)
    and every other in 0..day_count { other == day or @delivered[other] == before.delivered[other] }
}

fn Inventory.changed_over(
  self,
  wanted: Garlands,
  later: [Garlands],
  day: Day,
  fresh_days: FreshDays,
) -> Inventory {
  proved require @adds_up() and @is_up_to_date(day - 1, fresh_days) and are_whole(@garlands)
  proved require every _, it in wanted { not it.stays_up and it.lengths == no_lengths }
  claim result.adds_up() and result.is_up_to_date(day, fresh_days)
  claim result.follows(self, day, fresh_days) and have_same_strands(result.garlands, wanted)

  var next = self
  next.take_down(wanted, day, fresh_days)
  next.throw_out(day, fresh_days)
  prove every it in 0..day_count { day - it < fresh_days or held(next.garlands, it) == 0 }
  next.make_garlands(turns_for(wanted, later), day)
  next
}

// The inventory before each day's work, and then after the last day's.
pub fn inventories(plan: Plan, flower: Flower) -> List<Inventory> {
  spec life = plan.supplies.terms(flower).fresh_days
  claim result.size == day_count + 1
  claim every at, it in result {
    it.adds_up() and it.is_up_to_date(at - 1, life) and is_design(it.garlands, plan, flower, at - 1)
  }

  claim every day in 0..day_count {
    result[day + 1].follows(result[day], day, life)
      and if lengths_needed(plan, flower, day) returns total {
        result[day + 1].garlands.keys().sum(identity => identity.needed) == total
      }
  }

  fresh_days = plan.supplies.terms(flower).fresh_days
  designs = List.filled_by(day_count, day => design(plan, flower, day))
  var days: List<Inventory> = [Inventory {}]
  for day in 0..day_count {
    invariant days.size == day + 1
    invariant every at, it in days { is_design(it.garlands, plan, flower, at - 1) }

    next = days[day].changed_over(designs[day], designs[day + 1..], day, fresh_days)
    proof same_design(next.garlands, designs[day], plan, flower, day)
    days.push(next)
  }

  days
}
