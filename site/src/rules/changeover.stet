// What the crew does with one flower before a day's ceremony.
import ./inventory { Garland, Identity, Inventory, held, inventories, is_design, is_identity_of }
import ./materials { Flower }
import ./plan { Day, Id, Plan, day_count }

// The flower's lengths as the crew finds them, and as it leaves them.
pub data Changeover { key flower: Flower, before: Inventory, after: Inventory }

spec fn Changeover.is_for(self, plan: Plan, day: Day) -> Bool {
  fresh_days = plan.supplies.terms(@flower).fresh_days
  is_design(@before.garlands, plan, @flower, day - 1)
    and is_design(@after.garlands, plan, @flower, day)
    and @before.adds_up()
    and @after.adds_up()
    and @before.is_up_to_date(day - 1, fresh_days)
    and @after.is_up_to_date(day, fresh_days)
    and @after.follows(@before, day, fresh_days)
}

pub fn changeover_for(plan: Plan, flower: Flower, day: Day) -> Changeover {
  claim result.flower == flower and result.is_for(plan, day)

  days = inventories(plan, flower)
  Changeover { flower, before: days[day], after: days[day + 1] }
}

pub fn Changeover.garland_for(self, strand: Id) -> (Identity, Garland) {
  claim @after.garlands.get(result.0) == result.1 and result.1.strand == strand

  for identity, garland in @after.garlands {
    if garland.strand == strand { return (identity, garland) }
  }

  panic("every strand of the day's flower has a garland")
}

// What becomes of a garland of the day before. One that's remade is in the day's design, but stale.
pub type Fate = left_up | taken_down | remade

fn Changeover.fate(self, identity: Identity) -> Fate {
  garland = @after.garlands.get(identity) else return :taken_down
  if garland.stays_up { :left_up } else { :remade }
}

// The garlands of the day before that have this fate.
pub fn Changeover.listed(self, fate: Fate) -> List<Identity> {
  claim every identity: Identity {
    result.has(identity)
      == (@before.garlands.has(identity) and match fate {
        :left_up => @after.garlands.get(identity)?.stays_up == true
        :remade => @after.garlands.get(identity)?.stays_up == false
        :taken_down => not @after.garlands.has(identity)
      })
  }

  @before.garlands.keys().filter(identity => @fate(identity) == fate)
}

// Each is left up with the same lengths, as a strand of this day that the checks cover, or else
// it's listed to come down, and never both.
pub proof fn no_garland_is_forgotten(change: Changeover, plan: Plan, day: Day) {
  require change.is_for(plan, day)
  claim every identity, was in change.before.garlands {
    is_left = change.listed(:left_up).has(identity)
    Int(is_left)
          + Int(change.listed(:taken_down).has(identity))
          + Int(change.listed(:remade).has(identity))
        == 1
      and if is_left {
        change.after.garlands.get(identity) is some(garland)
          and garland.lengths == was.lengths
          and is_identity_of(identity, garland.strand, plan, change.flower, day)
      }
  }
}

// A delivery to throw out, and where the crew will find it.
pub data Discard { delivery: Day, count: Size, in_garlands: List<(Identity, Size)>, in_store: Size }

spec fn Discard.is_found_in(self, inventory: Inventory) -> Bool {
  @count == inventory.delivered[@delivery]
    and @in_store == inventory.store[@delivery]
    and @in_garlands.sum(share => share.1) == held(inventory.garlands, @delivery)
    and every share in @in_garlands {
      inventory.garlands.get(share.0) is some(garland) and garland.lengths[@delivery] == share.1
    }
}

pub fn Changeover.discards(self) -> List<Discard> {
  claim every it in result { it.is_found_in(@before) }
  claim every delivery in 0..day_count {
    result.count(it => it.delivery == delivery)
      == Int(@after.thrown_out[delivery] > @before.thrown_out[delivery])
  }

  var found = List<Discard>()
  for delivery in 0..day_count {
    if @after.thrown_out[delivery] > @before.thrown_out[delivery] {
      found.push(discard(@before, delivery))
    }
  }

  found
}

fn discard(inventory: Inventory, delivery: Day) -> Discard {
  claim result.delivery == delivery and result.is_found_in(inventory)

  shares = inventory.garlands.map((identity, garland) => (identity, garland.lengths[delivery]))
  Discard {
    delivery,
    count: inventory.delivered[delivery],
    in_garlands: shares.filter(((_, count)) => count > 0),
    in_store: inventory.store[delivery],
  }
}

// A delivery goes on just the first morning that it's stale, and the crew is told where all of it
// is.
pub proof fn no_stale_length_is_missed(change: Changeover, plan: Plan, day: Day) {
  require change.is_for(plan, day)
  claim every delivery in 0..day_count {
    is_due = day - delivery == plan.supplies.terms(change.flower).fresh_days
    change.discards().count(it => it.delivery == delivery)
      == Int(is_due and change.after.delivered[delivery] > 0)
  }

  claim every it in change.discards() {
    it.in_garlands.sum(share => share.1) + it.in_store == it.count
  }
}
