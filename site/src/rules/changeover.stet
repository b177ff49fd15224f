// What the crew does with one flower before a day's ceremony.
import ./inventory { Garland, Inventory, Place, inventories }
import ./materials { Flower }
import ./plan { Day, Id, Plan, day_count }

// The flower's lengths as the crew finds them, and as it leaves them.
pub data Changeover { key flower: Flower, before: Inventory, after: Inventory }

pub fn changeover_for(plan: Plan, flower: Flower, day: Day) -> Changeover {
  days = inventories(plan, flower)
  Changeover { flower, before: days[day], after: days[day + 1] }
}

pub fn Changeover.garland_for(self, strand: Id) -> (Place, Garland) {
  claim @after.garlands.get(result.0) == result.1 and result.1.strand == strand

  for place, garland in @after.garlands {
    if garland.strand == strand { return (place, garland) }
  }

  panic("every strand of the day's flower has a garland")
}

// What becomes of a garland of the day before. One that's remade is in the day's design, but stale.
pub type Fate = left_up | taken_down | remade

fn Changeover.fate(self, place: Place) -> Fate {
  garland = @after.garlands.get(place) else return :taken_down
  if garland.stays_up { :left_up } else { :remade }
}

// The garlands of the day before that have this fate.
pub fn Changeover.listed(self, fate: Fate) -> List<Place> {
  @before.garlands.keys().filter(place => @fate(place) == fate)
}

// A delivery to throw out, and where the crew will find it.
pub data Discard { delivery: Day, count: Size, in_garlands: List<(Place, Size)>, in_store: Size }

pub fn Changeover.discards(self) -> List<Discard> {
  var found = List<Discard>()
  for delivery in 0..day_count {
    if @after.thrown_out[delivery] > @before.thrown_out[delivery] {
      found.push(discard(@before, delivery))
    }
  }

  found
}

fn discard(inventory: Inventory, delivery: Day) -> Discard {
  shares = inventory.garlands.map((place, garland) => (place, garland.lengths[delivery]))
  Discard {
    delivery,
    count: inventory.delivered[delivery],
    in_garlands: shares.filter(((_, count)) => count > 0),
    in_store: inventory.store[delivery],
  }
}
