// What the crew does with one flower before a day's ceremony.
import ./inventory { Garland, Inventory, Place, inventories }
import ./materials { Flower }
import ./plan { Day, Id, Plan }

// The flower's lengths as the crew finds them, and as it leaves them.
pub data Changeover { key flower: Flower, before: Inventory, after: Inventory }

pub fn changeover_for(plan: Plan, flower: Flower, day: Day) -> Changeover {
  days = inventories(plan, flower)
  Changeover { flower, before: days[day], after: days[day + 1] }
}

pub fn Changeover.garland_for(self, strand: Id) -> (Place, Garland) {
  claim @after.garlands.get(result.0) == result.1 and result.1.strand == strand

  for place, garland in @after.garlands {
    if garland.strand == strand { return (place, garland) }
  }

  panic("every strand of the day's flower has a garland")
}
