// A day's strands as they hang, each with its curve and its length. Lengths are in centimeters.
import ./catenary { Curve }
import ./materials { thickness }
import ./plan { Day, Id, Plan, Strand }
import ./space { Point }
import ./touching

pub data Hung { key id: Id, strand: Strand, curve: Curve, length: Size }

pub fn Hung.new(plan: Plan, id: Id, strand: Strand) -> Hung {
  Hung { id, strand, curve: plan.curve(strand), length: plan.length(strand) }
}

pub fn hang_all(plan: Plan, day: Day) -> List<Hung> {
  claim are_hung(plan, day, result)

  var strands = List<Hung>()
  for id, strand in plan.strands {
    invariant every done, it in plan.strands {
      if not _rest.has(done) and it.day == day {
        any hung in strands { hung.id == done }
      }
    }

    invariant every hung in strands {
      hung.strand.day == day and hung.is_from(plan) and not _rest.has(hung.id)
    }

    invariant every later, hung in strands {
      every earlier in 0..later { strands[earlier].id != hung.id }
    }

    if strand.day == day { strands.push(Hung(plan, id, strand)) }
  }

  strands
}

// These are all of the day's strands, once each, and no others.
pub spec fn are_hung(plan: Plan, day: Day, strands: [Hung]) -> Bool {
  (every id, strand in plan.strands {
    if strand.day == day {
      any hung in strands { hung.id == id }
    }
  })
    and (every hung in strands { hung.strand.day == day and hung.is_from(plan) })
    and every later, hung in strands {
      every earlier in 0..later { strands[earlier].id != hung.id }
    }
}

pub spec fn Hung.is_from(self, plan: Plan) -> Bool {
  plan.strands.get(@id) == @strand
    and identical(@curve, plan.curve(@strand))
    and @length == plan.length(@strand)
}

// Heights are rounded down, but not for a rounding error in one that's meant to be exact.
pub fn height_of(point: Point) -> Int {
  // Nothing is said to be higher than it is, or a whole centimeter lower.
  claim if result > 0 { F64(result) <= point.z + 1e-5 }
  claim if -5000.0 <= point.z <= 5000.0 { point.z - 1.0 < F64(result) <= point.z + 1e-5 }

  (point.z + 1e-6).floor().to_int_clamped(-10_000, 10_000)
}

expect height_of(Point { x: 0.0, y: 0.0, z: 349.999 }) == 349
expect height_of(Point { x: 0.0, y: 0.0, z: 349.999_999_999 }) == 350

pub fn Hung.thickness(self) -> F64 { F64(thickness(@strand.material)) }

// The height of its underside, where that's lowest.
pub fn Hung.lowest_height(self) -> Int { height_of(@curve.lowest()) - thickness(@strand.material) }

pub fn Hung.touch_point(self, other: Hung) -> Point? {
  touching.touch_point(@curve, other.curve, @thickness() + other.thickness())
}
