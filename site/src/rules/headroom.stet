// Checks a strand's headroom over each route of its day. Heights are in centimeters.
import ./catenary { Curve }
import ./crossings { Crossing, crossings }
import ./hanging { Hung, height_of }
import ./materials { thickness }
import ./plan { Id, Plan, Strand }
import ./route { Route }

// The room that a strand leaves where it crosses a route.
pub data Clearance { strand: Id, route: Id, crossing: Crossing, height: Int, needed: Int }

pub fn Clearance.is_enough(self) -> Bool { @height >= @needed }

pub spec fn clears(curve: Curve, strand: Strand, route: Route) -> Bool {
  every crossing in crossings(curve, F64(thickness(strand.material)), route) {
    height_of(crossing.lowest) >= route.headroom
  }
}

pub fn clearances_of(plan: Plan, hung: Hung) -> List<Clearance> {
  claim if result.all(it => it.is_enough()) {
    every _, procession in plan.processions {
      if procession.day == hung.strand.day { clears(hung.curve, hung.strand, procession.route) }
    }
  }

  claim every clearance in result {
    clearance.strand == hung.id
      and plan.processions.get(clearance.route) is some(procession)
      and procession.day == hung.strand.day
      and clearance.needed == procession.route.headroom
      and (clearance.is_enough() or not clears(hung.curve, hung.strand, procession.route))
  }

  var found = List<Clearance>()
  for id, procession in plan.processions {
    if procession.day == hung.strand.day {
      found.append(clearances_over(id, procession.route, hung))
    }
  }

  found
}

fn clearances_over(id: Id, route: Route, hung: Hung) -> List<Clearance> {
  claim result.all(it => it.is_enough()) == clears(hung.curve, hung.strand, route)

  // No rounding lets a strand that would catch the groom's turban pass for high enough.
  claim every clearance in result {
    if clearance.is_enough() { clearance.crossing.lowest.z + 1e-5 >= F64(route.headroom) }
  }

  crossings(hung.curve, hung.thickness(), route).map(crossing => Clearance {
    strand: hung.id,
    route: id,
    crossing,
    height: height_of(crossing.lowest),
    needed: route.headroom,
  })
}
