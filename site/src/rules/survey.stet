// Lists what's wrong with one day's design, and finds a sag that would mend it.
import ./crossings { lowest_near }
import ./hanging { Hung, are_hung, hang_all, height_of }
import ./headroom { Clearance, clearances_of, clears }
import ./materials { Material, thickness }
import ./plan { Day, Id, Plan, Sag, Strand, least_sag, most_sag }
import ./space { Point }
import ./touching { touch_point }

const pole_radius = 5.0

pub type Problem =
  | too_low(Clearance)
  | on_ground(strand: Id, at: Point)
  | touching(one: Id, other: Id, at: Point)
  | against_pole(strand: Id, pole: Id, at: Point)
  | pole_in_route(pole: Id, route: Id)

pub data Survey {
  strands: List<Hung>,
  // A route that goes nowhere is checked like any other, but doesn't count here.
  has_route_going_somewhere: Bool,
  clearances: List<Clearance>,
  problems: List<Problem>,
}

// Whether what's up on a day had its headroom checked on anyone's way.
pub type HeadroomCheck = nothing_is_up | unchecked | checked

// `unlit` has the strings that are up on the day, but aren't part of its design.
pub fn Survey.headroom_check(self, unlit: [Hung]) -> HeadroomCheck {
  claim (result == :nothing_is_up) == (@strands.size + unlit.size == 0)
  claim (result == :checked) == (@strands.size + unlit.size > 0 and @has_route_going_somewhere)

  if @strands.is_empty() and unlit.is_empty() { return :nothing_is_up }
  if @has_route_going_somewhere { :checked } else { :unchecked }
}

pub type Verdict = to_fix(count: Int) | bare | no_route | all_clear

// It's on the day's own design, so a day with only unlit lights is bare.
pub fn Survey.verdict(self) -> Verdict {
  claim (result == :all_clear)
    == (@problems.is_empty() and @has_route_going_somewhere and @strands.size > 0)

  if not @problems.is_empty() { return :to_fix(@problems.size) }
  match @headroom_check([]) {
    :nothing_is_up => :bare
    :unchecked => :no_route
    :checked => :all_clear
  }
}

// How many times what's up crosses a route, and the headroom that the tightest has to spare.
pub data Margin { crossings: Size, least: Int }

// It's none if nothing crosses a route.
pub fn Survey.margin(self, plan: Plan, unlit: [Hung]) -> Margin? {
  // An unlit string that a drag has made too low comes down when the drag ends.
  of_unlit = unlit.flat_map(it => clearances_of(plan, it)).filter(it => it.is_enough())
  clearances = @clearances + of_unlit
  Margin {
    crossings: clearances.size,
    least: try clearances.map(it => it.height - it.needed).min(),
  }
}

pub fn survey(plan: Plan, day: Day) -> Survey {
  claim are_hung(plan, day, result.strands)

  // A day isn't called clear unless a route of it leads from one spot to another, since no headroom
  // was checked on anyone's way.
  claim result.has_route_going_somewhere == any _, procession in plan.processions {
    procession.day == day and any from in procession.route.stops {
      any to in procession.route.stops { from != to }
    }
  }

  // Nor while any of its strands hangs into any of its routes.
  claim if result.problems.is_empty() {
    every _, strand in plan.strands {
      every _, procession in plan.processions {
        if strand.day == day and procession.day == day {
          clears(plan.curve(strand), strand, procession.route)
        }
      }
    }
  }

  // Nor while any two of them touch. Either way round will do, by `touching_is_mutual`.
  claim if result.problems.is_empty() {
    every id, one in plan.strands {
      every other_id, other in plan.strands {
        if id != other_id and one.day == day and other.day == day {
          not runs_into(plan, one, other) or not runs_into(plan, other, one)
        }
      }
    }
  }

  // Nor while one reaches the ground, or runs into a pole that's up.
  claim if result.problems.is_empty() {
    every _, strand in plan.strands {
      if strand.day == day {
        is_off_the_ground(plan, strand)
          and every pole, _ in plan.anchors { not is_snagged(plan, strand, pole) }
      }
    }
  }

  // Nor while a pole that's up stands in a route.
  claim if result.problems.is_empty() {
    every pole, _ in plan.anchors {
      every route, _ in plan.processions { not blocks(plan, day, pole, route) }
    }
  }

  // Nothing is listed without one of those causes.
  claim every problem in result.problems { has_cause(plan, day, problem) }

  strands = hang_all(plan, day)
  clearances = strands.flat_map(hung => clearances_of(plan, hung))
  var problems = clearances.filter(it => not it.is_enough()).map(it => Problem.too_low(it))

  // The steps from here on carry each check's findings past the ones that are added after it.
  prove if problems.is_empty() {
    every hung in strands { clearances_of(plan, hung).all(it => it.is_enough()) }
  }

  prove every problem in problems { has_cause(plan, day, problem) }
  problems.append(poles_in_routes(plan, day))
  prove every problem in problems { has_cause(plan, day, problem) }
  prove if problems.is_empty() { poles_in_routes(plan, day).is_empty() }
  problems.append(strands.filter_map(hung => grounding(hung)))
  prove every problem in problems { has_cause(plan, day, problem) }
  problems.append(touches(strands))
  prove every problem in problems { has_cause(plan, day, problem) }
  problems.append(strands.flat_map(hung => snags(plan, hung)))
  prove if problems.is_empty() {
    every hung in strands { snags(plan, hung).is_empty() }
  }

  prove if problems.is_empty() {
    every hung in strands {
      every pole, _ in plan.anchors { not is_snagged(plan, hung.strand, pole) }
    }
  }

  has_real_route = plan.processions.any((_, it) => it.day == day and it.route.goes_somewhere())
  Survey { strands, has_route_going_somewhere: has_real_route, clearances, problems }
}

// Each strand counts with its own thickness.
pub spec fn runs_into(plan: Plan, one: Strand, other: Strand) -> Bool {
  reach = F64(thickness(one.material)) + F64(thickness(other.material))
  touch_point(plan.curve(one), plan.curve(other), reach) is not none
}

// The checks search one way round and mending both, so this is what makes them agree.
pub proof fn touching_is_mutual(plan: Plan, one: Strand, other: Strand) {
  spec reach = F64(thickness(one.material)) + F64(thickness(other.material))
  claim if touch_point(plan.curve(one), plan.curve(other), reach) returns _
      and touch_point(plan.curve(other), plan.curve(one), reach) returns _ {
    runs_into(plan, one, other) == runs_into(plan, other, one)
  }
}

spec fn is_off_the_ground(plan: Plan, strand: Strand) -> Bool {
  height_of(plan.curve(strand).lowest()) > thickness(strand.material)
}

pub spec fn is_up(plan: Plan, day: Day, pole: Id) -> Bool {
  plan.anchors.get(pole)?.kind == :pole and any _, strand in plan.strands {
    strand.day == day and (strand.from == pole or strand.to == pole)
  }
}

spec fn is_snagged(plan: Plan, strand: Strand, pole: Id) -> Bool {
  reach = F64(thickness(strand.material))
  is_up(plan, strand.day, pole)
    and strand.from != pole
    and strand.to != pole
    and plan.anchors.get(pole) is some(anchor)
    and lowest_near(plan.curve(strand), anchor.spot.point(), 5.0 + reach) is some(point)
    and point.z - reach <= F64(anchor.height)
}

spec fn blocks(plan: Plan, day: Day, pole: Id, route: Id) -> Bool {
  is_up(plan, day, pole)
    and plan.anchors.get(pole) is some(anchor)
    and plan.processions.get(route) is some(procession)
    and procession.day == day
    and procession.route.is_under(anchor.tip(), 5.0)
}

spec fn has_cause(plan: Plan, day: Day, problem: Problem) -> Bool {
  match problem {
    :too_low(low) => plan.strands.get(low.strand) is some(strand)
      and strand.day == day
      and plan.processions.get(low.route) is some(procession)
      and procession.day == day
      and not clears(plan.curve(strand), strand, procession.route)
    :on_ground(id, _) => plan.strands.get(id) is some(strand)
      and strand.day == day
      and not is_off_the_ground(plan, strand)
    :touching(id, other_id, _) => id != other_id
      and plan.strands.get(id) is some(one)
      and one.day == day
      and plan.strands.get(other_id) is some(other)
      and other.day == day
      and runs_into(plan, one, other)
    :against_pole(id, pole, _) =>
      plan.strands.get(id) is some(strand) and strand.day == day and is_snagged(plan, strand, pole)
    :pole_in_route(pole, route) => blocks(plan, day, pole, route)
  }
}

fn grounding(hung: Hung) -> Problem? {
  if hung.lowest_height() > 0 { none } else { :on_ground(hung.id, hung.curve.lowest().on_ground()) }
}

fn touches(strands: [Hung]) -> List<Problem> {
  // Every pair that touches is listed, however far apart the two are in the list.
  claim every at, one in strands {
    every later in at + 1..strands.size {
      if one.touch_point(strands[later]) is not none {
        lists_touch(result, one.id, strands[later].id)
      }
    }
  }

  claim every problem in result {
    any at, one in strands {
      any later in at + 1..strands.size {
        problem is :touching(first, second, _)
          and first == one.id
          and second == strands[later].id
          and one.touch_point(strands[later]) is not none
      }
    }
  }

  var found = List<Problem>()
  for at, one in strands {
    for other in strands[at + 1..] {
      if one.touch_point(other) is some(point) { found.push(:touching(one.id, other.id, point)) }
    }
  }

  found
}

spec fn lists_touch(problems: [Problem], one: Id, other: Id) -> Bool {
  any problem in problems {
    problem is :touching(first, second, _) and first == one and second == other
  }
}

// Where a strand runs into a pole that it isn't tied to. It may pass over the top.
fn snags(plan: Plan, hung: Hung) -> List<Problem> {
  proved require identical(hung.curve, plan.curve(hung.strand))
  claim if result.is_empty() {
    every pole, _ in plan.anchors { not is_snagged(plan, hung.strand, pole) }
  }

  claim every problem in result {
    problem is :against_pole(id, pole, _) and id == hung.id and is_snagged(plan, hung.strand, pole)
  }

  var found = List<Problem>()
  for id, anchor in plan.anchors {
    if anchor.kind != :pole or hung.strand.is_tied_to(id) { continue }
    point =
      lowest_near(hung.curve, anchor.spot.point(), pole_radius + hung.thickness()) else continue
    if point.z - hung.thickness() <= F64(anchor.height) and plan.is_in_use(id, hung.strand.day) {
      found.push(:against_pole(hung.id, id, point))
    }
  }

  found
}

fn poles_in_routes(plan: Plan, day: Day) -> List<Problem> {
  claim every pole, _ in plan.anchors {
    every route, _ in plan.processions {
      if blocks(plan, day, pole, route) { result.has(:pole_in_route(pole, route)) }
    }
  }

  claim every problem in result {
    problem is :pole_in_route(pole, route) and blocks(plan, day, pole, route)
  }

  var found = List<Problem>()
  for id, anchor in plan.anchors {
    if anchor.kind != :pole or not plan.is_in_use(id, day) { continue }
    for route, procession in plan.processions {
      if procession.day == day and procession.route.is_under(anchor.tip(), pole_radius) {
        found.push(:pole_in_route(id, route))
      }
    }
  }

  found
}

// The strands that a change of sag might get out of this trouble.
pub fn Problem.strands(self) -> List<Id> {
  match self {
    :too_low(clearance) => [clearance.strand]
    :on_ground(strand, _) | :against_pole(strand, _, _) => [strand]
    :touching(one, other, _) => [other, one]
    :pole_in_route(_, _) => []
  }
}

pub fn Survey.hung(self, id: Id) -> Hung? { @strands.first_where(hung => hung.id == id) }

pub fn Survey.length_of(self, material: Material) -> Int {
  @strands.filter(hung => hung.strand.material == material).sum(hung => hung.length)
}

// The sag nearest to a strand's own at which nothing is wrong with it, and the smaller of two as
// near. It's a step of 5 cm if any of those works.
pub fn mending_sag(plan: Plan, id: Id) -> Sag? {
  // Mending one problem never leaves the strand with another.
  claim if result is some(sag) {
    plan.strands.get(id) is some(before) and is_faultless(plan, id, Strand { ..before, sag })
  }

  // It gives up only if no whole centimeter from 0.05 m to 6.00 m would do.
  claim if result is none and plan.strands.get(id) is some(before) {
    every sag in 5..=600 { not is_faultless(plan, id, Strand { ..before, sag }) }
  }

  strand = try plan.strands.get(id)
  strands = hang_all(plan, strand.day)
  var sags = List<Sag>()
  for sag in least_sag..most_sag + 1 {
    invariant every smaller in least_sag..sag { sags.has(smaller) }

    sags.push(sag)
  }

  sags.sort_by(it => (it % 5 != 0, (it - strand.sag).abs()))
  for at, sag in sags {
    invariant every tried in sags[..at] {
      not is_faultless(plan, id, Strand { ..strand, sag: tried })
    }

    if fits_among(plan, Hung(plan, id, Strand { ..strand, sag }), strands) { return sag }
  }

  none
}

pub fn fits_among(plan: Plan, hung: Hung, strands: [Hung]) -> Bool {
  proved require identical(hung.curve, plan.curve(hung.strand))
  proved require are_hung(plan, hung.strand.day, strands)
  claim result == is_faultless(plan, hung.id, hung.strand)

  grounding(hung) is none
    and snags(plan, hung).is_empty()
    and clearances_of(plan, hung).all(it => it.is_enough())
    and strands.all(
      other => other.id == hung.id
        or (hung.touch_point(other) is none and other.touch_point(hung) is none)
    )
}

// Whether this strand could take the place of the one that has this number.
pub spec fn is_faultless(plan: Plan, id: Id, strand: Strand) -> Bool {
  is_off_the_ground(plan, strand)
    and (every pole, _ in plan.anchors { not is_snagged(plan, strand, pole) })
    and (every _, procession in plan.processions {
      if procession.day == strand.day { clears(plan.curve(strand), strand, procession.route) }
    })
    and every other_id, other in plan.strands {
      if other_id != id and other.day == strand.day {
        not runs_into(plan, strand, other) and not runs_into(plan, other, strand)
      }
    }
}
