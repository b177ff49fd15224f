import ./fixtures {
  add_pole, day_1, day_2, day_3, day_4, day_5, fairy_lights, hang, hooks_and_poles, horse_route,
  lit_on, marigold, rota,
}
import ./survey { survey }

fn unlit_sags(plan: Plan, day: Day) -> List<Int?> {
  light_journeys(plan).map(it => it.unlit[day].map(hung => Int(hung.strand.sag)))
}

test "a string keeps its last sag while it waits, and is given its new one at its next job" {
  plan = lit_on([(day_1, 1, 2, 50), (day_3, 1, 2, 100), (day_5, 2, 1, 100)])
  expect rota(plan) == ["1000: new unlit resagged unlit stays"]
  expect unlit_sags(plan, day_2) == [some(50)] and unlit_sags(plan, day_4) == [some(100)]
}

test "a string that's wanted elsewhere next doesn't wait" {
  expect rota(lit_on([(day_1, 1, 2, 50), (day_2, 5, 6, 50), (day_3, 1, 2, 50)]))
    == ["1000: new reused reused taken_down idle"]
  expect rota(lit_on([(day_1, 1, 2, 50), (day_4, 5, 6, 50)]))
    == ["1000: new taken_down idle reused taken_down"]
  expect rota(lit_on([(day_1, 1, 2, 50), (day_3, 5, 6, 50), (day_5, 1, 2, 50)]))
    == ["1000: new taken_down reused taken_down reused"]
}

test "a string waits on poles only if the design uses both on every day of the gap" {
  var plan = lit_on([(day_1, 5, 6, 50), (day_4, 5, 6, 50)])
  hang(edit plan, 5, 6, 150, day: day_2)
  expect rota(plan) == ["1000: new taken_down idle reused taken_down"]
  var one_pole = copy plan
  hang(edit one_pole, each(Id(5), 6), 1, 50, day: day_3)
  expect rota(one_pole) == ["1000: new taken_down idle reused taken_down"]
  hang(edit plan, 5, 6, 150, day: day_3)
  expect rota(plan) == ["1000: new unlit unlit stays taken_down"]
}

test "of two strings between the same hooks, only the one that's wanted again waits" {
  plan = lit_on([(day_1, 1, 2, 50), (day_1, 1, 2, 120), (day_3, 1, 2, 120)])
  expect rota(plan)
    == ["1000: new unlit stays taken_down idle", "1000: new taken_down idle idle idle"]
  expect unlit_sags(plan, day_2) == [some(120), none]
}

test "a string comes down for the whole gap if it would be too low for a route on any day of it" {
  // With a sag of 1.47 m, its underside leaves the horse just 3.50 m.
  day = each(day_2, day_3, day_4)
  for (sag, steps) in [
    (147, "2500: new unlit unlit unlit resagged"),
    (148, "2500: new taken_down idle idle reused"),
  ] {
    var plan = lit_on([(day_1, 3, 4, sag), (day_5, 3, 4, 50)])
    _ = plan.add_route(day, horse_route(1000))
    expect rota(plan) == [steps]
  }
}

test "a string comes down if it would touch a strand of the gap, or be against a pole" {
  bare = lit_on([(day_1, 3, 4, 50), (day_4, 3, 4, 50)])
  expect rota(bare) == ["2500: new unlit unlit stays taken_down"]
  var touching = copy bare
  hang(edit touching, 4, 3, 50, day: day_3)
  expect rota(touching) == ["2500: new taken_down idle reused taken_down"]

  // The pole is in its way only once it's put up.
  var snagged = copy bare
  pole = add_pole(edit snagged, 1000, 700, 700)
  expect rota(snagged) == ["2500: new unlit unlit stays taken_down"]
  hang(edit snagged, pole, 5, 20, day: day_3)
  expect rota(snagged) == ["2500: new taken_down idle reused taken_down"]
}

test "a string isn't left on the ground, or touching another that waits" {
  expect rota(lit_on([(day_1, 3, 4, 550), (day_3, 3, 4, 50)]))
    == ["2500: new taken_down reused taken_down idle"]
  expect rota(lit_on([(day_1, 1, 2, 50), (day_1, 1, 2, 50), (day_3, 1, 2, 50), (day_3, 1, 2, 120)]))
    == ["1000: new unlit resagged taken_down idle", "1000: new taken_down reused taken_down idle"]
}

// With few spans and sags, many strings are wanted again, and many are in each other's way.
type Span = Int where 0 <= it <= 4
type Depth = Int where 0 <= it <= 2
data Swag { days: [Bool; day_count], span: Span, depth: Depth, is_lit: Bool }
type Swags = List<Swag> where 2 <= it.size <= 6

fn plan_of(swags: [Swag], horse_day: Day) -> Plan {
  var plan = hooks_and_poles()
  for it in swags {
    (from, to) = [(1, 2), (4, 3), (5, 6), (1, 6), (5, 2)][it.span]
    material = if it.is_lit { fairy_lights } else { marigold }
    for day, is_hung in it.days {
      if is_hung {
        hang(edit plan, from, to, 50 + it.depth * 70, day: day, material: material)
      }
    }
  }

  _ = plan.add_route(horse_day, horse_route(1000))
  plan
}

// The model hangs each waiting string as a strand of the design, and asks Checks about it.
test "a string waits for just the gaps that it could hang through as a strand" (
  swags: Swags,
  horse_day: Day,
) {
  plan = plan_of(swags, horse_day)
  var with_waits = copy plan
  (strings, journeys) = (light_strings(plan), light_journeys(plan))
  expect journeys.map(it => it.string) == strings
  for position, string in strings {
    var expected: [Strand?; day_count] = [none; day_count]
    jobs = string.jobs.filter_map(job => plan.strands.get(try job?.strand))
    for at in 1..jobs.size {
      (last, next) = (jobs[at - 1], jobs[at])
      (from, to) = last.ends()
      var trial = copy with_waits, is_fine = next.is_tied_to(from) and next.is_tied_to(to)
      for day in last.day + 1..next.day {
        // Anchors 1 to 4 are the hooks.
        if [from, to].any(it => it > 4 and not plan.is_in_use(it, day)) { is_fine = false }
        id = hang(edit trial, from, to, last.sag, day: day, material: last.material)
        if survey(trial, day).problems.any(it => it.strands().has(id)) { is_fine = false }
      }

      if not is_fine { continue }
      with_waits = trial
      for day in last.day + 1..next.day { expected[day] = Strand { ..last, day, from, to } }
    }

    for day in 0..day_count {
      expect journeys[position].unlit[day]?.strand == expected[day]
    }
  }

  for day in 0..day_count {
    expect survey(with_waits, day).problems.size == survey(plan, day).problems.size
  }
}
