import ./fixtures {
  add_pole, day_1, day_2, day_3, day_4, day_5, empty_plan, fairy_lights, hang, rota,
}
import ./journey { Journey, light_journeys }
import ./materials { Allowance }

// Poles 1 to 4 stand in a row, at 0, 4, 10 and 20 m.
pub fn four_poles() -> Plan {
  var plan = empty_plan()
  for x in [0, 400, 1000, 2000] { _ = add_pole(edit plan, x, 0, 600) }
  plan
}

pub fn light(edit plan: Plan, day: Day, from: Id, to: Id, sag: Sag = 50) {
  hang(edit plan, from, to, sag, day: day, material: fairy_lights)
}

test "a string stays up between the same anchors, whichever way round they were picked" {
  var plan = four_poles()
  light(edit plan, day_1, 1, 2)
  light(edit plan, day_2, 2, 1)
  light(edit plan, day_3, 1, 2, sag: 80)
  light(edit plan, day_5, 1, 2)
  expect rota(plan) == ["500: new stays resagged taken_down reused"]
}

test "a string is bought long enough to stay up for a deeper sag" {
  var plan = four_poles()
  light(edit plan, day_1, 1, 2)
  light(edit plan, day_2, 1, 2, sag: 200)
  expect rota(plan) == ["1000: new resagged taken_down idle idle"]
}

test "a string that's in place is bought longer, though a spare one would reach" {
  var plan = four_poles()
  light(edit plan, day_1, 1, 4)
  light(edit plan, day_1, 1, 2)
  light(edit plan, day_2, 1, 2, sag: 200)
  expect rota(plan)
    == ["2500: new taken_down idle idle idle", "1000: new resagged taken_down idle idle"]
}

test "of two strands that outgrow the string in place, the shorter keeps it" {
  // They're 5.99 m and 11.18 m long, and the spare string reaches either.
  var plan = four_poles()
  light(edit plan, day_1, 1, 3)
  light(edit plan, day_1, 1, 2)
  for sag in [200, 490] { light(edit plan, day_2, 1, 2, sag: sag) }
  expect rota(plan)
    == ["1500: new reused taken_down idle idle", "1000: new resagged taken_down idle idle"]
}

test "if every spare string is too short, the longest is bought longer" {
  var plan = four_poles()
  light(edit plan, day_1, 1, 2)
  light(edit plan, day_2, 1, 2)
  light(edit plan, day_2, 2, 3)
  light(edit plan, day_3, 1, 4)
  expect rota(plan)
    == ["500: new stays taken_down idle idle", "2500: idle new reused taken_down idle"]
}

test "the shortest string that reaches is the one that's moved" {
  var plan = four_poles()
  light(edit plan, day_1, 1, 4)
  light(edit plan, day_1, 2, 3)
  light(edit plan, day_2, 1, 2)
  expect rota(plan)
    == ["2500: new taken_down idle idle idle", "1000: new reused taken_down idle idle"]
}

test "a spare string that would reach only without the allowances is passed over" {
  // The strands are 3.22 m, 6.11 m and 4.17 m long.
  var plan = four_poles()
  light(edit plan, day_1, 1, add_pole(edit plan, 0, 300, 600))
  light(edit plan, day_1, 2, 3)
  light(edit plan, day_2, 1, 2)
  plan.supplies.light_allowance = 41
  expect rota(plan)
    == ["1000: new taken_down idle idle idle", "500: new reused taken_down idle idle"]
  plan.supplies.light_allowance = 42
  expect rota(plan)
    == ["1000: new reused taken_down idle idle", "500: new taken_down idle idle idle"]
}

test "a longer job doesn't take away a string that could stay up" {
  var plan = four_poles()
  light(edit plan, day_1, 1, 4)
  light(edit plan, day_2, 1, 2)
  light(edit plan, day_3, 1, 2)
  light(edit plan, day_3, 1, 3)
  expect rota(plan)
    == ["2500: new reused stays taken_down idle", "1500: idle idle new taken_down idle"]
}

test "a string that's in place gets a new sag, though a shorter one from elsewhere would reach" {
  var plan = four_poles()
  light(edit plan, day_1, 1, 2, sag: 200)
  light(edit plan, day_1, 2, 1, sag: 60)
  light(edit plan, day_2, 1, 2, sag: 200)
  light(edit plan, day_3, 1, 2, sag: 50)
  expect rota(plan)
    == ["1000: new stays resagged taken_down idle", "500: new taken_down idle idle idle"]
}

test "of two strings in place, the one that has the right sag stays, though it's the longer" {
  var plan = four_poles()
  light(edit plan, day_1, 1, 2, sag: 200)
  for day in [day_2, day_3, day_4] { light(edit plan, day, 1, 2, sag: 90) }
  light(edit plan, day_3, 1, 2, sag: 50)
  expect rota(plan)
    == ["1000: new resagged stays stays taken_down", "500: idle idle new taken_down idle"]
}

test "a string that's already right is left alone when a deeper one is added below it" {
  var plan = four_poles()
  for day in [day_1, day_2] { light(edit plan, day, 1, 2, sag: 30) }
  light(edit plan, day_2, 1, 2, sag: 90)
  expect rota(plan) == ["500: new stays taken_down idle idle", "500: idle new taken_down idle idle"]
}

test "of two strings in place, only the one whose sag changes is given a new one" {
  var plan = four_poles()
  for day in [day_1, day_2] { light(edit plan, day, 1, 2, sag: 30) }
  light(edit plan, day_1, 1, 2, sag: 200)
  light(edit plan, day_2, 1, 2, sag: 90)
  expect rota(plan)
    == ["1000: new resagged taken_down idle idle", "500: new stays taken_down idle idle"]
}

test "the longest strand chooses first, so that any new string is a short one" {
  var plan = four_poles()
  light(edit plan, day_1, 1, 4)
  light(edit plan, day_2, 1, 2)
  light(edit plan, day_2, 1, 3)
  expect rota(plan)
    == ["2500: new reused taken_down idle idle", "500: idle new taken_down idle idle"]
}

test "a strand of just two steps gets two, and one a centimeter longer gets three" {
  // That goes both for a new string and for one that's bought longer.
  for (x, length, bought) in [(1493, 1000, 1000), (1494, 1001, 1500)] {
    var plan = empty_plan()
    for place in [500, x, 800] { _ = add_pole(edit plan, place, 700, 500) }
    light(edit plan, day_2, 1, 2)
    expect light_strings(plan).map(it => (it.jobs[day_2]?.reach else 0, it.length))
      == [(length, bought)]
    light(edit plan, day_1, 1, 3)
    expect light_strings(plan).map(it => it.length) == [bought]
  }
}

test "one kind of light doesn't stand in for another, and garlands need no string" {
  var plan = four_poles()
  light(edit plan, day_1, 1, 2)
  hang(edit plan, 1, 2, 50, day: day_2, material: :lights(:festoon))
  hang(edit plan, 1, 2, 90, day: day_2)
  expect light_strings(plan).map(it => it.lamp) == [:fairy, :festoon]
}

type Pole = Int where 1 <= it <= 4
data Wish { day: Day, from: Pole, to: Pole, sag: Sag, lamp: Lamp }

test "each strand of lights gets one string that reaches, and none is bought for nothing" (
  wishes: List<Wish>,
) {
  var plan = four_poles()
  for wish in wishes {
    if wish.from == wish.to { continue }
    hang(edit plan, wish.from, wish.to, wish.sag, day: wish.day, material: :lights(wish.lamp))
  }

  strings = light_strings(plan)
  expect strings.sum(it => it.jobs.count(job => job is not none)) == plan.strands.size
  for lamp in Lamp.all {
    counts = List.filled_by(
      day_count,
      day => plan.strands.count((_, it) => it.day == day and it.material == :lights(lamp)),
    )
    expect strings.count(it => it.lamp == lamp) == counts.max()
  }

  for id, strand in plan.strands {
    [string] = strings.filter(it => it.jobs[strand.day]?.strand == id) else panic("not just one")
    expect strand.material == :lights(string.lamp)
    expect F64(string.length) >= plan.curve(strand).length and string.length % 500 == 0
  }
}

test "each string is the fewest whole steps that reach its longest strand, and tie it" (
  wishes: List<Wish>,
  step: StockLength,
  allowance: Allowance,
) {
  var plan = four_poles()
  plan.supplies.light_allowance = allowance
  plan.supplies.light_step = step
  for wish in wishes {
    if wish.from != wish.to {
      light(edit plan, wish.day, wish.from, wish.to, sag: wish.sag)
    }
  }

  for string in light_strings(plan) {
    strands = string.jobs.filter_map(job => plan.strands.get(try job?.strand))
    longest = strands.map(it => plan.length(it)).max() else panic("it's never hung")
    expect string.length == (longest + 2 * allowance).ceil_div(step) * step
  }
}

// With two poles to choose from at each end and one kind of light, many strands repeat.
type Near = Int where 1 <= it <= 2
type Far = Int where 3 <= it <= 4
data Repeat { day: Day, near: Near, far: Far, sag: Sag }

fn plan_of(repeats: [Repeat]) -> Plan {
  var plan = four_poles()
  for it in repeats { light(edit plan, it.day, it.near, it.far, sag: it.sag) }
  plan
}

// A string that's back from a wait stays up too, but it was given its job as a spare.
fn has_waited(journey: Journey, day: Day) -> Bool { day > 0 and journey.step(day - 1) == :unlit }

pub fn is_kept(journey: Journey, day: Day) -> Bool {
  journey.step(day) is :stays | :resagged and not has_waited(journey, day)
}

test "between two anchors, as many stay up as the lesser of the two days' counts" (
  repeats: List<Repeat>,
) {
  journeys = light_journeys(plan_of(repeats))
  for it in repeats {
    counts = [it.day - 1, it.day].map(
      day => repeats.count(other => (other.day, other.near, other.far) == (day, it.near, it.far))
    )
    there = journeys.filter(journey => journey.string.jobs[it.day]?.ends == (it.near, it.far))
    expect there.count(journey => is_kept(journey, it.day)) == counts.min()
  }
}

test "a string that's back from a wait stays up beside one that was lit the day before" {
  var plan = four_poles()
  for (day, sag) in [(day_1, 50), (day_1, 120), (day_2, 120), (day_3, 50), (day_3, 120)] {
    light(edit plan, day, 1, 3, sag: sag)
  }

  expect rota(plan)
    == ["1500: new stays stays taken_down idle", "1500: new unlit stays taken_down idle"]
}

// What a string would be bought as if the wedding ended before this day, in steps of 5 m.
fn length_before(string: LightString, day: Day) -> Int {
  (string.jobs[..day].map(job => job?.reach else 0).max() else 0).ceil_div(500) * 500
}

test "a strand gets the shortest spare that reaches, or the longest, or else a new string" (
  repeats: List<Repeat>,
) {
  journeys = light_journeys(plan_of(repeats))
  for day in 0..day_count {
    // Each choice is a strand's length and its string's length so far, which is 0 for a new one.
    free = journeys.filter(it => not is_kept(it, day)).map(it => it.string)
    chosen = free.filter_map(it => (try it.jobs[day]?.reach, length_before(it, day))).sorted()

    var spares = free.map(it => length_before(it, day)).filter(it => it > 0).sorted()
    var expected = List<(Size, Int)>()
    for (length, _) in chosen.reversed() {
      spare = if spares.find_where(it => it >= length) is some(at) {
        spares.remove(at)
      } else {
        spares.pop() else 0
      }

      expected.push((length, spare))
    }

    expect chosen == expected.sorted()
  }
}
