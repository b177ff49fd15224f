// A string that already has the right sag is left alone, unless a deeper strand needs its length.
import random
import ./fixtures { add_pole, day_1, day_2, day_3, day_5, hang, rota }
import ./journey { light_journeys }
import ./lights { Job, LightString, four_poles, is_kept, light, light_strings }
import ./plan { Day, Plan, day_count }

// On the second day the string is 10 m long, but hangs with little sag. On the third, a strand that
// needs 5.99 m joins it.
fn deeper_joins() -> Plan {
  var plan = four_poles()
  light(edit plan, day_1, 1, 2, sag: 200)
  for day in [day_2, day_3] { light(edit plan, day, 1, 2, sag: 30) }
  light(edit plan, day_3, 1, 2, sag: 200)
  plan
}

// Its L1 is 15 m long, and is in store when the deeper strand joins L2.
fn deeper_joins_with_a_spare() -> Plan {
  var plan = deeper_joins()
  light(edit plan, day_1, 1, 3)
  plan
}

fn third_day(plan: Plan) -> List<Text> {
  light_journeys(plan).map(it => "{it.string.length} {it.step(day_3).name}")
}

test "a string that's already right is let down for a deeper strand that needs its length" {
  expect rota(deeper_joins())
    == ["1000: new resagged resagged taken_down idle", "500: idle idle new taken_down idle"]
}

test "it's left alone if the other string is bought as long for a later day" {
  var plan = deeper_joins()
  for _ in 0..2 { light(edit plan, day_5, 2, 3) }
  expect rota(plan)
    == ["1000: new resagged stays taken_down reused", "1000: idle idle new taken_down reused"]
}

test "it's left alone if a spare string reaches the deeper strand" {
  var plan = deeper_joins()
  light(edit plan, day_1, 1, 3)
  light(edit plan, day_1, add_pole(edit plan, 0, 300, 600), 1)
  expect rota(plan) == [
    "1500: new taken_down reused taken_down idle",
    "1000: new resagged stays taken_down idle",
    "500: new taken_down idle idle idle",
  ]
}

test "it's left alone if the spare went to a strand that a short string would do for" {
  var plan = deeper_joins_with_a_spare()
  light(edit plan, day_3, 1, each(2, add_pole(edit plan, 0, 400, 600)), sag: 90)
  expect third_day(plan) == ["1500 reused", "1000 stays", "500 new"]
}

test "it's let down if another strand needs the spare's length too" {
  // That strand is 5.24 m long.
  var plan = deeper_joins_with_a_spare()
  light(edit plan, day_3, 1, each(2, add_pole(edit plan, 0, 400, 600)), sag: 150)
  expect third_day(plan) == ["1500 reused", "1000 resagged", "500 new"]
}

test "a spare of another kind is no help to the deeper strand" {
  var plan = deeper_joins()
  hang(edit plan, 1, 3, 50, material: :lights(:festoon))
  expect third_day(plan) == ["1500 idle", "1000 resagged", "500 new"]
}

test "one spare frees only one of two strings that have the right sag" {
  var plan = deeper_joins_with_a_spare()
  pole = add_pole(edit plan, 0, 400, 600)
  for (day, sag) in [(day_1, 200), (day_2, 30), (day_3, 30), (day_3, 90), (day_3, 200)] {
    light(edit plan, day, 1, pole, sag: sag)
  }

  expect third_day(plan) == ["1500 reused", "1000 stays", "1000 resagged", "500 new", "500 new"]
}

// With one span and few sags, many strands are the same as on the day before.
type Depth = Int where 1 <= it <= 6
data Tier { day: Day, depth: Depth }
type Tiers = List<Tier> where it.size <= 16

test "no string is given a new sag while one that could do that goes to its old one" (
  tiers: Tiers,
) {
  var plan = four_poles()
  for it in tiers { light(edit plan, it.day, 1, 2, sag: it.depth * 30) }

  // With the short step nearly every sag takes a different length, so many are bought longer.
  plan.supplies.light_step = each(500, 30)
  (strings, journeys) = (light_strings(plan), light_journeys(plan))
  for day in 1..day_count {
    for string in strings {
      (some(before), some(job)) = (string.jobs[day - 1], string.jobs[day]) else continue
      if job.sag == before.sag { continue }
      has_spare = strings.any(it => it.jobs[day] is none and it.length >= job.reach)
      for other in journeys {
        if other.string.jobs[day]?.sag != before.sag { continue }
        if other.string.length >= job.reach {
          expect is_kept(other, day) and other.step(day) == :stays
        }

        if has_spare { expect is_kept(other, day) }
      }
    }
  }
}

// Whether it hung just so on the day before.
fn hangs_as(string: LightString, job: Job) -> Bool {
  string.jobs[job.day - 1] is some(before) and (before.ends, before.sag) == (job.ends, job.sag)
}

fn hangs_there(string: LightString, job: Job) -> Bool { string.jobs[job.day - 1]?.ends == job.ends }

// Tries every way to give the rest of a day's jobs a string each, from those that are `free`. Each
// job comes with whether its string has to be left alone, and `staying` have to stay up.
fn can_share(jobs: [(Job, Bool)], free: [LightString], staying: Int) -> Bool {
  if staying > jobs.size { return false }
  (job, is_left_alone) = jobs.first() else return true
  for at, string in free {
    if string.length < job.reach or (is_left_alone and not hangs_as(string, job)) { continue }
    if can_share(jobs[1..], free[..at] + free[at + 1..], staying - Int(hangs_there(string, job))) {
      return true
    }
  }

  false
}

// Most strands are on the two short spans, where a deep one takes a longer string.
fn tiered_plan(edit rng: random.Rng) -> Plan {
  var plan = four_poles()
  plan.supplies.light_step = [500, 200, 30][rng.below(3)]
  for day in 0..day_count {
    for _ in 0..rng.below(7) {
      (from, to) = [(1, 2), (1, 2), (1, 2), (2, 3), (2, 3), (1, 3)][rng.below(6)]
      light(edit plan, day, from, to, sag: [30, 30, 90, 150, 200, 450][rng.below(6)])
    }
  }

  plan
}

test "no other way to share out a day's strings leaves one more of them alone" (seed: u64) {
  var rng = random.new(seed)
  for _ in 0..10 {
    strings = light_strings(tiered_plan(edit rng))
    for day in 1..day_count {
      jobs = strings.filter_map(it => it.jobs[day].map(job => (job, hangs_as(it, job))))
      staying = strings.count(it => it.jobs[day] is some(job) and hangs_there(it, job))
      expect can_share(jobs, strings, staying)
      for at, (job, is_left_alone) in jobs {
        if is_left_alone { continue }
        expect not can_share([(job, true)] + jobs[..at] + jobs[at + 1..], strings, staying)
      }
    }
  }
}
