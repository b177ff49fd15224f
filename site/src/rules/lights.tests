import ./fixtures { add_pole, empty_plan, fairy_lights, hang }

// Poles 1 to 4 stand in a row, at 0, 4, 10 and 20 m.
fn four_poles() -> Plan {
  var plan = empty_plan()
  for x in [0, 400, 1000, 2000] { _ = add_pole(edit plan, x, 0, 600) }
  plan
}

fn light(edit plan: Plan, day: Day, from: Id, to: Id, sag: Sag = 50) {
  hang(edit plan, from, to, sag, day: day, material: fairy_lights)
}

fn rota(plan: Plan) -> List<Text> {
  light_strings(plan).map(string => {
    steps = List.filled_by(day_count, day => string.step(day).name)
    "{string.length}: {steps.join(" ")}"
  })
}

test "a string stays up between the same anchors, whichever way round they were picked" {
  var plan = four_poles()
  light(edit plan, 0, 1, 2)
  light(edit plan, 1, 2, 1)
  light(edit plan, 2, 1, 2, sag: 80)
  light(edit plan, 4, 1, 2)
  expect rota(plan) == ["500: new stays resagged taken_down reused"]
}

test "a string that's too short for a deeper sag comes down" {
  var plan = four_poles()
  light(edit plan, 0, 1, 2)
  light(edit plan, 1, 1, 2, sag: 200)
  expect rota(plan) == ["500: new taken_down idle idle idle", "1000: idle new taken_down idle idle"]
}

test "the shortest string that reaches is the one that's moved" {
  var plan = four_poles()
  light(edit plan, 0, 1, 4)
  light(edit plan, 0, 2, 3)
  light(edit plan, 1, 1, 2)
  expect rota(plan)
    == ["2500: new taken_down idle idle idle", "1000: new reused taken_down idle idle"]
}

test "a longer job doesn't take away a string that could stay up" {
  var plan = four_poles()
  light(edit plan, 0, 1, 4)
  light(edit plan, 1, 1, 2)
  light(edit plan, 2, 1, 2)
  light(edit plan, 2, 1, 3)
  expect rota(plan)
    == ["2500: new reused stays taken_down idle", "1500: idle idle new taken_down idle"]
}

test "one kind of light doesn't stand in for another, and garlands need no string" {
  var plan = four_poles()
  light(edit plan, 0, 1, 2)
  hang(edit plan, 1, 2, 50, day: 1, material: :lights(:festoon))
  hang(edit plan, 1, 2, 90, day: 1)
  expect light_strings(plan).map(it => it.lamp) == [:fairy, :festoon]
}

type Pole = Int where 1 <= it <= 4
data Wish { day: Day, from: Pole, to: Pole, sag: Sag, lamp: Lamp }

test "each strand of lights gets exactly one string, which reaches" (wishes: List<Wish>) {
  var plan = four_poles()
  for wish in wishes {
    if wish.from == wish.to { continue }
    hang(edit plan, wish.from, wish.to, wish.sag, day: wish.day, material: :lights(wish.lamp))
  }

  strings = light_strings(plan)
  expect strings.sum(it => it.jobs.count(job => job is not none)) == plan.strands.size
  for id, strand in plan.strands {
    [string] = strings.filter(it => it.jobs[strand.day]?.strand == id) else panic("not just one")
    expect strand.material == :lights(string.lamp)
    expect F64(string.length) >= plan.curve(strand).length and string.length % 500 == 0
  }
}
